# Reviews

## 2027-01-08, at 228a8b2

Two bugs were found, and neither is fixed. Points are in millimeters, as in the CSV.

### Bugs

**1. Moving a split fill can put its colors on other parts of it.**

- Input: in an empty hoop, with "Curve through the points" off, draw a navy fill in the shape of an I.
  The crosshair gives exact points: (0, 0), (30, 0), (30, −5), (17, −5), (17, −25), (30, −25),
  (30, −30), (0, −30), (0, −25), (13, −25), (13, −5), (0, −5). Set its row angle to 90°, which gives 548
  stitches. Split it at stitch 460, and make the second clip gold. That's the top left arm. Now drag the
  whole shape 20 mm to the left, or 10 mm up.
- Right answer: the same picture in a new place, with the top left arm gold. Nothing was reshaped, and
  no setting changed.
- What it did: the top left arm is navy and the bottom left arm is gold, in the preview and the CSV,
  with no warning. If the second clip was deleted instead, the deleted arm comes back and the other
  one goes. Moving it 10 mm to the right or down does no harm. It was only seen at 90°.

**2. Open doesn't keep a file that's the same as the preview on show.**

- Input: gold outlines along y = 0, from x = 0 to 10 and from 25 to 15. Press Shorten jumps, which
  reverses one of them. While that's previewed, Save, and Open the saved file. Then reload, or press
  Keep mine.
- Right answer: the file is the open design and is kept in the browser, as after any other Open. Its
  jump is 5 mm.
- What it did: the page stays in the preview. The reload or Keep mine brings back the design from before
  the Open, with its 15 mm jump. The file is unharmed. A preview that reorders clips opens properly.

### For the owner to decide

- **Should a split fill keep its colors in place when its row angle changes?** In bug 1's shape, the gold
  changes arms at every degree from 90° to 85°. That follows README.md's rule that a cut keeps its share
  of the way along the thread, but the page gives no warning.
- **Should a travel sew a stitch that would be skipped?** Take gold outlines from x = 0 to 10 and from
  10.2 to 20, skipping under 0.5 mm. Turning travels on adds a 0.2 mm stitch. The page does count it.
- **Should the page say why tiny stitches remain?** The maximum outranks skipping, so at a maximum of
  1.0 mm the meadow keeps 142 stitches under 0.5 mm. The page gives only the count.
- **Should a very small closed satin with corners keep its width?** A 0.7 mm square in 6 mm satin is sewn
  as 14 stitches within the square itself, which is a knot. README.md says only that it isn't rounded.
- **Should typing a title accept a preview?** Preview Regroup, type in the title and press Keep mine: the
  regrouped order stays, since the title counts as an edit. And after New during a preview, Undo brings
  back the designer's own order, though the message promises "the design that was open".

### What was tried, and held

All of it was done to the built page, in Chromium.

- About 180 random designs of outlines, satins and fills, some at the hoop's edge, were split, reversed,
  skipped, regrouped and shortened, with travels and trims. A separate checker read the CSV and the DST.
  It compared needle points, the maximum, what lies on top, whether travels and jumps are hidden, the
  page's counts, a reload, and Save and Open. It added up the color sheet's stitches for 79 of them.
- The seams of 80 random satin rings. 30 designs without rings were saved by the code before skipping,
  and gave the same DST now.
- Two tabs, going Back to a tab that's out of date, full storage, damaged files, odd clip names, keys in
  fields and dialogs, stepping through widths and angles, and printing a sheet of 60 steps.
- Size: with 82,000 stitches or 1,000 clips, an edit took under a second. Shorten jumps took 7 s for
  1,000 clips in one thread.
