# Reviews

These are as they were written. Their five bugs have since been fixed. The owner settled all nine
questions by leaving things as they are, and README.md gives the limits that follow.

## 2027-01-08, at 228a8b2

Two bugs were found, and neither is fixed. Points are in millimeters, as in the CSV.

### Bugs

**1. Moving a split fill can put its colors on other parts of it.**

- Input: in an empty hoop, with "Curve through the points" off, draw a navy fill in the shape of an I.
  The crosshair gives exact points: (0, 0), (30, 0), (30, −5), (17, −5), (17, −25), (30, −25),
  (30, −30), (0, −30), (0, −25), (13, −25), (13, −5), (0, −5). Set its row angle to 90°, which gives 548
  stitches. Split it at stitch 460, and make the second clip gold. That's the top left arm. Now drag the
  whole shape 20 mm to the left, or 10 mm up.
- Right answer: the same picture in a new place, with the top left arm gold. Nothing was reshaped, and
  no setting changed.
- What it did: the top left arm is navy and the bottom left arm is gold, in the preview and the CSV,
  with no warning. If the second clip was deleted instead, the deleted arm comes back and the other
  one goes. Moving it 10 mm to the right or down does no harm. It was only seen at 90°.

**2. Open doesn't keep a file that's the same as the preview on show.**

- Input: gold outlines along y = 0, from x = 0 to 10 and from 25 to 15. Press Shorten jumps, which
  reverses one of them. While that's previewed, Save, and Open the saved file. Then reload, or press
  Keep mine.
- Right answer: the file is the open design and is kept in the browser, as after any other Open. Its
  jump is 5 mm.
- What it did: the page stays in the preview. The reload or Keep mine brings back the design from before
  the Open, with its 15 mm jump. The file is unharmed. A preview that reorders clips opens properly.

### For the owner to decide

- **Should a split fill keep its colors in place when its row angle changes?** In bug 1's shape, the gold
  changes arms at every degree from 90° to 85°. That follows README.md's rule that a cut keeps its share
  of the way along the thread, but the page gives no warning.
- **Should a travel sew a stitch that would be skipped?** Take gold outlines from x = 0 to 10 and from
  10.2 to 20, skipping under 0.5 mm. Turning travels on adds a 0.2 mm stitch. The page does count it.
- **Should the page say why tiny stitches remain?** The maximum outranks skipping, so at a maximum of
  1.0 mm the meadow keeps 142 stitches under 0.5 mm. The page gives only the count.
- **Should a very small closed satin with corners keep its width?** A 0.7 mm square in 6 mm satin is sewn
  as 14 stitches within the square itself, which is a knot. README.md says only that it isn't rounded.
- **Should typing a title accept a preview?** Preview Regroup, type in the title and press Keep mine: the
  regrouped order stays, since the title counts as an edit. And after New during a preview, Undo brings
  back the designer's own order, though the message promises "the design that was open".

### What was tried, and held

All of it was done to the built page, in Chromium.

- About 180 random designs of outlines, satins and fills, some at the hoop's edge, were split, reversed,
  skipped, regrouped and shortened, with travels and trims. A separate checker read the CSV and the DST.
  It compared needle points, the maximum, what lies on top, whether travels and jumps are hidden, the
  page's counts, a reload, and Save and Open. It added up the color sheet's stitches for 79 of them.
- The seams of 80 random satin rings. 30 designs without rings were saved by the code before skipping,
  and gave the same DST now.
- Two tabs, going Back to a tab that's out of date, full storage, damaged files, odd clip names, keys in
  fields and dialogs, stepping through widths and angles, and printing a sheet of 60 steps.
- Size: with 82,000 stitches or 1,000 clips, an edit took under a second. Shorten jumps took 7 s for
  1,000 clips in one thread.

## 2027-01-09, at 4ad82f2

This review looked where the one above didn't: at whether the stitches suit the drawing, and at touch
and dragging. Three more bugs were found, and none is fixed. The crosshair gives the exact points.

### Bugs

**1. A fill knots wherever it's very narrow, by sewing one hole over and over.**

- Input: in an empty hoop, with "Curve through the points" off, draw a fill through (0, 0), (1, 0) and
  (0, 40), like a blade of grass. Leave its row angle at 45°.
- Right answer: the tip is sewn about once, as it is at a row angle of 0°, where the blade takes 90 mm
  of thread and no hole is used twice. The ticket says that a needle landing almost in the same hole
  knots the back and breaks thread.
- What it did: the needle goes back to the tip between rows. The CSV has the point (0.0, 40.0) 19 times,
  and 35 threads lie on each other 1 mm below it. The top 10 mm take 211 mm of thread, of 297 mm in all.
  There's no warning. Skipping under 0.5 mm leaves 18 stitches in that hole, and reports no shorter ones.
- Other inputs: a blade 2 mm wide, through (0, 0), (2, 0) and (1, 40), has its tip sewn 10 times. A fill
  with no width at all is worst, and isn't refused as too thin. An oval that's dragged from (−20, 0) to
  (20, 0) has 1,171 stitches and a meter of thread on that one line, with 60 in one hole. An outline
  through (0, 0), (20, 0) and (40, 0), changed to Filled, has 403 stitches, with 35 in one hole.

**2. A long, thin oval is sewn as a dog bone.**

- Input: with the Oval tool, drag from (−50, 0) to (50, 4).
- Right answer: an oval 100 × 4 mm, which is widest in the middle and stays in the box that was dragged.
- What it did: it's 4.0 mm wide in the middle, narrows to 2.8 mm, and then swells to 5.4 mm at each end,
  in the preview and the CSV. Its needle points reach from y = −0.7 to 4.7. At 100 × 2 mm the ends are
  5.0 mm wide. The knobs are plain to see at 60 × 3 and 100 × 8 mm, and 20 × 3 mm looks right.

**3. Minor: a color sheet that fits on one page prints with a blank second page.**

- Input: regroup the meadow, use that order, open Color sheet and print it to an A4 PDF.
- Right answer: one page, since its 10 steps end well above the foot of the first.
- What it did: two pages, of which the second is empty. A design of one oval is two pages as well, on
  A4 and on Letter.

### For the owner to decide

- **Should the page warn when a fill's narrow end isn't sewn?** At a row angle of 90°, bug 1's blade
  stops at y = 24, so 16 mm of its 40 are missing. README.md says that covering the drawing is only tested.
- **Should Shorten jumps reverse a satin that crosses itself?** Draw a gold outline from (30, −12) to
  (22, −12), and then a gold satin 4 mm wide that curves through (−20, −10), (8, 10), (0, 20), (−8, 10)
  and (20, −10). The proposal puts the loop's other arm on top, and says "The same shapes lie on top".
  "Keep direction" is there for that, but the designer has to notice.
- **Should a deleted stretch still overlap things?** Draw a navy outline from (−30, 0) to (30, 0), a gold
  one from (20, −5) to (20, 5) and a navy one from (18, 3) to (30, 3). Split the first at stitch 10, and
  delete its second half, so that it ends 28 mm from the gold. The page still says that they overlap, and
  Regroup finds nothing better than 2 changes, where 1 would do. README.md goes by whole shapes.
- **Should a pinch or a scroll edit the design on a phone?** With a drawing tool in hand, a pinch adds a
  shape and doesn't zoom. With the Fill tool it added a knot of 584 stitches, as in bug 1. A pinch that
  begins on the selected shape edits that. A scroll that began on the Longest stitch slider took it from
  4.0 to 10.0 mm, though any slider in Chromium does so. Touch was emulated, and no real phone was tried.

### What was tried, and held

All of it was done to the built page, in Chromium.

- 84 runs of 70 random clicks, drags and keys, with keys pressed in the middle of drags in the hoop, the
  list and the timeline. None raised an error. After each, the CSV had the page's total and obeyed the
  maximum, a second tab gave the same CSV, and undoing everything brought back the first.
- Fills with a hole, a crescent and a star that crosses itself, and satin corners from 120° to 15°, by eye.
- Drawing by taps and when zoomed right in, dragging clips and the playhead by touch, double clicks on
  the proposal's buttons, and keys after the focused button has gone.
- Printing in dark mode, the sheet on a phone, storage that's blocked, opening one file twice, a file
  with a byte order mark, and titles with slashes, accents or emoji as file names.
- Size: with up to 1,000 overlapping clips in 16 threads, and every remedy on or off, an edit took 1.3 s
  at most, and Shorten jumps 1.5 s.
