# Topstitch

Topstitch finds a sewing order for machine embroidery that has fewer thread changes, and leaves the
same shapes on top. You draw a design, watch it being sewn, and download a machine file and a color
sheet. It's a web page with no server, and has only been tried in Chromium.

## The words that it uses

- A **needle point** is where the needle pierces the cloth, and a **stitch** joins two of them. The
  **maximum** is the longest stitch that you allow.
- A **shape** is an outline of running stitches, a zigzag satin line, or a fill of close rows.
- A **clip** is a stretch of one shape's stitches in one thread. A shape begins as one clip, which
  you can split at a **cut**. A design is its clips, in the order that they're sewn.
- A **jump** is a move without sewing from one clip to the next in the same thread. Unless later
  stitches hide its thread, that's **loose** and has to be snipped.
- A **travel** is running stitches that take a jump's place, out of sight.
- A **trim** is a jump whose thread the machine cuts, so that there's nothing to snip.
- A **lock** is a stitch sewn back and forth to hold a thread's end.

## From the sample to the machine

With Stet and Node 22.15 or later, run this in the project's folder:

    stet run

1. Open http://127.0.0.1:8080. It shows a meadow with 26 thread changes and 17 jumps to snip. If
   you've been there before, choose **New** and **Meadow sample**.
2. Press **Regroup to 9 changes**, and then **Use this order**. There are now 34 jumps to snip.
3. Turn on **Travel between clips**, which leaves 19, and makes 6,386 stitches in all.
4. Set **Trim jumps longer than** to 5 mm, which leaves 2 to snip and makes 17 trims.
5. Set **Skip stitches shorter than** to 0.5 mm, which leaves 5,919 stitches.
6. Press **Shorten jumps**, and then **Use this order**. The counts stay the same.
7. Choose **Stitches** and **Machine file (DST)** to download Meadow.dst, which has 19,088 bytes.
8. Press **Color sheet** to see its 10 steps, and then **Print** or **Download CSV**.

## The features and their rules

### Drawing

You draw in a hoop of 140 × 100 mm, freehand or point by point. Press `?` to see the keys. Without a
pointer, Tab into the hoop for a crosshair, which the arrows move and Space presses. A pinch zooms
only with the Select tool, away from the selected shape.

- Escape and Cancel throw away a line that's being drawn, and that can't be undone. Enter finishes
  the line whichever button has the focus, so use Space to press Cancel.
- What passes the hoop's edge is flattened against it, and the page warns of that by the shape's
  name.
- An oval is an ellipse in the box that you drag, and keeps its kind of curve when it's reshaped.
- A closed satin fans round its first point as it does round the others, so a ring has no gap where
  its ends meet. One that begins at a corner, and is no longer than it's wide, isn't rounded there.
  A tiny closed satin with corners is sewn narrower than its width.

### Fills

A fill is sewn from the top, and the needle walks along its edge to each part that's left. So where
a fill forks, a corner may be sewn several times. A fill has no underlay, and nothing makes up for
the cloth's pull.

A narrow fill doesn't go back over the same place row after row. A part is narrow if its sides are
under 1 mm apart and within 12° of parallel. If the walks would pass such a part three times, the
needle goes to the nearest part each time instead. A very narrow end may go unsewn where it lies
along the rows. A fill with no width is sewn as a line, or refused if it lies along the rows.

### Clips

Press Sew or drag the playhead to watch each stitch. You can recolor, reverse or delete a clip, or
split it at the playhead. Drag it along the timeline or the list to reorder it, and the page says if
that changes what lies on top.

- The clips of a shape sew each of its stitches just once, apart from what's deleted or skipped.
- Splitting or reversing a clip keeps exactly the same needle points. After a split the design has
  the same stitches in the same order and threads, and a reversed clip has its stitches from last to
  first.
- Neither touches another clip, and reordering a clip leaves the others in their order.

### Changing a shape or the maximum

No sewn stitch exceeds the maximum, which the "Longest stitch" slider sets. A jump isn't sewn, so it
may be longer. You can drag a selected shape, reshape it by its points or give it a new style.
Through all of these, and a new maximum, each clip keeps its name, thread, direction and place in
the order. A shape that was sewn in full still is, and a deleted stretch still leaves a gap.

- Dragging a shape moves all of its needle points alike, each in its own thread, unless the hoop's
  edge flattens it. Its stitches are worked out where it was drawn or last reshaped, and that place
  is saved.
- The other changes work the stitches out afresh. A cut goes to the needle point that's nearest the
  same share of the way along the thread, but close cuts make room so that each clip, and each
  deleted stretch, has a stitch. A reshape, a new row angle or a new maximum can thus put a forked
  fill's colors on other arms. Maximums that are tried one after another leave no trace.
- A change to a shape is refused if it would leave too few stitches for those pieces. A new maximum
  lets such a shape keep its needle points, as it does a speck that would vanish. They're saved and
  dragged with it, but a drag is refused if the hoop's edge would flatten that shape.

### Regrouping

Regroup proposes the same clips in an order with fewer thread changes, and reverses none of them.
Putting on the first thread isn't a change. Fewer changes usually mean more jumps, so the page shows
both figures.

It never swaps two shapes that overlap, as they do if their stitches come within 0.4 mm. Overlap
goes by whole shapes, so both halves of a split shape stay in order with each other, and with
anything that either one touches.

A proposal is previewed first. Editing it, even by typing a title, accepts it. New and Open end a
preview, and Undo then brings back your own order.

### Jumps

A jump is hidden if later stitches pass within 0.3 mm of it all the way along. A thread change
leaves no jump, since the thread is cut there. In the hoop, a jump is pink where it stays loose and
teal where it's covered. On the timeline, a loose jump is a diamond and a hidden one is a ring.

### Travels

With "Travel between clips" on, a jump becomes a travel in its own thread wherever a way is found
that's out of sight all along, and is at most three times the jump's length plus 10 mm. A spot is
out of sight if a later satin, fill or clip in the travel's thread passes within 0.3 mm of it, or if
the last clip to have sewn within 0.3 mm of it so far is in that thread.

Travels are counted as stitches, need no locks, and are bars on the timeline. They belong to no
clip, hide nothing and overlap nothing. They're worked out afresh after every edit. A split changes
none of them, but reversing, reordering or skipping can add a travel's needle points to the
downloads, or take them away.

The search tries the straight line, and then grids of 1.6 and 0.4 mm. It adds about 0.2 s to an edit
of the regrouped meadow, and up to 0.5 s with 300 clips. It can miss a way that only just stays
hidden, passes within about 0.6 mm of another thread that lies on its own, or is within about a
tenth of the longest allowed. A design's jumps share a fixed effort, the earlier ones first, so with
hundreds of them a long detour may be missed, and an edit elsewhere may change which.

### Trims

"Trim jumps longer than" is Off, or 1 to 24 mm. When it's set, the machine cuts each loose jump
that's longer, and any jump over 24 mm, and the page and the color sheet count the trims. A trim is
locked at both ends, and is a cross on the timeline. The CSV calls it `trim`. In the DST file it's
three or more jump records, and a jump is then two at most.

### Shortening jumps

Shorten jumps proposes an order that has fewer jumps to snip plus trims, or as many with less length
of jumps and trims, hidden ones included. It reorders clips only within a run of one thread, so it
never adds a thread change. It keeps overlapping shapes in order as Regroup does, and alters no
clip's needle points. It takes a few seconds for 300 clips, during which the page waits.

It may reverse any clip that isn't ticked "Keep direction", which can put a looped satin's other arm
on top. Both halves of a split inherit that tick, and the Reverse button ignores it.

### Skipping tiny stitches

"Skip stitches shorter than" is Off, or 0.3 to 0.8 mm. A shorter stitch goes when the needle point
at one of its ends is left out, but one of just that length isn't shorter. The preview, the totals,
the color sheet and both downloads show the result, and Off brings back every needle point.

- No point is added or moved, and each that's left out lies within twice the set length of one that
  stays.
- Every clip still starts and ends where it did, and has a stitch. So a cut never moves, and a clip
  that's one tiny stitch keeps it.
- A point stays if leaving it out would make a stitch longer than the maximum.
- The ends to leave out are chosen so that the fewest shorter stitches remain, and then the most
  points.
- Travels are worked out from the stitches that are left, and none of their own points is skipped. A
  fill's more open edge may bare a jump that it hid.
- The page says how many shorter stitches are still sewn. That counts travels' stitches, but not
  locks.
- A shape overlaps whatever its stitches touch, the skipped ones as well as those sewn in their
  place. So turning skipping off after regrouping doesn't change what lies on top.

### Downloads

The Stitches menu offers a CSV of coordinates and a DST machine file, and both sew what the preview
does. The CSV is in millimeters to the right of the hoop's center and above it. The DST file locks
each end of a thread on the same needle points, so it has a few more stitches than the page counts.

The color sheet lists the threads in order. It counts clips together if their names differ only in a
last number, so "Digit 2" and "Digit 7" are "Digit ×2". Each half of a split shape counts.

### Saving and opening

The browser keeps one design, and Save and Open use a file. Either way, a design is read back the
same. The settings for travels, trims and skipping, and the "Keep direction" ticks, are saved with
it and can be undone. They're off at first, and in files from before they existed.

- After New or Open, only Undo has the last design, until a reload. A browser that's killed may lose
  the last minute's edits.
- A title, a name or a line that's under way is finished by New, Open or leaving the page.
- If the design in the browser can't be read, the page says so and offers its text.
- An older file has the stitches that it had, ovals included, apart from a fill that knotted. That
  keeps all of its clips, each with the same share of its stitches, so its colors may lie elsewhere.
- If clips in an older file share a stitch, it's sewn once. A clip that has none of its own is
  dropped, with a message.

## What is proved, and what is only tested

These things are proved for every design, though the proofs don't rule out a panic:

- No two clips share a stitch. The rules for splitting, reversing and reordering hold for the clips'
  own stitches, with skipping on or off.
- The maximum holds for the clips, the travels, the list of needle points that both downloads are
  written from, and the DST file's moves, locks included.
- Changing a shape or the maximum keeps every clip and gap, and adds no gap. Except in a drag, a
  shape is stitched afresh whenever that leaves it enough stitches.
- Every proposal is checked before it's offered, and the check is proved. It requires the same clips
  once each, and overlapping shapes in order. Regrouping must save a change. Shortening must keep
  the needle points, the thread at each place and the ticked directions, and be better by the page's
  figures.
- Every travel is checked before it's used, and that check is proved too. It requires an unbroken
  way between the two clips that's out of sight and short enough. A split changes nothing that
  travels are worked out from.
- Of the jumps that are found, the preview trims all that the setting asks for, and none that's
  within the set length.
- The first two rules in skipping's list hold, and the setting changes nothing else about a clip.
- The downloads' list sews just the clips' stitches and the travels, in order and in their threads.
  It stops just where the thread changes, as often as the page says. A jump's DST records add up.
- The version that saved a design accepts its text, and gets the same title, settings, clips,
  drawings and stitches.

Everything else is only tested, including all that the page shows and does:

- Tests check that stitches follow a drawing, that narrow fills don't knot, that a drag moves every
  point alike, and that a clip still covers the same part of a changed shape.
- Finding jumps and travels, telling which jumps are hidden, and counting them are only tested.
- That a proposal is a good one is only tested. Regroup missed the best by one change for 3 of 30
  random designs of 40 clips, and Shorten jumps missed it for 10 of 200 designs of five lines.
- That skipping removes the shorter stitches, with as few points as possible, is only tested.
- Both downloads are read back stitch by stitch, with their trims, but no machine has sewn the DST
  file.
- The color sheet, older and damaged files, and the browser's storage are only tested.

## The code

Topstitch is written in Stet, whose pages are experimental.

    stet test           # runs the tests, some of them in Chromium; --scripts also prints to PDF
    stet prove          # proves the claims
    stet release        # writes the site to site/dist

site/src/rules/ has the rules and their claims. Start at design.stet and sewing.stet. A feature's
other files begin with its name, as fill_rows.stet does. edits.tests generates designs by runs of
edits, so add any new kind of edit to it.

In site/src/, studio, playback, selection, pen and grip hold the state, and most other files are one
view each, with its styles and tests beside it.

The page uses Stet's look, sortable, zoomable, data_table, undo, uploads, icons, dialog, menus,
toasts, tooltips and shortcuts. Two parts that might have fitted were left:

- Sortable's list draws rows one after another, and the timeline places clips by their stitches, in
  lanes. So the timeline uses only its `dragging` helper, and the list beside the hoop is a
  Sortable.
- Panes keeps its panes in one direction, and these have to fall into one column on a phone.
