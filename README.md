# Topstitch

A stitch order editor for machine embroidery. It sews a design under a playhead, and regroups its
colors without changing which shapes lie on top. It runs in the browser, with no server. It's written
in Stet, whose pages are experimental, and has only been tried in Chromium.

    stet run --watch    # serves it at http://127.0.0.1:8080, with Node 22.15 or later
    stet test           # runs the tests, some of them in Chromium; --scripts also prints to PDF
    stet prove          # proves the claims
    stet release        # writes the site to site/dist

## Using it

It opens on a meadow that has 26 thread changes, and can be sewn with 9.

- **Draw** outlines, satin lines, fills and ovals in the 140 × 100 mm hoop, freehand or point by point.
  Each shape becomes a clip. Select one to move it, reshape it, or change its thread or its stitch.
- **Sew** it, or drag the playhead. A jump's thread is marked pink where it stays loose, and teal where
  later stitches cover it.
- **Split** a clip at the playhead, **reverse** it, or drag it to another place in the timeline or the
  list. You may change what lies on top by hand, and the page says when a move has.
- **Regroup** previews an order with fewer changes. That usually means more jumps to snip, so both
  figures are shown. Editing a preview accepts it.
- **Travels, trims** and **Shorten jumps** get rid of those jumps. On the timeline a travel is a bar, a
  trim is a cross, a loose jump is a diamond and a hidden one is a ring.
- **Skip stitches shorter than** gets rid of tiny stitches, such as the meadow's 469 under 0.5 mm.
- **Stitches** downloads the coordinates as CSV, in millimeters right of and above the hoop's center,
  or as a DST machine file. **Color sheet** lists the threads in order, to print or download.

The design is kept in the browser, and Save and Open use a file. Press `?` for the keys. Without a
pointer, Tab into the hoop for a crosshair: the arrows move it, and Space is its button.

## The rules, and how they're kept

Three limits apply to all of these rules:

- Rules about needle points are about the clips' own. Travels are worked out afresh after every edit, so
  reversing, reordering or skipping can add a travel's needle points to the downloads, or take them away.
- Finding the jumps, and telling which are hidden, is only tested. So are the figures that count them.
- The proofs don't rule out a panic. Whatever isn't called proved here is only tested, such as that
  stitches follow and cover the drawing, the color sheet, and all that the page shows and its controls do.

**Regrouping never swaps two shapes that overlap, and never adds a thread change.** Each proposal is
checked before it's offered, and the check is proved: the proposal has the same clips once each, has
fewer changes, and keeps the order of any two shapes whose stitches come within 0.4 mm of each other.
That the search finds a good order is only tested, against trying every order of seven lines. On a
tangled design it may miss the best, as it did by one change for 3 of 30 random designs of 40 clips.

**A travel is never in sight.** Each travel is checked before it's used, and the check is proved: the
travel leads from one clip's end to the next one's start, its stitches fit the maximum, and every spot
along it is out of sight, as "Travels" below defines that. Its length is checked too. That travels are
found at all is only tested. It's proved that a split changes nothing that they're worked out from.

**Shortening jumps never swaps shapes that overlap, adds a thread change or alters a clip's needle
points.** Each proposal is checked before it's offered, and the check is proved: the proposal has the
same clips once each, has the same thread at each place in the order, reverses no clip that's ticked
"Keep direction", and is better by the page's figures. That it finds a good order is only tested.

**Splitting or reversing a clip keeps exactly the same needle points.** This is proved, with skipping on
or off. After a split the design has the very same stitches, in the same order and threads. A reversed
clip has the same stitches in the same thread, from last to first. Neither touches another clip, and
moving a clip earlier or later leaves the others in their order.

**Skipping only leaves out a clip's needle points.** It's proved that every clip keeps a stitch, starts
and ends where it did and gains no needle point, and that each point it loses is within twice the set
length of one that it keeps. It's proved that the setting changes nothing else about a clip, so Off
brings back every point. That shorter stitches do go, with as few points as possible, is only tested,
against trying every choice of points on small shapes. The count of those left is only tested too.

**No sewn stitch exceeds the chosen maximum length.** This is proved for every design, however it was
edited or loaded. It covers the clips, the travels, the list of needle points that both downloads are
written from, and the DST file's moves, locks included.

**The downloads sew what the preview does.** It's proved that the list of needle points sews just the
clips' stitches and the travels, in order and in their threads. It's proved that it stops just where the
thread changes, as often as the page says. Of the jumps that are found, it's proved that the preview
trims all that the setting asks for, and none that's within the set length. Marking the trims in the
list is only tested. So is writing the two files, apart from the length of the DST's moves and that a
jump's hops add up. The tests read both files back stitch by stitch. No machine has sewn the DST file.

**The clips of a shape sew each of its stitches just once,** apart from what's deleted or skipped. It's
proved that no design sews one twice. When the maximum changes, or a shape is moved, reshaped or
restyled, it's proved that:

- every clip keeps its name, thread, direction and place in the order;
- a shape that was sewn in full still is, and a deleted stretch still leaves a gap;
- except in a move, the shape is stitched afresh, unless that would leave it fewer stitches than it has
  pieces.

It isn't proved that a clip then covers the same part of its shape.

**Moving a shape moves all of its needle points alike,** each in its own thread, unless the hoop's edge
flattens it. This is only tested, on generated shapes and edits. A moved shape's stitches are worked out
where it was drawn or last reshaped, and that place is saved with it.

**A narrow fill doesn't go back over the same place row after row.** This is only tested, on generated
slivers, bands and necks at any row angle. A part is narrow if its sides are under 1 mm apart and within
12° of parallel. A fill is sewn from the top, and walks along its edge to each part that's left. If those
walks would pass a narrow part three times, it goes to the nearest part each time instead. A fill with
no width is sewn as a line, or refused if it lies along the rows.

**A saved design is read back the same.** It's proved that the version that saved a design accepts its
text, and gets the same title, settings and clips, with the same drawings and stitches. Older and damaged
files, and keeping the text in the browser, are only tested. An older file has the stitches that it had,
ovals included, but for a fill that knotted. That keeps all of its clips, each with the same share of
its stitches, so its colors may lie elsewhere.

## Known limits

- A reshape, a new row angle or a new maximum can put a forked fill's colors on other arms.
- A fill's very narrow end may go unsewn where it lies along the rows.
- Where a fill forks, the needle comes back along its edge, so a corner may be sewn several times.
- A tiny closed satin with corners is sewn narrower than its width.
- Shorten jumps may put a looped satin's other arm on top, unless it's ticked "Keep direction".
- Typing a title counts as editing a preview.
- A pinch zooms only with the Select tool, away from the selected shape.

## Travels, trims and shorter jumps

Their settings are saved and undoable, and are off at first and in older files.

**Travels.** With "Travel between clips" on, a jump becomes running stitches in its thread wherever a
way is found that's out of sight all along, and is at most three times the jump's length plus 10 mm. A
spot is out of sight if a later satin, fill or clip in the travel's thread passes within 0.3 mm, or if
the last clip to have sewn within 0.3 mm of it so far is in that thread. Travels obey the maximum, are
counted as stitches, and need no locks. They belong to no clip, hide nothing and overlap nothing. They're
worked out afresh after every edit, and a split changes none.

The search tries the straight line, and then grids of 1.6 and 0.4 mm. It can miss a way:

- that only just stays hidden, or passes within about 0.6 mm of another thread that lies on its own;
- that's within about a tenth of the longest allowed, since it doesn't always find the shortest;
- that takes too much searching. A design's jumps share a fixed effort, the earlier ones first, so with
  hundreds of them a long detour may be missed, and an edit elsewhere may change which.

That effort adds about 0.2 s to an edit of the regrouped meadow, and up to 0.5 s with 300 clips.

**Trims.** "Trim jumps longer than" is Off, or 1 to 24 mm. When it's set, the machine cuts each loose
jump that's longer, and any jump over 24 mm. A trim leaves no thread, and both its ends are locked. The
CSV calls it `trim`. In the DST it's three or more jump records, and a jump is then two at most. The
page and the color sheet count trims while the setting is on.

**Shorten jumps** previews an order that has fewer jumps to snip plus trims, or as many with less length
of jumps and trims, hidden ones included. It reorders clips only within a run of one thread, keeps
overlapping shapes in order, and reverses no clip that's ticked "Keep direction". A split's halves
inherit that tick. Regroup reverses nothing, and the Reverse button reverses any clip. The search
improves an order a move at a time, and missed the best for 10 of 200 random designs of five lines. It
takes a few seconds for 300 clips, during which the page waits.

## Skipping tiny stitches

"Skip stitches shorter than" is Off, or 0.3 to 0.8 mm. It's saved and undoable, and is off at first and
in older files. A shorter stitch goes when the needle point at one of its ends is left out, and the
thread goes straight on to the next. A stitch of just that length isn't shorter. No point is added or
moved, and each that's left out lies within twice the set length of one that stays. The preview, the
totals, the color sheet and both downloads show the result, and Off brings back every needle point.

- Every clip still starts and ends where it did, and has a stitch. So a cut never moves, and a clip
  that's one tiny stitch keeps it.
- A point stays if leaving it out would make a stitch longer than the maximum.
- The ends to leave out are chosen so that the fewest shorter stitches remain, and then the most points.
- Travels are worked out from the stitches that are left, and none of their own points is skipped.
  A fill's more open edge may bare a jump that it hid.
- The page says how many shorter stitches are still sewn. That counts travels' stitches, but not locks.
- A shape overlaps whatever its stitches touch, the skipped ones as well as those sewn in their place.
  So turning skipping off after regrouping doesn't change what lies on top.

## Where the brief was silent

- Overlap goes by the stitches of whole shapes. So regrouping keeps both halves of a split shape in
  order with anything that either half touches, and with each other.
- Putting on the first thread isn't a change. The thread is cut at a change, so that leaves no jump.
- A jump is hidden if later stitches pass within 0.3 mm of it all the way along. A jump isn't a sewn
  stitch, so it may be longer than the maximum.
- A new maximum, a reshape or a new style works the stitches out afresh. A cut goes to the needle point
  that's nearest the same share of the way along the thread, but close ones make room so that each clip,
  and each deleted stretch, has a stitch. Maximums that are tried one after another leave no trace.
- If there wouldn't be enough stitches for that, a change to the shape is refused. A new maximum leaves
  such a shape its needle points, as it does a speck that would vanish, and they're saved with it.
  They move with it too, but a move is refused if the hoop's edge would flatten that shape.
- An oval is an ellipse in the box that's dragged. It keeps its kind of curve when it's reshaped.
- If clips in an older file share a stitch, it's sewn once, and a clip with none of its own is dropped,
  with a message. If the design in the browser can't be read, the page says so and offers its text.
- New and Open end a preview, and Undo then brings back the designer's own order.
- The browser keeps one design. After New or Open, only Undo has the last one, until a reload. A browser
  that's killed may lose the last minute's edits.
- A title, a name or a line that's under way is finished by New, Open or leaving the page.
- Escape and Cancel throw away the points of a line that's being drawn, and that can't be undone. Enter
  finishes the line whichever button has the focus, so Cancel takes Space.
- The color sheet counts clips whose names differ only in a last number together, so "Digit 2" and
  "Digit 7" are "Digit ×2". Each half of a split shape counts.
- What passes the hoop's edge is flattened against it, and the page warns of that by the shape's name.
- A closed satin fans round its first point as it does round the others, so a ring has no sliver where
  its ends meet. One that begins at a corner, and is no longer than it's wide, isn't rounded there.
- The DST file locks each end of a thread by sewing that stitch back and forth, on the same needle
  points. So it has a few more stitches than the page counts.
- Fills have no underlay, and nothing makes up for the cloth's pull.

## The code

site/src/rules/ has the rules and their claims, with no vars or views. Start at design.stet,
sewing.stet, regroup.stet and shorten.stet. sight.stet has the rule for travels, and skip.stet the one
for tiny stitches. Their lemmas are in proofs/ there, and edits.tests generates designs by runs of
edits, so add any new kind of edit to it. In site/src/, studio, playback, selection, pen and grip hold
the state, and most other files are one view each, with its styles and tests beside it.

The page uses Stet's look, sortable, zoomable, data_table, undo, uploads, icons, dialog, menus, toasts,
tooltips and shortcuts. Two parts that might have fitted were left:

- Sortable's list draws rows one after another, and the timeline places clips by their stitches, in
  lanes. So the timeline uses only its `dragging` helper, and the list beside the hoop is a Sortable.
- Panes keeps its panes in one direction, and these have to fall into one column on a phone.
