import crc
import ./drawing { Node, oval }
import ./fixtures {
  along_x, design_in, design_of, letter_i, most_in_one_hole, read_back, saved_text, speck, straight,
  through,
}
import ./program { coordinates_csv }
import ./samples
import ./vector { Vector }

test "a design that's been cut up and shuffled is sewn the same when it's read back" {
  var design = samples.meadow()
  design.split(4, 30)
  design.reverse(5)
  design.reorder(5, 0)
  design.set_thread(0, :navy)
  design.set_max_length(25)
  back = read_back(design)
  expect back.stitches() == design.stitches() and back.title == "Meadow"
  expect back.clips.map(it => (it.name, it.thread)) == design.clips.map(it => (it.name, it.thread))
  expect back.clips[0].shape.id == back.clips[5].shape.id
}

// Files that people already have were written with these names, in this order.
test "a file has the text that it always had" {
  var design =
    design_of([(:gold, Drawing { ..straight((0, 0), (80, 0)), curves_as_ellipse: true })])
  _ = design.drag(0, Vector { x: 10.0, y: 20.0 })
  expect saved_text(design)
    == `{"title":"","max_length":40,"has_travels":false,"drawings":[{"nodes":[`
      + `{"at":{"x":10,"y":20},"is_corner":true},{"at":{"x":90,"y":20},"is_corner":true}],`
      + `"is_closed":false,"style":"running","is_oval":true,"drawn_at":{"x":0,"y":0}}],`
      + `"kept_points":[null],"clips":[{"name":"Line","thread":"gold","shape":0,"start":0,"end":4,`
      + `"count":4,"is_reversed":false,"keeps_direction":false}]}`
}

test "a damaged file is refused" {
  text = saved_text(design_of([(:gold, straight((0, 0), (80, 0)))]))
  expect read_saved(text) is not none
  (good, bad) = each(
    (`"max_length":40`, `"max_length":400`),
    (`"max_length":40`, `"max_length":40,"trim_over":25`),
    (`"max_length":40`, `"max_length":40,"skip_under":2`),
    (`"max_length":40`, `"max_length":40,"skip_under":9`),
    (`"shape":0`, `"shape":1`),
    (`"end":4`, `"end":5`),
    (`"x":80`, `"x":0`),
    (`"x":80`, `"x":8000`),
    (`"gold"`, `"mauve"`),
  )
  expect text.contains(good) and read_saved(text.replace(good, bad)) is none
}

// The speck has the two stitches that it was given at 1.5 mm, and would have none at 12 mm.
fn design_with_speck() -> Design {
  var design = Design(15)
  _ = design.add("Line", :navy, straight((0, 50), (80, 50)))
  _ = design.add("Speck", :gold, speck())
  design.set_max_length(120)
  design
}

test "a speck that has kept its needle points is read back with them" {
  design = design_with_speck()
  expect design.clips[1].size() == 2
  expect read_back(design) == design
}

test "a speck in a file from before needle points were saved is sewn at the shortest maximum" {
  text = `{"title":"Old","max_length":40,"drawings":[{"nodes":[`
    + `{"at":{"x":0,"y":0},"is_corner":false},{"at":{"x":5,"y":0},"is_corner":false},`
    + `{"at":{"x":0,"y":5},"is_corner":false}],"is_closed":true,"style":"running"}],"clips":[`
    + `{"name":"Speck","thread":"gold","shape":0,"start":0,"end":3,"count":3,"is_reversed":false}]}`
  design = design_in(text)
  expect design.max_length == 40 and design.clips[0].size() == 3
  expect design.clips[0].shape.kept_points is not none
  expect design.trim_over is none and not design.has_travels and design.skip_under is none
  expect not design.clips[0].keeps_direction
}

test "needle points that are far apart in a file still give stitches that fit" {
  var saved = Saved.of(design_with_speck())
  saved.kept_points[1] = [Point { x: -200, y: 0 }, Point { x: 200, y: 0 }]
  design = design_in(json.encode(saved))
  expect design.clips[1].stitches().map(stitch => stitch.length()) == [100.0, 100.0, 100.0, 100.0]
}

type Cut = u32 where it <= 8

// Opens a file that has these clips of one drawing, and says that it had `count` stitches.
fn older_file(drawing: Drawing, pieces: [(u32, u32)], count: u32) -> Design {
  var saved = Saved.of(design_of([(:gold, drawing)]))
  whole = saved.clips.remove(0)
  saved.clips = pieces.map(((start, end)) => SavedClip { ..whole, start, end, count })
  design_in(json.encode(saved))
}

// The drawing is a line that has four stitches today.
fn opened_with(pieces: [(u32, u32)], count: u32) -> Design {
  older_file(straight((0, 0), (80, 0)), pieces, count)
}

fn pieces_of(design: Design) -> List<(Int, Int)> { design.clips.map(it => (it.start, it.end)) }

test "stitches that an older file sews twice are sewn once" {
  expect pieces_of(opened_with([(0, 1), (0, 1), (1, 2), (1, 4)], 4)) == [(0, 1), (1, 2), (2, 4)]
}

test "cuts stay at the same share of a shape that had another number of stitches" {
  expect pieces_of(opened_with([(6, 8), (0, 6)], 8)) == [(3, 4), (0, 3)]
  expect pieces_of(opened_with([(99, 100)], 100)) == [(3, 4)]
}

test "a file opens however its clips overlap, and sews each of their stitches once" (
  cuts: List<(Cut, Cut)>,
) {
  pieces = cuts.filter(it => it.0 < it.1 <= 4).map(it => (u32(it.0), u32(it.1)))
  design = opened_with(pieces, 4)
  for at in 0..4 {
    is_wanted = pieces.any(it => it.0 <= at < it.1)
    expect design.clips.count(it => it.start <= at < it.end) == if is_wanted { 1 } else { 0 }
  }

  expect opened_with(cuts.filter(it => it.0 < it.1).map(it => (u32(it.0), u32(it.1))), 8)
      .stitches().size
    <= 4
}

// This square had 776 stitches before its first corner was rounded.
test "a closed satin in an older file keeps all of its clips, however close their cuts" {
  square = through([(-100, -100), (100, -100), (100, 100), (-100, 100)], :satin(40))
  cuts: List<u32> = [0] + List.filled_by(120, i => u32(i + 1)) + [776]
  pieces = List.filled_by(121, i => (cuts[i], cuts[i + 1]))
  design = older_file(Drawing { ..square, is_closed: true }, pieces, count: 776)
  expect design.clips.size == 121 and design.stitches() == design.clips[0].shape.stitches
  expect design.stitches().size == 768
}

// This blade had 206 stitches when it was knotted.
test "a fill that has been mended keeps the clips that an older file cut close together" {
  blade = through([(0, 0), (10, 0), (0, -400)], :fill(45))
  design = older_file(blade, [(0, 100), (100, 101), (101, 102), (102, 206)], count: 206)
  expect design.clips.map(clip => clip.size()) == [68, 1, 1, 70]
}

// The counts are those that these fills had when they were knotted.
test "a fill with no width in an older file keeps all of its clips, however many" {
  (nodes, count) = each<(List<Node>, u32)>(
    (along_x([0, 200, 400]).nodes, 403),
    (oval(Vector { x: 0.0, y: 0.0 }, 200.0, 0.0), 1171),
  )
  pieces = each(1, 2, 150, Int(count))
  stretches = List.filled_by(pieces, i => (u32(i * count / pieces), u32((i + 1) * count / pieces)))
  design = older_file(Drawing { nodes, is_closed: true, style: :fill(45) }, stretches, count)
  expect design.clips.size == pieces and design.stitches() == design.clips[0].shape.stitches
  expect design.stitches().all(stitch => stitch.to.y == 0)
  if pieces <= 150 { expect most_in_one_hole(design.stitches()) <= 3 }
  expect read_back(design) == design
}

// These cuts and checksums are from the version that stitched a shape afresh wherever it was put.
test "a forked fill that was saved before a drag or after one is sewn as it was then" {
  (right, down, cut, count, checksum) = each<(Int, Int, u32, u32, u32)>(
    (0, 0, 460, 548, 2201592167),
    (-200, 0, 443, 528, 3079945659),
    (0, -100, 462, 552, 1451158734),
  )
  drawing = through(letter_i.map(((x, y)) => (x + right, y + down)), :fill(90))
  var saved = Saved.of(design_of([(:navy, drawing)]))
  whole = saved.clips[0]
  saved.clips = [
    SavedClip { ..whole, end: cut, count },
    SavedClip { ..whole, thread: :gold, start: cut, end: count, count },
  ]
  design = design_in(json.encode(saved))
  expect crc.crc32(0, coordinates_csv(design).bytes) == checksum
}

// The checksum is from the version that sewed it as a dog bone.
test "an oval in an older file stays as it was drawn" {
  nodes = [
    (500, -20), (354, -6), (0, 0), (-354, -6), (-500, -20), (-354, -34), (0, -40), (354, -34),
  ].map(((x, y)) => `{"at":{"x":` + "{x}" + `,"y":` + "{y}" + `},"is_corner":false}`)
  text = `{"title":"Old","max_length":40,"drawings":[{"nodes":[`
    + nodes.join(",")
    + `],"is_closed":true,"style":{"fill":45}}],"clips":[`
    + `{"name":"Oval","thread":"gold","shape":0,"start":0,"end":1,"count":1,"is_reversed":false}]}`
  design = design_in(text)
  expect crc.crc32(0, coordinates_csv(design).bytes) == 1193936222
}
