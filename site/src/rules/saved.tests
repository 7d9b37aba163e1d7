import ./design { lines, speck, straight }
import ./samples

pub fn saved_text(design: Design) -> Text { json.encode(Saved.of(design)) }

test "a design that's been cut up and shuffled is sewn the same when it's read back" {
  var design = samples.meadow()
  design.split(4, 30)
  design.reverse(5)
  design.move(5, 0)
  design.set_thread(0, :navy)
  design.set_max_length(25)
  back = read_saved(saved_text(design))?.design() else panic("it reads back")
  expect back.stitches() == design.stitches() and back.title == "Meadow"
  expect back.clips.map(it => (it.name, it.thread)) == design.clips.map(it => (it.name, it.thread))
  expect back.clips[0].shape.id == back.clips[5].shape.id
}

test "a damaged file is refused" {
  text = saved_text(lines([(:gold, straight((0, 0), (80, 0)))]))
  expect read_saved(text) is not none
  (good, bad) = each(
    (`"max_length":40`, `"max_length":400`),
    (`"shape":0`, `"shape":1`),
    (`"end":4`, `"end":5`),
    (`"x":80`, `"x":0`),
    (`"x":80`, `"x":8000`),
    (`"gold"`, `"mauve"`),
  )
  expect text.contains(good) and read_saved(text.replace(good, bad)) is none
}

// The speck has the two stitches that it was given at 1.5 mm, and would have none at 12 mm.
pub fn design_with_speck() -> Design {
  var design = Design(15)
  _ = design.add("Line", :navy, straight((0, 50), (80, 50)))
  _ = design.add("Speck", :gold, speck())
  design.set_max_length(120)
  design
}

test "a speck that has kept its needle points is read back with them" {
  design = design_with_speck()
  expect design.clips[1].size() == 2
  expect read_saved(saved_text(design))?.design() == design
}

test "a speck in a file from before needle points were saved is sewn at the shortest maximum" {
  text = `{"title":"Old","max_length":40,"drawings":[{"nodes":[`
    + `{"at":{"x":0,"y":0},"is_corner":false},{"at":{"x":5,"y":0},"is_corner":false},`
    + `{"at":{"x":0,"y":5},"is_corner":false}],"is_closed":true,"style":"running"}],"clips":[`
    + `{"name":"Speck","thread":"gold","shape":0,"start":0,"end":3,"count":3,"is_reversed":false}]}`
  design = read_saved(text)?.design() else panic("it's read")
  expect design.max_length == 40 and design.clips[0].size() == 3
  expect design.clips[0].shape.kept_points is not none
}

test "needle points that are far apart in a file still give stitches that fit" {
  var saved = Saved.of(design_with_speck())
  saved.kept_points[1] = [Point { x: -200, y: 0 }, Point { x: 200, y: 0 }]
  design = read_saved(json.encode(saved))?.design() else panic("it's read")
  expect design.clips[1].stitches().map(stitch => stitch.length()) == [100.0, 100.0, 100.0, 100.0]
}
