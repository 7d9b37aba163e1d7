import ./design { lines, straight }
import ./samples

pub fn saved_text(design: Design) -> Text { json.encode(Saved.of(design)) }

test "a design that's been cut up and shuffled is sewn the same when it's read back" {
  var design = samples.meadow()
  design.split(4, 30)
  design.reverse(5)
  design.move(5, 0)
  design.set_thread(0, :navy)
  design.set_max_length(25)
  back = read_saved(saved_text(design))?.design() else panic("it reads back")
  expect back.stitches() == design.stitches() and back.title == "Meadow"
  expect back.clips.map(it => (it.name, it.thread)) == design.clips.map(it => (it.name, it.thread))
  expect back.clips[0].shape.id == back.clips[5].shape.id
}

test "a damaged file is refused" {
  text = saved_text(lines([(:gold, straight((0, 0), (80, 0)))]))
  expect read_saved(text) is not none
  (good, bad) = each(
    (`"max_length":40`, `"max_length":400`),
    (`"shape":0`, `"shape":1`),
    (`"end":4`, `"end":5`),
    (`"x":80`, `"x":0`),
    (`"x":80`, `"x":8000`),
    (`"gold"`, `"mauve"`),
  )
  expect text.contains(good) and read_saved(text.replace(good, bad)) is none
}
