import ./design { lines, straight }
import ./samples
import ./stitch { Stitch }

// What each bit of a record adds to x and to y, from the highest bit of its first byte on.
const x_weights = [0, 0, 0, 0, -9, 9, -1, 1, 0, 0, 0, 0, -27, 27, -3, 3, 0, 0, 0, 0, -81, 81, 0, 0]
const y_weights = [1, -1, 9, -9, 0, 0, 0, 0, 3, -3, 27, -27, 0, 0, 0, 0, 0, 0, 81, -81, 0, 0, 0, 0]

fn weighed(bytes: [u8], weights: [Int]) -> Int {
  var sum = 0
  for i, weight in weights {
    if (bytes[i / 8] >> (7 - i % 8)) & 1 == 1 { sum += weight }
  }

  sum
}

// Follows a file as a machine would, and returns what it sews.
fn sewn_by(file: [u8]) -> List<Stitch> {
  var sewn = List<Stitch>(), needle = Point { x: 0, y: 0 }
  for bytes in file[512..].chunks(3) {
    to = Point { x: needle.x + weighed(bytes, x_weights), y: needle.y - weighed(bytes, y_weights) }
    if bytes[2] < 0x80 and to != needle { sewn.push(Stitch { from: needle, to }) }
    needle = to
  }

  sewn
}

test "every move reads back" {
  for distance in -121..=121 {
    bytes = Record { command: :jump, dx: distance, dy: -distance }.bytes()
    expect (weighed(bytes, x_weights), weighed(bytes, y_weights)) == (distance, -distance)
    expect bytes[2] & 0xc3 == 0x83
  }
}

test "a small design has its header, its locks, a stop and a jump in hops" {
  design = lines([(:gold, straight((0, 0), (60, 0))), (:navy, straight((310, -10), (310, -20)))])
  expect records_for(steps_of(design)).map(it => "{it.command.name} {it.dx} {it.dy}").join(", ")
    == "stitch 0 0, stitch 20 0, stitch -20 0, stitch 20 0, stitch 20 0, stitch 20 0, stitch -20 0, "
      + "stitch 20 0, stop 0 0, jump 83 3, jump 83 3, jump 84 4, stitch 0 0, stitch 0 10, "
      + "stitch 0 -10, stitch 0 10, end 0 0"
  file = dst_file(design)
  expect file.starts_with(
    "LA:Untitled        \rST:     17\rCO:  1\r+X:  310\r-X:    0\r+Y:   20\r-Y:    0\rAX:+  310\r"
  )
  expect file.size == 512 + 17 * 3 and file.ends_with([0, 0, 0xf3])
}

test "a machine sews the design's stitches and no others, at any maximum" {
  var design = samples.meadow()
  design.set_max_length(each(10, 120))
  either_way = Set.of(design.stitches().flat_map(it => [it, it.flipped()]))
  sewn = sewn_by(dst_file(design))
  expect sewn.all(stitch => either_way.has(stitch))
  all_sewn = Set.of(sewn)
  expect design.stitches().all(stitch => all_sewn.has(stitch))
}
