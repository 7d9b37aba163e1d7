import crc
import ./edits { Edit, design_after }
import ./fixtures { dashes, design_of, straight }
import ./program { coordinates_csv }
import ./samples
import ./sewing { Sewing }
import ./travel { Scrap, heap_of }

// What each bit of a record adds to x and to y, from the highest bit of its first byte on.
const x_weights = [0, 0, 0, 0, -9, 9, -1, 1, 0, 0, 0, 0, -27, 27, -3, 3, 0, 0, 0, 0, -81, 81, 0, 0]
const y_weights = [1, -1, 9, -9, 0, 0, 0, 0, 3, -3, 27, -27, 0, 0, 0, 0, 0, 0, 81, -81, 0, 0, 0, 0]

fn weighed(bytes: [u8], weights: [Int]) -> Int {
  var sum = 0
  for i, weight in weights {
    if (bytes[i / 8] >> (7 - i % 8)) & 1 == 1 { sum += weight }
  }

  sum
}

// What a machine does. It pierces the cloth without sewing where a stretch of thread begins.
type Action = pierce(Point) | sew(Stitch) | stop | end

// Follows a file as a machine would.
fn actions_in(file: [u8]) -> List<Action> {
  var actions = List<Action>(), needle = Point { x: 0, y: 0 }
  for bytes in file[512..].chunks(3) {
    to = Point { x: needle.x + weighed(bytes, x_weights), y: needle.y - weighed(bytes, y_weights) }
    match bytes[2] & 0xc3 {
      0x03 =>
        actions.push(if to == needle { :pierce(to) } else { :sew(Stitch { from: needle, to }) })
      0x83 => {}
      0xc3 => actions.push(if bytes[2] == 0xf3 { :end } else { :stop })
      else => panic("a machine doesn't know this command")
    }

    needle = to
  }

  actions
}

// The preview's stitches in order, with a stop between threads, and a lock at each end of a
// stretch.
fn actions_for(design: Design) -> List<Action> {
  var actions = List<Action>()
  sewing = Sewing.of(design)
  for number, slots in sewing.slots.chunks_by(slot => slot.clip.thread) {
    if number > 0 { actions.push(:stop) }
    stitches = sewing.stitches[slots[0].start..slots[slots.size - 1].end]
    for i, stitch in stitches {
      is_first = i == 0 or stitches[i - 1].to != stitch.from
      is_last = i == stitches.size - 1 or stitches[i + 1].from != stitch.to
      if is_first { actions.push(:pierce(stitch.from)) }
      actions.push(:sew(stitch))
      if is_first or is_last { actions.extend([:sew(stitch.flipped()), :sew(stitch)]) }
    }
  }

  actions + [:end]
}

// The jump records between each two stretches of one thread, as how far each goes to the right.
fn hops_in(file: [u8]) -> List<List<Int>> {
  runs = file[512..].chunks(3)
    .list()
    .map(it => (it[2] & 0xc3, weighed(it, x_weights)))
    .chunks_by(it => it.0)
  var hops = List<List<Int>>()
  for i in 1..runs.size {
    if runs[i][0].0 == 0x83 and runs[i - 1][0].0 == 0x03 { hops.push(runs[i].map(it => it.1)) }
  }

  hops
}

fn header_number(file: [u8], name: Str) -> Int? {
  field = try file[..512].split('\r').list().first_where(it => it.starts_with("{name}:"))
  field[3..].replace(" ", "").utf8()?.to_int()
}

fn check_file(design: Design) {
  file = dst_file(design)
  actions = actions_in(file)
  expect actions == actions_for(design)
  expect header_number(file, "ST") == (file.size - 512) / 3
  expect header_number(file, "CO") == actions.count(action => action is :stop)
  if design.trim_over is not none {
    joined = Sewing.of(design).slots.filter(slot => slot.join is some(:jump(_) | :trim(_)))
    expect hops_in(file).map(hops => hops.size >= 3) == joined.map(slot => slot.is_trimmed())
  }

  // A machine goes by these to tell whether the design fits its hoop.
  points = Sewing.of(design).stitches.flat_map(it => [it.from, it.to]) + [Point { x: 0, y: 0 }]
  expect header_number(file, "+X") == points.map(at => Int(at.x)).max()
  expect header_number(file, "-X") == points.map(at => -at.x).max()
  expect header_number(file, "+Y") == points.map(at => -at.y).max()
  expect header_number(file, "-Y") == points.map(at => Int(at.y)).max()
}

test "every move reads back" {
  for dx in -121..=121 {
    for dy in -121..=121 {
      bytes = Record { command: :jump, dx, dy }.bytes()
      expect (weighed(bytes, x_weights), weighed(bytes, y_weights)) == (dx, dy)
      expect bytes[2] & 0xc3 == 0x83
    }
  }
}

test "a small design has its header, its locks, a stop and a jump in hops" {
  design =
    design_of([(:gold, straight((0, 0), (60, 0))), (:navy, straight((310, -10), (310, -20)))])
  expect records_for(steps_of(design)).map(it => "{it.command.name} {it.dx} {it.dy}").join(", ")
    == "stitch 0 0, stitch 20 0, stitch -20 0, stitch 20 0, stitch 20 0, stitch 20 0, stitch -20 0, "
      + "stitch 20 0, stop 0 0, jump 83 3, jump 83 3, jump 84 4, stitch 0 0, stitch 0 10, "
      + "stitch 0 -10, stitch 0 10, end 0 0"
  file = dst_file(design)
  expect file.starts_with(
    "LA:Untitled        \rST:     17\rCO:  1\r+X:  310\r-X:    0\r+Y:   20\r-Y:    0\rAX:+  310\r"
  )
  expect file.size == 512 + 17 * 3 and file.ends_with([0, 0, 0xf3])
}

test "a machine sews the meadow's stitches in order, and stops between threads, at any maximum" {
  var design = samples.meadow()
  design.set_max_length(each(10, 120))
  check_file(design)
}

test "a machine sews whatever edits reach" (changes: List<Edit>) {
  check_file(design_after(changes))
}

test "a machine can jump across the whole hoop, under any title" {
  var design = design_of([
    (:gold, straight((-700, -500), (-699, -500))),
    (:gold, straight((700, 500), (700, 499))),
  ])
  design.title = "Été\rCO:9 " + "long".repeat(200)
  check_file(design)
  expect dst_file(design).starts_with("LA:tCO:9 longlonglo\rST:")
}

test "a trim is three jump records that add up to its length, and is locked at both ends" {
  var design = dashes()
  design.trim_over = 5
  expect hops_in(dst_file(design)) == [[50], [20, 20, 20]]
  check_file(design)
}

test "the longest jump that isn't trimmed is two records, and the shortest trim is three" {
  (gap, trim_over, hops) = each((240, 24, 2), (241, 24, 3), (11, 1, 3), (600, 1, 5))
  var design =
    design_of([(:gold, straight((-9, 0), (0, 0))), (:gold, straight((gap, 0), (gap, 9)))])
  design.trim_over = trim_over
  expect hops_in(dst_file(design)).map(it => (it.size, it.sum())) == [(hops, gap)]
}

// The checksums are from the version before there were trims or travels. The meadow's ring has
// been mended since, so it's left out.
test "with the remedies off, both files are byte for byte as they were" {
  var meadow = samples.meadow()
  meadow.remove(meadow.clips.find_where(it => it.name == "Daisy ring") else panic("it has a ring"))
  sums = [dashes(), meadow].map(
    it => (crc.crc32(0, coordinates_csv(it).bytes), crc.crc32(0, dst_file(it)))
  )
  expect sums == [(2598317053, 4204788138), (2128932030, 2846079510)]
}

test "a machine sews the travels that the preview does, with no locks" (
  scraps: [Scrap; 5],
  trim_over: u8,
) {
  var design = heap_of(scraps)
  design.has_travels = true
  design.trim_over = Int(trim_over) % 24 + 1
  check_file(design)
}
