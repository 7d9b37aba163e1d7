// Between two clips of one thread, the needle jumps and leaves a loose thread behind. It has to be
// snipped by hand, unless later stitches cover it.
import ./overlap { box_of, touch }
import ./sight { Layers }
import ./stitch { Stitch }
import ./vector { Vector }

// A jump is judged in pieces of about this length.
const piece_length = 2.5

// A stitch covers what's this close to its middle. That's a little more than half a thread, since
// rounding leaves some rows of a fill a little more than a thread apart.
pub const cover_reach = 3.0

// In whole millimeters. Two records of a DST file reach this far, and a third would ask for a trim.
pub const longest_untrimmed = 24

pub type TrimLength = Int where 1 <= it <= longest_untrimmed

pub type Jump {
  // The position of the clip that it leads to, and how many stitches are sewn before that.
  pub readonly clip: Int,
  pub readonly after: Int,
  pub readonly line: Stitch,
  // For each piece, how many stitches have been sewn when it's covered, if it ever is.
  covered_after: List<Int?>,
}

// `is_travel` marks the stitches that belong to no clip, and those hide nothing.
pub fn Jump.new(
  clip: Int,
  after: Int,
  line: Stitch,
  stitches: [Stitch],
  is_travel: [Bool],
) -> Jump {
  (middles, box) = (middles_of(line), box_of(line))
  var covered_after: List<Int?> = List.filled(middles.size, none)
  for at in after..stitches.size {
    // Most stitches are far away, and the jump's box rules those out more quickly than `touch`
    // does.
    if not box.is_near(box_of(stitches[at])) { continue }
    if not touch(line, stitches[at]) or is_travel[at] { continue }
    segment = Segment.of(stitches[at])
    for i, middle in middles {
      if covered_after[i] is none and segment.covers(middle) { covered_after[i] = at + 1 }
    }
  }

  Jump { clip, after, line, covered_after }
}

// Whether the strands from `next` on would hide a jump. It's quicker than making a Jump, if there
// are many to ask about.
pub fn would_be_hidden(line: Stitch, layers: Layers, next: Int) -> Bool {
  middles_of(line).all(middle => {
    layers.near(middle.point())
      .any(at => at >= next and Segment.of(layers.strands[at].stitch).covers(middle))
  })
}

fn middles_of(line: Stitch) -> List<Vector> {
  count = (line.length() / piece_length).ceil().to_int_clamped(1)
  List.filled_by(count, i => along(line, (F64(i) + 0.5) / F64(count)))
}

// A stitch in floats, so that it's converted just once for all the pieces of a jump.
data Segment { from: Vector, to: Vector }

fn Segment.of(stitch: Stitch) -> Segment {
  Segment { from: Vector.of(stitch.from), to: Vector.of(stitch.to) }
}

fn Segment.covers(self, spot: Vector) -> Bool { spot.distance_to_line(@from, @to) <= cover_reach }

fn along(line: Stitch, share: F64) -> Vector {
  Vector.of(line.from).toward(Vector.of(line.to), share)
}

// Whether the finished embroidery covers all of it.
pub fn Jump.is_hidden(self) -> Bool { @covered_after.all(count => count is not none) }

// Whether the machine cuts a jump along this line, when it's set to trim those over `trim_over`.
pub fn is_trimmed(line: Stitch, is_hidden: Bool, trim_over: TrimLength?) -> Bool {
  spec squared = (line.to.x - line.from.x).power(2) + (line.to.y - line.from.y).power(2)
  claim result
    == (trim_over is some(mm)
      and (squared > 240 * 240 or (not is_hidden and squared > 100 * mm * mm)))

  limit = trim_over else return false
  line.is_longer_than(10 * if is_hidden { longest_untrimmed } else { limit })
}

// How much of it shows in the finished embroidery.
pub fn Jump.length_showing(self) -> F64 {
  @line.length() * F64(@covered_after.count(count => count is none)) / F64(@covered_after.size)
}

pub type Cover = stays_loose | covered_later | covered

// A part of a jump that's all covered, or all uncovered, in the same way.
pub data Part { from: Vector, to: Vector, cover: Cover }

// The jump from end to end, once this many stitches have been sewn.
pub fn Jump.parts(self, sewn: Int) -> List<Part> {
  var parts = List<Part>()
  for i, covered_after in @covered_after {
    cover: Cover = match covered_after {
      none => :stays_loose
      some(count) => if count <= sewn { :covered } else { :covered_later }
    }

    to = along(@line, F64(i + 1) / F64(@covered_after.size))
    if edit parts.last() is some(last) and last.cover == cover {
      last.to = to
    } else {
      parts.push(Part { from: along(@line, F64(i) / F64(@covered_after.size)), to, cover })
    }
  }

  parts
}
