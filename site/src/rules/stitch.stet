// Needle points and stitches. Everything is measured in whole tenths of a millimeter, as embroidery
// machines do, so nothing is rounded between the checks here and the file that's sewn.

pub const half_width = 700
pub const half_height = 500

pub type Across = Int where -half_width <= it <= half_width
pub type Down = Int where -half_height <= it <= half_height

// The longest stitch that a designer allows. A machine can move 12.1 mm at most for one stitch.
pub type MaxLength = Int where 10 <= it <= 120

// Rounding a stitch's two ends to needle points can make it this much longer.
pub const rounding_room = 1.5

// A place in the hoop, measured from its center.
pub data Point { x: Across, y: Down }

// How far something in the hoop has been moved.
pub data Shift { x: Int = 0, y: Int = 0 }
  where x.abs() <= 2 * half_width and y.abs() <= 2 * half_height

// The thread that lies on the fabric between two needle points.
pub data Stitch { from: Point, to: Point }

pub fn Stitch.dx(self) -> Int { @to.x - @from.x }
pub fn Stitch.dy(self) -> Int { @to.y - @from.y }

pub fn Stitch.length(self) -> F64 { F64(@dx()).hypot(F64(@dy())) }

pub fn Stitch.fits(self, max_length: MaxLength) -> Bool {
  // Every claim about length rests on this, so it's stated again without the helpers.
  claim result == ((@to.x - @from.x).power(2) + (@to.y - @from.y).power(2) <= max_length.power(2))

  @dx() * @dx() + @dy() * @dy() <= max_length * max_length
}

pub fn Stitch.is_longer_than(self, tenths: Int) -> Bool {
  @dx() * @dx() + @dy() * @dy() > tenths * tenths
}

pub fn Stitch.is_shorter_than(self, tenths: Int) -> Bool {
  @dx() * @dx() + @dy() * @dy() < tenths * tenths
}

pub fn Stitch.flipped(self) -> Stitch { Stitch { from: @to, to: @from } }

// One stitch in place of those from `start` up to `end`.
pub fn shortcut(stitches: [Stitch], start: Int, end: Int) -> Stitch {
  Stitch { from: stitches[start].from, to: stitches[end - 1].to }
}

// Each stitch goes somewhere, and starts where the one before it ended.
pub spec fn is_one_thread(stitches: [Stitch]) -> Bool {
  (every stitch in stitches { stitch.from != stitch.to })
    and every i in 1..stitches.size { stitches[i - 1].to == stitches[i].from }
}

// Sews from each point to the next, adding needle points wherever a stitch would be too long. If
// the points have been moved by `shift`, those that are added move just as far.
pub fn sew_through(
  points: [Point],
  max_length: MaxLength,
  shift: Shift = Shift {},
) -> List<Stitch> {
  claim every stitch in result { stitch.fits(max_length) }
  claim is_one_thread(result)
  claim result.size >= range_list(1, points.size).count(i => points[i - 1] != points[i])

  var stitches = List<Stitch>()
  for i in 1..points.size {
    invariant is_one_thread(stitches)
      and if stitches.last() is some(last) { last.to == points[i - 1] }

    if points[i - 1] == points[i] { continue }
    stitches.append(shortened(Stitch { from: points[i - 1], to: points[i] }, max_length, shift))
  }

  stitches
}

// Halves a stitch until its pieces fit. They join up, and reach from its start to its end.
pub fn shortened(stitch: Stitch, max_length: MaxLength, shift: Shift = Shift {}) -> List<Stitch> {
  claim every piece in result { piece.fits(max_length) }
  claim result.size > 0
    and result[0].from == stitch.from
    and result[result.size - 1].to == stitch.to
  claim every i in 1..result.size { result[i - 1].to == result[i].from }
  claim if stitch.from != stitch.to {
    every piece in result { piece.from != piece.to }
  }

  if stitch.fits(max_length) { return [stitch] }
  Stitch { from, to } = stitch
  middle = Point { x: halfway(from.x, to.x, shift.x), y: halfway(from.y, to.y, shift.y) }
  shortened(Stitch { from, to: middle }, max_length, shift)
    + shortened(Stitch { from: middle, to }, max_length, shift)
}

// A half is rounded toward `origin`.
fn halfway(a: Int, b: Int, origin: Int) -> Int { origin + (a + b - 2 * origin) / 2 }

// Writes tenths of a millimeter as millimeters, such as "-0.5".
pub fn in_mm(tenths: Int) -> Text {
  sign = if tenths < 0 { "-" } else { "" }
  "{sign}{tenths.abs() / 10}.{tenths.abs() % 10}"
}
