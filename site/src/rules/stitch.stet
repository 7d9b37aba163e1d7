// Needle points and stitches. Everything is measured in whole tenths of a millimeter, as embroidery
// machines do, so nothing is rounded between the checks here and the file that's sewn.

pub const half_width = 700
pub const half_height = 500

pub type Across = Int where -half_width <= it <= half_width
pub type Down = Int where -half_height <= it <= half_height

// The longest stitch that a designer allows. A machine can move 12.1 mm at most for one stitch.
pub type MaxLength = Int where 10 <= it <= 120

// Rounding a stitch's two ends to needle points can make it this much longer.
pub const rounding_room = 1.5

// A place in the hoop, measured from its center.
pub data Point { x: Across, y: Down }

// The thread that lies on the fabric between two needle points.
pub data Stitch { from: Point, to: Point }

pub fn Stitch.dx(self) -> Int { @to.x - @from.x }
pub fn Stitch.dy(self) -> Int { @to.y - @from.y }

pub fn Stitch.length(self) -> F64 { F64(@dx()).hypot(F64(@dy())) }

pub fn Stitch.fits(self, max_length: MaxLength) -> Bool {
  // Every claim about length rests on this, so it's stated again without the helpers.
  claim result == ((@to.x - @from.x).power(2) + (@to.y - @from.y).power(2) <= max_length.power(2))

  @dx() * @dx() + @dy() * @dy() <= max_length * max_length
}

pub fn Stitch.is_longer_than(self, tenths: Int) -> Bool {
  @dx() * @dx() + @dy() * @dy() > tenths * tenths
}

pub fn Stitch.is_shorter_than(self, tenths: Int) -> Bool {
  @dx() * @dx() + @dy() * @dy() < tenths * tenths
}

pub fn Stitch.flipped(self) -> Stitch { Stitch { from: @to, to: @from } }

// One stitch in place of those from `start` up to `end`.
pub fn shortcut(stitches: [Stitch], start: Int, end: Int) -> Stitch {
  Stitch { from: stitches[start].from, to: stitches[end - 1].to }
}

// Each stitch goes somewhere, and starts where the one before it ended.
pub spec fn is_one_thread(stitches: [Stitch]) -> Bool {
  (every stitch in stitches { stitch.from != stitch.to })
    and every i in 1..stitches.size { stitches[i - 1].to == stitches[i].from }
}

// Writes tenths of a millimeter as millimeters, such as "-0.5".
pub fn in_mm(tenths: Int) -> Text {
  sign = if tenths < 0 { "-" } else { "" }
  "{sign}{tenths.abs() / 10}.{tenths.abs() % 10}"
}
