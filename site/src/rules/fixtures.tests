// The drawings, designs and measures that tests share. The designs are small, so that their figures
// can be worked out by hand. Places are in tenths of a millimeter, with y going down.
import json
import ./design { Design }
import ./drawing { Angle, Drawing, Node, Style, oval }
import ./regroup { regroup }
import ./samples
import ./saved { Saved, read_saved }
import ./shape { Shape }
import ./skip { SkipLength }
import ./stitch { Across, Down, MaxLength, Point, Stitch }
import ./thread { Thread }
import ./vector { Vector }

pub fn point(x: Across, y: Down) -> Point { Point { x, y } }

pub fn line(x1: Across, y1: Down, x2: Across, y2: Down) -> Stitch {
  Stitch { from: point(x1, y1), to: point(x2, y2) }
}

// It has a sharp corner at each place. A fill is closed, as it is when it's drawn.
pub fn through(places: [(Across, Down)], style: Style = :running) -> Drawing {
  nodes = places.map(((x, y)) => Node { at: point(x, y), is_corner: true })
  Drawing { nodes, is_closed: style is :fill(_), style }
}

pub fn straight(from: (Across, Down), to: (Across, Down)) -> Drawing { through([from, to]) }

// An outline along y = 0.
pub fn along_x(places: [Across]) -> Drawing { through(places.map(x => (x, 0))) }

pub fn rectangle(
  left: Across,
  top: Down,
  right: Across,
  bottom: Down,
  angle: Angle = 45,
) -> Drawing {
  through([(left, top), (right, top), (right, bottom), (left, bottom)], :fill(angle))
}

pub const letter_i: List<(Across, Down)> = [
  (0, 0), (300, 0), (300, 50), (170, 50), (170, 250), (300, 250), (300, 300), (0, 300), (0, 250),
  (130, 250), (130, 50), (0, 50),
]

// It's so small that its outline only has stitches at a short maximum.
pub fn speck() -> Drawing {
  Drawing { nodes: oval(Vector { x: 0.0, y: 0.0 }, 3.0, 3.0), is_closed: true, style: :running }
}

pub fn shape_of(drawing: Drawing, max_length: MaxLength = 40) -> Shape {
  Shape.of(1, drawing, max_length) else panic("the test's shape has no stitches")
}

// There are none if the drawing is too small or too thin to hold one.
pub fn stitches_of(drawing: Drawing, max_length: MaxLength = 40) -> List<Stitch> {
  Shape.of(1, drawing, max_length)?.stitches else []
}

// Its fills are named "Fill", "Fill 2" and so on, and its other clips "Line", "Line 2" and so on.
pub fn design_of(wanted: [(Thread, Drawing)]) -> Design {
  var design = Design()
  for (thread, drawing) in wanted {
    _ = design.add(if drawing.style is :fill(_) { "Fill" } else { "Line" }, thread, drawing)
  }

  design
}

// Three outlines, 2 mm to a stitch, of which none touches another.
pub fn three_lines() -> Design {
  var design = Design()
  design.title = "Lines"
  _ = design.add("Top", :gold, straight((0, 0), (80, 0)))
  _ = design.add("Middle", :navy, straight((0, 100), (60, 100)))
  _ = design.add("Bottom", :gold, straight((80, 200), (20, 200)))
  design
}

// Two gold lines with a jump from x = -10 mm to `jump_to`, and then a navy patch from -20 to 20 mm,
// which covers the jump.
pub fn patched_jump(jump_to: Across = 100) -> Design {
  var design = Design()
  _ = design.add("Left", :gold, along_x([-300, -100]))
  _ = design.add("Right", :gold, along_x([jump_to, 300]))
  _ = design.add("Patch", :navy, rectangle(-200, -50, 200, 50))
  design
}

// Gold lines with jumps of 5 and 6 mm between them.
pub fn dashes() -> Design {
  design_of([0, 150, 310].map(x => (Thread.gold, along_x([x, x + 100]))))
}

// Gold lines with jumps of 30 and 15 mm between them.
pub fn back_and_forth() -> Design {
  design_of([
    (:gold, along_x([0, 100])),
    (:gold, along_x([400, 300])),
    (:gold, along_x([150, 250])),
  ])
}

// One outline, whose three stitches are 2, 0.2 and 1.8 mm long.
pub fn tiny_stitch() -> Design { design_of([(:gold, along_x([0, 20, 22, 40]))]) }

// It's 2 mm wide and 10 mm high, so each of its rows is one stitch.
pub fn narrow_fill() -> Design { design_of([(:navy, rectangle(0, 0, 20, -100, angle: 0))]) }

pub fn regrouped_meadow() -> Design {
  regroup(samples.meadow())?.design else panic("it can be regrouped")
}

pub fn skipping(take design: Design, under: SkipLength?) -> Design {
  design.set_skip_under(under)
  design
}

pub fn saved_text(design: Design) -> Text { json.encode(Saved.of(design)) }

pub fn design_in(text: Str) -> Design {
  read_saved(text)?.design() else panic("the design can't be read")
}

pub fn read_back(design: Design) -> Design { design_in(saved_text(design)) }

pub fn thread_in(stitches: [Stitch]) -> F64 { stitches.sum(stitch => stitch.length()) }

// How often the needle goes into the hole that it uses most.
pub fn most_in_one_hole(stitches: [Stitch]) -> Int {
  first = stitches.first() else return 0
  var counts = Map<Point, Int>()
  counts[first.from] = 1
  for stitch in stitches { counts.get_or_insert(stitch.to, 0) += 1 }
  counts.values().max() else panic("it has a hole")
}
