// A motif to start from. It's sewn one plant or insect at a time, as a designer would draw it, and
// so changes thread far more often than it needs to.
import ./design { Design }
import ./drawing { Angle, Drawing, Node, Style, oval }
import ./thread { Thread }
import ./vector { Vector }

pub fn meadow() -> Design {
  var design = Design()
  design.title = "Meadow"
  add_poppy(edit design)
  add_daisy(edit design)
  add_cornflower(edit design)
  add_bee(edit design)
  add_butterfly(edit design)
  design
}

fn add_poppy(edit design: Design) {
  center = at(-370, -40)
  add(edit design, "Poppy stem", :pine, curve([at(-150, 440), at(-290, 230), center], :satin(20)))
  add_leaf(edit design, "Poppy", at(-250, 300), heading: 190, length: 290)
  add_petals(edit design, "Poppy", :poppy, center, count: 5, length: 165, width: 150)
  add(edit design, "Poppy heart", :charcoal, disc(center, 50, 50))
  add(edit design, "Poppy pollen", :gold, disc(center, 20, 20))
}

fn add_daisy(edit design: Design) {
  center = at(-10, -230)
  add(edit design, "Daisy stem", :pine, curve([at(-10, 450), at(20, 130), center], :satin(20)))
  add_leaf(edit design, "Daisy", at(12, 270), heading: -128, length: 270)
  add_leaf(edit design, "Daisy", at(20, 190), heading: -52, length: 220)
  add_petals(edit design, "Daisy", :blush, center, count: 9, length: 195, width: 88)
  add(edit design, "Daisy heart", :gold, disc(center, 58, 58))
  add(edit design, "Daisy ring", :rust, Drawing { ..disc(center, 58, 58), style: :satin(14) })
}

fn add_cornflower(edit design: Design) {
  center = at(370, 40)
  stem = curve([at(130, 440), at(280, 270), center], :satin(20))
  add(edit design, "Cornflower stem", :pine, stem)
  add_leaf(edit design, "Cornflower", at(225, 340), heading: -2, length: 290)
  add_petals(edit design, "Cornflower", :cornflower, center, count: 7, length: 145, width: 86)
  add(edit design, "Cornflower heart", :gold, disc(center, 38, 38))
}

fn add_bee(edit design: Design) {
  trail = curve(
    [
      at(-640, -170), at(-570, -250), at(-600, -310), at(-630, -280), at(-560, -270),
      at(-480, -320),
    ],
    :running,
  )
  add(edit design, "Bee trail", :charcoal, trail)
  add(edit design, "Bee wing", :cornflower, petal(at(-420, -345), -115, 105, 62))
  add(edit design, "Bee wing", :cornflower, petal(at(-412, -345), -68, 92, 54))
  add(edit design, "Bee body", :gold, disc(at(-415, -330), 68, 42))
  back_stripe = curve([at(-440, -368), at(-446, -330), at(-440, -292)], :satin(20))
  add(edit design, "Bee stripe", :charcoal, back_stripe)
  front_stripe = curve([at(-400, -290), at(-406, -330), at(-400, -370)], :satin(20))
  add(edit design, "Bee stripe", :charcoal, front_stripe)
  add(edit design, "Bee head", :charcoal, disc(at(-348, -332), 27, 29))
}

fn add_butterfly(edit design: Design) {
  body = at(460, -300)
  add(edit design, "Hind wing", :blush, petal(body, 70, 115, 88))
  add(edit design, "Hind wing", :blush, petal(body, 160, 115, 88))
  add(edit design, "Forewing", :poppy, petal(body, -130, 165, 112))
  add(edit design, "Forewing", :poppy, petal(body, 0, 165, 112))
  add(edit design, "Wing spot", :gold, disc(at(572, -300), 21, 21))
  add(edit design, "Wing spot", :gold, disc(at(388, -386), 21, 21))
  add(edit design, "Butterfly body", :charcoal, petal(at(424, -222), -65, 140, 36))
  feelers = [
    node(at(478, -425)), node(at(487, -390)), corner(at(481, -345)), node(at(512, -378)),
    node(at(545, -394)),
  ]
  add(edit design, "Feelers", :charcoal, Drawing {
    nodes: feelers,
    is_closed: false,
    style: :running,
  })
}

fn add_leaf(edit design: Design, plant: Str, base: Vector, heading: Int, length: Int) {
  along = at(length, 0).turned(F64(heading))
  across = along.turned(90.0) * 0.16
  side = base + along * 0.45
  nodes = [corner(base), node(side + across), corner(base + along), node(side - across)]
  add(edit design, "{plant} leaf", :leaf, Drawing {
    nodes,
    is_closed: true,
    style: :fill(rows(heading + 50)),
  })

  vein = curve([base, side + across * 0.12, base + along * 0.85], :satin(10))
  add(edit design, "{plant} vein", :pine, vein)
}

fn add_petals(
  edit design: Design,
  plant: Str,
  thread: Thread,
  center: Vector,
  count: Int,
  length: Int,
  width: Int,
) {
  for i in 0..count {
    heading = 360 * i / count - 80
    add(edit design, "{plant} petal", thread, petal(center, heading, length, width))

    // Each petal is sewn toward the next, which keeps the jumps short.
    if rows(heading) != heading { design.reverse(design.clips.size - 1) }
  }
}

fn petal(base: Vector, heading: Int, length: Int, width: Int) -> Drawing {
  along = at(length, 0).turned(F64(heading))
  across = at(0, width / 2).turned(F64(heading))
  widest = base + along * 0.68
  nodes = [corner(base), node(widest + across), node(base + along), node(widest - across)]
  Drawing { nodes, is_closed: true, style: :fill(rows(heading)) }
}

// It doesn't curve as an ellipse, as a new oval does, since that would change the meadow's
// stitches.
fn disc(center: Vector, radius_x: Int, radius_y: Int) -> Drawing {
  Drawing { nodes: oval(center, F64(radius_x), F64(radius_y)), is_closed: true, style: :fill(45) }
}

fn curve(places: [Vector], style: Style) -> Drawing {
  Drawing { nodes: places.map(node), is_closed: false, style }
}

fn add(edit design: Design, name: Str, thread: Thread, drawing: Drawing) {
  _ = design.add(name, thread, drawing) else panic("a sample's shape has no stitches")
}

fn at(x: Int, y: Int) -> Vector { Vector { x: F64(x), y: F64(y) } }
fn node(place: Vector) -> Node { Node { at: place.point() } }
fn corner(place: Vector) -> Node { Node { at: place.point(), is_corner: true } }
fn rows(heading: Int) -> Angle { heading.floor_mod(180) }
