import ./fixtures { point, through }
import ./vector { spaced_evenly }

test "corners are joined by straight lines, and a loop comes back to its start" {
  open = through([(0, 0), (90, 0), (90, 50)])
  expect open.line().map(at => at.point()) == [point(0, 0), point(90, 0), point(90, 50)]
  expect Drawing { ..open, is_closed: true }.line().size == 4
  expect Drawing { ..open, style: :fill(0) }.line().last() == Vector { x: 0.0, y: 0.0 }
}

test "an oval with equal radii is round, to within a fifth of a millimeter" {
  nodes = oval(Vector { x: 0.0, y: 0.0 }, 200.0, 200.0)
  line = Drawing { nodes, is_closed: true, style: :running }.line()
  expect line.size > 100 and line.all(at => at.length().is_near(200.0, 2.0))
}

test "the line passes through every node" (drawing: Drawing) {
  if drawing.nodes.size < 2 { return }
  line = drawing.line()
  expect drawing.nodes.all(node => line.has(Vector.of(node.at)))
}

test "points are spaced evenly along a bent path" {
  path = [point(0, 0), point(30, 0), point(30, 50)].map(Vector.of)
  expect spaced_evenly(path, 25.0).map(at => at.point())
    == [point(0, 0), point(20, 0), point(30, 10), point(30, 30), point(30, 50)]
}
