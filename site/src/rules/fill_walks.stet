// Finds the shortest ways for the needle to walk from one part of a fill to another.
import ./fill_rows { End, Layout }
import ./vector { Vector, path_length }

// The shorter way round the edge from one end to another, and all the ends that are on it.
pub fn walk_round(layout: Layout, from: End, to: End) -> (List<Vector>, List<End>) {
  forward = walk_forward(layout, from, to)
  backward = walk_forward(layout, to, from).reversed()
  goes_forward = if layout.point_at(from).leg == layout.point_at(to).leg {
    layout.comes_before(from, to)
  } else {
    path_length(forward) <= path_length(backward)
  }

  if goes_forward {
    (forward, layout.ends_from(from, to))
  } else {
    (backward, layout.ends_from(to, from))
  }
}

// The last link of a walk of this length.
data Link { from: End, to: End, path: List<Vector>, length: F64 }

fn is_shorter(a: Link, b: Link) -> Bool { a.length < b.length }

// The shortest walk to an end that's a goal, and the end that's reached. It keeps to the edge, but
// may cross to the other side along a row.
pub fn walk_to_nearest(
  layout: Layout,
  from: End,
  is_goal: fn(End) -> Bool,
) -> (List<Vector>, End)? {
  var waiting = Heap.of([Link { from, to: from, path: [], length: 0.0 }], is_shorter)
  var reached = Map<End, Link>()
  while waiting.pop(is_shorter) is some(link) {
    (here, length) = (link.to, link.length)
    if reached.has(here) { continue }
    reached[here] = link
    if is_goal(here) { return (path_to(here, reached), here) }
    for (to, path) in paths_from(layout, here) {
      waiting.push(Link { from: here, to, length: length + path_length(path), path }, is_shorter)
    }
  }

  none
}

fn paths_from(layout: Layout, end: End) -> List<(End, List<Vector>)> {
  (before, after) = (layout.end_past(end, -1), layout.end_past(end, 1))
  across = End { ..end, is_right: not end.is_right }
  [
    (before, walk_forward(layout, before, end).reversed()),
    (after, walk_forward(layout, end, after)),
    (across, [layout.point_at(end).at, layout.point_at(across).at]),
  ]
}

fn path_to(goal: End, reached: Map<End, Link>) -> List<Vector> {
  var backward = List<Vector>(), here = goal
  while reached[here].from != here {
    backward.append(reached[here].path.reversed())
    here = reached[here].from
  }

  backward.reversed()
}

fn walk_forward(layout: Layout, from: End, to: End) -> List<Vector> {
  (start, goal) = (layout.point_at(from), layout.point_at(to))
  legs = layout.edge.size - 1
  var path: List<Vector> = [start.at]
  for passed in 0..(goal.leg - start.leg).floor_mod(legs) {
    path.push(layout.edge[(start.leg + passed + 1) % legs])
  }

  path.push(goal.at)
  path
}
