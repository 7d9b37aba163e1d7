// The tool in hand, and the shape that's being drawn with it.
import widgets/toasts
import ./playback
import ./rules/drawing { Drawing, Node, Style, oval }
import ./rules/stitch { Point }
import ./rules/thread { Thread }
import ./rules/vector { Vector }
import ./selection
import ./studio
import ./words { edge_warning }

pub table Tool | label: Str {
  select       | "Select"
  outline      | "Outline"
  satin        | "Satin"
  fill         | "Fill"
  oval         | "Oval"
}

// A freehand line gets a node each time that the pointer has gone this many times its reach.
const freehand_step = 2.0

// A press that hasn't been let go. If it began the draft, then dragging draws the whole shape.
data Press { from: Vector, began_draft: Bool }

pub var tool = Tool.select
pub var thread = Thread.berry
pub var is_curved = true
pub var nodes = List<Node>()

// The nodes that were put down past the hoop's edge, and pulled in to it.
var pulled_in = List<Point>()
var pointer: Vector? = none
var press: Press? = none
var last_ending: (Vector, Moment)? = none

// The shape as it would be with one more node, where the pointer is.
pub live draft = drawing_of(
  if @pointer is some(at) and @tool is not :oval { @nodes + [node_at(at, false)] } else { @nodes },
  is_closed: false,
)

pub live can_finish = @nodes.size >= (if @tool is :fill { 3 } else { 2 })

pub fn set_thread(thread: Thread) { @thread = thread }
pub fn set_curved(is_curved: Bool) { @is_curved = is_curved }

// A draft carries over from one line tool to another, and is otherwise finished if it can be. A
// single stroke that's still being dragged is given up.
pub fn take_up(next: Tool) {
  if next is :select | :oval or @tool is :oval {
    if @can_finish and @press?.began_draft != true { finish() }
    cancel()
  }

  @tool = next
  if next is not :select { selection.clear() }
}

// `reach` is how near the pointer has to be to a node to be on it.
pub fn press_at(spot: Vector, reach: F64, is_shifted: Bool) {
  at = spot.in_hoop()

  // The second half of a double click shouldn't begin another shape, or be told off again.
  if @last_ending.take() is some((place, time)) and Clock.now() - time < 500ms {
    if (at - place).length() <= reach { return }
  }

  closes = @nodes.size > 2 and is_near(at, @nodes.first(), reach)
  if closes or is_near(at, @nodes.last(), reach) {
    @last_ending = (at, Clock.now())
    return finish(is_closed: closes)
  }

  @press = Press { from: at, began_draft: @nodes.is_empty() }
  if @tool is not :oval { put_down(node_at(at, is_shifted), spot) }
}

pub fn move_to(spot: Vector, reach: F64) {
  at = spot.in_hoop()
  @pointer = at
  held = @press else return
  if @tool is :oval {
    radius = (at - held.from) / 2.0
    @nodes = if radius.length() < reach / 2.0 {
      []
    } else {
      oval(held.from + radius, radius.x.abs(), radius.y.abs())
    }
  } else if not is_near(at, @nodes.last(), reach * freehand_step) {
    put_down(Node { at: at.point() }, spot)
  }
}

pub fn release_at(spot: Vector, reach: F64) {
  at = spot.in_hoop()
  held = @press.take() else return
  if not held.began_draft or @nodes.size < 2 { return }
  if @tool is :oval { return finish(is_closed: true) }

  is_closed = @nodes.size > 3 and is_near(at, @nodes.first(), reach * freehand_step)
  if is_closed and is_near(at, @nodes.last(), reach) { @nodes.pop() }
  if not is_closed and not is_near(at, @nodes.last(), reach / 2.0) {
    put_down(Node { at: at.point() }, spot)
  }

  finish(is_closed)
}

fn put_down(node: Node, spot: Vector) {
  @nodes.push(node)
  if spot.is_past_edge() { @pulled_in.push(node.at) }
}

// The browser has taken the pointer away, in the middle of a press.
pub fn interrupt() {
  if @press.take() is some(held) and held.began_draft { cancel() }
}

pub fn leave() { @pointer = none }

pub fn remove_last_node() {
  if @press is none { @nodes.pop() }
}

pub fn cancel() {
  @nodes.clear()
  @pulled_in.clear()
  @press = none
}

// Sews the draft after everything else.
pub fn finish(is_closed: Bool = false) {
  if not @can_finish {
    return toasts.show(
      if @tool is :fill {
        "A fill needs at least three points."
      } else {
        "A line needs at least two points."
      }
    )
  }

  (drawing, name, color) = (drawing_of(@nodes, is_closed), "{@tool.label} 1", @thread)
  was_pulled_in = @nodes.any(node => @pulled_in.has(node.at))
  cancel()
  studio.change(design => {
    if design.add(name, color, drawing) is none {
      toasts.show("That's too thin to hold a stitch.", kind: :warning)
    } else if was_pulled_in and design.clips.last() is some(clip) and not clip.shape.is_flattened {
      // Its drawing now fits the hoop, so there's no lasting warning to tell her.
      toasts.show(edge_warning(clip.name, 1), kind: :warning)
    }
  })

  playback.seek(playback.total)
}

fn drawing_of(through: [Node], is_closed: Bool) -> Drawing {
  style: Style = match @tool {
    :select | :outline => :running
    :satin => :satin(20)
    :fill | :oval => :fill(45)
  }

  Drawing {
    nodes: through.list(),
    is_closed: is_closed or style is :fill(_),
    style,
    curves_as_ellipse: @tool is :oval,
  }
}

fn node_at(at: Vector, is_shifted: Bool) -> Node {
  Node { at: at.point(), is_corner: @is_curved == is_shifted }
}

fn is_near(at: Vector, node: read Node?, reach: F64) -> Bool {
  node is some(it) and it.distance_to(at) <= reach
}
