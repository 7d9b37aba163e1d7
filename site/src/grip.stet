// Picking shapes in the hoop, and dragging them or their nodes. The design only changes on release.
import ./playback
import ./rules/drawing { Drawing }
import ./rules/vector { Vector }
import ./selection
import ./studio

// It holds one node, or else the whole shape. `to` is none until the press has become a drag.
data Grip { clip_id: Int, drawing: Drawing, node: Int?, from: Vector, to: Vector? = none }

var grip: Grip? = none

pub live is_holding = @grip is not none

// The selected shape, as it would be if it were let go now.
pub live shown = if @grip is some(held) and held.is_current() {
  some(held.dragged())
} else {
  selection.clip?.shape.drawing
}

// A key may have undone or deleted the shape since it was picked up.
fn Grip.is_current(self) -> Bool {
  selection.clip is some(clip) and clip.id == @clip_id and clip.shape.drawing == @drawing
}

fn Grip.dragged(self) -> Drawing {
  offset = (@to else @from) - @from
  if @node is some(at) { @drawing.with_node_dragged(at, offset) } else { @drawing.dragged(offset) }
}

// Selects what's under the pointer, and returns whether it took hold of it. A shape that wasn't
// selected is only held if `holds_any`, so that a drag can still pan the hoop.
pub fn press_at(at: Vector, reach: F64, holds_any: Bool) -> Bool {
  if selection.clip is some(clip) and clip.shape.drawing.node_near(at, reach) is some(node) {
    @grip = Grip { clip_id: clip.id, drawing: clip.shape.drawing, node, from: at }
    return true
  }

  clip = studio.sewing.clip_under(at, reach, playback.sewn) else {
    selection.clear()
    return false
  }

  holds = holds_any or selection.has(clip.id)
  if holds {
    @grip = Grip { clip_id: clip.id, drawing: clip.shape.drawing, node: none, from: at }
  }

  selection.select(clip.id)
  holds
}

pub fn move_to(at: Vector, reach: F64) {
  if edit @grip is some(held) and (held.to is not none or (at - held.from).length() > reach / 2.0) {
    held.to = at
  }
}

// A node that's clicked, and not dragged, turns from a corner to a curve or back.
pub fn release() {
  held = @grip.take() else return
  if not held.is_current() { return }
  if held.to is some(to) {
    if held.node is none { return selection.drag(to - held.from) }
    return selection.redraw(held.dragged())
  }

  var drawing = held.drawing
  edit node = drawing.nodes[held.node else return]
  node.is_corner = not node.is_corner
  selection.redraw(drawing)
}

pub fn cancel() { @grip = none }
