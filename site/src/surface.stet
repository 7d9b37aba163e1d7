// The layer over the cloth that takes the pointer, and shows what's being drawn or is selected.
import ./cloth { picture_height, picture_width }
import ./grip
import ./marks { ClipEnds, JumpMarks, Needle }
import ./pen
import ./rules/drawing { Drawing, Node }
import ./rules/stitch { half_height, half_width }
import ./rules/vector { Vector }

// Where the pointer is in the design.
fn place_of(event: PointerEvent) -> Vector {
  Vector {
    x: (event.x / event.width - 0.5) * F64(picture_width),
    y: (event.y / event.height - 0.5) * F64(picture_height),
  }
}

// How near the pointer has to be to something, which is the same on the screen at any zoom.
fn reach_of(event: PointerEvent) -> F64 {
  (if event.touch { 14.0 } else { 8.0 }) * F64(picture_width) / event.width
}

// These hand a press to the tool in hand. This one returns whether the tool took it.
pub fn press_at(at: Vector, reach: F64, is_shifted: Bool, holds_any: Bool) -> Bool {
  if pen.tool is :select { return grip.press_at(at, reach, holds_any) }
  pen.press_at(at, reach, is_shifted)
  true
}

pub fn move_to(at: Vector, reach: F64) {
  if pen.tool is :select { grip.move_to(at, reach) } else { pen.move_to(at, reach) }
}

pub fn release_at(at: Vector, reach: F64) {
  pen.release_at(at, reach)
  grip.release()
}

pub fn give_up_press() {
  pen.interrupt()
  grip.cancel()
}

pub view Surface(zoom: F64) {
  // A second finger is ignored until the first has lifted.
  var pressed_id: Int? = none

  fn press(event: PointerEvent) {
    if event.button != 0 or @pressed_id is not none { return }
    holds_any = zoom == 1.0 and not event.touch
    if not press_at(place_of(event), reach_of(event), event.shift, holds_any) { return }

    // The frame round the hoop would otherwise pan it.
    event.stop_propagation()
    @pressed_id = event.id
  }

  fn move(event: PointerEvent) {
    if (@pressed_id else event.id) != event.id { return }
    move_to(place_of(event), reach_of(event))
  }

  fn release(event: PointerEvent) {
    if @pressed_id != event.id { return }
    @pressed_id = none
    release_at(place_of(event), reach_of(event))
  }

  fn interrupt(event: PointerEvent) {
    if @pressed_id != event.id { return }
    @pressed_id = none
    give_up_press()
  }

  <svg
    class="surface"
    class.drawing={pen.tool is not :select}
    viewBox="{-picture_width / 2} {-picture_height / 2} {picture_width} {picture_height}"
    role="presentation"
    on.pointerdown={press(event)}
    on.pointermove={move(event)}
    on.pointerup={release(event)}
    on.pointercancel={interrupt(event)}
    on.pointerleave={pen.leave()}
  >
    <JumpMarks/>
    if pen.tool is not :select { <Draft zoom={zoom}/> }
    if grip.shown is some(drawing) { <Selected drawing={drawing} zoom={zoom}/> }
    <ClipEnds zoom={zoom}/>
    <Needle/>
  </svg>
}

view Draft(zoom: F64) {
  <rect
    class="field"
    x={-half_width}
    y={-half_height}
    width={2 * half_width}
    height={2 * half_height}
  />
  <polyline
    class="draft"
    points={points_of(pen.draft)}
    stroke={pen.thread.color}
    stroke-width={if pen.draft.style is :satin(width) { width } else { 5 }}
    fill={if pen.draft.style is :fill(_) { pen.thread.color } else { "none" }}
  />
  if pen.tool is not :oval { <Handles nodes={pen.nodes} zoom={zoom}/> }
}

view Selected(drawing: Drawing, zoom: F64) {
  live points = points_of(drawing)

  <polyline class="halo" points={@points} stroke-width={7.0 / zoom}/>
  <polyline class="selected" points={@points} stroke-width={2.5 / zoom}/>
  <Handles nodes={drawing.nodes} zoom={zoom}/>
}

// A corner's handle is square, and a curve's is round.
view Handles(nodes: [Node], zoom: F64) {
  live half = 9.0 / zoom

  for i, node in nodes key i {
    <rect
      class="handle"
      x={F64(node.at.x) - @half}
      y={F64(node.at.y) - @half}
      width={2.0 * @half}
      height={2.0 * @half}
      rx={if node.is_corner { 0.0 } else { @half }}
      stroke-width={@half / 3.0}
    />
  }
}

fn points_of(drawing: Drawing) -> Text {
  drawing.line().map(at => "{at.point().x},{at.point().y}").join(" ")
}
