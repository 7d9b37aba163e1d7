// The keyboard's pointer in the hoop. The arrows move it, and Space is its button.
import ./cloth { picture_height, picture_width }
import ./pen
import ./rules/vector { Vector }
import ./surface

// An arrow moves it a millimeter, or less when the hoop is zoomed.
const step = 10.0

// Any node is this near to some step, and the next step is out of reach.
const reach = 8.0

table heading_of(key: Str) -> Vector? {
  "ArrowLeft"  => Vector { x: -1.0, y: 0.0 }
  "ArrowRight" => Vector { x: 1.0, y: 0.0 }
  "ArrowUp"    => Vector { x: 0.0, y: -1.0 }
  "ArrowDown"  => Vector { x: 0.0, y: 1.0 }
  else         => none
}

pub view Crosshair(zoom: F64, on.aim: Vector) {
  var at = Vector { x: 0.0, y: 0.0 }
  var is_pressed = false

  fn take_key(event: KeyEvent) {
    if heading_of(event.key) is some(heading) {
      @at = (@at + heading * (step * (if event.shift { 10.0 } else { 1.0 }) / zoom)).in_hoop()
      surface.move_to(@at, reach / zoom)
      on.aim(@at)
    } else if event.key != " " {
      return
    } else if not event.repeat {
      @is_pressed = surface.press_at(@at, reach / zoom, event.shift, holds_any: true)
    }

    // The frame round the hoop would otherwise pan it, or the window would scroll.
    event.stop_propagation()
    event.prevent_default()
  }

  fn release() {
    if replace(edit @is_pressed, false) { surface.release_at(@at, reach / zoom) }
  }

  fn leave() {
    if replace(edit @is_pressed, false) { surface.give_up_press() }
    pen.leave()
  }

  <div class="layer">
    <div
      class="crosshair"
      role="application"
      tabindex="0"
      aria-label="Crosshair"
      aria-description="The arrows move it. Space clicks, and drags while it's held."
      style.left="{50.0 + 100.0 * @at.x / F64(picture_width)}%"
      style.top="{50.0 + 100.0 * @at.y / F64(picture_height)}%"
      style.scale="{1.0 / zoom}"
      on.focus={on.aim(@at)}
      on.keydown={take_key(event)}
      on.keyup={if event.key == " " { release() }}
      on.blur={leave()}
    ></div>
  </div>
}
