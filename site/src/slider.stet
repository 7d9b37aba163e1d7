// A slider for a length or an angle, with its figure.
import ./rules/stitch { in_mm }

pub type Unit = mm | degrees

// Its figure follows the thumb, but the design is only stitched afresh when that's let go. A
// thumb that's put back where it was sends no change, so nothing is held there.
pub view Slider(label: Str, amount: Int, low: Int, high: Int, unit: Unit, on.set: Int) {
  var held: Int? = none
  live shown = @held else amount
  live figure = if unit is :mm { "{in_mm(@shown)} mm" } else { "{@shown}°" }

  <label class="slider">
    <span>{label} <output class="number muted">{@figure}</output></span>
    <input
      type="range"
      aria-label={label}
      aria-valuetext={@figure}
      min={low}
      max={high}
      value={@shown}
      on.input={@held = if value == amount { none } else { value }}
      on.change={
        on.set(value)
        @held = none
      }
      on.blur={@held = none}
    />
  </label>
}
