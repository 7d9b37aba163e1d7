// The settings of the selected clip, and of the shape that it's cut from.
import icons { Icon }
import ./controls { ThreadRack }
import ./joins { describe }
import ./rules/clip { Clip }
import ./rules/drawing { Drawing, Style }
import ./rules/jump { longest_untrimmed }
import ./rules/skip { highest_skip, lowest_skip }
import ./rules/stitch { in_mm }
import ./selection
import ./studio

pub view Inspector(clip: Clip) {
  <div class="stack inspector">
    <input
      aria-label="Clip name"
      maxlength="40"
      value={selection.typed_name else clip.name}
      on.input={selection.type_name(value)}
      on.change={selection.finish_name()}
      on.blur={selection.finish_name()}
    />
    <div class="buttons">
      <button class="small" on.click={selection.reverse()}>
        <Icon name={icons.arrow_left_right}/>"Reverse"
      </button>
      <button class="small" on.click={selection.remove()}>
        <Icon name={icons.trash_2}/>"Delete"
      </button>
    </div>
    <label data-tip="Shorten jumps won't reverse it">
      <input
        type="checkbox"
        checked={clip.keeps_direction}
        on.change={selection.change((design, at) => design.set_keeps_direction(at, checked))}
      />
      "Keep direction"
    </label>
    <ThreadRack
      thread={clip.thread}
      on.pick={selection.change((design, at) => design.set_thread(at, value))}
    />
    <StyleFields drawing={clip.shape.drawing}/>
    <p class="note">"It overlaps {selection.names_of(selection.overlapping)}."</p>
    if studio.design.position_of(clip.id) is some(at)
        and studio.sewing.slots[at].join is some(join) {
      <p class="note">"{describe(join, "it")}."</p>
    }
    <p class="muted note">
      "Drag the shape or its points. Click a point to make it sharp or round."
    </p>
  </div>
}

view StyleFields(drawing: Drawing) {
  fn restyle(style: Style) { selection.redraw(Drawing { ..drawing, style }) }

  <div class="segmented" role="group" aria-label="Stitch style">
    <button aria-pressed={drawing.style is :running} on.click={restyle(:running)}>"Running"</button>
    <button
      aria-label="Satin stitch"
      aria-pressed={drawing.style is :satin(_)}
      on.click={if drawing.style is not :satin(_) { restyle(:satin(20)) }}
    >
      "Satin"
    </button>
    <button
      aria-pressed={drawing.style is :fill(_)}
      on.click={if drawing.style is not :fill(_) { restyle(:fill(45)) }}
    >
      "Filled"
    </button>
  </div>
  match drawing.style {
    :running => {}
    :satin(width) => <Slider
      label="Width"
      amount={width}
      low={10}
      high={60}
      unit={:mm}
      on.set={restyle(:satin(value))}
    />
    :fill(angle) => <Slider
      label="Row angle"
      amount={angle}
      low={0}
      high={179}
      unit={:degrees}
      on.set={restyle(:fill(value))}
    />
  }
}

pub view DesignSettings() {
  <Slider
    label="Longest stitch"
    amount={studio.design.max_length}
    low={10}
    high={120}
    unit={:mm}
    on.set={studio.set_max_length(value)}
  />
  <SkipSetting/>
  <label>
    <input
      type="checkbox"
      role="switch"
      checked={studio.design.has_travels}
      on.change={studio.change(it => it.has_travels = checked)}
    />
    "Travel between clips"
  </label>
  <label class="setting">
    "Trim jumps longer than"
    <select
      aria-label="Trim jumps longer than"
      value={studio.design.trim_over}
      on.change={studio.change(it => it.trim_over = value)}
    >
      <option value="">"Off"</option>
      for length in 1..=longest_untrimmed { <option value={length}>"{length} mm"</option> }
    </select>
  </label>
}

view SkipSetting() {
  live left = studio.design.skip_under.map(under => studio.sewing.count_shorter_than(under)) else 0

  <label class="setting">
    "Skip stitches shorter than"
    <select
      aria-label="Skip stitches shorter than"
      aria-describedby={if @left > 0 { "shorter-left" } else { none }}
      value={studio.design.skip_under}
      on.change={studio.change(it => it.set_skip_under(value))}
    >
      <option value="">"Off"</option>
      for length in lowest_skip..=highest_skip {
        <option value={length}>"{in_mm(length)} mm"</option>
      }
    </select>
  </label>
  if @left > 0 {
    <p id="shorter-left" class="muted note" role="status">
      "{@left.with_noun("shorter stitch remains", "shorter stitches remain")}."
    </p>
  }
}

type Unit = mm | degrees

// Its figure follows the thumb, but the design is only stitched afresh when that's let go. A
// thumb that's put back where it was sends no change, so nothing is held there.
view Slider(label: Str, amount: Int, low: Int, high: Int, unit: Unit, on.set: Int) {
  var held: Int? = none
  live shown = @held else amount
  live figure = if unit is :mm { "{in_mm(@shown)} mm" } else { "{@shown}°" }

  <label class="slider">
    <span>{label} <output class="number muted">{@figure}</output></span>
    <input
      type="range"
      aria-label={label}
      aria-valuetext={@figure}
      min={low}
      max={high}
      value={@shown}
      on.input={@held = if value == amount { none } else { value }}
      on.change={
        on.set(value)
        @held = none
      }
      on.blur={@held = none}
    />
  </label>
}
