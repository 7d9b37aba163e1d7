// The settings of the selected clip, and of the shape that it's cut from.
import icons { Icon }
import ./controls { ThreadRack }
import ./joins { describe }
import ./rules/clip { Clip }
import ./rules/drawing { Drawing, Style }
import ./selection
import ./slider { Slider }
import ./studio
import ./words { names_of }

pub view Inspector(clip: Clip) {
  <div class="stack inspector">
    <input
      aria-label="Clip name"
      maxlength="40"
      value={selection.typed_name else clip.name}
      on.input={selection.type_name(value)}
      on.change={selection.finish_name()}
      on.blur={selection.finish_name()}
    />
    <div class="buttons">
      <button class="small" on.click={selection.reverse()}>
        <Icon name={icons.arrow_left_right}/>"Reverse"
      </button>
      <button class="small" on.click={selection.remove()}>
        <Icon name={icons.trash_2}/>"Delete"
      </button>
    </div>
    <label data-tip="Shorten jumps won't reverse it">
      <input
        type="checkbox"
        checked={clip.keeps_direction}
        on.change={selection.change((design, at) => design.set_keeps_direction(at, checked))}
      />
      "Keep direction"
    </label>
    <ThreadRack
      thread={clip.thread}
      on.pick={selection.change((design, at) => design.set_thread(at, value))}
    />
    <StyleFields drawing={clip.shape.drawing}/>
    <p class="note">"It overlaps {names_of(selection.overlapping)}."</p>
    if studio.design.position_of(clip.id) is some(at)
        and studio.sewing.slots[at].join is some(join) {
      <p class="note">"{describe(join, "it")}."</p>
    }
    <p class="muted note">
      "Drag the shape or its points. Click a point to make it sharp or round."
    </p>
  </div>
}

view StyleFields(drawing: Drawing) {
  fn restyle(style: Style) { selection.redraw(Drawing { ..drawing, style }) }

  <div class="segmented" role="group" aria-label="Stitch style">
    <button aria-pressed={drawing.style is :running} on.click={restyle(:running)}>"Running"</button>
    <button
      aria-label="Satin stitch"
      aria-pressed={drawing.style is :satin(_)}
      on.click={if drawing.style is not :satin(_) { restyle(:satin(20)) }}
    >
      "Satin"
    </button>
    <button
      aria-pressed={drawing.style is :fill(_)}
      on.click={if drawing.style is not :fill(_) { restyle(:fill(45)) }}
    >
      "Filled"
    </button>
  </div>
  match drawing.style {
    :running => {}
    :satin(width) => <Slider
      label="Width"
      amount={width}
      low={10}
      high={60}
      unit={:mm}
      on.set={restyle(:satin(value))}
    />
    :fill(angle) => <Slider
      label="Row angle"
      amount={angle}
      low={0}
      high={179}
      unit={:degrees}
      on.set={restyle(:fill(value))}
    />
  }
}
