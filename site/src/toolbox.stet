// The panel of tools, and under them the settings for the tool or the clip in hand.
import icons { Icon }
import ./controls { ThreadRack }
import ./inspector { Inspector }
import ./pen { Tool }
import ./selection
import ./settings { DesignSettings }

table icon_of(tool: Tool) -> icons.Drawing {
  :select  => icons.mouse_pointer_2
  :outline => icons.spline
  :satin   => icons.brush
  :fill    => icons.pentagon
  :oval    => icons.circle
}

pub view Toolbox() {
  <section class="tools" aria-label="Tools">
    <div class="toolbox" role="group" aria-label="Tool">
      for tool in Tool.all {
        <button class="plain" aria-pressed={tool == pen.tool} on.click={pen.take_up(tool)}>
          <Icon name={icon_of(tool)}/>{tool.label}
        </button>
      }
    </div>
    if pen.tool is not :select {
      <PenSettings/>
    } else if selection.clip is some(clip) {
      <Inspector key={clip.id} clip={clip}/>
    } else {
      <Welcome/>
    }
    <footer><DesignSettings/></footer>
  </section>
}

view PenSettings() {
  <div class="stack">
    <ThreadRack thread={pen.thread} on.pick={pen.set_thread(value)}/>
    if pen.tool is :oval {
      <p class="note muted">"Drag across the hoop to fill an oval."</p>
    } else {
      <label>
        <input
          type="checkbox"
          role="switch"
          checked={pen.is_curved}
          on.change={pen.set_curved(checked)}
        />
        "Curve through the points"
      </label>
      <p class="note muted">
        "Drag to draw freehand, or click point by point. Click the first point to close the shape, or the last to end it. Hold Shift for "
        if pen.is_curved { "a corner." } else { "a curve." }
      </p>
      if not pen.nodes.is_empty() {
        <div class="row">
          <button disabled={not pen.can_finish} on.click={pen.finish()}>"Finish"</button>
          <button class="ghost" on.click={pen.cancel()}>"Cancel"</button>
        </div>
      }
    }
  </div>
}

view Welcome() {
  <ol class="welcome note">
    <li>
      <strong>"Draw"</strong>
      " outlines and fills. Each becomes a clip, which you can select, reverse and move."
    </li>
    <li>
      <strong>"Sew"</strong>
      " it on the timeline, to see the jumps, and split a clip at the playhead."
    </li>
    <li>
      <strong>"Regroup"</strong>
      " the colors. The same shapes stay on top, with fewer thread changes."
    </li>
  </ol>
}
