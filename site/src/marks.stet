// What's drawn over the cloth to explain the sewing: the jumps, the needle and a clip's ends.
import ./grip
import ./playback
import ./rules/jump { Jump }
import ./rules/stitch { Point }
import ./selection
import ./studio

pub var shows_jumps = true

pub view JumpMarks() {
  if @shows_jumps {
    for jump in studio.sewing.jumps() key jump.clip {
      if jump.after < playback.sewn { <JumpMark jump={jump}/> }
    }
  }
}

view JumpMark(jump: Jump) {
  <g class="jump">
    for i, part in jump.parts(playback.sewn) key i {
      <line
        class={part.cover.name}
        x1={part.from.x}
        y1={part.from.y}
        x2={part.to.x}
        y2={part.to.y}
      />
    }
  </g>
}

// The key to the jumps' marks, and the switch that shows the design with its jumps snipped. Its
// children are more entries, which stay with these when the bar wraps.
pub view JumpKey(children: view()) {
  <div class="key">
    <label><input type="checkbox" role="switch" checked={edit @shows_jumps}/>"Show jumps"</label>
    <span><Sample cover="stays_loose"/>"Stays loose"</span>
    <span><Sample cover="covered_later"/>"Covered later"</span>
    <span><Sample cover="covered"/>"Covered"</span>
    children()
  </div>
}

view Sample(cover: Literal) {
  <svg class="jump" viewBox="0 -15 80 30" aria-hidden="true">
    <line class={cover} x1="4" x2="76"/>
  </svg>
}

pub view Needle() {
  if playback.sewn < playback.total and studio.sewing.needle(playback.sewn) is some(at) {
    <g class="needle" transform="translate({at.x} {at.y})">
      <circle r="20"/>
      <g transform="rotate(24)">
        <path
          class="strand"
          d="M0-26C40-60 30-120 12-190"
          stroke={playback.slot?.clip.thread.color else "none"}
        />
        <path class="steel" d="M0 0L-5-24V-120H-9V-170H9V-120H5V-24Z"/>
        <ellipse cy="-26" rx="1.8" ry="7"/>
      </g>
    </g>
  }
}

// Flags where the selected clip starts and ends, which is all that a reversal or a split changes.
pub view ClipEnds(zoom: F64) {
  if selection.clip is some(clip) and not grip.is_holding {
    // The higher end's flag goes above it and the other's below, to keep them off the shape.
    drop = if clip.first_point().y <= clip.last_point().y { 48 } else { -48 }
    <Flag label="Start" at={clip.first_point()} drop={-drop} zoom={zoom}/>
    <Flag label="End" at={clip.last_point()} drop={drop} zoom={zoom}/>
  }
}

view Flag(label: Str, at: Point, drop: Int, zoom: F64) {
  <g class="flag" transform="translate({at.x} {at.y}) scale({1.0 / zoom})">
    <line y1={drop / 4} y2={drop}/>
    <rect x="-38" y={drop - 16} width="76" height="32" rx="16"/>
    <text y={drop}>{label}</text>
  </g>
}
