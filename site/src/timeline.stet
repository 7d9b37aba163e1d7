// The design from its first stitch to its last, with a lane for each thread. Every hop from one
// lane to another is a thread change.
import ./controls { Spool, length_text }
import ./playback
import ./rules/jump { Jump }
import ./rules/sewing { Slot }
import ./rules/thread { Thread }
import ./studio

live lanes = threads_in(studio.sewing.slots)

fn threads_in(slots: [Slot]) -> List<Thread> {
  var threads = List<Thread>()
  for slot in slots { threads.push_unique(slot.clip.thread) }
  threads
}

// Where a number of stitches comes along the timeline.
fn percent(count: Int) -> F64 { 100.0 * F64(count) / F64(max(playback.total, 1)) }

// Where a thread's lane begins, down the timeline.
fn lane_percent(thread: Thread) -> F64 {
  100.0 * F64(@lanes.find(thread) else 0) / F64(max(@lanes.size, 1))
}

pub view Timeline() {
  <div class="timeline">
    <ul class="names">
      for thread in @lanes { <li><Spool thread={thread}/>{thread.label}</li> }
      <li class="jumps-name">"Jumps"</li>
    </ul>
    <div class="tracks">
      <Ruler/>
      <Lanes/>
      <div class="jumps">
        for jump in studio.sewing.jumps key jump.clip { <JumpPin jump={jump}/> }
      </div>
      <div class="playhead" style.left="{percent(playback.sewn)}%"></div>
    </div>
  </div>
}

view Ruler() {
  live step =
    [10, 50, 100, 500, 1000, 5000].first_where(it => playback.total <= it * 12) else 25_000

  <div class="ruler">
    for count in 0..playback.total - @step / 2 by @step {
      <span style.left="{percent(count)}%">{count.with_commas()}</span>
    }
    <input
      type="range"
      aria-label="Playhead"
      min="0"
      max={playback.total}
      value={playback.sewn}
      on.input={playback.seek(value)}
    />
  </div>
}

view Lanes() {
  // The clips keep one order in the page, so that they slide when the sewing order changes.
  live slots = studio.sewing.slots.sorted_by(slot => slot.id)

  <div class="lanes">
    for slot in @slots {
      <div
        class="clip"
        data-tip={slot.clip.name}
        style.left="{percent(slot.start)}%"
        style.width="{percent(slot.end - slot.start)}%"
        style.top="{lane_percent(slot.clip.thread)}%"
        style.background-color={slot.clip.thread.color}
      ></div>
    }
    if @slots.is_empty() {
      <p class="muted">"Each shape that you draw becomes a clip here."</p>
    }
  </div>
}

view JumpPin(jump: Jump) {
  live label = "Jump to {studio.sewing.slots.get(jump.clip)?.clip.name else ""}: {verdict(jump)}"

  <button
    class="plain pin"
    class.hidden-jump={jump.is_hidden()}
    tabindex="-1"
    aria-label={@label}
    data-tip={@label}
    style.left="{percent(jump.after)}%"
    on.click={playback.seek(jump.after + 1)}
  ></button>
}

pub fn verdict(jump: Jump) -> Text {
  length = length_text(jump.line.length())
  if jump.is_hidden() { return "all {length} hidden" }
  "{length_text(jump.length_showing())} of {length} shows"
}
