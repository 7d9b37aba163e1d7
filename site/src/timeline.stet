// The design from its first stitch to its last, with a lane for each thread. Every hop from one
// lane to another is a thread change.
import page
import extra/sortable/dragging
import ./controls { Spool }
import ./joins { describe }
import ./playback
import ./rules/sewing { Join, Slot }
import ./rules/thread { Thread }
import ./selection
import ./studio

// There's always room for this many, so that the hoop doesn't move each time a thread is added.
const least_lanes = 8

live lanes = studio.design.threads()

// Where a number of stitches comes along the timeline.
fn percent(count: Int) -> F64 { 100.0 * F64(count) / F64(max(playback.total, 1)) }

// Where a thread's lane begins, down the timeline.
fn lane_percent(thread: Thread) -> F64 {
  100.0 * F64(@lanes.find(thread) else 0) / F64(max(@lanes.size, least_lanes))
}

pub view Timeline() {
  <div class="timeline">
    <ul class="names">
      for thread in @lanes { <li><Spool thread={thread}/>{thread.label}</li> }
      for _ in @lanes.size..least_lanes { <li aria-hidden="true" class="spare"></li> }
      <li class="jumps-name">"Jumps"</li>
    </ul>
    <div class="tracks">
      <Ruler/>
      <Lanes/>
      <div class="jumps">
        for slot in studio.sewing.slots {
          if slot.join is some(join) { <JoinPin slot={slot} join={join}/> }
        }
      </div>
      <div class="playhead" style.left="{percent(playback.sewn)}%"></div>
    </div>
  </div>
}

view Ruler() {
  live step =
    [10, 50, 100, 500, 1000, 5000].first_where(it => playback.total <= it * 12) else 25_000

  <div class="ruler">
    for count in 0..playback.total - @step / 2 by @step {
      <span style.left="{percent(count)}%">{count.with_commas()}</span>
    }
    <input
      type="range"
      aria-label="Playhead"
      min="0"
      max={playback.total}
      value={playback.sewn}
      on.input={playback.seek(value)}
    />
  </div>
}

// A clip that's being dragged, and the number of stitches along the timeline that it has reached.
data Held { id: Int, at: Int }

view Lanes() {
  var held: Held? = none
  live drag = dragging.drag<Int>(
    on.lift: aim(value),
    on.follow: follow(),
    on.drop: put_down(),
    on.cancel: @held = none,
  )

  // The clips keep one order in the page, so that they slide when the sewing order changes.
  live slots = studio.sewing.slots.sorted_by(slot => slot.id)

  task give_up_on_escape {
    run while @held is not none

    await Window.wait_for_key("Escape")
    @drag.stop()
    @held = none
  }

  fn aim(id: Int) {
    box = page.rect("#lanes") else return
    along = (@drag.pointer.x - box.x) / box.width * F64(playback.total)
    @held = Held { id, at: along.round().to_int_clamped(0, playback.total) }
  }

  fn follow() { aim(@held?.id else return) }

  fn put_down() {
    Held { id, at } = @held.take() else return
    selection.reorder(id, studio.sewing.passed_by(id, at).size)
  }

  <div id="lanes" class="lanes" on.touchmove={if @drag.is_lifted { event.prevent_default() }}>
    for slot in @slots {
      <ClipBar
        slot={slot}
        held_at={if @held?.id == slot.id { @held?.at } else { none }}
        on.pointerdown={@drag.begin(slot.id, event.handle)}
        on.click={selection.select(slot.id)}
      />
    }
    if @held is some(held) {
      gap = studio.sewing.passed_by(held.id, held.at).last()?.end else 0
      <div class="gap" style.left="{percent(gap)}%"></div>
    }
    if @slots.is_empty() {
      <p class="muted">"Each shape that you draw becomes a clip here."</p>
    }
  </div>
}

view ClipBar(slot: Slot, held_at: Int?, ...button) {
  live size = slot.end - slot.start

  // The list of clips does all that these do, so the keyboard needn't stop at each.
  <button
    class="plain clip"
    tabindex="-1"
    aria-label="{slot.clip.name}, on the timeline"
    class.held={held_at is not none}
    class.selected={selection.has(slot.id)}
    class.overlapping={selection.overlaps(slot.id)}
    data-tip={slot.clip.name}
    style.left="{percent(held_at.map(at => at - @size / 2) else slot.start)}%"
    style.width="{percent(@size)}%"
    style.top="{lane_percent(slot.clip.thread)}%"
    style.background-color={slot.clip.thread.color}
    ...
  ></button>
}

// The key to the marks that are only on the timeline, for the remedies that are switched on.
pub view PinKey() {
  if studio.design.has_travels {
    <span class="pin-key"><span class="travel"></span>"Travel"</span>
  }
  if studio.design.trim_over is not none {
    <span class="pin-key"><span class="trim"></span>"Trim"</span>
  }
}

view JoinPin(slot: Slot, join: Join) {
  live label = describe(join, slot.clip.name)
  live start = slot.travel_start()

  <button
    class="plain pin"
    class.hidden-jump={join is :jump(jump) and jump.is_hidden()}
    class.travel={join is :travel(_)}
    class.trim={join is :trim(_)}
    tabindex="-1"
    aria-label={@label}
    data-tip={@label}
    style.left="{percent(@start)}%"
    style.width={if join is :travel(way) { "{percent(way.size)}%" } else { none }}
    on.click={playback.seek(@start + 1)}
  ></button>
}
