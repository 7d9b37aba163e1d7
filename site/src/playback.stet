// The playhead, which counts the stitches that have been sewn.
import ./studio

pub table Speed | per_second: Int {
  slow          | 3
  machine       | 12
  quick         | 60
  fast          | 300
}

// It's none at the end, so that the playhead stays there as the design grows.
var place: Int? = none

pub var is_playing = false
pub var speed = Speed.fast

pub live total = studio.sewing.stitches.size
pub live sewn = min(@place else @total, @total)

// The clip under the playhead, or the one that it's traveling to.
pub live slot = studio.sewing.slot_at(@sewn)

pub live is_traveling = @sewn > 0 and studio.sewing.is_travel[@sewn - 1]

fn move_to(count: Int) {
  @place = if count < @total { max(count, 0) } else { none }
}

pub fn seek(count: Int) {
  @is_playing = false
  move_to(count)
}

pub fn step(by: Int) { seek(@sewn + by) }

pub fn to_next_clip() {
  seek(studio.sewing.slots.first_where(slot => slot.end > @sewn)?.end else @total)
}

pub fn to_previous_clip() {
  seek(studio.sewing.slots.last_where(slot => slot.start < @sewn)?.start else 0)
}

pub fn set_speed(speed: Speed) { @speed = speed }

pub fn play_or_pause() {
  if not @is_playing and @sewn == @total { move_to(0) }
  @is_playing = not @is_playing
}

task play {
  run while @is_playing

  var last_frame = await Window.next_frame(), owed = 0.0
  while @sewn < @total {
    now = await Window.next_frame()

    // A hidden tab gets no frames, so a long gap isn't made up for.
    owed += min(now - last_frame, 250.0) / 1000.0 * F64(@speed.per_second)
    last_frame = now
    move_to(@sewn + owed.floor().to_int_clamped())
    owed -= owed.floor()
  }

  @is_playing = false
}
