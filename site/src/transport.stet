// The buttons that play the design, and the words that say where the needle is.
import icons { Icon }
import ./controls { IconButton }
import ./playback { Speed }
import ./selection

pub view Transport() {
  live is_at_start = playback.sewn == 0
  live is_at_end = playback.sewn == playback.total

  <div class="transport">
    <button class="play" disabled={playback.total == 0} on.click={playback.play_or_pause()}>
      if playback.is_playing {
        <Icon name={icons.pause}/>"Pause"
      } else {
        <Icon name={icons.play}/>"Sew"
      }
    </button>
    <div class="steps">
      <IconButton
        icon={icons.skip_back}
        label="Back a clip"
        disabled={@is_at_start}
        on.click={playback.to_previous_clip()}
      />
      <IconButton
        icon={icons.chevron_left}
        label="Back a stitch"
        disabled={@is_at_start}
        on.click={playback.step(-1)}
      />
      <IconButton
        icon={icons.chevron_right}
        label="Forward a stitch"
        disabled={@is_at_end}
        on.click={playback.step(1)}
      />
      <IconButton
        icon={icons.skip_forward}
        label="Forward a clip"
        disabled={@is_at_end}
        on.click={playback.to_next_clip()}
      />
    </div>
    <button
      disabled={not selection.can_split}
      data-tip="Split the clip under the playhead"
      aria-label="Split"
      on.click={selection.split()}
    >
      <Icon name={icons.square_split_horizontal}/>"Split"
    </button>
    <select aria-label="Speed" value={playback.speed} on.change={playback.set_speed(value)}>
      for speed in Speed.all {
        <option value={speed.name}>"{speed.per_second} a second"</option>
      }
    </select>
    <p class="position">
      <strong class="number">
        "Stitch {playback.sewn.with_commas()} of {playback.total.with_commas()}"
      </strong>
      if playback.slot is some(slot) {
        <span class="muted">
          if playback.is_traveling { "Travel to " }
          {slot.clip.name}
        </span>
      }
    </p>
  </div>
}
