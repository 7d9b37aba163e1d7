// The settings of the whole design: its longest stitch, skipping, travels and trims.
import ./rules/jump { longest_untrimmed }
import ./rules/skip { highest_skip, lowest_skip }
import ./rules/stitch { in_mm }
import ./slider { Slider }
import ./studio

pub view DesignSettings() {
  <Slider
    label="Longest stitch"
    amount={studio.design.max_length}
    low={10}
    high={120}
    unit={:mm}
    on.set={studio.set_max_length(value)}
  />
  <SkipSetting/>
  <label>
    <input
      type="checkbox"
      role="switch"
      checked={studio.design.has_travels}
      on.change={studio.change(it => it.has_travels = checked)}
    />
    "Travel between clips"
  </label>
  <label class="setting">
    "Trim jumps longer than"
    <select
      aria-label="Trim jumps longer than"
      value={studio.design.trim_over}
      on.change={studio.change(it => it.trim_over = value)}
    >
      <option value="">"Off"</option>
      for length in 1..=longest_untrimmed { <option value={length}>"{length} mm"</option> }
    </select>
  </label>
}

view SkipSetting() {
  live left = studio.design.skip_under.map(under => studio.sewing.count_shorter_than(under)) else 0

  <label class="setting">
    "Skip stitches shorter than"
    <select
      aria-label="Skip stitches shorter than"
      aria-describedby={if @left > 0 { "shorter-left" } else { none }}
      value={studio.design.skip_under}
      on.change={studio.change(it => it.set_skip_under(value))}
    >
      <option value="">"Off"</option>
      for length in lowest_skip..=highest_skip {
        <option value={length}>"{in_mm(length)} mm"</option>
      }
    </select>
  </label>
  if @left > 0 {
    <p id="shorter-left" class="muted note" role="status">
      "{@left.with_noun("shorter stitch remains", "shorter stitches remain")}."
    </p>
  }
}
