// The bar along the top, for what concerns the whole design.
import icons { Icon }
import json
import uploads
import widgets/menus { Menu, MenuItem }
import widgets/toasts
import ./controls { IconButton }
import ./download { download }
import ./exports { Exports }
import ./keys { KeysButton }
import ./pen
import ./playback
import ./rules/design { Design }
import ./rules/samples
import ./rules/saved { Saved, read_saved }
import ./selection
import ./studio

var typed_title: Text? = none

// Puts whatever is being typed or drawn into the design.
fn finish_work() {
  finish_title()
  selection.finish_name()
  pen.take_up(:select)
}

task finish_before_leaving {
  loop {
    await Window.wait_for(["pagehide"])
    finish_work()
  }
}

fn finish_title() {
  title = @typed_title.take() else return
  studio.change(it => it.title = title.trim())
}

pub view Bar() {
  <header class="bar">
    <h1><Icon name={icons.spool}/>"Topstitch"</h1>
    <TitleField/>
    <IconButton
      icon={icons.undo_2}
      label="Undo"
      disabled={not studio.can_undo and pen.nodes.is_empty()}
      on.click={keys.undo()}
    />
    <IconButton
      icon={icons.redo_2}
      label="Redo"
      disabled={not studio.can_redo}
      on.click={studio.step_forward()}
    />
    <FileButtons/>
  </header>
}

view TitleField() {
  <input
    class="title"
    aria-label="Design title"
    placeholder="Untitled"
    maxlength="60"
    value={@typed_title else studio.design.title}
    on.input={@typed_title = value}
    on.change={finish_title()}
    on.blur={finish_title()}
    on.keydown.escape={
      event.stop_propagation()
      @typed_title = none
    }
  />
}

view FileButtons() {
  <div class="files">
    <Menu class="ghost">
      view label() { "New" <Icon name={icons.chevron_down}/> }
      <MenuItem on.click={open(Design())}>"Empty hoop"</MenuItem>
      <MenuItem on.click={open(samples.meadow())}>"Meadow sample"</MenuItem>
    </Menu>
    <uploads.FileButton
      class="ghost"
      accept=".json"
      multiple={false}
      on.files={for file in value { open_file(file) }}
    >
      "Open"
    </uploads.FileButton>
    <button class="ghost" on.click={save_file()}>"Save"</button>
    <div class="outputs"><KeysButton/><Exports/></div>
  </div>
}

fn open(design: Design) {
  finish_work()
  had_work = not studio.design.clips.is_empty()
  selection.clear()
  is_another = studio.open(design)
  playback.seek(playback.total)
  pen.take_up(if design.clips.is_empty() { :fill } else { :select })
  if had_work and is_another { toasts.show("Undo brings back the design that was open.") }
}

action open_file(file: File) {
  queue if running

  text = await Files.read_text(file) else ""
  if read_saved(text) is some(saved) and saved.design() is some(design) {
    open(design)
    studio.report_dropped_clips(saved, design)
  } else {
    toasts.show("{Files.name(file)} isn't a Topstitch design.", kind: :error)
  }
}

fn save_file() {
  download(".topstitch.json", "application/json", json.encode(Saved.of(studio.design)))
}
