// The keyboard's shortcuts, and the dialog that lists them.
import icons
import widgets/dialog { Dialog }
import widgets/shortcuts { Command }
import ./controls { IconButton }
import ./grip
import ./pen { Tool }
import ./playback
import ./selection
import ./studio

type Action =
  | play
  | step(Int)
  | previous_clip
  | next_clip
  | split
  | reverse
  | remove
  | regroup
  | take_up(Tool)
  | finish
  | cancel
  | undo
  | redo
  | help

const commands: List<Command<Action>> = [
  Command { id: :play, label: "Sew or pause", keys: "p" },
  Command { id: :step(-1), label: "Back a stitch", keys: "," },
  Command { id: :step(1), label: "Forward a stitch", keys: "." },
  Command { id: :previous_clip, label: "Back a clip", keys: "[" },
  Command { id: :next_clip, label: "Forward a clip", keys: "]" },
  Command { id: :split, label: "Split at the playhead", keys: "s" },
  Command { id: :reverse, label: "Reverse the clip", keys: "r" },
  Command { id: :remove, label: "Delete the clip or last point", keys: "backspace" },
  Command { id: :regroup, label: "Preview a regrouping", keys: "g" },
  Command { id: :take_up(:select), label: "Select", keys: "1" },
  Command { id: :take_up(:outline), label: "Draw an outline", keys: "2" },
  Command { id: :take_up(:satin), label: "Draw a satin line", keys: "3" },
  Command { id: :take_up(:fill), label: "Draw a fill", keys: "4" },
  Command { id: :take_up(:oval), label: "Draw an oval", keys: "5" },
  Command { id: :finish, label: "Finish the shape", keys: "enter" },
  Command { id: :cancel, label: "Cancel or deselect", keys: "escape" },
  Command { id: :undo, label: "Undo", keys: "mod+z" },
  Command { id: :redo, label: "Redo", keys: "mod+shift+z" },
  Command { id: :help, label: "Show these keys", keys: "?" },
]

const alternates: List<Command<Action>> = [
  Command { id: :remove, label: "Delete", keys: "delete" },
  Command { id: :redo, label: "Redo", keys: "mod+y" },
]

var listener = shortcuts.Listener()
var shows_help = false

// Enter is left to the focused button, unless there's a shape to finish.
live in_force = commands.filter(it => it.id is not :finish or not pen.nodes.is_empty()) + alternates

pub fn press(event: KeyEvent) {
  if @listener.press(event, @in_force) is some(action) { run(action) }
}

fn run(action: Action) {
  match action {
    :play => playback.play_or_pause()
    :step(by) => playback.step(by)
    :previous_clip => playback.to_previous_clip()
    :next_clip => playback.to_next_clip()
    :split => selection.split()
    :reverse => selection.reverse()
    :remove => if pen.nodes.is_empty() { selection.remove() } else { pen.remove_last_node() }
    :regroup => studio.preview_regrouped()
    :take_up(tool) => pen.take_up(tool)
    :finish => pen.finish()
    :cancel => cancel()
    :undo => undo()
    :redo => studio.step_forward()
    :help => @shows_help = true
  }
}

// While a shape is being drawn, its points are what there is to undo.
pub fn undo() {
  if pen.nodes.is_empty() { studio.step_back() } else { pen.remove_last_node() }
}

// Each press backs out of one thing, starting with the most fleeting.
fn cancel() {
  if selection.typed_name is not none {
    selection.drop_name()
  } else if grip.is_holding {
    grip.cancel()
  } else if not pen.nodes.is_empty() {
    pen.cancel()
  } else if pen.tool is not :select {
    pen.take_up(:select)
  } else if selection.clip is not none {
    selection.clear()
  } else {
    studio.dismiss_proposal()
  }
}

pub view KeysButton() {
  <IconButton class="wide-only" icon={icons.keyboard} label="Keys" on.click={@shows_help = true}/>
  if @shows_help {
    <Dialog class="keys" aria-label="Keyboard shortcuts" on.close={@shows_help = false}>
      <h2>"Keyboard shortcuts"</h2>
      <shortcuts.Sheet commands={commands}/>
      <p class="note muted">
        "Tab into the hoop for a crosshair. The arrows move it, and farther with Shift. Space clicks, and drags while it's held."
      </p>
      <footer><button on.click={@shows_help = false}>"Close"</button></footer>
    </Dialog>
  }
}
