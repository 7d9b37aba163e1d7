// The design that's open, which is kept in the browser as it changes.
import storage
import extra/undo
import ./rules/design { Design }
import ./rules/samples
import ./rules/saved { Saved, read_saved }
import ./rules/sewing { Sewing }

live kept = storage.slot(
  "design",
  Saved.of(samples.meadow()),
  from_text: read_saved,
  on.outside_change: take_kept(),
)

pub var design = kept_design()
var history = undo.History<Design>.new(200)

pub live sewing = Sewing.of(@design)
pub live can_undo = @history.can_undo()
pub live can_redo = @history.can_redo()

// Makes an edit, as one step that can be undone.
pub fn change(make_change: fn(edit Design)) {
  var changed = @design
  make_change(edit changed)
  if changed == @design { return }
  @history.record(replace(edit @design, changed))
  keep()
}

pub fn step_back() {
  if @history.undo(edit @design) { keep() }
}

pub fn step_forward() {
  if @history.redo(edit @design) { keep() }
}

fn kept_design() -> Design {
  @kept.value.design() else panic("read_saved only lets sound designs in")
}

fn keep() { @kept.set(Saved.of(@design)) }

// Another tab has saved. Undoing from here would erase its work, so the history goes.
fn take_kept() {
  @design = kept_design()
  @history.clear()
}
