// The design that's open, which is kept in the browser as it changes.
import storage
import extra/undo
import widgets/toasts
import ./rules/design { Design }
import ./rules/regroup { regroup }
import ./rules/samples
import ./rules/saved { Saved, read_saved }
import ./rules/sewing { Sewing }
import ./rules/shorten { shorten }
import ./rules/stitch { MaxLength }
import ./selection

const storage_key = "design"

live kept = storage.slot(
  storage_key,
  Saved.of(samples.meadow()),
  from_text: read_saved,
  on.outside_change: take_kept(),
)

// The design in the designer's own order.
pub var own = kept_design()
var history = undo.History<Design>.new(200)

// A proposal that's being tried out.
var preview: Design? = none
pub live is_previewing = @preview is not none

// Shorten jumps has been tried on the design as it stands, and found nothing better.
pub var is_shortest_found = false

// The design before the latest run of new maximums, and after it.
var restitching: (Design, Design)? = none

pub live proposal = regroup(@own)

// What the page shows, which is the proposal while that's being previewed.
pub live design = @preview else @own

pub live sewing = Sewing.of(@design)

pub live can_undo = @is_previewing or @history.can_undo()
pub live can_redo = @history.can_redo()

// Edits the design that's shown, as one step that can be undone. So editing a proposal accepts it.
pub fn change(make_change: fn(edit Design)) {
  var changed = @design
  make_change(edit changed)
  if changed != @design { adopt(changed) }
}

// Unlike an edit, this ends a preview and keeps the design even if it's the one that's shown.
// Returns whether it took the place of another, which Undo brings back.
pub fn open(next: Design) -> Bool {
  is_another = @is_previewing or next != @own
  if is_another { adopt(next) } else { keep() }
  is_another
}

// Each of a run of maximums starts from the same design, since rounding its cuts to new needle
// points over and over would walk them along the shape.
pub fn set_max_length(max_length: MaxLength) {
  first = if @restitching is some((before, after)) and after == @design { before } else { @design }
  var changed = first
  if max_length != first.max_length { changed.set_max_length(max_length) }
  change(it => it = copy changed)
  @restitching = (first, changed)
}

pub fn preview_regrouped() {
  if @proposal is some(proposal) { @preview = proposal.design }
}

// This takes too long to be done after every edit, as regrouping is.
pub fn preview_shortened() {
  @preview = shorten(@own)?.design
  @is_shortest_found = @preview is none
}

pub fn dismiss_proposal() { @preview = none }

fn forget_proposals() {
  @preview = none
  @is_shortest_found = false
}

pub fn accept_proposal() {
  if @is_previewing { adopt(@design) }
}

pub fn step_back() {
  if @is_previewing { return dismiss_proposal() }
  if @history.undo(edit @own) { keep() }
}

pub fn step_forward() {
  if @history.redo(edit @own) { keep() }
}

fn adopt(take next: Design) {
  @history.record(replace(edit @own, next))
  keep()
}

fn keep() {
  forget_proposals()
  @kept.set(Saved.of(@own))
}

fn kept_design() -> Design {
  @kept.value.design() else panic("read_saved only lets sound designs in")
}

task report_what_was_lost {
  if not @kept.is_unreadable { return report_dropped_clips(@kept.value, @own) }
  text = Storage.get(:local, storage_key) else return
  message = "The design that was kept here couldn't be read."
  if await toasts.show_with_button(message, "Download it", kind: :error, duration: 0s) {
    Files.download(Files.from_bytes("Unread.topstitch.json", "application/json", text.bytes))
  }
}

pub fn report_dropped_clips(saved: Saved, opened: Design) {
  count = saved.clips.size - opened.clips.size
  if count == 0 { return }
  message = "Left out {count.with_noun("clip")} whose stitches another clip already sews."
  toasts.show(message, kind: :warning, duration: 0s)
}

// Another tab has saved. Undoing from here would erase its work, so the history goes. The clips
// get new ids, so the selection goes too.
fn take_kept() {
  // If the storage was cleared, the design that's open is the only copy.
  if @kept.found is none { return }
  selection.drop_name()
  selection.clear()
  @own = kept_design()
  forget_proposals()
  @history.clear()
}
