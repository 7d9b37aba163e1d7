// The clip that's selected, and the edits that are made to one clip.
import widgets/toasts
import ./pen
import ./playback
import ./rules/clip { Clip }
import ./rules/design { Design }
import ./rules/drawing { Drawing }
import ./rules/vector { Vector }
import ./studio
import ./words { names_of }

var chosen_id: Int? = none

// It's kept here since a tap in the hoop removes the name's field before that can report a change.
pub var typed_name: Text? = none

pub live clip = studio.design.clips.first_where(clip => clip.id == @chosen_id)

// The other clips that regrouping will never swap it with.
pub live overlapping: List<Clip> = match studio.design.clips.find_where(it => it.id == @chosen_id) {
  some(at) => studio.design.overlapping(at).map(other => studio.design.clips[other])
  none => []
}

pub live can_split = playback.slot is some(slot) and slot.start < playback.sewn < slot.end

pub fn has(id: Int) -> Bool { @clip?.id == id }
pub fn overlaps(id: Int) -> Bool { @overlapping.any(other => other.id == id) }

pub fn select(id: Int) {
  finish_name()
  pen.take_up(:select)
  @chosen_id = id
}

pub fn clear() {
  finish_name()
  @chosen_id = none
}

pub fn type_name(name: Str) { @typed_name = name }

pub fn drop_name() { @typed_name = none }

pub fn finish_name() {
  name = @typed_name.take() else return
  if not name.is_blank() { change((design, at) => design.rename(at, name.trim())) }
}

// Edits the selected clip, which `make_change` is given the position of.
pub fn change(make_change: fn(edit Design, Int)) {
  at = studio.design.position_of(@chosen_id else return) else return
  studio.change(design => make_change(edit design, at))
}

pub fn reverse() { change((design, at) => design.reverse(at)) }

pub fn remove() {
  change((design, at) => design.remove(at))
  clear()
}

pub fn redraw(drawing: Drawing) {
  change((design, at) => if not design.redraw(at, drawing) { explain_refusal(design.clips[at]) })
}

pub fn drag(offset: Vector) {
  change((design, at) => if not design.drag(at, offset) { explain_refusal(design.clips[at]) })
}

fn explain_refusal(refused: Clip) {
  is_cut = refused.end - refused.start < refused.shape.stitches.size
  left = if is_cut { "too few stitches for its cuts" } else { "nothing to sew" }
  toasts.show("That would leave {left}.", kind: :warning)
}

// Splits the clip under the playhead, and selects its second half.
pub fn split() {
  if not @can_split { return }
  slot = playback.slot else return
  at = studio.design.position_of(slot.id) else return
  count = playback.sewn - slot.start
  playback.seek(playback.sewn)
  studio.change(design => design.split(at, count))
  select(studio.design.clips[at + 1].id)
}

// The designer may change what lies on top, but she's told when she has.
pub fn reorder(id: Int, to: Int) {
  from = studio.design.position_of(id) else return
  name = studio.design.clips[from].name
  crossed = studio.design.crossed_by_reorder(from, to)
  studio.change(design => design.reorder(from, to))
  select(id)
  if crossed.is_empty() { return }
  side = if to > from { "over" } else { "under" }
  toasts.show("{name} is now sewn {side} {names_of(crossed)}.", kind: :warning)
}
