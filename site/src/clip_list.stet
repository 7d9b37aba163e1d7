// The clips in the order that they're sewn, as a list to select from and to rearrange.
import icons { Icon }
import extra/sortable { Sortable }
import ./controls { Spool }
import ./joins { verdict }
import ./playback
import ./rules/thread { Thread }
import ./selection
import ./studio

// All that a row shows, which is much less to copy than a clip and its stitches.
data Row {
  id: Int,
  position: Int,
  name: Text,
  thread: Thread,
  stitches: Int,
  is_change: Bool,
  is_reversed: Bool,
}

live rows = List.filled_by(studio.sewing.slots.size, row_at)

fn row_at(position: Int) -> Row {
  clip = studio.sewing.slots[position].clip
  Row {
    id: clip.id,
    position,
    name: clip.name,
    thread: clip.thread,
    stitches: clip.size(),
    is_change: position > 0 and studio.sewing.slots[position - 1].clip.thread != clip.thread,
    is_reversed: clip.is_reversed,
  }
}

pub view ClipList() {
  // On a narrow screen the list is below the hoop, and scrolling to it would take the hoop away.
  task reveal_selection {
    restart on selection.clip?.id

    id = selection.clip?.id else return
    if Window.size().0 > 1000 { Window.scroll_into_view("clip-{id}") }
  }

  <div class="clips">
    <Sortable
      items={@rows}
      id={row => row.id}
      name={row => row.name}
      label="Sewing order"
      on.move={selection.reorder(value.id, value.to.index)}
    >
      view row(row) { <ClipRow row={row}/> }
    </Sortable>
    if @rows.is_empty() { <p class="empty">"There's nothing to sew yet."</p> }
  </div>
}

view ClipRow(row: Row) {
  <button
    id="clip-{row.id}"
    class="plain clip-row"
    class.change={row.is_change}
    class.to-come={
      playback.slot is some(slot)
        and studio.sewing.slots.get(row.position) is some(own)
        and own.start > slot.start
    }
    aria-label={row.name}
    aria-pressed={selection.has(row.id)}
    on.click={selection.select(row.id)}
  >
    <Spool thread={row.thread}/>
    <span class="name">{row.name}</span>
    if selection.overlaps(row.id) {
      <span class="overlaps" data-tip="Overlaps the selected clip">
        <Icon name={icons.layers_2}/>
      </span>
    }
    if row.is_reversed {
      <span data-tip="Reversed"><Icon name={icons.arrow_left_right}/></span>
    }
    if studio.sewing.slots.get(row.position)?.loose_jump() is some(jump) {
      <span class="loose" data-tip="Loose jump: {verdict(jump)}">
        <Icon name={icons.scissors}/>
      </span>
    }
    <small class="number">{row.stitches.with_commas()}</small>
  </button>
}
