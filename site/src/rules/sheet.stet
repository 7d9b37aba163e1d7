// The color sheet, which tells a customer which thread to put on at each stop.
import csv
import fields
import ./design { unnumbered }
import ./sewing { Sewing, Slot }
import ./thread { Thread }

// What's sewn between two thread changes. `length` is that of the stitches as they lie on top of
// the cloth, in tenths of a millimeter.
pub data Block {
  number: Int,
  thread: Thread,
  parts: Text,
  stitches: Int,
  length: F64,
  loose_jumps: Int,
  trims: Int,
}

// So the page can show blocks as a table's rows.
pub Block is fields.Fields

pub fn blocks_of(sewing: Sewing) -> List<Block> {
  var blocks = List<Block>()
  for slots in sewing.slots.chunks_by(slot => slot.clip.thread) {
    (start, end) = (slots[0].start, slots[slots.size - 1].end)
    blocks.push(Block {
      number: blocks.size + 1,
      thread: slots[0].clip.thread,
      parts: parts_of(slots),
      stitches: end - start,
      length: sewing.stitches[start..end].sum(stitch => stitch.length()),
      loose_jumps: slots.count(slot => slot.is_loose()),
      trims: slots.count(slot => slot.is_trimmed()),
    })
  }

  blocks
}

// Counts numbered clips together, as in "Stem, Petal ×5".
fn parts_of(slots: [Slot]) -> Text {
  var groups = Map<Text, List<Text>>()
  for slot in slots {
    groups.get_or_insert(unnumbered(slot.clip.name), []).push(slot.clip.name)
  }

  groups.map((name, all) => if all is [only] { only } else { "{name} ×{all.size}" }).join(", ")
}

// The sheet's columns, both on the page and in its file.
pub table Column | heading: Str    | is_number: Bool {
  step           | "Step"          | true
  thread         | "Thread"        | false
  color          | "Color"         | false
  parts          | "Sews"          | false
  stitches       | "Stitches"      | true
  meters         | "Meters sewn"   | true
  loose_jumps    | "Jumps to snip" | true
  trims          | "Trims"         | true
}

pub fn sheet_columns(counts_trims: Bool) -> List<Column> {
  Column.all.filter(column => counts_trims or column is not :trims)
}

pub fn Block.cell(self, column: Column) -> Text {
  match column {
    :step => "{@number}"
    :thread => @thread.label
    :color => @thread.color
    :parts => @parts
    :stitches => "{@stitches}"
    :meters => (@length / 10_000.0).to_fixed(2)
    :loose_jumps => "{@loose_jumps}"
    :trims => "{@trims}"
  }
}

pub fn sheet_csv(blocks: [Block], counts_trims: Bool) -> Text {
  var out = csv.Writer.for_people(',')
  columns = sheet_columns(counts_trims)
  out.write_row(columns.map(column => column.heading))
  for block in blocks { out.write_row(columns.map(column => block.cell(column))) }
  out.take_text()
}
