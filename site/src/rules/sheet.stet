// The color sheet, which tells a customer which thread to put on at each stop.
import csv
import ./design { unnumbered }
import ./sewing { Sewing, Slot }
import ./thread { Thread }

// What's sewn between two thread changes. `length` is that of the stitches as they lie on top of
// the cloth, in tenths of a millimeter.
pub data Block {
  number: Int,
  thread: Thread,
  parts: Text,
  stitches: Int,
  length: F64,
  loose_jumps: Int,
  trims: Int,
}

pub fn blocks_of(sewing: Sewing) -> List<Block> {
  var blocks = List<Block>()
  for slots in sewing.slots.chunks_by(slot => slot.clip.thread) {
    (start, end) = (slots[0].start, slots[slots.size - 1].end)
    blocks.push(Block {
      number: blocks.size + 1,
      thread: slots[0].clip.thread,
      parts: parts_of(slots),
      stitches: end - start,
      length: sewing.stitches[start..end].sum(stitch => stitch.length()),
      loose_jumps: slots.count(slot => slot.is_loose()),
      trims: slots.count(slot => slot.is_trimmed()),
    })
  }

  blocks
}

// Counts numbered clips together, as in "Stem, Petal ×5".
fn parts_of(slots: [Slot]) -> Text {
  var groups = Map<Text, List<Text>>()
  for slot in slots {
    groups.get_or_insert(unnumbered(slot.clip.name), []).push(slot.clip.name)
  }

  groups.map((name, all) => if all is [only] { only } else { "{name} ×{all.size}" }).join(", ")
}

pub fn Block.meters(self) -> Text { (@length / 10_000.0).to_fixed(2) }

const headings: List<Text> = [
  "Step", "Thread", "Color", "Sews", "Stitches", "Meters sewn", "Jumps to snip", "Trims",
]

pub fn sheet_csv(blocks: [Block], counts_trims: Bool) -> Text {
  var out = csv.Writer.for_people(',')
  columns = if counts_trims { headings.size } else { headings.size - 1 }
  out.write_row(headings[..columns])
  for block in blocks {
    thread = block.thread
    cells: List<Text> = [
      "{block.number}",
      thread.label,
      thread.color,
      block.parts,
      "{block.stitches}",
      block.meters(),
      "{block.loose_jumps}",
      "{block.trims}",
    ]
    out.write_row(cells[..columns])
  }

  out.take_text()
}
