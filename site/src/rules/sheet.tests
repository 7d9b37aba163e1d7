import ./edits { Edit, design_after }
import ./fixtures { design_of, straight }
import ./program { steps_of }

test "the sheet has a row for each thread that the downloads put on, with its stitches" (
  changes: List<Edit>,
) {
  design = design_after(changes)
  var wanted = List<(Int, Thread, Int)>()
  for step in steps_of(design) {
    if step.move is :new_thread { wanted.push((wanted.size + 1, step.thread, 0)) }
    if step.move is :stitch { wanted[wanted.size - 1].2 += 1 }
  }

  sewing = Sewing.of(design)
  blocks = blocks_of(sewing)
  expect blocks.map(block => (block.number, block.thread, block.stitches)) == wanted
  expect blocks.sum(block => block.loose_jumps) == sewing.loose_jumps()
  expect blocks.sum(block => block.trims) == steps_of(design).count(step => step.move is :trim)
  expect sewing.jumps().size == steps_of(design).count(step => step.move is :jump)
}

test "a name that ends in a number is printed whole" {
  var design = design_of([(:gold, straight((0, 0), (80, 0)))])
  design.rename(0, "Class of 2027")
  expect blocks_of(Sewing.of(design))[0].parts == "Class of 2027"
}

type Word = petal | digit

test "each clip is on the sheet by its whole name, or counted with others of that name" (
  names: List<(Word, u8?)>,
) {
  var design = design_of(names.map(_ => (Thread.gold, straight((0, 0), (9, 0)))))
  for at, (word, number) in names {
    design.rename(at, if number is some(it) { "{word.name} {it}" } else { word.name })
  }

  parts = blocks_of(Sewing.of(design))
    .flat_map(block => block.parts.split_text(", ").list().map(it => Text(it)))
  for at, (word, _) in names {
    count = names.count(it => it.0 == word)
    expect parts.has(if count == 1 { design.clips[at].name } else { "{word.name} ×{count}" })
  }
}
