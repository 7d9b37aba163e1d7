// A shape that's dragged is the same picture in a new place.
import test_tabs { css }
import ./helpers { csv_rows, drag_through, empty_the_hoop, open_file, open_with, saved_file }
import ./rules/design { Design }
import ./rules/fixtures { design_of, letter_i, through }
import ./rules/stitch { in_mm }

with test_tabs

// Its rows fork, and its top left arm is gold.
fn two_color_letter() -> Design {
  var design = design_of([(:navy, through(letter_i, :fill(90)))])
  expect design.stitches().size == 548
  design.split(0, 460)
  design.set_thread(1, :gold)
  design
}

fn plus_tenths(mm: Str, tenths: Int) -> Text {
  in_mm((mm.replace(".", "").to_int() else panic("it's a number")) + tenths)
}

fn shifted(rows: [Text], right: Int, up: Int) -> List<Text> {
  rows.map(row => {
    [x, y, move, thread] = row.split(',').list() else panic("a row has four cells")
    "{plus_tenths(x, right)},{plus_tenths(y, up)},{move},{thread}"
  })
}

test "a split fill that's dragged keeps each of its rows in the CSV" {
  (right, up) = each((-200, 0), (0, 100))
  var design = two_color_letter()
  if each(false, true) { design.remove(1) }
  tab = open_with(design)
  wanted = shifted(csv_rows(tab), right, up)
  drag_through(tab, [(150, 150), (150 + right, 150 - up)])
  tab.pointer_up()
  expect csv_rows(tab) == wanted
  tab.reload()
  expect csv_rows(tab) == wanted

  file = saved_file(tab)
  empty_the_hoop(tab)
  open_file(tab, file)
  expect csv_rows(tab) == wanted
}

test "a shape that's dragged away and back saves the same file" {
  tab = open_with(two_color_letter())
  before = saved_file(tab)
  drag_through(tab, [(150, 150), (-50, 150)])
  tab.pointer_up()
  expect saved_file(tab) != before
  drag_through(tab, [(-50, 150), (150, 150)])
  tab.pointer_up()
  expect saved_file(tab) == before
}

test "a new maximum gives a dragged shape the needle points that it would have had before" {
  tab = open_with(two_color_letter())
  tab.type("Longest stitch", "25")
  wanted = shifted(csv_rows(tab), -200, 0)
  tab.click("Undo")
  drag_through(tab, [(150, 150), (-50, 150)])
  tab.pointer_up()
  tab.type("Longest stitch", "25")
  expect tab.texts(css(".clip-row small")) == ["602", "109"] and csv_rows(tab) == wanted
}
