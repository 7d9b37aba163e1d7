import test_tabs { open_tab }
import ./helpers { empty_the_hoop, open_file, open_with, position, saved_file }
import ./rules/fixtures { design_in, three_lines }

with test_tabs

test "a new design can be undone, and the latest outlasts a reload" {
  tab = open_with(three_lines())
  expect tab.is_disabled("Undo") and position(tab) == "Stitch 10 of 10, Bottom"
  empty_the_hoop(tab)
  expect position(tab) == "Stitch 0 of 0" and tab.is_disabled("Sew")
  tab.click("Undo")
  expect tab.value("Design title") == "Lines"
  tab.click("Redo")
  tab.reload()
  expect position(tab) == "Stitch 0 of 0"
}

test "a saved file opens again, and any other file is refused" {
  tab = open_with(three_lines())
  file = saved_file(tab)
  expect tab.downloads()[0].name == "Lines.topstitch.json"

  other = open_tab("/", browser: "other")
  open_file(other, "[]", name: "notes.json")
  expect other.is_visible("notes.json isn't a Topstitch design.") and other.is_disabled("Undo")
  open_file(other, file, name: "Lines.topstitch.json")
  expect position(other) == "Stitch 10 of 10, Bottom"
}

test "a file is saved in the order that's shown" {
  tab = open_with(three_lines())
  tab.click("Regroup to 1 change")
  expect design_in(saved_file(tab)).clips.map(clip => clip.name) == ["Top", "Bottom", "Middle"]
}

test "a title that's still being typed outlasts a reload" {
  tab = open_with(three_lines())
  tab.type("Design title", "Roses")
  tab.reload()
  expect tab.value("Design title") == "Roses"
}
