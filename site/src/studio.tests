import json
import test_tabs { BrowserTab, css, open_tab }
import ./helpers { csv_rows, empty_the_hoop, open_file, open_with, order, position, saved_file }
import ./rules/edits { Edit, design_after }
import ./rules/fixtures { design_of, saved_text, speck, straight, three_lines }
import ./rules/saved { SavedClip }

with test_tabs

test "a second tab follows the first, and can't undo its work" {
  first = open_with(three_lines())
  second = open_tab("/")
  second.type("Design title", "Mine")
  second.press("enter")
  first.type("Design title", "Theirs")
  first.press("enter")
  expect second.value("Design title") == "Theirs" and second.is_disabled("Undo")
}

test "a clip that another tab deletes doesn't pass its selection to the next" {
  first = open_with(three_lines())
  second = open_tab("/")
  for tab in [first, second] { tab.click("Top") }
  first.click("Delete")
  expect not second.is_visible("Clip name") and order(second) == ["Middle", "Bottom"]
}

test "another tab's edit ends a preview, so an order that wasn't asked for isn't shown" {
  first = open_with(three_lines())
  second = open_tab("/")
  second.click("Regroup to 1 change")
  first.type("Playhead", "1")
  first.click("Split")
  expect order(second) == ["Top", "Top 2", "Middle", "Bottom"]
  expect not second.is_visible("Use this order")
}

test "a design with a speck outlasts a longer maximum and a reload" {
  var drawn = Design(10)
  _ = drawn.add("Speck", :gold, speck())
  tab = open_with(drawn)
  tab.type("Longest stitch", "120")
  tab.reload()
  expect position(tab) == "Stitch 3 of 3, Speck" and tab.is_visible("12.0 mm")
}

test "what Undo and Redo bring back outlasts a reload" {
  tab = open_with(three_lines())
  tab.click("Top")
  tab.click("Delete")
  tab.click("Undo")
  is_redone = each(false, true)
  if is_redone { tab.click("Redo") }
  tab.reload()
  expect order(tab).join(", ") == if is_redone { "Middle, Bottom" } else { "Top, Middle, Bottom" }
}

test "the open design outlasts the browser's storage being cleared" {
  tab = open_with(three_lines())
  tab.click("Top")
  tab.click("Delete")
  tab.store(:local, "design", none)
  expect order(tab) == ["Middle", "Bottom"]
  tab.click("Undo")
  tab.reload()
  expect order(tab) == ["Top", "Middle", "Bottom"]
}

test "a stored design that can't be read is set aside" {
  tab = open_with(three_lines())
  tab.store(:local, "design", "nonsense")
  tab.reload()
  expect tab.value("Design title") == "Meadow"
  empty_the_hoop(tab)
  expect tab.stored(:local, "design.unread") == "nonsense"
}

test "the page says when the kept design can't be read, and hands it over" {
  tab = open_with(three_lines())
  tab.store(:local, "design", "nonsense")
  tab.reload()
  expect tab.is_visible("The design that was kept here couldn't be read.")
  tab.click("Download it")
  expect tab.downloads().map(file => file.text()) == ["nonsense"]
}

test "a clip whose stitches others sew is left out of an older file, and the page says so" {
  var saved = Saved.of(design_of([(:gold, straight((0, 0), (80, 0)))]))
  whole = saved.clips[0]
  saved.clips = [
    SavedClip { ..whole, name: "First", start: 0, end: 3 },
    SavedClip { ..whole, name: "Second", start: 1, end: 2 },
    SavedClip { ..whole, name: "Third", start: 2, end: 4 },
  ]
  tab = open_with(Design())
  open_file(tab, json.encode(saved))
  expect order(tab) == ["First", "Third"] and tab.texts(css(".clip-row small")) == ["3", "1"]
  expect tab.is_visible("Left out 1 clip whose stitches another clip already sews.")
}

type Cut = u32 where it <= 4

test "however a design comes in, it has all of its clips or the page says so" (
  cuts: [(Cut, Cut); 3],
  is_from_a_file: Bool,
  is_cut_short: Bool,
) {
  var saved = Saved.of(three_lines())
  top = saved.clips.remove(0)
  for (start, end) in cuts {
    if start < end { saved.clips.push(SavedClip { ..top, start, end }) }
  }

  text = json.encode(saved).first_bytes(if is_cut_short { 99 } else { 9999 })
  tab = open_with(Design())
  if is_from_a_file {
    open_file(tab, text)
  } else {
    tab.store(:local, "design", text)
    tab.reload()
  }

  expect tab.count(css(".toast")) == if order(tab).size == saved.clips.size { 0 } else { 1 }
}

test "a cut stays put while the longest stitch is stepped down a notch at a time" {
  var drawn = design_of([(:gold, straight((0, 0), (400, 0)))])
  drawn.split(0, 4)
  tab = open_with(drawn)
  tab.click("Line")
  expect tab.attribute(css(".flag", text: "End"), "transform") == "translate(84 0) scale(1)"
  for max_length in reverse 10..40 { tab.type("Longest stitch", "{max_length}") }
  expect tab.attribute(css(".flag", text: "End"), "transform") == "translate(83 0) scale(1)"
}

test "the maximums that were tried on the way to one leave no trace" (
  changes: List<Edit>,
  tried: [MaxLength; 3],
  chosen: MaxLength,
) {
  var drawn = design_after(changes)
  tab = open_with(drawn)

  // A clip may have been given the slider's name.
  slider = css("input[aria-label='Longest stitch']")
  for max_length in tried { tab.type(slider, "{max_length}") }
  tab.type(slider, "{chosen}")
  if chosen != drawn.max_length { drawn.set_max_length(chosen) }
  expect tab.stored(:local, "design") == saved_text(drawn)
}

test "an edit between two maximums is kept" {
  tab = open_with(three_lines())
  tab.type("Longest stitch", "12")
  tab.click("Regroup to 1 change")
  tab.type("Longest stitch", "20")
  expect order(tab) == ["Top", "Bottom", "Middle"]
  tab.click("Top")
  tab.click("Delete")
  tab.type("Longest stitch", "40")
  expect order(tab) == ["Bottom", "Middle"]
}

// Gold lines with a jump of 15 mm, which is 5 mm if the second is reversed.
fn facing_lines() -> Design {
  design_of([(:gold, straight((0, 0), (100, 0))), (:gold, straight((250, 0), (150, 0)))])
}

fn jump_rows(tab: BrowserTab) -> List<Text> { csv_rows(tab).filter(row => row.contains("jump")) }

test "a file that's the same as the preview is opened and kept" {
  tab = open_with(facing_lines())
  tab.click("Shorten jumps")
  file = saved_file(tab)
  expect tab.is_visible("Keep mine")
  open_file(tab, file)
  expect not tab.is_visible("Keep mine") and jump_rows(tab) == ["15.0,0.0,jump,Gold"]
  expect tab.is_visible("Undo brings back the design that was open.")
  is_undone = each(false, true)
  if is_undone { tab.click("Undo") } else { tab.reload() }
  expect jump_rows(tab) == [if is_undone { "25.0,0.0,jump,Gold" } else { "15.0,0.0,jump,Gold" }]
}

type Occasion = at_rest | regrouping | shortening | storage_cleared
type Source = file_on_show | own_file | other_file | empty_hoop

test "whatever is opened, and whenever, is the design that's shown and kept" {
  (occasion, source) = (each(Occasion.all), each(Source.all))
  var mine = facing_lines()
  _ = mine.add("Line", :navy, straight((0, 100), (100, 100)))
  _ = mine.add("Line", :gold, straight((0, 200), (100, 200)))
  tab = open_with(mine)
  match occasion {
    :at_rest => {}
    :regrouping => tab.click("Regroup to 1 change")
    :shortening => tab.click("Shorten jumps")
    :storage_cleared => tab.store(:local, "design", none)
  }

  expect tab.is_visible("Keep mine") == (occasion is :regrouping | :shortening)
  on_show = saved_file(tab)
  text = match source {
    :file_on_show => on_show
    :own_file => saved_text(mine)
    :other_file => saved_text(three_lines())
    :empty_hoop => saved_text(Design())
  }

  if source is :empty_hoop { empty_the_hoop(tab) } else { open_file(tab, text) }
  expect saved_file(tab) == text and not tab.is_visible("Keep mine")
  expect tab.stored(:local, "design") == text
  if tab.is_enabled("Undo") { tab.click("Undo") }
  expect tab.stored(:local, "design") == saved_text(mine)
}
