import test_tabs { css }
import ./helpers { open_with }
import ./rules/fixtures { dashes, design_of, straight, three_lines }
import ./rules/thread { Thread }

with test_tabs

test "the sheet has a row for each thread that goes on, and the design's figures" {
  tab = open_with(design_of([
    (:gold, straight((-600, 0), (600, 0))),
    (:gold, straight((600, 100), (0, 100))),
    (:navy, straight((0, -200), (0, 200))),
    (:gold, straight((-100, 150), (100, 150))),
  ]))
  tab.click("Color sheet")
  expect tab.texts(css(".facts dd")) == ["120.0 × 40.0 mm", "112", "2", "2", "up to 4.0 mm"]
  expect tab.texts(css("dialog th")).join(" | ")
    == "Step | Thread | Sews | Stitches | Meters sewn | Jumps to snip"
  expect tab.texts(css("dialog td")).chunks(6).map(row => row.join(" | ")) == [
    "1 | Gold | Line ×2 | 83 | 0.18 | 1",
    "2 | Navy | Line 3 | 19 | 0.04 | 0",
    "3 | Gold | Line 4 | 10 | 0.02 | 0",
  ]
  tab.click("Close")
  expect tab.count(css("dialog")) == 0
}

test "the sheet is downloaded in the order that's shown" {
  tab = open_with(three_lines())
  tab.click("Regroup to 1 change")
  tab.click("Color sheet")
  tab.click("Download CSV")
  file = tab.downloads()[0]
  expect file.name == "Lines colors.csv"
  expect file.text()
    .lines()[0]
    .ends_with("Step,Thread,Color,Sews,Stitches,Meters sewn,Jumps to snip")
  expect file.text().lines()[1..] == [
    `"1","Gold","#f2b824","Top, Bottom","7","0.01","1"`,
    `"2","Navy","#263a70","Middle","3","0.01","0"`,
  ]
}

test "a long sheet has all of its rows" {
  tab = open_with(
    design_of(List.filled_by(120, i => (Thread.all[i % 2], straight((0, 0), (9, 0)))))
  )
  tab.click("Color sheet")
  expect tab.count(css("dialog .thread")) == 120
}

test "the color sheet counts trims, on the page and in its file" {
  tab = open_with(dashes())
  tab.type("Trim jumps longer than", "4")
  tab.click("Color sheet")
  expect tab.texts(css("dialog th")).last_items(2) == ["Jumps to snip", "Trims"]
  expect tab.texts(css("dialog td")).last_items(2) == ["0", "2"]
  tab.click("Download CSV")
  rows = tab.downloads()[0].text().lines()
  expect rows[0].ends_with("Jumps to snip,Trims") and rows[1].ends_with(`"0.03","0","2"`)
}
