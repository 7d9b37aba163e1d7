import test_tabs
import ./helpers { csv_file, csv_rows, machine_file, open_with, saved_file }
import ./rules/dst { dst_file }
import ./rules/fixtures { dashes, design_of, straight, three_lines }
import ./rules/program { coordinates_csv }

with test_tabs

test "the stitches are downloaded in the order that's shown" {
  tab = open_with(three_lines())
  tab.click("Regroup to 1 change")
  (csv, dst) = (csv_file(tab), machine_file(tab))
  expect tab.downloads().map(file => file.name) == ["Lines.csv", "Lines.dst"]
  expect csv.lines().filter(line => not line.contains("stitch")) == [
    "x_mm,y_mm,move,thread", "0.0,0.0,new_thread,Gold", "8.0,-20.0,jump,Gold",
    "0.0,-10.0,new_thread,Navy",
  ]
  expect dst.contains("CO:  1")

  regrouped = three_lines().in_order([0, 2, 1])
  expect csv == coordinates_csv(regrouped) and dst == dst_file(regrouped)
}

test "a split, a reversal and a new maximum all reach the coordinates" {
  tab = open_with(design_of([(:gold, straight((0, 0), (40, 0)))]))
  tab.type("Playhead", "1")
  tab.click("Split")
  tab.click("Reverse")
  tab.click("Navy")
  tab.type("Longest stitch", "12")
  if each(false, true) { tab.reload() }
  expect csv_rows(tab) == [
    "0.0,0.0,new_thread,Gold", "1.0,0.0,stitch,Gold", "2.0,0.0,stitch,Gold",
    "4.0,0.0,new_thread,Navy", "3.0,0.0,stitch,Navy", "2.0,0.0,stitch,Navy",
  ]
}

test "the files of a design with no title are named Untitled" {
  tab = open_with(dashes())
  _ = (saved_file(tab), csv_file(tab), machine_file(tab))
  tab.click("Color sheet")
  tab.click("Download CSV")
  expect tab.downloads().map(file => file.name)
    == ["Untitled.topstitch.json", "Untitled.csv", "Untitled.dst", "Untitled colors.csv"]
}
