import test_tabs { css }
import ./cell { from_sketch, to_sketch }
import ./playing { click_cell, drawn, keys, open_page, point, tallies }

with test_tabs

test "squares that only one side covers glow on both boards" {
  set_time_limit(2m)
  tab = open_page("/")
  click_cell(tab, :left, 2, 0)
  click_cell(tab, :right, 1, 0)
  expect drawn(tab, ".side-left .placed .stud") == from_sketch(".###")
  expect drawn(tab, ".side-right .placed .stud") == from_sketch(".##/.#")
  expect drawn(tab, ".side-left .wanted") == from_sketch("/.#")
  expect drawn(tab, ".side-right .unmatched") == from_sketch("/.#")
  expect drawn(tab, ".side-right .wanted") == from_sketch("...#")
  expect drawn(tab, ".side-left .unmatched") == from_sketch("...#")
}

test "a tile lands where its preview was, and the other board shows its shadow" {
  set_time_limit(2m)
  tab = open_page("/")
  tab.click("Turn the left tile")
  point(tab, :left, 1, 0)
  expect drawn(tab, ".side-left .preview .stud") == from_sketch(".#/.#/.#")
  expect tab.attribute(css(".side-right .echo"), "d") == border_path(from_sketch(".#/.#/.#"))
  click_cell(tab, :left, 1, 0)
  expect drawn(tab, ".placed .stud") == from_sketch(".#/.#/.#")
  expect tallies(tab) == ["1 tile", "0 tiles"]
}

test "Turn and Flip change only their own side's tile" {
  tab = open_page("/")
  tab.click("Turn the right tile")
  tab.click("Turn the right tile")
  expect to_sketch(drawn(tab, ".side-right .hand .stud")) == ".#/##"
  tab.click("Flip the right tile")
  expect to_sketch(drawn(tab, ".side-right .hand .stud")) == "#./##"
  expect to_sketch(drawn(tab, ".side-left .hand .stud")) == "###"
}

test "a tile can be dragged across the board, and off it" {
  set_time_limit(2m)
  tab = open_page("/")
  click_cell(tab, :left, 1, 0)
  tab.pointer_down()
  point(tab, :left, 3, 2)
  tab.pointer_up()
  expect drawn(tab, ".placed .stud") == from_sketch("//..###")
  tab.pointer_down()
  point(tab, :right, 3, 2)
  tab.pointer_up()
  expect tab.count(css(".placed")) == 0
}

test "a finger can slide a tile into place, and then drag it" {
  set_time_limit(2m)
  tab = open_page("/")
  board = css(".side-left .board")
  tab.finger_down(board, 550.0, 550.0)
  tab.finger_move(board, 150.0, 50.0)
  tab.finger_up()
  expect drawn(tab, ".placed .stud") == from_sketch("###")
  tab.finger_down(board, 50.0, 50.0)
  tab.finger_move(board, 50.0, 150.0)
  tab.finger_move(board, 150.0, 150.0)
  tab.finger_up()
  expect drawn(tab, ".placed .stud") == from_sketch("/.###")
  expect tab.count(css(".preview, .liftable")) == 0
}

test "the arrow keys stop at the edge, and Enter adds a tile or takes it back" {
  tab = open_page("/")
  keys(tab, :left, "up up up up up up left enter")
  expect drawn(tab, ".placed .stud") == from_sketch("..###")
  expect tab.has_text(css(".lock.side-left"), "Row 1, column 4, covered on the left only")
  keys(tab, :left, "enter")
  expect tab.count(css(".placed")) == 0
}

test "a second finger does nothing, and a canceled drag puts the tile back" {
  set_time_limit(2m)
  tab = open_page("/")
  click_cell(tab, :left, 1, 0)
  tab.finger_down(css(".side-left .board"), 10.0, 10.0)
  tab.finger_move(css(".side-left .board"), 150.0, 150.0)
  tab.finger_down(css(".side-right .board"), 90.0, 90.0, finger: 2)
  tab.finger_up(finger: 2)
  expect tab.count(css(".placed")) == 0
  tab.cancel_touch()
  expect drawn(tab, ".placed .stud") == from_sketch("###")
}

test "a tap that takes a tile back leaves no preview in its place" {
  tab = open_page("/")
  for side in ["left", "right", "left"] { tab.tap(css(".side-{side} .board")) }
  expect tallies(tab) == ["0 tiles", "1 tile"] and tab.count(css(".preview")) == 0
}

test "tabbing to a board shows its cursor" {
  tab = open_page("/")
  tab.focus("Flip the left tile")
  tab.press("tab")
  expect drawn(tab, ".side-right .cursor") == [Cell { y: 4, x: 4 }]
}
