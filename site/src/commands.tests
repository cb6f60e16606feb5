import test_tabs { BrowserTab, css }
import ./boards { Side }
import ./cell { Cell, from_sketch, to_sketch }
import ./letter { Letter }
import ./link { pack }
import ./pictures { pair_of }
import ./playing { click_cell, drawn, keys, open_page, point, status_of }

with test_tabs

test "R, F and a right click work on the board under the mouse" {
  tab = open_page("/")
  point(tab, :right, 5, 5)
  tab.press("r")
  tab.press("r")
  expect to_sketch(drawn(tab, ".preview .stud")) == ".#/##"
  tab.press("f")
  tab.press("f")
  expect to_sketch(drawn(tab, ".preview .stud")) == ".#/##"
  tab.right_click(css(".side-right .board"))
  expect to_sketch(drawn(tab, ".preview .stud")) == "#./##" and tab.count(css(".placed")) == 0
  tab.press("f")
  expect to_sketch(drawn(tab, ".preview .stud")) == ".#/##"
}

test "Escape puts a dragged tile back" {
  set_time_limit(2m)
  tab = open_page("/")
  click_cell(tab, :left, 1, 0)
  tab.pointer_down()
  point(tab, :left, 5, 5)
  tab.press("escape")
  tab.pointer_up()
  expect drawn(tab, ".placed .stud") == from_sketch("###")
}

// Lays a Stick in columns 4 to 6 of each row, and presses on row 5, column 5.
fn holding_a_stick(rows: [Int]) -> BrowserTab {
  tab = open_page("/")
  for row in rows { click_cell(tab, :left, 4, row - 1) }
  point(tab, :left, 4, 4)
  tab.pointer_down()
  tab
}

const lying = "////...###"
const standing = "///....#/....#/....#"

test "a held tile that's turned is drawn so at once, and is laid as one step" {
  set_time_limit(2m)
  tab = holding_a_stick([5])
  tab.press("r")
  expect drawn(tab, ".preview .stud") == from_sketch(standing) and tab.count(css(".placed")) == 0
  tab.pointer_up()
  expect drawn(tab, ".placed .stud") == from_sketch(standing)
  tab.click("Undo")
  expect drawn(tab, ".placed .stud") == from_sketch(lying)
}

test "a held Stick stays where it was if it's flipped, or if a turn is canceled" {
  set_time_limit(2m)
  tab = holding_a_stick([5])
  for key in each("f", "r escape").words() { tab.press(key) }
  tab.pointer_up()
  expect drawn(tab, ".placed .stud") == from_sketch(lying)
}

test "a held tile that has no room to turn goes back" {
  set_time_limit(2m)
  tab = holding_a_stick([4, 5, 6])
  tab.press("r")
  tab.pointer_up()
  expect drawn(tab, ".placed .stud") == from_sketch("///...###/...###/...###")
  expect status_of(tab).starts_with("There's no room")
}

test "a carried tile goes back if the focus leaves its lock" {
  set_time_limit(2m)
  tab = holding_a_stick([5])
  tab.press_in("Turn the left tile", "enter")
  tab.focus(each("How to play", "Turn the right tile"))
  tab.pointer_up()
  expect drawn(tab, ".placed .stud") == from_sketch(lying)
}

type Means = key | button_by_key | button_by_finger | right_click

test "however a held tile is turned or flipped, it's laid in the pose that's drawn" {
  set_time_limit(2m)
  tab = open_page("/#{pack(pair_of(:boot, :mitten), Letter { from: "", message: "Hi" })}")
  side = each(Side.all)
  for (verb, key) in [("Turn", "r"), ("Flip", "f")] {
    for means in Means.all {
      if means == :right_click and verb == "Flip" { continue }
      click_cell(tab, side, 4, 4)
      before = drawn(tab, ".placed .stud")
      tab.pointer_down()
      match means {
        :key => tab.press(key)
        :button_by_key => tab.press_in("{verb} the {side.name} tile", "enter")
        :button_by_finger => tab.tap("{verb} the {side.name} tile")
        :right_click => tab.fire_event(css(".side-{side.name} .board"), "contextmenu")
      }

      posed = drawn(tab, ".preview .stud")
      tab.pointer_up()
      expect (verb, means, posed.size) == (verb, means, before.size) and posed != before
      expect drawn(tab, ".placed .stud") == posed
      tab.click("Clear")
    }
  }
}

test "the keys undo and redo, but not behind a dialog" {
  tab = open_page("/")
  keys(tab, :left, "enter ctrl+z")
  expect tab.count(css(".placed")) == 0
  tab.press("ctrl+shift+z")
  tab.click("How to play")
  tab.press("ctrl+z")
  tab.press("escape")
  expect tab.count(css("dialog")) == 0 and tab.count(css(".placed")) == 1
}

test "R turns the right tile after that lock's Turn button, which shows the key, is pressed" {
  tab = open_page("/")
  tab.click("Turn the right tile")
  tab.press("r")
  expect to_sketch(drawn(tab, ".side-right .hand .stud")) == ".#/##"
  expect to_sketch(drawn(tab, ".side-left .hand .stud")) == "###"
}

fn hand_of(tab: BrowserTab, side: Side) -> List<Cell> {
  drawn(tab, ".side-{side.name} .hand .stud")
}

test "whichever part of a lock is given the focus, R and F change that lock's tile alone" {
  set_time_limit(2m)

  // Neither of these tiles looks the same after a turn or a flip.
  tab = open_page("/#{pack(pair_of(:boot, :mitten), Letter { from: "", message: "Hi" })}")
  for part in [".board", "[aria-label^=Turn]", "[aria-label^=Flip]"] {
    for side in Side.all {
      keys(tab, side.other(), "up")
      tab.focus(css(".side-{side.name} {part}"))
      for key in ["r", "f"] {
        (own, other) = (hand_of(tab, side), hand_of(tab, side.other()))
        tab.press(key)
        expect hand_of(tab, side) != own and hand_of(tab, side.other()) == other
      }
    }
  }
}
