import test_tabs { css }
import ./cell { from_sketch }
import ./paths { body_path, border_path }
import ./pictures { pair_of }
import ./playing {
  drawn, go_to, is_chest_open, keys, open_first_chest, open_page, point, status_of,
}
import ./samples { adas_link, link_to }

with test_tabs

test "the message stays hidden until both boards cover the same squares" {
  tab = open_page("/")
  expect not is_chest_open(tab)
    and status_of(tab) == "Start on either board. Squares will glow until both cover them."
  expect tab.is_visible("Press anywhere to add a Stick tile")
  keys(tab, :left, "enter")
  expect tab.count(css(".invitation")) == 0
  expect status_of(tab) == "Still to cover: 3 squares on the right."
  keys(tab, :right, "left enter")
  expect status_of(tab) == "Still to cover: 1 square on the left and 1 square on the right."
  keys(tab, :left, "right down enter")
  expect not is_chest_open(tab) and not tab.screen().contains("You got in!")
  tab.click("Turn the right tile")
  tab.click("Turn the right tile")
  keys(tab, :right, "right enter")
  expect is_chest_open(tab) and tab.screen().contains("You got in!")
  expect status_of(tab).starts_with("A match of 6 squares")
  expect tab.count(css(".wanted, .unmatched")) == 0 and tab.count(css(".outline")) == 2
}

test "one more tile shuts the chest, and Undo opens it again" {
  tab = open_page("/")
  open_first_chest(tab)
  keys(tab, :left, "down enter")
  expect not is_chest_open(tab)
  tab.click("Undo")
  expect is_chest_open(tab)
  tab.click("Redo")
  expect not is_chest_open(tab) and tab.is_disabled("Redo")
}

test "Clear empties both boards, and can be undone" {
  tab = open_page("/")
  expect tab.is_disabled("Clear") and tab.is_disabled("Undo")
  open_first_chest(tab)
  tab.click("Clear")
  expect tab.count(css(".placed")) == 0 and not is_chest_open(tab)
  tab.click("Undo")
  expect drawn(tab, ".side-right .placed .stud") == from_sketch("////...###/...###")
}

test "each keyhole is its own lock's shape, and a match is outlined where it lies" {
  tab = open_page("/")
  expect tab.attribute(css(".side-left .keyhole"), "d") == body_path(from_sketch("###"))
  expect tab.attribute(css(".side-right .keyhole"), "d") == body_path(from_sketch("##/#"))
  open_first_chest(tab)
  outline = from_sketch("////...###/...###")
  expect tab.attribute(css(".side-left .outline"), "d") == border_path(outline)
}

test "a tile with no room is grayed, and pressing says why" {
  tab = open_page("/")
  keys(tab, :left, "left left enter left left")
  expect tab.count(css(".preview.blocked")) == 1
  keys(tab, :left, "enter")
  expect status_of(tab).starts_with("There's no room") and tab.count(css(".placed")) == 1
  keys(tab, :left, "r enter")
  expect status_of(tab) == "Still to cover: 6 squares on the right."
}

test "lifting a spare tile opens the chest only once it's dropped off the board" {
  tab = open_page("/")
  open_first_chest(tab)
  keys(tab, :left, "enter")
  point(tab, :left, 4, 6)
  tab.pointer_down()
  point(tab, :left, 11, 6)
  expect not is_chest_open(tab) and status_of(tab).starts_with("Drop this tile off the board")
  tab.pointer_up()
  expect is_chest_open(tab)
}

test "on a phone, the notice of a failed save doesn't cover the bar" {
  set_time_limit(2m)
  tab = open_page("/")
  tab.resize(390, 844)
  tab.set_storage_full(true)
  keys(tab, :left, "enter")
  notice = tab.bounding_box("Dismiss")
  expect notice.y >= 0.0 and not notice.overlaps(tab.bounding_box(css(".bar")))
}

test "the notice of a failed save is at the top only while a chest is being played" {
  set_time_limit(2m)
  tab = open_page("/#{adas_link()}")
  tab.resize(390, 844)
  tab.set_storage_full(true)
  keys(tab, :left, "enter")
  jammed = link_to(pair_of(:block, :star))
  for (fragment, is_at_the_top) in [
    (adas_link(), true),
    ("friends", false),
    ("workshop", false),
    ("2", true),
    (jammed, false),
  ] {
    go_to(tab, fragment)
    expect tab.has_text(css("#notices"), "couldn't be saved")
    expect (fragment, tab.bounding_box(css("#notices")).y < 422.0) == (fragment, is_at_the_top)
  }
}
