import test_tabs { css }
import ./cell { from_sketch }
import ./playing { drawn, is_chest_open, keys, open_page, open_first_chest, status_of }

with test_tabs

test "the message stays hidden until both boards cover the same squares" {
  tab = open_page("/")
  expect not is_chest_open(tab)
    and status_of(tab) == "Start on either board. Squares will glow until both cover them."
  expect tab.is_visible("Press anywhere to add a Stick")
  keys(tab, :left, "enter")
  expect tab.count(css(".invitation")) == 0
  expect status_of(tab) == "Still to cover: 3 squares on the right."
  keys(tab, :right, "left enter")
  expect status_of(tab) == "Still to cover: 1 square on the left and 1 square on the right."
  keys(tab, :left, "right down enter")
  expect not is_chest_open(tab) and not tab.screen().contains("You got in!")
  tab.click("Turn the right tile")
  tab.click("Turn the right tile")
  keys(tab, :right, "right enter")
  expect is_chest_open(tab) and tab.screen().contains("You got in!")
  expect status_of(tab).starts_with("A match of 6 squares")
  expect tab.count(css(".wanted, .unmatched")) == 0 and tab.count(css(".outline")) == 2
}

test "one more tile shuts the chest, and Undo opens it again" {
  tab = open_page("/")
  open_first_chest(tab)
  keys(tab, :left, "down enter")
  expect not is_chest_open(tab)
  tab.click("Undo")
  expect is_chest_open(tab)
  tab.click("Redo")
  expect not is_chest_open(tab) and tab.is_disabled("Redo")
}

test "Clear empties both boards, and can be undone" {
  tab = open_page("/")
  expect tab.is_disabled("Clear") and tab.is_disabled("Undo")
  open_first_chest(tab)
  tab.click("Clear")
  expect tab.count(css(".placed")) == 0 and not is_chest_open(tab)
  tab.click("Undo")
  expect drawn(tab, ".side-right .placed .stud") == from_sketch("////...###/...###")
}
