import test_tabs { css, open_tab, wait }
import ./cell { from_sketch }
import ./playing { drawn, keys, open_page, reload }

with test_tabs

test "a chest is offered only once a match has been found for it" {
  tab = open_tab("/#12")
  expect tab.count(css(".shelf a, .board")) == 0 and tab.is_visible("Trying the locks…")
  wait(1s)
  expect tab.count(css(".shelf a")) == 12 and tab.count(css(".board")) == 2
}

test "each chest has its own locks and boards, and Back returns to the last" {
  tab = open_page("/")
  keys(tab, :left, "enter")
  tab.click("Chest 7, Bird and Star")
  expect tab.texts(css(".tray h2")) == ["Bird", "Star"] and tab.count(css(".placed")) == 0
  expect tab.texts(css(".shelf [aria-current]")) == ["7"] and tab.is_disabled("Undo")
  tab.back()
  expect tab.texts(css(".tray h2")) == ["Stick", "Corner"]
}

test "an address with no chest says so" {
  expect open_page("/#13").is_visible("There's no chest at this link")
}

test "the shelf draws each chest's two tiles" {
  tab = open_page("/")
  expect drawn(tab, "#chest-8 .side-left .stud") == from_sketch("##/#")
  expect drawn(tab, "#chest-8 .side-right .stud") == from_sketch(".#/###/.#")
}

test "chest 12 is proven smallest without a press, and lists no rainbow" {
  set_time_limit(2m)
  tab = open_page("/#12")
  for _ in 0..2 {
    expect tab.texts(css(".result")) == ["Our match: 30 squares, proven smallest"]
    expect tab.texts(css(".prizes li")) == ["Gold 30 squares", "Silver up to 60", "Bronze any size"]
    expect not tab.is_visible("Search for a smaller one")
    reload(tab)
  }
}
