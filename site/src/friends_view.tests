import json
import test_tabs { BrowserTab, becomes_true, css, wait }
import ./boards { Layout }
import ./cell { from_sketch }
import ./pictures { pair_of, six_squares, tiles_of }
import ./playing {
  blank_tab_with, drawn, go_to, is_chest_open, is_warned, keys, open_page, open_with_save, reload,
  rows, win_with_twelve,
}
import ./progress { Progress }
import ./samples { adas_link, cys_link, link_to, save_of }

with test_tabs

const cy_unopened = "Cy | Block and Boot | Not opened yet"
const ada_unopened = "Ada | Stick and Corner | Not opened yet"
const ada_silver = "Ada | Stick and Corner | 12 squares Silver ribbon"
const ada_gold = "Ada | Stick and Corner | 6 squares Gold ribbon"

const twelve_cells = "////...###/...###/...###/...###"

test "every screen leads to the list, which says how chests get there" {
  set_time_limit(2m)
  tab = open_page("/")
  keys(tab, :left, "enter")
  for fragment in ["1", "workshop", "for-you-cut", link_to(pair_of(:block, :star))] {
    go_to(tab, fragment)
    tab.click("From friends")
    expect rows(tab).is_empty() and tab.has_text(css("main"), "When you open a link")
  }
}

test "playable chests are listed once each, newest first, and a row leads back to its chest" {
  set_time_limit(2m)
  tab = open_page("/#{adas_link()}")
  for link in [cys_link(), link_to(pair_of(:block, :star)), adas_link()] { go_to(tab, link) }
  win_with_twelve(tab)
  reload(tab)
  tab.click("From friends")
  expect rows(tab) == [cy_unopened, ada_silver] and not tab.screen().contains("Tea at four?")
  expect drawn(tab, "main li:first-child .side-left .stud") == from_sketch("##/##")
  expect tab.count(css("main .rosette")) == 1 and tab.count(css("main .ribbon-silver")) == 1
  tab.press_in(css("main li:last-child a"), "enter")
  expect is_chest_open(tab) and tab.screen().contains("Tea at four?")
  expect drawn(tab, ".side-right .placed .stud") == from_sketch(twelve_cells)
}

test "an older save's links are listed, and a chest that's only been tried isn't" {
  set_time_limit(2m)
  gold = json.encode(six_squares().layout())
  entry = "\{\"latest\":{gold},\"best\":{gold},\"moved_at\":\"2027-01-01T12:00:00.000Z\"}"
  tab = open_with_save("friends", "\{\"1\":{entry},\"{adas_link()}\":{entry}}")
  expect rows(tab) == [ada_gold] and not is_warned(tab)

  tab.click("Lock a message")
  tab.type("Your message", "Mine")
  wait(1s)
  own_link = tab.value("The link").cut('#').1 else ""
  tab.click("Try it first")
  keys(tab, :left, "enter")
  reload(tab)
  expect tab.count(css(".placed")) == 1
  tab.click("From friends")
  expect rows(tab) == [ada_gold]

  for link in [cys_link(), adas_link(), "friends"] { go_to(tab, link) }
  expect rows(tab) == [cy_unopened, ada_gold]
  for link in [own_link, "friends"] { go_to(tab, link) }
  expect rows(tab) == ["A friend | Mitten and Swan | Not opened yet", cy_unopened, ada_gold]
}

test "an arrival outlasts full storage, and damage to its chest's entry or another's" {
  set_time_limit(2m)
  first = open_page("/")
  first.set_storage_full(true)
  go_to(first, cys_link())
  first.set_storage_full(false)
  second = open_page("/#{adas_link()}")
  keys(first, :left, "enter")
  for tab in [first, second] {
    reload(tab)
    tab.click("From friends")
    expect rows(tab) == [ada_unopened, cy_unopened] and not is_warned(tab)
  }

  var save = json.parse(first.stored(:local, "progress") else "").tree()
  expect save.put(cys_link(), json.from_int(7))
  first.store(:local, "progress", save.json())
  reload(first)
  expect rows(first) == [ada_unopened, cy_unopened] and is_warned(first)
}

test "damage to one chest's listing costs no tile or other row, and the page says so once" {
  set_time_limit(2m)
  tab = open_two_rows()
  tab.store(:local, "progress.listing.{cys_link()}", each(`{"arrived_at":"20`, `{}`))
  reload(tab)
  expect rows(tab) == [ada_silver] and is_warned(tab)
  tab.click("Dismiss")
  reload(tab)
  expect rows(tab) == [ada_silver] and not is_warned(tab)

  // Her moves have saved a copy of Ada's listing with her tiles.
  tab.store(:local, "progress.listing.{adas_link()}", "7")
  go_to(tab, cys_link())
  keys(tab, :left, "enter")
  go_to(tab, "friends")
  reload(tab)
  expect rows(tab) == [cy_unopened, ada_silver] and is_warned(tab)
}

test "a row doesn't wait for its ribbon" {
  set_time_limit(2m)
  pair = pair_of(:domino, :block)
  best = Layout { left: tiles_of("aa/bb"), right: tiles_of("aa/aa") }
  tab = blank_tab_with(save_of([(link_to(pair), Progress { best })]))
  tab.visit("/#friends")
  expect rows(tab) == ["Ada | Domino and Block | 4 squares"]
  wait(1s)
  expect rows(tab) == ["Ada | Domino and Block | 4 squares Gold ribbon"]
}

// Cy's row is above Ada's, whose chest is open with twelve squares.
fn open_two_rows() -> BrowserTab {
  tab = open_page("/#{adas_link()}")
  win_with_twelve(tab)
  for fragment in [cys_link(), "friends"] { go_to(tab, fragment) }
  tab
}

test "a removed row goes from every tab, and its link brings it back as it was, but first" {
  set_time_limit(2m)
  (first, second) = (open_two_rows(), open_page("/#friends"))
  first.click("Remove the chest from Ada")
  wait(1s)
  expect rows(first) == [cy_unopened] and rows(second) == [cy_unopened]
  reload(first)
  second.click(css("main li a"))
  keys(second, :left, "enter")
  second.click("From friends")
  wait(1s)
  expect rows(first) == [cy_unopened] and rows(second) == [cy_unopened]

  go_to(first, adas_link())
  expect drawn(first, ".side-right .placed .stud") == from_sketch(twelve_cells)
  first.click("From friends")
  expect rows(first) == [ada_silver, cy_unopened] and rows(second) == [ada_silver, cy_unopened]
}

test "Back, a move and a reload in a removed chest don't bring its row back, but its link does" {
  set_time_limit(3m)
  (player, list) = (open_page("/#{adas_link()}"), open_page("/#friends"))
  player.click("From friends")
  player.click("Remove the chest from Ada")
  player.back()
  keys(player, :left, "enter")
  wait(1s)
  expect rows(list).is_empty()
  reload(player)
  expect player.count(css(".placed")) == 1 and rows(list).is_empty()

  if each(true, false) { go_to(player, adas_link()) } else { _ = open_page("/#{adas_link()}") }
  expect becomes_true(5s, () => rows(list) == [ada_unopened])
}

test "a removal that couldn't be saved goes with the next move, unless the link was opened since" {
  set_time_limit(2m)
  (full, other) = (open_two_rows(), open_page("/"))
  full.set_storage_full(true)
  for name in ["Ada", "Cy"] { full.click("Remove the chest from {name}") }
  expect rows(full).is_empty() and full.has_text(css("body"), "couldn't be saved")
  full.set_storage_full(false)
  wait(1s)
  for fragment in [adas_link(), "friends"] { go_to(other, fragment) }
  go_to(full, "1")
  keys(full, :left, "enter")
  reload(other)
  expect rows(other) == [ada_silver]
}

test "rows can be removed by keys, and the focus stays in the list" {
  set_time_limit(2m)
  tab = open_two_rows()
  tab.press_in(each("Remove the chest from Ada", "Remove the chest from Cy"), "enter")
  expect rows(tab).size == 1 and tab.is_focused(css("main li a"))
  tab.press("tab")
  tab.press("enter")
  expect rows(tab).is_empty() and tab.is_focused(css("main h2"))
}
