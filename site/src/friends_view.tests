import json
import test_tabs { BrowserTab, css, open_blank_tab, wait }
import ./boards { Layout }
import ./cell { from_sketch }
import ./pictures { pair_of, sticks_and_corners, tiles_of }
import ./playing {
  adas_link, cys_link, drawn, go_to, is_chest_open, is_warned, keys, link_to, open_page, reload,
  rows, win_with_twelve,
}

import ./progress { Progress }

with test_tabs

const cy_unopened = "Cy | Block and Boot | Not opened yet"
const ada_unopened = "Ada | Stick and Corner | Not opened yet"
const ada_silver = "Ada | Stick and Corner | 12 squares Silver ribbon"
const ada_gold = "Ada | Stick and Corner | 6 squares Gold ribbon"

const twelve_squares = "////...###/...###/...###/...###"

test "every screen leads to the list, which says how chests get there" {
  set_time_limit(2m)
  tab = open_page("/")
  keys(tab, :left, "enter")
  for fragment in ["1", "workshop", "for-you-cut", link_to(pair_of(:block, :star))] {
    go_to(tab, fragment)
    tab.click("From friends")
    expect rows(tab).is_empty() and tab.has_text(css("main"), "When you open a link")
  }
}

test "playable chests are listed once each, newest first, and a row leads back to its chest" {
  set_time_limit(2m)
  tab = open_page("/#{adas_link()}")
  for link in [cys_link(), link_to(pair_of(:block, :star)), adas_link()] { go_to(tab, link) }
  win_with_twelve(tab)
  reload(tab)
  tab.click("From friends")
  expect rows(tab) == [cy_unopened, ada_silver] and not tab.screen().contains("Tea at four?")
  expect drawn(tab, "main li:first-child .side-left .stud") == from_sketch("##/##")
  expect tab.count(css("main .rosette")) == 1 and tab.count(css("main .ribbon-silver")) == 1
  tab.press_in(css("main li:last-child a"), "enter")
  expect is_chest_open(tab) and tab.screen().contains("Tea at four?")
  expect drawn(tab, ".side-right .placed .stud") == from_sketch(twelve_squares)
}

test "an older save's links are listed, and a chest that's only been tried isn't" {
  set_time_limit(2m)
  gold = json.encode(sticks_and_corners("aaa/bbb", "aab/abb").layout())
  entry = "\{\"latest\":{gold},\"best\":{gold},\"moved_at\":\"2027-01-01T12:00:00.000Z\"}"
  tab = open_blank_tab()
  tab.store(:local, "progress", "\{\"1\":{entry},\"{adas_link()}\":{entry}}")
  go_to(tab, "friends")
  expect rows(tab) == [ada_gold] and not is_warned(tab)

  tab.click("Lock a message")
  tab.type("Your message", "Mine")
  wait(1s)
  own_link = tab.value("The link").cut('#').1 else ""
  tab.click("Try it first")
  keys(tab, :left, "enter")
  reload(tab)
  expect tab.count(css(".placed")) == 1
  tab.click("From friends")
  expect rows(tab) == [ada_gold]

  for link in [cys_link(), adas_link(), "friends"] { go_to(tab, link) }
  expect rows(tab) == [cy_unopened, ada_gold]
  for link in [own_link, "friends"] { go_to(tab, link) }
  expect rows(tab) == ["A friend | Mitten and Swan | Not opened yet", cy_unopened, ada_gold]
}

test "an arrival outlasts full storage, and damage to another chest's entry" {
  set_time_limit(2m)
  first = open_page("/")
  first.set_storage_full(true)
  go_to(first, cys_link())
  first.set_storage_full(false)
  second = open_page("/#{adas_link()}")
  keys(first, :left, "enter")
  for tab in [first, second] {
    reload(tab)
    tab.click("From friends")
    expect rows(tab) == [ada_unopened, cy_unopened] and not is_warned(tab)
  }

  var save = json.parse(first.stored(:local, "progress") else "").tree()
  expect save.put(cys_link(), json.from_int(7))
  first.store(:local, "progress", save.json())
  reload(first)
  expect rows(first) == [ada_unopened] and is_warned(first)
}

test "a row doesn't wait for its ribbon" {
  set_time_limit(2m)
  pair = pair_of(:domino, :block)
  best = Layout { left: tiles_of("aa/bb"), right: tiles_of("aa/aa") }
  tab = open_blank_tab()
  tab.store(:local, "progress", "\{\"{link_to(pair)}\":{json.encode(Progress { best })}}")
  tab.visit("/#friends")
  expect rows(tab) == ["Ada | Domino and Block | 4 squares"]
  wait(1s)
  expect rows(tab) == ["Ada | Domino and Block | 4 squares Gold ribbon"]
}
