// What the page does with a save that it can't wholly read.
import json
import test_tabs { BrowserTab, css, wait }
import ./playing { is_chest_open, keys, open_first_chest, open_page }

with test_tabs

fn is_warned(tab: BrowserTab) -> Bool {
  tab.is_visible("Some of your saved progress couldn't be read.")
}

fn reload(tab: BrowserTab) {
  tab.reload()
  wait(1s)
}

// Makes chest 2's entry a number, and gives the whole text.
fn damage_second_chest(tab: BrowserTab) -> Text {
  var save = json.parse(tab.stored(:local, "progress") else "").tree()
  expect save.put("2", json.from_int(7))
  tab.store(:local, "progress", save.json())
  save.json()
}

test "one damaged entry resets only its own chest, and the page says so once" {
  tab = open_page("/")
  open_first_chest(tab)
  damaged = damage_second_chest(tab)
  reload(tab)
  expect is_chest_open(tab) and tab.texts(css(".your-best")) == ["Your best: 6 squares"]
  expect tab.is_visible("Chest 1, Stick and Corner, gold ribbon")
  tab.visit("/#2")
  expect tab.count(css(".placed")) == 0 and is_warned(tab)

  tab.click("Dismiss")
  keys(tab, :left, "enter")
  reload(tab)
  expect tab.count(css(".placed")) == 1 and not is_warned(tab)
  expect tab.is_visible("Chest 1, Stick and Corner, gold ribbon")
  expect tab.stored(:local, "progress.unread") == damaged
}
