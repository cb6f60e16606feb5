// What the page does with a save that it can't wholly read.
import json
import test_tabs { BrowserTab, css, wait }
import ./chest { shelf }
import ./playing {
  is_chest_open, is_warned, keys, open_first_chest, open_page, open_with_save, reload, tallies,
  your_best,
}
import ./samples { solved }

with test_tabs

// Makes chest 2's entry a number, and gives the whole text.
fn damage_second_chest(tab: BrowserTab) -> Text {
  var save = json.parse(tab.stored(:local, "progress") else "").tree()
  expect save.put("2", json.from_int(7))
  tab.store(:local, "progress", save.json())
  save.json()
}

test "one damaged entry resets only its own chest, and the page says so once" {
  set_time_limit(2m)
  tab = open_page("/")
  open_first_chest(tab)
  damaged = damage_second_chest(tab)
  reload(tab)
  expect is_chest_open(tab) and your_best(tab) == ["Your best: 6 squares"]
  expect tab.is_visible("Chest 1, Stick and Corner, gold ribbon")
  tab.visit("/#2")
  expect tab.count(css(".placed")) == 0 and is_warned(tab)

  tab.click("Dismiss")
  keys(tab, :left, "enter")
  reload(tab)
  expect tab.count(css(".placed")) == 1 and not is_warned(tab)
  expect tab.is_visible("Chest 1, Stick and Corner, gold ribbon")
  expect tab.stored(:local, "progress.unread") == damaged
}

// Some of these are still JSON, and some still decode.
fn damaged_forms(entry: Str) -> List<Text> {
  [
    "null",
    "\{}",
    entry.first_bytes(entry.size / 2),
    entry.first_bytes(entry.size - 1),
    "{entry}}",
    entry.replace(`"best"`, `"be"st"`),
    entry.replace(`"best"`, `"bust"`),
    entry.replace(`"x":4`, `"x":"4"`),
    entry.replace(`"x":4`, `"x":40`),
  ]
}

test "whichever entry is damaged, and however, the others are kept and the page says so" {
  set_time_limit(2m)
  form = each(0..9)
  victim = form % 3 + 1
  entries = [1, 2, 3].map(number => {
    entry = json.encode(solved(shelf[number - 1]))
    "\"{number}\":{if number == victim { damaged_forms(entry)[form] } else { entry }}"
  })

  text = "\{{entries.join(",")}}"
  tab = open_with_save("4", text)
  keys(tab, :left, "enter")
  reload(tab)
  expect is_warned(tab) and tab.count(css(".placed")) == 1
  expect tab.stored(:local, "progress.unread") == text
  for number in 1..=3 {
    if number == victim { continue }
    tab.visit("/#{number}")
    expect is_chest_open(tab) and tab.count(css("#chest-{number} .ribbon-gold")) == 1
  }
}

test "the warning lasts until it's dismissed, and comes back only for new damage" {
  set_time_limit(2m)
  tab = open_with_save("4", each("", "7", `{"2":7}`))
  moves_first = each(true, false)
  if moves_first { keys(tab, :left, "enter") }
  reload(tab)
  expect is_warned(tab)
  tab.click("Dismiss")
  expect not is_warned(tab)
  reload(tab)
  expect not is_warned(tab)
  _ = damage_second_chest(tab)
  reload(tab)
  expect is_warned(tab)
}

test "damage that a tab hasn't heard of is set aside too, even after a failed save" {
  set_time_limit(2m)
  tab = open_page("/")
  tab.set_storage_full(each(true, false))
  keys(tab, :left, "enter")
  tab.set_storage_full(false)
  text = `{"2":7,"3":` + json.encode(solved(shelf[2])) + "}"
  tab.store(:local, "progress", text, is_heard: false)
  keys(tab, :right, "enter")
  expect is_warned(tab) and tab.stored(:local, "progress.unread") == text
  reload(tab)
  expect tab.count(css(".placed")) == 2 and tab.count(css("#chest-3 .ribbon-gold")) == 1
}

test "a warning that's dismissed while storage is full stays dismissed, and nothing is lost" {
  set_time_limit(2m)
  tab = open_with_save("4", `{"2":7}`)
  tab.set_storage_full(true)
  tab.click("Dismiss")
  keys(tab, :left, "enter")
  expect not is_warned(tab) and tab.stored(:local, "progress") == `{"2":7}`
  tab.set_storage_full(false)
  keys(tab, :right, "enter")
  reload(tab)
  expect not is_warned(tab) and tab.stored(:local, "progress.unread") == `{"2":7}`
}

test "every tab shows the warning, until one dismisses it" {
  set_time_limit(2m)
  (first, second) = (open_with_save("4", `{"2":7}`), open_page("/"))
  if each(true, false) { keys(first, :left, "enter") }
  wait(1s)
  expect is_warned(first) and is_warned(second)
  second.click("Dismiss")
  wait(1s)
  expect not is_warned(first) and not is_warned(second)
}

test "a save from before moves were timed opens, with no warning" {
  sticks =
    `[[{"y":4,"x":3},{"y":4,"x":4},{"y":4,"x":5}],[{"y":5,"x":3},{"y":5,"x":4},{"y":5,"x":5}]]`
  corners =
    `[[{"y":4,"x":3},{"y":4,"x":4},{"y":5,"x":3}],[{"y":4,"x":5},{"y":5,"x":4},{"y":5,"x":5}]]`
  tab = open_with_save(
    "4",
    `{"1":{"latest":{"left":`
      + sticks
      + `,"right":[]},"best":{"left":`
      + sticks
      + `,"right":`
      + corners
      + "}}}",
  )

  tab.visit("/#1")
  expect tallies(tab) + your_best(tab) == ["2 tiles", "0 tiles", "Your best: 6 squares"]
  expect not is_warned(tab)
}
