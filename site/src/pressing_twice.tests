// A second press in one spot mustn't land on something that the first has put there.
import test_tabs { BoundingBox, BrowserTab, css, role, wait }
import ./letter { Letter }
import ./link { pack }
import ./pictures { pair_of, six_squares, twelve_squares }
import ./playing {
  click_cell, go_to, is_chest_open, is_warned, keys, open_first_chest, open_page, open_with_save,
  reload, tallies,
}
import ./samples { adas_link, left_open, link_from, save_of }

with test_tabs

// Presses wherever the mouse is.
fn press_twice(tab: BrowserTab, gap: Duration) {
  for _ in 0..2 {
    tab.pointer_down()
    tab.pointer_up()
    wait(gap)
  }
}

test "presses in one spot on Redo all redo, and on Undo they all undo" {
  set_time_limit(5m)
  tab = open_page("/#{each(adas_link(), "1")}")
  tab.set_reduced_motion(true)
  open_first_chest(tab)
  keys(tab, :left, "enter down enter ctrl+z ctrl+z")
  for width in [1400, 700, 390] {
    tab.resize(width, 900)
    tab.hover("Redo")
    press_twice(tab, 500ms)
    expect tallies(tab) == ["4 tiles", "2 tiles"]
    tab.hover("Undo")
    press_twice(tab, 500ms)
    expect is_chest_open(tab)
    press_twice(tab, 500ms)
    expect tallies(tab) == ["2 tiles", "0 tiles"]
    for _ in 0..2 { tab.press("ctrl+shift+z") }
  }
}

// These are in the window, to the nearest pixel, since a page scrolls by whole ones.
fn places(tab: BrowserTab) -> List<BoundingBox> {
  ["Undo", "Redo", "Clear"]
    .map(label => tab.bounding_box(label))
    .map(box => BoundingBox { ..box, y: box.y.round() })
}

// Each layout is here at its narrowest, in a window that scrolls and in one that doesn't.
const windows: List<(Int, Int)> = [
  (320, 568), (390, 844), (390, 1500), (500, 800), (641, 400), (700, 1300), (1061, 500),
  (1061, 900), (1400, 900),
]

test "in any chest and any window, Undo, Redo and Clear stay put as a match comes and goes" {
  set_time_limit(5m)
  reply =
    pack(pair_of(:stick, :corner), Letter { from: "Bo", message: "Hi" }, best: twelve_squares())
  (fragment, first_width) =
    each(("1", 1061), ("try-{adas_link()}", 700), (adas_link(), 390), (reply, 1400))
  tab = open_page("/#{fragment}")
  tab.set_reduced_motion(true)

  // The first match also brings "Your best", and maybe "Write back".
  tab.resize(first_width, 900)
  at_first = places(tab)
  open_first_chest(tab)
  expect places(tab) == at_first

  for (width, height) in windows {
    tab.resize(width, height)
    when_open = places(tab)
    tab.press("ctrl+z")
    expect (width, places(tab)) == (width, when_open) and not is_chest_open(tab)

    // The match will scroll back up to the chest.
    tab.scroll_by(css(".bar"), 0.0, 2000.0)
    expect (width, places(tab)) == (width, when_open)
    tab.press("ctrl+shift+z")
    expect (width, places(tab)) == (width, when_open) and is_chest_open(tab)
  }
}

// Four friends' chests have been left open.
fn open_four_rows(is_phone: Bool) -> BrowserTab {
  progress = left_open(six_squares())
  save = save_of(["Ada", "Bo", "Cy", "Di"].map(name => (link_from(name), progress)))
  tab = open_with_save("friends", save)
  tab.set_reduced_motion(true)
  if is_phone { tab.resize(390, 844) } else { tab.resize(1400, 900) }
  tab
}

// Presses near the start of a place in the window, whatever is there now.
fn press_at(tab: BrowserTab, place: BoundingBox, is_finger: Bool) {
  top = css(if tab.count(css("dialog")) > 0 { "dialog" } else { "html" })
  page = tab.bounding_box(top)
  (x, y) = (place.x + 15.0 - page.x, place.y + place.height / 2.0 - page.y)
  if is_finger {
    tab.finger_down(top, x, y)
    tab.finger_up()
  } else {
    tab.point_at(top, x, y)
    tab.pointer_down()
    tab.pointer_up()
  }
}

// A finger never lands twice on quite the same point.
fn double_press(tab: BrowserTab, target: Str, gap: Duration, is_finger: Bool) {
  tab.hover(target)
  place = tab.bounding_box(target)
  press_at(tab, place, is_finger)
  wait(gap)
  press_at(tab, BoundingBox { ..place, x: place.x + if is_finger { 20.0 } else { 2.0 } }, is_finger)
  wait(1s)
}

fn is_as_it_was_left(tab: BrowserTab) -> Bool {
  tallies(tab) == ["2 tiles", "2 tiles"] and is_chest_open(tab) and tab.is_disabled("Undo")
}

test "a double click or tap on a row shows its chest as it was left, and later presses count" {
  set_time_limit(5m)
  is_phone = each(false, true)
  tab = open_four_rows(is_phone)
  for name in ["Ada", "Bo", "Cy", "Di"] {
    go_to(tab, "friends")
    double_press(tab, css(".sender", text: name), 150ms, is_phone)
    expect is_as_it_was_left(tab) and tab.is_visible("from {name}")
  }

  for row in [3, 5] {
    click_cell(tab, :left, 4, row)
    wait(150ms)
  }

  expect tallies(tab) == ["4 tiles", "2 tiles"]
  go_to(tab, adas_link())
  reload(tab)
  expect is_as_it_was_left(tab)
}

test "whatever leads to a chest, pressing it twice does just what pressing it once does" {
  set_time_limit(5m)
  (is_phone, gap) = each((false, 20ms), (false, 800ms), (true, 150ms))
  tab = open_four_rows(is_phone)
  for (opener, closer) in [
    ("From friends", css(".sender", text: "Cy")),
    ("How to play", role(:button, "Got it")),
    ("Peek", role(:button, "Close")),
  ] {
    tab.click(opener)
    double_press(tab, closer, gap, is_phone)
    expect (opener, is_as_it_was_left(tab)) == (opener, true)
  }

  go_to(tab, "1")
  open_first_chest(tab)
  double_press(tab, "Next chest", gap, is_phone)
  expect tab.address() == "/#2" and tallies(tab) == ["0 tiles", "0 tiles"]

  go_to(tab, "workshop")
  tab.type("Your message", "Hi")
  double_press(tab, "Try it first", gap, is_phone)
  expect tab.address().starts_with("/#try-") and tallies(tab) == ["0 tiles", "0 tiles"]
}

test "after a row, a press elsewhere counts at once, and quick ones in its spot a second later" {
  set_time_limit(5m)
  is_phone = each(false, true)
  tab = open_four_rows(is_phone)
  place = tab.bounding_box(css(".sender", text: "Ada"))
  press_at(tab, place, is_phone)
  click_cell(tab, :left, 8, 0)
  expect tallies(tab) == ["3 tiles", "2 tiles"]
  wait(1s)
  for count in [4, 3, 4] {
    press_at(tab, place, is_phone)
    expect tallies(tab) == ["{count} tiles", "2 tiles"]
    wait(150ms)
  }
}

test "a double click on Dismiss stays in its chest, and a press a second later counts" {
  set_time_limit(2m)
  tab = open_with_save("1", `{"2":7}`)
  tab.resize(1400, 900)
  tab.hover("Dismiss")
  press_twice(tab, 150ms)
  expect not is_warned(tab) and tab.address() == "/#1" and tallies(tab) == ["0 tiles", "0 tiles"]

  // The shelf has moved up into the warning's place.
  wait(1s)
  tab.pointer_down()
  tab.pointer_up()
  expect tab.address() == "/#12"
}

test "a second press is dropped only if it's near the first, and a finger may stray further" {
  set_time_limit(5m)
  (is_phone, stray, sticks) =
    each((false, 8.0, 2), (false, 14.0, 3), (true, 40.0, 2), (true, 60.0, 3))
  tab = open_four_rows(is_phone)
  place = tab.bounding_box(css("main li:nth-child(3) .sender"))
  press_at(tab, place, is_phone)
  wait(150ms)
  press_at(tab, BoundingBox { ..place, x: place.x + stray }, is_phone)
  expect tallies(tab) == ["{sticks} tiles", "2 tiles"]
}
