import test_tabs { css, wait }
import ./boards { Layout }
import ./cell { Cell, from_sketch }
import ./pictures { six_squares, tiles_of }
import ./playing {
  drawn, is_chest_open, keys, open_first_chest, open_page, open_with_save, reload, tallies,
  your_best,
}
import ./progress { Progress }
import ./samples { at, left_open, save_of }

with test_tabs

test "each chest keeps its own tiles through a reload" {
  set_time_limit(2m)
  tab = open_page("/")
  open_first_chest(tab)
  tab.click("Chest 2, Block and Boot")
  keys(tab, :right, "enter")
  reload(tab)
  expect tallies(tab) == ["0 tiles", "1 tile"]
  tab.back()
  expect is_chest_open(tab)
}

test "saved tiles that overlap, or lie far off the board, don't open the chest" {
  set_time_limit(2m)
  far = [Int.min_value(), 0, Int.max_value()].map(x => Cell { y: 0, x })
  layout = Layout {
    left: tiles_of("aaa/bbb") + [far],
    right: tiles_of("aa/a") + tiles_of(".aa/..a") + tiles_of("a/aa"),
  }

  tab = open_with_save("1", save_of([("1", Progress { latest: layout, best: layout })]))
  expect tallies(tab) == ["2 tiles", "1 tile"] and not is_chest_open(tab)
}

test "the chest still opens when nothing can be saved" {
  tab = open_page("/")
  tab.set_storage_full(true)
  open_first_chest(tab)
  expect is_chest_open(tab)
}

test "the best match outlasts a larger one, Clear, another chest and a reload" {
  set_time_limit(2m)
  tab = open_page("/")
  open_first_chest(tab)
  open_first_chest(tab)
  tab.click("Clear")
  tab.click("Chest 2, Block and Boot")
  keys(tab, :left, "enter")
  expect your_best(tab).is_empty()
  tab.back()
  reload(tab)
  expect your_best(tab) == ["Your best: 6 squares"] and tab.count(css(".placed")) == 0
  tab.click("Put it back")
  expect drawn(tab, ".side-right .placed .stud") == from_sketch("////...###/...###")
}

test "a match that's undone at once is still the best" {
  set_time_limit(2m)
  tab = open_page("/")
  open_first_chest(tab)
  for _ in 0..4 { tab.click("Undo") }
  reload(tab)
  expect your_best(tab) == ["Your best: 6 squares"] and tab.count(css(".placed")) == 0
}

test "a tab that hasn't heard of another's best match doesn't save over it" {
  set_time_limit(2m)
  tab = open_page("/")
  open_first_chest(tab)
  theirs = tab.stored(:local, "progress")
  late = open_page("/#{each("1", "2")}", browser: "phone")
  late.store(:local, "progress", theirs, is_heard: false)
  keys(late, :left, "enter")
  late.visit("/#1")
  reload(late)
  expect your_best(late) == ["Your best: 6 squares"]
}

test "a saved match becomes the best again if that part of the save is damaged" {
  set_time_limit(2m)
  latest = six_squares().layout()
  tab = open_with_save("1", save_of([("1", Progress { latest })]))
  expect is_chest_open(tab) and your_best(tab) == ["Your best: 6 squares"]
}

test "a saved best that isn't a match wins nothing" {
  set_time_limit(2m)
  best = Layout { left: tiles_of("aaa"), right: tiles_of("aaa") }
  tab = open_with_save("1", save_of([("1", Progress { best })]))
  expect your_best(tab).is_empty() and tab.count(css(".earned, .shelf .rosette")) == 0
}

test "a match that was made while storage was full is saved once there's room" {
  set_time_limit(2m)
  tab = open_page("/")
  tab.set_storage_full(true)
  open_first_chest(tab)
  tab.click("Clear")
  tab.set_storage_full(false)
  keys(tab, :left, "enter")
  reload(tab)
  expect your_best(tab) == ["Your best: 6 squares"]
}

test "a move in a tab that was left open keeps the tiles that another tab has laid since" {
  set_time_limit(2m)
  (early, late) = (open_page("/#11"), open_page("/#11"))
  keys(late, :left, "enter down enter down enter")
  late.close()
  keys(early, :right, "enter")
  reload(early)
  expect tallies(early) == ["3 tiles", "1 tile"]
}

test "a tab saves again once there's room, though another tab has saved first" {
  set_time_limit(2m)
  (first, second) = (open_page("/#1"), open_page("/#2"))
  first.set_storage_full(true)
  keys(first, :left, "enter")
  expect first.has_text(css("body"), "Your changes couldn't be saved on this device.")
  first.set_storage_full(false)
  keys(second, :left, "enter")
  wait(1s)
  first.click("Clear")
  open_first_chest(first)
  expect not first.has_text(css("body"), "couldn't be saved")
  reload(first)
  expect is_chest_open(first) and first.is_visible("Chest 1, Stick and Corner, gold ribbon")
  first.visit("/#2")
  expect tallies(first) == ["1 tile", "0 tiles"]
}

test "of two tabs' moves in one chest, the later's tiles stand, with the smaller best" {
  set_time_limit(2m)
  (first, second) = (open_page("/#1"), open_page("/#1"))
  first.set_storage_full(true)
  open_first_chest(first)
  first.set_storage_full(false)
  keys(second, :right, "enter")
  wait(1s)
  expect tallies(first) == ["0 tiles", "1 tile"]
  first.visit("/#2")
  keys(first, :left, "enter")
  reload(second)
  expect tallies(second) == ["0 tiles", "1 tile"]
  expect your_best(second) == ["Your best: 6 squares"]
}

test "an unsaved move outlasts the saved one before it, though the clock has been set back" {
  set_time_limit(2m)
  from_the_future = Progress { ..left_open(six_squares()), moved_at: at(24h * 36_500) }
  tab = open_with_save("1", save_of([("1", from_the_future)]))
  tab.set_storage_full(true)
  tab.click("Clear")
  tab.set_storage_full(false)
  keys(open_page("/#2"), :left, "enter")
  wait(1s)
  expect tallies(tab) == ["0 tiles", "0 tiles"]
}
