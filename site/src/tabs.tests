// However moves are shared out between tabs, it's one game.
import random
import test_tabs { BrowserTab, css, wait }
import ./boards { Side }
import ./cell { Cell }
import ./playing { drawn, keys, open_first_chest, open_page, reload }

with test_tabs

type Step = enter(Side, row: Int) | clear | hint | undo | reload | visit_another_chest

// Each press of Enter adds a tile in the given row or takes one back, wherever the cursor was.
fn take_step(tab: BrowserTab, step: Step) {
  match step {
    :enter(side, row) => keys(tab, side, "{"up ".repeat(4)}{"down ".repeat(row)}enter")
    :clear => if tab.is_enabled("Clear") { tab.click("Clear") }
    :hint => if tab.is_visible("Hint") { tab.click("Hint") }
    :undo => tab.press("ctrl+z")
    :reload => tab.reload()
    :visit_another_chest => {
      tab.visit("/#2")
      keys(tab, :left, "enter")
      tab.visit("/#1")
    }
  }

  wait(1s)
}

fn tiles_in(tab: BrowserTab) -> List<List<Cell>> {
  Side.all.map(side => drawn(tab, ".side-{side.name} .placed .stud"))
}

// A session is slow to start, so there are a few long ones, each with every step in either tab.
fn shuffled_session(seed: u64) -> List<(Bool, Step)> {
  var steps: List<Step> = [:clear, :hint, :undo, :undo, :reload, :visit_another_chest]
  for row in 0..3 {
    steps.extend([Step.enter(:left, row), Step.enter(:right, row)])
  }

  var session = steps.map(step => (true, step)) + steps.map(step => (false, step))
  var rng = random.new(seed)
  rng.shuffle(edit session)
  session
}

test "whatever one tab does, the other shows the same tiles, and a reload does too" {
  set_time_limit(3m)
  (first, second) = (open_page("/#1"), open_page("/#1"))
  for (is_first, step) in shuffled_session(each(1, 2, 3)) {
    (active, idle) = if is_first { (first, second) } else { (second, first) }
    before = tiles_in(active)
    take_step(active, step)
    expect tiles_in(idle) == tiles_in(active)
    if step is :reload | :visit_another_chest { expect tiles_in(active) == before }
  }

  last = tiles_in(first)
  reload(first)
  expect tiles_in(first) == last
}

test "what another tab has cleared can be brought back with Undo" {
  set_time_limit(2m)
  (first, second) = (open_page("/"), open_page("/"))
  open_first_chest(first)
  built = tiles_in(first)
  take_step(second, :clear)
  expect first.count(css(".placed")) == 0
  first.click("Undo")
  wait(1s)
  expect tiles_in(first) == built and tiles_in(second) == built
}

type Move = lay(row: Int) | win_with(squares: Int)

fn make_move(tab: BrowserTab, move: Move) {
  match move {
    :lay(row) => take_step(tab, :enter(:left, row))
    :win_with(squares) => {
      take_step(tab, :clear)
      keys(tab, :left, "up ".repeat(9))
      for _ in 0..squares / 6 { open_first_chest(tab) }
      wait(1s)
    }
  }
}

// Either tab may be the one that's short of room, or both, and either may be the first to save.
test "whenever storage is full, each chest ends up with its latest tiles and its smallest match" {
  set_time_limit(3m)
  tabs = [open_page("/#1"), open_page("/#1")]
  var rng = random.new(each(1, 2, 3, 4, 5, 6))
  var moves: List<(Text, Move)> = [
    ("1", :win_with(6)), ("1", :win_with(12)), ("1", :lay(4)), ("2", :lay(0)), ("2", :lay(3)),
  ]
  rng.shuffle(edit moves)

  var latest = Map<Text, List<List<Cell>>>()
  for (id, move) in moves {
    is_full = rng.below(3) > 0
    for tab in tabs { tab.set_storage_full(is_full) }
    tab = tabs[rng.below(2)]
    tab.visit("/#{id}")
    make_move(tab, move)
    latest[id] = tiles_in(tab)
  }

  for tab in tabs { tab.set_storage_full(false) }
  for tab in tabs {
    tab.visit("/#3")
    make_move(tab, :lay(0))
    latest["3"] = tiles_in(tab)
  }

  for tab in tabs[..] + [open_page("/")] {
    for id, tiles in latest {
      tab.visit("/#{id}")
      expect (id, tiles_in(tab)) == (id, tiles)
    }

    expect tab.is_visible("Chest 1, Stick and Corner, gold ribbon")
  }
}
