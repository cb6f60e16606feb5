// However moves are shared out between tabs, it's one game.
import random
import test_tabs { BrowserTab, css, wait }
import ./boards { Side }
import ./cell { Cell }
import ./playing { drawn, keys, open_first_chest, open_page }

with test_tabs

type Step = enter(Side, row: Int) | clear | hint | undo | reload | visit_another_chest

// Each press of Enter adds a tile in the given row or takes one back, wherever the cursor was.
fn take_step(tab: BrowserTab, step: Step) {
  match step {
    :enter(side, row) => keys(tab, side, "{"up ".repeat(4)}{"down ".repeat(row)}enter")
    :clear => if tab.is_enabled("Clear") { tab.click("Clear") }
    :hint => if tab.is_visible("Hint") { tab.click("Hint") }
    :undo => tab.press("ctrl+z")
    :reload => tab.reload()
    :visit_another_chest => {
      tab.visit("/#2")
      keys(tab, :left, "enter")
      tab.visit("/#1")
    }
  }

  wait(1s)
}

fn tiles_in(tab: BrowserTab) -> List<List<Cell>> {
  Side.all.map(side => drawn(tab, ".side-{side.name} .placed .stud"))
}

// A session is slow to start, so there are a few long ones, each with every step in either tab.
fn shuffled_session(seed: u64) -> List<(Bool, Step)> {
  var steps: List<Step> = [:clear, :hint, :undo, :undo, :reload, :visit_another_chest]
  for row in 0..3 {
    steps.extend([Step.enter(:left, row), Step.enter(:right, row)])
  }

  var session = steps.map(step => (true, step)) + steps.map(step => (false, step))
  var rng = random.new(seed)
  rng.shuffle(edit session)
  session
}

test "whatever one tab does, the other shows the same tiles, and a reload does too" {
  set_time_limit(3m)
  (first, second) = (open_page("/#1"), open_page("/#1"))
  for (is_first, step) in shuffled_session(each(1, 2, 3)) {
    (active, idle) = if is_first { (first, second) } else { (second, first) }
    before = tiles_in(active)
    take_step(active, step)
    expect tiles_in(idle) == tiles_in(active)
    if step is :reload | :visit_another_chest { expect tiles_in(active) == before }
  }

  last = tiles_in(first)
  first.reload()
  wait(1s)
  expect tiles_in(first) == last
}

test "what another tab has cleared can be brought back with Undo" {
  (first, second) = (open_page("/"), open_page("/"))
  open_first_chest(first)
  built = tiles_in(first)
  take_step(second, :clear)
  expect first.count(css(".placed")) == 0
  first.click("Undo")
  wait(1s)
  expect tiles_in(first) == built and tiles_in(second) == built
}
