// A second press in one spot mustn't land on something that the first has put there.
import test_tabs { BoundingBox, BrowserTab, css, wait }
import ./playing { adas_link, go_to, is_chest_open, keys, open_first_chest, open_page }

with test_tabs

fn tallies(tab: BrowserTab) -> List<Text> { tab.texts(css(".tally")) }

// Presses wherever the mouse is.
fn press_twice(tab: BrowserTab, gap: Duration) {
  for _ in 0..2 {
    tab.pointer_down()
    tab.pointer_up()
    wait(gap)
  }
}

test "presses in one spot on Redo all redo, and on Undo they all undo" {
  set_time_limit(5m)
  tab = open_page("/#{each(adas_link(), "1")}")
  tab.set_reduced_motion(true)
  open_first_chest(tab)
  keys(tab, :left, "enter down enter ctrl+z ctrl+z")
  for width in [1400, 700, 390] {
    tab.resize(width, 900)
    tab.hover("Redo")
    press_twice(tab, 500ms)
    expect tallies(tab) == ["4 tiles", "2 tiles"]
    tab.hover("Undo")
    press_twice(tab, 500ms)
    expect is_chest_open(tab)
    press_twice(tab, 500ms)
    expect tallies(tab) == ["2 tiles", "0 tiles"]
    for _ in 0..2 { tab.press("ctrl+shift+z") }
  }
}
