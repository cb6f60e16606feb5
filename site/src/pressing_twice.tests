// A second press in one spot mustn't land on something that the first has put there.
import test_tabs { BoundingBox, BrowserTab, css, wait }
import ./letter { Letter }
import ./link { pack }
import ./pictures { pair_of, twelve_squares }
import ./playing { adas_link, is_chest_open, keys, open_first_chest, open_page }

with test_tabs

fn tallies(tab: BrowserTab) -> List<Text> { tab.texts(css(".tally")) }

// Presses wherever the mouse is.
fn press_twice(tab: BrowserTab, gap: Duration) {
  for _ in 0..2 {
    tab.pointer_down()
    tab.pointer_up()
    wait(gap)
  }
}

test "presses in one spot on Redo all redo, and on Undo they all undo" {
  set_time_limit(5m)
  tab = open_page("/#{each(adas_link(), "1")}")
  tab.set_reduced_motion(true)
  open_first_chest(tab)
  keys(tab, :left, "enter down enter ctrl+z ctrl+z")
  for width in [1400, 700, 390] {
    tab.resize(width, 900)
    tab.hover("Redo")
    press_twice(tab, 500ms)
    expect tallies(tab) == ["4 tiles", "2 tiles"]
    tab.hover("Undo")
    press_twice(tab, 500ms)
    expect is_chest_open(tab)
    press_twice(tab, 500ms)
    expect tallies(tab) == ["2 tiles", "0 tiles"]
    for _ in 0..2 { tab.press("ctrl+shift+z") }
  }
}

// These are in the window, to the nearest pixel, since a page scrolls by whole ones.
fn places(tab: BrowserTab) -> List<BoundingBox> {
  ["Undo", "Redo", "Clear"]
    .map(label => tab.bounding_box(label))
    .map(box => BoundingBox { ..box, y: box.y.round() })
}

// Each layout is here at its narrowest, in a window that scrolls and in one that doesn't.
const windows: List<(Int, Int)> = [
  (320, 568), (390, 844), (390, 1500), (500, 800), (641, 400), (700, 1300), (1061, 500),
  (1061, 900), (1400, 900),
]

test "in any chest and any window, Undo, Redo and Clear stay put as a match comes and goes" {
  set_time_limit(5m)
  reply =
    pack(pair_of(:stick, :corner), Letter { from: "Bo", message: "Hi" }, best: twelve_squares())
  (fragment, first_width) =
    each(("1", 1061), ("try-{adas_link()}", 700), (adas_link(), 390), (reply, 1400))
  tab = open_page("/#{fragment}")
  tab.set_reduced_motion(true)

  // The first match also brings "Your best", and maybe "Write back".
  tab.resize(first_width, 900)
  at_first = places(tab)
  open_first_chest(tab)
  expect places(tab) == at_first

  for (width, height) in windows {
    tab.resize(width, height)
    when_open = places(tab)
    tab.press("ctrl+z")
    expect (width, places(tab)) == (width, when_open) and not is_chest_open(tab)

    // The match will scroll back up to the chest.
    tab.scroll_by(css(".bar"), 0.0, 2000.0)
    expect (width, places(tab)) == (width, when_open)
    tab.press("ctrl+shift+z")
    expect (width, places(tab)) == (width, when_open) and is_chest_open(tab)
  }
}
