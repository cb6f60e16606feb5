// Helpers that play the page, and read its drawings back.
import test_tabs { BrowserTab, css }
import ./boards { Side }
import ./cell { Cell }

// Moves the mouse to the middle of a cell.
pub fn point(tab: BrowserTab, side: Side, x: Int, y: Int) {
  tab.point_at(css(".side-{side.name} .board"), F64(x * 100 + 50), F64(y * 100 + 50))
}

pub fn click_cell(tab: BrowserTab, side: Side, x: Int, y: Int) {
  point(tab, side, x, y)
  tab.pointer_down()
  tab.pointer_up()
}

// Presses keys on a board, as in "down r enter".
pub fn keys(tab: BrowserTab, side: Side, presses: Str) {
  tab.focus(css(".side-{side.name} .board"))
  for key in presses.words() { tab.press(key) }
}

// The cells that have a circle or a rectangle which matches the selector, in reading order.
pub fn drawn(tab: BrowserTab, selector: Str) -> List<Cell> {
  var cells = List<Cell>()
  for y in -4..10 {
    row = "{selector}:is([y='{y * 100}'], [cy='{y * 100 + 50}'])"
    if tab.count(css(row)) == 0 { continue }
    for x in -4..10 {
      count = tab.count(css("{row}:is([x='{x * 100}'], [cx='{x * 100 + 50}'])"))
      cells.grow_by(count, Cell { y, x })
    }
  }

  expect cells.size == tab.count(css(selector))
  cells
}
