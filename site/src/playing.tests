// Helpers that play the page, and read its drawings back.
import test_tabs { BrowserTab, css, open_blank_tab, open_tab, wait }
import ./boards { Side }
import ./cell { Cell }

// Opens the page, and waits for its searches.
pub fn open_page(address: Str, browser: Str = "tab") -> BrowserTab {
  tab = open_tab(address, browser: browser)
  wait(1s)
  tab
}

// Opens the page at what follows the #, in a browser that has this text under "progress".
pub fn open_with_save(fragment: Str, save: Str, browser: Str = "tab") -> BrowserTab {
  tab = blank_tab_with(save, browser: browser)
  go_to(tab, fragment)
  tab
}

// This is for a test that has more to store, or that looks before the searches have ended.
pub fn blank_tab_with(save: Str, browser: Str = "tab") -> BrowserTab {
  tab = open_blank_tab(browser: browser)
  tab.store(:local, "progress", save)
  tab
}

pub fn go_to(tab: BrowserTab, fragment: Str) {
  tab.visit("/#{fragment}")
  wait(1s)
}

pub fn reload(tab: BrowserTab) {
  tab.reload()
  wait(1s)
}

// What follows the # in the workshop's link, once it has been copied.
pub fn copy_link(tab: BrowserTab) -> Text {
  wait(1s)
  tab.click("Copy the link")
  expect tab.copied() == tab.value("The link") and tab.has_text(css(".sharing"), "Copied")
  tab.value("The link").cut('#').1 else ""
}

// Reads the list of friends' chests, which has to be showing. It gives the rows that show, and then
// the count of those that were found, if there is one. Square brackets stand for the mark.
pub fn rows(tab: BrowserTab) -> List<Text> {
  expect tab.texts(css("main h2")) == ["From friends"]
  count = tab.texts(css("main [role=status]")).filter(text => not text.is_empty())
  var lines = List<Text>()
  for number in 1..=tab.count(css("main li")) {
    row = "main li:nth-child({number})"
    if not tab.is_visible(css(row)) {
      // Only finding hides a row.
      expect not count.is_empty()
      continue
    }

    parts = tab.texts(css("{row} a > :not(.excerpt)"))
    excerpts = tab.texts(css("{row} .excerpt")).map(line => {
      marked = tab.texts(css("{row} mark")).join("")
      line.replace_first(marked, "[{marked}]")
    })

    lines.push((parts + excerpts).join(" | "))
  }

  lines + count
}

// Moves the mouse to the middle of a cell.
pub fn point(tab: BrowserTab, side: Side, x: Int, y: Int) {
  tab.point_at(css(".side-{side.name} .board"), F64(x * 100 + 50), F64(y * 100 + 50))
}

pub fn click_cell(tab: BrowserTab, side: Side, x: Int, y: Int) {
  point(tab, side, x, y)
  tab.pointer_down()
  tab.pointer_up()
}

// Presses keys on a board, as in "down r enter".
pub fn keys(tab: BrowserTab, side: Side, presses: Str) {
  tab.focus(css(".side-{side.name} .board"))
  for key in presses.words() { tab.press(key) }
}

// The cells that have a circle or a rectangle which matches the selector, in reading order.
pub fn drawn(tab: BrowserTab, selector: Str) -> List<Cell> {
  var cells = List<Cell>()
  for y in -4..10 {
    row = "{selector}:is([y='{y * 100}'], [cy='{y * 100 + 50}'])"
    if tab.count(css(row)) == 0 { continue }
    for x in -4..10 {
      count = tab.count(css("{row}:is([x='{x * 100}'], [cx='{x * 100 + 50}'])"))
      cells.grow_by(count, Cell { y, x })
    }
  }

  expect cells.size == tab.count(css(selector))
  cells
}

// How many tiles each board has.
pub fn tallies(tab: BrowserTab) -> List<Text> { tab.texts(css(".tally")) }

pub fn your_best(tab: BrowserTab) -> List<Text> { tab.texts(css(".your-best")) }

pub fn status_of(tab: BrowserTab) -> Text { tab.texts(css(".bar [role=status]")).join("") }

// What the bar offers after Undo, Redo and Clear.
pub fn next_steps(tab: BrowserTab) -> List<Text> { tab.texts(css(".tools > *"))[3..] }

pub fn is_warned(tab: BrowserTab) -> Bool {
  tab.is_visible("Some of your saved progress couldn't be read.")
}

// The drawing and the letter have to agree.
pub fn is_chest_open(tab: BrowserTab) -> Bool {
  expect tab.count(css(".chest.open")) == tab.count(css(".letter"))
  tab.count(css(".letter")) == 1
}

// Covers six squares with sticks and with corners, from the cursor's row down. It leaves the
// cursor two rows lower, and the tiles in hand as they were.
pub fn open_first_chest(tab: BrowserTab) {
  keys(tab, :left, "enter down enter")
  for presses in ["up left enter", "down right right enter left down"] {
    keys(tab, :right, presses)
    tab.click("Turn the right tile")
    tab.click("Turn the right tile")
  }
}

// A spare Stick, which is taken back last, keeps six squares from matching on the way.
pub fn win_with_twelve(tab: BrowserTab) {
  keys(tab, :left, "up up up enter down down down")
  for _ in 0..2 { open_first_chest(tab) }
  keys(tab, :left, "{"up ".repeat(7)}enter")
}
