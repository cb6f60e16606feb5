import test_tabs { BrowserTab, css, wait }
import ./boards { Boards }
import ./letter { Letter }
import ./link { pack }
import ./pictures { boards_of, pair_of, six_squares, twelve_squares }
import ./playing { is_chest_open, keys, open_first_chest, open_page, open_with_save, reload, rows }
import ./progress { Progress }
import ./samples { left_open, save_of }

with test_tabs

const field = "Find a chest"

const row_1 = "Ada | Stick and Corner | 6 squares Gold ribbon"
const row_2 = "Cy | Block and Boot | 8 squares Gold ribbon"
const row_3 = "A friend | Domino and Tee | 8 squares Gold ribbon"

// Its match is larger than the first row's, so that a test can tell the two apart.
const row_4 = "Ada | Stick and Corner | 12 squares Silver ribbon"

fn entry(from: Str, message: Str, boards: Boards) -> (Text, Progress) {
  (pack(boards.pair(), Letter { from, message }), left_open(boards))
}

// Four chests that Bo has left open, oldest first, so the list has them the other way up.
fn bos_chests() -> List<(Text, Progress)> {
  [
    entry("Ada", "Tea at four?", twelve_squares()),
    entry(
      "",
      "Guess who <b>(1+1)</b>",
      boards_of(pair_of(:domino, :tee), "a../abb/ccd/..d", "a../aab/abb/..b"),
    ),
    entry(
      "Cy",
      "Chess?\nOr tea, or more tea?",
      boards_of(pair_of(:block, :boot), "aabb/aabb", "aaab/abbb"),
    ),
    entry(
      "Ada",
      "Meet me in the café on Mill Lane at four. Don't forget your book!",
      six_squares(),
    ),
  ]
}

fn find(tab: BrowserTab, text: Str) -> List<Text> {
  tab.type(field, text)
  rows(tab)
}

test "a blank field leaves the list as it is, and a name finds its rows" {
  set_time_limit(2m)
  tab = open_with_save("friends", save_of(bos_chests()))
  expect rows(tab) == [row_1, row_2, row_3, row_4]
  expect find(tab, "ada") == [row_1, row_4, "2 of 4 chests"]
  expect find(tab, "   ") == [row_1, row_2, row_3, row_4]
  expect find(tab, "friend") == [row_3, "1 of 4 chests"]
  expect find(tab, "") == [row_1, row_2, row_3, row_4]
}

test "a row whose letter has the text quotes the first place" {
  set_time_limit(2m)
  tab = open_with_save("friends", save_of(bos_chests()))
  expect find(tab, " TEA ")
    == ["{row_2} | Chess? Or [tea], or more tea?", "{row_4} | [Tea] at four?", "2 of 4 chests"]
  expect find(tab, "chess? or") == ["{row_2} | [Chess? Or] tea, or more tea?", "1 of 4 chests"]
  expect find(tab, "at   four") == [
    "{row_1} | …e café on Mill Lane [at four]. Don't forget your …",
    "{row_4} | Tea [at four]?",
    "2 of 4 chests",
  ]

  expect find(tab, "boo") == ["{row_1} | …. Don't forget your [boo]k!", row_2, "2 of 4 chests"]
}

test "accents matter, and the text has to lie within one name or the letter" {
  set_time_limit(2m)
  tab = open_with_save("friends", save_of(bos_chests()))
  expect find(tab, "CAFÉ")
    == ["{row_1} | Meet me in the [café] on Mill Lane at fou…", "1 of 4 chests"]
  for text in ["cafe", "ada stick", "stick and", "gold", "squares"] {
    expect find(tab, text) == ["No chest found."] and tab.value(field) == text
    expect not tab.screen().contains("No chests yet.")
  }
}

test "the text and the letter are both taken literally" {
  set_time_limit(2m)
  tab = open_with_save("friends", save_of(bos_chests()))
  expect find(tab, "(1+1)") == ["{row_3} | Guess who <b>[(1+1)]</b>", "1 of 4 chests"]
  expect find(tab, ".")
    == ["{row_1} | …on Mill Lane at four[.] Don't forget your b…", "1 of 4 chests"]
}

test "a row that's found can be removed or pressed, and Escape or leaving empties the field" {
  set_time_limit(2m)
  tab = open_with_save("friends", save_of(bos_chests()))
  tab.type(field, "four")
  tab.click(css("main li:nth-child(4) button"))
  expect rows(tab)
    == ["{row_1} | …afé on Mill Lane at [four]. Don't forget your …", "1 of 3 chests"]
  tab.press_in(field, "escape")
  expect tab.value(field) == "" and rows(tab) == [row_1, row_2, row_3]

  tab.type(field, "chess")
  tab.click(css("main li:not([hidden]) a"))
  expect is_chest_open(tab) and tab.has_text(css(".letter"), "from Cy")
  if each(true, false) { tab.back() } else { tab.click("From friends") }
  expect tab.value(field) == "" and rows(tab) == [row_1, row_2, row_3]
}

fn everything_stored(tab: BrowserTab) -> List<(Text, Text?)> {
  tab.stored_keys(:local).map(key => (key, tab.stored(:local, key)))
    + tab.stored_keys(:session).map(key => (key, tab.stored(:session, key)))
}

test "finding saves nothing, and what's found follows another tab" {
  set_time_limit(2m)
  (first, second) = (open_with_save("friends", save_of(bos_chests())), open_page("/#friends"))
  before = everything_stored(first)
  first.type(field, "ada")
  wait(1m)
  expect rows(second) == [row_1, row_2, row_3, row_4]
  expect everything_stored(first) == before and first.address() == "/#friends"

  second.click(css("main li:first-child button"))
  wait(1s)
  expect rows(first) == [row_4, "1 of 3 chests"]
  reload(first)
  expect first.value(field) == "" and rows(first) == [row_2, row_3, row_4]
}

test "a letter is looked in only once it has been unlocked, and then even if its chest is shut" {
  set_time_limit(2m)
  link = pack(
    pair_of(:stick, :corner),
    Letter { from: "Ada", message: "Ada's secret" },
    best: twelve_squares(),
  )

  (player, list) = (open_page("/#{link}"), open_page("/#friends"))
  keys(player, :left, "enter ctrl+z")
  expect find(list, "ada") == ["Ada | Stick and Corner | Not opened yet", "1 of 1 chest"]
  expect find(list, "secret") == ["No chest found."]

  open_first_chest(player)
  player.click("Clear")
  wait(1s)
  expect not is_chest_open(player) and rows(list) == ["{row_1} | Ada's [secret]", "1 of 1 chest"]
}

test "unlocking one chest doesn't unlock another with the same sender and tiles" {
  set_time_limit(2m)
  var chests = bos_chests()
  chests[0].1 = Progress {}
  tab = open_with_save("friends", save_of(chests))
  expect find(tab, "at four")
    == ["{row_1} | …e café on Mill Lane [at four]. Don't forget your …", "1 of 4 chests"]
}

test "the field goes with the last row, and comes back empty" {
  set_time_limit(2m)
  tab = open_with_save("friends", save_of(bos_chests()[3..]))
  tab.type(field, "ada")
  tab.click("Remove the chest from Ada")
  expect not tab.is_visible(field) and tab.screen().contains("No chests yet.")
  expect rows(tab).is_empty() and tab.is_focused(css("main h2"))
  _ = open_page("/#{bos_chests()[2].0}")
  expect tab.value(field) == ""
  expect rows(tab) == ["Cy | Block and Boot | Not opened yet"]
}

test "by keys, the focus goes through the rows that show, and back to the field after the last" {
  set_time_limit(2m)
  tab = open_with_save("friends", save_of(bos_chests()))
  tab.type(field, "?")
  for key in ["tab", "tab", "enter"] { tab.press(key) }
  expect rows(tab) == ["{row_4} | Tea at four[?]", "1 of 3 chests"]
  expect tab.is_focused(css("main li:last-child a"))
  for key in ["tab", "enter"] { tab.press(key) }
  expect rows(tab) == ["No chest found."] and tab.is_focused(field)
  tab.press("escape")
  expect rows(tab) == [row_1, row_3] and tab.is_focused(field)
}

test "the focus goes to the next row that shows, though hidden ones are above" {
  set_time_limit(2m)
  tab = open_with_save("friends", save_of(bos_chests().reversed()))
  tab.type(field, "m")
  tab.press_in("Remove the chest from a friend", "enter")
  expect rows(tab).last() == "2 of 3 chests" and tab.is_focused(css("main li:nth-child(2) a"))
}

test "leaving the site empties the field, in case the browser keeps the page" {
  set_time_limit(2m)
  tab = open_with_save("friends", save_of(bos_chests()))
  for _ in 0..2 {
    expect find(tab, "friend") == [row_3, "1 of 4 chests"]
    tab.fire_event(css("body"), "pagehide")
    expect tab.value(field) == "" and rows(tab) == [row_1, row_2, row_3, row_4]
  }
}
