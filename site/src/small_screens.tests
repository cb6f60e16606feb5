// How the page fits a phone and a tablet.
import test_tabs { BrowserTab, becomes_true, css, wait }
import ./letter { Letter }
import ./link { pack }
import ./pictures { pair_of, twelve_squares }
import ./playing { go_to, open_first_chest, open_page, open_with_save }
import ./progress { Progress }
import ./samples { link_to, save_of, unsettled, wide_replies, wide_reply }

with test_tabs

test "each screen fits a phone and a tablet" {
  set_time_limit(2m)
  tab = open_page("/")
  for address in ["/#12", "/#{link_to(unsettled())}", "/#workshop"] {
    tab.visit(address)
    wait(1s)
    for width in [340, 660, 1080] {
      tab.resize(width, 700)
      expect not tab.overflows_horizontally(css("html"))
    }
  }
}

test "the list, a reply and writing back fit a phone and a tablet" {
  set_time_limit(2m)
  tab = open_with_save("friends", wide_replies(2))
  tab.set_reduced_motion(true)
  for fragment in ["friends", wide_reply(0), "write-back-{wide_reply(0)}"] {
    go_to(tab, fragment)
    for width in [340, 390, 660, 1080] {
      tab.resize(width, 800)
      expect (width, tab.overflows_horizontally(css("html"))) == (width, false)
    }
  }
}

test "on a phone, the last of two hundred rows shows its chest from the top, as does Write back" {
  set_time_limit(3m)
  tab = open_with_save("friends", wide_replies(200))
  tab.set_reduced_motion(true)
  tab.resize(390, 800)
  expect tab.count(css("main li .ribbon-silver")) == 200
  tab.click(css("main li:last-child a"))
  expect tab.address() == "/#{wide_reply(0)}" and tab.bounding_box(css("h1")).y >= 0.0
  tab.click("Put it back")
  tab.click("Write back")
  expect tab.is_visible("Your message") and tab.bounding_box(css("h1")).y >= 0.0
}

test "on a phone, typing picks from two hundred rows, which fit, and moves nothing above them" {
  set_time_limit(3m)
  tab = open_with_save("friends", wide_replies(200))
  tab.set_reduced_motion(true)
  tab.resize(340, 800)
  top = tab.bounding_box(css("main ul")).y
  tab.tap("Find a chest")
  for (key, count) in [("r", 200), ("space", 200), ("1", 111), ("9", 11), ("7", 1)] {
    tab.press(key)
    expect tab.texts(css("main [role=status]")) == ["{count} of 200 chests"]
    expect tab.texts(css("main mark")).size == count
    expect not tab.overflows_horizontally(css("html")) and tab.bounding_box(css("main ul")).y == top
  }

  tab.tap(css("main li:not([hidden]) a"))
  expect tab.address() == "/#{wide_reply(197)}"
}

test "on a phone, a line with no spaces stays inside its row" {
  set_time_limit(2m)
  letter = Letter { from: "Ada", message: "W".repeat(200) }
  link = pack(pair_of(:stick, :corner), letter)
  tab = open_with_save(link, save_of([(link, Progress { best: twelve_squares().layout() })]))
  go_to(tab, "friends")
  tab.resize(340, 800)
  tab.type("Find a chest", "w".repeat(200))
  expect tab.texts(css("main mark")) == [letter.message]
  expect not tab.overflows_horizontally(css("main li a"))
    and not tab.overflows_horizontally(css("html"))
}

test "on a phone, the boards stay put when a reply opens" {
  set_time_limit(2m)
  tab = open_page("/#friends")
  tab.set_reduced_motion(true)
  tab.resize(390, 800)
  go_to(tab, wide_reply(0))
  before = depth_of_the_boards(tab)
  open_first_chest(tab)
  expect tab.is_visible("See how") and depth_of_the_boards(tab) == before
}

fn depth_of_the_boards(tab: BrowserTab) -> F64 {
  (tab.bounding_box(css(".side-left .board")).y - tab.bounding_box(css("h1")).y).round()
}

test "on a phone, the chest comes into view when it opens" {
  set_time_limit(2m)
  tab = open_page("/")
  tab.set_reduced_motion(true)
  tab.resize(360, 560)
  open_first_chest(tab)
  tab.click("Undo")
  expect tab.bounding_box(css(".stage")).y < 0.0
  tab.click("Redo")
  expect tab.bounding_box(css(".letter")).y >= 0.0
}

const ordinary_letters: List<Text> = [
  "Dear Bo, thank you for the chest! It took me most of Sunday, and I nearly gave up twice. Shall we meet at the swings on Wednesday after school? Bring the blue kite, and I will bring lemon cake for us.",
  "Happy birthday, Grandma!\nWe made something wonderful for you, and Mum promised we would come down on Wednesday afternoon. Somebody remembered how much you enjoy homemade marmalade sandwiches.\nLove, Wm",
]

fn open_letter(tab: BrowserTab, message: Str) {
  letter = Letter { from: "Wilhelmina Featherstone", message }
  go_to(tab, pack(pair_of(:stick, :corner), letter, best: twelve_squares()))
  open_first_chest(tab)
}

// The sign lies below the letter's last line, where it's covered, unless it has stuck to the
// bottom.
fn says_it_scrolls(tab: BrowserTab) -> Bool {
  (sign, last_line) = (tab.bounding_box(css(".more")), tab.bounding_box(css(".letter footer")))
  sign.y + sign.height / 2.0 < last_line.y + last_line.height
}

fn shows_the_end(tab: BrowserTab) -> Bool {
  (letter, last_line) = (tab.bounding_box(css(".letter")), tab.bounding_box(css(".letter footer")))
  last_line.y + last_line.height < letter.y + letter.height - 6.0
}

test "an ordinary letter shows whole, and any other says that it scrolls" {
  set_time_limit(3m)
  tab = open_page("/")
  tab.set_reduced_motion(true)
  tab.resize(390, 800)
  for message in ordinary_letters {
    expect message.char_count() == 200
    open_letter(tab, message)
    expect shows_the_end(tab) and not says_it_scrolls(tab)
  }

  open_letter(tab, "Milk\n".repeat(40))
  expect says_it_scrolls(tab) and not shows_the_end(tab)
  tab.press_in(css(".letter"), "end")
  expect becomes_true(5s, () => shows_the_end(tab) and not says_it_scrolls(tab))
}

test "on a phone, the shelf scrolls to the current chest" {
  tab = open_page("/")
  tab.resize(360, 560)
  tab.visit("/#12")
  expect tab.bounding_box(css(".shelf [aria-current]")).x < 300.0
}
