import test_tabs { BrowserTab, becomes_true, css, wait }
import ./letter { Letter }
import ./link { pack }
import ./pictures { pair_of, twelve_squares }
import ./playing { go_to, link_to, open_first_chest, open_page, unsettled }

with test_tabs

test "each screen fits a phone and a tablet" {
  set_time_limit(2m)
  tab = open_page("/")
  for address in ["/#12", "/#{link_to(unsettled())}", "/#workshop"] {
    tab.visit(address)
    wait(1s)
    for width in [340, 660, 1080] {
      tab.resize(width, 700)
      expect not tab.overflows_horizontally(css("html"))
    }
  }
}

test "on a phone, the chest comes into view when it opens" {
  set_time_limit(2m)
  tab = open_page("/")
  tab.set_reduced_motion(true)
  tab.resize(360, 560)
  open_first_chest(tab)
  tab.click("Undo")
  expect tab.bounding_box(css(".stage")).y < 0.0
  tab.click("Redo")
  expect tab.bounding_box(css(".letter")).y >= 0.0
}

const ordinary_letters: List<Text> = [
  "Dear Bo, thank you for the chest! It took me most of Sunday, and I nearly gave up twice. Shall we meet at the swings on Wednesday after school? Bring the blue kite, and I will bring lemon cake for us.",
  "Happy birthday, Grandma!\nWe made something wonderful for you, and Mum promised we would come down on Wednesday afternoon. Somebody remembered how much you enjoy homemade marmalade sandwiches.\nLove, Wm",
]

fn open_letter(tab: BrowserTab, message: Str) {
  letter = Letter { from: "Wilhelmina Featherstone", message }
  go_to(tab, pack(pair_of(:stick, :corner), letter, best: twelve_squares()))
  open_first_chest(tab)
}

// The sign lies below the letter's last line, where it's covered, unless it has stuck to the
// bottom.
fn says_it_scrolls(tab: BrowserTab) -> Bool {
  (sign, last_line) = (tab.bounding_box(css(".more")), tab.bounding_box(css(".letter footer")))
  sign.y + sign.height / 2.0 < last_line.y + last_line.height
}

fn shows_the_end(tab: BrowserTab) -> Bool {
  (letter, last_line) = (tab.bounding_box(css(".letter")), tab.bounding_box(css(".letter footer")))
  last_line.y + last_line.height < letter.y + letter.height - 6.0
}

test "an ordinary letter shows whole, and any other says that it scrolls" {
  set_time_limit(3m)
  tab = open_page("/")
  tab.set_reduced_motion(true)
  tab.resize(390, 800)
  for message in ordinary_letters {
    expect message.char_count() == 200
    open_letter(tab, message)
    expect shows_the_end(tab) and not says_it_scrolls(tab)
  }

  open_letter(tab, "Milk\n".repeat(40))
  expect says_it_scrolls(tab) and not shows_the_end(tab)
  tab.press_in(css(".letter"), "end")
  expect becomes_true(5s, () => shows_the_end(tab) and not says_it_scrolls(tab))
}

test "on a phone, the shelf scrolls to the current chest" {
  tab = open_page("/")
  tab.resize(360, 560)
  tab.visit("/#12")
  expect tab.bounding_box(css(".shelf [aria-current]")).x < 300.0
}

test "random clicks and keys break nothing" {
  set_time_limit(2m)
  open_page(each("/", "/#workshop")).run_random_steps(60)
}
