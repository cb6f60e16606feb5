import test_tabs { BrowserTab, css }
import ./boards { Boards, Layout }
import ./cell { from_sketch }
import ./letter { Letter }
import ./link { forged_replies, pack, unpack }
import ./pictures { pair_from, pair_of, tiles_of, twelve_squares }
import ./playing {
  copy_link, drawn, go_to, is_chest_open, keys, open_page, rows, status_of, tallies,
  win_with_twelve,
}
import ./samples { adas_link }

with test_tabs

fn reply_with(best: Boards, from: Str = "Bo") -> Text {
  pack(pair_of(:block, :boot), Letter { from, message: "Yes please" }, best: best)
}

fn result_of(tab: BrowserTab) -> List<Text> { tab.texts(css(".reply p, .reply .details > *")) }

// Covers two rows of four with Blocks and with Boots.
fn win_with_eight(tab: BrowserTab) {
  keys(tab, :left, "enter right right enter")
  keys(tab, :right, "left left enter")
  for _ in 0..2 { tab.click("Turn the right tile") }
  keys(tab, :right, "down right right right enter")
  expect status_of(tab) == "A match of 8 squares wins the gold ribbon! None is smaller."
}

test "a reply shows its sender's result, keeps its secrets until it's opened, and can be answered" {
  set_time_limit(3m)
  bo = open_page("/#{adas_link()}")
  win_with_twelve(bo)
  bo.click("Write back")
  bo.click("Block for the left lock")
  bo.click("Boot for the right lock")
  bo.type("Your message", "Yes please")
  bo.type("Your name", "Bo")

  ada = open_page("/#{copy_link(bo)}", browser: "phone")
  expect result_of(ada)
    == ["Bo opened your chest with 12 squares", "Stick and Corner", "Silver ribbon"]
  expect drawn(ada, ".reply .side-left .stud") == from_sketch("###")
  expect drawn(ada, ".reply .side-right .stud") == from_sketch("##/#")
  expect ada.count(css(".reply .ribbon-silver")) == 1
  expect tallies(ada) == ["0 tiles", "0 tiles"]
  expect ada.texts(css(".prizes li"))[0] == "Gold 8 squares"
  expect ada.count(css(".match-picture, .earned, .shelf .rosette")) == 0
  for secret in ["Yes please", "Tea at four?", "See how", "Your best", "Write back"] {
    expect not ada.screen().contains(secret)
  }

  ada.click("From friends")
  expect rows(ada) == ["Bo | Block and Boot | Not opened yet"]
  ada.click(css("main li a"))
  win_with_eight(ada)
  expect ada.texts(css(".letter p")) == ["Yes please"]
  ada.click("Clear")
  ada.press_in("See how", "enter")
  for side in ["left", "right"] {
    expect ada.count(css("dialog .side-{side} .face")) == 4
    expect drawn(ada, "dialog .side-{side} .stud") == from_sketch("////...###/...###/...###/...###")
  }

  ada.press("escape")
  ada.click("Write back")
  ada.type("Your message", "Bring cake")
  ada.type("Your name", "Ada")
  answer = copy_link(ada)
  go_to(bo, answer)
  expect result_of(bo) == ["Ada opened your chest with 8 squares", "Block and Boot", "Gold ribbon"]
  expect not bo.screen().contains("12 squares")

  // The link is no more than its letter and her match.
  chest = unpack(answer) else panic("it has just opened")
  letter = Letter { from: "Ada", message: "Bring cake" }
  expect answer == pack(pair_of(:block, :boot), letter, best: chest.carried?.boards)
}

test "a link whose tiles aren't a match plays as an ordinary chest" {
  set_time_limit(3m)
  tab = open_page("/")
  for link in forged_replies() {
    go_to(tab, link)
    expect tab.is_visible("A message from Bo is locked inside") and result_of(tab).is_empty()
    win_with_eight(tab)
    expect is_chest_open(tab) and result_of(tab).is_empty() and not tab.is_visible("See how")
  }
}

test "a reply that's cut short is no chest, and isn't listed" {
  link = reply_with(twelve_squares())
  tab = open_page("/#{link[..link.size - 10]}")
  expect tab.is_visible("There's no chest at this link")
  tab.click("From friends")
  expect rows(tab).is_empty()
}

test "a real match for tiles that the page finds no outline for is shown without a ribbon" {
  set_time_limit(10m)
  layout = Layout {
    left: tiles_of("....ab/..aaabbb/ccccabd/.cefabd/.cefdddd/eeefff/..ef"),
    right: tiles_of("....aa/..bbcaaa/bbbccca/.bccdde/.fdddeee/fffdee/..ff"),
  }

  best = Boards(pair_from("####/.#../.#..", "##../.###/..#."), layout: layout)
  tab = open_page("/#{reply_with(best, from: "")}")
  expect result_of(tab) == ["A friend opened your chest with 36 squares", "Doodle and Doodle"]
  expect tab.count(css(".reply .rosette")) == 0 and tab.count(css(".board")) == 2
}
