import test_tabs { BrowserTab, css, wait }
import ./boards { Boards }
import ./cell { Cell }
import ./chest { shelf }
import ./pictures { pair_from, pair_of }
import ./playing { copy_link, open_page, open_with_save, reload, status_of, your_best }
import ./progress { Progress }
import ./samples { link_to, save_of, unsettled }

data LessEffort { longer: Int = patient_steps, has_worker: Bool = true }

LessEffort is Effort {
  fn first_steps(self) -> Int { 0 }

  fn longer_steps(self) -> Int { @longer }

  fn may_use_worker(self) -> Bool { @has_worker }
}

// These tiles have a match of 18 squares, but a search with no full steps only finds one of 24.
fn beatable() -> Pair { pair_from("##../.###/...#", "##../.##./..##") }

fn match_of(pair: Pair, full_steps: Int = quick_steps) -> Boards {
  (find_offer(pair, full_steps: full_steps) else panic("they have a match")).our_match
}

fn open_solved(latest: Boards, best: Boards) -> BrowserTab {
  link = link_to(latest.pair())
  open_with_save(link, save_of([(link, Progress { latest: latest.layout(), best: best.layout() })]))
}

fn search_for_longer(tab: BrowserTab) {
  tab.click("Search for a smaller one")
  wait(1s)
}

test "beating the page's match earns the rainbow, which is kept when the page catches up"
    with test_tabs, Effort = LessEffort {} {
  set_time_limit(2m)
  smallest = match_of(beatable())
  tab = open_solved(smallest, smallest)
  expect tab.texts(css(".result")) == ["Our match: 24 squares, best known"]
  expect status_of(tab) == "A match of 18 squares wins the rainbow ribbon! You beat our best."
  expect tab.texts(css(".earned, .your-best")) == ["Rainbow under 24", "Your best: 18 squares"]
  expect tab.count(css(".stage .ribbon-rainbow")) == 1

  search_for_longer(tab)
  expect tab.texts(css(".result")) == ["Our match: 18 squares, proven smallest"]
  expect status_of(tab) == "A match of 18 squares wins the rainbow ribbon! None is smaller."
  expect tab.texts(css(".earned")) == ["Rainbow under 24"]
  expect tab.count(css(".stage .ribbon-rainbow")) == 1
}

test "a gold match stays gold if a longer search finds a smaller one"
    with test_tabs, Effort = LessEffort {} {
  set_time_limit(2m)
  larger = match_of(beatable(), full_steps: 0)
  tab = open_solved(larger, larger)
  expect status_of(tab) == "A match of 24 squares wins the gold ribbon! We know of none smaller."
  search_for_longer(tab)
  expect tab.texts(css(".result")) == ["Our match: 18 squares, proven smallest"]
  expect status_of(tab) == "A match of 24 squares wins the gold ribbon! There's a smaller one."
  expect tab.texts(css(".earned, .your-best")) == ["Gold 24 squares", "Your best: 24 squares"]
  expect tab.texts(css(".prizes li"))
    == ["Rainbow under 24", "Gold 24 squares", "Silver up to 48", "Bronze any size"]
}

test "after a longer search, Peek shows the smaller match, and a reload keeps the ribbon"
    with test_tabs, Effort = LessEffort {} {
  set_time_limit(2m)
  larger = match_of(beatable(), full_steps: 0)
  tab = open_solved(larger, larger)
  search_for_longer(tab)
  tab.click("Peek")
  expect tab.count(css("dialog .side-left .stud")) == 18
  reload(tab)
  expect tab.texts(css(".earned")) == ["Gold 24 squares"]
}

test "the page doesn't say that it knows of none smaller than the player's own best"
    with test_tabs, Effort = LessEffort {} {
  set_time_limit(2m)
  tab = open_solved(match_of(beatable(), full_steps: 0), match_of(beatable()))
  expect your_best(tab) == ["Your best: 18 squares"]
  expect status_of(tab) == "A match of 24 squares wins the gold ribbon! There's a smaller one."
}

// Bo wins with the smallest match, and writes back with the same two tiles swapped.
fn swapped_reply() -> Text {
  smallest = match_of(beatable())
  bo = open_solved(smallest, smallest)
  bo.click("Write back")
  for (side, shape) in [("left", beatable().right), ("right", beatable().left)] {
    draw_on_pad(bo, side, shape.first_pose())
  }

  bo.type("Your message", "Beat that")
  bo.type("Your name", "Bo")
  copy_link(bo)
}

fn draw_on_pad(tab: BrowserTab, side: Str, cells: [Cell]) {
  for square in 0..25 {
    button = css(".side-{side} .pad button:nth-child({square + 1})")
    is_wanted = cells.has(Cell { y: square / 5, x: square % 5 })
    if (tab.attribute(button, "aria-pressed") == "true") != is_wanted { tab.click(button) }
  }
}

fn status_on(link: Str, boards: Boards) -> Text {
  tab = open_with_save(link, save_of([(link, Progress { latest: boards.layout() })]))
  expect tab.texts(css(".result")) == ["Our match: 24 squares, best known"]
  status_of(tab)
}

test "a friend's smaller match changes the status line's promise, and nothing else"
    with test_tabs, Effort = LessEffort {} {
  set_time_limit(3m)
  reply = swapped_reply()
  ada = open_page("/#{reply}", browser: "phone")
  expect ada.is_visible("Bo opened your chest with 18 squares")
  expect ada.count(css(".reply .ribbon-rainbow")) == 1 and ada.count(css(".earned")) == 0
  expect ada.texts(css(".prizes li"))
    == ["Rainbow under 24", "Gold 24 squares", "Silver up to 48", "Bronze any size"]

  larger = match_of(beatable().swapped(), full_steps: 0)
  gold = "A match of 24 squares wins the gold ribbon!"
  expect status_on(reply, larger) == "{gold} There's a smaller one."
  expect status_on(link_to(larger.pair()), larger) == "{gold} We know of none smaller."
}

test "a result that a longer search can't settle stays best known"
    with test_tabs, Effort = LessEffort { longer: 10 } {
  set_time_limit(2m)
  larger = match_of(beatable(), full_steps: 0)
  tab = open_solved(larger, larger)
  search_for_longer(tab)
  expect tab.has_text(css(".prizes"), "A longer search couldn't settle it.")
  expect tab.texts(css(".result")) == ["Our match: 24 squares, best known"]
  expect tab.texts(css(".prizes li"))[0] == "Rainbow under 24"
  expect status_of(tab) == "A match of 24 squares wins the gold ribbon! We know of none smaller."
}

test "a longer search that can't start says so, and can be tried again"
    with test_tabs, Effort = LessEffort { has_worker: false } {
  tab = open_page("/#{link_to(unsettled())}")
  search_for_longer(tab)
  expect not tab.has_text(css(".prizes"), "A longer search couldn't settle it.")
  expect tab.is_visible("The search couldn't start.") and tab.is_enabled("Search for a smaller one")
}

fn expect_a_proven_shelf() {
  tab = open_page("/#workshop")
  for chest in shelf {
    tab.visit("/#{chest.id}")
    expect (chest.id, tab.has_text(css(".result"), "proven smallest")) == (chest.id, true)
  }
}

test "every chest on the shelf is proven unasked, though its first search fell short"
    with test_tabs, Effort = LessEffort {} {
  expect_a_proven_shelf()
}

test "every chest on the shelf is proven unasked, though no worker will start"
    with test_tabs, Effort = LessEffort { has_worker: false } {
  expect_a_proven_shelf()
}

// sent_links.tests takes it that the page searches with the default steps.
test "the usual effort is the default one" with Effort = UsualEffort {} {
  expect (Effort.first_steps(), Effort.longer_steps()) == (quick_steps, patient_steps)
}

test "the page gives a friend's link the usual steps" with test_tabs {
  pair = pair_of(:tee, :bracket)
  expect find_offer(pair, full_steps: quick_steps / 2)?.is_proven_smallest == false
  tab = open_page("/#{link_to(pair)}")
  expect tab.texts(css(".result")) == ["Our match: 40 squares, proven smallest"]
}
