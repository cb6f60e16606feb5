import test_tabs { css, wait }
import ./cell { to_sketch }
import ./offer { find_offer }
import ./playing {
  drawn, is_chest_open, keys, open_first_chest, open_page, open_with_save, status_of, your_best,
}
import ./progress { Progress }
import ./samples { link_to, save_of, unsettled }

with test_tabs

test "a larger match earns a lesser ribbon, and the best one is kept" {
  tab = open_page("/")
  expect tab.texts(css(".prizes li")) == ["Gold 6 squares", "Silver up to 12", "Bronze any size"]
  expect tab.count(css(".earned, .shelf .rosette, .stage .rosette")) == 0
  for (area, ribbon) in [(6, "gold"), (12, "silver"), (18, "bronze")] {
    outlook = if area == 6 { "None is smaller." } else { "There's a smaller one." }
    open_first_chest(tab)
    expect status_of(tab) == "A match of {area} squares wins the {ribbon} ribbon! {outlook}"
    expect tab.count(css(".stage .ribbon-{ribbon}")) == 1
  }

  expect tab.texts(css(".earned, .your-best")) == ["Gold 6 squares", "Your best: 6 squares"]
  expect tab.count(css(".shelf .ribbon-gold")) == 1
  expect tab.is_visible("Chest 1, Stick and Corner, gold ribbon")
}

test "the best match can be put back after Clear" {
  tab = open_page("/")
  open_first_chest(tab)
  tab.click("Clear")
  tab.click("Put it back")
  expect is_chest_open(tab)
  tab.click("Next chest")
  expect tab.texts(css(".tray h2")) == ["Block", "Boot"] and not is_chest_open(tab)
}

test "the page's outline can be seen only after the chest has been opened" {
  tab = open_page("/")
  expect not tab.is_visible("Peek")
  open_first_chest(tab)
  tab.click("Peek")
  outline = drawn(tab, "dialog .side-left .stud")
  expect to_sketch(outline) is "###/###" | "##/##/##"
  expect drawn(tab, "dialog .side-right .stud") == outline
}

test "a result is labeled best known until a longer search has proved it" {
  tab = open_page("/#{link_to(unsettled())}")
  expect tab.texts(css(".result")) == ["Our match: 36 squares, best known"]
  expect tab.texts(css(".prizes li"))[0] == "Rainbow under 36"
  tab.click("Search for a smaller one")
  wait(1s)
  expect tab.texts(css(".result")) == ["Our match: 36 squares, proven smallest"]
  expect tab.texts(css(".prizes li"))[0] == "Gold 36 squares"
}

test "a gold match is only called the smallest once that's proved" {
  set_time_limit(2m)
  offer = find_offer(unsettled()) else panic("they have a match")
  link = link_to(unsettled())
  tab = open_with_save(link, save_of([(link, Progress { latest: offer.our_match.layout() })]))
  expect status_of(tab) == "A match of 36 squares wins the gold ribbon! We know of none smaller."
  tab.click("Search for a smaller one")
  wait(1s)
  expect status_of(tab) == "A match of 36 squares wins the gold ribbon! None is smaller."
}

// These areas were checked with a separate program.
test "the chests show their proven areas" {
  tab = open_page("/")
  for i, area in [6, 8, 8, 8, 8, 10, 10, 15, 16, 20, 30, 30] {
    tab.click(css(".shelf a", text: "{i + 1}"))
    expect tab.texts(css(".result")) == ["Our match: {area} squares, proven smallest"]
  }
}

test "a second tab's larger match doesn't replace the first tab's best" {
  set_time_limit(2m)
  (first, second) = (open_page("/"), open_page("/"))
  open_first_chest(first)
  keys(second, :left, "down down")
  open_first_chest(second)
  expect status_of(second).starts_with("A match of 12 squares")
  for tab in [first, second] { expect your_best(tab) == ["Your best: 6 squares"] }
}
