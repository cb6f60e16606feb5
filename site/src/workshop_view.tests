import json
import test_tabs { BrowserTab, css, wait }
import ./cell { from_sketch }
import ./letter { Letter }
import ./link { pack }
import ./pictures { pair_from }
import ./playing { drawn, is_chest_open, keys, open_first_chest, open_page, reload, status_of }

with test_tabs

fn workshop_with(left: Str, right: Str) -> BrowserTab {
  tab = open_page("/")
  tab.click("Lock a message")
  tab.click("{left} for the left lock")
  tab.click("{right} for the right lock")
  tab.type("Your message", "Meet me at the swings")
  wait(1s)
  tab
}

fn toggle_left(tab: BrowserTab, row: Int, column: Int) -> Text {
  tab.click(css(".side-left [aria-label='Row {row}, column {column}']"))
  tab.texts(css(".side-left .name")).join("")
}

test "a message goes from the workshop to a friend's browser" {
  tab = workshop_with("Stick", "Corner")
  tab.type("Your name", " Sam ")
  tab.click("Copy the link")
  link = tab.value("The link")
  expect tab.copied() == link and link.starts_with("http")

  friend = open_page("/#{link.cut('#').1 else ""}", browser: "phone")
  expect friend.texts(css(".tray h2")) == ["Stick", "Corner"]
  open_first_chest(friend)
  expect friend.texts(css(".letter p, .letter footer")) == ["Meet me at the swings", "from Sam"]
}

test "a friend opens a chest whose tile was drawn with six squares" {
  tab = workshop_with("Stick", "Stick")
  for column in [3, 4, 5] { _ = toggle_left(tab, 4, column) }
  wait(1s)
  expect tab.texts(css(".result")) == ["Our match: 6 squares, proven smallest"]

  friend = open_page("/#{tab.value("The link").cut('#').1 else ""}", browser: "phone")
  expect friend.texts(css(".tray h2")) == ["Doodle", "Stick"]
  keys(friend, :left, "f enter")
  expect drawn(friend, ".side-left .placed .stud") == from_sketch("////...###/..###")
  keys(friend, :right, "enter")
  expect not is_chest_open(friend)
  keys(friend, :right, "down left enter")
  expect friend.texts(css(".letter p")) == ["Meet me at the swings"]
  expect status_of(friend) == "A match of 6 squares wins the gold ribbon! None is smaller."
}

test "there's no link while the search runs, or if it finds nothing" {
  tab = workshop_with("Block", "Tee")
  expect tab.is_enabled("Copy the link")
  expect tab.texts(css(".result")) == ["Our match: 16 squares, proven smallest"]
  tab.click("Star for the right lock")
  expect tab.is_disabled("Copy the link") and tab.has_text(css(".verdict"), "Looking for")
  wait(1s)
  expect tab.is_disabled("Copy the link") and tab.has_text(css(".verdict"), "We found no outline")
}

test "a search that's overtaken doesn't answer for the new pair" {
  tab = workshop_with("Block", "Tee")
  tab.click("Rod for the right lock")
  tab.click("Star for the right lock")
  wait(1s)
  expect tab.has_text(css(".verdict"), "We found no outline")
}

test "there's no link for two locks of one shape" {
  tab = workshop_with("Cup", "Cup")
  expect tab.is_disabled("Copy the link") and tab.is_visible("Choose two different tiles.")
}

test "a changed message has to be copied again, and a blank one can't be" {
  tab = workshop_with("Block", "Tee")
  tab.click("Copy the link")
  expect tab.has_text(css(".sharing"), "Copied")
  tab.type("Your message", "No, the slide")
  expect not tab.has_text(css(".sharing"), "Copied")
  tab.type("Your message", "  ")
  expect tab.is_disabled("Copy the link")
}

test "a drawn tile is named, or else its flaw is" {
  tab = workshop_with("Domino", "Corner")
  expect toggle_left(tab, 3, 3) == "Use at least 2 squares"
  expect toggle_left(tab, 3, 4) == "Join the squares edge to edge"
    and tab.is_disabled("Copy the link")
  expect toggle_left(tab, 3, 3) == "Stick"
  expect toggle_left(tab, 2, 2) == "Boot"
  expect toggle_left(tab, 2, 4) == "Cup"
  expect toggle_left(tab, 2, 3) == "Doodle"
  expect toggle_left(tab, 1, 3) == "Use at most 6 squares"
}

test "the draft is still there after trying the chest" {
  tab = workshop_with("Block", "Tee")
  tab.click("Try it first")
  expect tab.is_visible("A message from a friend is locked inside")
  tab.back()
  expect tab.value("Your message") == "Meet me at the swings"
  expect tab.texts(css(".name")) == ["Block", "Tee"]
}

test "the message is still there after a reload" {
  tab = workshop_with("Block", "Tee")
  tab.reload()
  expect tab.value("Your message") == "Meet me at the swings"
}

// Everything that the workshop shows, with what's in its fields and which squares are pressed.
fn all_of_the_workshop(tab: BrowserTab) -> List<Text> {
  var seen = tab.texts(css(".workshop"))
  for field in ["Your message", "Your name", "The link"] {
    if tab.is_visible(field) { seen.push(tab.value(field)) }
  }

  for side in ["left", "right"] {
    for square in 1..=25 {
      button = css(".side-{side} .pad button:nth-child({square})")
      seen.push(tab.attribute(button, "aria-pressed") else "")
    }
  }

  seen
}

test "all that's been made in the workshop is still there, however the tab comes back to it" {
  set_time_limit(2m)
  tab = workshop_with("Stick", "Corner")
  tab.type("Your name", " Zoë ")
  tab.type("Your message", "Two lines,\n\"quoted\" 🎁 ")

  // One of these leaves a Boot, and the other a drawing that isn't a tile yet.
  _ = toggle_left(tab, each(2, 1), 2)
  wait(1s)
  made = all_of_the_workshop(tab)
  for (goes_elsewhere, reloads) in [(true, false), (false, true), (true, true)] {
    if goes_elsewhere { tab.visit("/#2") }
    if reloads { tab.reload() }
    if goes_elsewhere { tab.back() }
    wait(1s)
    expect all_of_the_workshop(tab) == made
  }
}

test "another tab's workshop starts afresh, and doesn't disturb this one" {
  set_time_limit(2m)
  tab = workshop_with("Block", "Tee")
  other = open_page("/#workshop")
  expect other.value("Your message") == ""
  other.type("Your message", "Something else")
  tab.reload()
  expect tab.value("Your message") == "Meet me at the swings"
}

test "a kept drawing that lies off the pad is left out" {
  set_time_limit(2m)
  tab = open_page("/#workshop")
  far = json.encode([Int.min_value(), Int.max_value()].map(x => Cell { y: 0, x }))
  tab.store(:session, "workpiece", "\{\"left\": {far}, \"right\": []}")
  tab.reload()
  expect tab.texts(css(".name")) == ["Mitten", "Swan"]
}

test "the workshop and a link give one result, whichever lock is which" {
  set_time_limit(10m)
  (one, other, result) = each(
    ("####/##..", ".##/##./.#.", "30 squares, proven smallest"),
    ("####/#...", "##./.#./.#./.##", "30 squares, proven smallest"),
    ("#../#../###", "###./.###", "60 squares, best known"),
  )

  (left, right) = each((one, other), (other, one))
  tab = open_page("/#workshop")
  drawings = workbench.Workpiece { left: from_sketch(left), right: from_sketch(right) }
  tab.store(:session, "workpiece", json.encode(drawings))
  reload(tab)
  expect tab.texts(css(".result")) == ["Our match: {result}"]
  tab.visit("/#{pack(pair_from(left, right), Letter { from: "", message: "Hi" })}")
  expect tab.texts(css(".result")) == ["Our match: {result}"] and tab.count(css(".board")) == 2
}

test "Peek shows the page's match, and gets the focus back however that's closed" {
  set_time_limit(2m)
  tab = open_page("/#workshop")
  expect tab.texts(css(".name")) == ["Mitten", "Swan"]
  tab.click("Peek")
  expect tab.name_of(css("dialog")) == "The match that we found"
  expect tab.texts(css("dialog h2")) == ["The match that we found"]
  expect tab.name_of(css("dialog [role=img]")) == "One outline of 10 squares, tiled in two ways"
  for side in ["left", "right"] { expect tab.count(css("dialog .side-{side} .face")) == 2 }
  if each(true, false) { tab.press("escape") } else { tab.click("Close") }
  expect tab.count(css("dialog")) == 0 and tab.is_focused("Peek")
}
