// Making a reply in the workshop.
import test_tabs { BrowserTab, css }
import ./letter { Letter }
import ./link { pack, unpack }
import ./pictures { pair_of }
import ./playing {
  copy_link, go_to, next_steps, open_first_chest, open_page, reload, win_with_twelve,
}
import ./samples { adas_link }

with test_tabs

// The heading, the locks, the message and the name.
fn workshop(tab: BrowserTab) -> List<Text> {
  tab.texts(css("main h2, .name")) + [tab.value("Your message"), tab.value("Your name")]
}

fn carried_area(link: Str) -> Int? { unpack(link)?.carried?.boards.area() }

test "a reply outlasts a reload, disturbs no other chest, and carries the latest best" {
  set_time_limit(3m)
  tab = open_page("/#workshop")
  tab.click("Cup for the right lock")
  tab.type("Your message", "For Di")
  go_to(tab, adas_link())
  expect next_steps(tab) == ["Hint"]
  win_with_twelve(tab)
  expect next_steps(tab) == ["Write back"]
  tab.click("Clear")
  expect next_steps(tab) == ["Hint", "Write back"]
  tab.press_in("Write back", "enter")
  expect workshop(tab) == ["Write back to Ada", "Stick", "Corner", "", ""]
  expect tab.has_text(css("hgroup"), "carries your best match")
  expect tab.texts(css("hgroup b")) == ["12 squares"]

  tab.click("Block for the left lock")
  tab.click("Boot for the right lock")
  tab.type("Your message", "Yes please")
  tab.type("Your name", "Bo")
  reload(tab)
  reply: List<Text> = ["Write back to Ada", "Block", "Boot", "Yes please", "Bo"]
  expect workshop(tab) == reply and carried_area(copy_link(tab)) == 12
  tab.click("Lock a message")
  expect workshop(tab) == ["Lock a message for a friend", "Mitten", "Cup", "For Di", ""]
  expect carried_area(copy_link(tab)) is none

  go_to(tab, adas_link())
  open_first_chest(tab)
  tab.click("Write back")
  expect workshop(tab) == reply and carried_area(copy_link(tab)) == 6
}

test "each chest has its own reply, which is its tab's alone, even if storage is full" {
  set_time_limit(2m)
  nameless = pack(pair_of(:stick, :corner), Letter { from: "", message: "Guess who" })
  tab = open_page("/")
  is_full = each(true, false)
  tab.set_storage_full(is_full)
  for i, link in [adas_link(), nameless] {
    go_to(tab, link)
    open_first_chest(tab)
    tab.click("Write back")
    expect tab.value("Your message") == ""
    tab.type("Your message", "Reply {i}")

    // The simulated browser would spend the next Enter on a field that was never left.
    tab.press("tab")
  }

  expect workshop(tab) == ["Write back to a friend", "Stick", "Corner", "Reply 1", ""]
  go_to(tab, "write-back-{adas_link()}")
  expect workshop(tab) == ["Write back to Ada", "Stick", "Corner", "Reply 0", ""]
  if is_full { return }
  expect open_page("/#write-back-{adas_link()}").value("Your message") == ""
}

test "a reply carries a better match from another tab, though it hasn't heard of it" {
  set_time_limit(2m)
  (tab, other) = (open_page("/#{adas_link()}"), open_page("/#{adas_link()}", browser: "phone"))
  win_with_twelve(tab)
  tab.click("Write back")
  tab.type("Your message", "Yes please")
  open_first_chest(other)
  tab.store(:local, "progress", other.stored(:local, "progress"), is_heard: each(true, false))
  expect carried_area(copy_link(tab)) == 6 and tab.texts(css("hgroup b")) == ["6 squares"]
}

test "there's no writing back to the shelf, to a trial, or without a match" {
  set_time_limit(2m)
  tab = open_page("/#write-back-{adas_link()}")
  expect tab.is_visible("There's no match to send back yet") and tab.count(css("textarea")) == 0
  tab.click("Open the chest from Ada")
  expect tab.is_visible("A message from Ada is locked inside")
  for (fragment, tool) in [("1", "Next chest"), ("try-{adas_link()}", "Send one")] {
    go_to(tab, fragment)
    open_first_chest(tab)
    expect next_steps(tab) == [tool]
  }

  go_to(tab, "write-back-1")
  expect tab.is_visible("There's no chest at this link")
}
