import test_tabs { css }
import ./playing {
  go_to, is_chest_open, next_steps, open_first_chest, open_page, open_with_save, rows, status_of,
  tallies,
}
import ./samples { adas_link, save_of, solved }

with test_tabs

fn route_at(address: Href) -> Route { route_for("{address}".strip_prefix("#") else "") }

test "each address is read as it was meant, and a chest knows where it came from" {
  ada = unpack(adas_link()) else panic("it was just packed")
  expect (shelf[11].origin, ada.origin) == (:shelf, :friend)
  for chest in [shelf[11], ada] { expect route_at(chest_address(chest.id)) == :play(chest) }
  expect route_at(trial_address(ada.id)) == :play(Chest { ..ada, origin: :trial })
  expect route_at(write_back_address(ada.id)) == :write_back(ada)
  expect (route_at(friends_address), route_at(workshop_address)) == (:friends, :workshop)
}

test "a trial shares its tiles with its link, but only the link is listed and can be answered" {
  set_time_limit(2m)
  (tab, list) = (open_page("/#try-{adas_link()}"), open_page("/#friends"))
  open_first_chest(tab)
  expect next_steps(tab) == ["Send one"] and rows(list).is_empty()

  // It's another screen, so the trial's steps can't be undone there.
  go_to(tab, adas_link())
  expect is_chest_open(tab) and tallies(tab) == ["2 tiles", "2 tiles"]
  expect next_steps(tab) == ["Write back"] and tab.is_disabled("Undo")
  expect rows(list) == ["Ada | Stick and Corner | 6 squares Gold ribbon"]
}

test "an address that's nearly right has no chest" {
  set_time_limit(2m)
  tab = open_page("/")
  for fragment in ["try-1", "try-", "Friends", "write-back-try-{adas_link()}"] {
    go_to(tab, fragment)
    expect (fragment, tab.is_visible("There's no chest at this link")) == (fragment, true)
  }
}

test "the shelf's last chest leads to the workshop, and isn't listed" {
  set_time_limit(2m)
  tab = open_with_save("12", save_of([("12", solved(shelf[11]))]))
  expect status_of(tab).starts_with("A match of 30 squares") and next_steps(tab) == ["Send one"]
  tab.click("Send one")
  expect tab.texts(css("main h2")) == ["Lock a message for a friend"]
  tab.click("From friends")
  expect rows(tab).is_empty()
}
