// The keys and forms of what's stored. Players have saves like these, so they mustn't change.
import json
import test_tabs { BrowserTab, wait }
import time
import ./playing { blank_tab_with, go_to, is_warned, keys, open_page, rows }
import ./samples { adas_link, link_from }

with test_tabs

fn key_of(name: Str) -> Text { "progress.listing.{link_from(name)}" }

fn text_under(tab: BrowserTab, name: Str) -> Text { tab.stored(:local, name) else "nothing" }

fn arrived(when: Str) -> Text { json.fill(`{"arrived_at":?,"opened_at":?}`, when, when) }

fn removed(when: Str) -> Text { json.fill(`{"removed_at":?}`, when) }

// The tests' clock counts microseconds, so a time here may have more digits than a player's.
fn time_in(listing: Str, part: Str) -> Text {
  written = json.parse(listing).at(part).text()
  expect time.parse(written) is not none and written.ends_with("Z")
  written
}

test "an arrival and a removal write only the chest's own key, and a move saves a copy" {
  set_time_limit(2m)
  tab = open_page("/#{adas_link()}")
  arrival = text_under(tab, key_of("Ada"))
  arrived_at = time_in(arrival, "arrived_at")
  expect arrival == arrived(arrived_at) and tab.stored(:local, "progress") is none

  keys(tab, :left, "enter")
  save = text_under(tab, "progress")
  entry = json.parse(save).at(adas_link()).json()
  stick = `[{"y":4,"x":3},{"y":4,"x":4},{"y":4,"x":5}]`
  expect entry
    == `{"latest":{"left":[`
      + stick
      + `],"right":[]},"best":{"left":[],"right":[]},`
      + "\"moved_at\":\"{time_in(entry, "moved_at")}\",\"listing\":{arrival}}"

  go_to(tab, "friends")
  tab.click("Remove the chest from Ada")
  wait(1s)
  removal = text_under(tab, key_of("Ada"))
  removed_at = time_in(removal, "removed_at")
  expect removal == removed(removed_at) and removed_at > arrived_at
  expect text_under(tab, "progress") == save
}

fn entry_with(name: Str, listing: Str) -> Text {
  no_tiles = `{"left":[],"right":[]}`
  "\"{link_from(name)}\":\{\"latest\":{no_tiles},\"best\":{no_tiles},\"listing\":{listing}}"
}

test "where a listing's own key and its copy disagree, the later stands" {
  set_time_limit(2m)
  (hour, listed) = each(("11", "Bo"), ("09", "Ada"))
  (ten, own_time) = ("2027-01-01T10:00:00.000Z", "2027-01-01T{hour}:00:00.000Z")
  tab = blank_tab_with("\{{entry_with("Ada", arrived(ten))},{entry_with("Bo", removed(ten))}}")
  tab.store(:local, key_of("Ada"), removed(own_time))
  tab.store(:local, key_of("Bo"), arrived(own_time))
  go_to(tab, "friends")
  expect rows(tab) == ["{listed} | Stick and Corner | Not opened yet"] and not is_warned(tab)
}
