// Tabs that act so close together that none has heard what the others stored.
import random
import test_tabs { BrowserTab, css, wait }
import ./listing { opening, removal }
import ./pictures { six_squares, sticks_and_corners }
import ./playing {
  go_to, is_warned, open_first_chest, open_page, open_with_save, tallies, your_best,
}
import ./progress { Progress }
import ./samples { left_open, link_from, save_of }

with test_tabs

// Chest 1 has gold, Ada's has one Stick, and Bo's row has been removed.
fn three_chests() -> Text {
  (stick, time) = (sticks_and_corners("aaa", ""), Moment.from_seconds(1_790_000_000))
  save_of([
    ("1", left_open(six_squares())),
    (link_from("Ada"), Progress { latest: stick.layout(), recorded_listing: opening(time) }),
    (link_from("Bo"), Progress { recorded_listing: removal(time) }),
  ])
}

type Deed = open(Text) | remove(Text) | win(Text)

// Each tab acts on a copy of the save. What they wrote then reaches one browser in the given order,
// where the last write to a key stands. This gives a tab that was showing the list there.
fn do_at_once(deeds: [Deed]) -> BrowserTab {
  watcher = open_with_save("friends", three_chests())
  tabs =
    List.filled_by(deeds.size, i => open_with_save("friends", three_chests(), browser: "copy {i}"))
  for i, deed in deeds {
    if deed is :open(name) | :win(name) { tabs[i].visit("/#{link_from(name)}") }
    if deed is :win(_) { open_first_chest(tabs[i]) }
    if deed is :remove(name) { tabs[i].click("Remove the chest from {name}") }
  }

  wait(2s)
  for tab in tabs {
    for key in tab.stored_keys(:local) {
      text = tab.stored(:local, key)
      if text != three_chests() { watcher.store(:local, key, text) }
    }

    tab.close()
  }

  watcher
}

// A new tab has to list them in the same order.
fn senders(watcher: BrowserTab) -> List<Text> {
  later = open_page("/#friends")
  expect later.texts(css(".sender")) == watcher.texts(css(".sender")) and not is_warned(later)
  later.texts(css(".sender"))
}

fn tiles_and_best(tab: BrowserTab, fragment: Str) -> List<Text> {
  go_to(tab, fragment)
  tallies(tab) + your_best(tab)
}

test "links that are opened at once get a row each, and cost an earlier save nothing" {
  set_time_limit(2m)
  tab = do_at_once([:open("Cy"), :open("Di"), :open("Cy")])
  expect senders(tab) is ["Cy", "Di", "Ada"] | ["Di", "Cy", "Ada"]
  expect tab.is_visible("Chest 1, Stick and Corner, gold ribbon")
  expect tiles_and_best(tab, link_from("Ada")) == ["1 tile", "0 tiles"]
}

// Each kind of deed has a turn at being written last.
test "openings, a removal and a match that come at once all stand, in whatever order they land" {
  set_time_limit(5m)
  var deeds: List<Deed> = [:open("Bo"), :remove("Ada"), :win("Cy"), :open("Cy"), :open("Di")]
  last = each(0..3)
  last_deed = deeds.remove(last)
  var rng = random.new(u64(last))
  rng.shuffle(edit deeds)

  tab = do_at_once(deeds + [last_deed])
  expect senders(tab).sorted() == ["Bo", "Cy", "Di"]
  expect tiles_and_best(tab, link_from("Ada")) == ["1 tile", "0 tiles"]
  for id in ["1", link_from("Cy")] {
    expect tiles_and_best(tab, id) == ["2 tiles", "2 tiles", "Your best: 6 squares"]
  }
}
