import ./pictures { sticks_and_corners }
import ./samples { at }

fn with_move(saved: Map<Text, Progress>, sticks: Str, time: Duration) -> Ledger {
  var ledger = Ledger(saved)
  ledger.record("1", sticks_and_corners(sticks, ""), at(time))
  ledger
}

fn tile_count(ledger: Ledger) -> Int { ledger.progress("1").latest.left.size }

test "another tab's move replaces an unsaved one, unless it was made earlier" {
  for (their_time, tiles) in [(4ms, 1), (5ms, 2), (6ms, 2)] {
    var ours = with_move(Map(), "aaa", 5ms)
    ours.catch_up(Map(), with_move(Map(), "aaa/bbb", their_time).chests)
    expect tile_count(ours) == tiles
  }
}

test "an unsaved move outlasts the one before it, though the clock was set back" {
  saved = with_move(Map(), "aaa/bbb", 9s).chests
  var ours = with_move(saved, "aaa", 5ms)
  ours.catch_up(saved, saved)
  expect tile_count(ours) == 1
}

test "an unsaved move outlasts a save that has lost its chest" {
  seen = with_move(Map(), "aaa/bbb", 1ms).chests
  var ours = with_move(seen, "aaa", 5ms)
  ours.catch_up(seen, Map())
  expect tile_count(ours) == 1
}
