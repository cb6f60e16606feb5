import ./carried { read_match, write_match }
import ./offer { find_offer }
import ./pictures { pair_from, twelve_squares }

fn carry(boards: Boards) -> Carried? { read_match(write_match(boards.pair(), boards.layout())) }

test "a friend's match counts only for the same locks, and never against beating the page" {
  pair = pair_from("##../.###/...#", "##../.##./..##")
  weak = find_offer(pair, full_steps: 0) else panic("it finds 24 squares")
  smallest = (find_offer(pair) else panic("it finds 18 squares")).our_match
  for theirs in [smallest, smallest.swapped()] {
    expect outlook_for(weak.our_match, weak, none, carry(theirs)) == "There's a smaller one."
    expect outlook_for(smallest, weak, none, carry(theirs)) == "You beat our best."
  }

  for theirs in [weak.our_match, twelve_squares()] {
    expect outlook_for(weak.our_match, weak, none, carry(theirs)) == "We know of none smaller."
  }
}
