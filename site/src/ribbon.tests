import ./boards { Layout }
import ./offer { find_offer }
import ./pictures { pair_from, pair_of, six_squares, sticks_and_corners, tiles_of }

// Repeats the smallest match of sticks and corners, which has six squares.
fn ribbon_for_copies(count: Int) -> Ribbon? {
  offer = try find_offer(pair_of(:stick, :corner))
  left = ["aaa/bbb", "ccc/ddd", "eee/fff"].first_items(count).join("/")
  right = ["aab/abb", "ccd/cdd", "eef/eff"].first_items(count).join("/")
  ribbon_for(sticks_and_corners(left, right), offer)
}

expect ribbon_for_copies(0) is none
expect ribbon_for_copies(1) == :gold
expect ribbon_for_copies(2) == :silver
expect ribbon_for_copies(3) == :bronze

// This borrows an offer of 12 squares from another pair.
test "a match that's smaller than the page's earns the rainbow" {
  offer = find_offer(pair_of(:stick, :rod)) else panic("they have a match")
  expect ribbon_for(six_squares(), offer) == :rainbow
}

test "the smallest match beats a hasty search of the same pair" {
  pair = pair_from("##../.###/...#", "##../.##./..##")
  hasty = find_offer(pair, full_steps: 0) else panic("they have a match")
  usual = find_offer(pair) else panic("they have a match")
  expect (hasty.our_match.area(), hasty.is_proven_smallest, usual.our_match.area())
    == (24, false, 18)
  expect ribbon_for(usual.our_match, hasty) == :rainbow
    and ribbon_for(hasty.our_match, usual) == :silver
}

// A separate program found this match, and no other pair whose usual offer can be beaten.
test "the rainbow can be won against a search with the usual steps" {
  pair = pair_from("###/.#./##.", "####/#.../#...")
  layout = Layout {
    left: tiles_of("...a.a/...aaa/dddabb/.dcccbee/.ddcbbbe/...ccfeee/...fff/...f.f"),
    right: tiles_of("...a.b/...acb/aaaacb/.ccccbbb/.dddeeee/...deffff/...def/...d.f"),
  }

  boards = Boards(pair, layout: layout)
  offer = find_offer(pair) else panic("they have a match")
  expect (boards.area(), offer.our_match.area(), offer.is_proven_smallest) == (36, 48, false)
  expect ribbon_for(boards, offer) == :rainbow
}
