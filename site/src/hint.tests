import test_tabs { css }
import ./boards { Pair }
import ./offer { find_offer }
import ./paths { border_path }
import ./pictures { pair_of, six_squares, sticks_and_corners, tiles_of }
import ./playing { keys, open_page, status_of, tallies }
import ./polyominoes { drawable_tiles }
import ./shape { Shape }
import ./toy { Toy }

fn hint(left: Str, right: Str) -> Hint { hint_for(sticks_and_corners(left, right), six_squares()) }

test "a hint follows the player's tiles, wherever and however they lie" {
  expect hint("a/a/a", "aa/.a") == :on_track
  expect hint("", "aa/.a") is :add(:left, _)
  expect hint("a/a/a", "aa/.a////bb/b") == :stray(:right, tiles_of("/////bb/b")[0])
}

test "hints lay half of each side, and no more" {
  offer = find_offer(pair_of(:stick, :stairs)) else panic("they have a match")
  var boards = Boards(offer.our_match.pair())
  while hint_for(boards, offer.our_match) is :add(side, tile) { expect boards.on(side).place(tile) }
  expect (boards.left.tiles.size, boards.right.tiles.size) == (5, 3)
  expect hint_for(boards, offer.our_match) == :on_track
}

test "hints alone never open a chest, whatever tile was drawn" {
  for drawing in drawable_tiles() {
    offer = find_offer(Pair { left: Shape(drawing), right: Toy.corner.shape() })
      else panic("they have a match")
    var boards = Boards(offer.our_match.pair())
    while hint_for(boards, offer.our_match) is :add(side, tile) {
      expect boards.on(side).place(tile) and not boards.is_match()
    }

    expect Side.all.all(
      side => boards.on(side).tiles.size == offer.our_match.on(side).tiles.size / 2
    )
  }
}

test "Hint adds tiles that Undo takes back, and then leaves the rest" with test_tabs {
  tab = open_page("/")
  for _ in 0..3 { tab.click("Hint") }
  expect tallies(tab) == ["1 tile", "1 tile"]
  expect status_of(tab).starts_with("These tiles can all stay")
  tab.click("Undo")
  expect tab.count(css(".placed")) == 1 and status_of(tab).starts_with("Still to cover")
}

test "Hint marks a stray tile until the boards change" with test_tabs {
  tab = open_page("/")
  keys(tab, :left, "enter up up up up enter")
  tab.click("Hint")
  expect status_of(tab) == "Our match does without the marked tile on the left."
  expect tab.attribute(css(".side-left .hinted"), "d") == border_path(tiles_of("...aaa")[0])
  keys(tab, :left, "enter")
  expect tab.count(css(".hinted")) == 0
}
