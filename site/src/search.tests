import ./pictures { pair_of }
import ./polyominoes { can_cut, doubles, drawable_tiles, turns_and_flips }
import ./shape { Shape }

fn outcome(max_area: Int, budget: Int = 10_000, max_gaps: Int = 100) -> Outcome {
  pair = pair_of(:block, :tee)
  var steps = budget
  Search { pair, max_area, max_gaps }.run(edit steps)
}

// The smallest match of blocks and tees has 16 squares.
expect outcome(15) == :impossible
expect outcome(16) is :found(_)

test "a search that skips anything rules nothing out" {
  expect outcome(15, budget: 3) == :unsure
  expect outcome(15, max_gaps: 3) == :unsure
}

// A smallest match is in one piece, so up to 12 squares it's one tile of six, or two that touch.
test "with a tile of six squares, the search agrees with trying every outline of up to twelve" {
  set_time_limit(2m)
  tiles = drawable_tiles()
  for doodle in tiles.filter(it => it.size == 6) {
    outlines = doubles(doodle)
    for other in tiles {
      poses = turns_and_flips(other)
      fills_one = can_cut(doodle, poses)
      fills_two = fills_one or outlines.any(outline => can_cut(outline, poses))
      (six, rest) = (Shape(doodle), Shape(other))
      for pair in [Pair { left: six, right: rest }, Pair { left: rest, right: six }] {
        expect has_match(pair, 6) == fills_one and has_match(pair, 12) == fills_two
      }
    }
  }
}

fn has_match(pair: Pair, max_area: Int) -> Bool? {
  var steps = 10_000
  match Search { pair, max_area }.run(edit steps) {
    :found(layout) => Boards(pair, layout: layout.centered()).is_match()
    :impossible => false
    :unsure => none
  }
}
