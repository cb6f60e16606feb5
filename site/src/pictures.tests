// Helpers that let a test draw its tiles.
import ./boards { Boards, Layout, Pair }
import ./cell { Cell, from_sketch }
import ./shape { Shape, Tile }
import ./toy { Toy }

// Reads a picture such as "aab/.cb", in which a slash ends a row and each letter is one tile.
pub fn tiles_of(picture: Str) -> List<Tile> {
  var tiles = Map<u8, Tile>()
  for y, row in picture.split('/').list() {
    for x in 0..row.size {
      if row[x] != '.' { tiles.get_or_insert(row[x], []).push(Cell { y, x }) }
    }
  }

  tiles.values()
}

pub fn pair_of(left: Toy, right: Toy) -> Pair { Pair { left: left.shape(), right: right.shape() } }

pub fn pair_from(left: Str, right: Str) -> Pair {
  Pair { left: Shape(from_sketch(left)), right: Shape(from_sketch(right)) }
}

pub fn boards_of(pair: Pair, left: Str, right: Str) -> Boards {
  Boards(pair, layout: Layout { left: tiles_of(left), right: tiles_of(right) })
}

// The left lock takes sticks, and the right one corners.
pub fn sticks_and_corners(left: Str, right: Str) -> Boards {
  boards_of(pair_of(:stick, :corner), left, right)
}

pub fn six_squares() -> Boards { sticks_and_corners("aaa/bbb", "aab/abb") }

pub fn twelve_squares() -> Boards { sticks_and_corners("aaaccc/bbbddd", "aabccd/abbcdd") }
