// The match that a reply carries, which is its sender's best on the chest that it answers.
import ./boards { Boards, Layout, Pair }
import ./cell { Cell, bounds, shifted, tidied }
import ./shape { Shape, Tile }

// Anyone can write a link, so it holds only tiles. The area and the ribbon are worked out here.
pub type Carried { pub readonly boards: Boards }
  claim @boards.has_one_outline()

// Whether it's a match for these locks, either way round.
pub fn Carried.is_for(self, pair: Pair) -> Bool {
  @boards.pair() == pair or @boards.pair() == pair.swapped()
}

// A tile that doesn't fit spoils the whole, even if the others match.
fn checked(pair: Pair, layout: Layout) -> Carried? {
  claim if result is some(it) { it.boards.pair() == pair and it.boards.layout() == layout }

  // No real match is turned down.
  claim every real: Boards {
    if real.has_one_outline() and real.pair() == pair and real.layout() == layout {
      result is not none
    }
  }

  boards = Boards(pair, layout: layout)
  if boards.layout() == layout and boards.is_match() { Carried { boards } } else { none }
}

// No text has this byte, and nor does a tile on the boards.
pub const separator: u8 = 0xff

// Links that have been sent rely on this format, and on the order of a shape's poses.
pub fn write_match(pair: Pair, layout: Layout) -> List<u8> {
  concat([write_side(pair.left, layout.left), [separator], write_side(pair.right, layout.right)])
}

// Each tile takes a byte for its pose, and one for the row and column of its top left corner.
fn write_side(shape: Shape, tiles: [Tile]) -> List<u8> {
  var bytes = concat([shape.sketch(), [separator]])
  for tile in tiles {
    pose = shape.poses.find(tidied(tile)) else panic("each tile is its lock's")
    corner = bounds(tile).corner
    bytes.extend([u8(pose), u8(corner.y * 16 + corner.x)])
  }

  bytes
}

pub fn read_match(bytes: [u8]) -> Carried? {
  [left, left_tiles, right, right_tiles] = bytes.split(separator).list() else return none
  pair = Pair { left: try Shape.parse(try left.utf8()), right: try Shape.parse(try right.utf8()) }
  layout = Layout {
    left: try read_tiles(pair.left, left_tiles),
    right: try read_tiles(pair.right, right_tiles),
  }

  checked(pair, layout)
}

fn read_tiles(shape: Shape, bytes: [u8]) -> List<Tile>? {
  var tiles = List<Tile>()
  for tile in bytes.chunks(2) {
    [pose, corner] = tile else return none
    tiles.push(shifted(try shape.poses.get(pose), Cell { y: corner / 16, x: corner % 16 }))
  }

  tiles
}
