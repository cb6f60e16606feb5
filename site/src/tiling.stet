// One board, and the tiles that lie on it.
import ./cell { Cell }
import ./shape { Shape, Tile, is_copy }

pub const board_size = 10

pub fn is_on_board(cell: Cell) -> Bool { 0 <= cell.x < board_size and 0 <= cell.y < board_size }

pub type Tiling {
  pub readonly shape: Shape,
  pub readonly tiles: List<Tile>,
  pub readonly covered: List<Cell>,
}
  // Each tile is a copy of the lock's shape, and lies on the board.
  claim every tile in @tiles { is_copy(@shape, tile) }
  claim every cell in @covered { is_on_board(cell) }
  // No two tiles overlap.
  claim every i in 0..@tiles.size {
    every j in 0..i {
      every cell in @tiles[i] { not @tiles[j].has(cell) }
    }
  }
  // The covered cells are just the tiles' cells, once each.
  claim every tile in @tiles {
    every cell in tile { @covered.has(cell) }
  }
  claim every cell in @covered {
    any tile in @tiles { tile.has(cell) }
  }
  claim @covered.all_distinct(cell => cell)
  claim @covered.size == @tiles.size * @shape.size

// Whether all of the tiles can lie on one board together.
pub spec fn all_fit(shape: Shape, tiles: [Tile]) -> Bool {
  (every tile in tiles {
    is_copy(shape, tile) and every cell in tile { is_on_board(cell) }
  })
    and every i in 0..tiles.size {
      every j in 0..i {
        every cell in tiles[i] { not tiles[j].has(cell) }
      }
    }
}

// Lays the tiles in order, and leaves out any that don't fit.
pub fn Tiling.new(shape: Shape, tiles: [Tile] = []) -> Tiling {
  claim result.shape == shape
  claim every tile in result.tiles { tiles.has(tile) }
  claim if all_fit(shape, tiles) { result.tiles == tiles }

  var tiling = Tiling { shape, tiles: [], covered: [] }
  for tile in tiles { tiling.place(tile) }
  tiling
}

pub fn Tiling.covers(self, cell: Cell) -> Bool { @covered.has(cell) }

pub fn Tiling.tile_at(self, cell: Cell) -> Tile? {
  claim if result is some(tile) { @tiles.has(tile) and tile.has(cell) } else { not @covers(cell) }

  @tiles.first_where(tile => tile.has(cell))
}

pub fn Tiling.fits(self, tile: [Cell]) -> Bool {
  tile.all(cell => is_on_board(cell) and not @covers(cell)) and @shape.accepts(tile)
}

pub fn Tiling.place(edit self, tile: Tile) -> ignorable Bool {
  spec has_room = every cell in tile { is_on_board(cell) and not (old @covered).has(cell) }
  claim result == (has_room and is_copy(@shape, tile))
  claim @tiles == if result { old @tiles + [tile] } else { old @tiles }
  claim @shape == old @shape

  if not @fits(tile) { return false }
  @tiles.push(tile)
  @covered.extend(tile)
  true
}

pub fn Tiling.remove(edit self, tile: Tile) {
  claim @tiles == (old @tiles).filter(other => other != tile)
  claim if (old @tiles).has(tile) { @tiles.size == (old @tiles).size - 1 }
  claim @shape == old @shape

  // The tile's squares are freed, and no others.
  claim if (old @tiles).has(tile) {
    every cell: Cell {
      @covered.has(cell) == ((old @covered).has(cell) and not tile.has(cell))
    }
  }

  prove every other in @tiles { other.size > 0 and other.has(other[0]) }
  prove @tiles.all_distinct(other => other)
  proof one_is_left_out(@tiles, tile)
  self = Tiling(@shape, tiles: @tiles.filter(other => other != tile))
}

proof fn one_is_left_out(tiles: [Tile], tile: Tile) {
  require tiles.all_distinct(other => other)
  claim if tiles.has(tile) { tiles.filter(other => other != tile).size == tiles.size - 1 }
}
