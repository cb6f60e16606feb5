// The two linked boards, and the rule that opens the chest.
import json { Json }
import ./cell { Cell, bounds, shifted }
import ./shape { Shape, Tile }
import ./tiling { Tiling, all_fit, board_size }

pub table Side | label: Str {
  left         | "Left"
  right        | "Right"
}

pub table Side.other(self) -> Side {
  :left  => :right
  :right => :left
}

pub data Pair { left: Shape, right: Shape }

pub fn Pair.on(self, side: Side) -> read Shape {
  if side == :left { @left } else { @right }
}

pub fn Pair.swapped(self) -> Pair { Pair { left: @right, right: @left } }

// The same two locks in an order of their own, whichever way round they came.
pub fn Pair.in_order(self) -> Pair {
  claim result == self or result == @swapped()

  if (@left.size, @left.poses) <= (@right.size, @right.poses) { self } else { @swapped() }
}

pub data Boards { left: Tiling, right: Tiling }

// Tiles that nothing has checked yet, such as a search's guess or a saved game.
pub data Layout { left: List<Tile> = [], right: List<Tile> = [] }
Layout is Json

// Leaves out any tile that doesn't fit.
pub fn Boards.new(pair: Pair, layout: Layout = Layout {}) -> Boards {
  claim result.pair() == pair
  claim if all_fit(pair.left, layout.left) and all_fit(pair.right, layout.right) {
    result.layout() == layout
  }

  Boards {
    left: Tiling(pair.left, tiles: layout.left),
    right: Tiling(pair.right, tiles: layout.right),
  }
}

pub fn Boards.on(self, side: Side) -> edit Tiling {
  if side == :left { @left } else { @right }
}

pub fn Boards.pair(self) -> Pair { Pair { left: @left.shape, right: @right.shape } }

pub fn Boards.swapped(self) -> Boards { Boards { left: @right, right: @left } }

pub fn Boards.layout(self) -> Layout { Layout { left: @left.tiles, right: @right.tiles } }

pub fn Boards.tile_count(self) -> Int { @left.tiles.size + @right.tiles.size }

// The cells that the other board covers and this one doesn't. They glow on both.
pub fn Boards.missing(self, side: Side) -> List<Cell> {
  claim every cell: Cell {
    result.has(cell) == (has_tile_on(@on(side.other()), cell) and not has_tile_on(@on(side), cell))
  }

  @on(side.other()).covered.filter(cell => not @on(side).covers(cell))
}

// The chest is open just while this is true.
pub fn Boards.is_match(self) -> Bool {
  spec is_same = every cell: Cell { has_tile_on(@left, cell) == has_tile_on(@right, cell) }
  claim result == (is_same and any cell: Cell { has_tile_on(@left, cell) })
  claim result == @has_one_outline()

  not @left.covered.is_empty() and @missing(:left).is_empty() and @missing(:right).is_empty()
}

// The number of squares in a match.
pub fn Boards.area(self) -> Int { @left.covered.size }

pub spec fn Boards.has_one_outline(self) -> Bool {
  @left.covered.size > 0
    and every cell: Cell { @left.covered.has(cell) == @right.covered.has(cell) }
}

// Whether every match that a player could make with these shapes has at least this area.
pub spec fn Pair.needs_at_least(self, area: Int) -> Bool {
  every boards: Boards {
    if boards.has_one_outline() and boards.pair() == self { boards.area() >= area }
  }
}

pub proof fn sides_have_one_area(boards: Boards) {
  require boards.has_one_outline()
  claim boards.left.covered.size == boards.right.covered.size

  pigeonhole(boards.left.covered, cell => cell, boards.right.covered)
  pigeonhole(boards.right.covered, cell => cell, boards.left.covered)
}

proof fn swapped_match_is_no_smaller(boards: Boards, pair: Pair, area: Int) {
  require pair.needs_at_least(area)
  require boards.has_one_outline() and boards.pair() == pair.swapped()
  claim boards.area() >= area

  sides_have_one_area(boards)
  other = boards.swapped()
  prove other.has_one_outline() and other.pair() == pair
  prove other.area() >= area
}

pub proof fn swapping_keeps_the_least_area(pair: Pair, area: Int) {
  require pair.needs_at_least(area)
  claim every boards: Boards {
    if boards.has_one_outline() and boards.pair() == pair.swapped() { boards.area() >= area }
  } by {
    swapped_match_is_no_smaller(boards, pair, area)
  }
}

pub proof fn match_is_whole_tiles(boards: Boards) {
  require boards.has_one_outline()
  claim boards.area() % boards.left.shape.size == 0
  claim boards.area() % boards.right.shape.size == 0

  sides_have_one_area(boards)
}

spec fn has_tile_on(tiling: Tiling, cell: Cell) -> Bool {
  any tile in tiling.tiles { tile.has(cell) }
}

pub fn Layout.on(self, side: Side) -> edit List<Tile> {
  if side == :left { @left } else { @right }
}

pub fn Layout.map(self, change: fn(Tile) -> Tile) -> Layout {
  Layout { left: @left.map(change), right: @right.map(change) }
}

// Slides all the tiles together to the middle of the boards.
pub fn Layout.centered(self) -> Layout {
  box = bounds(@left.flatten() + @right.flatten())
  corner = Cell { y: (board_size - box.height) / 2, x: (board_size - box.width) / 2 }
  @map(tile => shifted(tile, corner.minus(box.corner)))
}

pub fn Layout.with_first(take self, side: Side, tile: Tile) -> Layout {
  @on(side).insert(0, tile)
  self
}
