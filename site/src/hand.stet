// The tile that the player is about to put down.
import ./cell { Cell, origin, shifted }
import ./shape { Tile }
import ./tiling { Tiling }

// The cells are measured from the one that's under the pointer, so a tile turns about that.
pub type Hand { pub readonly cells: Tile }

pub fn Hand.new(tile: [Cell], grip: Cell) -> Hand {
  Hand { cells: tile.map(cell => cell.minus(grip)) }
}

pub fn Hand.by_the_middle(tile: [Cell]) -> Hand {
  middle = tile.min_by(cell => tile.sum(other => cell.distance(other)))
  Hand(tile, middle else panic("a tile has cells"))
}

pub fn Hand.turned(self) -> Hand { Hand { cells: @cells.map(cell => cell.turned()).sorted() } }

pub fn Hand.flipped(self) -> Hand { Hand { cells: @cells.map(cell => cell.flipped()).sorted() } }

// Where the tile would go if it were put down on the target. To find room it may slide a little,
// as long as it still covers the target.
pub fn Hand.landing(self, tiling: Tiling, target: Cell) -> Tile {
  grips = @cells.sorted_by(cell => cell.distance(origin))
  tiles = grips.map(grip => shifted(@cells, target.minus(grip)))
  tiles.first_where(tile => tiling.fits(tile)) else tiles[0]
}
