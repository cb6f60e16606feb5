// Hints steer toward the page's match, but never lay more than half of either side of it.
import ./boards { Boards, Layout, Side }
import ./cell { Cell, bounds, shifted, symmetries }
import ./shape { Tile }
import ./tiling { board_size }

// A stray is one of the player's tiles that the page's match doesn't have.
pub type Hint = add(Side, Tile) | stray(Side, Tile) | on_track

pub fn hint_for(boards: Boards, goal: Boards) -> Hint {
  claim if result is :add(side, tile) {
    boards.on(side).fits(tile) and 2 * (boards.on(side).tiles.size + 1) <= goal.on(side).tiles.size
  }

  plan = placements(goal.layout()).min_by(it => strays(boards, it).size)
    else panic("a match fits on the board")
  if strays(boards, plan).last() is some((side, tile)) { return :stray(side, tile) }

  sides = Side.all.filter(side => boards.on(side).tiles.size < plan.on(side).size / 2)
  unplaced =
    tiles_by_side(plan).filter(((side, tile)) => sides.has(side) and boards.on(side).fits(tile))
  (side, tile) =
    unplaced.max_by(((side, tile)) => glow_under(boards, side, tile)) else return :on_track
  :add(side, tile)
}

// Every way to lay the tiles on the boards as a whole. The centered one is first, so it wins a tie.
fn placements(layout: Layout) -> List<Layout> {
  claim every it in result {
    it.left.size == layout.left.size and it.right.size == layout.right.size
  }

  var found: List<Layout> = [layout.centered()]
  for symmetry in symmetries {
    turned = layout.map(tile => symmetry.apply(tile))
    box = bounds(turned.left.flatten())
    for y in 0..=board_size - box.height {
      for x in 0..=board_size - box.width {
        found.push(turned.map(tile => shifted(tile, Cell { y, x }.minus(box.corner))))
      }
    }
  }

  found
}

fn strays(boards: Boards, plan: Layout) -> List<(Side, Tile)> {
  tiles_by_side(boards.layout()).filter(((side, tile)) => not plan.on(side).has(tile))
}

fn tiles_by_side(layout: Layout) -> List<(Side, Tile)> {
  Side.all.flat_map(side => layout.on(side).map(tile => (side, copy tile)))
}

fn glow_under(boards: Boards, side: Side, tile: [Cell]) -> Int {
  boards.missing(side).count(cell => tile.has(cell))
}
