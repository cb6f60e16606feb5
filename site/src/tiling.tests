import ./cell { shifted }
import ./pictures { tiles_of }
import ./toy { Toy }

test "a tile is refused if it overlaps, hangs over an edge or is the wrong shape" {
  var tiling = Tiling(Toy.stick.shape(), tiles: tiles_of("aaa"))
  expect not tiling.place(tiles_of("..a/..a/..a")[0])
  expect not tiling.place(tiles_of("........aaa")[0])
  expect not tiling.place(tiles_of("/aa/a")[0])
  expect tiling.place(tiles_of(".......aaa")[0])
  expect tiling.tiles == tiles_of("aaa....bbb")
}

type Nearby = Int where -1 <= it <= 9
type Step = place(x: Nearby, y: Nearby, pose: u8) | remove(which: u8)

test "placing and removing agree with a plain list of tiles" (toy: Toy, steps: List<Step>) {
  var tiling = Tiling(toy.shape()), model = List<Tile>()
  poses = toy.shape().poses
  for step in steps {
    match step {
      :place(x, y, pose) => {
        tile = shifted(poses[Int(pose) % poses.size], Cell { y, x })
        is_inside = tile.all(cell => cell.x is 0..=9 and cell.y is 0..=9)
        if is_inside and not model.flatten().any(cell => tile.has(cell)) { model.push(tile) }
        tiling.place(tile)
      }
      :remove(which) => if model.size > 0 { tiling.remove(model.remove(Int(which) % model.size)) }
    }

    expect tiling.tiles == model and tiling.covered == model.flatten()
  }
}
