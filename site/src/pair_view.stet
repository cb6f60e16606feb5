import ./boards { Pair, Side }
import ./tile_view { TileIcon }
import ./toy { name_of }

// A chest's two tiles, drawn and named.
pub view TwoTiles(pair: Pair) {
  <span class="two-tiles">
    for side in Side.all {
      <span class="key side-{side.name}"><TileIcon tile={pair.on(side).first_pose()}/></span>
    }
    "{name_of(pair.left)} and {name_of(pair.right)}"
  </span>
}
