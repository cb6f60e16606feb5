import ./cell { Cell, bounds }
import ./paths { body_path, unit }

// A toy brick, with a stud for each square. It takes its colors from the side that it's drawn in.
pub view Brick(tile: [Cell]) {
  path = body_path(tile)

  <path class="edge" d={path}/>
  <path class="face" d={path}/>
  for i, cell in tile key i {
    <circle class="stud" cx={cell.x * unit + unit / 2} cy={cell.y * unit + unit / 2} r="19"/>
  }
}

// A picture of one tile, in the middle of a square.
pub view TileIcon(tile: [Cell]) {
  box = bounds(tile)
  span = max(3, box.span())
  left = box.corner.x * unit - (span - box.width) * unit / 2
  top = box.corner.y * unit - (span - box.height) * unit / 2

  <svg class="tile-icon" viewBox="{left} {top} {span * unit} {span * unit}" aria-hidden="true">
    <Brick tile={tile}/>
  </svg>
}
