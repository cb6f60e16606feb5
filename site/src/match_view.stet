// A match's two tilings, side by side.
import widgets/dialog
import ./boards { Boards, Side }
import ./cell { bounds }
import ./paths { unit }
import ./tile_view { Brick }
import ./tiling { Tiling }
import ./wording { squares }

// The children are its heading, and `label` says the same in plain text.
pub view MatchDialog(boards: Boards, label: Str, children: view(), on.close) {
  <dialog.Dialog aria-label={label} on.close={on.close()}>
    children()
    <MatchPicture boards={boards}/>
    <footer><button on.click={on.close()}>"Close"</button></footer>
  </dialog.Dialog>
}

pub view MatchPicture(boards: Boards) {
  <div
    class="match-picture"
    role="img"
    aria-label="One outline of {squares(boards.area())}, tiled in two ways"
  >
    <TilingPicture tiling={boards.left} side={:left}/>
    "="
    <TilingPicture tiling={boards.right} side={:right}/>
  </div>
}

view TilingPicture(tiling: Tiling, side: Side) {
  box = bounds(tiling.covered)

  <svg
    class="side-{side.name}"
    viewBox="{box.corner.x * unit} {box.corner.y * unit} {box.width * unit} {box.height * unit}"
  >
    for i, tile in tiling.tiles key i { <Brick tile={tile}/> }
  </svg>
}
