// The row of chests that come with the page.
import ./boards { Side }
import ./chest { Chest, shelf }
import ./locksmith
import ./ribbon { Ribbon, ribbon_for }
import ./ribbon_view { Rosette }
import ./route { Route, chest_address }
import ./saves
import ./tile_view { TileIcon }
import ./toy { name_of }

// Every chest is made playable before any gets a longer search.
task examine_the_shelf {
  for chest in shelf { await locksmith.examine(chest.pair) }
  for chest in shelf { await locksmith.settle(chest.pair) }
}

// A chest's place stays empty until a match has been found for it.
pub view Shelf(route: Route) {
  <nav class="shelf" aria-label="Pip's chests">
    for chest in shelf {
      if locksmith.finding(chest.pair) is :found(offer) {
        ribbon = if saves.best(chest) is some(best) { ribbon_for(best, offer) } else { none }
        <ShelfChest chest={chest} ribbon={ribbon} is_current={route == :play(chest)}/>
      } else {
        <span class="vacant"></span>
      }
    }
  </nav>
}

view ShelfChest(chest: Chest, ribbon: Ribbon?, is_current: Bool) {
  task show_on_the_shelf {
    run while is_current

    Window.scroll_into_view("chest-{chest.id}")
  }

  <a
    id="chest-{chest.id}"
    href={chest_address(chest.id)}
    aria-label={label(chest, ribbon)}
    aria-current={if is_current { "page" }}
  >
    <b>{chest.id}</b>
    for side in Side.all {
      <span class="key side-{side.name}"><TileIcon tile={chest.pair.on(side).first_pose()}/></span>
    }
    if ribbon is some(won) { <span class="pin"><Rosette ribbon={won}/></span> }
  </a>
}

fn label(chest: Chest, ribbon: Ribbon?) -> Text {
  name = "Chest {chest.id}, {name_of(chest.pair.left)} and {name_of(chest.pair.right)}"
  if ribbon is some(won) { "{name}, {won.name} ribbon" } else { name }
}
