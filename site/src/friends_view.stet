// The screen that lists friends' chests.
import ./chest { Chest }
import ./locksmith
import ./pair_view { TwoTiles }
import ./ribbon_view { EarnedRibbon }
import ./saves
import ./wording { squares }

pub view Friends() {
  live chests = saves.from_friends()
  live opened = @chests.filter(chest => saves.best(chest) is not none).map(chest => chest.pair)

  // A search can take seconds, so the rows don't wait for their ribbons.
  task find_ribbons {
    restart on @opened

    for pair in @opened {
      if locksmith.finding(pair) is not :pending { continue }

      // With no worker the search holds up the page, so it's drawn first.
      await sleep(20ms)
      await locksmith.examine(pair)
    }
  }

  // The focus goes to the row that takes its place, and not to that row's own Remove.
  fn remove(chest: Chest, position: Int) {
    saves.remove_row(chest)
    if @chests.is_empty() {
      Window.focus("friends-heading")
    } else {
      Window.focus_match(".friends li > a", min(position, @chests.size - 1))
    }
  }

  <main class="friends">
    <h2 id="friends-heading" tabindex="-1">"From friends"</h2>
    if @chests.is_empty() {
      <p class="empty">
        "No chests yet. When you open a link that a friend has sent you, their chest is kept here."
      </p>
    } else {
      <ul>
        for position, chest in @chests { <Row chest={chest} on.remove={remove(chest, position)}/> }
      </ul>
    }
  </main>
}

view Row(chest: Chest, on.remove) {
  live best = saves.best(chest)

  <li>
    <a href="#{chest.id}">
      <b class="sender">{chest.letter.subject()}</b>
      <span class="locks"><TwoTiles pair={chest.pair}/></span>
      <span class="best">
        if @best is some(boards) {
          <b>{squares(boards.area())}</b> <EarnedRibbon boards={boards}/>
        } else {
          <span class="muted">"Not opened yet"</span>
        }
      </span>
    </a>
    <button aria-label="Remove the chest from {chest.letter.sender()}" on.click={on.remove()}>
      "Remove"
    </button>
  </li>
}
