// The screen that lists friends' chests.
import ./chest { Chest }
import ./locksmith
import ./pair_view { TwoTiles }
import ./passage { Passage }
import ./ribbon_view { EarnedRibbon }
import ./route { chest_address }
import ./saves
import ./sieve { Searchable, Showing }
import ./wording { squares, tally }

pub view Friends() {
  // Finding saves nothing.
  claim never uses Storage.set except [saves.remove_row]

  var text = ""
  live chests = saves.from_friends()
  live unlocked = @chests.filter(chest => saves.best(chest) is not none)
  live unlocked_pairs = @unlocked.map(chest => chest.pair)
  live typed = Passage(@text)
  live searchables = @chests.map(chest => Searchable(chest, @unlocked.has(chest)))
  live showings = @searchables.map(searchable => searchable.showing(@typed))
  live found = @showings.count(showing => showing != :hidden)

  // A search can take seconds, so the rows don't wait for their ribbons.
  task find_ribbons {
    restart on @unlocked_pairs

    for pair in @unlocked_pairs {
      if locksmith.finding(pair) is not :pending { continue }

      // With no worker the search holds up the page, so it's drawn first.
      await sleep(20ms)
      await locksmith.examine(pair)
    }
  }

  // The field goes with the last row, and its text mustn't hide the next one to arrive.
  task forget_the_text {
    run while @chests.is_empty()

    @text = ""
  }

  // The focus goes to the row that takes its place, and not to that row's own Remove.
  fn remove(chest: Chest, position: Int) {
    rows_above = @showings.first_items(position).count(showing => showing != :hidden)
    saves.remove_row(chest)
    if @chests.is_empty() {
      Window.focus("friends-heading")
    } else if @found == 0 {
      Window.focus("find-a-chest")
    } else {
      Window.focus_match(".friends li:not([hidden]) > a", min(rows_above, @found - 1))
    }
  }

  <main class="friends">
    <h2 id="friends-heading" tabindex="-1">"From friends"</h2>
    if @chests.is_empty() {
      <p class="empty">
        "No chests yet. When you open a link that a friend has sent you, their chest is kept here."
      </p>
    } else {
      <div class="find" role="search">
        <Field text={edit @text}/>
        <p role="status">
          if not @typed.is_blank() { {tally(@found, @chests.size)} }
        </p>
      </div>
      <ul>
        for position, chest in @chests {
          <Row chest={chest} showing={@showings[position]} on.remove={remove(chest, position)}/>
        }
      </ul>
    }
  </main>
}

// The browser is asked not to remember or correct what's typed.
view Field(edit text: Text) {
  // After a visit to another site, Back may bring the page back just as it was left.
  task empty_on_leaving {
    loop {
      await Window.wait_for(["pagehide"])
      @text = ""
    }
  }

  <label>
    "Find a chest"
    <input
      id="find-a-chest"
      type="search"
      autocomplete="off"
      autocapitalize="off"
      spellcheck="false"
      value={edit @text}
      on.keydown.escape={@text = ""}
    />
  </label>
}

view Row(chest: Chest, showing: Showing, on.remove) {
  live best = saves.best(chest)

  <li hidden={showing == :hidden}>
    <a href={chest_address(chest.id)}>
      <b class="sender"><bdi>{chest.letter.subject()}</bdi></b>
      <span class="locks"><TwoTiles pair={chest.pair}/></span>
      <span class="best">
        if @best is some(boards) {
          <b>{squares(boards.area())}</b> <EarnedRibbon boards={boards}/>
        } else {
          <span class="muted">"Not opened yet"</span>
        }
      </span>
      if showing is :quoting(excerpt) {
        <span class="excerpt" dir={chest.letter.direction().name}>
          {excerpt.before}<mark>{excerpt.marked}</mark>{excerpt.after}
        </span>
      }
    </a>
    <button aria-label="Remove the chest from {chest.letter.sender()}" on.click={on.remove()}>
      "Remove"
    </button>
  </li>
}
