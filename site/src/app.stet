import icons { Icon }
import site
import ./chest { Chest }
import ./double_press { DoublePressGuard }
import ./friends_view { Friends }
import ./help_view { Help }
import ./locksmith
import ./play_view { Play }
import ./route { chest_address, friends_address, workshop_address }
import ./saves
import ./shelf_view { Shelf }
import ./visits
import ./warning
import ./workbench
import ./workshop_view { Workshop }

// Nothing can write over a player's progress without going through the rules in ledger.stet.
claim never uses Storage.set except [
  saves.record,
  saves.open_link,
  saves.remove_row,
  saves.dismiss_warning,
  workbench.keep,
]

const config = site.Config { base: "./" }

with locksmith.Effort = locksmith.UsualEffort {}

view Page() {
  live is_playing = visits.route is :play(chest) and locksmith.finding(chest.pair) is :found(_)

  <DoublePressGuard class.is-playing={@is_playing}><Screen/></DoublePressGuard>
}

view Screen() {
  <div class="page">
    <header>
      <h1>
        <span class="side-left">"One Shape,"</span> " " <span class="side-right">"Two Locks"</span>
      </h1>
      <Help/>
      <a class="button" href={friends_address} aria-label="From friends">
        <Icon name={icons.inbox}/><span class="wide-only">"From friends"</span>
      </a>
      <a class="button primary" href={workshop_address} aria-label="Lock a message">
        <Icon name={icons.gift}/><span class="wide-only">"Lock a message"</span>
      </a>
    </header>
    if warning.is_showing {
      <div class="alert warning" role="alert">
        <span>"Some of your saved progress couldn't be read."</span>
        <button on.click={saves.dismiss_warning()}>"Dismiss"</button>
      </div>
    }
    <Shelf route={visits.route}/>
    match visits.route {
      // A trial has the same id as its link, but is another screen.
      :play(chest) => <Examined key="{chest.origin.name} {chest.id}" chest={chest}/>
      :friends => <Friends/>
      :workshop => <Workshop key="own" answered={none}/>
      :write_back(chest) => <WriteBack chest={chest}/>
      :unknown => <Notice title="There's no chest at this link">
        "Part of it may have been cut off. Ask your friend to send it again, or try a chest from the shelf."
      </Notice>
    }
  </div>
}

// Wherever a chest came from, it can't be played until this page has found a match for it.
view Examined(chest: Chest) {
  task examine { await locksmith.examine(chest.pair) }

  // The page keeps its place when only the # changes, and the chest's row may have been far down.
  task start_at_the_top {
    if chest.origin == :friend { Window.scroll("html", 0, 0) }
  }

  match locksmith.finding(chest.pair) {
    :found(offer) => <Play chest={chest} offer={offer}/>
    :pending => <Notice title="Trying the locks…">
      "The page is making sure that this chest can be opened."
    </Notice>
    :nothing => <Notice title="These locks are jammed">
      "The page found no outline that both of their tiles can fill, so it won't ask you to."
    </Notice>
  }
}

// The address may have outlived the match, if that was never saved.
view WriteBack(chest: Chest) {
  task start_at_the_top { Window.scroll("html", 0, 0) }

  if saves.best(chest) is not none {
    <Workshop key={chest.id} answered={copy chest}/>
  } else {
    <Notice title="There's no match to send back yet">
      <a href={chest_address(chest.id)}>"Open the chest from "<bdi>{chest.letter.sender()}</bdi></a>
      ", and then you can write back."
    </Notice>
  }
}

view Notice(title: Str, children: view()) {
  <main class="notice">
    <h2>{title}</h2>
    <p>children()</p>
  </main>
}
