// The screen where a chest is opened.
import icons { Icon }
import ./chest { Chest }
import ./chest_view { ChestDrawing }
import ./commands { Shortcuts }
import ./game { Game }
import ./letter { Letter }
import ./lock_view { Lock }
import ./offer { Offer }
import ./prize_view { Prizes }
import ./reply_view { FriendsResult }
import ./ribbon { ribbon_for }
import ./ribbon_view { Rosette }
import ./route { chest_address, workshop_address, write_back_address }
import ./saves
import ./visits
import ./wording { status }

pub view Play(chest: Chest, offer: Offer) {
  var game = Game(saves.latest(chest))
  live saved = saves.latest(chest)
  live best = saves.best(chest)

  // Only opening its link again brings back a row that's been removed.
  task arrive {
    run while chest.origin == :friend
    restart on visits.repeats

    if not (saves.is_removed(chest) and visits.is_return()) { saves.open_link(chest) }
  }

  task save {
    restart on @game.boards

    saves.record(chest, @game.boards)
  }

  // Another tab's moves are made here too, or the next save would wipe them out. Each is a step
  // for Undo, so the tiles that were here aren't lost either.
  task follow_other_tabs {
    restart on @saved

    if @saved != @game.boards { @game.change_to(@saved) }
  }

  // On a small screen the chest may have been scrolled away when it opens.
  task show_the_chest {
    run while @game.is_open()

    Window.scroll_into_view("stage")
  }

  <main class="play" class.is-reply={chest.carried is not none}>
    <Shortcuts game={edit @game}/>
    if chest.carried is some(carried) {
      <FriendsResult carried={carried} letter={chest.letter} is_unlocked={@best is not none}/>
    }
    <Stage game={@game} offer={offer} letter={chest.letter}/>
    <div class="left"><Lock game={edit @game} side={:left}/></div>
    <div class="right"><Lock game={edit @game} side={:right}/></div>
    <div class="bar">
      <Tools game={edit @game}/>
      <p role="status">{status(@game, offer, @best, chest.carried)}</p>
      <NextSteps game={edit @game} chest={chest} offer={offer} is_unlocked={@best is not none}/>
    </div>
    <div class="prize">
      <Prizes offer={offer} best={@best} on.restore={@game.change_to(value)}/>
    </div>
  </main>
}

// These get pressed again and again, so they're kept apart from the buttons that come and go.
view Tools(edit game: Game) {
  <div class="tools">
    <button disabled={not @game.can_undo()} on.click={@game.undo()}>
      <Icon name={icons.undo_2}/>"Undo"
    </button>
    <button disabled={not @game.can_redo()} on.click={@game.redo()}>
      <Icon name={icons.redo_2}/>"Redo"
    </button>
    <button disabled={@game.boards.tile_count() == 0} on.click={@game.clear()}>
      <Icon name={icons.eraser}/>"Clear"
    </button>
  </div>
}

view NextSteps(edit game: Game, chest: Chest, offer: Offer, is_unlocked: Bool) {
  can_write_back = chest.origin == :friend and is_unlocked

  <div class="tools next-steps">
    if not @game.boards.is_match() {
      <button on.click={@game.take_hint(offer.our_match)}>
        <Icon name={icons.lightbulb}/>"Hint"
      </button>
    } else if chest.next() is some(next) {
      <a class="button primary" href={chest_address(next.id)}>"Next chest"</a>
    } else if not can_write_back {
      <a class="button primary" href={workshop_address}>"Send one"</a>
    }
    if can_write_back {
      <a class="button primary" href={write_back_address(chest.id)}>"Write back"</a>
    }
  </div>
}

// The message is only in the page while the chest is open.
view Stage(game: Game, offer: Offer, letter: Letter) {
  <section class="stage" id="stage" aria-label="The toy chest">
    if game.is_open() {
      <blockquote class="letter" tabindex="0">
        <p dir={letter.direction().name}>{letter.message}</p>
        <footer>"from "<bdi>{letter.sender()}</bdi></footer>
        <div class="more" aria-hidden="true"></div>
      </blockquote>
    } else {
      <div class="tag">
        <h2>"A message from "<bdi>{letter.sender()}</bdi>" is locked inside"</h2>
        <p>
          "Each lock takes only its own tile. Cover "
          <b>"exactly the same squares"</b>
          " on both boards, in any outline you like."
        </p>
      </div>
    }
    <div class="drawing">
      <ChestDrawing pair={game.boards.pair()} is_open={game.is_open()}/>
      if game.is_open() and ribbon_for(game.boards, offer) is some(ribbon) {
        <div class="pin"><Rosette ribbon={ribbon}/></div>
      }
    </div>
  </section>
}
