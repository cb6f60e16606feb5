// How a friend did on the chest that their reply answers.
import ./carried { Carried }
import ./letter { Letter }
import ./locksmith
import ./match_view { MatchDialog }
import ./pair_view { TwoTiles }
import ./ribbon_view { EarnedRibbon }
import ./wording { squares }

// Their outline stays a secret until the reply has been unlocked.
pub view FriendsResult(carried: Carried, letter: Letter, is_unlocked: Bool) {
  var is_looking = false
  live title = "How {letter.sender()} opened your chest"

  task find_ribbon { await locksmith.examine(carried.boards.pair()) }

  <section class="reply" aria-label={@title}>
    <p><bdi>{letter.subject()}</bdi>" opened your chest with {squares(carried.boards.area())}"</p>
    <div class="details">
      <TwoTiles pair={carried.boards.pair()}/>
      <EarnedRibbon boards={carried.boards}/>
    </div>
    <div class="see-how">
      if is_unlocked { <button on.click={@is_looking = true}>"See how"</button> }
    </div>
  </section>
  if is_unlocked and @is_looking {
    <MatchDialog boards={carried.boards} label={@title} on.close={@is_looking = false}>
      <h2>"How "<bdi>{letter.sender()}</bdi>" opened your chest"</h2>
    </MatchDialog>
  }
}
