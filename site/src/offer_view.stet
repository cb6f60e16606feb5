// The match that the page has found, for a chest or for the workshop.
import ./match_view { MatchDialog }
import ./offer { Offer }
import ./wording { squares, standing }

pub view Result(offer: Offer) {
  <span class="result">
    "Our match: " <b>{squares(offer.our_match.area())}</b> ", {standing(offer)}"
  </span>
}

pub view Peek(offer: Offer) {
  var is_peeking = false

  <button class="link" on.click={@is_peeking = true}>"Peek"</button>
  if @is_peeking {
    <MatchDialog
      boards={offer.our_match}
      label="The match that we found"
      on.close={@is_peeking = false}
    >
      <h2>"The match that we found"</h2>
    </MatchDialog>
  }
}
