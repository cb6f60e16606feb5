// The ribbons on offer, the page's own result, and the player's best.
import ./boards { Boards }
import ./locksmith
import ./offer { Offer }
import ./offer_view { Peek, Result }
import ./ribbon { Ribbon, is_listed, ribbon_for, silver_limit }
import ./ribbon_view { Rosette }
import ./wording { squares }

pub view Prizes(offer: Offer, best: Boards?, on.restore: Boards) {
  live earned = if best is some(boards) { ribbon_for(boards, offer) } else { none }

  <section class="prizes" aria-label="Ribbons">
    <ul>
      for ribbon in Ribbon.all.reversed() if is_listed(ribbon, offer) {
        <li class.earned={@earned == ribbon}>
          <Rosette ribbon={ribbon}/>
          <span><b>{ribbon.label}</b>" {requirement(ribbon, offer)}"</span>
        </li>
      }
    </ul>
    <div class="line">
      <Result offer={offer}/>
      // The page's outline stays a secret until the player has found one.
      if best is not none {
        <Peek offer={offer}/>
      }
    </div>
    if not offer.is_proven_smallest { <LongerSearch offer={offer}/> }
    if best is some(boards) {
      <div class="line">
        <span class="your-best">"Your best: " <b>{squares(boards.area())}</b></span>
        <button class="link" on.click={on.restore(boards)}>"Put it back"</button>
      </div>
    }
  </section>
}

fn requirement(ribbon: Ribbon, offer: Offer) -> Text {
  match ribbon {
    :rainbow => "under {offer.first_area}"
    :gold => squares(offer.first_area)
    :silver => "up to {silver_limit(offer)}"
    :bronze => "any size"
  }
}

type Attempt = untried | not_started | finished

view LongerSearch(offer: Offer) {
  var attempt = Attempt.untried

  action search() {
    skip if running

    await locksmith.improve(offer) catch locksmith.NoWorker(_) {
      @attempt = :not_started
      return
    }

    @attempt = :finished
  }

  <div class="line">
    if search.running {
      <span class="spinner"></span> "Looking for a smaller one…"
    } else if @attempt == :finished {
      "A longer search couldn't settle it."
    } else {
      if @attempt == :not_started { <span role="alert">"The search couldn't start."</span> }
      <button class="link" on.click={search()}>"Search for a smaller one"</button>
    }
  </div>
}
