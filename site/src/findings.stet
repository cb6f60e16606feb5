// What the search has found so far for each pair. Searches overlap, and may end in any order.
import ./boards { Boards, Pair }
import ./offer { Offer }
import ./ribbon { ribbon_for }

pub type Finding = pending | found(Offer) | nothing

// A pair is kept in its own order, so both ways round share one finding.
pub type Findings { offers: Map<Pair, Offer>, jammed: Set<Pair> }
  // No pair is offered on the strength of another pair's match.
  claim every pair, offer in @offers { offer.our_match.pair() == pair }
  // An offer is never withdrawn, and never gets larger or loses its proof.
  claim every method {
    every pair, before in old @offers {
      @offers.get(pair) is some(now) and is_no_worse(now, before)
    }
  }
  // Whatever is found later, and by whatever search, every match goes on earning the same ribbon.
  claim every method {
    every pair, before in old @offers {
      @offers.get(pair) is some(now)
        and every boards: Boards { ribbon_for(boards, now) == ribbon_for(boards, before) }
    }
  }

spec fn is_no_worse(now: Offer, before: Offer) -> Bool {
  now.our_match.area() <= before.our_match.area()
    and if before.is_proven_smallest { now.is_proven_smallest }
}

pub fn Findings.new() -> Findings { Findings { offers: Map(), jammed: Set() } }

pub fn Findings.about(self, pair: Pair) -> Finding {
  claim if result is :found(offer) {
    offer.our_match.pair() == pair
      and @offers.get(pair.in_order()) is some(known)
      and offer == known.facing(pair)
  } else {
    not @offers.has(pair.in_order())
  }

  if @offers.get(pair.in_order()) is some(offer) { return :found(offer.facing(pair)) }
  if @jammed.has(pair.in_order()) { :nothing } else { :pending }
}

pub fn Findings.add_offer(edit self, offer: Offer) {
  claim @offers.get(offer.our_match.pair().in_order()) is some(now) and is_no_worse(now, offer)

  pair = offer.our_match.pair().in_order()
  found = offer.facing(pair)
  @offers[pair] = if @offers.get(pair) is some(known) { known.updated_by(found) } else { found }
}

pub fn Findings.add_jammed(edit self, pair: Pair) { @jammed.add(pair.in_order()) }

// This holds after a longer search too, whichever way round that was asked for.
pub proof fn is_known_either_way_round(findings: Findings, pair: Pair) {
  claim match (findings.about(pair), findings.about(pair.swapped())) {
    (:found(one), :found(other)) => one.verdict() == other.verdict()
    (one, other) => one == other
  }
}
