// Runs the search off the page's thread, and remembers what it found for each pair.
import worker
import ./boards { Pair }
import ./findings { Finding, Findings }
import ./offer { Offer, find_offer }

var known = Findings()

pub fn finding(pair: Pair) -> Finding { @known.about(pair) }

pub fn examine(pair: Pair) {
  if finding(pair) is not :pending { return }

  // If the browser won't start a worker, the search holds up the page instead.
  offer = await worker.run(() => find_offer(pair)) else find_offer(pair)
  if offer is some(found) { @known.add_offer(found) } else { @known.add_jammed(pair) }
}

pub fn improve(offer: Offer) {
  improved = await worker.run(() => offer.improved()) else return
  @known.add_offer(improved)
}
