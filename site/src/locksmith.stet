// Runs the search off the page's thread, and remembers what it found for each pair.
import worker
import ./boards { Pair }
import ./offer { Offer, find_offer }

pub type Finding = pending | found(Offer) | nothing

var findings = Map<Pair, Finding>()

pub fn finding(pair: Pair) -> Finding { @findings.get(pair) else :pending }

pub fn examine(pair: Pair) {
  if @findings.has(pair) { return }

  // If the browser won't start a worker, the search holds up the page instead.
  offer = await worker.run(() => find_offer(pair)) else find_offer(pair)
  _ = @findings.get_or_insert(pair, if offer is some(found) { :found(found) } else { :nothing })
}

pub fn improve(offer: Offer) {
  improved = await worker.run(() => offer.improved()) else return
  @findings[improved.best.pair()] = :found(improved)
}
