// Runs the search off the page's thread, and remembers what it found for each pair.
import worker
import ./boards { Pair }
import ./findings { Finding, Findings }
import ./offer { Offer, find_offer, patient_steps, quick_steps }

// With the usual steps, no offer is known to be beatable. So tests of the rainbow give fewer.
pub port Effort {
  first_steps() -> Int
  longer_steps() -> Int
}

pub data UsualEffort {}

pub UsualEffort is Effort {
  fn first_steps(self) -> Int { quick_steps }

  fn longer_steps(self) -> Int { patient_steps }
}

var known = Findings()

pub fn finding(pair: Pair) -> Finding { @known.about(pair) }

pub fn examine(pair: Pair) {
  if finding(pair) is not :pending { return }
  steps = Effort.first_steps()

  // If the browser won't start a worker, the search holds up the page instead.
  offer = await worker.run(() => find_offer(pair, full_steps: steps))
    else find_offer(pair, full_steps: steps)
  if offer is some(found) { @known.add_offer(found) } else { @known.add_jammed(pair) }
}

pub fn improve(offer: Offer) {
  steps = Effort.longer_steps()
  improved = await worker.run(() => offer.improved(full_steps: steps)) else return
  @known.add_offer(improved)
}
