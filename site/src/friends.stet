// The list of friends' chests.
import ./chest { Chest }
import ./link { unpack }
import ./progress { Progress }

pub fn listed_chests(chests: Map<Text, Progress>) -> List<Chest> {
  newest_first(chests).filter_map(id => unpack(id))
}

// Chests from before there was a list all tie, and a save has them in the order they were played.
fn newest_first(chests: Map<Text, Progress>) -> List<Text> {
  claim every id: Text { result.has(id) == (arrival(chests, id) is not none) }
  claim result.all_distinct(id => id)
  claim every i in 1..result.size {
    (arrival(chests, result[i - 1]), arrival(chests, result[i])) is (some(above), some(below))
      and above >= below
  }

  listed = chests.keys().filter(id => arrival(chests, id) is not none)
  listed.sorted_by(id => arrival(chests, id) else Moment.epoch()).reversed()
}

fn arrival(chests: Map<Text, Progress>, id: Str) -> Moment? {
  (try chests.get(id)).listing().arrived_at
}
