// Which screen an address shows. It's all after the #, which a browser doesn't send to the host.
import ./chest { Chest, shelf }
import ./link { unpack }

// A trial is of a chest from the workshop. It has its own address, so that even after a reload it
// isn't taken for a friend's.
pub type Route = play(Chest) | trial(Chest) | friends | workshop | write_back(Chest) | unknown

pub fn route_for(fragment: Str) -> Route {
  if fragment.is_empty() { return :play(shelf[0]) }
  if fragment == "workshop" { return :workshop }
  if fragment == "friends" { return :friends }
  if fragment.strip_prefix("try-") is some(id) { return :trial(unpack(id) else return :unknown) }
  if fragment.strip_prefix("write-back-") is some(id) {
    return :write_back(unpack(id) else return :unknown)
  }

  chest = shelf.first_where(it => it.id == fragment) else unpack(fragment) else return :unknown
  :play(chest)
}
