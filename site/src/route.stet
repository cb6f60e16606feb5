// Which screen an address shows. It's all after the #, which a browser doesn't send to the host.
import ./chest { Chest, shelf }
import ./link { unpack }

pub type Route = play(Chest) | workshop | unknown

pub fn route_for(fragment: Str) -> Route {
  if fragment.is_empty() { return :play(shelf[0]) }
  if fragment == "workshop" { return :workshop }
  chest = shelf.first_where(it => it.id == fragment) else unpack(fragment) else return :unknown
  :play(chest)
}
