// Reads and writes the page's addresses. Each is all after the #, which a browser doesn't send to
// the host.
import ./chest { Chest, shelf }
import ./link { unpack }

pub type Route = play(Chest) | friends | workshop | write_back(Chest) | unknown

const friends_name = "friends"
const workshop_name = "workshop"
const write_back_prefix = "write-back-"

// A trial has its own address, so that even after a reload it isn't taken for a friend's chest.
const trial_prefix = "try-"

pub fn route_for(fragment: Str) -> Route {
  if fragment == workshop_name { return :workshop }
  if fragment == friends_name { return :friends }
  if fragment.strip_prefix(trial_prefix) is some(id) {
    return :play(Chest { ..unpack(id) else return :unknown, origin: :trial })
  }

  if fragment.strip_prefix(write_back_prefix) is some(id) {
    return :write_back(unpack(id) else return :unknown)
  }

  :play(chest_with(fragment) else return :unknown)
}

// Finds a chest of the shelf's or a friend's. With no id, the page starts at the shelf's first.
pub fn chest_with(id: Str) -> Chest? {
  if id.is_empty() { return shelf[0] }
  shelf.first_where(chest => chest.id == id) else try unpack(id)
}

pub const friends_address: Href = "#{friends_name}"
pub const workshop_address: Href = "#{workshop_name}"

pub fn chest_address(id: Str) -> Href { "#{id}" }

pub fn trial_address(id: Str) -> Href { "#{trial_prefix}{id}" }

pub fn write_back_address(id: Str) -> Href { "#{write_back_prefix}{id}" }
