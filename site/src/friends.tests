import json
import ./ledger { Ledger }
import ./pictures { six_squares, sticks_and_corners }
import ./salvage { Reading, read_save }
import ./samples { at, link_from }

type Friend = ada | cy | di

fn senders(ledger: Ledger) -> List<Text> { listed_chests(ledger.chests).map(it => it.letter.from) }

type Deed = open | remove | play

fn carry_out(edit ledger: Ledger, deed: Deed, friend: Friend, now: Moment) {
  match deed {
    :open => ledger.open_link(link_from(friend.name), now)
    :remove => ledger.remove_row(link_from(friend.name), now)
    :play => ledger.record(link_from(friend.name), sticks_and_corners("aaa", ""), now)
  }
}

// The list's rules, on a plain list of names: a new arrival goes first, coming back moves nothing,
// and only a removal takes a name off.
fn follow(edit names: List<Text>, deed: Deed, friend: Friend) {
  if deed == :remove { names.retain(name => name != friend.name) }
  if deed == :open and not names.has(friend.name) { names.insert(0, friend.name) }
}

test "the list is as a plain one would be, whatever the clock says" (
  steps: List<(Deed, Friend, u32)>,
) {
  var ledger = Ledger(Map()), names = List<Text>()
  for (deed, friend, seconds) in steps {
    carry_out(edit ledger, deed, friend, at(1s * Int(seconds)))
    follow(edit names, deed, friend)
    expect senders(ledger) == names
  }
}

test "two tabs end up with one list, whichever of their saves fail" (
  steps: List<(Deed, Friend, Bool, Bool)>,
) {
  var tabs = [Ledger(Map()), Ledger(Map())], saved = Map<Text, Progress>(), names = List<Text>()
  var seen = [Map<Text, Progress>(), Map<Text, Progress>()]
  for i, (deed, friend, is_first, has_room) in steps {
    number = if is_first { 0 } else { 1 }
    edit tab = tabs[number]
    tab.catch_up(seen[number], saved)
    carry_out(edit tab, deed, friend, at(1s * (i + 1)))
    follow(edit names, deed, friend)
    if has_room {
      saved = tab.chests
      tab = Ledger(saved)
    }

    seen[number] = saved
  }

  for number, edit tab in tabs {
    tab.catch_up(seen[number], saved)
    saved = tab.chests
  }

  listed = senders(Ledger(saved))
  expect listed.sorted() == names.sorted()

  // Only a link's first and last openings are kept, so a third may give its row a later place.
  openings = steps.filter(step => step.0 == :open).map(step => step.1)
  if Friend.all.all(friend => openings.count(it => it == friend) <= 2) { expect listed == names }
}

test "a chest that two tabs have opened keeps its first place" {
  var full = Ledger(Map()), other = Ledger(Map())
  carry_out(edit full, :open, :cy, at(1s))
  carry_out(edit other, :open, :ada, at(2s))
  carry_out(edit other, :open, :cy, at(3s))
  full.catch_up(Map(), other.chests)
  expect senders(full) == ["ada", "cy"]
}

test "an unsaved arrival or removal takes no tile from another tab, though its clock is behind" {
  var other = Ledger(Map())
  carry_out(edit other, :play, :ada, at(9s))
  seen = copy other.chests
  var full = Ledger(seen)
  carry_out(edit full, each(Deed.open, Deed.remove), :ada, at(10s))
  other.record(link_from("ada"), six_squares(), at(2s))
  full.catch_up(seen, other.chests)
  progress = full.progress(link_from("ada"))
  expect [progress.latest, progress.best] == [six_squares().layout(), six_squares().layout()]
}

test "links in an older save are listed below later arrivals, and stay where they are" {
  ids: List<Text> = ["1", link_from("ada"), "for-you-cut", link_from("cy")]
  var ledger = Ledger(Map.of(ids, id => (id, Progress {})))
  expect senders(ledger) == ["cy", "ada"]
  carry_out(edit ledger, :open, :di, at(0s))
  for deed in [Deed.open, Deed.play] { carry_out(edit ledger, deed, :ada, at(5s)) }
  expect senders(ledger) == ["di", "cy", "ada"]
}

test "an arrival after one from the far future is still first, and can be read back" {
  var ledger = Ledger(Map())
  carry_out(edit ledger, :open, :ada, Moment.from_ms(253_402_300_799_999))
  carry_out(edit ledger, :open, :cy, at(5s))
  expect senders(ledger) == ["cy", "ada"]
  expect read_save(json.encode(ledger.chests)) == Reading { chests: ledger.chests }
}
