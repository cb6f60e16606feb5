import ./chest { Chest, shelf }
import ./listing { opening }
import ./samples { adas_link, solved }

// Damage can turn the id "12" into either of the other two from the shelf.
fn whole_save() -> Map<Text, Progress> {
  (link, moved_at) = (adas_link(), Moment.from_seconds(1_800_000_000))
  chests = [shelf[0], shelf[11], Chest { ..shelf[0], id: link }, shelf[1]]
  var save = Map.of(chests, chest => (chest.id, Progress { ..solved(chest), moved_at }))
  save[link] = save[link].relisted(opening(Moment.from_seconds(1_700_000_000)))
  save
}

test "what the page has written reads back whole" {
  expect read_save(json.encode(whole_save())) == Reading { chests: whole_save() }
}

test "changing or dropping any one character of an entry costs no other chest anything" {
  set_time_limit(2m)
  save = whole_save()
  text = json.encode(save)
  stray = each("", "\{", "}", `"`, "1")
  for victim, progress in save {
    entry = "\"{victim}\":{json.encode(progress)}"
    start = text.find_bytes(entry) else panic("it was just written")

    // The middle of a long entry is only more tiles.
    for at in 0..entry.size {
      if 70 <= at < entry.size - 70 and at % 17 != 0 { continue }
      reading = read_save("{text[..start + at]}{stray}{text[start + at + 1..]}")
      for id, whole in save {
        if id != victim {
          expect (victim, at, reading.chests.get(id)) == (victim, at, whole)
        }
      }
    }
  }
}

test "an entry that has changed since it was checked has to pass the rules again" {
  var changed = whole_save()
  changed["2"] = solved(shelf[0])
  reading = read_save(json.encode(changed), checked: whole_save())
  expect reading.is_damaged and reading == read_save(json.encode(changed))
}

test "a save that's cut short keeps each entry before the cut" {
  save = whole_save()
  text = json.encode(save)
  for size in 0..text.size by 23 {
    reading = read_save(text[..size])
    expect reading.is_damaged
    for id, whole in save {
      is_before = text[..size].contains("\"{id}\":{json.encode(whole)}")
      expect reading.chests.get(id) == if is_before { some(whole) } else { none }
    }
  }
}

test "what's kept of any text isn't damaged when it's saved again" (pieces: List<Text>) {
  kept = read_save(pieces.join(`"1":{"latest":`)).chests
  expect read_save(json.encode(kept)) == Reading { chests: kept }
}
