// Reads a save one entry at a time, so that damage to one chest's costs the others nothing.
import json
import ./boards { Layout, Side }
import ./progress { Progress }
import ./route { chest_with }

// It's damaged if anything in the text had to be left out.
pub data Reading { chests: Map<Text, Progress> = Map(), is_damaged: Bool = false }

// An entry that's just as it is in `checked` needn't pass the rules again, which is the slow part.
pub fn read_save(text: Str, checked: Map<Text, Progress> = Map()) -> Reading {
  save = json.parse(text) catch _ { return salvaged(text) }
  entries = save.root().as_object() else return salvaged(text)
  var reading = Reading {}
  for entry in entries {
    progress = entry.value.decode<Progress>() catch _ {
      reading.is_damaged = true
      continue
    }

    is_checked = checked.get(entry.name) == progress
    kept = if is_checked { progress } else { within_the_rules(entry.name, progress) }
    if kept != progress or not has_every_part(entry.value) { reading.is_damaged = true }
    reading.chests[entry.name] = kept
  }

  reading
}

// A part whose name is misspelt would otherwise pass for an empty one.
fn has_every_part(entry: json.Node) -> Bool {
  ["latest", "best"].all(part => Side.all.all(side => entry.at(part).at(side.name).has_value()))
}

// Leaves out tiles that don't fit, and a best that isn't a match.
fn within_the_rules(id: Str, progress: Progress) -> Progress {
  chest = chest_with(id) else return progress
  Progress {
    ..progress,
    latest: progress.latest_boards(chest.pair).layout(),
    best: progress.best_match(chest.pair)?.layout() else Layout {},
  }
}

// Each entry that the page writes begins like this, just after its quoted id.
const entry_start = `{"latest":`

// Picks the entries that are still whole out of text that's no longer a JSON object.
fn salvaged(text: Str) -> Reading {
  var reading = Reading { is_damaged: true }
  pieces = text.split_text(entry_start).list()
  for i in 1..pieces.size {
    id = last_quoted(pieces[i - 1]) else continue
    entry = first_object("{entry_start}{pieces[i]}") else continue
    kept = within_the_rules(id, json.try_decode<Progress>(entry) else continue)

    // A damaged id may have become another chest's, where few of its tiles will fit.
    if reading.chests.get(id) is some(other) and tile_count(other) >= tile_count(kept) { continue }
    reading.chests[id] = kept
  }

  reading
}

fn last_quoted(text: Str) -> Str? { text.cut_last('"').0.cut_last('"').1 }

// An entry has no braces inside its strings, so counting them finds its end.
fn first_object(text: Str) -> Text? {
  var depth = 0
  for at, byte in text.bytes {
    if byte == '{' { depth += 1 }
    if byte == '}' { depth -= 1 }
    if depth == 0 { return text.first_bytes(at + 1) }
  }

  none
}

fn tile_count(progress: Progress) -> Int {
  [progress.latest, progress.best].sum(layout => layout.left.size + layout.right.size)
}
