// Square brackets stand for the mark.
fn quoted(text: Str, typed: Str) -> Text? {
  (passage, wanted) = (Passage(text), Passage(typed))
  excerpt = passage.excerpt(wanted)
  expect passage.has(wanted) == (excerpt is not none)
  excerpt.map(it => "{it.before}[{it.marked}]{it.after}")
}

test "the first place is marked, whatever its capitals and spaces" {
  expect quoted("Chess?\nOr tea, or more tea?", " TEA ") == "Chess? Or [tea], or more tea?"
  expect quoted("\n Tea \r\n\t at\u{a0}four? \n", "tea   at four") == "[Tea at four]?"
  expect quoted("ΟΔΟΣ", "οδος") == "[ΟΔΟΣ]"
  expect quoted("İİ ẞ and Ⱥ, then tea", "TEA") == "İİ ẞ and Ⱥ, then [tea]"
}

test "all else is literal, and a blank text is found nowhere" {
  expect quoted("Tea at four?", each("t.a", "t*", "teaat", "four?!", "at tea", "", " \n")) is none
  expect quoted("Straße", "STRASSE") is none and quoted("", "a") is none
  expect quoted(`a\b [c] $&`, `\b [c] $&`) == `a[\b [c] $&]`
}

test "accents matter, however they're typed, and are quoted as they were written" {
  cafe = each("café", "cafe\u{301}")
  expect quoted("A {cafe}!", each("CAFÉ", "CAFE\u{301}")) == "A [{cafe}]!"
  expect quoted(cafe, each("cafe", "cafè")) is none and quoted("cafe", cafe) is none

  // No one code has both of these accents.
  expect quoted("ẹ\u{301} ẹ", "ẹ") == "ẹ\u{301} [ẹ]"
}

test "twenty characters are quoted on each side, and an ellipsis only if there are more" {
  character = each("a", "é", "e\u{301}", "😀", "🇳🇿", "👩\u{200d}👩\u{200d}👧")
  (twenty, more) = (character.repeat(20), character.repeat(21))
  expect quoted("  {twenty}x{twenty}\n", "x") == "{twenty}[x]{twenty}"
  expect quoted("{more}x{twenty}", "x") == "…{twenty}[x]{twenty}"
  expect quoted("{twenty}x{more}", "x") == "{twenty}[x]{twenty}…"
}

test "part of a character finds it, and all of it is marked" {
  expect quoted("Yes 👍🏽!", "👍") == "Yes [👍🏽]!"
  expect quoted("नमस्ते", "नमस") == "[नमस्ते]"
}

table Glyph | written: Str | compared: Str {
  a         | "a"          | "a"
  capital_a | "A"          | "a"
  e         | "e"          | "e"
  accented  | "É"          | "é"
  in_parts  | "e\u{301}"   | "é"
  flag      | "🇳🇿"         | "flag"
  space     | " "          | " "
  new_line  | "\n"         | " "
}

fn tidied(glyphs: [Glyph]) -> List<Glyph> {
  var kept = List<Glyph>()
  for glyph in glyphs {
    if glyph.compared != " " {
      kept.push(glyph)
    } else if kept.last() is some(last) and last != :space {
      kept.push(:space)
    }
  }

  if kept.last() == :space { _ = kept.pop() }
  kept
}

fn spelled(glyphs: [Glyph]) -> Text { glyphs.map(glyph => "{glyph.written}").join("") }

// A plain search, a glyph at a time. It marks the first place, and quotes twenty on each side.
fn plainly_quoted(text: [Glyph], typed: [Glyph]) -> Text? {
  if typed.is_empty() { return none }
  for start in 0..=text.size - typed.size {
    (before, place, after) =
      (text[..start], text[start..][..typed.size], text[start + typed.size..])
    if place.map(it => it.compared) != typed.map(it => it.compared) { continue }
    opening = if before.size > 20 { "…{spelled(before.last_items(20))}" } else { spelled(before) }
    closing = if after.size > 20 { "{spelled(after.first_items(20))}…" } else { spelled(after) }
    return "{opening}[{spelled(place)}]{closing}"
  }

  none
}

test "an excerpt is as a plain search would give it" (
  before: List<Glyph>,
  after: List<Glyph>,
  typed: List<Glyph>,
  is_planted: Bool,
) {
  wanted = typed.first_items(5).list()
  text = before.repeat(3) + (if is_planted { wanted } else { [] }) + after.repeat(3)
  expect quoted(spelled(text), spelled(wanted)) == plainly_quoted(tidied(text), tidied(wanted))
}

test "any text has itself, and is quoted whole" (text: Text) {
  whole = unicode.words(text).map(word => "{word}").join(" ")
  expect quoted(text, text) == if whole.is_empty() { none } else { some("[{whole}]") }
}
