// Finds what someone has typed in a name or a letter, and quotes the place.
import unicode

// How many characters are quoted on each side of the mark.
const context = 20

// A text that's ready to be compared, so that the slow part isn't done again at every key.
pub type Passage {
  // These are characters as a reader counts them, so an accent or a flag is never cut in two.
  pub readonly characters: List<Text>,
  // What's compared. A character may have several codes, so `owners` has the position of each
  // one's.
  codes: List<Char>,
  owners: List<Int>,
}

// Each side has its own "…", if more is left out there.
pub data Excerpt { before: Text, marked: Text, after: Text }

pub fn Passage.new(text: Str) -> Passage {
  claim result.characters == characters_of(text)

  characters = characters_of(text)
  var codes = List<Char>(), owners = List<Int>()
  for position, character in characters {
    for code in comparable(character).chars {
      codes.push(code)
      owners.push(position)
    }
  }

  Passage { characters, codes, owners }
}

// There's no space at either end, and each run of spaces or line breaks is one space.
pub fn characters_of(text: Str) -> List<Text> {
  spaced = unicode.words(text).map(word => "{word}").join(" ")
  unicode.graphemes(spaced).list().map(character => "{character}")
}

// This is the same for a capital, and however an accent was typed.
fn comparable(character: Str) -> Text { unicode.nfc(unicode.fold_simple(unicode.nfd(character))) }

pub fn Passage.is_blank(self) -> Bool { @codes.is_empty() }

pub fn Passage.has(self, typed: Passage) -> Bool { first_place(@codes, typed.codes) is not none }

pub fn Passage.excerpt(self, typed: Passage) -> Excerpt? {
  claim (result is not none) == @has(typed)
  claim if result is some(excerpt) { excerpt.is_taken_from(@characters) }

  at = try first_place(@codes, typed.codes)
  (start, end) = (@owners[at], @owners[at + typed.codes.size - 1] + 1)
  (from, to) = (max(start - context, 0), min(end + context, @characters.size))
  Excerpt {
    before: ellipsis(from > 0) + @characters[from..start].join(""),
    marked: @characters[start..end].join(""),
    after: @characters[end..to].join("") + ellipsis(to < @characters.size),
  }
}

// It's one unbroken piece of the text, with nothing added but "…" just where more is left out.
pub spec fn Excerpt.is_taken_from(self, characters: [Text]) -> Bool {
  any start in 0..=characters.size {
    any end in start..=characters.size { @is_cut_at(characters, start, end) }
  }
}

spec fn Excerpt.is_cut_at(self, characters: [Text], start: Int, end: Int) -> Bool {
  0 <= start <= end <= characters.size
    and @marked == characters[start..end].join("")
    and (if start > 20 {
      @before == "…" + characters[start - 20..start].join("")
    } else {
      @before == characters[0..start].join("")
    })
    and (if end + 20 < characters.size {
      @after == characters[end..end + 20].join("") + "…"
    } else {
      @after == characters[end..characters.size].join("")
    })
}

fn ellipsis(is_cut: Bool) -> Str {
  if is_cut { "…" } else { "" }
}

fn first_place(codes: [Char], wanted: [Char]) -> Int? {
  if wanted.is_empty() { return none }
  for at in 0..codes.size {
    rest = codes[at..].strip_prefix(wanted) else continue

    // Some letters have no single code with their accent, which then follows them.
    if rest.first() is not some('\u{300}'..='\u{36f}') { return at }
  }

  none
}
