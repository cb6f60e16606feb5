// The message inside a chest.
import unicode

// These count Unicode code points, and keep a letter small enough for its card.
pub const max_name = 24
pub const max_message = 200

pub data Letter { from: Text, message: Text }

pub fn Letter.sender(self) -> Str {
  if @from.is_blank() { "a friend" } else { @from }
}

// The sender, at the start of a line.
pub fn Letter.subject(self) -> Str {
  if @from.is_blank() { "A friend" } else { @from }
}

pub type Direction = ltr | rtl

// The browser's dir="auto" won't do, since a piece that's quoted has to run as the whole does.
pub fn Letter.direction(self) -> Direction {
  for code in @message.chars {
    if direction_of(code) is some(direction) { return direction }
  }

  :ltr
}

fn direction_of(code: Char) -> Direction? {
  match code {
    // These are the invisible marks by which a writer chooses.
    '\u{200e}' => Direction.ltr
    '\u{200f}' | '\u{61c}' => Direction.rtl
    _ if not unicode.is_letter(code) => none

    // Unicode keeps these blocks for the scripts that run from the right.
    '\u{590}'..='\u{8ff}' | '\u{fb1d}'..='\u{fdff}' | '\u{fe70}'..='\u{feff}' => Direction.rtl
    '\u{10800}'..='\u{10fff}' | '\u{1e800}'..='\u{1efff}' => Direction.rtl
    else => Direction.ltr
  }
}

// How many characters it has too many.
pub fn Letter.message_excess(self) -> Int { max(@message.char_count() - max_message, 0) }

pub fn Letter.name_excess(self) -> Int { max(@from.char_count() - max_name, 0) }

pub fn Letter.can_be_sent(self) -> Bool {
  // A letter is refused for its length exactly when there's an excess to tell of.
  claim if not @message.is_blank() and not @from.has('\n') {
    result == (@message_excess() == 0 and @name_excess() == 0)
  }

  not @message.is_blank()
    and @message.char_count() <= max_message
    and @from.char_count() <= max_name
    and not @from.has('\n')
}
