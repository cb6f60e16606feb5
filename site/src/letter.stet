// The message inside a chest.

// These count characters, and keep a letter small enough for its card.
pub const max_name = 24
pub const max_message = 200

pub data Letter { from: Text, message: Text }

pub fn Letter.sender(self) -> Str {
  if @from.is_blank() { "a friend" } else { @from }
}

// The sender, at the start of a line.
pub fn Letter.subject(self) -> Str {
  if @from.is_blank() { "A friend" } else { @from }
}

pub fn Letter.can_be_sent(self) -> Bool {
  not @message.is_blank()
    and @message.char_count() <= max_message
    and @from.char_count() <= max_name
    and not @from.has('\n')
}
