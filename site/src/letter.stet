// The message inside a chest.

pub data Letter { from: Text, message: Text }

pub fn Letter.sender(self) -> Str {
  if @from.is_blank() { "a friend" } else { @from }
}
