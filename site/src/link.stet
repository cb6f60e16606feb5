// A friend's chest travels whole in its link. It's scrambled so that a glance won't spoil the
// message, but that isn't encryption: the link has all that's needed to read it.
import codec
import crc
import ./boards { Boards, Pair }
import ./carried { read_match, separator, write_match }
import ./chest { Chest }
import ./letter { Letter }
import ./shape { Shape }

const prefix = "for-you-"

// Returns what goes after the # in the link. For a reply, `best` is the match that it carries.
pub fn pack(pair: Pair, letter: Letter, best: Boards? = none) -> Text {
  require letter.can_be_sent()

  text = "{pair.left.sketch()}\n{pair.right.sketch()}\n{letter.from}\n{letter.message}"
  boards = best else return sealed(text)
  sealed(concat([text, [separator], write_match(boards.pair(), boards.layout())]))
}

// The checksum catches a link that was cut short.
fn sealed(plain: [u8]) -> Text {
  checksum = crc.crc32(0, plain)
  var bytes = List<u8>()
  bytes.put_be32(checksum)
  bytes.append(scrambled(plain, checksum))
  "{prefix}{codec.base64_url(bytes)}"
}

pub fn unpack(fragment: Str) -> Chest? {
  bytes = try codec.from_base64_exact(try fragment.strip_prefix(prefix), codec.base64_url_safe)
  checksum = try bytes.be32(0)
  plain = scrambled(bytes[4..], checksum)
  if crc.crc32(0, plain) != checksum { return none }

  (text, match_bytes) = plain.cut(separator)
  lines = (try text.utf8()).split('\n').list()
  [left, right, from, _, ..] = lines else return none
  pair = Pair { left: try Shape.parse(left), right: try Shape.parse(right) }
  letter = Letter { from, message: lines[3..].join("\n") }
  if not letter.can_be_sent() { return none }
  carried = if match_bytes is some(tiles) { read_match(tiles) } else { none }
  Chest { id: fragment, origin: :friend, pair, letter, carried }
}

// Doing this twice undoes it. The generator is written out, since old links have to keep working.
fn scrambled(bytes: [u8], seed: u32) -> List<u8> {
  var state = seed, mixed = List<u8>()
  for byte in bytes {
    state = state *% 1_664_525 +% 1_013_904_223
    mixed.push(byte ^ u8.wrap(state >> 24))
  }

  mixed
}
