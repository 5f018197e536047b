// The bytes of a .puzzle file: a signature, a CRC-32 of the rest, and then the puzzle.
//
// The checksum catches a changed byte. A puzzle's bytes say where they end, so a file can't be cut
// short or added to. Anyone can work out a checksum, so it's Custom's own rules, which are tested
// as it's decoded, that keep a crafted file harmless.
import bytes
import crc
import ./custom { Custom }

pub const extension = ".puzzle"
pub const max_bytes = 2_000_000

const signature = "paint puzzle 1\n"
const header_size = signature.size + 4

pub fn encode(puzzle: Custom) -> List<u8> { sealed(bytes.encode(puzzle)) }

fn sealed(body: [u8]) -> List<u8> {
  var contents = copy signature.bytes
  contents.put_le32(crc.crc32(0, body))
  contents.extend(body)
  contents
}

pub fn decode(contents: [u8]) -> Custom? { bytes.try_decode<Custom>(try unsealed(contents)) }

fn unsealed(contents: [u8]) -> [u8]? {
  if not contents.starts_with(signature) { return none }
  checksum = try contents.le32(signature.size)
  body = contents[header_size..]
  if crc.crc32(0, body) == checksum { body } else { none }
}

pub proof fn puzzle_reads_back(puzzle: Custom) { claim decode(encode(puzzle)) == puzzle }

pub proof fn changed_byte_is_refused(contents: [u8], changed: [u8], at: Int, byte: u8) {
  require 0 <= at < contents.size, byte != contents[at], changed == contents.with_item_at(at, byte)
  claim if decode(contents) is not none { decode(changed) is none }

  if at >= header_size {
    crc.crc32_shows_change(0, contents[header_size..], at - header_size, byte)
  }
}
