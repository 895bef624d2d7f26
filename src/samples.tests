// Helpers that let the tests write Big5 as ordinary text, and damage it with the real C writer.
import ./legacy { Firmware, Legacy, PortSetting }

// The second byte of the first four is a backslash, and of the next two a `|`.
table big5_code(character: Char) -> u16? {
  '許' => 0xb35c
  '功' => 0xa55c
  '蓋' => 0xbb5c
  '愧' => 0xb75c
  '四' => 0xa57c
  '會' => 0xb77c
  '議' => 0xc4b3
  '室' => 0xabc7
  '樓' => 0xbcd3
  '成' => 0xa6a8
  else => none
}

pub fn encoded(text: Str) -> List<u8> {
  var bytes = List<u8>()
  for character in text.chars {
    if big5_code(character) is some(code) {
      bytes.put_be16(code)
    } else {
      bytes.push(u8(Int(character)))
    }
  }

  bytes
}

// The parts of generated names. They're few, and chosen to be confused: 功 and 四 share a first
// byte, and the second byte of 議 could be a first one.
pub table Piece     | text: Str {
  letter            | "a"
  bar               | "|"
  ends_in_backslash | "功"
  ends_in_bar       | "四"
  ends_in_lead      | "議"
}

pub fn spelled(pieces: [Piece]) -> List<u8> { pieces.flat_map(piece => encoded(piece.text)) }

pub fn stored_after(name: [u8], saves: [Firmware]) -> List<u8> {
  backup = Legacy.write([PortSetting { number: 1, name, vlan: 1 }], saves)
  backup["#PORTS\n1|".size..backup.size - "|1\n".size]
}

// Each save doubles the damage, so generated histories are kept short.
pub type Saves = List<Firmware> where 1 <= it.size <= 6
