// Big5 has one byte for ASCII and two for a Chinese character. The second of those may equal an
// ASCII character, so a byte can only be understood by reading from the start.

pub fn is_lead(byte: u8) -> Bool { byte is 0x81..=0xfe }

pub spec fn is_second_half(bytes: [u8], at: Int) -> Bool {
  0 < at <= bytes.size and 0x81 <= bytes[at - 1] <= 0xfe and not is_second_half(bytes, at - 1)
}

// A part that starts between characters is read as it would be by itself.
pub proof fn reads_alone(before: [u8], part: [u8], after: [u8], at: Int) {
  require 0 <= at <= part.size, not is_second_half(before + part + after, before.size)
  claim is_second_half(before + part + after, before.size + at) == is_second_half(part, at)

  if at > 0 { reads_alone(before, part, after, at - 1) }
}

// Returns where `wanted` stands as a character of its own, in order.
pub fn positions_of(bytes: [u8], wanted: u8) -> List<Size> {
  claim every at in result {
    at < bytes.size and bytes[at] == wanted and not is_second_half(bytes, at)
  }

  claim every at, byte in bytes {
    if byte == wanted and not is_second_half(bytes, at) { result.has(at) }
  }

  claim every i in 0..result.size {
    every j in 0..i { result[j] < result[i] }
  }

  var positions = List<Size>(), is_second = false
  for at, byte in bytes {
    invariant is_second == is_second_half(bytes, at)

    if byte == wanted and not is_second { positions.push(at) }
    is_second = not is_second and is_lead(byte)
  }

  positions
}

// Whether the appliance's setup page would accept this name. It refuses a single-byte backslash,
// which is what shows that a name still has a layer to remove.
pub fn is_typeable(name: [u8]) -> Bool {
  claim result == could_be_typed(name)

  var is_second = false
  for at, byte in name {
    invariant is_second == is_second_half(name, at)

    if not is_allowed(byte, is_second) { return false }
    is_second = not is_second and is_lead(byte)
  }

  not is_second
}

pub spec fn could_be_typed(name: [u8]) -> Bool {
  not is_second_half(name, name.size)
    and every at, byte in name { is_allowed(byte, is_second_half(name, at)) }
}

// The name holds a `|` of its own straight after a character like 功.
pub spec fn has_bar_after_backslash(name: [u8]) -> Bool {
  any at in 1..name.size {
    name[at] == '|' and name[at - 1] == '\\' and is_second_half(name, at - 1)
  }
}

// A name that could be typed has no backslash of its own, so any that's found ends a character.
pub fn shows_bar_after_backslash(name: [u8]) -> Bool {
  claim if could_be_typed(name) { result == has_bar_after_backslash(name) }

  any at in 1..name.size { name[at] == '|' and name[at - 1] == '\\' }
}

table is_allowed(byte: u8, is_second: Bool) -> Bool {
  0x40..=0x7e or 0xa1..=0xfe | true  => true
  '\\'                       | false => false
  ' '..='~' or 0x81..=0xfe   | false => true
  _                          | _     => false
}
