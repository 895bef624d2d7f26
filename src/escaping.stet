// Removes one layer of the old writer's backslashes from one name.
import ./big5
import ./legacy { Firmware }

table is_escaped(firmware: Firmware, byte: u8, is_second_half: Bool) -> Bool {
  :v2 | '|'         | true => false
  :v3 | '\\'        | true => false
  _   | '|' or '\\' | _    => true
  _   | _           | _    => false
}

// What one save does to a name. The proofs use this in place of the C code, and the tests compare
// `unescape` with the C code itself.
pub spec fn escaped(firmware: Firmware, name: [u8], is_second: Bool) -> [u8] {
  claim result.size > name.size or result == name

  byte = name.first() else return []
  rest = escaped(firmware, name[1..], not is_second and big5.is_lead(byte))
  if is_escaped(firmware, byte, is_second) { ['\\', byte] + rest } else { [byte] + rest }
}

// What a series of saves does to a name. The oldest is first.
pub spec fn saved(firmwares: [Firmware], name: [u8]) -> [u8] {
  claim result.size > name.size or result == name

  last = firmwares.last() else return name
  escaped(last, saved(firmwares[..firmwares.size - 1], name), false)
}

// Returns the name that this firmware would have saved as `stored`, or none if there isn't one.
pub fn unescape(firmware: Firmware, stored: [u8]) -> List<u8>? {
  claim result == unescaped(firmware, stored, false)
  claim if result is some(found) { escaped(firmware, found, false) == stored } by {
    finds_no_other(firmware, stored, false)
  }

  claim every earlier: [u8] {
    if escaped(firmware, earlier, false) == stored { result == some(earlier) }
  } by {
    finds_the_name(firmware, earlier, false)
  }

  var name = List<u8>(), at = 0, is_second = false
  while at < stored.size {
    invariant unescaped(firmware, stored, false)
      == prefixed(name, unescaped(firmware, stored[at..], is_second))

    if stored[at] == '\\'
        and stored.get(at + 1) is some(next)
        and is_escaped(firmware, next, is_second) {
      at += 1
    } else if is_escaped(firmware, stored[at], is_second) {
      return none
    }

    name.push(stored[at])
    is_second = not is_second and big5.is_lead(stored[at])
    at += 1
  }

  name
}

spec fn prefixed(start: [u8], rest: [u8]?) -> [u8]? { start + try rest }

spec fn unescaped(firmware: Firmware, stored: [u8], is_second: Bool) -> [u8]? {
  first = stored.first() else return some([])
  has_escape = first == '\\' and stored.size > 1 and is_escaped(firmware, stored[1], is_second)
  if not has_escape and is_escaped(firmware, first, is_second) { return none }
  at = if has_escape { 1 } else { 0 }
  prefixed(
    [stored[at]],
    unescaped(firmware, stored[at + 1..], not is_second and big5.is_lead(stored[at])),
  )
}

proof fn finds_the_name(firmware: Firmware, name: [u8], is_second: Bool) {
  claim unescaped(firmware, escaped(firmware, name, is_second), is_second) == some(name)

  if name.first() is some(byte) {
    finds_the_name(firmware, name[1..], not is_second and big5.is_lead(byte))
  }
}

proof fn finds_no_other(firmware: Firmware, stored: [u8], is_second: Bool) {
  claim if unescaped(firmware, stored, is_second) is some(name) {
    escaped(firmware, name, is_second) == stored
  }
}

// Two firmwares never save different names as the same bytes. So a layer comes off in only one
// way, even when it isn't known which firmware added it.
pub proof fn one_way_back(one: Firmware, a: [u8], other: Firmware, b: [u8], is_second: Bool) {
  claim if escaped(one, a, is_second) == escaped(other, b, is_second) { a == b }

  if a.size > 0 and b.size > 0 {
    no_spare_backslash(one, a[1..], other, b[1..])
    no_spare_backslash(other, b[1..], one, a[1..])
    one_way_back(one, a[1..], other, b[1..], not is_second and big5.is_lead(a[0]))
  }
}

// Between characters, backslashes come in pairs, with one more only before a `|`.
proof fn no_spare_backslash(one: Firmware, a: [u8], other: Firmware, b: [u8]) {
  claim ['\\'] + escaped(one, a, false) != escaped(other, b, false)
  decreases a.size + b.size

  if b.size > 0 { no_spare_backslash(other, b[1..], one, a) }
}

pub proof fn first_save(firmwares: [Firmware], name: [u8]) {
  require firmwares.size > 0
  claim saved(firmwares, name) == saved(firmwares[1..], escaped(firmwares[0], name, false))

  if firmwares.size > 1 { first_save(firmwares[..firmwares.size - 1], name) }
}

// The name that these saves turn into `stored`, if there is one.
pub spec fn unsaved(firmwares: [Firmware], stored: [u8]) -> [u8] {
  last = firmwares.last() else return stored
  unsaved(firmwares[..firmwares.size - 1], unescaped(last, stored, false) else [])
}

pub proof fn unsaves(firmwares: [Firmware], name: [u8]) {
  claim unsaved(firmwares, saved(firmwares, name)) == name

  if firmwares.last() is some(last) {
    finds_the_name(last, saved(firmwares[..firmwares.size - 1], name), false)
    unsaves(firmwares[..firmwares.size - 1], name)
  }
}

// If one firmware leaves a name alone, no saves turn another name into it.
pub proof fn comes_from_itself(keeper: Firmware, name: [u8], firmwares: [Firmware], other: [u8]) {
  require escaped(keeper, name, false) == name, saved(firmwares, other) == name
  claim other == name

  if firmwares.last() is some(last) {
    one_way_back(keeper, name, last, saved(firmwares[..firmwares.size - 1], other), false)
    comes_from_itself(keeper, name, firmwares[..firmwares.size - 1], other)
  }
}

// A backslash that a save adds either stands alone, or ends a character that's followed by `|`.
spec fn shows_no_damage(name: [u8]) -> Bool {
  big5.could_be_typed(name) and not big5.has_bar_after_backslash(name)
}

// So no saves turn two different names that show no damage into the same bytes.
pub proof fn never_meet(ones: [Firmware], a: [u8], others: [Firmware], b: [u8]) {
  require shows_no_damage(a), shows_no_damage(b), saved(ones, a) == saved(others, b)
  claim a == b
  decreases ones.size

  if ones.last() is some(one) and others.last() is some(other) {
    (older_ones, older_others) = (ones[..ones.size - 1], others[..others.size - 1])
    one_way_back(one, saved(older_ones, a), other, saved(older_others, b), false)
    never_meet(older_ones, a, older_others, b)
  } else if ones.size == 0 {
    damage_shows(others, b)
  } else {
    damage_shows(ones, a)
  }
}

proof fn damage_shows(firmwares: [Firmware], name: [u8]) {
  require shows_no_damage(saved(firmwares, name))
  claim saved(firmwares, name) == name

  if firmwares.last() is some(last) {
    older = firmwares[..firmwares.size - 1]
    added_nothing(last, saved(older, name), saved(firmwares, name), 0)
    damage_shows(older, name)
  }
}

proof fn added_nothing(firmware: Firmware, rest: [u8], stored: [u8], at: Int) {
  require 0 <= at <= stored.size, shows_no_damage(stored)
  require stored[at..] == escaped(firmware, rest, big5.is_second_half(stored, at))
  claim stored[at..] == rest
  decreases rest.size

  if rest.size > 0 { added_nothing(firmware, rest[1..], stored, at + 1) }
}

pub proof fn leaves_alone(firmwares: [Firmware], name: [u8]) {
  require not name.has('\\'), not name.has('|')
  claim saved(firmwares, name) == name

  if firmwares.last() is some(last) {
    escapes_nothing(last, name, false)
    leaves_alone(firmwares[..firmwares.size - 1], name)
  }
}

proof fn escapes_nothing(firmware: Firmware, name: [u8], is_second: Bool) {
  require not name.has('\\'), not name.has('|')
  claim escaped(firmware, name, is_second) == name

  if name.first() is some(byte) {
    escapes_nothing(firmware, name[1..], not is_second and big5.is_lead(byte))
  }
}
