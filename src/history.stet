// Infers the saves that a set of names have been through together, by undoing one at a time.
import ./big5
import ./escaping
import ./legacy { Firmware }

// The firmwares that could have made one save. They'd all have written the same bytes.
pub type Save = List<Firmware> where it.size > 0

// The names as they were typed, and their saves, oldest first. Before those there may have been any
// number of saves that changed nothing.
pub data History { names: List<List<u8>>, saves: List<Save> } where saves.size > 0

// Returns a history for each list of names that could have become `stored`, shortest first.
pub fn infer(stored: [List<u8>]) -> List<History> {
  // No original is missed, however many saves there were and whichever firmwares made them.
  claim every typed: [[u8]] {
    if is_original(typed, stored) {
      any found in result { found.names == typed }
    }
  }

  var histories = List<History>(), names = copy stored, saves = List<Save>()
  while undo_save(names) is some(undone) {
    invariant if saves.size > 0 and all_typeable(names) {
      any found in histories { found.names == names }
    }

    invariant every typed: [[u8]] {
      if is_original(typed, stored) {
        leads_to(typed, names) or any found in histories { found.names == typed }
      }
    }

    proof step_back(undone.names, names)

    // A backup has been saved at least once, even if that left no trace.
    if undone.names == names and saves.size > 0 { break }

    names = undone.names
    saves.insert(0, undone.save)
    if names.all(name => big5.is_typeable(name)) { histories.push(History { names, saves }) }
  }

  histories
}

type Undone { names: List<List<u8>>, save: Save }

// Every firmware that fits gives the same earlier names (see `escaping.one_way_back`), so the
// search never branches.
fn undo_save(stored: [List<u8>]) -> Undone? {
  claim every firmware: Firmware, earlier: [[u8]] {
    if saves_as(firmware, earlier, stored) { result is not none }
  }

  claim if result is some(undone) { is_only_way_back(undone.names, stored) }

  var names = List<List<u8>>(), firmwares = List<Firmware>()
  for firmware in Firmware.all {
    names = unescape_all(firmware, stored) else continue
    firmwares.push(firmware)
  }

  Undone { names, save: try Save.of(firmwares) }
}

fn unescape_all(firmware: Firmware, stored: [List<u8>]) -> List<List<u8>>? {
  claim if result is some(found) { saves_as(firmware, found, stored) }
  claim if result is some(found) { is_only_way_back(found, stored) } by {
    if result is some(found) { one_way_back(firmware, found, stored) }
  }

  claim every earlier: [[u8]] {
    if saves_as(firmware, earlier, stored) { result is not none }
  }

  var names = List<List<u8>>()
  for name in stored { names.push(try escaping.unescape(firmware, name)) }
  names
}

// These names could have been typed, and then turned into `stored` by one or more saves.
pub spec fn is_original(typed: [[u8]], stored: [[u8]]) -> Bool {
  all_typeable(typed) and leads_to(typed, stored)
}

spec fn all_typeable(names: [[u8]]) -> Bool {
  every name in names { big5.could_be_typed(name) }
}

spec fn leads_to(typed: [[u8]], stored: [[u8]]) -> Bool {
  any saves: Int { saves > 0 and leads_in(saves, typed, stored) }
}

spec fn leads_in(saves: Int, typed: [[u8]], stored: [[u8]]) -> Bool {
  if saves <= 0 { return typed == stored }
  any firmware: Firmware, earlier: [[u8]] {
    saves_as(firmware, earlier, stored) and leads_in(saves - 1, typed, earlier)
  }
}

spec fn saves_as(firmware: Firmware, earlier: [[u8]], stored: [[u8]]) -> Bool {
  earlier.size == stored.size
    and every i in 0..stored.size { escaping.escaped(firmware, earlier[i], false) == stored[i] }
}

spec fn is_only_way_back(earlier: [[u8]], stored: [[u8]]) -> Bool {
  every firmware: Firmware, other: [[u8]] {
    if saves_as(firmware, other, stored) { other == earlier }
  }
}

proof fn one_way_back(firmware: Firmware, earlier: [[u8]], stored: [[u8]]) {
  require saves_as(firmware, earlier, stored)
  claim is_only_way_back(earlier, stored)
  prove every rival: Firmware, other: [[u8]] {
    if saves_as(rival, other, stored) { other == earlier }
  } by {
    prove every i in 0..stored.size { other[i] == earlier[i] } by {
      escaping.one_way_back(firmware, earlier[i], rival, other[i], false)
    }
  }
}

// Undoing a save loses no original. If it changes nothing, there are no more to find.
proof fn step_back(earlier: [[u8]], stored: [[u8]]) {
  require is_only_way_back(earlier, stored)
  claim every typed: [[u8]], saves: Int {
    if saves > 0 and leads_in(saves, typed, stored) {
      typed == earlier or (earlier != stored and leads_to(typed, earlier))
    }
  } by {
    step_back_in(saves, typed, earlier, stored)
  }
}

proof fn step_back_in(saves: Int, typed: [[u8]], earlier: [[u8]], stored: [[u8]]) {
  require saves > 0, leads_in(saves, typed, stored), is_only_way_back(earlier, stored)
  claim typed == earlier or (earlier != stored and leads_to(typed, earlier))

  // Whichever firmware made the last save, it started from `earlier`.
  prove leads_in(saves - 1, typed, earlier)

  if saves > 1 and earlier == stored { step_back_in(saves - 1, typed, earlier, stored) }
}
