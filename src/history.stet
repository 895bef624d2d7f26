// Infers the saves that a set of names have been through together, by undoing one at a time.
import ./big5
import ./escaping
import ./legacy { Firmware }

// The firmwares that could have made one save. They'd all have written the same bytes.
pub type Save = List<Firmware> where it.size > 0

// The names as they were typed, and their saves, oldest first. Before those there may have been any
// number of saves that changed nothing.
pub data History { names: List<List<u8>>, saves: List<Save> } where saves.size > 0

// Returns a history for each list of names that could have become `stored`, shortest first.
pub fn infer(stored: [List<u8>]) -> List<History> {
  // No original is missed, however many saves there were and whichever firmwares made them.
  claim every typed: [[u8]] {
    if is_original(typed, stored) {
      any found in result { found.names == typed }
    }
  }

  // No history is made up.
  claim every found in result { found.is_true_of(stored) }

  var histories = List<History>(), names = copy stored, saves = List<Save>()
  while undo_save(names) is some(undone) {
    // The saves that have been undone lead from `names` back to `stored`.
    invariant always_lead(saves, names, stored)
    invariant every found in histories { found.is_true_of(stored) }
    invariant if saves.size > 0 and all_typeable(names) {
      any found in histories { found.names == names }
    }

    invariant every typed: [[u8]] {
      if is_original(typed, stored) {
        leads_to(typed, names) or any found in histories { found.names == typed }
      }
    }

    proof step_back(undone.save[0], undone.names, names)

    // A backup has been saved at least once, even if that left no trace.
    if undone.names == names and saves.size > 0 { break }

    proof one_save_earlier(undone.save, undone.names, saves, names, stored)

    names = undone.names
    saves.insert(0, undone.save)
    if names.all(name => big5.is_typeable(name)) { histories.push(History { names, saves }) }
  }

  proof has_last_save(names)

  histories
}

type Undone { names: List<List<u8>>, save: Save }

// Every firmware that fits gives the same earlier names (see `escaping.one_way_back`), so the
// search never branches.
fn undo_save(stored: [List<u8>]) -> Undone? {
  claim every firmware: Firmware, earlier: [[u8]] {
    if saves_as(firmware, earlier, stored) { result is not none }
  }

  claim if result is some(undone) { is_only_way_back(undone.names, stored) }
  claim every firmware: Firmware {
    if result is some(undone) {
      undone.save.has(firmware) == saves_as(firmware, undone.names, stored)
    }
  }

  var names = List<List<u8>>(), firmwares = List<Firmware>()
  for firmware in Firmware.all {
    names = unescape_all(firmware, stored) else continue
    firmwares.push(firmware)
  }

  Undone { names, save: try Save.of(firmwares) }
}

fn unescape_all(firmware: Firmware, stored: [List<u8>]) -> List<List<u8>>? {
  claim if result is some(found) { saves_as(firmware, found, stored) }
  claim if result is some(found) { is_only_way_back(found, stored) } by {
    if result is some(found) { one_way_back(firmware, found, stored) }
  }

  claim every earlier: [[u8]] {
    if saves_as(firmware, earlier, stored) { result is not none }
  }

  var names = List<List<u8>>()
  for name in stored { names.push(try escaping.unescape(firmware, name)) }
  names
}

// These names could have been typed, and then turned into `stored` by one or more saves.
pub spec fn is_original(typed: [[u8]], stored: [[u8]]) -> Bool {
  all_typeable(typed) and leads_to(typed, stored)
}

spec fn all_typeable(names: [[u8]]) -> Bool {
  every name in names { big5.could_be_typed(name) }
}

// The firmware of each save, oldest first. Unlike a list in code, it has no limit on its size.
pub spec data Series { firmwares: List<Firmware> }

spec fn leads_to(typed: [[u8]], stored: [[u8]]) -> Bool {
  any series: Series {
    series.firmwares.size > 0 and leads_by(series.firmwares, typed, stored)
  }
}

pub spec fn leads_by(firmwares: [Firmware], typed: [[u8]], stored: [[u8]]) -> Bool {
  typed.size == stored.size
    and every i in 0..stored.size { escaping.saved(firmwares, typed[i]) == stored[i] }
}

// Both of the claims on `infer`.
pub spec fn are_histories_of(stored: [[u8]], histories: [History]) -> Bool {
  (every found in histories { found.is_true_of(stored) }) and every typed: [[u8]] {
    if is_original(typed, stored) {
      any found in histories { found.names == typed }
    }
  }
}

// Its names could have been typed, and its saves turn them into `stored`.
pub spec fn History.is_true_of(self, stored: [[u8]]) -> Bool {
  is_original(@names, stored) and always_lead(@saves, @names, stored)
}

// It doesn't matter which of its firmwares made each save.
spec fn always_lead(saves: [[Firmware]], typed: [[u8]], stored: [[u8]]) -> Bool {
  every series: Series {
    if is_choice(series.firmwares, saves) { leads_by(series.firmwares, typed, stored) }
  }
}

pub spec fn is_choice(firmwares: [Firmware], saves: [[Firmware]]) -> Bool {
  firmwares.size == saves.size and every i in 0..saves.size { saves[i].has(firmwares[i]) }
}

spec fn saves_as(firmware: Firmware, earlier: [[u8]], stored: [[u8]]) -> Bool {
  earlier.size == stored.size
    and every i in 0..stored.size { escaping.escaped(firmware, earlier[i], false) == stored[i] }
}

spec fn is_only_way_back(earlier: [[u8]], stored: [[u8]]) -> Bool {
  every firmware: Firmware, other: [[u8]] {
    if saves_as(firmware, other, stored) { other == earlier }
  }
}

proof fn one_way_back(firmware: Firmware, earlier: [[u8]], stored: [[u8]]) {
  require saves_as(firmware, earlier, stored)
  claim is_only_way_back(earlier, stored)
  prove every rival: Firmware, other: [[u8]] {
    if saves_as(rival, other, stored) { other == earlier }
  } by {
    prove every i in 0..stored.size { other[i] == earlier[i] } by {
      escaping.one_way_back(firmware, earlier[i], rival, other[i], false)
    }
  }
}

// Names from which no save can be undone have no original.
proof fn has_last_save(stored: [List<u8>]) {
  require stored.size <= Size.max_items(), every name in stored { name.size <= Size.max_items() }
  claim every typed: [[u8]], series: Series {
    if series.firmwares.size > 0 and leads_by(series.firmwares, typed, stored) {
      any firmware: Firmware, earlier: [[u8]] { saves_as(firmware, earlier, stored) }
    }
  } by {
    last = series.firmwares.size - 1
    before = typed.map(name => escaping.saved(series.firmwares[..last], name))
    prove saves_as(series.firmwares[last], before, stored)
  }
}

// Undoing a save loses no original. If it changes nothing, there are no more to find.
proof fn step_back(firmware: Firmware, earlier: [[u8]], stored: [[u8]]) {
  require saves_as(firmware, earlier, stored)
  claim every typed: [[u8]] {
    if leads_to(typed, stored) {
      typed == earlier or (earlier != stored and leads_to(typed, earlier))
    }
  }

  prove every typed: [[u8]], series: Series {
    if series.firmwares.size > 0 and leads_by(series.firmwares, typed, stored) {
      typed == earlier or (earlier != stored and leads_to(typed, earlier))
    }
  } by {
    step_back_by(series.firmwares, typed, firmware, earlier, stored)
  }
}

proof fn step_back_by(
  firmwares: [Firmware],
  typed: [[u8]],
  firmware: Firmware,
  earlier: [[u8]],
  stored: [[u8]],
) {
  require firmwares.size > 0,
    leads_by(firmwares, typed, stored),
    saves_as(firmware, earlier, stored)
  claim typed == earlier or (earlier != stored and leads_to(typed, earlier))

  // Whichever firmware made the last save, it started from `earlier`.
  last = firmwares.size - 1
  older = Series { firmwares: firmwares[..last] }
  prove every i in 0..stored.size { escaping.saved(older.firmwares, typed[i]) == earlier[i] } by {
    escaping.one_way_back(
      firmware,
      earlier[i],
      firmwares[last],
      escaping.saved(older.firmwares, typed[i]),
      false,
    )
  }

  if last > 0 and earlier == stored {
    step_back_by(firmwares[..last], typed, firmware, earlier, stored)
  }
}

proof fn one_save_earlier(
  save: [Firmware],
  earlier: [[u8]],
  saves: [[Firmware]],
  names: [[u8]],
  stored: [[u8]],
) {
  require save.size > 0, every later in saves { later.size > 0 }
  require every firmware in save { saves_as(firmware, earlier, names) }
  require always_lead(saves, names, stored)
  claim always_lead([save] + saves, earlier, stored) and leads_to(earlier, stored)

  prove every series: Series {
    if is_choice(series.firmwares, [save] + saves) { leads_by(series.firmwares, earlier, stored) }
  } by {
    firmwares = series.firmwares
    later = Series { firmwares: firmwares[1..] }
    prove is_choice(later.firmwares, saves)
    prove leads_by(later.firmwares, names, stored)
    prove saves_as(firmwares[0], earlier, names)
    prove every i in 0..stored.size { escaping.saved(firmwares, earlier[i]) == stored[i] } by {
      escaping.first_save(firmwares, earlier[i])
    }
  }

  firsts = Series { firmwares: ([save] + saves).map(fitting => fitting[0]) }
  prove is_choice(firsts.firmwares, [save] + saves)
}
