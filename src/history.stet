// Infers the saves that a set of names have been through together, by undoing one at a time.
import ./big5
import ./escaping
import ./legacy { Firmware }

// The firmwares that could have made one save. They'd all have written the same bytes.
pub type Save = List<Firmware> where it.size > 0

// The names as they were typed, and their saves, oldest first. Before those there may have been any
// number of saves that changed nothing.
pub data History { names: List<List<u8>>, saves: List<Save> } where saves.size > 0

// Returns a history for each list of names that could have become `stored`, shortest first.
pub fn infer(stored: [List<u8>]) -> List<History> {
  var histories = List<History>(), names = copy stored, saves = List<Save>()
  while undo_save(names) is some(undone) {
    // A backup has been saved at least once, even if that left no trace.
    if undone.names == names and saves.size > 0 { break }

    names = undone.names
    saves.insert(0, undone.save)
    if names.all(name => big5.is_typeable(name)) { histories.push(History { names, saves }) }
  }

  histories
}

type Undone { names: List<List<u8>>, save: Save }

// Every firmware that fits gives the same earlier names (see `escaping.one_way_back`), so the
// search never branches.
fn undo_save(stored: [List<u8>]) -> Undone? {
  var names = List<List<u8>>(), firmwares = List<Firmware>()
  for firmware in Firmware.all {
    names = unescape_all(firmware, stored) else continue
    firmwares.push(firmware)
  }

  Undone { names, save: try Save.of(firmwares) }
}

fn unescape_all(firmware: Firmware, stored: [List<u8>]) -> List<List<u8>>? {
  var names = List<List<u8>>()
  for name in stored { names.push(try escaping.unescape(firmware, name)) }
  names
}
