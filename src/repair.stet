// Decides what to do with a name that may be damaged.
import ./backup
import ./history { History }
import ./legacy { Legacy, PortSetting }
import ./origins

// What a file's names say about its saves.
pub type Evidence {
  pub readonly names: List<List<u8>>,
  positions: Map<List<u8>, Size>,  // Where each name is in `names`.
  pub readonly histories: List<History>,
}
  claim every name, at in @positions { at < @names.size and @names[at] == name }
  claim every name in @names { @positions.has(name) and origins.has_original(name) }
  claim history.are_histories_of(@names, @histories)

// A name that no saves could have produced is left out, so that it can't block the others' repair.
pub fn Evidence.gather(stored: [List<u8>]) -> Evidence {
  claim every name in result.names { stored.has(name) }
  claim every name in stored {
    if origins.has_original(name) { result.names.has(name) }
  }

  var names = List<List<u8>>(), positions = Map<List<u8>, Size>()
  for index, name in stored {
    invariant every kept in names {
      stored.has(kept) and positions.has(kept) and origins.has_original(kept)
    }

    invariant every kept, at in positions { at < names.size and names[at] == kept }
    invariant every seen in stored[..index] {
      if origins.has_original(seen) { names.has(seen) }
    }

    if positions.has(name) { continue }
    alone = history.infer([name])
    proof origins.found_alone(name, alone)
    if alone.is_empty() { continue }
    positions[name] = names.size
    names.push(name)
  }

  Evidence { histories: history.infer(names), names, positions }
}

pub type Outcome =
  | intact
  | repaired(List<u8>)
  | ambiguous(List<List<u8>>)
  | conflicting(List<List<u8>>)  // The file has no one history. These fit this name by itself.
  | unexplained
  | not_replayed  // The old writer disagrees with the inference.

// Judges the name in `setting`, which was read from `line`.
pub fn Evidence.judge(self, line: [u8], setting: PortSetting) -> Outcome {
  // A repair is only accepted once the old writer has turned it back into the damaged line.
  claim if result is :repaired(name) {
    any Legacy.write(settings, saves) returned written {
      settings == [PortSetting { ..setting, name }]
        and saves == @histories[0].saves.map(save => save[0])
        and written == backup.header.bytes + line + ['\n']
    }
  }

  // Whatever could have been typed, a repair gives that name. So a name with several possible
  // originals is never repaired.
  claim every typed: [[u8]] {
    if result is :repaired(name) and history.is_original(typed, @names) {
      any i in 0..@names.size { @names[i] == setting.name and typed.get(i) == some(name) }
    }
  }

  at = @positions.get(setting.name) else return :unexplained
  has_history = @histories.size > 0
  originals = if has_history {
    originals_at(@histories, at)
  } else {
    originals_at(history.infer([setting.name]), 0)
  }

  if originals == [setting.name] { return :intact }
  if not has_history { return :conflicting(originals) }
  [original] = originals else return :ambiguous(originals)
  if not replays(PortSetting { ..setting, name: original }, @histories[0], line) {
    return :not_replayed
  }

  :repaired(original)
}

fn originals_at(histories: [History], at: Size) -> List<List<u8>> {
  claim every found in histories { at < found.names.size and result.has(found.names[at]) }

  var originals = List<List<u8>>()
  for found in histories { originals.push_unique(found.names[at]) }
  originals
}

// Where several firmwares fit a save they write the same bytes, so the first stands for them all.
fn replays(typed: PortSetting, inferred: History, line: [u8]) -> Bool {
  written = Legacy.write([typed], inferred.saves.map(save => save[0])) catch legacy.NameRefused(_) {
    return false
  }

  written == concat([backup.header, line, "\n"])
}
