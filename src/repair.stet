// Decides what to do with a name that may be damaged.
import ./backup
import ./big5
import ./history { History, Save }
import ./legacy { Legacy, PortSetting }
import ./origins

// What a file's names say about its saves.
pub type Evidence {
  pub readonly names: List<List<u8>>,
  positions: Map<List<u8>, Size>,  // Where each name is in `names`.
  pub readonly histories: List<History>,
}
  claim every name, at in @positions { at < @names.size and @names[at] == name }
  claim every name in @names { @positions.has(name) and origins.has_original(name) }
  claim history.are_histories_of(@names, @histories)

// A name that no saves could have produced is left out, so that it can't block the others' repair.
pub fn Evidence.gather(stored: [List<u8>]) -> Evidence {
  claim every name in result.names { stored.has(name) }
  claim every name in stored {
    if origins.has_original(name) { result.names.has(name) }
  }

  var names = List<List<u8>>(), positions = Map<List<u8>, Size>()
  for name in stored {
    invariant every kept, at in positions { at < names.size and names[at] == kept }

    if positions.has(name) { continue }
    alone = history.infer([name])
    proof origins.found_alone(name, alone)
    if alone.is_empty() { continue }
    positions[name] = names.size
    names.push(name)
  }

  Evidence { histories: history.infer(names), names, positions }
}

pub type Outcome =
  | intact
  | repaired(List<u8>)
  | repaired_alone(List<u8>)  // The file has no one history. Only this fits the name by itself.
  | ambiguous(List<List<u8>>)
  | conflicting(List<List<u8>>)  // The file has no one history. These fit this name by itself.
  // A port may have been named between saves. These fit this name by itself.
  | doubtful(List<List<u8>>)
  | unexplained
  | not_replayed  // The old writer disagrees with the inference.

// What each outcome says of the name `stored`, in a file that holds `names`.
pub spec fn Outcome.is_true_of(self, stored: [u8], names: [[u8]]) -> Bool {
  match self {
    :intact => origins.is_undamaged(stored)
    :repaired(name) => name != stored
      and origins.is_only_original(name, stored, names)
      and not origins.is_in_doubt(name, stored)
    :repaired_alone(name) => name != stored
      and not origins.have_one_history(names)
      and origins.is_only_original_alone(name, stored)
    :ambiguous(candidates) => candidates.size > 1
      and candidates[0] != candidates[1]
      and every typed: [u8] {
        candidates.has(typed) == origins.could_be(typed, stored, names)
      }
    :conflicting(candidates) => not origins.have_one_history(names)
      and candidates.size > 0
      and not candidates.has(stored)
      and every typed: [u8] {
        candidates.has(typed) == origins.could_be_alone(typed, stored)
      }
    :doubtful(candidates) => (any name: [u8] {
      name != stored
        and origins.is_only_original(name, stored, names)
        and origins.is_in_doubt(name, stored)
    })
      and every typed: [u8] {
        candidates.has(typed) == origins.could_be_alone(typed, stored)
      }
    :unexplained => not origins.has_original(stored)
    :not_replayed => any name: [u8] {
      name != stored and origins.is_only_original(name, stored, names)
    }
  }
}

// The old writer has turned `typed` into `line`, with the first firmware of each save.
pub spec fn was_replayed(typed: PortSetting, saves: [Save], line: [u8]) -> Bool {
  any Legacy.write(settings, firmwares) returned written {
    settings == [typed]
      and firmwares == saves.map(save => save[0])
      and written == backup.header.bytes + line + ['\n']
  }
}

// The same, by whichever saves.
pub spec fn was_reproduced(typed: PortSetting, line: [u8]) -> Bool {
  any Legacy.write(settings, _) returned written {
    settings == [typed] and written == backup.header.bytes + line + ['\n']
  }
}

// The old writer has refused a name, or turned one into something other than `line`.
pub spec fn writer_disagreed(line: [u8]) -> Bool {
  Legacy.write failed _
    or any Legacy.write(_, _) returned written { written != backup.header.bytes + line + ['\n'] }
}

// Judges the name in `setting`, which was read from `line`.
pub fn Evidence.judge(self, line: [u8], setting: PortSetting) -> Outcome {
  // A repair is only accepted once the old writer has turned it back into the damaged line.
  claim if result is :repaired(name) {
    @histories.size > 0 and was_replayed(PortSetting { ..setting, name }, @histories[0].saves, line)
  }

  claim if result is :repaired_alone(name) { was_reproduced(PortSetting { ..setting, name }, line) }

  // Whatever could have been typed, a repair gives that name. So a name with several possible
  // originals is never repaired.
  claim every typed: [[u8]] {
    if result is :repaired(name) and history.is_original(typed, @names) {
      any i in 0..@names.size { @names[i] == setting.name and typed.get(i) == some(name) }
    }
  }

  // The outcome is true of any name that the evidence was gathered from.
  claim if @names.has(setting.name) or not origins.has_original(setting.name) {
    result.is_true_of(setting.name, @names)
  }

  // A name is only put in doubt if it would otherwise have been repaired.
  claim if result is :doubtful(candidates) {
    @histories.size > 0 and any name in candidates {
      was_replayed(PortSetting { ..setting, name }, @histories[0].saves, line)
    }
  }

  // A replay is only said to have failed if the old writer disagrees.
  claim if result is :not_replayed { writer_disagreed(line) }

  // Nothing else stops the repair of a name that has one original by itself.
  claim if result is :conflicting(candidates) {
    (candidates.size > 1 and candidates[0] != candidates[1]) or writer_disagreed(line)
  }

  at = @positions.get(setting.name) else return :unexplained
  proof origins.found_together(@names, @histories, at)
  proof origins.has_no_rival(setting.name)

  has_history = @histories.size > 0
  originals = if has_history { originals_at(@histories, at) } else { originals_alone(setting.name) }

  prove every typed: [u8] {
    originals.has(typed)
      == if has_history {
        origins.could_be(typed, setting.name, @names)
      } else {
        origins.could_be_alone(typed, setting.name)
      }
  }

  prove if originals.has(setting.name) { originals == [setting.name] } by {
    prove every name in originals { origins.could_be_alone(name, setting.name) }
    prove originals[0] == setting.name and originals[originals.size - 1] == setting.name
  }

  if originals == [setting.name] { return :intact }
  if not has_history {
    if originals is [only] and replays_alone(only, setting, line) { return :repaired_alone(only) }
    return :conflicting(originals)
  }

  [original] = originals else return :ambiguous(originals)
  if not replays(PortSetting { ..setting, name: original }, @histories[0], line) {
    return :not_replayed
  }

  // A port that was named late has been through fewer saves than the rest, so the file's history
  // may be too short for this name. Then its 四 would be taken for `功|`.
  if big5.shows_bar_after_backslash(original) {
    candidates = originals_alone(setting.name)
    prove origins.is_only_original(original, setting.name, @names) and candidates.has(original)
    prove if candidates.size > 1 { origins.is_in_doubt(original, setting.name) } by {
      prove candidates[0] != candidates[1]
    }

    if candidates.size > 1 { return :doubtful(candidates) }
  }

  :repaired(original)
}

// With no regard to the file's other names.
fn originals_alone(stored: List<u8>) -> List<List<u8>> {
  claim every typed: [u8] { result.has(typed) == origins.could_be_alone(typed, stored) }
  claim every i in 0..result.size {
    every j in 0..i { result[j] != result[i] }
  }

  alone = history.infer([stored])
  proof origins.found_alone(stored, alone)
  originals_at(alone, 0)
}

fn originals_at(histories: [History], at: Size) -> List<List<u8>> {
  claim every found in histories { at < found.names.size and result.has(found.names[at]) }
  claim every name in result {
    any found in histories { found.names.get(at) == some(name) }
  }

  claim every i in 0..result.size {
    every j in 0..i { result[j] != result[i] }
  }

  var originals = List<List<u8>>()
  for found in histories { originals.push_unique(found.names[at]) }
  originals
}

// Replays `original` by the saves that fit it, with no regard to the file's other names.
pub fn replays_alone(original: [u8], stored: PortSetting, line: [u8]) -> Bool {
  alone = history.infer([stored.name])
  own = alone.first_where(found => found.names[0] == original) else return false
  replays(PortSetting { ..stored, name: original }, own, line)
}

// Where several firmwares fit a save they write the same bytes, so the first stands for them all.
fn replays(typed: PortSetting, inferred: History, line: [u8]) -> Bool {
  written = Legacy.write([typed], inferred.saves.map(save => save[0])) catch legacy.NameRefused(_) {
    return false
  }

  written == concat([backup.header, line, "\n"])
}
