// Reads a whole backup, in place of the old reader.
import ./backup { Line }
import ./big5
import ./history { Save }
import ./legacy { Legacy, OldReading, PortSetting }
import ./origins
import ./repair { Evidence, Outcome }

pub type Finding =
  | plain(PortSetting)
  | disputed(PortSetting, PortSetting?)  // A plain name, and what the old reader made of its line.
  | suspect(PortSetting, Outcome)
  | malformed(List<u8>)

pub data Entry { line_number: Int, finding: Finding }

// `histories` has each series of saves that fits the file.
pub data Recovery { histories: List<List<Save>>, entries: List<Entry> }

spec fn names_in(lines: [Line]) -> [[u8]] { lines.filter_map(line => line.setting?.name) }

// What each finding says of its line, in a file that holds `names`.
pub spec fn Finding.is_true_of(self, line: Line, names: [[u8]]) -> Bool {
  match self {
    :plain(stored) | :disputed(stored, _) => line.setting == some(stored)
      and origins.is_plain(stored.name)
      and origins.is_undamaged(stored.name)
    :suspect(stored, outcome) => line.setting == some(stored)
      and not origins.is_plain(stored.name)
      and outcome.is_true_of(stored.name, names)
    :malformed(bytes) => line.setting is none and bytes == line.bytes
  }
}

spec fn were_replayed(entries: [Entry], lines: [Line], histories: [List<Save>]) -> Bool {
  entries.size <= lines.size and every index, entry in entries {
    if entry.finding is :suspect(stored, :repaired(name)) {
      histories.size > 0
        and repair.was_replayed(PortSetting { ..stored, name }, histories[0], lines[index].bytes)
    }
  }
}

spec fn were_replayed_alone(entries: [Entry], lines: [Line]) -> Bool {
  entries.size <= lines.size and every index, entry in entries {
    if entry.finding is :suspect(stored, :repaired_alone(name)) {
      repair.was_reproduced(PortSetting { ..stored, name }, lines[index].bytes)
    }
  }
}

pub spec fn Recovery.is_true_of(self, lines: [Line]) -> Bool {
  @entries.size == lines.size and every index, entry in @entries {
    entry.line_number == lines[index].number
      and entry.finding.is_true_of(lines[index], names_in(lines))
  }
}

pub fn recover(file: [u8]) -> Recovery {
  claim succeeds == backup.is_one_backup(file)

  // Each line has one entry, whose finding is true given all of the names in the file.
  claim if succeeds { result.is_true_of(backup.parse(file)) }

  claim if succeeds { result.is_numbered() }

  // Each history fits the file, with any choice of its firmwares, and there's one if any fits.
  claim if succeeds {
    origins.are_saves_of(names_in(backup.parse(file)), result.histories)
  }

  // A plain name passes only if the old reader found the same setting on the same line.
  claim if succeeds {
    any Legacy.read(bytes) returned readings {
      bytes == file and every entry in result.entries {
        if entry.finding is :plain(setting) {
          readings.has(OldReading { line_number: entry.line_number, setting })
        }
      }
    }
  }

  // The old writer has turned each repair back into its line, by the first history's saves.
  claim if succeeds {
    were_replayed(result.entries, backup.parse(file), result.histories)
  }

  // If there's no history, it has done that by the name's own saves.
  claim if succeeds { were_replayed_alone(result.entries, backup.parse(file)) }

  lines = backup.parse(file)
  old_readings = Map.of(Legacy.read(file), reading => (reading.line_number, reading.setting))
  evidence =
    Evidence.gather(lines.filter_map(line => line.setting?.name).filter(name => not is_plain(name)))
  spec names = names_in(lines)
  prove every name in names {
    evidence.names.has(name) or origins.is_plain(name) or not origins.has_original(name)
  }

  proof origins.lose_nothing(evidence.names, names)
  prove every line in lines { is_covered(line, evidence.names) } by {
    if line.setting is some(stored) { prove names.has(stored.name) }
  }

  histories = evidence.histories.map(found => found.saves)
  var entries = List<Entry>()
  entries.reserve(lines.size)
  for done, line in lines {
    invariant entries.size == done

    // Findings are made from the evidence. `stays_true` carries them over to all of the names.
    invariant every index, entry in entries {
      entry.line_number == lines[index].number
        and entry.finding.is_true_of(lines[index], evidence.names)
    }

    finding = examine(line, old_readings.get(line.number), evidence)
    entries.push(Entry { line_number: line.number, finding })
  }

  prove every index, entry in entries { entry.finding.is_true_of(lines[index], names) } by {
    stays_true(entry.finding, lines[index], evidence.names, names)
  }

  proof origins.found_saves(evidence.names, evidence.histories)

  Recovery { histories, entries }
}

fn examine(line: Line, old_reading: PortSetting?, evidence: Evidence) -> Finding {
  // A plain name is never changed, and passes only if the old reader reads the same.
  claim if line.setting is some(stored) and is_plain(stored.name) {
    result == if old_reading == stored { :plain(stored) } else { :disputed(stored, old_reading) }
  }

  claim if is_covered(line, evidence.names) { result.is_true_of(line, evidence.names) }

  claim if result is :suspect(stored, :repaired(name)) {
    evidence.histories.size > 0
      and repair.was_replayed(
        PortSetting { ..stored, name },
        evidence.histories[0].saves,
        line.bytes,
      )
  }

  claim if result is :suspect(stored, :repaired_alone(name)) {
    repair.was_reproduced(PortSetting { ..stored, name }, line.bytes)
  }

  setting = line.setting else return :malformed(line.bytes)
  if not is_plain(setting.name) {
    return :suspect(setting, evidence.judge(line.bytes, setting))
  }

  proof origins.plain_says_nothing(setting.name)

  if old_reading == setting { :plain(setting) } else { :disputed(setting, old_reading) }
}

// The line's name is among `names`, if it says anything about the saves.
spec fn is_covered(line: Line, names: [[u8]]) -> Bool {
  stored = line.setting else return true
  names.has(stored.name) or origins.is_plain(stored.name) or not origins.has_original(stored.name)
}

// A plain name has no byte that any firmware escapes, so it says nothing about the saves.
fn is_plain(name: [u8]) -> Bool {
  claim result == origins.is_plain(name)

  not name.has('\\') and not name.has('|') and big5.is_typeable(name)
}

pub type Status = plain | intact | repaired | unresolved

pub fn Finding.status(self) -> Status {
  match self {
    :plain(_) => :plain
    :suspect(_, :intact) => :intact
    :suspect(_, :repaired(_) | :repaired_alone(_)) => :repaired
    :suspect(_, :ambiguous(_) | :conflicting(_) | :doubtful(_) | :unexplained | :not_replayed) =>
      :unresolved
    :disputed(_, _) | :malformed(_) => :unresolved
  }
}

// The port with its name recovered. Any name that wasn't repaired is left as it's stored.
pub fn Finding.recovered(self) -> PortSetting? {
  match self {
    :suspect(setting, :repaired(name) | :repaired_alone(name)) => PortSetting { ..setting, name }
    :plain(setting) | :disputed(setting, _) | :suspect(setting, _) => setting
    :malformed(_) => none
  }
}

// The names that the report says it could be, in that order.
pub fn Finding.candidates(self) -> List<List<u8>> {
  if self is :suspect(_, :ambiguous(names) | :conflicting(names) | :doubtful(names)) {
    names
  } else {
    []
  }
}

pub spec fn Recovery.is_numbered(self) -> Bool {
  every index, entry in @entries { entry.line_number == index + 2 }
}

// The header is line 1, and has no entry.
pub fn Recovery.finding_at(self, line_number: Size) -> read Finding? {
  @entries.get(line_number - 2)?.finding
}

// Nobody is handed a wrong name as resolved. Say that `typed` went through the saves in `series`.
// Then it's the name that's recovered, if it has no `|` straight after a character like 功. If it
// has, those saves must fit the file's other names too, or nothing else could have left these
// bytes. Otherwise it may not be (rule 4 in NOTES.md).
pub proof fn gives_what_was_typed(
  finding: Finding,
  line: Line,
  names: [[u8]],
  typed: PortSetting,
  series: history.Series,
) {
  require finding.is_true_of(line, names), finding.status() != :unresolved
  claim if line.setting is some(stored)
      and stored.number == typed.number
      and stored.vlan == typed.vlan
      and origins.becomes(typed.name, series, stored.name)
      and (not big5.has_bar_after_backslash(typed.name)
        or origins.fits(series, names)
        or every other: [u8] {
          if origins.could_be_alone(other, stored.name) { other == typed.name }
        }) {
    finding.recovered() == some(typed)
  }

  if finding is :suspect(stored, :repaired(name))
      and origins.becomes(typed.name, series, stored.name) {
    origins.one_has_a_bar(name, typed.name, stored.name)
  }
}

proof fn stays_true(finding: Finding, line: Line, kept: [[u8]], names: [[u8]]) {
  require finding.is_true_of(line, kept), origins.say_the_same(kept, names)
  claim finding.is_true_of(line, names)
}
