// Reads a whole backup, in place of the old reader.
import ./backup { Line }
import ./big5
import ./history { Save }
import ./legacy { Legacy, PortSetting }
import ./repair { Evidence, Outcome }

pub type Finding =
  | plain(PortSetting)
  | disputed(PortSetting, PortSetting?)  // A plain name, and what the old reader made of its line.
  | suspect(PortSetting, Outcome)
  | malformed(List<u8>)

pub data Entry { line_number: Int, finding: Finding }

// `histories` has each series of saves that fits the file.
pub data Recovery { histories: List<List<Save>>, entries: List<Entry> }

pub fn recover(file: [u8]) -> Recovery {
  lines = backup.parse(file)
  old_readings = Map.of(Legacy.read(file), reading => (reading.line_number, reading.setting))
  evidence =
    Evidence.gather(lines.filter_map(line => line.setting?.name).filter(name => not is_plain(name)))
  entries = lines.map(line => Entry {
    line_number: line.number,
    finding: examine(line, old_readings.get(line.number), evidence),
  })

  Recovery { histories: evidence.histories.map(found => found.saves), entries }
}

fn examine(line: Line, old_reading: PortSetting?, evidence: Evidence) -> Finding {
  // A plain name is never changed, and passes only if the old reader reads the same.
  claim if line.setting is some(stored) and is_plain(stored.name) {
    result == if old_reading == stored { :plain(stored) } else { :disputed(stored, old_reading) }
  }

  setting = line.setting else return :malformed(line.bytes)
  if not is_plain(setting.name) {
    return :suspect(setting, evidence.judge(line.bytes, setting))
  }

  if old_reading == setting { :plain(setting) } else { :disputed(setting, old_reading) }
}

// A plain name has no byte that any firmware escapes, so it says nothing about the saves.
fn is_plain(name: [u8]) -> Bool {
  not name.has('\\') and not name.has('|') and big5.is_typeable(name)
}

pub type Status = plain | intact | repaired | unresolved

pub fn Finding.status(self) -> Status {
  match self {
    :plain(_) => :plain
    :suspect(_, :intact) => :intact
    :suspect(_, :repaired(_)) => :repaired
    :suspect(_, :ambiguous(_) | :conflicting(_) | :unexplained | :not_replayed) => :unresolved
    :disputed(_, _) | :malformed(_) => :unresolved
  }
}

// The port with its name recovered. Any name that wasn't repaired is left as it's stored.
pub fn Finding.recovered(self) -> PortSetting? {
  match self {
    :suspect(setting, :repaired(name)) => PortSetting { ..setting, name }
    :plain(setting) | :disputed(setting, _) | :suspect(setting, _) => setting
    :malformed(_) => none
  }
}
