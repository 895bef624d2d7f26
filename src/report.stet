// Words a recovery for a person to read, or lists its names for another program.
import ./big5
import ./history { Save }
import ./legacy { PortSetting }
import ./recovery { Entry, Finding, Recovery, Status }
import ./repair { Outcome }

// Only a repaired name differs from the one that's stored.
pub spec fn row_for(finding: Finding) -> [u8] {
  match finding {
    :plain(stored) => row(stored.number, "plain", stored.name)
    :suspect(stored, :intact) => row(stored.number, "intact", stored.name)
    :suspect(stored, :repaired(name) | :repaired_alone(name)) =>
      row(stored.number, "repaired", name)
    :suspect(stored, _) | :disputed(stored, _) => row(stored.number, "unresolved", stored.name)
    :malformed(_) => "-\tunresolved\t\n"
  }
}

spec fn row(number: u16, status: [u8], name: [u8]) -> [u8] {
  decimal(number) + ['\t'] + status + ['\t'] + name + ['\n']
}

// A row for each entry. The name comes last, since an unresolved one may hold any byte but LF.
pub fn name_rows(found: Recovery) -> List<u8> {
  claim result == found.entries.flat_map(entry => row_for(entry.finding))

  found.entries.flat_map(entry => name_row(entry.finding))
}

fn name_row(finding: Finding) -> List<u8> {
  claim result == row_for(finding)

  status = finding.status().name
  match finding.recovered() {
    some(setting) => concat(["{setting.number}\t{status}\t", setting.name, "\n"])
    none => concat(["-\t{status}\t\n"])
  }
}

// The result is all printable ASCII, whatever the backup held.
pub fn describe(found: Recovery) -> Text {
  var text = "history: {describe_histories(found.histories)}\n"
  for entry in found.entries { text.add("{describe_entry(entry)}\n") }
  counts = Status.all.map(
    kind => "{found.entries.count(entry => entry.finding.status() == kind)} {kind.name}"
  )
  text + "total: {counts.join(", ")}\n"
}

pub fn describe_entry(entry: Entry) -> Text {
  "line {entry.line_number}: {entry.finding.status().name}: {describe_finding(entry.finding)}"
}

pub spec fn written_line(record_count: Int) -> [u8] {
  "wrote ".bytes
    + decimal(record_count)
    + (if record_count == 1 { " record\n" } else { " records\n" }).bytes
}

// The count is plain digits, as in the totals, where `with_noun` would add commas.
pub fn describe_written(record_count: Size) -> Text {
  claim result.bytes == written_line(record_count)

  if record_count == 1 { "wrote 1 record\n" } else { "wrote {record_count} records\n" }
}

fn describe_histories(histories: [List<Save>]) -> Text {
  if histories.is_empty() { return "none fits all of the names" }
  histories.map(saves => describe_saves(saves)).join(", or else ")
}

fn describe_saves(saves: [Save]) -> Text {
  steps = saves.map(save => save.map(firmware => firmware.name).join("/"))
  "at least {saves.size.with_noun("save", "saves")} ({steps.join(", then ")})"
}

fn describe_finding(finding: Finding) -> Text {
  // Whatever was found, the port is first shown as it's stored.
  claim if finding is :plain(stored) | :disputed(stored, _) | :suspect(stored, _) {
    result.starts_with(describe_setting(stored))
  }

  match finding {
    :plain(setting) => describe_setting(setting)
    :disputed(setting, none) => "{describe_setting(setting)} is missed by the old reader"
    :disputed(setting, some(other)) => "{describe_setting(setting)} is {describe_setting(other)} on VLAN {other.vlan} to the old reader"
    :suspect(setting, outcome) =>
      describe_setting(setting) + describe_outcome(setting.name, outcome)
    :malformed(line) => "{quoted(line)} isn't a whole record"
  }
}

fn describe_setting(setting: PortSetting) -> Text { "port {setting.number} {quoted(setting.name)}" }

fn describe_outcome(stored: [u8], outcome: Outcome) -> Text {
  match outcome {
    :intact => ""
    :repaired(name) => describe_repair(stored, name)
    :repaired_alone(name) => "{describe_repair(stored, name)}, by its own saves"
    :ambiguous(names) => " could be {alternatives(names)}"
    :conflicting(names) => " could be {alternatives(names)}, but the file has no one history"
    :doubtful(names) =>
      " could be {alternatives(names)}, since a port may have been named between saves"
    :unexplained => " can't have come from any saves"
    :not_replayed => " wasn't reproduced by the old writer"
  }
}

fn describe_repair(stored: [u8], name: [u8]) -> Text {
  strays = stored.size - name.size
  " becomes {quoted(name)}, less {strays.with_noun("backslash", "backslashes")}"
}

fn alternatives(names: [List<u8>]) -> Text { names.map(name => quoted(name)).join(" or ") }

// Shows a two-byte character as <B35C>, so that any backslash that's seen is a byte of its own.
fn quoted(bytes: [u8]) -> Text {
  var text = "\"", is_second = false
  for at, byte in bytes {
    is_first = not is_second and big5.is_lead(byte) and at + 1 < bytes.size
    if is_second {
      text.add("{hex(byte)}>")
    } else if is_first {
      text.add("<{hex(byte)}")
    } else if byte is ' '..='~' and byte is not '<' | '"' {
      text.push(byte)
    } else {
      text.add("<{hex(byte)}>")
    }

    is_second = is_first
  }

  text + "\""
}

fn hex(byte: u8) -> Text { byte.hex(2).upper_ascii() }

test quoted {
  [0xb3, 0x5c, 0x5c] => `"<B35C>\"`
  [0xc4, 0xb3, 0x7c] => `"<C4B3>|"`
  ['a', 0x1b, 0xb3]  => `"a<1B><B3>"`
  `<B3>"`            => `"<3C>B3><22>"`
}

test "a disagreement with the C code is described" {
  setting = PortSetting { number: 1, name: ['a'], vlan: 1 }
  expect describe_finding(:disputed(setting, PortSetting { number: 2, name: ['b'], vlan: 3 }))
    == `port 1 "a" is port 2 "b" on VLAN 3 to the old reader`
  expect describe_finding(:suspect(setting, :not_replayed))
    == `port 1 "a" wasn't reproduced by the old writer`
}
