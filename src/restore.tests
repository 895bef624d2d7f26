import ./legacy { Firmware, OldReading }
import ./samples { Piece, Saves, encoded, spelled }

fn file_of(records: [Str]) -> List<u8> {
  encoded("#PORTS\n" + records.map(record => "{record}\n").join(""))
}

fn whole(records: [Str]) -> Restoration { :whole(file_of(records), records.size) }

fn restored(records: [Str], wanted: [Choice] = [], no_bars: Bool = false) -> Restoration {
  restore(recovery.recover(file_of(records)), wanted, no_bars)
}

fn pick(line_number: Size, n: Int) -> Choice { Choice { line_number, action: :pick(n) } }
fn clear(line_number: Size) -> Choice { Choice { line_number, action: :clear } }

fn Restoration.undecided_lines(self) -> List<Int> {
  if self is :undecided(entries) { entries.map(entry => entry.line_number) } else { [] }
}

test "a backup with no ports is restored as its header" { expect restored([]) == whole([]) }

test "an intact name gets the layer that the old reader removes" {
  expect restored(["1|許A|1", "2|四樓|2"]) == whole([`1|許\A|1`, "2|功|樓|2"])
}

test "every unresolved entry lacks a choice, but for a plain name that the old reader missed" {
  records = [`1|功\||1`, `2|a\b|1`, `3|c\`, "4|d|1", "", "5|e|1"]
  expect restored(records).undecided_lines() == [2, 3, 4, 6]
}

test "a plain name that the old reader reads differently lacks a choice" {
  other = PortSetting { number: 1, name: ['b'], vlan: 1 }
  Legacy.read.answer_next([OldReading { line_number: 2, setting: other }])
  expect restored(["1|a|1"]).undecided_lines() == [2]
}

test "so does a repair that the old writer doesn't reproduce" {
  Legacy.write.answer_next(file_of([]))
  expect restored([`1|許\|1`]).undecided_lines() == [2]
}

fn read_by_old_reader(file: [u8]) -> List<PortSetting> {
  Legacy.read(file).map(reading => reading.setting)
}

test "the old reader reads a restored backup as what was typed, unless a name is unresolved" (
  ports: List<(u16, List<Piece>, u16)>,
  saves: Saves,
) {
  typed = ports.map(((number, pieces, vlan)) => PortSetting { number, name: spelled(pieces), vlan })
  found = recovery.recover(Legacy.write(typed, saves))
  unresolved = found.entries.filter(entry => entry.finding.status() == :unresolved)
  match restore(found, [], false) {
    :whole(file, count) =>
      expect unresolved == [] and read_by_old_reader(file) == typed and count == typed.size
    :undecided(lacking) => expect unresolved != [] and lacking == unresolved
  }
}

// The name is ambiguous, doubtful, and in a file with no one history.
test "a pick takes that candidate, whichever way the name was flagged" {
  (neighbor, written): (Str, Str) = each(("a", "a"), (`a\|b`, `a\|b`), (`許\\\`, `許\`))
  records = [`1|功\||10`, "2|{neighbor}|20"]
  expect restored(records).undecided_lines() == [2]
  expect restored(records, [pick(2, 1)]) == whole([`1|功\\||10`, "2|{written}|20"])
  expect restored(records, [pick(2, 2)]) == whole(["1|功||10", "2|{written}|20"])
}

test "a choice is only for its own line, even if another has the same port and name" {
  records = [`1|功\||10`, `1|功\||10`, `1|功\||10`]
  expect restored(records, [pick(3, 2)]).undecided_lines() == [2, 4]
  expect restored(records, [clear(4), pick(3, 2), pick(2, 1)])
    == whole([`1|功\\||10`, "1|功||10", "1||10"])
}

test "a picked candidate that the old writer doesn't reproduce still lacks a choice" {
  found = recovery.recover(file_of([`1|功\||10`]))
  Legacy.write.answer_next(file_of(["1|功||10"]))
  expect restore(found, [pick(2, each(1, 2))], each(false, true)).undecided_lines() == [2]
}

test "a plain name that the old reader missed is written as it's stored" {
  expect restored([`x\`, "1|3樓|10"], [clear(2)]) == whole(["1|3樓|10"])
}

fn record_after(typed: PortSetting, saves: [Firmware]) -> List<u8> {
  Legacy.write([typed], saves)[backup.header.size..]
}

test "whenever ports were named, picking what was typed restores it" (
  ports: List<(u16, List<Piece>, u16, u8)>,
  saves: Saves,
) {
  var typed = List<PortSetting>(), file = file_of([])
  for (number, pieces, vlan, late) in ports {
    // A name that's typed with 功| between saves can be repaired wrongly (rule 4 in NOTES.md).
    setting = PortSetting { number, name: spelled(pieces), vlan }
    first = if ports.any(port => spelled(port.1).contains(encoded("功|"))) {
      0
    } else {
      late % saves.size
    }

    file.extend(record_after(setting, saves[first..]))
    typed.push(setting)
  }

  found = recovery.recover(file)
  var wanted = List<Choice>()
  for index, entry in found.entries {
    if entry.finding.candidates().find(typed[index].name) is some(at) {
      wanted.push(pick(index + 2, at + 1))
    }
  }

  expect restore(found, wanted, false) is :whole(bytes, _) and read_by_old_reader(bytes) == typed
}

test "--no-bars takes 四 over `功|`, whichever way the name was flagged" {
  (neighbor, written): (Str, Str) = each(("a", "a"), (`a\|b`, `a\|b`), (`許\\\`, `許\`))
  expect restored([`1|功\||10`, "2|{neighbor}|20"], no_bars: true)
    == whole(["1|功||10", "2|{written}|20"])
}

test "--no-bars gives way to an entry's own choice" {
  expect restored([`1|功\||10`, `2|功\||20`, `3|功\||30`], [pick(2, 1), clear(3)], no_bars: true)
    == whole([`1|功\\||10`, "2||20", "3|功||30"])
}

test "--no-bars leaves a repair that holds `功|` alone" {
  expect restored([`1|愧\|功||10`], no_bars: true) == whole([`1|愧\\|功||10`])
}

test "--no-bars doesn't clear or drop an entry that has no candidates" {
  expect restored([`1|a\b|10`, "noise", `2|功\||20`], no_bars: true).undecided_lines() == [2, 3]
}

// A lone original is only listed as a candidate if its replay failed.
test "--no-bars takes nothing if every candidate has such a bar" {
  Legacy.write.answer_next(file_of([]))
  found = recovery.recover(file_of([`1|愧\|功||10`, `2|許\|20`]))
  expect found.entries[0].finding.candidates() == [encoded("愧|四")]
  expect restore(found, [], true).undecided_lines() == [2]
}

test "a candidate that --no-bars takes has to be reproduced by the old writer too" {
  found = recovery.recover(file_of([`1|功\||10`]))
  Legacy.write.answer_next(file_of(["1|功||10"]))
  expect restore(found, [], true).undecided_lines() == [2]
}

test "whenever ports were named, --no-bars restores what was typed, if no name holds 功|" (
  ports: List<(u16, List<Piece>, u16, u8)>,
  saves: Saves,
) {
  var typed = List<PortSetting>(), file = file_of([])
  for (number, pieces, vlan, late) in ports {
    name = spelled(pieces).replace(encoded("功|"), encoded("功a|"))
    file.extend(record_after(PortSetting { number, name, vlan }, saves[late % saves.size..]))
    typed.push(PortSetting { number, name, vlan })
  }

  expect restore(recovery.recover(file), [], true) is :whole(bytes, _)
    and read_by_old_reader(bytes) == typed
}
