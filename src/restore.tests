import ./legacy { OldReading }
import ./samples { Piece, Saves, encoded, spelled }

fn file_of(records: [Str]) -> List<u8> {
  encoded("#PORTS\n" + records.map(record => "{record}\n").join(""))
}

fn restored(records: [Str], wanted: [Choice] = []) -> Restoration {
  restore(recovery.recover(file_of(records)), wanted)
}

fn pick(line_number: Size, n: Int) -> Choice { Choice { line_number, action: :pick(n) } }
fn clear(line_number: Size) -> Choice { Choice { line_number, action: :clear } }

fn Restoration.undecided_lines(self) -> List<Int> {
  if self is :undecided(entries) { entries.map(entry => entry.line_number) } else { [] }
}

test "a backup with no ports is restored as its header" {
  expect restored([]) == :whole(file_of([]))
}

test "an intact name gets the layer that the old reader removes" {
  expect restored(["1|許A|1", "2|四樓|2"]) == :whole(file_of([`1|許\A|1`, "2|功|樓|2"]))
}

test "every unresolved entry lacks a choice, but for a plain name that the old reader missed" {
  records = [`1|功\||1`, `2|a\b|1`, `3|c\`, "4|d|1", "", "5|e|1"]
  expect restored(records).undecided_lines() == [2, 3, 4, 6]
}

test "a plain name that the old reader reads differently lacks a choice" {
  other = PortSetting { number: 1, name: ['b'], vlan: 1 }
  Legacy.read.answer_next([OldReading { line_number: 2, setting: other }])
  expect restored(["1|a|1"]).undecided_lines() == [2]
}

test "so does a repair that the old writer doesn't reproduce" {
  Legacy.write.answer_next(file_of([]))
  expect restored([`1|許\|1`]).undecided_lines() == [2]
}

fn read_by_old_reader(file: [u8]) -> List<PortSetting> {
  Legacy.read(file).map(reading => reading.setting)
}

test "the old reader reads a restored backup as what was typed, unless a name is unresolved" (
  ports: List<(u16, List<Piece>, u16)>,
  saves: Saves,
) {
  typed = ports.map(((number, pieces, vlan)) => PortSetting { number, name: spelled(pieces), vlan })
  found = recovery.recover(Legacy.write(typed, saves))
  unresolved = found.entries.filter(entry => entry.finding.status() == :unresolved)
  match restore(found, []) {
    :whole(file) => expect unresolved == [] and read_by_old_reader(file) == typed
    :undecided(lacking) => expect unresolved != [] and lacking == unresolved
  }
}

// The name is ambiguous, doubtful, and in a file with no one history.
test "a pick takes that candidate, whichever way the name was flagged" {
  (neighbor, written): (Str, Str) = each(("a", "a"), (`a\|b`, `a\|b`), (`許\\\`, `許\`))
  records = [`1|功\||10`, "2|{neighbor}|20"]
  expect restored(records).undecided_lines() == [2]
  expect restored(records, [pick(2, 1)]) == :whole(file_of([`1|功\\||10`, "2|{written}|20"]))
  expect restored(records, [pick(2, 2)]) == :whole(file_of(["1|功||10", "2|{written}|20"]))
}

test "a choice is only for its own line, even if another has the same port and name" {
  records = [`1|功\||10`, `1|功\||10`, `1|功\||10`]
  expect restored(records, [pick(3, 2)]).undecided_lines() == [2, 4]
  expect restored(records, [clear(4), pick(3, 2), pick(2, 1)])
    == :whole(file_of([`1|功\\||10`, "1|功||10", "1||10"]))
}

test "a picked candidate that the old writer doesn't reproduce still lacks a choice" {
  found = recovery.recover(file_of([`1|功\||10`]))
  Legacy.write.answer_next(file_of(["1|功||10"]))
  expect restore(found, [pick(2, each(1, 2))]).undecided_lines() == [2]
}

test "a plain name that the old reader missed is written as it's stored" {
  expect restored([`x\`, "1|3樓|10"], [clear(2)]) == :whole(file_of(["1|3樓|10"]))
}

test "whenever ports were named, picking what was typed restores it" (
  ports: List<(u16, List<Piece>, u16, u8)>,
  saves: Saves,
) {
  var typed = List<PortSetting>(), file = file_of([])
  for (number, pieces, vlan, late) in ports {
    // A name that's typed with 功| between saves can be repaired wrongly (rule 4 in NOTES.md).
    setting = PortSetting { number, name: spelled(pieces), vlan }
    first = if ports.any(port => spelled(port.1).contains(encoded("功|"))) {
      0
    } else {
      late % saves.size
    }

    file.extend(Legacy.write([setting], saves[first..])[backup.header.size..])
    typed.push(setting)
  }

  found = recovery.recover(file)
  var wanted = List<Choice>()
  for index, entry in found.entries {
    if entry.finding.candidates().find(typed[index].name) is some(at) {
      wanted.push(pick(index + 2, at + 1))
    }
  }

  expect restore(found, wanted) is :whole(bytes) and read_by_old_reader(bytes) == typed
}
