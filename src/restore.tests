import ./legacy { OldReading }
import ./samples { Piece, Saves, encoded, spelled }

fn file_of(records: [Str]) -> List<u8> {
  encoded("#PORTS\n" + records.map(record => "{record}\n").join(""))
}

fn restored(records: [Str]) -> Restoration { restore(recovery.recover(file_of(records)).entries) }

fn Restoration.undecided_lines(self) -> List<Int> {
  if self is :undecided(entries) { entries.map(entry => entry.line_number) } else { [] }
}

test "a backup with no ports is restored as its header" {
  expect restored([]) == :whole(file_of([]))
}

test "an intact name gets the layer that the old reader removes" {
  expect restored(["1|許A|1", "2|四樓|2"]) == :whole(file_of([`1|許\A|1`, "2|功|樓|2"]))
}

test "every unresolved entry lacks a choice, but for a plain name that the old reader missed" {
  records = [`1|功\||1`, `2|a\b|1`, `3|c\`, "4|d|1", "", "5|e|1"]
  expect restored(records).undecided_lines() == [2, 3, 4, 6]
}

test "a plain name that the old reader reads differently lacks a choice" {
  other = PortSetting { number: 1, name: ['b'], vlan: 1 }
  Legacy.read.answer_next([OldReading { line_number: 2, setting: other }])
  expect restored(["1|a|1"]).undecided_lines() == [2]
}

test "so does a repair that the old writer doesn't reproduce" {
  Legacy.write.answer_next(file_of([]))
  expect restored([`1|許\|1`]).undecided_lines() == [2]
}

fn read_by_old_reader(file: [u8]) -> List<PortSetting> {
  Legacy.read(file).map(reading => reading.setting)
}

test "the old reader reads a restored backup as what was typed, unless a name is unresolved" (
  ports: List<(u16, List<Piece>, u16)>,
  saves: Saves,
) {
  typed = ports.map(((number, pieces, vlan)) => PortSetting { number, name: spelled(pieces), vlan })
  entries = recovery.recover(Legacy.write(typed, saves)).entries
  unresolved = entries.filter(entry => entry.finding.status() == :unresolved)
  match restore(entries) {
    :whole(file) => expect unresolved == [] and read_by_old_reader(file) == typed
    :undecided(lacking) => expect unresolved != [] and lacking == unresolved
  }
}
