import ./legacy { Firmware }
import ./samples { Piece, Saves, encoded, spelled, stored_after }

fn findings(file: [u8]) -> List<Finding> { recover(file).entries.map(entry => entry.finding) }

fn named(name: [u8]) -> PortSetting { PortSetting { number: 1, name, vlan: 1 } }

fn written(names: [List<u8>], saves: [Firmware]) -> List<u8> {
  Legacy.write(names.map(name => named(name)), saves)
}

// 功 is the only character in these tests' names whose second byte is a backslash.
fn has_bar_after_backslash(name: [u8]) -> Bool { name.contains(encoded("功|")) }

// The originals that a finding allows.
fn Finding.originals(self) -> List<List<u8>> {
  if self is :suspect(_, :ambiguous(names) | :conflicting(names) | :doubtful(names)) {
    return names.sorted()
  }

  if @status() != :unresolved and @recovered() is some(setting) { [setting.name] } else { [] }
}

test "a plain name that the old reader agrees with" {
  expect findings(encoded("#PORTS\n1|3樓|1\n")) == [:plain(named(encoded("3樓")))]
}

test "a plain name that the old reader loses is flagged" {
  // The old reader takes the backslash to escape the LF, and so swallows the next line.
  expect findings("#PORTS\nx\\\n1|a|1\n")
    == [:malformed(encoded(`x\`)), :disputed(named("a"), none)]
}

test "a plain name that the old reader reads differently is flagged" {
  Legacy.read.answer_next([OldReading { line_number: 2, setting: named("b") }])
  expect findings("#PORTS\n1|a|1\n") == [:disputed(named("a"), named("b"))]
}

test "a name with half of a character isn't plain" {
  expect findings(encoded("#PORTS\n1|\u{b3}1|1\n")) == [:suspect(named([0xb3, '1']), :unexplained)]
}

test "whatever the old writer saved is recovered, or flagged with its true original" (
  spellings: List<List<Piece>>,
  saves: Saves,
) {
  typed = spellings.map(pieces => spelled(pieces))
  found = findings(written(typed, saves))
  expect found.size == typed.size
  for index, finding in found { expect finding.originals().has(typed[index]) }
}

// Every list of 1 to `longest` of these items.
fn sequences<T: Copy>(items: [T], longest: Int) -> List<List<T>> {
  var found = List<List<T>>()
  for item in items {
    found.push([item])
    if longest > 1 {
      found.append(sequences(items, longest - 1).map(rest => rest + [item]))
    }
  }

  found
}

// The model undoes nothing. It runs the C writer forward on every case, and notes which names led
// to each file, and to each stored name by itself. A rival original may be spelled with more pieces
// than the true one, so the two spellings that can be confused each count as one.
test "the originals are just those that brute force finds, for every small file" {
  parts = ["a", "|", "功", "四", "功|", "議"].map(text => encoded(text))
  var sources = Map<List<u8>, List<List<List<u8>>>>()
  var sources_alone = Map<List<u8>, Set<List<u8>>>()
  for spelling in sequences(parts, 2) {
    name = spelling.flat_map(part => part)
    for saves in sequences(Firmware.all, 4) {
      sources_alone.get_or_insert(stored_after(name, saves), Set()).add(name)
      for neighbor in parts {
        typed: List<List<u8>> = [name, neighbor]
        sources.get_or_insert(written(typed, saves), []).push_unique(typed)
      }
    }
  }

  var ambiguous = 0, doubtful = 0
  for file, possible in sources {
    // A rival may also need one more save, so leave out the files that show all four.
    if file.contains(`\`.repeat(8)) { continue }
    for index, finding in findings(file) {
      stored = backup.parse(file)[index].setting else panic("the writer wrote a whole record")
      alone = sources_alone[stored.name].keys().sorted()
      together = Set.of(possible.map(names => names[index])).keys().sorted()
      is_doubtful = together.size == 1 and alone.size > 1 and has_bar_after_backslash(together[0])
      expected = if is_doubtful { alone } else { together }
      expect finding.originals() == expected
      expect (finding.status() == :unresolved) == (expected.size > 1)
      expect (finding is :suspect(_, :doubtful(_))) == is_doubtful
      if together.size > 1 { ambiguous += 1 }
      if is_doubtful { doubtful += 1 }
    }
  }

  expect ambiguous > 0 and doubtful > 0
}

// The same model, for two names that no saves have in common.
test "with no one history, a damaged name is repaired just if brute force finds one original" {
  parts = ["a", "|", "功", "四", "功|", "議"].map(text => encoded(text))
  var sources = Map<List<u8>, Set<List<u8>>>(), histories = Map<List<u8>, List<List<Firmware>>>()
  for spelling in sequences(parts, 2) {
    name = spelling.flat_map(part => part)
    for saves in sequences(Firmware.all, 4) {
      stored = stored_after(name, saves)
      sources.get_or_insert(stored, Set()).add(name)
      histories.get_or_insert(stored, []).push(saves)
    }
  }

  var repaired = 0, flagged = 0
  for stored, originals in sources {
    if stored.contains(`\`.repeat(8)) { continue }
    for neighbor in ["功", "四", `功\`, `\|`, `\\\|`].map(text => encoded(text)) {
      if histories[stored].any(saves => histories[neighbor].has(saves)) { continue }
      finding = findings(holding([stored, neighbor]))[0]
      expect finding.originals() == originals.keys().sorted()
      is_repairable = originals.size == 1 and not originals.has(stored)
      expect (finding is :suspect(_, :repaired_alone(_))) == is_repairable
      expect (finding is :suspect(_, :conflicting(_))) == (originals.size > 1)
      if is_repairable { repaired += 1 }
      if originals.size > 1 { flagged += 1 }
    }
  }

  expect repaired > 100 and flagged > 100
}

test "any bytes but a second header give one entry for each line" (body: List<u8>) {
  file = concat([encoded("#PORTS\n1|許\\|1\n2|"), body, "|1\n"])
  if body.contains(backup.header) {
    expect findings(file) fails :second_header
  } else {
    expect findings(file).size == file.count(byte => byte == '\n') - 1
  }
}

fn holding(stored: [List<u8>]) -> List<u8> {
  concat([backup.header, stored.flat_map(name => concat(["1|", name, "|1\n"]))])
}

fn recovered_names(file: [u8]) -> List<List<u8>> {
  findings(file).filter_map(finding => finding.recovered()?.name)
}

// The first may have been cut short, so that the second begins in the middle of a line.
test "however two backups are joined, neither causes a wrong repair in the other" {
  typed = ["四", "功", "|", "功|"].map(text => encoded(text))
  var backups = List<(List<u8>, List<u8>)>()
  for name in typed {
    for saves in sequences(Firmware.all, 2) { backups.push((name, written([name], saves))) }
  }

  for (first_name, first) in backups {
    for (second_name, second) in backups {
      for tail in ["", "2", "2|a", "2|a|1"] {
        found = findings(concat([first, tail, second])) catch backup.NotABackup(_) { [] }
        expect every index, finding in found {
          if finding.status() == :repaired {
            finding.recovered() == named(if index == 0 { first_name } else { second_name })
          }
        }
      }
    }
  }
}

test "a name that was really typed with `愧|` is flagged too, since it leaves the same file" {
  file =
    holding([stored_after(encoded("會議室"), [:v3, :v3]), stored_after(encoded("四樓"), [:v3])])
  lookalikes = [encoded("愧|議室"), encoded("四樓")]
  expect file == written(lookalikes, [:v3])
  expect findings(file).map(finding => finding.status()) == [:unresolved, :repaired]
  expect recovered_names(file) == [encoded(`愧\|議室`), encoded("四樓")]
}

// This shows where rule 4 in NOTES.md stops. The file is also one that had no rename.
test "a name that's typed with `功|` between saves can still be repaired wrongly" {
  file = holding([stored_after(encoded("許"), [:v1, :v1]), stored_after(encoded("功|"), [:v1])])
  lookalikes = [encoded("許"), encoded("四")]
  expect file == written(lookalikes, [:v1, :v1])
  expect recovered_names(file) == lookalikes
}

test "whenever two ports were named, each is resolved as it was typed, unless it was typed with 功|" {
  names = sequences(Piece.all, 2).map(pieces => spelled(pieces))
  var repairs = 0
  for saves in sequences(Firmware.all, 3) {
    for late in 0..saves.size {
      for older in names {
        for newer in Piece.all.map(piece => spelled([piece])) {
          typed = [older, newer]
          file = holding([stored_after(older, saves), stored_after(newer, saves[late..])])
          for index, finding in findings(file) {
            if finding.status() == :unresolved or has_bar_after_backslash(typed[index]) { continue }
            expect finding.recovered() == named(typed[index])
            if finding.status() == :repaired { repairs += 1 }
          }
        }
      }
    }
  }

  expect repairs > 1000
}

test "whenever ports were named, a wrong repair needs a name with 功| that's ambiguous by itself" (
  ports: List<(List<Piece>, u8)>,
  saves: Saves,
) {
  stored = ports.map(((pieces, late)) => stored_after(spelled(pieces), saves[late % saves.size..]))
  for index, finding in findings(holding(stored)) {
    expect finding is not :suspect(_, :unexplained | :not_replayed)
    typed = spelled(ports[index].0)
    if has_bar_after_backslash(typed) and history.infer([stored[index]]).size > 1 { continue }
    if finding.status() != :unresolved { expect finding.recovered() == named(typed) }
  }
}

test "the old reader has to agree on a plain name's line, port and VLAN too" {
  (line_number, setting) = each(
    (3, named("a")),
    (2, PortSetting { ..named("a"), number: 2 }),
    (2, PortSetting { ..named("a"), vlan: 2 }),
  )
  Legacy.read.answer_next([OldReading { line_number, setting }])
  expect findings("#PORTS\n1|a|1\n") is [:disputed(_, _)]
}
