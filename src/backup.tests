import ./legacy { Legacy }
import ./samples { Piece, Saves, encoded, spelled, stored_after }

fn name_in(line: Str) -> List<u8>? { parse_record(encoded(line))?.name }

test "a record has a port, a name and a VLAN" {
  expect parse_record("0|uplink|65535")
    == PortSetting { number: 0, name: encoded("uplink"), vlan: 65535 }
}

test "a name is taken as it's stored" {
  name = each("", "四樓", "3四", "成功", "會議", `功|`, `許\\\`, `a\|b`)
  expect name_in("1|{name}|10") == encoded(name)
}

test "half of a character doesn't stand in for a missing separator" {
  expect name_in(each("1|四10", "1|議四10", "四a|10")) is none
}

test "a number has to be one that the old writer could have written" {
  number = each("", "01", "+1", "-1", " 1", "1\r", "65536", "99999999999999999999999")
  expect name_in("{number}|a|1") is none
  expect name_in("1|a|{number}") is none
}

test "a line that was cut short isn't a record" {
  // This began as 四1F, whose second byte was escaped.
  expect parse(encoded("#PORTS\n1|功|1"))
    == [Line { number: 2, bytes: encoded("1|功|1"), setting: none }]
}

test "a backup begins with its header" {
  expect parse(each("", "#PORTS", "#PORTS\r\n", "1|a|1\n")) fails :no_header
  expect parse("#PORTS\n") == []
}

test "a second header is refused, even after a line that was cut short" {
  expect parse(concat([
    header,
    each("", "1|a|1\n", "1|a"),
    header,
    each("", "2|b|1\n"),
  ])) fails :second_header
}

test "a port may be named #PORTS" {
  typed = PortSetting { number: 1, name: encoded("#PORTS"), vlan: 1 }
  expect parse(Legacy.write([typed], [:v1])).map(line => line.setting) == [some(typed)]
}

test "every line is kept, whatever it holds" (pieces: List<List<u8>>) {
  body = pieces.flat_map(piece => concat([piece, "\n"]))
  if body.contains(header) {
    expect parse(concat([header, body])) fails :second_header
    return
  }

  lines = parse(concat([header, body]))
  expect lines.flat_map(line => concat([line.bytes, "\n"])) == body
  for index, line in lines { expect line.number == index + 2 }
}

test "whatever the C writer saves is read with its port and VLAN" (
  number: u16,
  pieces: List<Piece>,
  vlan: u16,
  saves: Saves,
) {
  typed = PortSetting { number, name: spelled(pieces), vlan }
  expect parse(Legacy.write([typed], saves)).map(line => line.setting)
    == [some(PortSetting { ..typed, name: stored_after(typed.name, saves) })]
}
