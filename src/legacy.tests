// These tests call the real C code, and pin down its faults.
import ./samples { encoded }

fn backup_of(name: Str, saves: [Firmware]) -> List<u8> {
  Legacy.write([PortSetting { number: 1, name: encoded(name), vlan: 10 }], saves)
}

fn holding(stored: Str) -> List<u8> { encoded("#PORTS\n1|{stored}|10\n") }

test "a backup has a header and a line for each port" {
  settings = [
    PortSetting { number: 0, name: [], vlan: 65535 },
    PortSetting { number: 65535, name: encoded("3樓"), vlan: 0 },
  ]
  expect Legacy.write(settings, [:v1, :v2, :v3]) == encoded("#PORTS\n0||65535\n65535|3樓|0\n")
  expect Legacy.write([], [:v1]) == encoded("#PORTS\n")
}

test "each firmware escapes second bytes in its own way" {
  expect backup_of("許 四 |", [:v1]) == holding(`許\ 功| \|`)
  expect backup_of("許 四 |", [:v2]) == holding(`許\ 四 \|`)
  expect backup_of("許 四 |", [:v3]) == holding(`許 功| \|`)
}

test "a second byte that looks like a first byte doesn't hide the separator after it" {
  expect backup_of("議|", [each(Firmware.all)]) == holding(`議\|`)
}

test "each save adds a layer" {
  expect backup_of("許", [:v1, :v1]) == holding(`許\\\`)
  expect backup_of("許", [:v1, :v1, :v2]) == holding(`許\\\\\\\`)
  expect backup_of("許", [:v1, :v3]) == holding(`許\\`)
  expect backup_of("四", [:v1, :v2]) == holding(`功\\|`)
}

test "the setup page refuses backslashes, control characters and half characters" {
  name = each(`a\b`, `許\`, "a\nb", "\u{7f}", "\u{b3}", "\u{b3}1", "\u{ff}a")
  expect backup_of(name, [:v1]) fails NameRefused {}
}

fn names_read(backup: [u8]) -> List<List<u8>> {
  Legacy.read(backup).map(reading => reading.setting.name)
}

test "the old reader reads plain names, and one layer of escapes" {
  expect Legacy.read(holding("3樓")) == [
    OldReading {
      line_number: 2,
      setting: PortSetting { number: 1, name: encoded("3樓"), vlan: 10 },
    },
  ]
  expect names_read(backup_of("許四|", [:v1])) == [encoded("許四|")]
}

test "the old reader leaves strays, eats half of a character, or splits at it" {
  expect names_read(backup_of("許", [:v1, :v1])) == [encoded(`許\`)]
  expect names_read(backup_of("許A", [:v3])) == [encoded("\u{b3}A")]
  expect names_read(backup_of("四樓", [:v2])) == []
}

test "the old reader skips what it doesn't understand, and goes on counting lines" {
  backup = encoded("#PORTS\nnoise\n65536|a|1\n1|a|\n1|a|1\\\n2|b|1\n3|c|1\n4|d|1")
  expect Legacy.read(backup).map(reading => reading.line_number) == [7]
  expect Legacy.read("1|a|1\n") == []
}
