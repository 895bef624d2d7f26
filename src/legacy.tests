// These tests call the real C code, and pin down its faults.
import ./samples { encoded }

fn backup_of(name: Str, saves: [Firmware]) -> List<u8> {
  Legacy.write([PortSetting { number: 1, name: encoded(name), vlan: 10 }], saves)
}

fn holding(stored: Str) -> List<u8> { encoded("#PORTS\n1|{stored}|10\n") }

test "a backup has a header and a line for each port" {
  settings = [
    PortSetting { number: 0, name: [], vlan: 65535 },
    PortSetting { number: 65535, name: encoded("3樓"), vlan: 0 },
  ]
  expect Legacy.write(settings, [:v1, :v2, :v3]) == encoded("#PORTS\n0||65535\n65535|3樓|0\n")
  expect Legacy.write([], [:v1]) == encoded("#PORTS\n")
}

test "each firmware escapes second bytes in its own way" {
  expect backup_of("許 四 |", [:v1]) == holding(`許\ 功| \|`)
  expect backup_of("許 四 |", [:v2]) == holding(`許\ 四 \|`)
  expect backup_of("許 四 |", [:v3]) == holding(`許 功| \|`)
}

test "a second byte that looks like a first byte doesn't hide the separator after it" {
  expect backup_of("議|", [each(Firmware.all)]) == holding(`議\|`)
}

test "each save adds a layer" {
  expect backup_of("許", [:v1, :v1]) == holding(`許\\\`)
  expect backup_of("許", [:v1, :v1, :v2]) == holding(`許\\\\\\\`)
  expect backup_of("許", [:v1, :v3]) == holding(`許\\`)
  expect backup_of("四", [:v1, :v2]) == holding(`功\\|`)
}

test "the setup page refuses backslashes, control characters and half characters" {
  name = each(`a\b`, `許\`, "a\nb", "\u{7f}", "\u{b3}", "\u{b3}1", "\u{ff}a")
  expect backup_of(name, [:v1]) fails NameRefused {}
}
