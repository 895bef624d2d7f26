import ./samples { Piece, encoded, spelled, stored_after }

test "one layer comes off" {
  expect unescape(:v1, encoded(`許\\\ 功|`)) == encoded(`許\ 四`)
  expect unescape(:v2, encoded(`許\ 四 \|`)) == encoded("許 四 |")
  expect unescape(:v3, encoded(`許 功| 功\|`)) == encoded("許 四 功|")
}

test "bytes that a firmware never writes are refused" {
  expect unescape(:v1, encoded(each("許", "四", `許\\`))) is none
  expect unescape(:v2, encoded(each("許", "功|"))) is none
  expect unescape(:v3, encoded(each(`許\`, "四"))) is none
  expect unescape(each(Firmware.all), each(`a\b`, `a\`, "a|b", `a\\|b`)) is none
}

test "it undoes the C writer's last save" (pieces: List<Piece>, first: Firmware, second: Firmware) {
  name = spelled(pieces)
  expect unescape(first, stored_after(name, [first])) == name
  expect unescape(second, stored_after(name, [first, second])) == stored_after(name, [first])
}

// Every proof rests on `escaped`, and `unescape` is proved to be its exact inverse. So this
// compares `escaped` with the C writer. The `|` shows whether both saw the character end in the
// same place.
test "it agrees with the C writer on every character that can be typed" {
  firmware = each(Firmware.all)
  var characters = 0
  for code in 0..65536 {
    name: List<u8> = if code < 256 {
      [u8(code), '|']
    } else {
      [u8(code / 256), u8(code % 256), '|']
    }

    if 0x80 <= code < 0x8100 or not big5.is_typeable(name) { continue }
    once = stored_after(name, [firmware])
    expect unescape(firmware, once) == name
    expect unescape(firmware, stored_after(name, [firmware, firmware])) == once
    characters += 1
  }

  expect characters == 94 + 126 * 157
}
