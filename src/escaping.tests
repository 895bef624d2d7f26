import ./samples { Piece, encoded, spelled, stored_after }

test "one layer comes off" {
  expect unescape(:v1, encoded(`許\\\ 功|`)) == encoded(`許\ 四`)
  expect unescape(:v2, encoded(`許\ 四 \|`)) == encoded("許 四 |")
  expect unescape(:v3, encoded(`許 功| 功\|`)) == encoded("許 四 功|")
}

test "bytes that a firmware never writes are refused" {
  expect unescape(:v1, encoded(each("許", "四", `許\\`))) is none
  expect unescape(:v2, encoded(each("許", "功|"))) is none
  expect unescape(:v3, encoded(each(`許\`, "四"))) is none
  expect unescape(each(Firmware.all), each(`a\b`, `a\`, "a|b", `a\\|b`)) is none
}

test "it undoes the C writer's last save" (pieces: List<Piece>, first: Firmware, second: Firmware) {
  name = spelled(pieces)
  expect unescape(first, stored_after(name, [first])) == name
  expect unescape(second, stored_after(name, [first, second])) == stored_after(name, [first])
}
