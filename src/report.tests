import codec

// Reads a quoted name back, as the README tells a person to.
fn unquoted(text: Str) -> List<u8>? {
  inside = try (try text.strip_prefix(`"`)).strip_suffix(`"`)
  parts = inside.split('<').list()
  var bytes = copy parts[0].bytes
  for part in parts[1..] {
    (digits, rest) = part.cut('>')
    bytes.append(try codec.from_hex(digits))
    bytes.extend(try rest)
  }

  bytes
}

test "a name is shown in printable ASCII, and no byte is lost" (name: List<u8>) {
  expect unquoted(quoted(name)) == name
  expect quoted(name).bytes.all(byte => byte is ' '..='~')
}

test "and so is every name of two bytes" {
  for code in 0..65536 {
    name = copy u16(code).be_bytes()[..]
    expect unquoted(quoted(name)) == name
    expect quoted(name).bytes.all(byte => byte is ' '..='~')
  }
}
