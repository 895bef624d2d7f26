// Helpers that let the tests write Big5 as ordinary text.

// The second byte of the first four is a backslash, and of the next two a `|`.
table big5_code(character: Char) -> u16? {
  '許' => 0xb35c
  '功' => 0xa55c
  '蓋' => 0xbb5c
  '愧' => 0xb75c
  '四' => 0xa57c
  '會' => 0xb77c
  '議' => 0xc4b3
  '室' => 0xabc7
  '樓' => 0xbcd3
  '成' => 0xa6a8
  else => none
}

pub fn encoded(text: Str) -> List<u8> {
  var bytes = List<u8>()
  for character in text.chars {
    if big5_code(character) is some(code) {
      bytes.put_be16(code)
    } else {
      bytes.push(u8(Int(character)))
    }
  }

  bytes
}
