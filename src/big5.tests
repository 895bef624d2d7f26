import ./samples { stored_after }

fn setup_page_accepts(name: [u8]) -> Bool {
  _ = stored_after(name, [:v1]) catch _ { return false }
  true
}

test "it accepts just the names that the C code does, of all with one or two bytes" {
  for first in 0..256 {
    expect is_typeable([u8(first)]) == setup_page_accepts([u8(first)])
    for second in 0..256 {
      name = [u8(first), u8(second)]
      expect is_typeable(name) == setup_page_accepts(name)
    }
  }
}

test "and of longer ones" (name: List<u8>) { expect is_typeable(name) == setup_page_accepts(name) }
