test "the limit is on whole characters, however they were sent" {
  whole = each("a", "강", "ᾂ").repeat(3)
  sent = each(whole, unicode.nfd(whole))
  expect compose(sent, 3) == whole
  expect compose(sent, 2) is none
}

// Otherwise text that fits could be refused.
test "no character has more parts than is allowed for" {
  for code in 0..=0x10FFFF {
    character = Char.of(u32(code)) else continue
    expect unicode.nfd("{character}").char_count() <= max_parts
  }
}
