test "blank lines, surrounding white space and repeats are ignored, and case isn't" {
  found = parse(" Bronze2027a\t\r\n\n \r\nBronze2027a\n\u{a0}Bronze2027b")
  expect found.listed.size == 2 and found.lists(hash_code(each("Bronze2027a", "Bronze2027b")))
  expect not found.lists(hash_code(each("bronze2027a", "Bronze2027", "Bronze2027ab", "")))
}

expect parse(each("", "\n", " \n\n")).listed.is_empty()

test "a code has 8 to 64 characters" {
  expect parse("q".repeat(each(8, 64))).listed.size == 1
  expect parse("q".repeat(each(7, 65))) fails BadLine { number: 1 }
}

test "a code has only ASCII letters and digits, and a bad line's number counts blank ones" {
  for byte in 0..=255 {
    contents = concat(["Bronze2027a\r\n\nBronze", [u8(byte)], "2027\n"])
    if byte is 48..=57 | 65..=90 | 97..=122 {
      expect parse(contents).listed.size == 2
    } else {
      expect parse(contents) fails BadLine { number: 3 }
    }
  }
}
