fn letters_of(typed: Str) -> Text { to_text(Message.parse(typed).letters) }

test "a message is read in capitals, and only its letters count" {
  expect Message.parse("  no \t vacancy! ").text == "NO VACANCY!"
  expect letters_of("We're open, drive-in.") == "WEREOPENDRIVEIN"
}

test "an accented letter is one letter, however it's typed" {
  expect letters_of("caf\u{e9}") == "CAF\u{c9}"
  expect letters_of("cafe\u{301}") == "CAF\u{c9}"
}

test "a message has letters, and no digits, symbols or control characters" {
  expect Message.parse(each("", " ", "?!")) fails :no_letters
  expect Message.parse("room 6") fails :not_a_letter('6')
  expect Message.parse("b&b") fails :not_a_letter('&')
  expect Message.parse("a\u{1b}[2J") fails :not_a_letter('\u{1b}')
  expect "{TextError.not_a_letter('\u{1b}')}" == "The neon shop only bends letters, not U+001B."
}

test "a row holds a message if its letters come in order" {
  row = "NOVACANCY".char_list()
  expect earliest_places(row, "NANCY".char_list()) == [0, 3, 6, 7, 8]
  expect holds_in_order(row, "NANCY".char_list())
  expect earliest_places(row, "CANYON".char_list()) == [4, 5, 6, 8]
  expect not holds_in_order(row, "CANYON".char_list())
}

test "one place in the row can't serve twice in a message" {
  expect not holds_in_order("POL".char_list(), "POOL".char_list())
}
