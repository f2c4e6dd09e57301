fn letters_of(typed: Str) -> Text { to_text(Message.parse(typed).letters) }

test "a message is read in capitals, and only its letters count" {
  expect Message.parse("  no \t vacancy! ").text == "NO VACANCY!"
  expect letters_of("We're open, drive-in.") == "WEREOPENDRIVEIN"
}

test "words are what spaces separate, and only their letters count" {
  words = Message.parse("- T.V. - drive-in,tv\u{3000}café ?").words
  expect words.map(word => to_text(word)) == ["TV", "DRIVEINTV", "CAFÉ"]
}

test "an accented letter is one letter, however it's typed" {
  expect letters_of("caf\u{e9}") == "CAF\u{c9}"
  expect letters_of("cafe\u{301}") == "CAF\u{c9}"
}

test "a letter whose capital has no character of its own is still a letter" {
  expect letters_of(each("μαΐου", "ΜΑΙ\u{308}\u{301}ΟΥ")) == "ΜΑΐΟΥ"
}

test "a Turkish İ isn't I, and the capital of i is I" {
  expect letters_of("İZMİR") == "İZMİR" and letters_of("izmir") == "IZMIR"
}

test "a letter with a separate mark is refused" {
  expect Message.parse("होटल") fails :not_a_letter('\u{94b}')
  expect Message.parse("ห้อง") fails :not_a_letter('\u{e49}')
}

test "a sharp s is SS, even as a capital" {
  expect letters_of(each("straße", "STRAẞE", "Strasse")) == "STRASSE"
}

test "a message has letters, and no digits, symbols or control characters" {
  expect Message.parse(each("", " ", "?!")) fails :no_letters
  expect Message.parse("room 6") fails :not_a_letter('6')
  expect Message.parse("b&b") fails :not_a_letter('&')
  expect Message.parse("a\u{1b}[2J") fails :not_a_letter('\u{1b}')
  expect "{TextError.not_a_letter('\u{1b}')}" == "The neon shop only bends letters, not U+001B."
}

test "a letter that can't be seen is refused by its number" {
  expect Message.parse("a\u{3164}b") fails :not_a_letter('\u{3164}')
  expect "{TextError.not_a_letter('\u{3164}')}" == "The neon shop only bends letters, not U+3164."
}

test "a row holds a message if its letters come in order" {
  row = "NOVACANCY".char_list()
  expect earliest_places(row, "NANCY".char_list()) == [0, 3, 6, 7, 8]
  expect holds_in_order(row, "NANCY".char_list())
  expect earliest_places(row, "CANYON".char_list()) == [4, 5, 6, 8]
  expect not holds_in_order(row, "CANYON".char_list())
}

test "one place in the row can't serve twice in a message" {
  expect not holds_in_order("POL".char_list(), "POOL".char_list())
}

// The message shows just the letters that are judged, and the player can type them back.
fn check_reads_back(typed: Str) {
  message = Message.parse(typed) catch _ { return }
  expect message.letters == message.text.char_list().filter(c => unicode.is_letter(c))
  expect not message.text.chars.any(c => c.is_unsafe_to_print() or unicode.is_default_ignorable(c))
  expect Message.parse(message.text) == message
  expect Message.parse(message.letters.map(c => "{c}").join(" ")).letters == message.letters
}

test "every character is ignored, refused, or a letter that can be seen and typed back" {
  var ignored = ""
  for code in 0..=0x10_ffff {
    c = Char.of(u32(code)) else continue
    check_reads_back("{c}")
    message = Message.parse("a{c}") catch _ { continue }
    if message.letters == ['A'] and not c.is_space() { ignored.push_char(c) }
  }

  expect ignored == "!',-.?’"
}

test "every letter is accepted, and is the same in either case and with its marks typed apart" {
  for code in 0..=0x10_ffff {
    c = Char.of(u32(code)) else continue
    if not unicode.is_letter(c) or unicode.is_default_ignorable(c) { continue }

    // Unicode keeps a few letters, such as Hindi's ड़, as a plainer letter and a separate mark.
    typed = "{c}"
    if unicode.nfc(typed).char_count() > 1 { continue }

    expected = letters_of(typed)
    for other in [unicode.lower(typed), unicode.upper(typed), unicode.nfd(typed)] {
      expect letters_of(other) == expected
    }
  }
}

// Accents, letters whose capitals are longer, and Hangul that composes, among ordinary characters.
const awkward: List<Char> =
  "aEéßẞŉǰαᾳΐıİ \t\u{a0}-’\u{301}\u{308}\u{323}\u{345}\u{1100}\u{1161}旅".char_list()

type Awkward = Int where 0 <= it < awkward.size
type AwkwardWord = List<Awkward> where it.size <= 5

test "a message reads back, however its characters combine" (word: AwkwardWord) {
  check_reads_back(to_text(word.map(at => awkward[at])))
}

test "a word's case makes no difference, however its characters combine" (word: AwkwardWord) {
  typed = unicode.nfd(to_text(word.map(at => awkward[at])))
  messages = [typed, unicode.nfc(typed), unicode.lower(typed), unicode.upper(typed)].map(text => {
    Message.parse(text) catch _ { return none }
  })

  expect messages.all(message => message == messages[0])
}
