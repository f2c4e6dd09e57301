// Turns what people type into neon letters, and finds a message in a row of them.
import unicode

// The letters of something that spaces separate, so T.V. and TV are one word.
pub type Word = List<Char>

// Something to be spelled. `text` is for reading, and only `letters` need a place on the sign.
pub type Message {
  pub readonly text: Text,
  pub readonly letters: List<Char>,
  pub readonly words: List<Word>,
} where letters.size > 0
  // What's judged is what the player reads, without its spaces and punctuation.
  claim @letters == @text.chars.remaining().filter(c => not is_filler(c))
  claim every c in @letters { unicode.is_letter(c) and is_visible(c) }
  claim @words.flat_map(word => word) == @letters

pub type TextError = no_letters | not_a_letter(Char)

TextError is Shown {
  fn text(self) -> Text {
    match self {
      :no_letters => "There are no letters in that."
      :not_a_letter(c) if is_visible(c) => "The neon shop only bends letters, not '{c}'."
      :not_a_letter(c) => "The neon shop only bends letters, not U+{Int(c).hex(4).upper_ascii()}."
    }
  }
}

// Unicode counts a few blanks as letters, such as the Hangul filler.
fn is_visible(c: Char) -> Bool {
  unicode.is_printable(c) and not unicode.is_default_ignorable(c)
}

// Spaces and punctuation help people to read a phrase, and take no room on a sign.
fn is_filler(c: Char) -> Bool {
  c.is_space() or c is '\'' | '’' | '-' | '.' | ',' | '!' | '?'
}

// Gives one spelling for every case of a text, with each accented letter as one Char. A few
// letters, such as ΐ, have no capital that's one Char, so they stay small.
fn in_capitals(text: Str) -> Text {
  caseless = unicode.nfc(unicode.fold_full(unicode.nfd(text)))
  unicode.nfc(to_text(caseless.chars.map(c => unicode.upper_char(c))))
}

fn words_in(text: [Char]) -> List<Word> {
  claim result.flat_map(word => word) == text.filter(c => not is_filler(c))

  var words = List<Word>(), word = Word()
  for at, c in text {
    invariant words.flat_map(each => each) + word == text[..at].filter(each => not is_filler(each))

    if not is_filler(c) { word.push(c) }
    if c.is_space() and not word.is_empty() { words.push(replace(edit word, [])) }
  }

  if not word.is_empty() { words.push(word) }
  words
}

pub fn Message.parse(typed: Str) -> Message {
  text = in_capitals(unicode.words(typed).join(" "))
  letters = text.char_list().filter(c => not is_filler(c))
  for c in letters {
    if not (unicode.is_letter(c) and is_visible(c)) { fail TextError.not_a_letter(c) }
  }

  if letters.is_empty() { fail TextError.no_letters }
  Message { text, letters, words: words_in(text.char_list()) }
}

pub fn to_text(letters: [Char]) -> Text { letters.map(letter => "{letter}").join("") }

// Writes a row as it can be typed. Some letters, such as Hangul jamo, are read as one if they stand
// side by side, so a row that has them is spaced out.
pub fn row_text(row: [Char]) -> Text {
  joined = to_text(row)
  if in_capitals(joined) == joined { joined } else { row.map(letter => "{letter}").join(" ") }
}

// How many of the wanted letters are found, if each is taken at the first chance.
pub spec fn found_count(row: [Char], wanted: [Char]) -> Int {
  claim 0 <= result <= wanted.size

  last = row.last() else return 0
  before = found_count(row[..row.size - 1], wanted)
  if before < wanted.size and wanted[before] == last { before + 1 } else { before }
}

pub spec fn is_held(row: [Char], wanted: [Char]) -> Bool { found_count(row, wanted) == wanted.size }

pub spec fn holds_all(row: [Char], messages: [Message]) -> Bool {
  every message in messages { is_held(row, message.letters) }
}

// Returns the earliest places in the row that spell the wanted letters in order. If the row runs
// out first, there are fewer places than letters.
pub fn earliest_places(row: [Char], wanted: [Char]) -> List<Size> {
  claim result.size == found_count(row, wanted)
  claim every nth, place in result { place < row.size and row[place] == wanted[nth] }
  claim every nth in 1..result.size { result[nth - 1] < result[nth] }

  var places = List<Size>()
  for at, letter in row {
    if places.size < wanted.size and wanted[places.size] == letter { places.push(at) }
  }

  places
}

pub fn holds_in_order(row: [Char], wanted: [Char]) -> Bool {
  claim result == is_held(row, wanted)

  earliest_places(row, wanted).size == wanted.size
}

pub fn holds_every_message(row: [Char], messages: [Message]) -> Bool {
  claim result == holds_all(row, messages)

  messages.all(message => holds_in_order(row, message.letters))
}
