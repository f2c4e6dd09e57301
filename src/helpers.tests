// Short ways to write messages and signs in tests.
import random
import ./drafts { Draft }
import ./letters { Message }
import ./puzzle { Puzzle }
import ./sign { Fuse, Sign }

pub fn messages_of(texts: [Str]) -> List<Message> { texts.map(text => Message.parse(text)) }

pub fn sign_of(row: Str, wiring: Str) -> Sign {
  sign.wire(row.char_list(), wiring.bytes.map(digit => Fuse(Int(digit - '0'))))
}

pub fn draft_of(typed: Str) -> Draft { typed.chars.map(c => Fuse.of(try c.to_digit(10))) }

// Generated words have few letters, so that they overlap in many ways.
pub type Letter = a | b | c | d
pub type CommonLetter = Letter where it is not :d
pub type Word<longest> = List<CommonLetter> where 1 <= it.size <= longest

pub fn text_of(word: [Letter], alphabet: Str = "ABCD") -> Text {
  word.map(letter => "{alphabet.char_list()[Int(letter)]}").join("")
}

pub type FewFuses = Int where 1 <= it <= 4

// A row, a draft and a puzzle whose messages the row holds, all small enough to try every wiring.
// Returns none if the puzzle is refused.
pub fn small_case(seed: Int) -> (Text, Text, Puzzle)? {
  var rng = random.new(seed)
  fuses = rng.between(2, 4)
  alphabet = rng.between(2, 3)
  row = List.filled_by(rng.between(3, 10 - fuses), _ => ["A", "B", "C"][rng.below(alphabet)])
  messages = List.filled_by(rng.between(2, 4), _ => {
    sure = rng.below(row.size)
    kept =
      List.filled_by(row.size, at => if at == sure or rng.below(2) == 0 { row[at] } else { "" })
    Message.parse(kept.join(""))
  })

  wired = rng.below(5)
  draft = row.map(_ => if rng.below(4) < wired { "{rng.between(1, fuses)}" } else { "_" })
  (row.join(""), draft.join(""), Puzzle.new(messages, fuses) catch _ { return none })
}
