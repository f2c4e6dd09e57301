import random

test "par is the length of the sign that was built" {
  puzzle = Puzzle.parse(["rest", "eat", "stay"])
  expect puzzle.fuses == 4 and puzzle.par() == 8
  expect Puzzle.parse(["rest", "eat", "stay"], 5).par() == 7
}

test "a puzzle has two to nine messages" {
  expect Puzzle.parse([]) fails PuzzleError.message_count(0)
  expect Puzzle.parse(["a"]) fails PuzzleError.message_count(1)
  expect Puzzle.parse("a b c d e f g h i".words().list()).fuses == 9
  expect Puzzle.parse("a b c d e f g h i j".words().list()) fails PuzzleError.message_count(10)
}

test "a puzzle with no known answer is refused" {
  expect Puzzle.parse(["rest", "eat", "stay"], 2) fails PuzzleError.too_few_fuses(3)
}

test "two messages may have the same letters" {
  expect Puzzle.parse(["no where", "now here"], 1).par() == 7
}

test "par doesn't count a letter that's dark on every night" {
  texts = ["pool ice", "pool coffee", "pool", "ice hot", "coffee ice hot", "pool ice hot", "ice"]

  // The beam search comes to POOLICOFFEEICEHOT, whose first I no message needs.
  expect Puzzle.parse(texts).par() <= "POOLCOFFEEICEHOT".size
}

// Some of these hold others, or run together into others.
const motel_words =
  "free clean beds tv tub open cheap hot pool rooms coffee ice no now here where a"

// Writes a word as one friend or another might.
fn respelled(word: Str, edit rng: random.Rng) -> Text {
  match rng.below(5) {
    0 => word.upper_ascii()
    1 => word.chars.map(c => "{c}.").join("")
    2 => "{word}! -"
    else => word
  }
}

// What a sign shows on some nights, each with some of its fuses pulled, and the fuses and letters
// that it needs for them.
data Readings { nights: List<List<Text>>, fuses: Int, length: Int }

fn read_off(hidden: [(Str, Int)], night_count: Int, edit rng: random.Rng) -> Readings {
  var nights = List<List<Text>>(), nights_of = Map<Int, List<Int>>()
  while nights.size < night_count {
    is_lit = List.filled_by(max_fuses, _ => rng.below(2) == 0)
    lit = hidden.filter(((_, fuse)) => is_lit[fuse])
    for (_, fuse) in lit { nights_of.get_or_insert(fuse, []).push_unique(nights.size) }
    if not lit.is_empty() { nights.push(lit.map(((part, _)) => "{part}")) }
  }

  length =
    hidden.sum(((part, fuse)) => if nights_of.has(fuse) { part.replace(" ", "").size } else { 0 })
  Readings { nights, fuses: Set.of(nights_of.values()).size, length }
}

test "a puzzle made by leaving words out of a sign is accepted, and its par is no longer" (
  seed: Int,
  has_usual_box: Bool,
) {
  set_time_limit(120s)
  var rng = random.new(seed), deck = motel_words.words().list()
  rng.shuffle(edit deck)
  night_count = rng.between(2, max_messages)
  hidden = deck[..rng.between(2, 12)].map(word => (word, rng.below(usual_fuses(night_count))))
  readings = read_off(hidden, night_count, edit rng)
  texts = readings.nights.map(lit => lit.map(word => respelled(word, edit rng)).join(" "))
  fuses: FuseCount? = if has_usual_box { none } else { readings.fuses }
  expect Puzzle.parse(texts.map(text => text[..]), fuses).par() <= readings.length
}

// Sets messages that are read off a sign, with the smallest box that it fits, or one more fuse.
fn check_read_off(hidden: [(Str, Int)], edit rng: random.Rng) {
  readings = read_off(hidden, rng.between(2, max_messages), edit rng)
  var texts = List<Text>()
  for lit in readings.nights {
    // Spaces are free, so the sign's words can run together once some message has had them.
    is_known = lit.all(part => texts.any(text => " {text} ".contains(" {part} ")))
    texts.push(lit.join(if is_known and rng.below(3) == 0 { "" } else { " " }))
  }

  fuses = min(readings.fuses + rng.below(2), max_fuses)
  expect Puzzle.parse(texts.map(text => text[..]), fuses).par() <= readings.length
}

const notices = """
  free wifi, free breakfast, free ice, free coffee, free parking, no pets, no smoking, no parking,
  no vacancy, vacancy, hot tub, hot meals, hot showers, hot coffee
  """

test "a puzzle that's read off three to five notices is accepted, and its par is no longer" (
  seed: Int,
) {
  set_time_limit(120s)
  var rng = random.new(seed), deck = notices.split(',').map(notice => notice.trim())
  rng.shuffle(edit deck)
  check_read_off(List.filled_by(rng.between(3, 5), at => (deck[at], at)), edit rng)
}

test "a puzzle read off up to ten words, with repeats, is accepted, and its par is no longer" (
  seed: Int,
) {
  set_time_limit(120s)
  var rng = random.new(seed), deck = motel_words.words().list()
  rng.shuffle(edit deck)
  different = rng.between(4, 8)
  fuses = rng.between(2, 6)
  hidden = List.filled_by(rng.between(2, 10), _ => (deck[rng.below(different)], rng.below(fuses)))
  check_read_off(hidden, edit rng)
}
