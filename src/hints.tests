import random
import ./helpers { Word, text_of }
import ./player
import ./sign { FuseCount }
import ./view

fn check_hints(puzzle: Puzzle) {
  answer = view.wired_sign(puzzle.par_sign, puzzle.messages)
  tubes = player.sign_in(answer)
  var expected: List<Text> = ["Here's what each fuse does in my sign:"]
  var seen = Set<List<Text>>()
  for at, fuse in Set.of(tubes.map(tube => tube.fuse)).keys().sorted() {
    expect fuse == at + 1
    var lit_for = List<Text>()
    for night, message in puzzle.messages {
      if not player.strip_of(answer, "Night {night + 1}").pulled().has(fuse) {
        lit_for.push(message.text)
      }
    }

    expect not lit_for.is_empty() and not seen.has(lit_for)
    seen.add(lit_for)
    count = tubes.count(tube => tube.fuse == fuse).with_noun("letter")
    expected.push("  Fuse {fuse} lights {count} for {lit_for.join(" / ")}")
  }

  expect Hint.circuits.lines(puzzle) == expected

  var half = "", whole = ""
  for at, tube in tubes {
    half.add(" {[tube.letter, '_'][at % 2]}")
    whole.push_char(tube.letter)
  }

  expect Hint.half_row.lines(puzzle) == ["My row goes{half}."]
  expect Hint.whole_row.lines(puzzle)
    == ["My row is {whole}. Wire it, or type answer to see my wiring."]
}

type Words = List<Word<5>> where 2 <= it.size <= 5

test "every hint agrees with the picture of the answer" (words: Words, fuses: FuseCount) {
  texts = words.map(word => text_of(word))
  puzzle = Puzzle.parse(texts.map(text => text[..]), fuses) catch _ {
    expect fuses < words.size
    return
  }

  check_hints(puzzle)
}

test "the hint has a message for every fuse, though the beam search finds a sign with a spare one" {
  texts =
    "BBAAABABBAB BBAAAAABBBBABABBBAAB ABBAB BAAABBBBBABBBAAB BBAAAABBABBBAAB BAABBBABBBAB ABBAB"
  check_hints(Puzzle.parse(texts.words().list(), 7))
}

// Such a sign can spell a message in several ways, and the pulls that are shown needn't be those
// that it was built for.
test "the hints hold for phrases whose words are made of each other" (seed: Int) {
  set_time_limit(120s)
  var rng = random.new(seed), deck = "a b c ab ba bc ca aa abc".words().list()
  rng.shuffle(edit deck)
  texts = List.filled_by(rng.between(2, 7), _ => {
    sure = deck[rng.below(6)]
    deck[..6].filter(word => word == sure or rng.below(2) == 0).join(" ")
  })

  check_hints(Puzzle.parse(texts.map(text => text[..])))
}
