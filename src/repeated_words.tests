import random
import ./helpers { messages_of }
import ./player

fn row_for(texts: [Str], fuses: FuseCount, steps: Size = usual_steps) -> Text? {
  letters.to_text(sign.row_of(try shortest_sign(messages_of(texts), fuses, steps)))
}

test "a word is repeated only where the box is too small to share it" {
  texts = ["free ice", "free parking"]
  expect row_for(texts, 1) is none
  expect row_for(texts, 2)?.size == "FREEICEFREEPARKING".size
  expect row_for(texts, 3)?.size == "FREEICEPARKING".size
}

test "a message may be spelled with the words of others" {
  expect row_for(["bathtub", "bath", "tub"], 2) == "BATHTUB"
  expect row_for(["no where", "now here", "now"], 2) == "NOWHERE"
}

test "a sign has up to ten words" {
  expect row_for(["a b a b a b a b a b", "a a"], 2) == "ABABABABAB"
  expect row_for(["a b a b a b a b a b", "c"], 2) is none
}

test "a search that runs out of steps keeps the shortest sign so far" {
  var rows = List.filled_by(100, steps => row_for(["lobster a", "a lobster"], 3, steps))
  rows.dedup()
  expect rows == [none, "LOBSTERALOBSTER", "ALOBSTERA"]
}

// These are the hardest that hill climbs found, for this search or a plainer one.
test "five notices leave steps to spare" {
  set_time_limit(120s)
  puzzle = each(
    "no pets no parking parking vacancy, no pets no parking parking, no pets no parking vacancy, "
      + "no parking parking vacancy, no vacancy parking vacancy, no pets parking vacancy, "
      + "no pets no vacancy no parking, no vacancy no parking parking vacancy, "
      + "no vacancy no parking",
    "free ice free wifi free coffee free parking, free ice free parking, free wifi free coffee, "
      + "free wifi free coffee free parking, free ice free coffee free parking, "
      + "free wifi free parking, free ice free wifi free parking, free ice hot showers, "
      + "free coffee free parking",
  )
  messages = messages_of(puzzle.split(',').list())
  var search = Search { fuses: each(1..=9), steps_left: usual_steps / 10 }
  expect search.run(messages, vocabulary_of(messages)) succeeds
}

// Tries every way to add up to `room` more words, and returns the length of the shortest that
// works.
fn shortest_by_trial(tubes: Sign, room: Int, messages: [Message], fuses: Int) -> Int? {
  if player.spells_all(tubes, messages) { return tubes.size }
  if room == 0 { return none }

  var lengths = List<Int>()
  highest = tubes.map(tube => tube.fuse).max() else 0
  for word in Set.of(messages.flat_map(message => message.words)) {
    for fuse in 1..=min(highest + 1, fuses) {
      longer = tubes + word.map(letter => Tube { letter, fuse })
      if shortest_by_trial(longer, room - 1, messages, fuses) is some(length) {
        lengths.push(length)
      }
    }
  }

  lengths.min()
}

test "no sign of four words is shorter, where words run together into others" (seed: Int) {
  set_time_limit(120s)
  var rng = random.new(seed), deck = ["a", "b", "ab", "ba", "aa"]
  rng.shuffle(edit deck)
  messages = List.filled_by(rng.between(2, 4), _ => {
    Message.parse(List.filled_by(rng.between(1, 3), _ => deck[rng.below(3)]).join(" "))
  })

  fuses = rng.between(1, 4)
  found = shortest_sign(messages, fuses)
  if found is some(built) { expect player.spells_all(built, messages) }
  if shortest_by_trial([], 4, messages, fuses) is some(length) {
    expect found is some(built) and built.size <= length
  }
}
