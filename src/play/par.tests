// How good par is, for the puzzles that friends set.
import ./test_game { hotel_game }

test "par is no longer than the sign that a friend left words out of" {
  var game = hotel_game()
  shown = game.visit(
    "clean beds tv, free beds tub open cheap, tub cheap, tv tub open, free clean tub cheap, "
      + "clean tub, clean beds tub cheap, 7"
  )
  expect shown.answer.size <= 27
}

test "a fuse for each word is enough, and more fuses don't make par worse than that" {
  (ending, fuses) = each((", 4", 4), ("", 8))
  var game = hotel_game()
  shown =
    game.visit("hot, hot tv, hot pool, tv pool, hot tv pool, cheap tv pool, cheap hot tv{ending}")
  expect shown.answer.size <= 14 and shown.fuses == fuses
  _ = game.say("cheap hot tv pool")
  expect game.say("11111 222 33 4444").contains("It works!")
}

test "words are compared by their letters, and share a fuse if they share their nights" {
  var game = hotel_game()
  shown = game.visit(
    "TV clean open coffee!, tv open, T.V. open rooms, tv open coffee, Clean rooms, "
      + "tv open rooms coffee, 4"
  )
  expect shown.answer.size <= 22
  _ = game.say("tv clean open rooms coffee")
  expect game.say("11 22222 1111 33333 444444").contains("It works!")
}

test "par is no longer than a sign that repeats a word, in any box that it fits" {
  var game = hotel_game()
  shown = game.visit(
    "free wifi no pets, no smoking, free wifi free breakfast no smoking, "
      + "free breakfast no smoking, free breakfast no pets no smoking"
  )
  expect shown.answer.size <= 36
  for fuses in [5, 4] {
    expect game.say("fuses {fuses}").contains("with {fuses} fuses.")
    expect game.read_puzzle().answer.size <= 36
  }

  _ = game.say("free wifi free breakfast no pets no smoking")
  expect game.say("11111111 2222222222222 333333 444444444").contains("It works!")
}

test "a box that my best sign of whole words fits is accepted" {
  var game = hotel_game()
  _ = game.visit("hot tub hot meals, hot showers, hot meals, hot meals hot showers, hot tub")
  game.say_all(["hot tub hot meals hot showers", "111111222222223333333333"])
  for fuses in [4, 3] {
    reply = game.say("fuses {fuses}")
    expect reply.contains("with {fuses} fuses.") and reply.contains("Your best: 24 letters")
    expect game.read_puzzle().answer.size <= 24
  }
}

test "the beam search sets par where a word sign is missing, longer or too big for the fuse box" {
  var game = hotel_game()
  expect game.visit(each("hot tub, tub hot", "hot tub, bathtub")).answer.size == 9
  expect game.say("friend hotel, motel, 1").starts_with("I found no sign")
}

test "a spare fuse isn't refused, and doesn't lengthen par" {
  (puzzle, par, most_fuses) = each(
    (
      "free coffee, free ice free parking, free parking, free ice free coffee, "
        + "free ice free coffee free parking, 3",
      28,
      4,
    ),
    (
      "free ice free parking, free ice free coffee, free parking, free coffee free parking, 3",
      28,
      4,
    ),
    ("heated stars, air con stars, stars, air con, hot meals heated, 5", 24, 7),
  )
  var game = hotel_game()
  shown = game.visit(puzzle)
  expect shown.answer.size <= par
  for fuses in shown.fuses + 1..=most_fuses {
    expect game.say("fuses {fuses}").contains("with {fuses} fuses.")
    expect game.read_puzzle().answer.size <= par
  }
}

test "a refusal names the smallest box that would be accepted" {
  puzzle = "a b c d, a, b, c, d, a b, c d"
  var game = hotel_game()
  _ = game.visit(puzzle)
  expect game.say(each("fuses 3", "fuses 1", "friend {puzzle}, 3"))
    == "I found no sign with so few fuses. 4 would be enough."
  expect game.say("fuses 4").contains("with 4 fuses.")
}
