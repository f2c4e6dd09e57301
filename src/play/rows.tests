// Writing a row, and what I'm told to do next.
import ../helpers
import ../player
import ./test_game { friends_game, game_of, hotel_game, road_game }

const need_row_or_box =
  "No other way of lighting it fits, so you'll need another row or a bigger box."

test "a row that looks too hard to wire gets a warning, and may still be wired" {
  var game = game_of(["rest", "eat", "stay"])

  // Only the first S and T are lit alike, and the S that stays dark needs a fuse too.
  expect game.say("restasty").contains("lit this way it takes 7 fuses, and you have 4.")
  expect game.say("12334123").contains("It works!")
  game = hotel_game()
  expect not game.say("hmotel").contains("lit this way")
}

test "a row that looks too hard to wire is told whether it is" {
  (motel, row, answer) = each(
    (
      5,
      "hotbathtub",
      "It can be wired, if you light other copies of the letters.\n"
        + "Now wire it: type 10 digits from 1 to 3, one for each letter.",
    ),
    (7, "cabsinoes", need_row_or_box),
  )
  var game = road_game()

  // The answer is about the row, whatever its draft.
  game.say_all(["go {motel}", row, each("look", "set 1-8 1")])
  (needed, fuses) = if motel == 5 { (5, 3) } else { (7, 5) }
  expect game.say(row)
    .ends_with("lit this way it takes {needed} fuses, and you have {fuses}.\n{answer}")
}

test "I'm not told to wire a row that can't be wired, though I may draft it" {
  var game = road_game()
  _ = game.say("go 7")
  reply = game.say("cabsinoes")
  expect reply.ends_with(need_row_or_box) and not reply.contains("Now wire it")
  expect player.draft_in(game.respond("11_______")) == "11_______"
  _ = game.say("fuses 7")
  expect game.say("cabsinoes")
    .ends_with("Now wire it: type 9 digits from 1 to 7, one for each letter.")
}

test "with nine fuses, there's no bigger box to offer" {
  var game = game_of("a b c d e f g h i".words().list())
  expect game.say("abcdefghix")
    .ends_with("No other way of lighting it fits, so you'll need another row.")
}

test "a row that's too long to tell about keeps the question" {
  var game = hotel_game()
  [.., question, prompt] = game.respond("hmotel" + "x".repeat(1000)) else panic("no reply")
  expect question == "Can you light other copies of the letters? If not, you'll need another row."
  expect prompt.starts_with("Now wire it")
  expect game.draft() == "_".repeat(1006)
}

test "a new row's reply ends with what I can do next" (seed: Int) {
  set_time_limit(120s)
  (row, _, puzzle) = helpers.small_case(seed) else return
  var game = friends_game(puzzle)
  reply = game.respond(row)
  can_wire = player.can_finish(row, "_".repeat(row.size), puzzle.messages, puzzle.fuses)
  prompt = "Now wire it: type {row.size} digits from 1 to {puzzle.fuses}, one for each letter."
  expect reply.last() == if can_wire { prompt } else { need_row_or_box }
  expect reply.has(prompt) == can_wire
}
