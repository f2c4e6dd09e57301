// `check` and `nudge`, and when they may give up.
import ../helpers
import ../player
import ./test_game { friends_game, game_of, hotel_game, road_game }

test "check follows a draft from blank to working" {
  var game = road_game()
  game.say_all(["go 5", "hotbathtub"])
  expect game.say("check") == "This row can be wired."
  game.say_all(["set 1-3 1", "set 4-7 2"])
  expect game.say("check") == "Your draft can be finished." and game.draft() == "1112222___"
  for line in ["set 8 2", "set 8-10 2"] {
    _ = game.say(line)
    expect game.say("check") == "This row can be wired, but not from your draft."
  }

  _ = game.say("set 8-10 3")
  expect game.say(each("check", "nudge")) == "Your draft works."
}

test "check and nudge know a hopeless row" {
  (motel, row, fuses) = each((7, "cabsinoes", 5), (1, "hmotelx", 3), (12, "novacancyevanon", 6))
  var game = road_game()
  game.say_all(["go {motel}", row])
  expect game.say(each("check", "nudge")) == "This row can't be wired with {fuses} fuses."
}

test "a nudge takes a letter off its fuse, but leaves the last blank to the player" {
  var game = hotel_game()
  game.say_all(["hmotel", "113333"])
  expect game.say("check") == "This row can be wired, but not from your draft."
  expect game.nudge() == "Take letter 2, M, off fuse 1." and game.draft() == "1_3333"
  expect game.say("nudge") == "One letter to go, and that one's yours."
  expect game.say("map").ends_with("par 6")
  expect game.respond("set 2 2").has("It works! 6 letters, right on par.")
}

test "a nudge heeds the letters to the right when it fills, and not when it blanks" {
  var game = hotel_game()
  game.say_all(["hmotel", "_____1"])
  expect game.nudge() == "Put letter 1, H, on fuse 2."
  expect game.nudge() == "Put letter 2, M, on fuse 3." and game.draft() == "23___1"
  _ = game.say("1____1")
  expect game.nudge() == "Take letter 6, L, off fuse 1." and game.draft() == "1_____"
}

test "nudges wire all but one letter at the last motel, and use up no hint" {
  set_time_limit(120s)
  var game = road_game()
  game.say_all(["go 12", "canynovacancyonean"])
  for _ in 0..17 { expect game.nudge().starts_with("Put letter") }
  expect game.nudge().starts_with("One letter to go") and game.draft() == "12223453453331266_"
  expect game.respond("set 18 6").has("It works! 18 letters, right on par.")
  expect game.say("hint").starts_with("Here's what each fuse does")
}

test "check and nudge agree with trying every wiring, until the nudges stop" (seed: Int) {
  set_time_limit(120s)
  (row, typed, puzzle) = helpers.small_case(seed) else return
  var game = friends_game(puzzle), draft = typed
  written = game.say(row)
  can_wire = player.can_finish(row, "_".repeat(row.size), puzzle.messages, puzzle.fuses)
  expect written.contains("No other way") != can_wire
  expect written.contains("It can be wired") == (can_wire and written.contains("lit this way"))
  _ = game.say(draft)
  map = game.say("map")
  loop {
    expect game.say("check") == player.check_reply(row, draft, puzzle.messages, puzzle.fuses)
    (step, next) = player.nudge_reply(row, draft, puzzle.messages, puzzle.fuses)
    reply = game.respond("nudge")
    expect game.draft() == next and game.say("map") == map
    if next == draft {
      expect reply == [step]
      return
    }

    expect reply[0] == step and player.draft_in(reply) == next
    draft = next
  }
}

test "a row may be too long to tell about, unless its draft works" {
  var game = game_of(["a", "aa"])
  game.say_all(["a".repeat(1001), "set 1 1"])
  expect game.say(each("check", "nudge")) == "I can't tell."
  expect game.draft() == "1" + "_".repeat(1000)
  game.say_all(["set 2 2", "set 3-1001 3"])
  expect game.say("check") == "Your draft works."
}

test "patience is endless for 30 letters at the twelve motels and random ones" {
  var game = road_game()
  game.say_all(["random", "next", "friend a, b"])
  for at, motel in game.motels() {
    expect (motel.patience_for(List.filled(30, 'A')) is :endless) == (at < 14)
    expect motel.patience_for(List.filled(31, 'A')) is :limited(_)
  }
}

test "patience is only endless with the box that a motel began with" {
  var game = road_game()
  game.say_all(["go 7", each("fuses 4", "fuses 6")])
  expect game.motels()[6].patience_for(['A']) is :limited(_)
  _ = game.say("fuses 5")
  expect game.motels()[6].patience_for(['A']) is :endless
}
