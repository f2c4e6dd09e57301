// `fuses`, and the work that a smaller box sets aside.
import ../player
import ./test_game { hotel_game, road_game, set_aside }

test "spare fuses let a hopeless row be wired" {
  var game = road_game()
  game.say_all(["go 7", "cabsinoes", "11_______"])
  expect game.say("check") == "This row can't be wired with 5 fuses."
  reply = game.respond("fuses 7")
  expect reply[0] == "Motel 7: Lake Lucky" and reply.has("Par 9, with 7 fuses.")
  expect player.draft_in(reply) == "11_______" and reply == game.respond("look")
  expect game.say("check") == "Your draft can be finished."
  expect game.respond("112341567").has("It works! 9 letters, right on par.")
  expect game.respond("map").size == 12
}

test "a smaller box is the one that's judged, at this motel alone" {
  var game = road_game()
  expect game.respond("fuses 2").has("Par 10, with 2 fuses.")
  _ = game.say("hmotel")
  expect game.say("check") == "This row can't be wired with 2 fuses."
  expect game.say("123333") == "There's no fuse 3. This fuse box stops at 2."
  _ = game.say("hotelmotel")
  expect game.respond("1111122222").has("It works! 10 letters, right on par.")
  expect game.respond("go 2").has("Par 7, with 4 fuses.")
  expect game.respond("go 1").has("Par 10, with 2 fuses.")
}

test "the best sign is scored against the new par" {
  var game = road_game()
  game.say_all(["go 4", "rstesayt"])
  expect game.respond("12231423").has("It works! 8 letters, right on par.")
  reply = game.respond("fuses 5")
  expect reply.has("Par 7, with 5 fuses.") and reply.has("Your best: 8 letters, 1 over par.")
  expect game.respond("map")[3].ends_with("par 7   8 letters, 1 over par")
  _ = game.say("restayt")
  expect game.respond("1352423").has("It works! 7 letters, right on par.")
}

test "the hints start again with a new size, and not with the same one" {
  var game = road_game()
  game.say_all(["go 7", "hint"])
  expect game.say("fuses 5") == game.say("look") and game.say("hint").starts_with("My row goes")
  _ = game.say("fuses 7")
  hint = game.respond("hint")
  expect hint[0].starts_with("Here's what each fuse does") and hint.size == 1 + 7
  expect player.sign_in(game.respond("answer")).size == 9
  expect game.respond("fuses 5").has("Par 11, with 5 fuses.")
}

test "a size that's turned down changes nothing" {
  var game = road_game()
  game.say_all(["go 2", "hint"])
  expect game.say("fuses 2") == "I found no sign with so few fuses. 3 would be enough."
  for size in [0, 10] {
    expect game.say("fuses {size}") == "A fuse box holds 1 to 9 fuses."
  }

  expect game.say("fuses 3 4") == "Type fuses and the size of the box, as in: fuses 5"
  expect game.respond("look").has("Par 7, with 4 fuses.")
  expect game.say("hint").starts_with("My row goes")
}

test "a sign on a missing fuse isn't shown or scored, and isn't lost" {
  var game = hotel_game()
  game.say_all(["hmotel", "123333"])
  before = game.say("look")
  reply = game.respond("fuses 2")
  expect reply.has(set_aside) and not reply.any(line => line.contains("Your best"))
  expect player.draft_in(reply) == "12____" and game.say("map").ends_with("par 10")
  expect game.say("nudge") == "This row can't be wired with 2 fuses."
  expect game.say("fuses 3") == before

  game.say_all(["fuses 2", "hotelmotel", "1111122222"])
  expect game.respond("look").has("Your best: 10 letters, right on par.")
  expect game.respond("fuses 3").has("Your best: 6 letters, right on par.")
  expect game.respond("fuses 2").has("Your best: 10 letters, right on par.")
}

test "a sign's fuses aren't renumbered to fit a smaller box" {
  var game = road_game()
  game.say_all(["hotelmotel", "1111133333"])
  expect not game.say("fuses 2").contains("Your best")
  expect game.respond("map")[0].ends_with("par 10")
  expect game.respond("fuses 3").has("Your best: 10 letters, 4 over par.")
}

test "a draft gets its missing fuses back, unless it has been replaced" {
  (line, draft) = each(
    ("check", "11111_2223"),
    ("hotelmotel", "11111_2223"),
    ("set 1 3", "11111_2223"),
    ("set 6 2", "1111122223"),
    ("nudge", "1111122223"),
    ("11111_222_", "11111_222_"),
    ("hmotel", "______"),
  )
  var game = hotel_game()
  game.say_all(["hotelmotel", "11111_2223"])
  expect game.respond("fuses 2").has(set_aside) and game.draft() == "11111_222_"
  _ = game.say(line)
  expect not game.respond("fuses 3").has(set_aside) and game.draft() == draft
}

test "a set in a smaller box leaves the other letters' fuses set aside" {
  var game = hotel_game()
  game.say_all(["hmotel", "12333_", "fuses 2", "set 1 1"])
  expect game.respond("look").has(set_aside)
  expect player.draft_in(game.respond("fuses 3")) == "12333_"
  game.say_all(["fuses 2", "set 4 _", "set 5 2"])
  expect player.draft_in(game.respond("fuses 3")) == "123_2_"
  game.say_all(["fuses 2", "21____"])
  expect player.draft_in(game.respond("fuses 3")) == "21____"
}

test "a nudge in a smaller box leaves the other letters' fuses set aside" {
  var game = hotel_game()
  game.say_all(["hotelmotel", "_____33333", "fuses 2", "nudge"])
  expect player.draft_in(game.respond("fuses 3")) == "1____33333"
}

test "a nudge goes by the draft on show, though a bigger box brings back more" {
  var game = road_game()
  game.say_all(["friend a, aaa", "aaaa", "1_33", "fuses 2"])
  expect game.nudge() == "Put letter 2, A, on fuse 1."
  expect player.draft_in(game.respond("fuses 3")) == "1133"
  expect game.say("check") == "This row can be wired, but not from your draft."
}

test "a draft that a bigger box makes whole is only scored by a set or a wiring" {
  var game = hotel_game()
  game.say_all(["hmotel", "1_3333", "fuses 2", "set 2 2"])
  expect player.draft_in(game.respond("fuses 3")) == "123333"
  expect game.say("map").ends_with("par 6")
  expect game.respond(each("set 2 2", "123333")).has("It works! 6 letters, right on par.")
}

test "check and nudge don't score a draft that a bigger box has made whole" {
  var game = road_game()
  game.say_all(["hmotel", "1_3333", "fuses 2", "set 2 2", "fuses 3"])
  for line in ["check", "nudge"] { expect game.say(line) == "Your draft works." }
  expect game.respond("map")[0].ends_with("par 6")
}
