// Wiring a row, whole or with `set`, and how it's judged.
import ../player
import ./test_game { game_of, hotel_game, road_game }

test "the example in the rules works" {
  var game = game_of(["beds", "bar"])
  expect game.say("BEDSAR").contains("type 6 digits from 1 to 3")
  reply = game.say("122233")
  expect reply.contains("✓ BEDS  pull 3") and reply.contains("✓ BAR   pull 2")
  expect reply.contains("It works! 6 letters, right on par.")
}

test "a sign that's longer than par is accepted" {
  var game = hotel_game()
  _ = game.say("hotel motel")
  expect game.say("11111 22222").contains("It works! 10 letters, 4 over par.")
}

test "a sign that's shorter than par is accepted" {
  var game = game_of(["rooms", "brooms", "grooms", "moors", "gloom"])
  expect game.say("look").contains("Par 12, with 6 fuses.")
  _ = game.say("GMOOBRLOOMS")
  expect game.say("12223456664").contains("It works! 11 letters, 1 under par.")
}

test "a wrong wiring is shown, and isn't scored" {
  var game = hotel_game()
  _ = game.say("hmotel")
  reply = game.say("112222")
  expect reply.contains("which reads HMOTEL") and reply.contains("Not yet.")
  expect not game.say("look").contains("Your best")
}

test "a box of one fuse can be played, with nothing pulled" {
  var game = road_game()
  expect game.respond("friend no where, now here, 1 fuse").has("Par 7, with 1 fuse.")
  _ = game.say("nowherex")
  expect game.say("check") == "This row can't be wired with 1 fuse."
  _ = game.say("nowhere")
  reply = game.respond("1111111")
  expect player.strip_of(reply, "Night 1").caption == "✓ NO WHERE pull none"
  expect player.strip_of(reply, "Night 2").caption == "✓ NOW HERE pull none"
  expect reply.has("It works! 7 letters, right on par.")
}

test "a draft lasts until another wiring or a different row is accepted" {
  var game = hotel_game()
  _ = game.say("hmotel")
  expect player.draft_in(game.respond("12____")) == "12____"
  game.say_all(["12___", "14____", "hotel", "hmotel", "answer", "friend a, b", "ab", "_1", "go 1"])
  expect game.draft() == "12____"
  expect game.say("113333").contains("Not yet.") and game.draft() == "113333"
  _ = game.say("mhotel")
  expect game.draft() == "______"
}

test "set fills in a draft, which is judged once it has no blank" {
  var game = road_game()
  game.say_all(["go 5", "hotbathtub", "set 1-3 1"])
  expect player.draft_in(game.respond("set 4-7 2")) == "1112222___"
  expect game.respond("set 8-10 3").has("It works! 10 letters, right on par.")
  expect player.draft_in(game.respond("set 1 _")) == "_112222333"
  expect game.respond("map")[4].ends_with("10 letters, right on par")
}

test "a set that doesn't fit is turned down with the reason" {
  (line, reason) = each(
    ("set 7 1", "There's no place 7. Your row goes from 1 to 6."),
    ("set 0 1", "There's no place 0. Your row goes from 1 to 6."),
    ("set 3-7 3", "There's no place 7. Your row goes from 1 to 6."),
    ("set 5-3 3", "A range starts at its lower place, as in: set 4-7 2"),
    ("set 3 4", "There's no fuse 4. This fuse box stops at 3."),
    ("set 3 0", "There's no fuse 0. This fuse box stops at 3."),
    ("set 3 12", "There's no fuse 12. This fuse box stops at 3."),
    ("set 3", "Type set, a place or a range in your row, and a fuse or _, as in: set 4-7 2"),
  )
  var game = hotel_game()
  expect game.say("set 4 2") == "Write a row of letters first, and then wire it."
  game.say_all(["hmotel", "12____"])
  expect game.say(line) == reason and game.draft() == "12____"
}
