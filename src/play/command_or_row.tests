// Lines that could be either a command or a row.
import ../player
import ./test_game { game_of, hotel_game, road_game }

test "the row EXIT doesn't end the game at a motel where it's the answer" {
  word = each("exit", "quit")
  var game = hotel_game()
  game.say_all(["hmotel", "123333", "friend {word}, it"])
  expect game.say(word).contains("Now wire it") and not game.is_over()
  expect game.say("1122").contains("It works! 4 letters, right on par.")
  expect game.say("go 1").contains("Your best: 6 letters")
  _ = game.say(word)
  expect game.is_over()
}

test "a row that starts with a command's word isn't turned down" {
  row = each("sign in", "wire less", "friend ly", "sign", "wire", "friend", "go")
  var game = game_of([row, row[1..]])
  expect game.say(row).contains("Now wire it")
  expect game.say("look").contains("Type a wiring for {row.replace(" ", "").upper_ascii()},")
}

test "a friend's puzzle without its comma doesn't replace the row" {
  var game = hotel_game()
  game.say_all(["hmotel", "12333_"])
  expect game.say("friend hotel motel")
    == "Put commas between the messages, as in: friend hot tub, bathtub"
  expect game.say("look").contains("Type a wiring for HMOTEL,") and game.draft() == "12333_"
  _ = game.say("sign friend hotel motel")
  expect game.say("look").contains("Type a wiring for FRIENDHOTELMOTEL,")
  game.say_all(["friend friendship, ship", "friend ship"])
  expect game.say("look").contains("Type a wiring for FRIENDSHIP,")
}

test "check is a command even where it's the answer" {
  var game = hotel_game()
  _ = game.say("friend check, heck")
  expect game.say(each("check", "nudge", "set 1 1"))
    == "Write a row of letters first, and then wire it."
  expect game.hinted_row() == "sign CHECK"
  game.say_all(["sign check", "_123_"])
  expect game.say("check") == "This row can be wired, but not from your draft."
  expect game.nudge() == "Take letter 4, C, off fuse 3."
  expect game.nudge() == "Put letter 1, C, on fuse 3."
  expect game.say("check in").contains("Now wire it: type 7 digits")
}

test "fuses is a row unless a size follows it" {
  var game = road_game()
  _ = game.say("friend fuses, uses")
  for (line, row) in [("fuses", "FUSES"), ("fuses sale", "FUSESSALE")] {
    expect game.say(line).contains("Now wire it")
    expect game.respond("look").has("Type a wiring for {row}, or a new row.")
  }

  reply = game.respond("FUSES 2")
  expect reply[0] == "Motel 13: A Friend's Place" and reply.has("Par 5, with 2 fuses.")
  expect reply.has("Type a wiring for FUSESSALE, or a new row.")
}

test "go, fuses and set each have their own idea of a mistyped number" {
  var game = road_game()
  expect game.say("go !") == "Type go and a motel's number, as in: go 3. Type map to see them all."
  expect player.strip_of(game.respond("fuses !"), "Sign").symbols == "FUSES".char_list()
  expect game.say("set 2.5 1")
    == "Type set, a place or a range in your row, and a fuse or _, as in: set 4-7 2"
}
