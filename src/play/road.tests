// Driving between motels, and adding friends' and random ones.
import ../player
import ./test_game { hotel_game, road_game }

test "each motel keeps its own row and score" {
  var game = road_game()
  game.say_all(["hmotel", "123333"])
  expect game.say("next").starts_with("Motel 2: The Seaside Grill")
  expect game.say("123333") == "Write a row of letters first, and then wire it."
  map = game.respond("map")
  expect map[0] == "    1  The Identity Crisis  par 6   6 letters, right on par"
  expect map[1] == "→   2  The Seaside Grill    par 7"
  expect game.say("go 1").contains("Your best: 6 letters, right on par.")
  expect game.say(each("go 0", "go 13")) == "The motels go from 1 to 12."
}

test "the road never ends" {
  var game = hotel_game()
  expect game.say(each("next", "random")).starts_with("Motel 2: The ")
  expect game.say("next").starts_with("Motel 3: The ")
}

test "a friend's puzzle is added to the road" {
  var game = hotel_game()
  expect game.say("friend rest, eat, stay, 5 fuses") == """
    Motel 2: A Friend's Place
      Night 1   REST
      Night 2   EAT
      Night 3   STAY
    Par 7, with 5 fuses.
    Type one row of letters that holds every message in order.
    """
  expect game.say("friend rest eat").starts_with("Put commas between the messages")
  expect game.say("friend rest eat,") == "A puzzle has 2 to 9 messages, not 1."
  expect game.say("friend rest, eat, 1") == "I found no sign with so few fuses. 2 would be enough."
  expect game.respond("map").size == 2
}

test "a friend's puzzle that's turned down leaves my row and my draft" {
  var game = road_game()
  game.say_all(["hmotel", "12333_"])
  expect game.say("friend hotel motel 3")
    == "Put commas between the messages, as in: friend hot tub, bathtub"
  expect game.say("friend hotel motel,") == "A puzzle has 2 to 9 messages, not 1."
  expect game.say("friend hotel, motel, 1")
    == "I found no sign with so few fuses. 2 would be enough."
  look = game.respond("look")
  expect look[0] == "Motel 1: The Identity Crisis" and player.draft_in(look) == "12333_"
  expect look.has("Type a wiring for HMOTEL, or a new row.")
}
