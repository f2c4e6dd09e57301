import ./play/test_game { TestGame, friends_game, game_of, hotel_game, road_game, set_aside }
import ./player

test "the owner's mood follows the score" {
  expect owners_verdict(each(-9, -1)).contains("weeps with joy")
  expect owners_verdict(0).contains("almost smiles")
  expect owners_verdict(each(1, 2)).contains("squints")
  expect owners_verdict(each(3, 99)).contains("lie down")
}

test "a slip is answered with its reason" {
  var game = hotel_game()
  expect game.say("123") == "Write a row of letters first, and then wire it."
  expect game.say("hlep").contains("doesn't hold every message")
  expect game.say("motel 6") == "The neon shop only bends letters, not '6'."
  expect game.respond([0xff]) == ["I can't read that line, as it isn't UTF-8."]
  _ = game.say("hmotel")
  expect game.say("123") == "Give one fuse for each letter: that's 6 digits, not 3."
  expect game.say("124444") == "There's no fuse 4. This fuse box stops at 3."
}

test "each motel keeps its own row and score" {
  var game = road_game()
  game.say_all(["hmotel", "123333"])
  expect game.say("next").starts_with("Motel 2: The Seaside Grill")
  expect game.say("123333") == "Write a row of letters first, and then wire it."
  map = game.respond("map")
  expect map[0] == "    1  The Identity Crisis  par 6   6 letters, right on par"
  expect map[1] == "→   2  The Seaside Grill    par 7"
  expect game.say("go 1").contains("Your best: 6 letters, right on par.")
  expect game.say(each("go 0", "go 13")) == "The motels go from 1 to 12."
}

test "a friend's puzzle is added to the road" {
  var game = hotel_game()
  expect game.say("friend rest, eat, stay, 5 fuses") == """
    Motel 2: A Friend's Place
      Night 1   REST
      Night 2   EAT
      Night 3   STAY
    Par 7, with 5 fuses.
    Type one row of letters that holds every message in order.
    """
  expect game.say("friend rest eat").starts_with("Put commas between the messages")
  expect game.say("friend rest eat,") == "A puzzle has 2 to 9 messages, not 1."
  expect game.say("friend rest, eat, 1") == "I found no sign with so few fuses. 2 would be enough."
  expect game.respond("map").size == 2
}

test "the road never ends" {
  var game = hotel_game()
  expect game.say(each("next", "random")).starts_with("Motel 2: The ")
  expect game.say("next").starts_with("Motel 3: The ")
}

test "the row EXIT doesn't end the game at a motel where it's the answer" {
  word = each("exit", "quit")
  var game = hotel_game()
  game.say_all(["hmotel", "123333", "friend {word}, it"])
  expect game.say(word).contains("Now wire it") and not game.is_over()
  expect game.say("1122").contains("It works! 4 letters, right on par.")
  expect game.say("go 1").contains("Your best: 6 letters")
  _ = game.say(word)
  expect game.is_over()
}

test "a row that starts with a command's word isn't turned down" {
  row = each("sign in", "wire less", "friend ly", "sign", "wire", "friend", "go")
  var game = game_of([row, row[1..]])
  expect game.say(row).contains("Now wire it")
  expect game.say("look").contains("Type a wiring for {row.replace(" ", "").upper_ascii()},")
}

test "a friend's puzzle without its comma doesn't replace the row" {
  var game = hotel_game()
  game.say_all(["hmotel", "12333_"])
  expect game.say("friend hotel motel")
    == "Put commas between the messages, as in: friend hot tub, bathtub"
  expect game.say("look").contains("Type a wiring for HMOTEL,") and game.draft() == "12333_"
  _ = game.say("sign friend hotel motel")
  expect game.say("look").contains("Type a wiring for FRIENDHOTELMOTEL,")
  game.say_all(["friend friendship, ship", "friend ship"])
  expect game.say("look").contains("Type a wiring for FRIENDSHIP,")
}

test "check is a command even where it's the answer" {
  var game = hotel_game()
  _ = game.say("friend check, heck")
  expect game.say(each("check", "nudge", "set 1 1"))
    == "Write a row of letters first, and then wire it."
  expect game.hinted_row() == "sign CHECK"
  game.say_all(["sign check", "_123_"])
  expect game.say("check") == "This row can be wired, but not from your draft."
  expect game.nudge() == "Take letter 4, C, off fuse 3."
  expect game.nudge() == "Put letter 1, C, on fuse 3."
  expect game.say("check in").contains("Now wire it: type 7 digits")
}

test "spare fuses let a hopeless row be wired" {
  var game = road_game()
  game.say_all(["go 7", "cabsinoes", "11_______"])
  expect game.say("check") == "This row can't be wired with 5 fuses."
  reply = game.respond("fuses 7")
  expect reply[0] == "Motel 7: Lake Lucky" and reply.has("Par 9, with 7 fuses.")
  expect player.draft_in(reply) == "11_______" and reply == game.respond("look")
  expect game.say("check") == "Your draft can be finished."
  expect game.respond("112341567").has("It works! 9 letters, right on par.")
  expect game.respond("map").size == 12
}

test "a smaller box is the one that's judged, at this motel alone" {
  var game = road_game()
  expect game.respond("fuses 2").has("Par 10, with 2 fuses.")
  _ = game.say("hmotel")
  expect game.say("check") == "This row can't be wired with 2 fuses."
  expect game.say("123333") == "There's no fuse 3. This fuse box stops at 2."
  _ = game.say("hotelmotel")
  expect game.respond("1111122222").has("It works! 10 letters, right on par.")
  expect game.respond("go 2").has("Par 7, with 4 fuses.")
  expect game.respond("go 1").has("Par 10, with 2 fuses.")
}

test "the best sign is scored against the new par" {
  var game = road_game()
  game.say_all(["go 4", "rstesayt"])
  expect game.respond("12231423").has("It works! 8 letters, right on par.")
  reply = game.respond("fuses 5")
  expect reply.has("Par 7, with 5 fuses.") and reply.has("Your best: 8 letters, 1 over par.")
  expect game.respond("map")[3].ends_with("par 7   8 letters, 1 over par")
  _ = game.say("restayt")
  expect game.respond("1352423").has("It works! 7 letters, right on par.")
}

test "the hints start again with a new size, and not with the same one" {
  var game = road_game()
  game.say_all(["go 7", "hint"])
  expect game.say("fuses 5") == game.say("look") and game.say("hint").starts_with("My row goes")
  _ = game.say("fuses 7")
  hint = game.respond("hint")
  expect hint[0].starts_with("Here's what each fuse does") and hint.size == 1 + 7
  expect player.sign_in(game.respond("answer")).size == 9
  expect game.respond("fuses 5").has("Par 11, with 5 fuses.")
}

test "a size that's turned down changes nothing" {
  var game = road_game()
  game.say_all(["go 2", "hint"])
  expect game.say("fuses 2") == "I found no sign with so few fuses. 3 would be enough."
  for size in [0, 10] {
    expect game.say("fuses {size}") == "A fuse box holds 1 to 9 fuses."
  }

  expect game.say("fuses 3 4") == "Type fuses and the size of the box, as in: fuses 5"
  expect game.respond("look").has("Par 7, with 4 fuses.")
  expect game.say("hint").starts_with("My row goes")
}

test "fuses is a row unless a size follows it" {
  var game = road_game()
  _ = game.say("friend fuses, uses")
  for (line, row) in [("fuses", "FUSES"), ("fuses sale", "FUSESSALE")] {
    expect game.say(line).contains("Now wire it")
    expect game.respond("look").has("Type a wiring for {row}, or a new row.")
  }

  reply = game.respond("FUSES 2")
  expect reply[0] == "Motel 13: A Friend's Place" and reply.has("Par 5, with 2 fuses.")
  expect reply.has("Type a wiring for FUSESSALE, or a new row.")
}

test "help gives the fuses command" {
  expect hotel_game().respond("help").any(line => line.starts_with("fuses N "))
}

test "a sign on a missing fuse isn't shown or scored, and isn't lost" {
  var game = hotel_game()
  game.say_all(["hmotel", "123333"])
  before = game.say("look")
  reply = game.respond("fuses 2")
  expect reply.has(set_aside) and not reply.any(line => line.contains("Your best"))
  expect player.draft_in(reply) == "12____" and game.say("map").ends_with("par 10")
  expect game.say("nudge") == "This row can't be wired with 2 fuses."
  expect game.say("fuses 3") == before

  game.say_all(["fuses 2", "hotelmotel", "1111122222"])
  expect game.respond("look").has("Your best: 10 letters, right on par.")
  expect game.respond("fuses 3").has("Your best: 6 letters, right on par.")
  expect game.respond("fuses 2").has("Your best: 10 letters, right on par.")
}

test "a draft gets its missing fuses back, unless it has been replaced" {
  (line, draft) = each(
    ("check", "11111_2223"),
    ("hotelmotel", "11111_2223"),
    ("set 1 3", "11111_2223"),
    ("set 6 2", "1111122223"),
    ("nudge", "1111122223"),
    ("11111_222_", "11111_222_"),
    ("hmotel", "______"),
  )
  var game = hotel_game()
  game.say_all(["hotelmotel", "11111_2223"])
  expect game.respond("fuses 2").has(set_aside) and game.draft() == "11111_222_"
  _ = game.say(line)
  expect not game.respond("fuses 3").has(set_aside) and game.draft() == draft
}

test "a set in a smaller box leaves the other letters' fuses set aside" {
  var game = hotel_game()
  game.say_all(["hmotel", "12333_", "fuses 2", "set 1 1"])
  expect game.respond("look").has(set_aside)
  expect player.draft_in(game.respond("fuses 3")) == "12333_"
  game.say_all(["fuses 2", "set 4 _", "set 5 2"])
  expect player.draft_in(game.respond("fuses 3")) == "123_2_"
  game.say_all(["fuses 2", "21____"])
  expect player.draft_in(game.respond("fuses 3")) == "21____"
}

test "a nudge in a smaller box leaves the other letters' fuses set aside" {
  var game = hotel_game()
  game.say_all(["hotelmotel", "_____33333", "fuses 2", "nudge"])
  expect player.draft_in(game.respond("fuses 3")) == "1____33333"
}

test "a draft that a bigger box makes whole is only scored by a set or a wiring" {
  var game = hotel_game()
  game.say_all(["hmotel", "1_3333", "fuses 2", "set 2 2"])
  expect player.draft_in(game.respond("fuses 3")) == "123333"
  expect game.say("map").ends_with("par 6")
  expect game.respond(each("set 2 2", "123333")).has("It works! 6 letters, right on par.")
}

test "a nudge goes by the draft on show, though a bigger box brings back more" {
  var game = road_game()
  game.say_all(["friend a, aaa", "aaaa", "1_33", "fuses 2"])
  expect game.nudge() == "Put letter 2, A, on fuse 1."
  expect player.draft_in(game.respond("fuses 3")) == "1133"
  expect game.say("check") == "This row can be wired, but not from your draft."
}

test "a sign's fuses aren't renumbered to fit a smaller box" {
  var game = road_game()
  game.say_all(["hotelmotel", "1111133333"])
  expect not game.say("fuses 2").contains("Your best")
  expect game.respond("map")[0].ends_with("par 10")
  expect game.respond("fuses 3").has("Your best: 10 letters, 4 over par.")
}

test "check and nudge don't score a draft that a bigger box has made whole" {
  var game = road_game()
  game.say_all(["hmotel", "1_3333", "fuses 2", "set 2 2", "fuses 3"])
  for line in ["check", "nudge"] { expect game.say(line) == "Your draft works." }
  expect game.respond("map")[0].ends_with("par 6")
}

test "a friend's puzzle that's turned down leaves my row and my draft" {
  var game = road_game()
  game.say_all(["hmotel", "12333_"])
  expect game.say("friend hotel motel 3")
    == "Put commas between the messages, as in: friend hot tub, bathtub"
  expect game.say("friend hotel motel,") == "A puzzle has 2 to 9 messages, not 1."
  expect game.say("friend hotel, motel, 1")
    == "I found no sign with so few fuses. 2 would be enough."
  look = game.respond("look")
  expect look[0] == "Motel 1: The Identity Crisis" and player.draft_in(look) == "12333_"
  expect look.has("Type a wiring for HMOTEL, or a new row.")
}

test "go, fuses and set each have their own idea of a mistyped number" {
  var game = road_game()
  expect game.say("go !") == "Type go and a motel's number, as in: go 3. Type map to see them all."
  expect player.strip_of(game.respond("fuses !"), "Sign").symbols == "FUSES".char_list()
  expect game.say("set 2.5 1")
    == "Type set, a place or a range in your row, and a fuse or _, as in: set 4-7 2"
}

test "a question mark asks for help, and quit says goodbye" {
  var game = road_game()
  expect game.say("?") == game.say("help")
  expect game.say("quit") == "We'll leave some of the lights on for you." and game.is_over()
}

// Between them, these reach every command, and signs that work, fail and make no sense.
const typed_lines: List<Text> = [
  "hmotel", "hotelmotel", "motel", "123333", "112222", "1111122222", "129999", "0", "look", "hint",
  "answer", "map", "help", "go 1", "go 2", "go 99", "friend a, b", "friend a, b, 1", "sign", "wire",
  "_2333_", "set", "set 1 1", "set 2-6 3", "set 1-2 _", "check", "nudge", "fuses", "fuses 1",
  "fuses 2", "fuses 3", "fuses 9",
]

type TypedLine = Int where 0 <= it < typed_lines.size
type Input = listed(TypedLine) | noise(List<u8>) | after_command(TypedLine, Text)

// The length of the best sign for each size of box.
fn bests_at_first_motel(game: TestGame) -> List<Int?> {
  List.filled_by(max_fuses, at => game.motels()[0].round.best_with(at + 1)?.size)
}

test "only quitting ends the game, and no line loses the best sign" (inputs: List<Input>) {
  set_time_limit(5m)  // A long search finds the line "random", and deals dozens of motels.
  var game = hotel_game()
  for input in inputs {
    line: List<u8> = match input {
      :listed(at) => copy typed_lines[at].bytes
      :noise(bytes) => bytes
      :after_command(at, text) => concat([typed_lines[at], " ", text])
    }

    before = bests_at_first_motel(game)
    reply = game.respond(line)
    expect not reply.is_empty()
    expect reply.all(text => not text.chars.any(c => c.is_unsafe_to_print()))
    expect game.is_over() == (line.trim().lower_ascii().utf8() is some("quit" | "exit"))
    for at, best in bests_at_first_motel(game) {
      if before[at] is some(length) { expect best is some(now) and now <= length }
    }

    if game.is_over() { return }  // main reads no more.
  }
}
