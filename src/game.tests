fn game_of(texts: [Str]) -> Game {
  Game.new([Motel.new("The Test Inn", Puzzle.parse(texts))], seed: 1)
}

fn hotel_game() -> Game { game_of(["hotel", "motel"]) }

fn Game.say(edit self, line: Str) -> Text { @respond(line).join("\n") }

test "the example in the rules works" {
  var game = game_of(["beds", "bar"])
  expect game.say("BEDSAR").contains("type 6 digits from 1 to 3")
  reply = game.say("122233")
  expect reply.contains("✓ BEDS  pull 3") and reply.contains("✓ BAR   pull 2")
  expect reply.contains("It works! 6 letters, right on par.")
}

test "a sign that's longer than par is accepted" {
  var game = hotel_game()
  _ = game.say("hotel motel")
  expect game.say("11111 22222").contains("It works! 10 letters, 4 over par.")
}

test "a sign that's shorter than par is accepted" {
  var game = game_of(["rooms", "brooms", "grooms", "moors", "gloom"])
  expect game.say("look").contains("Par 12, with 6 fuses.")
  _ = game.say("GMOOBRLOOMS")
  expect game.say("12223456664").contains("It works! 11 letters, 1 under par.")
}

test "a wrong wiring is shown, and isn't scored" {
  var game = hotel_game()
  _ = game.say("hmotel")
  reply = game.say("112222")
  expect reply.contains("which reads HMOTEL") and reply.contains("Not yet.")
  expect not game.say("look").contains("Your best")
}

test "a slip is answered with its reason" {
  var game = hotel_game()
  expect game.say("123") == "Write a row of letters first, and then wire it."
  expect game.say("hlep").contains("doesn't hold every message")
  expect game.say("motel 6") == "The neon shop only bends letters, not '6'."
  expect game.respond([0xff]) == ["I can't read that line, as it isn't UTF-8."]
  _ = game.say("hmotel")
  expect game.say("123") == "Give one fuse for each letter: that's 6 digits, not 3."
  expect game.say("124444") == "There's no fuse 4. This fuse box stops at 3."
}

test "each motel keeps its own row and score" {
  var game = Game.new(highway.motels(), seed: 1)
  for line in ["hmotel", "123333"] { _ = game.say(line) }
  expect game.say("next").starts_with("Motel 2: The Seaside Grill")
  expect game.say("123333") == "Write a row of letters first, and then wire it."
  map = game.respond("map")
  expect map[0] == "    1  The Identity Crisis  par 6   6 letters, right on par"
  expect map[1] == "→   2  The Seaside Grill    par 7"
  expect game.say("go 1").contains("Your best: 6 letters, right on par.")
  expect game.say(each("go 0", "go 13")) == "The motels go from 1 to 12."
}

test "a friend's puzzle is added to the road" {
  var game = hotel_game()
  expect game.say("friend rest, eat, stay, 5 fuses") == """
    Motel 2: A Friend's Place
      Night 1   REST
      Night 2   EAT
      Night 3   STAY
    Par 7, with 5 fuses.
    Type one row of letters that holds every message in order.
    """
  expect game.say("friend rest eat").starts_with("Put commas between the messages")
  expect game.say("friend rest eat,") == "A puzzle has 2 to 9 messages, not 1."
  expect game.say("friend rest, eat, 1") == "I found no sign with so few fuses. 2 would be enough."
  expect game.respond("map").size == 2
}

test "the road never ends" {
  var game = hotel_game()
  expect game.say(each("next", "random")).starts_with("Motel 2: The ")
  expect game.say("next").starts_with("Motel 3: The ")
}

test "each hint gives more away" {
  var game = hotel_game()
  expect game.say("hint") == """
    Here's what each fuse does in my sign:
      Fuse 1 lights 1 letter for HOTEL
      Fuse 2 lights 1 letter for MOTEL
      Fuse 3 lights 4 letters for HOTEL / MOTEL
    """
  expect game.say("hint") == "My row goes H _ O _ E _."
  for _ in 0..2 { expect game.say("hint").starts_with("My row is HMOTEL.") }
}

fn inside_frame(line: Str) -> Text { line.split_text("│").get(1) else panic("no frame") }

test "copying the answer makes par at every motel, and at random ones" {
  var game = Game.new(highway.motels(), seed: 1)
  for _ in 0..15 {
    answer = game.respond("answer")
    expect not game.say("look").contains("Your best")
    _ = game.say(inside_frame(answer[1]))
    reply = game.say(inside_frame(answer[2]))
    expect reply.contains("right on par") and not reply.contains("✗")
    _ = game.say("next")
  }
}

test "a row that looks too hard to wire gets a warning, and may still be wired" {
  var game = game_of(["rest", "eat", "stay"])

  // Only the first S and T are lit alike, and the S that stays dark needs a fuse too.
  expect game.say("restasty").contains("lit this way it takes 7 fuses, and you have 4.")
  expect game.say("12334123").contains("It works!")
  game = hotel_game()
  expect not game.say("hmotel").contains("lit this way")
}

// Between them, these reach every command, and signs that work, fail and make no sense.
const typed_lines: List<Text> = [
  "hmotel", "hotelmotel", "motel", "123333", "112222", "1111122222", "129999", "0", "look", "hint",
  "answer", "map", "help", "go 1", "go 2", "go 99", "friend a, b", "friend a, b, 1", "sign", "wire",
]

type TypedLine = Int where 0 <= it < typed_lines.size
type Input = listed(TypedLine) | noise(List<u8>) | after_command(TypedLine, Text)

fn Game.best_at_first_motel(self) -> Int? { @motels[0].round.best?.size }

test "only quitting ends the game, and no line loses the best sign" (inputs: List<Input>) {
  var game = hotel_game()
  for input in inputs {
    line: List<u8> = match input {
      :listed(at) => copy typed_lines[at].bytes
      :noise(bytes) => bytes
      :after_command(at, text) => concat([typed_lines[at], " ", text])
    }

    before = game.best_at_first_motel()
    reply = game.respond(line)
    expect not reply.is_empty()
    expect reply.all(text => not text.chars.any(c => c.is_unsafe_to_print()))
    expect game.is_over == (line.trim().lower_ascii().utf8() is some("quit" | "exit"))
    if before is some(length) {
      expect game.best_at_first_motel() is some(now) and now <= length
    }

    if game.is_over { return }  // main reads no more.
  }
}
