// Slips, help and quitting, and what holds of any line. The other commands' tests are in play/.
import ./play/test_game { TestGame, hotel_game, road_game }

test "a slip is answered with its reason" {
  var game = hotel_game()
  expect game.say("123") == "Write a row of letters first, and then wire it."
  expect game.say("hlep").contains("doesn't hold every message")
  expect game.say("motel 6") == "The neon shop only bends letters, not '6'."
  expect game.respond([0xff]) == ["I can't read that line, as it isn't UTF-8."]
  _ = game.say("hmotel")
  expect game.say("123") == "Give one fuse for each letter: that's 6 digits, not 3."
  expect game.say("124444") == "There's no fuse 4. This fuse box stops at 3."
}

test "help gives the fuses command" {
  expect hotel_game().respond("help").any(line => line.starts_with("fuses N "))
}

test "a question mark asks for help, and quit says goodbye" {
  var game = road_game()
  expect game.say("?") == game.say("help")
  expect game.say("quit") == "We'll leave some of the lights on for you." and game.is_over()
}

// Between them, these reach every command, and signs that work, fail and make no sense.
const typed_lines: List<Text> = [
  "hmotel", "hotelmotel", "motel", "123333", "112222", "1111122222", "129999", "0", "look", "hint",
  "answer", "map", "help", "go 1", "go 2", "go 99", "friend a, b", "friend a, b, 1", "sign", "wire",
  "_2333_", "set", "set 1 1", "set 2-6 3", "set 1-2 _", "check", "nudge", "fuses", "fuses 1",
  "fuses 2", "fuses 3", "fuses 9",
]

type TypedLine = Int where 0 <= it < typed_lines.size
type Input = listed(TypedLine) | noise(List<u8>) | after_command(TypedLine, Text)

// The length of the best sign for each size of box.
fn bests_at_first_motel(game: TestGame) -> List<Int?> {
  List.filled_by(max_fuses, at => game.motels()[0].round.best_with(at + 1)?.size)
}

test "only quitting ends the game, and no line loses the best sign" (inputs: List<Input>) {
  set_time_limit(5m)  // A long search finds the line "random", and deals dozens of motels.
  var game = hotel_game()
  for input in inputs {
    line: List<u8> = match input {
      :listed(at) => copy typed_lines[at].bytes
      :noise(bytes) => bytes
      :after_command(at, text) => concat([typed_lines[at], " ", text])
    }

    before = bests_at_first_motel(game)
    reply = game.respond(line)
    expect not reply.is_empty()
    expect reply.all(text => not text.chars.any(c => c.is_unsafe_to_print()))
    expect game.is_over() == (line.trim().lower_ascii().utf8() is some("quit" | "exit"))
    for at, best in bests_at_first_motel(game) {
      if before[at] is some(length) { expect best is some(now) and now <= length }
    }

    if game.is_over() { return }  // main reads no more.
  }
}
