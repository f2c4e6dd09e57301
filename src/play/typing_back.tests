// Whatever row a hint or the answer prints can be typed back, in any alphabet.
import unicode
import ../letters { Message }
import ./test_game { game_of, hotel_game, road_game }

fn inside_frame(line: Str) -> Text { line.split_text("│").get(1) else panic("no frame") }

test "copying the answer makes par at every motel, and at random ones" {
  var game = road_game()
  for _ in 0..15 {
    answer = game.respond("answer")
    expect not game.say("look").contains("Your best")
    _ = game.say(inside_frame(answer[1]))
    reply = game.say(inside_frame(answer[2]))
    expect reply.contains("right on par") and not reply.contains("✗")
    _ = game.say("next")
  }
}

test "following the last hint doesn't run a command" {
  word = each("EXIT", "QUIT", "HELP", "GO", "SIGN", "FRIEND", "CHECK", "NUDGE")
  var game = game_of([word, word[1..]])
  game.say_all(["hint", "hint"])
  expect game.say("hint").ends_with("type it as: sign {word}")
  expect game.say("sign {word}").contains("Now wire it") and not game.is_over()
}

// Side by side, these two letters would be read as one Hangul syllable.
const loose_jamo = "\u{1100} \u{1161}, \u{1161}"

test "the last hint's row can be typed back, though its letters could join up" {
  var game = hotel_game()
  expect game.visit(loose_jamo).answer.size == 2
  row = game.hinted_row()
  expect game.say(row).contains("Every message fits")
  expect game.say("look").contains("Type a wiring for {row},")
  expect game.say("12").contains("It works! 2 letters, right on par.")
}

test "the answer's row can be typed back, though its letters could join up" {
  var game = hotel_game()
  _ = game.visit(loose_jamo)
  answer = game.respond("answer")
  expect game.say(inside_frame(answer[1])).contains("Every message fits")
  expect game.say(inside_frame(answer[2])).contains("It works! 2 letters, right on par.")
}

// Sets a puzzle whose par is just this row, and types the row back from each place that prints it.
fn check_types_back(row: [Char]) {
  spaced = row.map(letter => "{letter}").join(" ")
  var game = game_of([spaced, spaced])
  answer = game.respond("answer")
  for line in [game.hinted_row(), inside_frame(answer[1])] {
    var fresh = copy game
    _ = fresh.say(line)
    expect fresh.motels()[0].round.row == row
    (_, some(rest)) = fresh.say("look").cut_text("Type a wiring for ") else panic("no row")
    expect Message.parse(rest.cut(',').0).letters == row
    expect fresh.say(inside_frame(answer[2])).contains("right on par")
  }
}

test "any letters that Unicode would join into one can be typed back" {
  set_time_limit(120s)
  for code in 0..=0x10_ffff {
    c = Char.of(u32(code)) else continue
    parts = unicode.nfd("{c}").char_list()
    if parts.size > 1 and parts.all(part => unicode.is_letter(part)) { check_types_back(parts) }
  }
}

// Commands, letters that join, and letters with odd capitals or widths.
const row_pieces: List<Text> = [
  "exit",
  "help",
  "sign",
  "wire",
  "friend",
  "go",
  "a",
  "ß",
  "ΐ",
  "İ",
  "ı",
  "ŉ",
  "旅",
  "\u{1100}",
  "\u{1161}",
  "\u{11a8}",
  "\u{ac00}",
  "\u{16d63}",
  "\u{16d67}",
]

type RowPiece = Int where 0 <= it < row_pieces.size
type RowPieces = List<RowPiece> where 1 <= it.size <= 4

test "par's row can be typed back, however its letters combine" (pieces: RowPieces) {
  check_types_back(Message.parse(pieces.map(at => row_pieces[at]).join(" ")).letters)
}
