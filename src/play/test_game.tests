// A game for tests to type at, and to read as a player would. The other files in this folder each
// play one side of it.
import ../game { Game }
import ../highway { Motel }
import ../letters { Message }
import ../player
import ../puzzle { Puzzle }
import ../sign { Sign }

pub type TestGame { game: Game }

fn game_at(take motels: List<Motel>) -> TestGame { TestGame { game: Game.new(motels, seed: 1) } }

pub fn road_game() -> TestGame { game_at(highway.motels()) }

pub fn game_of(texts: [Str]) -> TestGame {
  game_at([Motel.new("The Test Inn", Puzzle.parse(texts))])
}

pub fn hotel_game() -> TestGame { game_of(["hotel", "motel"]) }

pub fn friends_game(take puzzle: Puzzle) -> TestGame { game_at([Motel.of_friend(puzzle)]) }

pub const set_aside = "Your wiring on missing fuses is set aside. A bigger box brings it back."

pub fn TestGame.is_over(self) -> Bool { @game.is_over }

pub fn TestGame.motels(self) -> [Motel] { @game.motels }

pub fn TestGame.respond(edit self, line: [u8]) -> List<Text> { @game.respond(line) }

pub fn TestGame.say(edit self, line: Str) -> Text { @respond(line).join("\n") }

pub fn TestGame.say_all(edit self, lines: [Str]) {
  for line in lines { _ = @say(line) }
}

pub fn TestGame.draft(edit self) -> Text { player.draft_in(@respond("look")) }

// The nudge's words, without the draft that follows them.
pub fn TestGame.nudge(edit self) -> Text { @respond("nudge")[0] }

// Asks for every hint, and returns what the last one says to type.
pub fn TestGame.hinted_row(edit self) -> Text {
  @say_all(["hint", "hint"])
  hint = @say("hint")
  hint.cut_text("type it as: ").1 else hint.trim_prefix("My row is ").cut('.').0
}

pub data ShownPuzzle { messages: List<Message>, fuses: Int, answer: Sign }

// Reads the puzzle from what the game prints, and checks that par is a sign that works.
pub fn TestGame.read_puzzle(edit self) -> ShownPuzzle {
  look = @respond("look")
  heading = look[..look.find_where(line => line.starts_with("Par ")) else panic("no par")]
  messages =
    heading.filter(line => line.starts_with("  Night ")).map(line => Message.parse(line[9..]))
  pictured = @respond("answer")
  answer = player.sign_in(pictured)
  terms = look[messages.size + 1].strip_prefix("Par {answer.size}, with ") else panic("wrong par")
  fuses = terms[..1].to_int() else panic("no fuses")
  player.check_picture(pictured, answer, messages)
  expect player.spells_all(answer, messages) and answer.all(tube => tube.fuse <= fuses)
  expect pictured.any(line => line.contains("why par is {answer.size}."))
  ShownPuzzle { messages, fuses, answer }
}

// Sets a friend's puzzle, which has to be accepted.
pub fn TestGame.visit(edit self, puzzle: Str) -> ShownPuzzle {
  expect @say("friend {puzzle}").contains("A Friend's Place")
  @read_puzzle()
}
