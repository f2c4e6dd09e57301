// The Failing Motel Sign, a word puzzle that's played a line at a time.
must only panic explicitly

import cli
import io
import system
import terminal
import ./game { Game }
import ./highway { Motel }
import ./puzzle { Puzzle }
import ./sign { FuseCount }
import ./view { Style }

// Compose one short neon sign that spells each message as different letters go dark.
data Options {
  messages: List<Text>,  // words or phrases from a friend, to play first
  fuses: FuseCount?,     // the size of their fuse box
} where fuses is none or messages.size > 0, "--fuses needs messages to go with it"

Options is cli.Cli { messages as "MESSAGE", fuses as "-f --fuses N" }

fn new_game(options: Options) -> Game {
  style: Style = if terminal.palette(:output) is :plain | :no_color { :plain } else { :color }
  var game = Game.new(highway.motels(), seed: Random.below(Int.max_value()), style: style)
  if not options.messages.is_empty() {
    puzzle = Puzzle.parse(options.messages.map(text => text[..]), options.fuses)
    game.check_in(Motel.of_friend(puzzle))
  }

  game
}

fn print(lines: [Text]) {
  for line in lines { Console.print(line) }
  Console.print("")
}

fn play(take game: Game) {
  print(game.welcome())
  var input = io.stdin()
  has_prompt = Terminal.is_terminal(:input) and Terminal.is_terminal(:output)
  while not game.is_over {
    if has_prompt { io.write_stdout("> ") }
    line = input.read_line() else return
    print(game.respond(line))
  }
}

fn main() -> u8 {
  options = cli.read<Options>("motel-sign") catch e { return cli.report(e) }
  game = new_game(options) catch e {
    return io.report(2, "motel-sign: {system.unquoted_line("{e}")}")
  }

  play(game) catch e { return io.report(1, "motel-sign: {e}") }
  0
}
