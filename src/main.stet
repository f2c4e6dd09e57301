// The Failing Motel Sign, a word puzzle.
import cli
import io
import system
import ./puzzle { Puzzle }
import ./sign { FuseCount }

// Prints par for a sign that spells these messages.
data Options {
  messages: List<Text>,
  fuses: FuseCount?,  // the size of the fuse box, from 1 to 9
}

Options is cli.Cli { messages as "MESSAGE", fuses as "-f --fuses N" }

fn main() -> u8 {
  options = cli.read<Options>("motel-sign") catch e { return cli.report(e) }
  puzzle = Puzzle.parse(options.messages.map(text => text[..]), options.fuses) catch e {
    return io.report(2, "motel-sign: {system.unquoted_line("{e}")}")
  }

  Console.print("Par {puzzle.par()}")
  0
}
