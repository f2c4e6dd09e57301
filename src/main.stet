// The Failing Motel Sign, a word puzzle.
import cli
import io
import system
import ./letters { Message }

// Lists the letters that each message needs on a sign.
data Options { messages: List<Text> }

Options is cli.Cli { messages as "MESSAGE" }

fn main() -> u8 {
  options = cli.read<Options>("motel-sign") catch e { return cli.report(e) }
  for typed in options.messages {
    message = Message.parse(typed) catch e {
      return io.report(2, "motel-sign: {system.unquoted_line("{e}")}")
    }

    Console.print(letters.to_text(message.letters))
  }

  0
}
