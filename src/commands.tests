import ./helpers
import ./player

test "letters are a row, and digits are a wiring" {
  expect Command.parse(each("hmotel", " H M otel ", "sign hmotel")) == :write("HMOTEL".char_list())
  expect Command.parse(each("1231", "1 2 3 1", "1,2, 31", "WIRE 1231")) == :wire([1, 2, 3, 1])
}

test "a row may look like a command" {
  expect Command.parse("Help") == :help
  expect Command.parse("sign help") == :write("HELP".char_list())
  expect Command.parse("exit here") == :write("EXITHERE".char_list())
}

test "a command that loses nothing is still obeyed where its letters hold every message" {
  line = each("help", "look", "hint", "answer", "next", "map", "random", "friend a, b", "sign ab")
  expect Command.read(line, helpers.messages_of([line.last_bytes(2)])) == Command.parse(line)
}

test "quit is only a row where it holds every message" {
  expect Command.read("quit", helpers.messages_of(["it", "qt"])) == :write("QUIT".char_list())
  expect Command.read("quit", helpers.messages_of(["it", "exit"])) == :quit
}

// What a line is read as, or the words that it's turned down with.
type Reading = obeyed(Command) | turned_down(Text)

fn reading_at(messages: [Str], line: Str) -> Reading {
  :obeyed(Command.read(line, helpers.messages_of(messages)) catch e { return :turned_down("{e}") })
}

const line_pieces: List<Text> = ["a", "b", "end", "A-b", " ", "\u{a0}", ",", ", ,", "!"]

type LinePiece = Int where 0 <= it < line_pieces.size

test "friend is the command, unless that's turned down and the row needs the word" (
  pieces: List<LinePiece>,
) {
  rest = pieces.map(at => line_pieces[at]).join("")
  line = each("friend ", " FRIEND\u{3000}") + rest
  wanted = each("A", "AB", "END", "NAB")
  rest_letters = rest.upper_ascii().chars.filter(c => c is 'A'..='Z')
  row = "FRIEND".char_list() + rest_letters

  // No line here holds Z, so there it's always the command.
  as_command = reading_at(["z"], line)
  needs_word = player.has_in_order(row, wanted.char_list())
    and not player.has_in_order(rest_letters, wanted.char_list())
  expect reading_at([wanted], line)
    == if needs_word and as_command is :turned_down(_) { :obeyed(:write(row)) } else { as_command }
}

test "a line that only starts like friend, or with another command's word, may still be a row" {
  line = each("friends a b", "friend, a b", "friend- a b", "a friend a b", "wire a b")
  expect reading_at(["a", "b"], line) == :obeyed(:write(Message.parse(line).letters))
}

test "an empty line looks again" { expect Command.parse(each("", " \t")) == :look }

test "a wiring may have blanks, even at its start" {
  expect Command.parse(each("_12_", " _ 1,2 _", "wire _12_")) == :wire([none, 1, 2, none])
  expect Command.parse(each("_a", "_0")) fails CommandError.bad_wiring
}

test "a wiring has only the digits 1 to 9" {
  expect Command.parse(each("120", "12a", "wire", "wire -1")) fails CommandError.bad_wiring
}

test "set takes a place or a rising range, and a fuse or a blank" {
  expect Command.parse(each("set 4 2", " SET\t4\u{a0} 2", "set 4-4 2"))
    == :set(Patch { first: 4, last: 4, fuse: 2 })
  expect Command.parse("set 4-17 _") == :set(Patch { first: 4, last: 17, fuse: none })
  expect Command.parse("set 5-3 3") fails CommandError.falling_range
  rest = each("3", "_", "1 2 3", "-1 2", "1- 2", "1-2-3 1", "1 x", "99999999999999999999 1")
  expect Command.parse("set {rest}") fails CommandError.bad_set
}

test "set alone, or followed by letters, is a row" {
  expect Command.parse(each("set", "set !")) == :write("SET".char_list())
  expect Command.parse(each("set sail", "set - sail")) == :write("SETSAIL".char_list())
  expect Command.parse("set a 1") fails letters.TextError.not_a_letter('1')
}

test "go takes a number" {
  expect Command.parse("go 3") == :go(3)
  expect Command.parse(each("go", "go 1 2", "go 99999999999999999999")) fails CommandError.bad_motel
  expect Command.parse("go west") == :write("GOWEST".char_list())
}

test "fuses takes a size from 1 to 9" {
  size = each(1..=9)
  expect Command.parse(each("fuses {size}", " FUSES\u{a0}{size}\t", "fuses +0{size}"))
    == :resize(size)
}

test "any other number is out of range, and anything else with a digit needs an example" {
  for size in ["0", "10", "-1", "99999999999999999999", "-99999999999999999999"] {
    expect Command.parse("fuses {size}") fails CommandError.bad_fuse_count
  }

  for rest in ["3 4", "3.", "2.5", "3-4", "- 3", "-+3", "#3", "_3", "٣"] {
    expect Command.parse("fuses {rest}") fails CommandError.bad_resize
  }
}

test "fuses alone, or followed by letters, is a row" {
  expect Command.parse(each("fuses", "fuses !", "fuses -")) == :write("FUSES".char_list())
  expect Command.parse("fuses sale") == :write("FUSESSALE".char_list())
  expect Command.parse(each("fuses 3 fuses", "fuses é3")) fails letters.TextError.not_a_letter('3')
}

test "a friend gives messages, and perhaps the size of the fuse box" {
  messages = helpers.messages_of(["hot tub", "bath"])
  expect Command.parse("friend hot tub, bath,") == :friend(messages, none)
  expect Command.parse(each("friend hot tub,bath,2", "friend hot tub, bath, 2 Fuses"))
    == :friend(messages, 2)
  expect Command.parse("friend a, b, 10 fuses") fails CommandError.bad_fuse_count
  expect Command.parse("friend a, 24 hours") fails letters.TextError.not_a_letter('2')
}

test "any kind of space may stand around a friend's commas and fuses" {
  space = each("\u{a0}", "\u{3000}")
  expect Command.parse("friend a,{space}b,{space},{space}3{space}fuses")
    == :friend(helpers.messages_of(["a", "b"]), 3)
}

test "quit and exit are read in any case, and with spaces around them" {
  expect Command.parse(each("quit", "exit", " QUIT\t", "\u{a0}Exit\u{3000}")) == :quit
}

test "a key that's missed, added or mistyped doesn't quit" {
  word = each("quit", "exit")
  var slips: List<Text> = ["{word} {word}", "{word} 1", "sign {word}", word[..1]]
  for at in 0..word.size {
    slips.push("{word[..at]}{word[at + 1..]}")
    for key in 33..127 {
      slips.push("{word[..at]}{Char(u8(key))}{word[at..]}")
      slips.push("{word[..at]}{Char(u8(key))}{word[at + 1..]}")
      slips.push("{word}{Char(u8(key))}")
    }
  }

  for slip in slips {
    command = Command.parse(slip) catch _ { continue }
    expect (command is :quit) == (slip.lower_ascii() == word)
  }
}
