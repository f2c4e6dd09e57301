// Reads one line that the player typed, and chooses between a command and a row.
//
// Any word may be a row, even a command's. So `Command.parse` goes by the line's words, and then
// `Command.read` overrules it where that would hurt a player who had typed a row for this motel.
import unicode
import ./drafts { Draft, Patch }
import ./letters { Message }
import ./sign { Fuse, FuseCount, max_fuses }

pub type Command =
  | write(List<Char>)
  | wire(Draft)
  | set(Patch)
  | check
  | nudge
  | look
  | hint
  | answer
  | next
  | go(Int)
  | map
  | deal
  | resize(FuseCount)
  | friend(List<Message>, FuseCount?)
  | help
  | quit

pub type CommandError =
  | bad_wiring
  | bad_set
  | falling_range
  | bad_motel
  | bad_resize
  | bad_fuse_count
  | no_commas

CommandError is Shown {
  fn text(self) -> Text {
    match self {
      :bad_wiring =>
        "A wiring is a digit from 1 to {max_fuses} for each letter, such as 122233. A blank is _."
      :bad_set => "Type set, a place or a range in your row, and a fuse or _, as in: set 4-7 2"
      :falling_range => "A range starts at its lower place, as in: set 4-7 2"
      :bad_motel => "Type go and a motel's number, as in: go 3. Type map to see them all."
      :bad_resize => "Type fuses and the size of the box, as in: fuses 5"
      :bad_fuse_count => "A fuse box holds 1 to {max_fuses} fuses."
      :no_commas => "Put commas between the messages, as in: friend hot tub, bathtub"
    }
  }
}

// Reads a line at a motel with these messages. A line whose own letters hold them all is taken as
// that row, rather than end the game or be turned down.
pub fn Command.read(line: Str, messages: [Message]) -> Command {
  own_row = fitting_row(line, messages)
  command = Command.parse(line) catch e {
    // As a row, a mistyped `friend hotel motel` would replace the player's draft.
    if own_row is some(row) and not is_surely_friend(line, messages) { return :write(row) }
    fail e
  }

  row = own_row else return command
  match command {
    :quit => :write(row)

    // In a row such as SIGN IN, the first word's letters are needed too.
    :write(rest) if not letters.holds_every_message(rest, messages) => :write(row)

    // The other commands lose nothing, and the row can still be typed after `sign`.
    else => command
  }
}

// The text's letters, if they hold every message.
fn fitting_row(text: Str, messages: [Message]) -> List<Char>? {
  typed = Message.parse(text) catch _ { return none }
  if letters.holds_every_message(typed.letters, messages) { typed.letters } else { none }
}

// The line starts with `friend`, and holds every message without that word's letters, so they
// weren't meant for the sign.
pub fn is_surely_friend(line: Str, messages: [Message]) -> Bool {
  (first_word, rest) = split_line(line)
  first_word == "friend" and fitting_row(rest, messages) is not none
}

// Reads a line by its words alone. One that isn't a command is a wiring if it starts with a digit
// or a blank, and otherwise a row of letters.
pub fn Command.parse(line: Str) -> Command {
  (first_word, rest) = split_line(line)
  match (first_word[..], rest) {
    ("" | "look", "") => :look
    ("check", "") => :check
    ("nudge", "") => :nudge
    ("hint", "") => :hint
    ("answer", "") => :answer
    ("next", "") => :next
    ("go", _) if is_meant_for_go(rest) => :go(rest.to_int() else fail CommandError.bad_motel)
    ("map", "") => :map
    ("random", "") => :deal
    ("fuses", _) if is_meant_for_fuses(rest) => :resize(parse_size(rest))
    ("friend", _) => parse_friend(rest)
    ("help" | "?", "") => :help
    ("quit" | "exit", "") => :quit
    ("sign", _) => :write(Message.parse(rest).letters)
    ("set", _) if is_meant_for_set(rest) => :set(parse_patch(rest))
    ("wire", _) => :wire(parse_wiring(rest))
    _ if first_word[0] is '0'..='9' | '_' => :wire(parse_wiring(line))
    _ => :write(Message.parse(line).letters)
  }
}

// The line's first word, in small letters, and the rest of it.
fn split_line(line: Str) -> (Text, Str) {
  (first_word, after) = unicode.split_prefix_where(unicode.trim(line), c => not c.is_space())
  (first_word.lower_ascii(), unicode.trim(after))
}

// `go`, `fuses` and `set` take numbers, but may also start a row, as in GO WEST, FUSES SALE and SET
// SAIL. What follows the word decides, and a command whose numbers are mistyped gets an example.

// Only a letter makes it a row, so `go` alone and `go !` are asked for a number.
fn is_meant_for_go(rest: Str) -> Bool { not has_letter(rest) }

// It takes a digit too, in any script, so `fuses` alone and `fuses !` are the row FUSES.
fn is_meant_for_fuses(rest: Str) -> Bool {
  not has_letter(rest) and rest.chars.any(c => unicode.is_digit(c))
}

// It takes a digit or a blank before any letter, so `set` alone is a row too. A later letter is a
// mistyped fuse, as in `set 1 x`.
fn is_meant_for_set(rest: Str) -> Bool {
  rest.chars.first_where(c => unicode.is_letter(c) or c is '0'..='9' | '_') is some('0'..='9' | '_')
}

fn has_letter(text: Str) -> Bool { text.chars.any(c => unicode.is_letter(c)) }

fn parse_wiring(text: Str) -> Draft {
  var wiring = Draft()
  for c in text.chars {
    if c.is_space() or c == ',' { continue }
    if c == '_' {
      wiring.push(none)
      continue
    }

    digit = c.to_digit(10) else fail CommandError.bad_wiring
    wiring.push(Fuse.of(digit) else fail CommandError.bad_wiring)
  }

  if wiring.is_empty() { fail CommandError.bad_wiring }
  wiring
}

fn patch_number(text: Str) -> Int { text.to_int() else fail CommandError.bad_set }

// Reads what follows `set`, such as "4 2" or "4-7 _".
fn parse_patch(text: Str) -> Patch {
  [places, entry] = unicode.words(text) else fail CommandError.bad_set
  (from, to) = places.cut('-')
  first = patch_number(from)
  last = patch_number(to else from)
  if first > last { fail CommandError.falling_range }
  Patch { first, last, fuse: if entry == "_" { none } else { patch_number(entry) } }
}

// Reads what follows `fuses`. A number that's too long for an Int is out of range like any other.
fn parse_size(text: Str) -> FuseCount {
  digits = text.strip_prefix("-") else text.trim_prefix("+")
  if not digits.chars.all(c => c.is_digit()) { fail CommandError.bad_resize }
  count = text.to_int() else fail CommandError.bad_fuse_count
  FuseCount.of(count) else fail CommandError.bad_fuse_count
}

// Reads messages with commas between them. The last item may be a size, such as "4" or "4 fuses".
fn parse_friend(text: Str) -> Command {
  if not text.has(',') { fail CommandError.no_commas }
  var items = text.split(',').map(item => unicode.trim(item)).filter(item => not item.is_empty())
  var fuses: FuseCount? = none
  if items.last() is some(last) {
    size = last.lower_ascii()
    if unicode.trim(size.trim_suffix("fuses").trim_suffix("fuse")).to_int() is some(count) {
      fuses = FuseCount.of(count) else fail CommandError.bad_fuse_count
      _ = items.pop()
    }
  }

  :friend(items.map(item => Message.parse(item)), fuses)
}
