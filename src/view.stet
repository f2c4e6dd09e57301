// Draws a sign as it looks on each night.
import unicode
import ./letters { Message }
import ./sign { Fuse, Pull, Tube, max_fuses }

// One night's look at a sign: which letters glow, and what to say beside them.
data Night { lit: List<Bool>, caption: Text }

// Every letter takes two columns, so that a wide one lines up too.
fn cell(symbol: Char) -> Text { unicode.pad_end("{symbol}", 2) }

fn framed(label: Str, cells: Str, caption: Str = "") -> Text {
  "  {label.pad_end(8)}│ {cells}│  {caption}".trim_end()
}

fn edge(left: Str, letter_count: Size, right: Str) -> Text {
  "{" ".repeat(10)}{left}{"─".repeat(2 * letter_count + 1)}{right}"
}

// Draws the whole row and any wiring, and below them each night.
fn board(row: [Char], wiring: [Fuse], nights: [Night]) -> List<Text> {
  var lines: List<Text> = [edge("╭", row.size, "╮")]
  lines.push(framed("Sign", row.map(letter => cell(letter)).join("")))
  if not wiring.is_empty() {
    lines.push(framed("Fuse", wiring.map(fuse => "{fuse} ").join("")))
  }

  lines.push(edge("├", row.size, "┤"))
  for number, night in nights {
    cells = List.filled_by(row.size, at => cell(if night.lit[at] { row[at] } else { '·' }))
    lines.push(framed("Night {number + 1}", cells.join(""), night.caption))
  }

  lines.push(edge("╰", row.size, "╯"))
  lines
}

fn describe_pull(pull: Pull) -> Text {
  pulled = List.filled_by(max_fuses, at => at + 1).filter(fuse => sign.is_pulled(pull, fuse))
  if pulled.is_empty() { "pull none" } else { "pull {pulled.map(fuse => "{fuse}").join(" ")}" }
}

fn wired_night(tubes: [Tube], message: Message, text_width: Int) -> Night {
  exact = sign.find_pull(tubes, message.letters)
  pull = exact else sign.closest_pull(tubes, message.letters)
  text = unicode.pad_end(message.text, text_width)
  caption = if exact is none {
    reading = letters.to_text(sign.lit_letters(tubes, pull))
    "✗ {text}  at best {describe_pull(pull)}, which reads {reading}"
  } else {
    "✓ {text}  {describe_pull(pull)}"
  }

  Night { lit: tubes.map(tube => tube.is_lit(pull)), caption }
}

fn widest(messages: [Message]) -> Int {
  messages.map(message => unicode.display_width(message.text)).max() else 0
}

// The sign's row has to hold every message in order, but its wiring may be wrong.
pub fn wired_sign(tubes: [Tube], messages: [Message]) -> List<Text> {
  nights = messages.map(message => wired_night(tubes, message, widest(messages)))
  board(sign.row_of(tubes), tubes.map(tube => tube.fuse), nights)
}

fn unwired_night(row: [Char], message: Message, text_width: Int) -> Night {
  places = letters.earliest_places(row, message.letters)
  var lit = List.filled(row.size, false)
  for at in places { lit[at] = true }
  if places.size == message.letters.size { return Night { lit, caption: "  {message.text}" } }

  missing = message.letters[places.size]
  found = letters.to_text(message.letters[..places.size])
  problem = if found.is_empty() { "there's no {missing}" } else { "no {missing} after {found}" }
  Night { lit, caption: "✗ {unicode.pad_end(message.text, text_width)}  {problem}" }
}

// Shows the earliest place for each message in a row that has no wiring yet.
pub fn unwired_row(row: [Char], messages: [Message]) -> List<Text> {
  board(row, [], messages.map(message => unwired_night(row, message, widest(messages))))
}

pub fn score(length: Int, par: Int) -> Text {
  standing = if length < par {
    "{par - length} under par"
  } else if length > par {
    "{length - par} over par"
  } else {
    "right on par"
  }

  "{length.with_noun("letter", "letters")}, {standing}"
}
