// Draws a sign as it looks on each night.
import unicode
import ./letters { Message }
import ./sign { Fuse, Pull, Tube, max_fuses }

// One night's look at a sign: which letters glow, and what to say beside them.
data NightPicture { lit: List<Bool>, caption: Text }

// Every letter takes two columns, so that a wide one lines up too. A letter with no width of its
// own gets a space before it, or it could join a wide one there.
fn cell(symbol: Char) -> Text {
  if unicode.display_width("{symbol}") == 0 { " {symbol} " } else { unicode.pad_end("{symbol}", 2) }
}

// In color, each fuse's letters glow in a color of their own.
pub type Style = plain | color

// These are a terminal's codes for colors.
const fuse_colors: [Int; max_fuses] = [91, 96, 93, 92, 95, 94, 31, 36, 33]
const unwired_color = 95

fn Style.glowing(self, symbol: Char, fuse: Fuse?) -> Text {
  color = fuse.map(number => fuse_colors[number - 1]) else unwired_color
  match self {
    :plain => cell(symbol)
    :color => "\u{1b}[1;{color}m{cell(symbol)}\u{1b}[0m"
  }
}

fn Style.digit(self, fuse: Fuse) -> Text { @glowing(Char(u8('0' + fuse)), fuse) }

fn framed(label: Str, cells: Str, caption: Str = "") -> Text {
  "  {label.pad_end(8)}│ {cells}│  {caption}".trim_end()
}

fn edge(left: Str, columns: Size, right: Str) -> Text {
  "{" ".repeat(10)}{left}{"─".repeat(columns + 1)}{right}"
}

// Draws the whole row and any wiring, and below them each night.
fn board(row: [Char], wiring: [Fuse], nights: [NightPicture], style: Style) -> List<Text> {
  require every night in nights { night.lit.size == row.size }

  tubes = List.filled_by(row.size, at => style.glowing(row[at], wiring.get(at)))
  var lines: List<Text> = [edge("╭", 2 * row.size, "╮"), framed("Sign", tubes.join(""))]
  if not wiring.is_empty() {
    digits = wiring.map(fuse => style.digit(fuse))
    lines.push(framed("Fuse", digits.join("")))
  }

  lines.push(edge("├", 2 * row.size, "┤"))
  for number, night in nights {
    cells = List.filled_by(row.size, at => if night.lit[at] { tubes[at] } else { cell('·') })
    lines.push(framed("Night {number + 1}", cells.join(""), night.caption))
  }

  lines.push(edge("╰", 2 * row.size, "╯"))
  lines
}

fn describe_pull(pull: Pull) -> Text {
  pulled = sign.pulled_fuses(pull)
  if pulled.is_empty() { "pull none" } else { "pull {pulled.map(fuse => "{fuse}").join(" ")}" }
}

// The night is drawn with this pull, which spells the message if any can, or else comes closest.
spec fn shows_best_pull(night: NightPicture, tubes: [Tube], wanted: [Char], pull: Pull) -> Bool {
  night.lit == tubes.map(tube => not sign.is_pulled(pull, tube.fuse))
    and if sign.can_spell(tubes, wanted) {
      sign.reading(tubes, pull) == wanted and sign.has_no_idle_fuse(tubes, pull)
    } else {
      sign.is_closest(tubes, wanted, pull)
    }
}

fn wired_night(tubes: [Tube], message: Message, text_width: Int) -> NightPicture {
  proved require letters.is_held(sign.row_of(tubes), message.letters)
  claim any pull in 0..sign.pull_count { shows_best_pull(result, tubes, message.letters, pull) }
  claim result.caption.starts_with("✓") == sign.can_spell(tubes, message.letters)

  exact = sign.find_pull(tubes, message.letters)
  pull = exact else sign.closest_pull(tubes, message.letters)
  text = unicode.pad_end(message.text, text_width)
  caption = if exact is none {
    reading = letters.row_text(sign.lit_letters(tubes, pull))
    "✗ {text}  at best {describe_pull(pull)}, which reads {reading}"
  } else {
    "✓ {text}  {describe_pull(pull)}"
  }

  NightPicture { lit: tubes.map(tube => tube.is_lit(pull)), caption }
}

fn widest(messages: [Message]) -> Int {
  messages.map(message => unicode.display_width(message.text)).max() else 0
}

// The wiring may be wrong.
pub fn wired_sign(tubes: [Tube], messages: [Message], style: Style = :plain) -> List<Text> {
  proved require letters.holds_all(sign.row_of(tubes), messages)

  nights = messages.map(message => wired_night(tubes, message, widest(messages)))
  board(sign.row_of(tubes), tubes.map(tube => tube.fuse), nights, style)
}

fn unwired_night(row: [Char], message: Message, text_width: Int) -> NightPicture {
  claim result.lit.size == row.size

  places = letters.earliest_places(row, message.letters)
  var lit = List.filled(row.size, false)
  for at in places { lit[at] = true }
  if places.size == message.letters.size {
    return NightPicture { lit, caption: "  {message.text}" }
  }

  missing = message.letters[places.size]
  found = letters.row_text(message.letters[..places.size])
  problem = if found.is_empty() { "there's no {missing}" } else { "no {missing} after {found}" }
  NightPicture { lit, caption: "✗ {unicode.pad_end(message.text, text_width)}  {problem}" }
}

// Shows the earliest place for each message in a row that has no wiring yet.
pub fn unwired_row(row: [Char], messages: [Message], style: Style = :plain) -> List<Text> {
  board(row, [], messages.map(message => unwired_night(row, message, widest(messages))), style)
}

// How many fuses it would take to light the row just as `unwired_row` draws it.
pub fn fuses_as_drawn(row: [Char], messages: [Message]) -> Int {
  nights = messages.map(message => unwired_night(row, message, 0))
  Set.of(List.filled_by(row.size, at => nights.map(night => night.lit[at]))).size
}

// Every letter gets as much room as the last place's number needs.
pub fn draft_wiring(row: [Char], draft: [Fuse?], style: Style = :plain) -> List<Text> {
  require draft.size == row.size

  gap = " ".repeat("{row.size}".size - 1)
  width = 2 + gap.size
  tubes = List.filled_by(row.size, at => {
    (draft[at].map(fuse => style.glowing(row[at], fuse)) else cell(row[at])) + gap
  })

  fuses = draft.map(entry => (entry.map(fuse => style.digit(fuse)) else cell('_')) + gap)
  places = List.filled_by(row.size, at => "{at + 1}".pad_end(width))
  [
    "Your draft:",
    edge("╭", width * row.size, "╮"),
    framed("Sign", tubes.join("")),
    framed("Fuse", fuses.join("")),
    framed("Place", places.join("")),
    edge("╰", width * row.size, "╯"),
  ]
}

pub fn score(length: Size, par: Size) -> Text {
  standing = if length < par {
    "{par - length} under par"
  } else if length > par {
    "{length - par} over par"
  } else {
    "right on par"
  }

  "{length.with_noun("letter", "letters")}, {standing}"
}
