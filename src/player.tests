// Reads the game's pictures as a player would, and works the fuse box by hand. This is a model to
// check the game against, so it calls none of the game's code.
import ./letters { Message }
import ./sign { Sign, Tube }

pub fn lit_without(tubes: [Tube], pulled: [Int]) -> List<Char> {
  tubes.filter(tube => not pulled.has(tube.fuse)).map(tube => tube.letter)
}

fn all_readings(tubes: [Tube]) -> List<List<Char>> {
  var sets: List<List<Int>> = [[]]
  for fuse in Set.of(tubes.map(tube => tube.fuse)) { sets += sets.map(set => set + [fuse]) }
  sets.map(set => lit_without(tubes, set))
}

pub fn has_in_order(row: [Char], wanted: [Char]) -> Bool {
  first = wanted.first() else return true
  row.find(first) is some(at) and has_in_order(row[at + 1..], wanted[1..])
}

pub fn spells_all(tubes: [Tube], messages: [Message]) -> Bool {
  readings = all_readings(tubes)
  messages.all(message => readings.has(message.letters))
}

// Tries every way to fill the draft's blanks.
pub fn can_finish(row: Str, draft: Str, messages: [Message], fuses: Int) -> Bool {
  if draft.cut('_') is (before, some(after)) {
    for fuse in 1..=fuses {
      if can_finish(row, "{before}{fuse}{after}", messages, fuses) { return true }
    }

    return false
  }

  symbols = row.char_list()
  tubes = List.filled_by(draft.size, at => Tube { letter: symbols[at], fuse: draft[at] - '0' })
  spells_all(tubes, messages)
}

pub fn check_reply(row: Str, draft: Str, messages: [Message], fuses: Int) -> Text {
  if not can_finish(row, "_".repeat(draft.size), messages, fuses) {
    return "This row can't be wired with {fuses} fuses."
  }

  if not can_finish(row, draft, messages, fuses) {
    return "This row can be wired, but not from your draft."
  }

  if draft.count("_") == draft.size { return "This row can be wired." }
  if draft.has('_') { "Your draft can be finished." } else { "Your draft works." }
}

// What a nudge says, and the draft that it leaves.
pub fn nudge_reply(row: Str, draft: Str, messages: [Message], fuses: Int) -> (Text, Text) {
  checked = check_reply(row, draft, messages, fuses)
  if checked.contains("can't be wired") or checked.contains("works") { return (checked, draft) }
  is_stuck = checked.contains("not from your draft")
  for at, letter in row.char_list() {
    (left, here, right) = (draft[..at], draft[at..at + 1], draft[at + 1..])
    if is_stuck and not can_finish(row, "{left}{here}{"_".repeat(right.size)}", messages, fuses) {
      return ("Take letter {at + 1}, {letter}, off fuse {here}.", "{left}_{right}")
    }

    if is_stuck or here != "_" or draft.count("_") == 1 { continue }
    for fuse in 1..=fuses {
      if can_finish(row, "{left}{fuse}{right}", messages, fuses) {
        return ("Put letter {at + 1}, {letter}, on fuse {fuse}.", "{left}{fuse}{right}")
      }
    }
  }

  ("One letter to go, and that one's yours.", draft)
}

// One line of a picture: the symbols inside the frame, and the words beside it.
pub data Strip { symbols: List<Char>, caption: Text }

pub fn strip_of(lines: [Text], label: Str) -> Strip {
  [line] = lines.filter(line => line.starts_with("  {label} ") and line.contains("│"))
    else panic("expected one line for {label}")
  [_, inside, caption] = line.split_text("│").list() else panic("no frame")
  Strip { symbols: inside.replace(" ", "").char_list(), caption: caption.words().list().join(" ") }
}

pub fn sign_in(lines: [Text]) -> Sign {
  row = strip_of(lines, "Sign").symbols
  digits = strip_of(lines, "Fuse").symbols.map(c => c.to_digit(10) else panic("not a fuse"))
  expect row.size == digits.size
  List.filled_by(row.size, at => Tube { letter: row[at], fuse: digits[at] })
}

// Splits a reply into what comes before the draft, and the rest.
pub fn cut_at_draft(lines: [Text]) -> (List<Text>, List<Text>) {
  at = lines.find("Your draft:") else lines.size
  (copy lines[..at], copy lines[at..])
}

// The draft that a reply shows, as it would be typed.
pub fn draft_in(lines: [Text]) -> Text {
  strip_of(cut_at_draft(lines).1, "Fuse").symbols.map(symbol => "{symbol}").join("")
}

// A message has no digits, so every number in a caption is a fuse.
pub fn Strip.pulled(self) -> List<Int> {
  @caption.words().filter_map(word => word.trim_suffix(",").to_int())
}

pub fn check_picture(lines: [Text], tubes: [Tube], messages: [Message]) {
  expect sign_in(lines) == tubes
  expect lines.count(line => line.contains("│")) == 2 + messages.size
  readings = all_readings(tubes)
  for at, message in messages {
    night = strip_of(lines, "Night {at + 1}")
    pulled = night.pulled()
    expect night.symbols == tubes.map(tube => if pulled.has(tube.fuse) { '·' } else { tube.letter })
    expect pulled.all(fuse => tubes.any(tube => tube.fuse == fuse))

    lit = lit_without(tubes, pulled)
    names = if pulled.is_empty() { "none" } else { pulled.map(fuse => "{fuse}").join(" ") }
    if readings.has(message.letters) {
      expect lit == message.letters
      expect night.caption == "✓ {message.text} pull {names}"
    } else {
      expect has_in_order(lit, message.letters)
      expect not readings.any(
        other => other.size < lit.size and has_in_order(other, message.letters)
      )
      reads = lit.map(letter => "{letter}").join("")
      expect night.caption == "✗ {message.text} at best pull {names}, which reads {reads}"
    }
  }
}
