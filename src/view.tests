import ./helpers { CommonLetter, Word, messages_of, sign_of, text_of }
import ./player

test "each night shows the lit letters and the fuses to pull" {
  expect wired_sign(sign_of("HMOTEL", "123322"), messages_of(["hot", "motel"])).join("\n") == """
              ╭─────────────╮
      Sign    │ H M O T E L │
      Fuse    │ 1 2 3 3 2 2 │
              ├─────────────┤
      Night 1 │ H · O T · · │  ✓ HOT    pull 2
      Night 2 │ · M O T E L │  ✓ MOTEL  pull 1
              ╰─────────────╯
    """
}

test "a night that fails shows the closest that the wiring gets" {
  lines = wired_sign(sign_of("HMOTEL", "123332"), messages_of(["hot", "motel"]))
  expect lines[4] == "  Night 1 │ H · O T E · │  ✗ HOT    at best pull 2, which reads HOTE"
}

test "a row with no wiring shows where each message fits or breaks off" {
  expect unwired_row("HOTEL".char_list(), messages_of(["hot", "motel", "hole"])).join("\n") == """
              ╭───────────╮
      Sign    │ H O T E L │
              ├───────────┤
      Night 1 │ H O T · · │    HOT
      Night 2 │ · · · · · │  ✗ MOTEL  there's no M
      Night 3 │ H O · · L │  ✗ HOLE   no E after HOL
              ╰───────────╯
    """
}

test "wide letters stay above their fuses" {
  lines = wired_sign(sign_of("旅館É", "123"), messages_of(["旅é", "館"]))
  expect lines[1] == "  Sign    │ 旅館É │" and lines[2] == "  Fuse    │ 1 2 3 │"
}

test "a draft's letters, fuses and places line up past 9" {
  draft: List<Fuse?> = [1, 1, none, 2, 2, 2, 2, none, none, 3, none]
  row = "HOTBATH旅UBS".char_list()
  expect draft_wiring(row, draft).join("\n") == """
    Your draft:
              ╭──────────────────────────────────╮
      Sign    │ H  O  T  B  A  T  H  旅 U  B  S  │
      Fuse    │ 1  1  _  2  2  2  2  _  _  3  _  │
      Place   │ 1  2  3  4  5  6  7  8  9  10 11 │
              ╰──────────────────────────────────╯
    """

  // Only the wired letters glow.
  colored = draft_wiring(row, draft, :color).map(line => split_colors(line))
  expect colored.map(line => line.0) == draft_wiring(row, draft)
  expect colored[2].1 == colored[3].1 and colored[2].1.size == 7
}

test "each place's number starts under its letter, however long the row" {
  size = each(1, 9, 10, 99, 100, 1000)
  lines = draft_wiring(List.filled(size, 'A'), List.filled(size, none))
  [row, fuses, places] =
    lines[2..5].map(line => "{line.split_text("│").list()[1]}") else panic("three lines")
  expect row.size == places.size and fuses.size == places.size
  for place in 1..=size {
    at = places.find_bytes(" {place} ") else panic("no place {place}")
    expect row[at + 1] == 'A' and fuses[at + 1] == '_'
  }
}

// This reads the picture back as a player would, and works the fuse box by hand.
test "each night's picture is the sign with the named fuses pulled" (
  parts: List<(CommonLetter, Fuse, Bool)>,
) {
  row = parts.map(part => text_of([part.0]))
  wanted = text_of(parts.filter(part => part.2).map(part => part.0))
  if wanted.is_empty() { return }
  tubes = sign_of(row.join(""), parts.map(part => "{part.1}").join(""))
  line = wired_sign(tubes, messages_of([wanted]))[4]
  [_, picture, caption] = line.split_text("│").list() else panic("no frame")
  shown = picture.words().list()
  expect shown.size == parts.size
  for at, part in parts {
    expect shown[at] == if caption.contains("{part.1}") { "·" } else { row[at][..] }
  }

  expect caption.contains("✓") == (shown.filter(symbol => symbol != "·").join("") == wanted)
}

// A letter of a sign, and which of the messages need it.
data Part { letter: CommonLetter, fuse: Fuse, is_needed: [Bool; 9] }
type Parts = List<Part> where 1 <= it.size <= 12
type NightCount = Int where 2 <= it <= 9

// A plain letter, an accented one and a wide one.
const alphabet = "AÉ旅"

fn tubes_of(parts: [Part]) -> List<Tube> {
  row = text_of(parts.map(part => part.letter), alphabet)
  sign.wire(row.char_list(), parts.map(part => part.fuse))
}

// The row holds each of these messages, though the wiring may not spell it.
fn messages_in(parts: [Part], nights: NightCount) -> List<Message> {
  List.filled_by(nights, night => {
    needed = parts.filter(part => part.is_needed[night])
    tubes = tubes_of(if needed.is_empty() { parts } else { needed[..] })
    Message.parse(tubes.map(tube => "{tube.letter}").join(["", " ", "-"][night % 3]))
  })
}

test "every night of a picture is true, whether the wiring works or not" (
  parts: Parts,
  nights: NightCount,
) {
  messages = messages_in(parts, nights)
  player.check_picture(wired_sign(tubes_of(parts), messages), tubes_of(parts), messages)
}

// Takes the colors out of a line, and lists them. Each has to be turned off again.
fn split_colors(line: Str) -> (Text, List<Text>) {
  pieces = line.split_text("\u{1b}[1;").list()
  var plain: Text = pieces[0], colors = List<Text>()
  for piece in pieces[1..] {
    (color, some(text)) = piece.cut('m') else panic("not a color")
    (glowing, some(rest)) = text.cut_text("\u{1b}[0m") else panic("a color was left on")
    expect glowing.trim().char_count() == 1 and glowing.trim() != "·"
    plain.add("{glowing}{rest}")
    colors.push(color)
  }

  (plain, colors)
}

test "in color, the picture is the same, and each fuse has its own color" (
  parts: Parts,
  nights: NightCount,
) {
  tubes = tubes_of(parts)
  plain = wired_sign(tubes, messages_in(parts, nights))
  colored = wired_sign(tubes, messages_in(parts, nights), :color).map(line => split_colors(line))
  expect colored.map(line => line.0) == plain

  colors = colored[1].1
  expect colored[2].1 == colors
  for at, tube in tubes {
    for other in 0..at {
      expect (colors[at] == colors[other]) == (tube.fuse == tubes[other].fuse)
    }
  }

  for night in 1..=nights {
    var lit_colors = List<Text>()
    for at, symbol in player.strip_of(plain, "Night {night}").symbols {
      if symbol != '·' { lit_colors.push(colors[at]) }
    }

    expect colored[3 + night].1 == lit_colors
  }
}

test "a row with no wiring lights as much of each message as fits" (
  word: Word<6>,
  wanted: [Word<6>; 3],
) {
  row = text_of(word, alphabet).char_list()
  messages = wanted.map(each => Message.parse(text_of(each, alphabet)))
  lines = unwired_row(row, messages)
  expect unwired_row(row, messages, :color).map(line => split_colors(line).0) == lines
  expect player.strip_of(lines, "Sign").symbols == row

  var nights_lit = List.filled(row.size, List<Int>())
  for number, message in messages {
    night = player.strip_of(lines, "Night {number + 1}")
    for at, letter in row {
      if night.symbols[at] == '·' { continue }
      expect night.symbols[at] == letter
      nights_lit[at].push(number)
    }

    lit = night.symbols.filter(symbol => symbol != '·')
    expect lit == message.letters.first_items(lit.size)
    if message.letters.get(lit.size) is some(missing) {
      expect not player.has_in_order(row, lit + [missing])
      expect night.caption.starts_with("✗ {message.text} ")
        and night.caption.contains("no {missing}")
    } else {
      expect night.caption == message.text
    }
  }

  expect fuses_as_drawn(row, messages) == Set.of(nights_lit).size
}

test "a score gives back the length and par" (length: Size, par: Size) {
  words = score(length, par).replace(",", "").words().map(word => "{word}")
  expect words[0].to_int() == length
  if words[2..].join(" ") == "right on par" {
    expect length == par
    return
  }

  gap = words[2].to_int() else panic("no number")
  expect gap > 0
  expect (words[3] == "over" and length - gap == par)
    or (words[3] == "under" and length + gap == par)
}

expect score(11, 12) == "11 letters, 1 under par"
expect score(1, 1) == "1 letter, right on par"
expect score(10, 6) == "10 letters, 4 over par"

test "in color, letters on one fuse glow alike" {
  lines = wired_sign(sign_of("INN", "122"), messages_of(["i", "nn"]), :color)
  cyan_n = "\u{1b}[1;96mN \u{1b}[0m"
  expect lines[4].contains("│ \u{1b}[1;91mI \u{1b}[0m· · │")
  expect lines[5].contains("│ · {cyan_n}{cyan_n}│")
}
