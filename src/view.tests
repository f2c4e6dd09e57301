import ./helpers { messages_of, sign_of }

test "each night shows the lit letters and the fuses to pull" {
  expect wired_sign(sign_of("HMOTEL", "123322"), messages_of(["hot", "motel"])).join("\n") == """
              ╭─────────────╮
      Sign    │ H M O T E L │
      Fuse    │ 1 2 3 3 2 2 │
              ├─────────────┤
      Night 1 │ H · O T · · │  ✓ HOT    pull 2
      Night 2 │ · M O T E L │  ✓ MOTEL  pull 1
              ╰─────────────╯
    """
}

test "a night that fails shows the closest that the wiring gets" {
  lines = wired_sign(sign_of("HMOTEL", "123332"), messages_of(["hot", "motel"]))
  expect lines[4] == "  Night 1 │ H · O T E · │  ✗ HOT    at best pull 2, which reads HOTE"
}

test "a row with no wiring shows where each message fits or breaks off" {
  expect unwired_row("HOTEL".char_list(), messages_of(["hot", "motel", "hole"])).join("\n") == """
              ╭───────────╮
      Sign    │ H O T E L │
              ├───────────┤
      Night 1 │ H O T · · │    HOT
      Night 2 │ · · · · · │  ✗ MOTEL  there's no M
      Night 3 │ H O · · L │  ✗ HOLE   no E after HOL
              ╰───────────╯
    """
}

test "wide letters stay above their fuses" {
  lines = wired_sign(sign_of("旅館É", "123"), messages_of(["旅é", "館"]))
  expect lines[1] == "  Sign    │ 旅館É │" and lines[2] == "  Fuse    │ 1 2 3 │"
}

type Letter = a | b | c

// This reads the picture back as a player would, and works the fuse box by hand.
test "each night's picture is the sign with the named fuses pulled" (
  parts: List<(Letter, Fuse, Bool)>,
) {
  row = parts.map(part => part.0.name.upper_ascii())
  wanted = parts.filter(part => part.2).map(part => part.0.name.upper_ascii()).join("")
  if wanted.is_empty() { return }
  tubes = sign_of(row.join(""), parts.map(part => "{part.1}").join(""))
  line = wired_sign(tubes, messages_of([wanted]))[4]
  [_, picture, caption] = line.split_text("│").list() else panic("no frame")
  shown = picture.words().list()
  expect shown.size == parts.size
  for at, part in parts {
    expect shown[at] == if caption.contains("{part.1}") { "·" } else { row[at][..] }
  }

  expect caption.contains("✓") == (shown.filter(symbol => symbol != "·").join("") == wanted)
}

expect score(11, 12) == "11 letters, 1 under par"
expect score(1, 1) == "1 letter, right on par"
expect score(10, 6) == "10 letters, 4 over par"

test "in color, letters on one fuse glow alike" {
  lines = wired_sign(sign_of("INN", "122"), messages_of(["i", "nn"]), :color)
  cyan_n = "\u{1b}[1;96mN \u{1b}[0m"
  expect lines[4].contains("│ \u{1b}[1;91mI \u{1b}[0m· · │")
  expect lines[5].contains("│ · {cyan_n}{cyan_n}│")
}
