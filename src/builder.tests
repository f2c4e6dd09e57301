import ./helpers { FewFuses, Word, messages_of, text_of }

fn built_size(texts: [Str], fuses: FuseCount) -> Int? {
  messages = messages_of(texts)
  built = try build(messages, fuses)
  expect sign.solves(built, messages, fuses)
  built.size
}

test "each extra fuse can buy a shorter sign" {
  expect built_size(["hotel", "motel"], 1) is none
  expect built_size(["hotel", "motel"], 2) == 10
  expect built_size(["hotel", "motel"], 3) == 6
}

test "some puzzles need fewer fuses than messages" {
  expect built_size(["no vacancy", "vacancy", "no"], 2) == 9
}

test "nine messages with nothing in common take all nine fuses" {
  texts = ["ab", "cd", "ef", "gh", "ij", "kl", "mn", "op", "qr"]
  expect built_size(texts, 9) == 18
  expect built_size(texts, 8) is none
}

// Tries every sign of up to `room` more tubes, and every way to pull the fuses.
fn can_finish(edit tubes: List<(Char, Int)>, room: Int, messages: [Message], fuses: Int) -> Bool {
  readings = List.filled_by(1 << fuses, pull => {
    tubes.filter(tube => (pull & (1 << tube.1)) == 0).map(tube => tube.0)
  })

  if messages.all(message => readings.has(message.letters)) { return true }
  if room == 0 { return false }

  // More tubes only add to the end of each reading.
  if not messages.all(
    message => readings.any(lit => message.letters.first_items(lit.size) == lit)
  ) {
    return false
  }

  for letter in "ABC".chars {
    for fuse in 0..fuses {
      tubes.push((letter, fuse))
      if can_finish(edit tubes, room - 1, messages, fuses) { return true }
      _ = tubes.pop()
    }
  }

  false
}

test "on tiny puzzles, no sign is shorter than the one that's built" (
  words: [Word<2>; 3],
  fuses: FewFuses,
) {
  messages = words.map(word => Message.parse(text_of(word)))
  room = if build(messages, fuses) is some(built) {
    expect sign.solves(built, messages, fuses)
    built.size - 1
  } else {
    words.sum(word => word.size)
  }

  var tubes = List<(Char, Int)>()
  expect not can_finish(edit tubes, room, messages, fuses)
}
