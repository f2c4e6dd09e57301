import ./helpers { CommonLetter, Word, messages_of, text_of }
import ./player

fn built_size(texts: [Str], fuses: FuseCount) -> Int? {
  messages = messages_of(texts)
  built = try build(messages, fuses)
  expect sign.solves(built, messages, fuses)
  built.size
}

test "each extra fuse can buy a shorter sign" {
  expect built_size(["hotel", "motel"], 1) is none
  expect built_size(["hotel", "motel"], 2) == 10
  expect built_size(["hotel", "motel"], 3) == 6
}

test "some puzzles need fewer fuses than messages" {
  expect built_size(["no vacancy", "vacancy", "no"], 2) == 9
}

test "nine messages with nothing in common take all nine fuses" {
  texts = ["ab", "cd", "ef", "gh", "ij", "kl", "mn", "op", "qr"]
  expect built_size(texts, 9) == 18
  expect built_size(texts, 8) is none
}

type Words = List<Word<6>> where 1 <= it.size <= max_messages

test "with a fuse for each message, even the narrowest beam finds a working sign" (
  words: Words,
  spare: FuseCount,
) {
  messages = words.map(word => Message.parse(text_of(word)))
  fuses = max(spare, messages.size)
  built = search(messages, fuses, 1) else panic("no sign")
  expect sign.solves(built, messages, fuses)
}

type FewFuses = Int where 1 <= it <= 4
type HiddenSign = List<(CommonLetter, FewFuses)> where 1 <= it.size <= 16
type BeamWidth = Int where 1 <= it <= 40

// Random messages seldom have a sign with few fuses, so these are read off one.
test "with fewer fuses than messages, a sign that's found works" (
  hidden: HiddenSign,
  pulls: [[Bool; 4]; max_messages],
  fuses: FuseCount,
  width: BeamWidth,
) {
  words = pulls.map(pull => hidden.filter(tube => not pull[tube.1 - 1]).map(tube => tube.0))
  messages = words.filter(word => not word.is_empty()).map(word => Message.parse(text_of(word)))
  if fuses >= messages.size { return }
  built = search(messages, fuses, width) else return
  expect player.spells_all(built, messages) and built.all(tube => tube.fuse <= fuses)
}

test "dropping drafts early leaves the beam as it would have been" (
  words: [Word<6>; 4],
  fuses: FuseCount,
  width: BeamWidth,
) {
  messages = words.map(word => Message.parse(text_of(word)))
  var steps = List<Step>(), beam: List<Draft> = [draft_of(Progress {}, none, messages)]
  while not beam.is_empty() {
    var same_steps = copy steps
    every_draft = lengthen(beam, edit same_steps, messages, fuses, Int.max_value())
    beam = most_promising(lengthen(beam, edit steps, messages, fuses, width), width)
    expect beam == most_promising(every_draft, width)
  }
}

// Tries every sign of up to `room` more tubes, and every way to pull the fuses.
fn can_finish(edit tubes: List<(Char, Int)>, room: Int, messages: [Message], fuses: Int) -> Bool {
  readings = List.filled_by(1 << fuses, pull => {
    tubes.filter(tube => (pull & (1 << tube.1)) == 0).map(tube => tube.0)
  })

  if messages.all(message => readings.has(message.letters)) { return true }
  if room == 0 { return false }

  // More tubes only add to the end of each reading.
  if not messages.all(
    message => readings.any(lit => message.letters.first_items(lit.size) == lit)
  ) {
    return false
  }

  for letter in "ABC".chars {
    for fuse in 0..fuses {
      tubes.push((letter, fuse))
      if can_finish(edit tubes, room - 1, messages, fuses) { return true }
      _ = tubes.pop()
    }
  }

  false
}

test "on tiny puzzles, no sign is shorter than the one that's built" (
  words: [Word<2>; 3],
  fuses: FewFuses,
) {
  messages = words.map(word => Message.parse(text_of(word)))
  room = if build(messages, fuses) is some(built) {
    expect sign.solves(built, messages, fuses)
    built.size - 1
  } else {
    words.sum(word => word.size)
  }

  var tubes = List<(Char, Int)>()
  expect not can_finish(edit tubes, room, messages, fuses)
}
