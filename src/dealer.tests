import ./letters { Message }

test "the phrases are all messages, and all different" {
  rows = all_phrases().map(phrase => Message.parse(phrase).letters)
  expect Set.of(rows).size == rows.size
}

test "a dealt puzzle has three or four messages, and a par that saves letters" {
  var rng = random.new(each(0..10))
  puzzle = deal(edit rng).round.puzzle
  expect puzzle.messages.size is 3 | 4
  expect saving(puzzle) >= 30
}
