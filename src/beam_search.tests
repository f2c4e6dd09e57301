import ./helpers { CommonLetter, FewFuses, Word, text_of }
import ./player

type Words = List<Word<6>> where 1 <= it.size <= max_messages

test "with a fuse for each message, even the narrowest beam finds a working sign" (
  words: Words,
  spare: FuseCount,
) {
  messages = words.map(word => Message.parse(text_of(word)))
  fuses = max(spare, messages.size)
  built = search(messages, fuses, 1) else panic("no sign")
  expect sign.solves(built, messages, fuses)
}

type HiddenSign = List<(CommonLetter, FewFuses)> where 1 <= it.size <= 16
type BeamWidth = Int where 1 <= it <= 40

// Random messages seldom have a sign with few fuses, so these are read off one.
test "with fewer fuses than messages, a sign that's found works" (
  hidden: HiddenSign,
  pulls: [[Bool; 4]; max_messages],
  fuses: FuseCount,
  width: BeamWidth,
) {
  words = pulls.map(pull => hidden.filter(tube => not pull[tube.1 - 1]).map(tube => tube.0))
  messages = words.filter(word => not word.is_empty()).map(word => Message.parse(text_of(word)))
  if fuses >= messages.size { return }
  built = search(messages, fuses, width) else return
  expect player.spells_all(built, messages) and built.all(tube => tube.fuse <= fuses)
}

test "dropping candidates early leaves the beam as it would have been" (
  words: [Word<6>; 4],
  fuses: FuseCount,
  width: BeamWidth,
) {
  messages = words.map(word => Message.parse(text_of(word)))
  var steps = List<Step>(), beam: List<Candidate> = [candidate_of(Progress {}, none, messages)]
  while not beam.is_empty() {
    var same_steps = copy steps
    all_candidates = lengthen(beam, edit same_steps, messages, fuses, Int.max_value())
    beam = most_promising(lengthen(beam, edit steps, messages, fuses, width), width)
    expect beam == most_promising(all_candidates, width)
  }
}
