// Why a finished candidate always works: each one's progress is true of its letters.
part of beam_search

spec fn points_before(last: Step?, end: Int) -> Bool {
  if last is some(step) and step.previous is some(at) { at < end } else { true }
}

spec fn is_linked(steps: [Step]) -> Bool {
  every at, step in steps { points_before(step, at) }
}

// The letters of the candidate that ends with `last`, from left to right.
spec fn path_to(last: Step?, steps: [Step]) -> [LitLetter] {
  decreases steps.size

  step = last else return []
  if step.previous is some(at) and at < steps.size {
    path_to(steps[at], steps[..at]) + [step.move]
  } else {
    [step.move]
  }
}

spec fn Progress.describes(self, path: [LitLetter], messages: [Message]) -> Bool {
  messages.size <= max_messages
    and (every move in path { @has_circuit(move.nights) })
    and every night, message in messages {
      @spelled[night] <= message.letters.size
        and lit_on(path, night) == message.letters[..@spelled[night]]
    }
}

// There's a fuse for the letter, and it comes next on every night that it would be lit.
spec fn Progress.allows(self, move: LitLetter, messages: [Message], fuses: Int) -> Bool {
  messages.size <= max_messages
    and (@has_circuit(move.nights) or @fuses_used < fuses)
    and every night, message in messages {
      if includes(move.nights, night) { message.letters.get(@spelled[night]) == move.letter }
    }
}

// This is `before`, with one more letter that's lit on these nights.
spec fn Progress.follows(self, before: Progress, nights: Nights) -> Bool {
  @fuses_used == before.fuses_used + (if before.has_circuit(nights) { 0 } else { 1 })
    and (every other: Nights {
      @has_circuit(other) == (other == nights or before.has_circuit(other))
    })
    and every night in 0..max_messages {
      @spelled[night] == before.spelled[night] + if includes(nights, night) { 1 } else { 0 }
    }
}

spec fn Progress.is_finished(self, messages: [Message]) -> Bool {
  messages.size <= max_messages
    and every night, message in messages { @spelled[night] == message.letters.size }
}

spec fn Candidate.is_sound(self, steps: [Step], messages: [Message], fuses: Int) -> Bool {
  points_before(@last, steps.size)
    and @progress.fuses_used <= fuses
    and @progress.describes(path_to(@last, steps), messages)
    and (@letters_left != 0 or @progress.is_finished(messages))
}

spec fn are_sound(candidates: [Candidate], steps: [Step], messages: [Message], fuses: Int) -> Bool {
  every candidate in candidates { candidate.is_sound(steps, messages, fuses) }
}

proof fn candidates_stay_sound(
  candidates: [Candidate],
  steps: [Step],
  more: [Step],
  messages: [Message],
  fuses: Int,
) {
  require are_sound(candidates, steps, messages, fuses), steps.is_prefix_of(more)
  claim are_sound(candidates, more, messages, fuses)
}

proof fn move_is_described(
  progress: Progress,
  next: Progress,
  path: [LitLetter],
  move: LitLetter,
  messages: [Message],
  fuses: FuseCount,
) {
  require progress.describes(path, messages)
  require progress.allows(move, messages, fuses)
  require next.follows(progress, move.nights)
  claim next.describes(path + [move], messages)
}
