// Why a sign that the search finishes always works: each draft's progress is true of its letters.
part of builder

spec fn is_inside(nights: Nights, others: Nights) -> Bool {
  every night in 0..max_messages {
    if includes(nights, night) { includes(others, night) }
  }
}

proof fn overlap_is_inside(nights: Nights, others: Nights) {
  claim is_inside(nights & others, others)
}

spec fn points_before(last: Step?, end: Int) -> Bool {
  if last is some(step) and step.previous is some(at) { at < end } else { true }
}

spec fn is_linked(steps: [Step]) -> Bool {
  every at, step in steps { points_before(step, at) }
}

// The letters of the draft that ends with `last`, from left to right.
spec fn path_to(last: Step?, steps: [Step]) -> [Move] {
  decreases steps.size

  step = last else return []
  if step.previous is some(at) and at < steps.size {
    path_to(steps[at], steps[..at]) + [step.move]
  } else {
    [step.move]
  }
}

spec fn lit_on(path: [Move], night: Night) -> [Char] {
  path.filter(move => includes(move.nights, night)).map(move => move.letter)
}

spec fn Progress.describes(self, path: [Move], messages: [Message]) -> Bool {
  messages.size <= max_messages
    and (every move in path { @has_circuit(move.nights) })
    and every night, message in messages {
      @spelled[night] <= message.letters.size
        and lit_on(path, night) == message.letters[..@spelled[night]]
    }
}

// There's a fuse for the letter, and it comes next on every night that it would be lit.
spec fn Progress.allows(self, move: Move, messages: [Message], fuses: Int) -> Bool {
  messages.size <= max_messages
    and (@has_circuit(move.nights) or @fuses_used < fuses)
    and every night, message in messages {
      if includes(move.nights, night) { message.letters.get(@spelled[night]) == move.letter }
    }
}

// This is `before`, with one more letter that's lit on these nights.
spec fn Progress.follows(self, before: Progress, nights: Nights) -> Bool {
  @fuses_used == before.fuses_used + (if before.has_circuit(nights) { 0 } else { 1 })
    and (every other: Nights {
      @has_circuit(other) == (other == nights or before.has_circuit(other))
    })
    and every night in 0..max_messages {
      @spelled[night] == before.spelled[night] + if includes(nights, night) { 1 } else { 0 }
    }
}

spec fn Progress.is_finished(self, messages: [Message]) -> Bool {
  messages.size <= max_messages
    and every night, message in messages { @spelled[night] == message.letters.size }
}

spec fn Draft.is_sound(self, steps: [Step], messages: [Message], fuses: Int) -> Bool {
  points_before(@last, steps.size)
    and @progress.fuses_used <= fuses
    and @progress.describes(path_to(@last, steps), messages)
    and (@letters_left != 0 or @progress.is_finished(messages))
}

spec fn are_sound(drafts: [Draft], steps: [Step], messages: [Message], fuses: Int) -> Bool {
  every draft in drafts { draft.is_sound(steps, messages, fuses) }
}

proof fn drafts_stay_sound(
  drafts: [Draft],
  steps: [Step],
  more: [Step],
  messages: [Message],
  fuses: Int,
) {
  require are_sound(drafts, steps, messages, fuses), steps.is_prefix_of(more)
  claim are_sound(drafts, more, messages, fuses)
}

proof fn move_is_described(
  progress: Progress,
  next: Progress,
  path: [Move],
  move: Move,
  messages: [Message],
  fuses: FuseCount,
) {
  require progress.describes(path, messages)
  require progress.allows(move, messages, fuses)
  require next.follows(progress, move.nights)
  claim next.describes(path + [move], messages)
}

// `circuits` has the nights of fuse 1, then those of fuse 2, and so on.
spec fn is_wiring_of(tubes: [Tube], path: [Move], circuits: [Nights]) -> Bool {
  tubes.size == path.size and every at, tube in tubes {
    tube.letter == path[at].letter and circuits.get(tube.fuse - 1) == path[at].nights
  }
}

proof fn same_letters_are_lit(tubes: [Tube], path: [Move], pull: sign.Pull, night: Night) {
  require tubes.size == path.size
  require every at, tube in tubes {
    tube.letter == path[at].letter
      and sign.is_pulled(pull, tube.fuse) != includes(path[at].nights, night)
  }

  claim sign.reading(tubes, pull) == lit_on(path, night)

  if tubes.size > 0 {
    same_letters_are_lit(tubes[..tubes.size - 1], path[..path.size - 1], pull, night)
  }
}

// To show a night, pull each fuse whose nights leave it out.
proof fn night_can_be_spelled(tubes: [Tube], path: [Move], circuits: [Nights], night: Night) {
  require is_wiring_of(tubes, path, circuits)
  claim sign.can_spell(tubes, lit_on(path, night))

  dark = sign.pulled_fuses(sign.pull_count - 1)
    .filter(fuse => not includes(circuits.get(fuse - 1) else 0, night))
  prove every fuse in 1..=max_fuses {
    dark.has(fuse) == not includes(circuits.get(fuse - 1) else 0, night)
  }

  same_letters_are_lit(tubes, path, sign.pull_of(dark), night)
}
