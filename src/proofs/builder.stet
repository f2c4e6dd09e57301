// Why a sign that the search finishes always works: each draft's progress is true of its letters.
part of builder

spec fn points_before(last: Step?, end: Int) -> Bool {
  if last is some(step) and step.previous is some(at) { at < end } else { true }
}

spec fn is_linked(steps: [Step]) -> Bool {
  every at, step in steps { points_before(step, at) }
}

// The letters of the draft that ends with `last`, from left to right.
spec fn path_to(last: Step?, steps: [Step]) -> [LitLetter] {
  decreases steps.size

  step = last else return []
  if step.previous is some(at) and at < steps.size {
    path_to(steps[at], steps[..at]) + [step.move]
  } else {
    [step.move]
  }
}

spec fn Progress.describes(self, path: [LitLetter], messages: [Message]) -> Bool {
  messages.size <= max_messages
    and (every move in path { @has_circuit(move.nights) })
    and every night, message in messages {
      @spelled[night] <= message.letters.size
        and lit_on(path, night) == message.letters[..@spelled[night]]
    }
}

// There's a fuse for the letter, and it comes next on every night that it would be lit.
spec fn Progress.allows(self, move: LitLetter, messages: [Message], fuses: Int) -> Bool {
  messages.size <= max_messages
    and (@has_circuit(move.nights) or @fuses_used < fuses)
    and every night, message in messages {
      if includes(move.nights, night) { message.letters.get(@spelled[night]) == move.letter }
    }
}

// This is `before`, with one more letter that's lit on these nights.
spec fn Progress.follows(self, before: Progress, nights: Nights) -> Bool {
  @fuses_used == before.fuses_used + (if before.has_circuit(nights) { 0 } else { 1 })
    and (every other: Nights {
      @has_circuit(other) == (other == nights or before.has_circuit(other))
    })
    and every night in 0..max_messages {
      @spelled[night] == before.spelled[night] + if includes(nights, night) { 1 } else { 0 }
    }
}

spec fn Progress.is_finished(self, messages: [Message]) -> Bool {
  messages.size <= max_messages
    and every night, message in messages { @spelled[night] == message.letters.size }
}

spec fn Draft.is_sound(self, steps: [Step], messages: [Message], fuses: Int) -> Bool {
  points_before(@last, steps.size)
    and @progress.fuses_used <= fuses
    and @progress.describes(path_to(@last, steps), messages)
    and (@letters_left != 0 or @progress.is_finished(messages))
}

spec fn are_sound(drafts: [Draft], steps: [Step], messages: [Message], fuses: Int) -> Bool {
  every draft in drafts { draft.is_sound(steps, messages, fuses) }
}

proof fn drafts_stay_sound(
  drafts: [Draft],
  steps: [Step],
  more: [Step],
  messages: [Message],
  fuses: Int,
) {
  require are_sound(drafts, steps, messages, fuses), steps.is_prefix_of(more)
  claim are_sound(drafts, more, messages, fuses)
}

proof fn move_is_described(
  progress: Progress,
  next: Progress,
  path: [LitLetter],
  move: LitLetter,
  messages: [Message],
  fuses: FuseCount,
) {
  require progress.describes(path, messages)
  require progress.allows(move, messages, fuses)
  require next.follows(progress, move.nights)
  claim next.describes(path + [move], messages)
}

spec fn lights_word(nights: Nights, word: letters.Word, messages: [Message]) -> Bool {
  every night in 0..max_messages {
    includes(nights, night) == (night < messages.size and messages[night].words.has(word))
  }
}

spec fn are_nights_of(nights: [Nights], order: [letters.Word], messages: [Message]) -> Bool {
  messages.size <= max_messages
    and nights.size == order.size
    and every at, word in order { lights_word(nights[at], word, messages) }
}

// On each night, the path lights those of these words that the message uses.
spec fn spells_words(path: [LitLetter], order: [letters.Word], messages: [Message]) -> Bool {
  messages.size <= max_messages and every night, message in messages {
    lit_on(path, night) == order.filter(word => message.words.has(word)).flat_map(word => word)
  }
}

proof fn word_is_lit_whole(moves: [LitLetter], word: letters.Word, nights: Nights, night: Night) {
  require moves == word.map(letter => LitLetter { letter, nights })
  claim lit_on(moves, night) == if includes(nights, night) { word } else { [] }
}

proof fn word_is_spelled(
  path: [LitLetter],
  moves: [LitLetter],
  order: [letters.Word],
  word: letters.Word,
  nights: Nights,
  messages: [Message],
) {
  require spells_words(path, order, messages), lights_word(nights, word, messages)
  require moves == word.map(letter => LitLetter { letter, nights })
  claim spells_words(path + moves, order + [word], messages)

  prove every night, message in messages {
    lit_on(path + moves, night)
      == (order + [word]).filter(each => message.words.has(each)).flat_map(each => each)
  } by {
    word_is_lit_whole(moves, word, nights, night)
  }
}

proof fn same_nights_are_equal(one: Nights, other: Nights) {
  require every night in 0..max_messages { includes(one, night) == includes(other, night) }
  claim one == other
}

// Whatever their order, word signs have the same words, and need the same fuses.
proof fn word_signs_are_alike(
  wired: [WiredWord],
  order: [letters.Word],
  nights: [Nights],
  circuits: [Nights],
  messages: [Message],
  fuses: FuseCount,
) {
  require word_signs.is_word_sign(wired, messages), word_signs.fits(wired, fuses)
  require word_signs.is_word_order(order, messages), are_nights_of(nights, order, messages)
  require circuits.all_distinct(each => each), every each in circuits { nights.has(each) }
  claim circuits.size <= fuses and order.sum(word => word.size) <= word_signs.length(wired)

  theirs = wired.map(each => each.word)
  word_signs.no_more_letters(order, theirs)
  each_circuit_takes_a_fuse(wired, circuits, messages, fuses)
}

spec fn fuse_for(nights: Nights, wired: [WiredWord], messages: [Message]) -> Int {
  at = wired.find_where(each => lights_word(nights, each.word, messages)) else return 0
  wired[at].fuse
}

proof fn each_circuit_takes_a_fuse(
  wired: [WiredWord],
  circuits: [Nights],
  messages: [Message],
  fuses: FuseCount,
) {
  require word_signs.is_word_sign(wired, messages), word_signs.fits(wired, fuses)
  require circuits.all_distinct(each => each)
  require every circuit in circuits { wired.any(each => lights_word(circuit, each.word, messages)) }
  claim circuits.size <= fuses

  prove every one in circuits {
    every other in circuits {
      if fuse_for(one, wired, messages) == fuse_for(other, wired, messages) { one == other }
    }
  } by {
    same_nights_are_equal(one, other)
  }

  pigeonhole_in_range(circuits, nights => fuse_for(nights, wired, messages), 1, fuses + 1)
}

// This is the shortest of what's found with each number of fuses from `fewest` to `most`.
spec fn is_best_found(best: Sign?, messages: [Message], fewest: Int, most: Int) -> Bool {
  1 <= messages.size <= max_messages
    and 1 <= fewest
    and most <= max_fuses
    and (any fuses in fewest..=most { best == found_with(messages, fuses) })
    and every fuses in fewest..=most {
      found_with(messages, fuses) returns _ and is_no_worse(best, found_with(messages, fuses))
    }
}

spec fn is_no_worse(one: Sign?, other: Sign?) -> Bool {
  if other is some(theirs) { one is some(ours) and ours.size <= theirs.size } else { true }
}
