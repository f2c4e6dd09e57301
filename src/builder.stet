// Builds the sign that sets par. It's proved to work, but may not be the shortest.
//
// There are three ways to find one. beam_search shares single letters, and so it easily misses a
// sign of whole words, having spent its fuses. word_signs and repeated_words look for those.
import ./beam_search
import ./letters { Message }
import ./night_sets { max_messages }
import ./repeated_words
import ./sign { FuseCount, Sign, max_fuses }
import ./tidying { is_tidy_solution, tidied }
import ./word_signs

// This is the shortest of what's found with each number of fuses from `fewest` to `most`.
spec fn is_best_found(best: Sign?, messages: [Message], fewest: Int, most: Int) -> Bool {
  1 <= messages.size <= max_messages
    and 1 <= fewest
    and most <= max_fuses
    and (any fuses in fewest..=most { best == found_with(messages, fuses) })
    and every fuses in fewest..=most {
      found_with(messages, fuses) returns _ and is_no_worse(best, found_with(messages, fuses))
    }
}

spec fn is_no_worse(one: Sign?, other: Sign?) -> Bool {
  if other is some(theirs) { one is some(ours) and ours.size <= theirs.size } else { true }
}

// Of two signs of one length, the one that was found first stays.
fn beats(found: Sign?, best: Sign?) -> Bool {
  found is some(new) and (best is not some(kept) or new.size < kept.size)
}

// Tidying a long sign is slow, so it's only done for one that's kept.
fn improved(take best: Sign?, take found: Sign?, messages: [Message], fuses: FuseCount) -> Sign? {
  require messages.size <= max_messages
  proved require if found is some(built) { sign.is_solution(built, messages, fuses) }

  if beats(found, best) { found.map(built => tidied(built, messages, fuses)) } else { best }
}

// The best of the three ways, with this many fuses to spend. They may do worse with more.
fn found_with(messages: [Message], fuses: FuseCount) -> Sign? {
  require 1 <= messages.size <= max_messages
  claim if result is some(built) { is_tidy_solution(built, messages, fuses) }
  claim word_signs.is_no_worse_than_any(result, messages, fuses)

  var best = improved(none, beam_search.find_sign(messages, fuses), messages, fuses)
  best = improved(best, word_signs.find_sign(messages, fuses), messages, fuses)
  improved(best, repeated_words.shortest_sign(messages, fuses), messages, fuses)
}

// Returns none if no sign was found, which takes fewer fuses than messages. A sign for a smaller
// box fits this one too, so each of those is tried.
pub fn build(messages: [Message], fuses: FuseCount) -> Sign? {
  require 1 <= messages.size <= max_messages
  claim if result is some(built) { is_tidy_solution(built, messages, fuses) }
  claim word_signs.is_no_worse_than_any(result, messages, fuses)
  claim is_best_found(result, messages, 1, fuses)

  var best = found_with(messages, fuses)
  for fewer in reverse 1..fuses {
    invariant is_best_found(best, messages, fewer, fuses)
    invariant if best is some(built) { is_tidy_solution(built, messages, fuses) }

    found = found_with(messages, fewer)
    if beats(found, best) { best = found }
  }

  best
}

// The smallest box that `build` finds a sign for, given one that it finds none for.
pub fn fewest_fuses(messages: [Message], too_few: FuseCount) -> FuseCount {
  require 1 <= messages.size <= max_messages
  proved require is_best_found(none, messages, 1, too_few)
  claim every fuses in 1..=max_fuses {
    if build(messages, fuses) returns found { (found is not none) == (fuses >= result) }
  }

  for fuses in too_few + 1..=max_fuses {
    if found_with(messages, fuses) is not none { return fuses }
  }

  panic("a fuse for each message is enough")
}
