// Searches for a short sign. Any that it finds is proved to work, but may not be the shortest.
//
// Letters can share a fuse just when they're lit on the same nights. So a sign is built from left
// to right, by giving each new letter a set of nights, and it may use as many different sets as
// there are fuses. This is a beam search: it keeps only the most promising drafts of each length.
import ./letters { Message }
import ./lighting { LitLetter, lit_on }
import ./night_sets { Night, Nights, includes, is_inside, max_messages, only, with_night }
import ./repeated_words
import ./sign { FuseCount, Sign, max_fuses }
import ./tidying { is_tidy_solution, tidied }
import ./word_signs

part proofs/builder

type FusesUsed = Int where 0 <= it <= max_fuses

// All that matters about the start of a sign, for finishing it.
data Progress {
  spelled: [Size; max_messages] = [0; max_messages],
  // The nights of each fuse in use. They're kept in order, so that equal drafts compare equal.
  circuits: [Nights; max_fuses] = [0; max_fuses],
  fuses_used: FusesUsed = 0,
}

// A letter of a draft, and where the one before it is in the search's list of steps.
data Step { move: LitLetter, previous: Size? }

const risk_levels = max_fuses + max_messages + 1

data Draft { progress: Progress, last: Step?, letters_left: Int, fuses_to_be_safe: Int }
  where 0 <= fuses_to_be_safe < risk_levels

fn Progress.has_circuit(self, nights: Nights) -> Bool { @circuits[..@fuses_used].has(nights) }

fn Progress.after(self, nights: Nights) -> Progress {
  proved require @has_circuit(nights) or @fuses_used < max_fuses
  claim result.follows(self, nights)

  var next = self
  for night in 0..max_messages {
    if includes(nights, night) { next.spelled[night] += 1 }
  }

  if not @has_circuit(nights) {
    next.circuits[@fuses_used] = nights
    next.fuses_used += 1
    next.circuits[..next.fuses_used].sort()
  }

  next
}

// The nights whose messages need this letter next.
fn Progress.waiting_for(self, letter: Char, messages: [Message]) -> Nights {
  require messages.size <= max_messages
  claim every night, message in messages {
    includes(result, night) == (message.letters.get(@spelled[night]) == letter)
  }

  var waiting: Nights = 0
  for night, message in messages {
    invariant every other in 0..messages.size {
      includes(waiting, other)
        == (other < night and messages[other].letters.get(@spelled[other]) == letter)
    }

    if message.letters.get(@spelled[night]) == letter { waiting = with_night(waiting, night) }
  }

  waiting
}

fn Progress.moves(self, messages: [Message], fuses: FuseCount) -> List<LitLetter> {
  require messages.size <= max_messages
  proved require @fuses_used <= fuses
  claim every move in result { @allows(move, messages, fuses) }

  var moves = List<LitLetter>(), seen: Nights = 0
  for night, message in messages {
    invariant every move in moves { @allows(move, messages, fuses) }

    if includes(seen, night) { continue }
    letter = message.letters.get(@spelled[night]) else continue
    waiting = @waiting_for(letter, messages)
    seen |= waiting
    if @fuses_used == fuses {
      for nights in @circuits[..@fuses_used] {
        proof night_sets.overlap_is_inside(nights, waiting)
        if (nights & waiting) == nights { moves.push(LitLetter { letter, nights }) }
      }
    } else {
      var nights = waiting
      while nights != 0 {
        invariant is_inside(nights, waiting)

        moves.push(LitLetter { letter, nights })
        nights = (nights - 1) & waiting  // This is the next smaller subset.
      }
    }
  }

  moves
}

// A draft is sure to be finished if each unfinished message can have a fuse to itself.
fn draft_of(progress: Progress, last: Step?, messages: [Message]) -> Draft {
  require messages.size <= max_messages
  proved require every night, message in messages {
    progress.spelled[night] <= message.letters.size
  }

  claim result.progress == progress and result.last == last
  claim if result.letters_left == 0 { progress.is_finished(messages) }

  var letters_left = 0, fuses_to_be_safe: Int = progress.fuses_used
  for night, message in messages {
    invariant letters_left >= 0

    left = message.letters.size - progress.spelled[night]
    letters_left += left
    if left > 0 and not progress.has_circuit(only(night)) { fuses_to_be_safe += 1 }
  }

  Draft { progress, last, letters_left, fuses_to_be_safe }
}

// Keeps the `width` drafts that are furthest along, at each level of risk. If they all competed,
// those that spend their fuses early would crowd out the ones that can be finished.
fn most_promising(take drafts: List<Draft>, width: Int) -> List<Draft> {
  claim every draft in result { (old drafts).has(draft) }

  drafts.sort_by(draft => (draft.letters_left, draft.progress.fuses_used))
  var kept = List<Draft>(), kept_by_risk = [0; risk_levels]
  for draft in drafts {
    if kept_by_risk[draft.fuses_to_be_safe] < width {
      kept_by_risk[draft.fuses_to_be_safe] += 1
      kept.push(draft)
    }
  }

  kept
}

// The letters left in the `width` best drafts so far, at each level of risk. Most drafts are behind
// all of those, and dropping them at once saves storing and sorting them.
type Leaders { width: Int, by_risk: [Heap<Int>; risk_levels] }

fn Leaders.new(width: Int) -> Leaders { Leaders { width, by_risk: [Heap(); risk_levels] } }

fn Leaders.crowd_out(self, draft: Draft) -> Bool {
  leaders = @by_risk[draft.fuses_to_be_safe]
  leaders.size >= @width and leaders.peek() is some(last) and last < draft.letters_left
}

fn Leaders.add(edit self, draft: Draft) {
  edit leaders = @by_risk[draft.fuses_to_be_safe]
  leaders.push(draft.letters_left, (one, other) => one > other)
  if leaders.size > @width { leaders.pop((one, other) => one > other) }
}

fn path_ending_at(last: Step?, steps: [Step]) -> List<LitLetter> {
  proved require is_linked(steps) and points_before(last, steps.size)
  claim result == path_to(last, steps)

  var path = List<LitLetter>(), next = last
  while next is some(step) {
    invariant path_to(next, steps) + path.reversed() == path_to(last, steps)

    path.push(step.move)
    next = step.previous.map(at => steps[at])
  }

  path.reversed()
}

// Returns the drafts that are one letter longer, apart from some that a beam of this width won't
// keep, and records the steps that they point back to.
fn lengthen(
  beam: [Draft],
  edit steps: List<Step>,
  messages: [Message],
  fuses: FuseCount,
  width: Int,
) -> List<Draft> {
  require messages.size <= max_messages
  proved require is_linked(steps) and are_sound(beam, steps, messages, fuses)
  claim is_linked(steps) and are_sound(result, steps, messages, fuses)

  var longer = List<Draft>(), seen = Set<Progress>(), leaders = Leaders.new(width)
  for draft in beam {
    invariant is_linked(steps) and are_sound(beam, steps, messages, fuses)
    invariant are_sound(longer, steps, messages, fuses)

    spec before = steps
    spec path = path_to(draft.last, steps)
    prove draft.is_sound(steps, messages, fuses)
    previous: Size? = if draft.last is none { none } else { steps.size }
    if draft.last is some(step) { steps.push(step) }
    proof drafts_stay_sound(beam, before, steps, messages, fuses)
    proof drafts_stay_sound(longer, before, steps, messages, fuses)
    prove steps[..before.size] == before
    for move in draft.progress.moves(messages, fuses) {
      invariant are_sound(longer, steps, messages, fuses)

      step = Step { move, previous }
      progress = draft.progress.after(move.nights)
      prove path_to(step, steps) == path + [move]
      proof move_is_described(draft.progress, progress, path, move, messages, fuses)
      next = draft_of(progress, step, messages)
      if leaders.crowd_out(next) or not seen.add(progress) { continue }
      leaders.add(next)
      longer.push(next)
    }
  }

  longer
}

fn search(messages: [Message], fuses: FuseCount, width: Int) -> Sign? {
  require messages.size <= max_messages
  claim if result is some(built) { sign.is_solution(built, messages, fuses) }

  var steps = List<Step>(), beam: List<Draft> = [draft_of(Progress {}, none, messages)]
  while beam.first() is some(leader) {
    invariant is_linked(steps) and are_sound(beam, steps, messages, fuses)

    if leader.letters_left == 0 {
      spec circuits = leader.progress.circuits[..leader.progress.fuses_used]
      return lighting.wire(path_ending_at(leader.last, steps), proof_only(circuits))
    }

    beam = most_promising(lengthen(beam, edit steps, messages, fuses, width), width)
  }

  none
}

// The beam's width times the letters in all the messages. Longer messages get a narrower beam, so
// that they take about as long.
const effort = 20_000

// Of two signs of one length, the one that was found first stays.
fn beats(found: Sign?, best: Sign?) -> Bool {
  found is some(new) and (best is not some(kept) or new.size < kept.size)
}

// Tidying a long sign is slow, so it's only done for one that's kept.
fn improved(take best: Sign?, take found: Sign?, messages: [Message], fuses: FuseCount) -> Sign? {
  require messages.size <= max_messages
  proved require if found is some(built) { sign.is_solution(built, messages, fuses) }

  if beats(found, best) { found.map(built => tidied(built, messages, fuses)) } else { best }
}

// What the searches find with this many fuses to spend. They may do worse with more.
fn found_with(messages: [Message], fuses: FuseCount) -> Sign? {
  require 1 <= messages.size <= max_messages
  claim if result is some(built) { is_tidy_solution(built, messages, fuses) }
  claim word_signs.is_no_worse_than_any(result, messages, fuses)

  width = effort.ceil_div(messages.sum(message => message.letters.size))
  var best = improved(none, search(messages, fuses, width), messages, fuses)
  best = improved(best, word_signs.find_sign(messages, fuses), messages, fuses)
  improved(best, repeated_words.shortest_sign(messages, fuses), messages, fuses)
}

// Returns none if no sign was found, which takes fewer fuses than messages. A sign for a smaller
// box fits this one too, so each of those is tried.
pub fn build(messages: [Message], fuses: FuseCount) -> Sign? {
  require 1 <= messages.size <= max_messages
  claim if result is some(built) { is_tidy_solution(built, messages, fuses) }
  claim word_signs.is_no_worse_than_any(result, messages, fuses)
  claim is_best_found(result, messages, 1, fuses)

  var best = found_with(messages, fuses)
  for fewer in reverse 1..fuses {
    invariant is_best_found(best, messages, fewer, fuses)
    invariant if best is some(built) { is_tidy_solution(built, messages, fuses) }

    found = found_with(messages, fewer)
    if beats(found, best) { best = found }
  }

  best
}

// The smallest box that `build` finds a sign for, given one that it finds none for.
pub fn fewest_fuses(messages: [Message], too_few: FuseCount) -> FuseCount {
  require 1 <= messages.size <= max_messages
  proved require is_best_found(none, messages, 1, too_few)
  claim every fuses in 1..=max_fuses {
    if build(messages, fuses) returns found { (found is not none) == (fuses >= result) }
  }

  for fuses in too_few + 1..=max_fuses {
    if found_with(messages, fuses) is not none { return fuses }
  }

  panic("a fuse for each message is enough")
}
