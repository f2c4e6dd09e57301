// Looks for a short sign a letter at a time. Any that it finds is proved to work.
//
// A candidate is the start of a sign. It grows from left to right, by a letter with a set of
// nights, and may use as many different sets as there are fuses. The beam keeps only the most
// promising candidates of each length.
import ./letters { Message }
import ./lighting { LitLetter, lit_on }
import ./night_sets {
  Nights, includes, is_inside, is_subset, max_messages, next_subset, nights_waiting, only,
}
import ./sign { FuseCount, Sign, max_fuses }

part proofs/beam_search

type FusesUsed = Int where 0 <= it <= max_fuses

// All that matters about the start of a sign, for finishing it.
data Progress {
  spelled: [Size; max_messages] = [0; max_messages],
  // The nights of each fuse in use. They're kept in order, so that equal progress compares equal.
  circuits: [Nights; max_fuses] = [0; max_fuses],
  fuses_used: FusesUsed = 0,
}

// A letter of a candidate, and where the one before it is in the list of steps.
data Step { move: LitLetter, previous: Size? }

const risk_levels = max_fuses + max_messages + 1

data Candidate { progress: Progress, last: Step?, letters_left: Int, fuses_to_be_safe: Int }
  where 0 <= fuses_to_be_safe < risk_levels

fn Progress.has_circuit(self, nights: Nights) -> Bool { @circuits[..@fuses_used].has(nights) }

fn Progress.after(self, nights: Nights) -> Progress {
  proved require @has_circuit(nights) or @fuses_used < max_fuses
  claim result.follows(self, nights)

  var next = self
  for night in 0..max_messages {
    if includes(nights, night) { next.spelled[night] += 1 }
  }

  if not @has_circuit(nights) {
    next.circuits[@fuses_used] = nights
    next.fuses_used += 1
    next.circuits[..next.fuses_used].sort()
  }

  next
}

fn Progress.moves(self, messages: [Message], fuses: FuseCount) -> List<LitLetter> {
  require messages.size <= max_messages
  proved require @fuses_used <= fuses
  claim every move in result { @allows(move, messages, fuses) }

  var moves = List<LitLetter>(), seen: Nights = 0
  for night, message in messages {
    invariant every move in moves { @allows(move, messages, fuses) }

    if includes(seen, night) { continue }
    letter = message.letters.get(@spelled[night]) else continue
    waiting = nights_waiting(letter, messages, other => @spelled[other])
    seen |= waiting
    if @fuses_used == fuses {
      for nights in @circuits[..@fuses_used] {
        if is_subset(nights, waiting) { moves.push(LitLetter { letter, nights }) }
      }
    } else {
      var nights = waiting
      while nights != 0 {
        moves.push(LitLetter { letter, nights })
        nights = next_subset(nights, waiting)
      }
    }
  }

  moves
}

// A candidate is sure to be finished if each unfinished message can have a fuse to itself.
fn candidate_of(progress: Progress, last: Step?, messages: [Message]) -> Candidate {
  require messages.size <= max_messages
  proved require every night, message in messages {
    progress.spelled[night] <= message.letters.size
  }

  claim result.progress == progress and result.last == last
  claim if result.letters_left == 0 { progress.is_finished(messages) }

  var letters_left = 0, fuses_to_be_safe: Int = progress.fuses_used
  for night, message in messages {
    invariant letters_left >= 0

    left = message.letters.size - progress.spelled[night]
    letters_left += left
    if left > 0 and not progress.has_circuit(only(night)) { fuses_to_be_safe += 1 }
  }

  Candidate { progress, last, letters_left, fuses_to_be_safe }
}

// Keeps the `width` candidates that are furthest along, at each level of risk. If they all
// competed, those that spend their fuses early would crowd out the ones that can be finished.
fn most_promising(take candidates: List<Candidate>, width: Int) -> List<Candidate> {
  claim every candidate in result { (old candidates).has(candidate) }

  candidates.sort_by(candidate => (candidate.letters_left, candidate.progress.fuses_used))
  var kept = List<Candidate>(), kept_by_risk = [0; risk_levels]
  for candidate in candidates {
    if kept_by_risk[candidate.fuses_to_be_safe] < width {
      kept_by_risk[candidate.fuses_to_be_safe] += 1
      kept.push(candidate)
    }
  }

  kept
}

// The letters left in the `width` best candidates so far, at each level of risk. Most candidates
// are behind all of those, and dropping them at once saves storing and sorting them.
type Leaders { width: Int, by_risk: [Heap<Int>; risk_levels] }

fn Leaders.new(width: Int) -> Leaders { Leaders { width, by_risk: [Heap(); risk_levels] } }

fn Leaders.crowd_out(self, candidate: Candidate) -> Bool {
  leaders = @by_risk[candidate.fuses_to_be_safe]
  leaders.size >= @width and leaders.peek() is some(last) and last < candidate.letters_left
}

fn Leaders.add(edit self, candidate: Candidate) {
  edit leaders = @by_risk[candidate.fuses_to_be_safe]
  leaders.push(candidate.letters_left, (one, other) => one > other)
  if leaders.size > @width { leaders.pop((one, other) => one > other) }
}

fn path_ending_at(last: Step?, steps: [Step]) -> List<LitLetter> {
  proved require is_linked(steps) and points_before(last, steps.size)
  claim result == path_to(last, steps)

  var path = List<LitLetter>(), next = last
  while next is some(step) {
    invariant path_to(next, steps) + path.reversed() == path_to(last, steps)

    path.push(step.move)
    next = step.previous.map(at => steps[at])
  }

  path.reversed()
}

// Returns the candidates that are one letter longer, apart from some that a beam of this width
// won't keep, and records the steps that they point back to.
fn lengthen(
  beam: [Candidate],
  edit steps: List<Step>,
  messages: [Message],
  fuses: FuseCount,
  width: Int,
) -> List<Candidate> {
  require messages.size <= max_messages
  proved require is_linked(steps) and are_sound(beam, steps, messages, fuses)
  claim is_linked(steps) and are_sound(result, steps, messages, fuses)

  var longer = List<Candidate>(), seen = Set<Progress>(), leaders = Leaders.new(width)
  for candidate in beam {
    invariant are_sound(longer, steps, messages, fuses)

    spec before = steps
    spec path = path_to(candidate.last, steps)
    prove candidate.is_sound(steps, messages, fuses)
    previous: Size? = if candidate.last is none { none } else { steps.size }
    if candidate.last is some(step) { steps.push(step) }
    proof candidates_stay_sound(beam, before, steps, messages, fuses)
    for move in candidate.progress.moves(messages, fuses) {
      step = Step { move, previous }
      progress = candidate.progress.after(move.nights)
      proof move_is_described(candidate.progress, progress, path, move, messages, fuses)
      next = candidate_of(progress, step, messages)
      if leaders.crowd_out(next) or not seen.add(progress) { continue }
      leaders.add(next)
      longer.push(next)
    }
  }

  longer
}

fn search(messages: [Message], fuses: FuseCount, width: Int) -> Sign? {
  require messages.size <= max_messages
  claim if result is some(built) { sign.is_solution(built, messages, fuses) }

  var steps = List<Step>(), beam: List<Candidate> = [candidate_of(Progress {}, none, messages)]
  while beam.first() is some(leader) {
    invariant is_linked(steps) and are_sound(beam, steps, messages, fuses)

    if leader.letters_left == 0 {
      spec circuits = leader.progress.circuits[..leader.progress.fuses_used]
      return lighting.wire(path_ending_at(leader.last, steps), proof_only(circuits))
    }

    beam = most_promising(lengthen(beam, edit steps, messages, fuses, width), width)
  }

  none
}

// The beam's width times the letters in all the messages. Longer messages get a narrower beam, so
// that they take about as long.
const effort = 20_000

pub fn find_sign(messages: [Message], fuses: FuseCount) -> Sign? {
  require 1 <= messages.size <= max_messages
  claim if result is some(built) { sign.is_solution(built, messages, fuses) }

  search(messages, fuses, effort.ceil_div(messages.sum(message => message.letters.size)))
}
