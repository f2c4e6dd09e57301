// Searches for a short sign. The search only proposes one, and `sign.solves` is the judge.
//
// Letters can share a fuse just when they're lit on the same nights. So a sign is built from left
// to right, by giving each new letter a set of nights, and it may use as many different sets as
// there are fuses. This is a beam search: it keeps only the most promising drafts of each length.
import ./letters { Message }
import ./sign { FuseCount, Sign, Tube, max_fuses }

// With a fuse for each message, there's always a sign.
pub const max_messages = max_fuses

// A set of nights, with a bit for each message.
type Nights = Int where 0 <= it < 1 << max_messages

fn only(night: Int) -> Nights { 1 << night }
fn includes(nights: Nights, night: Int) -> Bool { (nights & only(night)) != 0 }

// All that matters about the start of a sign, for finishing it.
data Progress {
  spelled: [Size; max_messages] = [0; max_messages],
  // The nights of each fuse in use. They're kept in order, so that equal drafts compare equal.
  circuits: [Nights; max_fuses] = [0; max_fuses],
  fuses_used: Size = 0,
}

// A letter of a draft, and where the one before it is in the search's list of steps.
data Step { letter: Char, nights: Nights, previous: Size? }

data Draft { progress: Progress, last: Step?, letters_left: Int, fuses_to_be_safe: Int }

fn Progress.has_circuit(self, nights: Nights) -> Bool { @circuits[..@fuses_used].has(nights) }

fn Progress.after(self, nights: Nights) -> Progress {
  var next = self
  for night in 0..max_messages {
    if includes(nights, night) { next.spelled[night] += 1 }
  }

  if not @has_circuit(nights) {
    next.circuits[@fuses_used] = nights
    next.fuses_used += 1
    next.circuits[..next.fuses_used].sort()
  }

  next
}

// Calls `visit` with each letter that could come next, and the nights on which it would be lit.
fn Progress.each_move(self, messages: [Message], fuses: FuseCount, visit: fn(Char, Nights)) {
  var seen: Nights = 0
  for night, message in messages {
    if includes(seen, night) { continue }
    letter = message.letters.get(@spelled[night]) else continue
    var waiting: Nights = 0
    for other in night..messages.size {
      if messages[other].letters.get(@spelled[other]) == letter { waiting |= only(other) }
    }

    seen |= waiting
    if @fuses_used == fuses {
      for nights in @circuits[..@fuses_used] {
        if (nights & waiting) == nights { visit(letter, nights) }
      }
    } else {
      var nights = waiting
      while nights != 0 {
        visit(letter, nights)
        nights = (nights - 1) & waiting  // This is the next smaller subset.
      }
    }
  }
}

// A draft is sure to be finished if each unfinished message can have a fuse to itself.
fn draft_of(progress: Progress, last: Step?, messages: [Message]) -> Draft {
  var letters_left = 0, fuses_to_be_safe: Int = progress.fuses_used
  for night, message in messages {
    left = message.letters.size - progress.spelled[night]
    letters_left += left
    if left > 0 and not progress.has_circuit(only(night)) { fuses_to_be_safe += 1 }
  }

  Draft { progress, last, letters_left, fuses_to_be_safe }
}

// Keeps the `width` drafts that are furthest along, at each level of risk. If they all competed,
// those that spend their fuses early would crowd out the ones that can be finished.
fn most_promising(take drafts: List<Draft>, width: Int) -> List<Draft> {
  drafts.sort_by(draft => (draft.letters_left, draft.progress.fuses_used))
  var kept = List<Draft>(), kept_by_risk = [0; max_fuses + max_messages + 1]
  for draft in drafts {
    if kept_by_risk[draft.fuses_to_be_safe] < width {
      kept_by_risk[draft.fuses_to_be_safe] += 1
      kept.push(draft)
    }
  }

  kept
}

// Numbers the fuses in the order that their first letters appear.
fn sign_ending_at(last: Step?, steps: [Step]) -> Sign {
  var path = List<Step>(), next = last
  while next is some(step) {
    path.push(step)
    next = step.previous.map(at => steps[at])
  }

  var built = Sign(), fuse_of = Map<Nights, Int>()
  for step in reverse path {
    new_fuse = fuse_of.size + 1
    built.push(Tube { letter: step.letter, fuse: fuse_of.get_or_insert(step.nights, new_fuse) })
  }

  built
}

fn search(messages: [Message], fuses: FuseCount, width: Int) -> Sign? {
  var steps = List<Step>(), beam: List<Draft> = [draft_of(Progress {}, none, messages)]
  while beam.first() is some(leader) {
    if leader.letters_left == 0 { return sign_ending_at(leader.last, steps) }

    var longer = List<Draft>(), seen = Set<Progress>()
    for draft in beam {
      previous: Size? = if draft.last is none { none } else { steps.size }
      if draft.last is some(step) { steps.push(step) }
      draft.progress.each_move(messages, fuses, (letter, nights) => {
        progress = draft.progress.after(nights)
        if seen.add(progress) {
          longer.push(draft_of(progress, Step { letter, nights, previous }, messages))
        }
      })
    }

    beam = most_promising(longer, width)
  }

  none
}

// The beam's width times the letters in all the messages. Longer messages get a narrower beam, so
// that they take about as long.
const effort = 20_000

// Returns none if no sign was found, which takes fewer fuses than messages.
pub fn build(messages: [Message], fuses: FuseCount) -> Sign? {
  require 1 <= messages.size <= max_messages

  search(messages, fuses, effort.ceil_div(messages.sum(message => message.letters.size)))
}
