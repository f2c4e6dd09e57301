// Works out whether a draft can be finished. Unlike the beam search, this one is exhaustive.
//
// It goes along the row, and tries each letter on each set of the nights that want it next. Such a
// set is a circuit, and each different one takes a fuse.
import ./drafts { Draft }
import ./fuse_box { FuseBox }
import ./letters { Message }
import ./night_sets {
  Night, Nights, includes, is_inside, is_subset, max_messages, next_subset, nights_waiting,
  with_night,
}
import ./puzzle { Puzzle }
import ./sign { Fuse, FuseCount, Tube }

part proofs/electrician

// The search goes one call deeper for each letter, so it gives up on a longer row than this.
pub const longest_row = 1000

pub type GaveUp {}

pub GaveUp is Shown {
  fn text(self) -> Text { "I can't tell." }
}

// How much more work the searches for one reply may do.
pub type Patience = endless | limited(Size)

pub spec fn Patience.is_enough_for(self, row: [Char]) -> Bool {
  self is :endless and row.size <= longest_row
}

// This lasts a second or two.
pub const usual_patience: Patience = :limited(250_000_000)

// Rough weights of trying a circuit, of changing boxes, and of each place in a new box's notes.
const step_cost = 10
const box_cost = 100
const place_cost = 50

fn Patience.spend(edit self, cost: Size) {
  if self is :limited(left) { self = :limited(Size.of(left - cost) else fail GaveUp {}) }
}

// This is narrow because a search may remember millions.
type Count = u16 where it <= longest_row

// How much of each message the first `at` letters have spelled.
data Progress { at: Count = 0, spelled: [Count; max_messages] = [0; max_messages] }

fn Progress.after(self, circuit: Nights) -> Progress {
  proved require @at < longest_row and every count in @spelled { count <= @at }
  claim result.follows(self, circuit)

  var spelled = @spelled
  for night in 0..max_messages {
    if includes(circuit, night) { spelled[night] += 1 }
  }

  Progress { at: @at + 1, spelled }
}

// For each night, how long its message is up to the last copy of this letter.
data Need { letter: Char, until: List<Size> }

fn need_for(letter: Char, messages: [Message]) -> Need {
  claim result.is_true_of(messages)

  Need { letter, until: messages.map(message => end_of_last(letter, message.letters)) }
}

fn end_of_last(letter: Char, wanted: [Char]) -> Size {
  claim every count in 0..=wanted.size { wanted[count..].has(letter) == (count < result) }

  at = wanted.find_last_where(each => each == letter) else return 0
  at + 1
}

// The nights whose messages have this after their first `count` letters. None is a message's end.
fn nights_with(letter: Char?, count: Size, messages: [Message]) -> Nights {
  require messages.size <= max_messages
  claim every night, message in messages {
    includes(result, night) == (message.letters.get(count) == letter)
  }

  night_sets.nights_where(messages.map(message => message.letters.get(count) == letter))
}

fn unused_fuses(draft: [Fuse?], fuses: FuseCount) -> List<Fuse> {
  List.filled_by(fuses, at => Fuse(at + 1)).filter(fuse => not draft.has(fuse))
}

// A set of nights for each number of letters that a message may have spelled.
type NightsByCount = List<Nights>

type Job {
  row: List<Char>,
  draft: Draft,
  messages: List<Message>,
  fuses: FuseCount,
  // For each place, the nights that want its letter next.
  wanting: List<NightsByCount>,
  finished: NightsByCount,
  needs: List<Need>,
  // For each place, the fuses that the draft doesn't use from there on.
  retired: List<List<Fuse>>,
} where messages.size <= max_messages and row.size <= longest_row
  claim drafts.fits(@draft, @row, @fuses)
  claim every message in @messages { message.letters.size < @finished.size }
  claim are_nights_with(@finished, none, @messages)
  claim @wanting.size == @row.size and every at, nights in @wanting {
    nights.size == @finished.size and are_nights_with(nights, @row[at], @messages)
  }
  claim every need in @needs { need.is_true_of(@messages) }
  claim @retired.size == @draft.size + 1 and every at, unused in @retired {
    every fuse in unused { fuse <= @fuses and not @draft[at..].has(fuse) }
  }

fn Job.new(row: [Char], draft: [Fuse?], messages: [Message], fuses: FuseCount) -> Job {
  require messages.size <= max_messages and row.size <= longest_row
  proved require drafts.fits(draft, row, fuses)
  claim result.row == row and result.draft == draft
  claim result.messages == messages and result.fuses == fuses

  counts = 1 + (messages.map(message => message.letters.size).max() else 0)
  wanting = row.map(letter => List.filled_by(counts, count => nights_with(letter, count, messages)))
  finished = List.filled_by(counts, count => nights_with(none, count, messages))
  needs = Set.of(row).keys().map(letter => need_for(letter, messages))
  retired = List.filled_by(draft.size + 1, at => unused_fuses(draft[at..], fuses))
  Job { row, draft, messages, fuses, wanting, finished, needs, retired }
}

// For each place, the nights that could each be finished from there, if the others didn't matter.
type Chances = List<NightsByCount>

fn Job.chances(self, box: FuseBox) -> Chances {
  claim @are_chances(result, box)

  var chances = List.filled(@row.size + 1, @finished)
  for at in reverse 0..@row.size {
    invariant every place in at..=@row.size { @are_chances_at(chances[place], box, place) }

    settled = if @draft[at] is some(fuse) { box.circuit_of(fuse) } else { none }
    chances[at] = chances_before(chances[at + 1], @wanting[at], settled)
  }

  chances
}

// Steps back over one letter. Unless its circuit is settled, it may be lit or dark on any night.
fn chances_before(later: [Nights], wanting: [Nights], settled: Nights?) -> NightsByCount {
  require wanting.size == later.size
  claim result.size == later.size and every count, nights in result {
    every night in 0..max_messages {
      includes(nights, night)
        == ((may_be_dark(settled, night) and includes(later[count], night))
          or (may_be_lit(settled, night)
            and includes(wanting[count], night)
            and count + 1 < later.size
            and includes(later[count + 1], night)))
    }
  }

  List.filled_by(later.size, count => {
    if_lit = wanting[count] & (later.get(count + 1) else 0)
    if_dark = later[count]
    if settled is some(lit) { (if_lit & lit) | (if_dark & ~lit) } else { if_lit | if_dark }
  })
}

fn Job.has_chance(self, chances: [NightsByCount], progress: Progress) -> Bool {
  proved require @is_sound(progress) and @has_shape(chances)
  claim result == every night in 0..@messages.size {
    includes(chances[progress.at][progress.spelled[night]], night)
  }

  for night in 0..@messages.size {
    if not includes(chances[progress.at][progress.spelled[night]], night) { return false }
  }

  true
}

// Each night that still needs the letter has a circuit that's only lit on such nights.
fn Need.is_served(self, circuits: [Nights], progress: Progress) -> Bool {
  proved require @until.size <= max_messages
  claim if @can_be_served(circuits, progress) { result }

  var needing: Nights = 0, served: Nights = 0
  for night, end in @until {
    invariant every other in 0..max_messages {
      includes(needing, other) == (other < night and @is_open(progress, other))
    }

    if progress.spelled[night] < end { needing = with_night(needing, night) }
  }

  for at, circuit in circuits {
    invariant every each in circuits[..at] {
      if is_inside(each, needing) { is_inside(each, served) }
    }

    if is_subset(circuit, needing) { served |= circuit }
  }

  is_subset(needing, served)
}

fn Job.lacks_fuse(self, box: FuseBox, progress: Progress) -> Bool {
  proved require @is_sound(progress)
  claim if result { not @can_end(box, progress) }

  proof full_box_serves_needs(self, box, progress)
  box.is_full() and not @needs.all(need => need.is_served(box.in_use(), progress))
}

// Once the draft is done with two fuses, it no longer matters which has which number.
fn Job.tidied(self, box: FuseBox, progress: Progress) -> FuseBox {
  proved require @is_sound(progress) and box.size == @fuses
  claim result.size == @fuses and @can_end(result, progress) == @can_end(box, progress)

  var tidy = box
  retired = @retired[progress.at]
  for nth, one in retired {
    invariant tidy.size == @fuses and @can_end(tidy, progress) == @can_end(box, progress)

    for other in retired[nth + 1..] {
      proof swap_keeps_endings(self, tidy, tidy.swapped(one, other), progress, one, other)
      proof swap_keeps_endings(self, tidy.swapped(one, other), tidy, progress, one, other)
      if not tidy.is_in_order(one, other) { tidy = tidy.swapped(one, other) }
    }
  }

  tidy
}

// What the search knows of one box. Most letters leave the box as it was, so a small set for each
// is much faster than one set of pairs.
data Notes { chances: Chances, seen: Set<Progress> = Set() }

data Search { notes_by_box: Map<FuseBox, Notes> = Map(), patience: Patience }

fn Search.take_notes(edit self, job: Job, box: FuseBox) -> Notes {
  proved require job.has_dead_ends(@notes_by_box)
  claim job.has_dead_ends(@notes_by_box)
  claim if succeeds { job.are_notes(result, box, from: 0) }
  claim if old @patience is :endless { succeeds and @patience is :endless }

  @patience.spend(box_cost)
  if take @notes_by_box.swap_remove(box) is some(notes) { return notes }
  for by_count in job.wanting { @patience.spend(place_cost + by_count.size) }
  Notes { chances: job.chances(box) }
}

fn Search.try_box(edit self, job: Job, box: FuseBox, progress: Progress) -> Bool {
  proved require job.is_sound(progress) and box.size == job.fuses
  proved require job.has_dead_ends(@notes_by_box)
  claim if succeeds { result == job.can_end(box, progress) }
  claim if succeeds and not result { job.has_dead_ends(@notes_by_box) }
  claim if old @patience is :endless { succeeds and @patience is :endless }

  var notes = @take_notes(job, box)
  if @try_letter(job, box, progress, edit notes) { return true }
  @notes_by_box[box] = notes
  false
}

fn Search.try_letter(
  edit self,
  job: Job,
  box: FuseBox,
  progress: Progress,
  edit notes: Notes,
) -> Bool {
  proved require job.is_sound(progress) and box.size == job.fuses
  proved require job.has_dead_ends(@notes_by_box) and job.are_notes(notes, box, from: progress.at)
  claim if succeeds { result == job.can_end(box, progress) }
  claim if succeeds and not result {
    job.has_dead_ends(@notes_by_box) and job.adds_dead_ends(old notes, notes, box)
  }

  claim if old @patience is :endless { succeeds and @patience is :endless }

  if progress.at == job.row.size {
    proof last_place_ends(job, box, progress)
    return job.has_chance(notes.chances, progress)
  }

  if not notes.seen.add(progress) { return false }

  waiting = nights_waiting(job.row[progress.at], job.messages, night => progress.spelled[night])
  proof some_circuit_is_next(job, box, progress, waiting)
  proof night_sets.no_subset_is_greater(waiting)
  spec before = notes
  var circuit = waiting
  loop {
    invariant is_inside(circuit, waiting)
    invariant if old @patience is :endless { @patience is :endless }
    invariant job.has_dead_ends(@notes_by_box) and job.adds_dead_ends(before, notes, box)
    invariant every tried: Nights {
      if tried > circuit and is_inside(tried, waiting) { not job.can_end_by(box, progress, tried) }
    }

    if @try_circuit(job, box, progress, circuit, edit notes) { return true }
    if circuit == 0 { return false }
    circuit = next_subset(circuit, waiting)
  }
}

fn Search.try_circuit(
  edit self,
  job: Job,
  box: FuseBox,
  progress: Progress,
  circuit: Nights,
  edit notes: Notes,
) -> Bool {
  proved require job.is_sound(progress)
    and box.size == job.fuses
    and job.may_light(progress, circuit)
  proved require job.has_dead_ends(@notes_by_box)
    and job.are_notes(notes, box, from: progress.at + 1)
  claim if succeeds { result == job.can_end_by(box, progress, circuit) }
  claim if succeeds and not result {
    job.has_dead_ends(@notes_by_box) and job.adds_dead_ends(old notes, notes, box)
  }

  claim if old @patience is :endless { succeeds and @patience is :endless }

  @patience.spend(step_cost + job.needs.size)
  entry = job.draft[progress.at]
  proof step_keeps_endings(
    job,
    box,
    progress,
    circuit,
    box.with_letter(circuit, entry),
    progress.after(circuit),
  )
  var next_box = box.with_letter(circuit, entry) else return false
  next = progress.after(circuit)
  proof endings_have_a_chance(job, box, next)
  if not job.has_chance(notes.chances, next) or job.lacks_fuse(next_box, next) { return false }
  if entry is not none { next_box = job.tidied(next_box, next) }
  if next_box == box {
    @try_letter(job, box, next, edit notes)
  } else {
    @try_box(job, next_box, next)
  }
}

pub fn can_finish(row: [Char], draft: [Fuse?], puzzle: Puzzle, edit patience: Patience) -> Bool {
  proved require drafts.fits(draft, row, puzzle.fuses)
  claim if succeeds { result == drafts.can_be_finished(row, draft, puzzle) }
  claim if (old patience).is_enough_for(row) { succeeds and patience is :endless }

  if row.size > longest_row { fail GaveUp {} }
  job = Job.new(row, draft, puzzle.messages, puzzle.fuses)
  proof endings_are_solutions(job, puzzle)
  proof solutions_are_endings(job, puzzle)
  var search = Search { patience }
  is_found = search.try_box(job, FuseBox.new(puzzle.fuses), Progress {})
  patience = search.patience
  is_found
}

pub fn can_wire(row: List<Char>, puzzle: Puzzle, edit patience: Patience) -> Bool {
  claim if succeeds { result == drafts.can_be_wired(row, puzzle) }
  claim if (old patience).is_enough_for(row) { succeeds and patience is :endless }

  can_finish(row, drafts.blank(row.size), puzzle, edit patience)
}
