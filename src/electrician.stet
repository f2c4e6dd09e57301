// Works out whether a draft can be finished. Unlike the builder's, this search is exhaustive.
//
// It goes along the row, and tries each letter on each set of the nights that want it next. Such a
// set is a circuit, and each different one takes a fuse.
import ./drafts { Draft }
import ./fuse_box { Circuit, FuseBox }
import ./letters { Message }
import ./night_sets { Nights, includes, max_messages, with_night }
import ./puzzle { Puzzle }
import ./sign { Fuse, FuseCount }

// The search goes one call deeper for each letter, so it gives up on a longer row than this.
pub const longest_row = 1000

pub type GaveUp {}

pub GaveUp is Shown {
  fn text(self) -> Text { "I can't tell." }
}

// How much more work the searches for one reply may do.
pub type Patience = endless | limited(Size)

pub spec fn Patience.is_enough_for(self, row: [Char]) -> Bool {
  self is :endless and row.size <= longest_row
}

// This lasts about a second.
pub const usual_patience: Patience = :limited(150_000_000)

// A step also costs 1 for each different letter in the row.
const step_cost = 10
const box_cost = 200

fn Patience.spend(edit self, cost: Size) {
  if self is :limited(left) { self = :limited(Size.of(left - cost) else fail GaveUp {}) }
}

// This is narrow because a search may remember millions.
type Count = u16 where it <= longest_row

// How much of each message the first `at` letters have spelled.
data Progress { at: Count = 0, spelled: [Count; max_messages] = [0; max_messages] }

fn Progress.after(self, circuit: Circuit) -> Progress {
  var spelled = @spelled
  for night in 0..max_messages {
    if includes(circuit, night) { spelled[night] += 1 }
  }

  Progress { at: @at + 1, spelled }
}

// For each night, how long its message is up to the last copy of this letter.
data Need { letter: Char, until: List<Size> }

fn need_for(letter: Char, messages: [Message]) -> Need {
  Need { letter, until: messages.map(message => end_of_last(letter, message.letters)) }
}

fn end_of_last(letter: Char, wanted: [Char]) -> Size {
  at = wanted.find_last_where(each => each == letter) else return 0
  at + 1
}

// For each place, how much has to be spelled before it, for the rest of the row to hold the rest.
fn due_counts(row: [Char], wanted: [Char]) -> List<Size> {
  var due = List<Size>.filled(row.size + 1, wanted.size)
  for at in reverse 0..row.size {
    later = due[at + 1]
    due[at] = if later > 0 and wanted[later - 1] == row[at] { later - 1 } else { later }
  }

  due
}

fn unused_fuses(draft: [Fuse?], fuses: FuseCount) -> List<Fuse> {
  List.filled_by(fuses, at => Fuse(at + 1)).filter(fuse => not draft.has(fuse))
}

type Job {
  row: List<Char>,
  draft: Draft,
  messages: List<Message>,
  fuses: FuseCount,
  due_by_night: List<List<Size>>,
  needs: List<Need>,
  // For each place, the fuses that the draft doesn't use from there on.
  retired: List<List<Fuse>>,
}

fn Job.new(row: [Char], draft: [Fuse?], messages: [Message], fuses: FuseCount) -> Job {
  due_by_night = messages.map(message => due_counts(row, message.letters))
  needs = Set.of(row).keys().map(letter => need_for(letter, messages))
  retired = List.filled_by(draft.size + 1, at => unused_fuses(draft[at..], fuses))
  Job { row, draft, messages, fuses, due_by_night, needs, retired }
}

// The nights whose messages want the row's next letter next.
fn Job.waiting(self, progress: Progress) -> Nights {
  var waiting: Nights = 0
  for night, message in @messages {
    if message.letters.get(progress.spelled[night]) == @row[progress.at] {
      waiting = with_night(waiting, night)
    }
  }

  waiting
}

fn Job.is_behind(self, progress: Progress) -> Bool {
  for night, due in @due_by_night {
    if progress.spelled[night] < due[progress.at] { return true }
  }

  false
}

// Each night that still needs the letter has a circuit that's only lit on such nights.
fn Need.is_served(self, circuits: [Circuit], progress: Progress) -> Bool {
  var needing: Nights = 0, served: Nights = 0
  for night, end in @until {
    if progress.spelled[night] < end { needing = with_night(needing, night) }
  }

  for circuit in circuits {
    if (circuit & needing) == circuit { served |= circuit }
  }

  served == needing
}

fn Job.is_hopeless(self, box: FuseBox, progress: Progress) -> Bool {
  @is_behind(progress)
    or (box.is_full() and not @needs.all(need => need.is_served(box.in_use(), progress)))
}

// Once the draft is done with two fuses, it no longer matters which has which number.
fn Job.tidied(self, box: FuseBox, progress: Progress) -> FuseBox {
  var tidy = box
  retired = @retired[progress.at]
  for nth, one in retired {
    for other in retired[nth + 1..] {
      if not tidy.is_in_order(one, other) { tidy = tidy.swapped(one, other) }
    }
  }

  tidy
}

// Most letters leave the box as it was, so a small set for each box is much faster than one of
// pairs.
data Search { dead_ends: Map<FuseBox, Set<Progress>> = Map(), patience: Patience }

fn Search.try_box(edit self, job: Job, box: FuseBox, progress: Progress) -> Bool {
  @patience.spend(box_cost)
  var seen = @dead_ends.swap_remove(box) else Set()
  if @try_letter(job, box, progress, edit seen) { return true }
  @dead_ends[box] = seen
  false
}

fn Search.try_letter(
  edit self,
  job: Job,
  box: FuseBox,
  progress: Progress,
  edit seen: Set<Progress>,
) -> Bool {
  if progress.at == job.row.size { return not job.is_behind(progress) }
  if not seen.add(progress) { return false }

  waiting = Circuit(job.waiting(progress))
  var circuit = waiting
  loop {
    if @try_circuit(job, box, progress, circuit, edit seen) { return true }
    if circuit == 0 { return false }
    circuit = (circuit - 1) & waiting  // This is the next smaller subset.
  }
}

fn Search.try_circuit(
  edit self,
  job: Job,
  box: FuseBox,
  progress: Progress,
  circuit: Circuit,
  edit seen: Set<Progress>,
) -> Bool {
  @patience.spend(step_cost + job.needs.size)
  entry = job.draft[progress.at]
  var next_box = box.with_letter(circuit, entry) else return false
  next = progress.after(circuit)
  if job.is_hopeless(next_box, next) { return false }
  if entry is not none { next_box = job.tidied(next_box, next) }
  if next_box == box {
    @try_letter(job, box, next, edit seen)
  } else {
    @try_box(job, next_box, next)
  }
}

pub fn can_finish(row: [Char], draft: [Fuse?], puzzle: Puzzle, edit patience: Patience) -> Bool {
  proved require drafts.fits(draft, row, puzzle.fuses)
  claim if succeeds { result == drafts.can_be_finished(row, draft, puzzle) }
  claim if (old patience).is_enough_for(row) { succeeds and patience is :endless }

  if row.size > longest_row { fail GaveUp {} }
  job = Job.new(row, draft, puzzle.messages, puzzle.fuses)
  var search = Search { patience }
  is_found = search.try_box(job, FuseBox.new(puzzle.fuses), Progress {})
  patience = search.patience
  is_found
}

pub fn can_wire(row: List<Char>, puzzle: Puzzle, edit patience: Patience) -> Bool {
  claim if succeeds { result == drafts.can_be_wired(row, puzzle) }
  claim if (old patience).is_enough_for(row) { succeeds and patience is :endless }

  can_finish(row, drafts.blank(row.size), puzzle, edit patience)
}
