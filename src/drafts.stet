// A wiring that the player is still working on, and what it means to finish it.
import ./puzzle { Puzzle }
import ./sign { Fuse, Sign, Tube }

// A fuse or a blank for each letter of a row.
pub type Draft = List<Fuse?>

pub fn blank(size: Size) -> Draft { List.filled(size, none) }

pub fn is_blank(draft: [Fuse?]) -> Bool { draft.all(entry => entry is none) }

// Keeps the first `count` places, and blanks the rest.
pub fn start_of(draft: Draft, count: Int) -> Draft {
  List.filled_by(draft.size, at => if at < count { draft[at] } else { none })
}

// Blanks the places that are on a fuse which this box lacks.
pub fn within(draft: Draft, fuses: Int) -> Draft {
  draft.map(entry => if entry is some(fuse) and fuse > fuses { none } else { entry })
}

// A fuse or a blank for the places from `first` to `last`, which count from 1. These are the
// numbers as they were typed, so they may be outside the row or the fuse box.
pub data Patch { first: Int, last: Int, fuse: Int? } where first <= last

pub spec fn fits(draft: [Fuse?], row: [Char], fuses: Int) -> Bool {
  draft.size == row.size and not draft.any(entry => entry is some(fuse) and fuse > fuses)
}

// The sign is this row, with the draft's fuses, and any fuses where it's blank.
pub spec fn fills(tubes: [Tube], row: [Char], draft: [Fuse?]) -> Bool {
  tubes.size == row.size and draft.size == row.size and every at, tube in tubes {
    tube.letter == row[at] and (draft[at] is none or draft[at] == tube.fuse)
  }
}

// Returns none if the draft has a blank.
pub fn to_sign(row: [Char], draft: [Fuse?]) -> Sign? {
  require draft.size == row.size
  claim (result is none) == draft.has(none)
  claim if result is some(tubes) { fills(tubes, row, draft) }

  var wiring = List<Fuse>()
  for entry in draft { wiring.push(try entry) }
  sign.wire(row, wiring)
}

pub spec fn works(row: List<Char>, draft: Draft, puzzle: Puzzle) -> Bool {
  draft.size == row.size
    and to_sign(row, draft) is some(tubes)
    and sign.is_solution(tubes, puzzle.messages, puzzle.fuses)
}

pub spec fn can_be_finished(row: [Char], draft: [Fuse?], puzzle: Puzzle) -> Bool {
  any tubes: Sign {
    fills(tubes, row, draft) and sign.is_solution(tubes, puzzle.messages, puzzle.fuses)
  }
}

pub spec fn can_be_wired(row: List<Char>, puzzle: Puzzle) -> Bool {
  can_be_finished(row, blank(row.size), puzzle)
}

pub proof fn blanking_never_spoils(row: [Char], draft: [Fuse?], blanker: [Fuse?], puzzle: Puzzle) {
  require blanker.size == draft.size
  require every at, entry in blanker { entry is none or entry == draft[at] }
  claim if can_be_finished(row, draft, puzzle) { can_be_finished(row, blanker, puzzle) }
}
