// The terms of the claims about a round.
part of rounds

// There's a row, and the wiring gives each of its letters a blank or one of the box's fuses.
pub spec fn Round.can_take(self, wiring: [Fuse?]) -> Bool {
  0 < @row.size and drafts.fits(wiring, @row, @puzzle.fuses)
}

pub spec fn Round.is_solved_by(self, wiring: Draft) -> Bool {
  0 < wiring.size and drafts.works(@row, wiring, @puzzle)
}

// What a friend gets by setting the same messages with this many fuses, or none if it's refused.
pub spec fn friends_puzzle(puzzle: Puzzle, fuses: FuseCount) -> Puzzle? {
  if Puzzle.new(puzzle.messages, fuses) returns accepted { accepted } else { none }
}

// What a move keeps, from the round before it to the round after.

pub spec fn keeps_stored_draft(before: Round, after: Round) -> Bool {
  after.stored_draft == before.stored_draft
}

// Outside these places, which count from 1, each letter has the fuse that it had, even one that's
// set aside. So its fuse is the same in a box of any size.
pub spec fn changes_only(before: Round, after: Round, first: Int, last: Int) -> Bool {
  after.stored_draft.size == before.stored_draft.size and every at, entry in before.stored_draft {
    first <= at + 1 <= last or after.stored_draft[at] == entry
  }
}

// This place, which counts from 0, now shows this entry, and no other has changed.
spec fn sets_one_place(before: Round, after: Round, at: Size, entry: Fuse?) -> Bool {
  at < before.row.size
    and after.shown_draft() == before.shown_draft().with_item_at(at, entry)
    and changes_only(before, after, at + 1, at + 1)
}

pub spec fn changes_one_at_most(before: Round, after: Round) -> Bool {
  after.stored_draft.size == before.stored_draft.size and every at, entry in before.stored_draft {
    after.stored_draft[at] == entry or changes_only(before, after, at + 1, at + 1)
  }
}

// The messages are the same, and each best sign is still there, unless a shorter one has replaced
// it.
pub spec fn keeps_best(before: Round, after: Round) -> Bool {
  after.puzzle.messages == before.puzzle.messages and every fuses in 1..=max_fuses {
    if before.best_with(fuses) is some(was) {
      after.best_with(fuses) is some(now) and (now == was or now.size < was.size)
    }
  }
}

// Nothing is lost, so a box of the old size would bring it all back. Each fuse of the draft and the
// best sign stay in play if they fit, though a bigger box may bring back a sign as short or
// shorter.
pub spec fn keeps_work(before: Round, after: Round) -> Bool {
  after.row == before.row
    and keeps_stored_draft(before, after)
    and after.bests == before.bests
    and (every at, entry in before.shown_draft() {
      if entry is some(fuse) and fuse <= after.puzzle.fuses {
        after.shown_draft().get(at) == some(entry)
      }
    })
    and if before.best() is some(was) and was.all(tube => tube.fuse <= after.puzzle.fuses) {
      after.best() is some(now)
        and (now == was or (after.puzzle.fuses > before.puzzle.fuses and now.size <= was.size))
    } else {
      true
    }
}

// A draft that works is scored, and nothing else is. No score gets worse.
spec fn is_judged(before: Round, after: Round, works: Bool) -> Bool {
  works == after.is_solved_by(after.shown_draft())
    and (not works or (after.best() is some(best) and best.size <= after.row.size))
    and keeps_best(before, after)
    and every fuses in 1..=max_fuses {
      after.best_with(fuses) == before.best_with(fuses)
        or (works and after.best_with(fuses) == drafts.to_sign(after.row, after.shown_draft()))
    }
}

// A draft that could be finished still can, and it hasn't been completed for the player.
pub spec fn is_harmless(before: Round, after: Round) -> Bool {
  (after.shown_draft() == before.shown_draft() or after.shown_draft().has(none))
    and (drafts.can_be_finished(after.row, after.shown_draft(), after.puzzle)
      or not drafts.can_be_finished(before.row, before.shown_draft(), before.puzzle))
}
