// The player's work on one puzzle: a row, its draft, and the best sign so far.
//
// A wiring is what the player types. It's kept as the stored draft, and the shown draft is the part
// of that which fits the fuse box.
import ./advice { Nudge, Outlook }
import ./drafts { Draft, Patch }
import ./electrician { Patience }
import ./letters
import ./puzzle { Puzzle }
import ./sign { Fuse, FuseCount, Sign, max_fuses }

part rules/rounds

pub type Round {
  pub readonly puzzle: Puzzle,
  // This is empty until a row has been accepted.
  pub readonly row: List<Char> = [],
  // The draft, with any fuses that are set aside because this box lacks them.
  stored_draft: Draft = [],
  // The best sign for each size of fuse box, from one fuse up.
  bests: [Sign?; max_fuses] = [none; max_fuses],
}
  claim @row.is_empty() or letters.holds_all(@row, @puzzle.messages)
  claim @stored_draft.size == @row.size
  // Only a sign that works, and fits the box, is ever scored.
  claim every fuses in 1..=max_fuses {
    if @bests[fuses - 1] is some(best) { sign.is_solution(best, @puzzle.messages, fuses) }
  }

  // A best sign counts in every box that it fits, unless one as short or shorter has its place.
  claim every fuses in 1..=max_fuses {
    every other in 1..=max_fuses {
      if @bests[fuses - 1] is some(best) and best.all(tube => tube.fuse <= other) {
        @bests[other - 1] is some(rival)
          and (rival == best or (other > fuses and rival.size <= best.size))
      }
    }
  }

pub type WiringError =
  | no_row
  | wrong_count(letters: Int, digits: Int)
  | no_such_fuse(Int, last: Int)
  | no_such_place(Int, last: Int)

WiringError is Shown {
  fn text(self) -> Text {
    match self {
      :no_row => "Write a row of letters first, and then wire it."
      :wrong_count(letter_count, digits) => {
        "Give one fuse for each letter: that's {letter_count.with_noun("digit", "digits")}, not {digits}."
      }
      :no_such_fuse(fuse, last) => "There's no fuse {fuse}. This fuse box stops at {last}."
      :no_such_place(place, last) => "There's no place {place}. Your row goes from 1 to {last}."
    }
  }
}

pub fn Round.new(take puzzle: Puzzle) -> Round { Round { puzzle } }

pub fn Round.shown_draft(self) -> Draft {
  claim drafts.fits(result, @row, @puzzle.fuses)

  drafts.within(@stored_draft, @puzzle.fuses)
}

// The shortest sign that has worked, of those that fit a box of this size.
pub fn Round.best_with(self, fuses: FuseCount) -> Sign? { @bests[fuses - 1] }

pub fn Round.best(self) -> Sign? { @best_with(@puzzle.fuses) }

// A bigger box would bring back a best sign, or some of the draft.
pub fn Round.has_work_set_aside(self) -> Bool {
  @best() != @best_with(max_fuses) or @shown_draft() != @stored_draft
}

// Sets the same messages with a box of this size. The player's work stays.
pub fn Round.resize(edit self, fuses: FuseCount) {
  claim if fails { self == old self }
  claim friends_puzzle(old @puzzle, fuses) == if succeeds { some(@puzzle) } else { none }
  claim if succeeds { @puzzle.fuses == fuses }
  claim @puzzle.messages == old @puzzle.messages
  claim keeps_work(old self, self)

  @puzzle = Puzzle.new(copy @puzzle.messages, fuses)
}

// Takes the row as the one to wire, if it holds every message in order.
pub fn Round.write(edit self, row: [Char]) -> Bool {
  claim result == letters.holds_all(row, @puzzle.messages)
  claim @row == if result { row } else { old @row }
  claim @shown_draft()
    == if @row == old @row { (old self).shown_draft() } else { drafts.blank(row.size) }
  claim @row != old @row or keeps_stored_draft(old self, self)
  claim @bests == old @bests and @puzzle == old @puzzle

  // No row is turned down that could have been wired.
  claim every tubes: Sign {
    if sign.row_of(tubes) == row and sign.is_solution(tubes, @puzzle.messages, @puzzle.fuses) {
      result
    }
  }

  for message in @puzzle.messages {
    if letters.holds_in_order(row, message.letters) { continue }
    prove every tubes: Sign {
      if sign.row_of(tubes) == row and sign.can_spell(tubes, message.letters) { false }
    } by {
      sign.spelled_means_in_order(tubes, row, message.letters)
    }

    return false
  }

  if row != @row { @stored_draft = drafts.blank(row.size) }
  @row = row
  true
}

// The draft that's on show once the patch is made.
pub fn Round.patched(self, patch: Patch) -> Draft {
  claim fails
    == (patch.first < 1
      or patch.last > @row.size
      or (patch.fuse is some(fuse) and (fuse < 1 or fuse > @puzzle.fuses)))
  claim if succeeds {
    @can_take(result) and every at, entry in result {
      if patch.first <= at + 1 <= patch.last {
        entry == patch.fuse
      } else {
        entry == @shown_draft()[at]
      }
    }
  }

  if @row.is_empty() { fail WiringError.no_row }
  for place in [patch.first, patch.last] {
    if place < 1 or place > @row.size { fail WiringError.no_such_place(place, @row.size) }
  }

  var entry: Fuse? = none
  if patch.fuse is some(fuse) {
    if fuse < 1 or fuse > @puzzle.fuses { fail WiringError.no_such_fuse(fuse, @puzzle.fuses) }
    entry = fuse
  }

  draft = @shown_draft()
  List.filled_by(@row.size, at => if patch.first <= at + 1 <= patch.last {
    entry
  } else {
    draft[at]
  })
}

// Takes the wiring as the draft, and returns whether it's a whole sign that works.
pub fn Round.wire(edit self, wiring: [Fuse?]) -> Bool {
  claim @row == old @row and @puzzle == old @puzzle
  claim succeeds == @can_take(wiring)
  claim if (old self).is_solved_by(wiring) { succeeds and result }
  claim if fails { self == old self }
  claim if succeeds {
    @shown_draft() == wiring and is_judged(old self, self, result)
  }

  if @row.is_empty() { fail WiringError.no_row }
  if wiring.size != @row.size { fail WiringError.wrong_count(@row.size, wiring.size) }
  for entry in wiring {
    if entry is some(fuse) and fuse > @puzzle.fuses {
      fail WiringError.no_such_fuse(fuse, @puzzle.fuses)
    }
  }

  @stored_draft = wiring
  @judge()
}

// Changes the patch's places, and returns whether the draft is then a whole sign that works.
pub fn Round.set(edit self, patch: Patch) -> Bool {
  claim @row == old @row and @puzzle == old @puzzle
  claim fails == ((old self).patched(patch) fails)
  claim if fails { self == old self }
  claim if succeeds {
    @shown_draft() == (old self).patched(patch) and is_judged(old self, self, result)
  }

  claim changes_only(old self, self, patch.first, patch.last)

  draft = @patched(patch)
  for at in patch.first - 1..patch.last { @stored_draft[at] = draft[at] }
  @judge()
}

// The shortest sign that has worked is kept, for each size of box that it fits.
fn Round.judge(edit self) -> Bool {
  proved require @row.size > 0
  claim @row == old @row and @puzzle == old @puzzle and @stored_draft == old @stored_draft
  claim is_judged(old self, self, result)

  tubes = drafts.to_sign(@row, @shown_draft()) else return false
  if not sign.solves(tubes, @puzzle.messages, @puzzle.fuses) { return false }
  for fuses in 1..=max_fuses {
    if @bests[fuses - 1] is some(best) and best.size <= tubes.size { continue }
    if tubes.all(tube => tube.fuse <= fuses) { @bests[fuses - 1] = tubes }
  }

  true
}

pub fn Round.check(self, patience: Patience) -> Outlook {
  claim if succeeds { result == advice.true_outlook(@row, @shown_draft(), @puzzle) }
  claim if @row.size > 0 and patience.is_enough_for(@row) { succeeds }

  if @row.is_empty() { fail WiringError.no_row }
  var left = patience
  advice.outlook(@row, @shown_draft(), @puzzle, edit left)
}

// Takes one step for the player.
pub fn Round.nudge(edit self, patience: Patience) -> Nudge {
  claim @row == old @row and @puzzle == old @puzzle and @bests == old @bests
  claim if fails { self == old self }
  claim if @row.size > 0 and patience.is_enough_for(@row) { succeeds }
  claim is_harmless(old self, self)
  claim if succeeds {
    advice.is_right_nudge(result, @row, (old self).shown_draft(), @puzzle) and match result {
      :take_off(at, _) => sets_one_place(old self, self, at, none)
      :put_on(at, fuse) => sets_one_place(old self, self, at, fuse)
      :no_step(_) | :last_letter => self == old self
    }
  }

  if @row.is_empty() { fail WiringError.no_row }
  var left = patience
  step = advice.nudge(@row, @shown_draft(), @puzzle, edit left)
  match step {
    :take_off(at, _) => @stored_draft[at] = none
    :put_on(at, fuse) => @stored_draft[at] = fuse
    :no_step(_) | :last_letter => {}
  }

  step
}
