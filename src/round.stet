// The player's work on one puzzle: the row that's being wired, and the best sign so far.
import ./letters
import ./puzzle { Puzzle }
import ./sign { Fuse, Sign }

pub type Round {
  pub readonly puzzle: Puzzle,
  // This is empty until a row has been accepted.
  pub readonly row: List<Char> = [],
  pub readonly best: Sign? = none,
}
  claim @row.is_empty() or letters.holds_all(@row, @puzzle.messages)
  // Only a sign that works is ever scored.
  claim if @best is some(best) { sign.is_solution(best, @puzzle.messages, @puzzle.fuses) }

pub fn Round.new(take puzzle: Puzzle) -> Round { Round { puzzle } }

// The puzzle is the same, and any best sign is still there, unless a shorter one has replaced it.
pub spec fn keeps_best(before: Round, after: Round) -> Bool {
  after.puzzle == before.puzzle
    and if before.best is some(was) {
      after.best is some(now) and (now == was or now.size < was.size)
    } else {
      true
    }
}

// Takes the row as the one to wire, if it holds every message in order.
pub fn Round.write(edit self, row: [Char]) -> Bool {
  claim result == letters.holds_all(row, @puzzle.messages)
  claim @row == if result { row } else { old @row }
  claim @best == old @best and @puzzle == old @puzzle

  // No row is turned down that could have been wired.
  claim every tubes: Sign {
    if sign.row_of(tubes) == row and sign.is_solution(tubes, @puzzle.messages, @puzzle.fuses) {
      result
    }
  }

  for message in @puzzle.messages {
    if letters.holds_in_order(row, message.letters) { continue }
    prove every tubes: Sign {
      if sign.row_of(tubes) == row and sign.can_spell(tubes, message.letters) { false }
    } by {
      sign.spelled_means_in_order(tubes, row, message.letters)
    }

    return false
  }

  @row = row
  true
}

pub type WiringError =
  | no_row
  | wrong_count(letters: Int, digits: Int)
  | no_such_fuse(Fuse, last: Int)

WiringError is Shown {
  fn text(self) -> Text {
    match self {
      :no_row => "Write a row of letters first, and then wire it."
      :wrong_count(letter_count, digits) => {
        "Give one fuse for each letter: that's {letter_count.with_noun("digit", "digits")}, not {digits}."
      }
      :no_such_fuse(fuse, last) => "There's no fuse {fuse}. This fuse box stops at {last}."
    }
  }
}

// There's a row, and the wiring gives each of its letters one of the box's fuses.
pub spec fn Round.can_take(self, wiring: [Fuse]) -> Bool {
  0 < @row.size and wiring.size == @row.size and not wiring.any(fuse => fuse > @puzzle.fuses)
}

pub spec fn Round.is_solved_by(self, wiring: [Fuse]) -> Bool {
  0 < wiring.size
    and wiring.size == @row.size
    and sign.is_solution(sign.wire(@row, wiring), @puzzle.messages, @puzzle.fuses)
}

// Wires the row, and returns whether that sign works. The shortest one that has worked is kept.
pub fn Round.wire(edit self, wiring: [Fuse]) -> Bool {
  claim @row == old @row and @puzzle == old @puzzle
  claim succeeds == @can_take(wiring)
  claim if fails { self == old self }
  claim if succeeds {
    result == sign.is_solution(sign.wire(@row, wiring), @puzzle.messages, @puzzle.fuses)
  }

  // A sign that works is scored, and nothing makes the score worse.
  claim if succeeds and result { @best is some(best) and best.size <= @row.size }
  claim keeps_best(old self, self)
  claim @best == old @best or (succeeds and result and @best == sign.wire(@row, wiring))

  if @row.is_empty() { fail WiringError.no_row }
  if wiring.size != @row.size { fail WiringError.wrong_count(@row.size, wiring.size) }
  if wiring.first_where(fuse => fuse > @puzzle.fuses) is some(fuse) {
    fail WiringError.no_such_fuse(fuse, @puzzle.fuses)
  }

  tubes = sign.wire(@row, wiring)
  if not sign.solves(tubes, @puzzle.messages, @puzzle.fuses) { return false }
  if @best is some(best) and best.size <= tubes.size { return true }
  @best = tubes
  true
}
