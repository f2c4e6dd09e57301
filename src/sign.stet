// A wired sign, what it shows when fuses are pulled, and whether it solves a puzzle.
import ./letters { Message }

// A fuse is written as one digit under its letter.
pub const max_fuses = 9

pub type Fuse = Int where 1 <= it <= max_fuses
pub type FuseCount = Int where 1 <= it <= max_fuses

// A set of pulled fuses, with a bit for each. The lowest bit is fuse 1.
pub type Pull = Int where 0 <= it < pull_count

pub const pull_count = 1 << max_fuses

// One letter of a sign, and the fuse that it's wired to.
pub data Tube { letter: Char, fuse: Fuse }

pub type Sign = List<Tube>

pub fn wire(row: [Char], wiring: [Fuse]) -> Sign {
  require row.size == wiring.size
  claim result.size == row.size
  claim every at, tube in result { tube.letter == row[at] and tube.fuse == wiring[at] }

  List.filled_by(row.size, at => Tube { letter: row[at], fuse: wiring[at] })
}

pub fn row_of(sign: [Tube]) -> List<Char> { sign.map(tube => tube.letter) }

pub fn is_pulled(pull: Pull, fuse: Fuse) -> Bool { ((pull >> (fuse - 1)) & 1) == 1 }

pub fn Tube.is_lit(self, pull: Pull) -> Bool { not is_pulled(pull, @fuse) }

// What a passer-by reads: every letter whose fuse is still in, from left to right.
pub spec fn reading(sign: [Tube], pull: Pull) -> [Char] {
  sign.filter(tube => not is_pulled(pull, tube.fuse)).map(tube => tube.letter)
}

pub spec fn can_spell(sign: [Tube], wanted: [Char]) -> Bool {
  any pull in 0..pull_count { reading(sign, pull) == wanted }
}

pub spec fn is_solution(sign: [Tube], messages: [Message], fuses: Int) -> Bool {
  (every tube in sign { tube.fuse <= fuses })
    and (every message in messages { can_spell(sign, message.letters) })
}

// What a passer-by reads with these fuses out. Unlike `reading`, this knows nothing of bits.
pub spec fn reading_without(sign: [Tube], pulled: [Fuse]) -> [Char] {
  sign.filter(tube => not pulled.has(tube.fuse)).map(tube => tube.letter)
}

pub spec fn pull_of(pulled: [Fuse]) -> Pull {
  claim every fuse in 1..=max_fuses { is_pulled(result, fuse) == pulled.has(fuse) }

  range_list(0, max_fuses).sum(bit => if pulled.has(bit + 1) { 1 << bit } else { 0 })
}

pub fn pulled_fuses(pull: Pull) -> List<Fuse> {
  claim every fuse in 1..=max_fuses { result.has(fuse) == is_pulled(pull, fuse) }

  var pulled = List<Fuse>()
  for fuse in 1..=max_fuses {
    if is_pulled(pull, fuse) { pulled.push(fuse) }
  }

  pulled
}

// Every set of fuses has a number, and every number stands for a set of fuses.
pub proof fn pulls_are_the_sets_of_fuses(sign: [Tube], wanted: [Char]) {
  claim can_spell(sign, wanted)
    == any pulled: List<Fuse> { reading_without(sign, pulled) == wanted }

  prove every pulled: List<Fuse> {
    reading(sign, pull_of(pulled)) == reading_without(sign, pulled)
  }

  prove every pull in 0..pull_count {
    reading(sign, pull) == reading_without(sign, pulled_fuses(pull))
  }
}

// Taking each letter at the first chance keeps up with any choice of fuses.
proof fn earliest_keeps_up(sign: [Tube], row: [Char], pull: Pull, wanted: [Char]) {
  require row == sign.map(tube => tube.letter)
  require reading(sign, pull).size <= wanted.size
  require reading(sign, pull) == wanted[..reading(sign, pull).size]
  claim letters.found_count(row, wanted) >= reading(sign, pull).size

  if sign.last() is some(last) {
    rest = sign[..sign.size - 1]
    earliest_keeps_up(rest, row[..row.size - 1], pull, wanted)
  }
}

pub proof fn spelled_means_in_order(sign: [Tube], row: [Char], wanted: [Char]) {
  require row == sign.map(tube => tube.letter) and can_spell(sign, wanted)
  claim letters.is_held(row, wanted)

  prove every pull in 0..pull_count {
    if reading(sign, pull) == wanted { letters.is_held(row, wanted) }
  } by {
    earliest_keeps_up(sign, row, pull, wanted)
  }
}

pub proof fn solution_holds_all(sign: [Tube], messages: [Message], fuses: Int) {
  require is_solution(sign, messages, fuses)
  claim letters.holds_all(sign.map(tube => tube.letter), messages)

  row = sign.map(tube => tube.letter)
  prove every message in messages { letters.is_held(row, message.letters) } by {
    spelled_means_in_order(sign, row, message.letters)
  }
}

pub fn lit_letters(sign: [Tube], pull: Pull) -> List<Char> {
  claim result == reading(sign, pull)

  var lit = List<Char>()
  for tube in sign {
    if tube.is_lit(pull) { lit.push(tube.letter) }
  }

  lit
}

// An idle fuse is one that's pulled, though it has no letters on it.
pub spec fn has_no_idle_fuse(sign: [Tube], pull: Pull) -> Bool {
  every fuse in 1..=max_fuses {
    if is_pulled(pull, fuse) { sign.any(tube => tube.fuse == fuse) }
  }
}

// Putting an idle fuse back would give a smaller number with the same reading.
proof fn first_pull_has_no_idle_fuse(sign: [Tube], pull: Pull) {
  require every earlier in 0..pull { reading(sign, earlier) != reading(sign, pull) }
  claim has_no_idle_fuse(sign, pull)

  prove every fuse in 1..=max_fuses {
    if is_pulled(pull, fuse) { sign.any(tube => tube.fuse == fuse) }
  } by {
    smaller = put_back(pull, fuse)
    prove if not sign.any(tube => tube.fuse == fuse) {
      reading(sign, smaller) == reading(sign, pull)
    } by {
      filter_same(
        sign,
        tube => not is_pulled(smaller, tube.fuse),
        tube => not is_pulled(pull, tube.fuse),
      )
    }
  }
}

spec fn put_back(pull: Pull, fuse: Fuse) -> Pull {
  require is_pulled(pull, fuse)
  claim result < pull
  claim every other in 1..=max_fuses {
    other == fuse or is_pulled(result, other) == is_pulled(pull, other)
  }

  pull - (1 << (fuse - 1))
}

// Finds fuses to pull so that the sign spells exactly these letters.
pub fn find_pull(sign: [Tube], wanted: [Char]) -> Pull? {
  claim (result is not none) == can_spell(sign, wanted)
  claim if result is some(pull) {
    reading(sign, pull) == wanted and has_no_idle_fuse(sign, pull)
  }

  for pull in 0..pull_count {
    if lit_letters(sign, pull) == wanted {
      proof first_pull_has_no_idle_fuse(sign, pull)
      return pull
    }
  }

  none
}

// The fuses that the player is told to pull on each night.
pub fn pulls_for(sign: [Tube], messages: [Message]) -> List<Pull> {
  proved require every message in messages { can_spell(sign, message.letters) }
  claim never panics
  claim result.size == messages.size
  claim every night, pull in result { reading(sign, pull) == messages[night].letters }

  messages.map(message => find_pull(sign, message.letters) else panic("the sign spells it"))
}

// The judge of the player's signs. It knows nothing of par.
pub fn solves(sign: [Tube], messages: [Message], fuses: FuseCount) -> Bool {
  claim result == is_solution(sign, messages, fuses)

  sign.all(tube => tube.fuse <= fuses)
    and messages.all(message => find_pull(sign, message.letters) is not none)
}

// The sign with this fuse's letters taken down.
pub fn without_fuse(sign: [Tube], fuse: Fuse) -> Sign { sign.filter(tube => tube.fuse != fuse) }

// Each fuse in use is needed by some message, so no letter can stay dark on every night.
pub spec fn needs_every_fuse(sign: [Tube], messages: [Message], fuses: Int) -> Bool {
  every tube in sign {
    not is_solution(without_fuse(sign, tube.fuse), messages, fuses)
  }
}

pub spec fn skips_no_fuse(sign: [Tube]) -> Bool {
  every tube in sign {
    every fuse in 1..tube.fuse { sign.any(other => other.fuse == fuse) }
  }
}

// For any two fuses in use, there's a night on which just one of them is lit.
pub spec fn has_no_twin_fuses(sign: [Tube], pulls: [Pull]) -> Bool {
  every one in sign {
    every other in sign {
      one.fuse == other.fuse
        or pulls.any(pull => is_pulled(pull, one.fuse) != is_pulled(pull, other.fuse))
    }
  }
}

// The pull shows the wanted letters in order, and no other does so with fewer left over.
pub spec fn is_closest(sign: [Tube], wanted: [Char], pull: Pull) -> Bool {
  letters.is_held(reading(sign, pull), wanted) and every other in 0..pull_count {
    if letters.is_held(reading(sign, other), wanted) {
      reading(sign, pull).size <= reading(sign, other).size
    }
  }
}

pub fn closest_pull(sign: [Tube], wanted: [Char]) -> Pull {
  proved require letters.is_held(row_of(sign), wanted)
  claim is_closest(sign, wanted, result)

  var closest: Pull = 0, fewest = sign.size
  for pull in 1..pull_count {
    invariant fewest == reading(sign, closest).size

    lit = lit_letters(sign, pull)
    if lit.size < fewest and letters.holds_in_order(lit, wanted) {
      closest = pull
      fewest = lit.size
    }
  }

  closest
}
