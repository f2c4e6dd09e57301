// Makes a working sign fit to show as the answer. A tidy sign needs all of its fuses, numbers them
// from 1, and has no two that are lit on the same nights.
import ./letters { Message }
import ./lighting { LitLetter, lit_on }
import ./night_sets { max_messages, nights_where }
import ./sign { FuseCount, Pull, Sign, Tube }

pub spec fn is_tidy_solution(built: Sign, messages: [Message], fuses: Int) -> Bool {
  sign.is_solution(built, messages, fuses)
    and sign.needs_every_fuse(built, messages, fuses)
    and sign.skips_no_fuse(built)
    and sign.has_no_twin_fuses(built, sign.pulls_for(built, messages))
}

// A sign is built with each letter's nights in mind, but once it's finished it may spell a message
// in another way, which leaves some fuse's letters with nothing to do.
fn without_spare_fuses(take built: Sign, messages: [Message], fuses: FuseCount) -> Sign {
  proved require sign.is_solution(built, messages, fuses)
  claim sign.is_solution(result, messages, fuses) and sign.needs_every_fuse(result, messages, fuses)
  claim result.size <= (old built).size

  for fuse in 1..=fuses {
    rest = sign.without_fuse(built, fuse)
    if rest.size < built.size and sign.solves(rest, messages, fuses) {
      return without_spare_fuses(rest, messages, fuses)
    }
  }

  built
}

// Wires the same row afresh, by the nights on which these pulls leave each letter lit.
fn rewire(built: [Tube], pulls: [Pull], fuses: FuseCount) -> Sign {
  require pulls.size <= max_messages
  proved require every tube in built { tube.fuse <= fuses }
  claim result.size == built.size and every tube in result { tube.fuse <= fuses }
  claim every pull in pulls { sign.can_spell(result, sign.reading(built, pull)) }
  claim if result == built {
    sign.skips_no_fuse(built) and sign.has_no_twin_fuses(built, pulls)
  }

  circuits =
    List.filled_by(fuses, at => nights_where(pulls.map(pull => not sign.is_pulled(pull, at + 1))))
  lit_row = built.map(tube => LitLetter { letter: tube.letter, nights: circuits[tube.fuse - 1] })
  prove every night, pull in pulls { sign.reading(built, pull) == lit_on(lit_row, night) } by {
    lighting.same_letters_are_lit(built, lit_row, pull, night)
  }

  // Fuses that are always pulled together have one set of nights, so they become one fuse.
  prove every one in 0..fuses {
    every other in 0..fuses {
      if every pull in pulls {
        sign.is_pulled(pull, one + 1) == sign.is_pulled(pull, other + 1)
      } {
        circuits[one] == circuits[other]
      }
    }
  }

  lighting.wire(lit_row, proof_only(circuits))
}

// Rewiring can change which pulls the player is shown, so this goes on until nothing changes.
pub fn tidied(take built: Sign, messages: [Message], fuses: FuseCount) -> Sign {
  require messages.size <= max_messages
  proved require sign.is_solution(built, messages, fuses)
  claim is_tidy_solution(result, messages, fuses) and result.size <= (old built).size

  needed = without_spare_fuses(built, messages, fuses)
  rewired = rewire(needed, sign.pulls_for(needed, messages), fuses)
  if rewired == needed { needed } else { tidied(rewired, messages, fuses) }
}
