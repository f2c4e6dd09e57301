// A row whose letters each have a set of nights to be lit on, and how to wire it.
//
// Letters can share a fuse just when they're lit on the same nights. So such a row takes as many
// fuses as it has different sets.
import ./night_sets { Night, Nights, includes, max_messages }
import ./sign { Sign, Tube, max_fuses }

part proofs/lighting

pub data LitLetter { letter: Char, nights: Nights }

pub spec fn lit_on(lit_row: [LitLetter], night: Night) -> [Char] {
  lit_row.filter(lit => includes(lit.nights, night)).map(lit => lit.letter)
}

pub spec fn shares_fuses(tubes: [Tube], lit_row: [LitLetter]) -> Bool {
  tubes.size == lit_row.size and every one in 0..lit_row.size {
    every other in 0..lit_row.size {
      if lit_row[one].nights == lit_row[other].nights { tubes[one].fuse == tubes[other].fuse }
    }
  }
}

// Gives each set of nights a fuse, and numbers them in the order that their first letters appear.
pub fn wire(lit_row: [LitLetter], allowed: ProofOnly<List<Nights>>) -> Sign {
  proved require allowed.size <= max_fuses and every lit in lit_row { allowed.has(lit.nights) }
  claim result.size == lit_row.size and every tube in result { tube.fuse <= allowed.size }
  claim every night in 0..max_messages { sign.can_spell(result, lit_on(lit_row, night)) }
  claim sign.skips_no_fuse(result) and shares_fuses(result, lit_row)

  var built = Sign(), circuits = List<Nights>()
  for at, lit in lit_row {
    // Each letter so far is on the fuse for its nights, which is why every night can be spelled.
    invariant is_wiring_of(built, lit_row[..at], circuits)
    invariant every fuse in 1..=circuits.size { built.any(tube => tube.fuse == fuse) }

    // These are all different, and all allowed, so there's a fuse for each.
    invariant circuits.all_distinct(nights => nights)
      and every nights in circuits { allowed.has(nights) }

    place = circuits.find(lit.nights) else circuits.size
    if place == circuits.size { circuits.push(lit.nights) }
    proof pigeonhole(circuits, nights => nights, allowed)
    built.push(Tube { letter: lit.letter, fuse: place + 1 })
  }

  prove every night in 0..max_messages { sign.can_spell(built, lit_on(lit_row, night)) } by {
    night_can_be_spelled(built, lit_row, circuits, night)
  }

  built
}
