// Why a wired row can show each night just the letters that were to be lit on it.
part of lighting

// `circuits` has the nights of fuse 1, then those of fuse 2, and so on.
spec fn is_wiring_of(tubes: [Tube], lit_row: [LitLetter], circuits: [Nights]) -> Bool {
  tubes.size == lit_row.size and every at, tube in tubes {
    tube.letter == lit_row[at].letter and circuits.get(tube.fuse - 1) == lit_row[at].nights
  }
}

pub proof fn same_letters_are_lit(
  tubes: [Tube],
  lit_row: [LitLetter],
  pull: sign.Pull,
  night: Night,
) {
  require tubes.size == lit_row.size
  require every at, tube in tubes {
    tube.letter == lit_row[at].letter
      and sign.is_pulled(pull, tube.fuse) != includes(lit_row[at].nights, night)
  }

  claim sign.reading(tubes, pull) == lit_on(lit_row, night)

  if tubes.size > 0 {
    same_letters_are_lit(tubes[..tubes.size - 1], lit_row[..lit_row.size - 1], pull, night)
  }
}

// To show a night, pull each fuse whose nights leave it out.
proof fn night_can_be_spelled(
  tubes: [Tube],
  lit_row: [LitLetter],
  circuits: [Nights],
  night: Night,
) {
  require is_wiring_of(tubes, lit_row, circuits)
  claim sign.can_spell(tubes, lit_on(lit_row, night))

  dark = sign.pulled_fuses(sign.pull_count - 1)
    .filter(fuse => not includes(circuits.get(fuse - 1) else 0, night))
  prove every fuse in 1..=max_fuses {
    dark.has(fuse) == not includes(circuits.get(fuse - 1) else 0, night)
  }

  same_letters_are_lit(tubes, lit_row, sign.pull_of(dark), night)
}
