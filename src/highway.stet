// The program's own puzzles: a road of motels, from easy to hard.
import ./electrician { Patience }
import ./hints { Hint }
import ./puzzle { Puzzle }
import ./rounds { Round }
import ./sign { FuseCount }

pub data Motel {
  name: Text,
  round: Round,
  // The size that its fuse box began with.
  first_fuses: FuseCount,
  next_hint: Hint = :circuits,
  is_from_friend: Bool = false,
}

pub fn Motel.new(name: Str, take puzzle: Puzzle) -> Motel {
  Motel { name, first_fuses: puzzle.fuses, round: Round.new(puzzle) }
}

pub fn Motel.of_friend(take puzzle: Puzzle) -> Motel {
  Motel { ..Motel.new("A Friend's Place", puzzle), is_from_friend: true }
}

// A box of another size has another answer, so the hints start again.
pub fn Motel.resize(edit self, fuses: FuseCount) {
  claim if fails or fuses == old @round.puzzle.fuses { self == old self }
  claim if succeeds and fuses != old @round.puzzle.fuses {
    @round.puzzle.fuses == fuses
      and self == Motel { ..old self, round: @round, next_hint: :circuits }
      and rounds.friends_puzzle(old @round.puzzle, fuses) == @round.puzzle
      and rounds.keeps_work(old @round, @round)
  }

  claim if fails { rounds.friends_puzzle(old @round.puzzle, fuses) is none }

  if fuses == @round.puzzle.fuses { return }
  @round.resize(fuses)
  @next_hint = :circuits
}

// At the program's own motels, with the box that they began with, a row of up to this many letters
// always gets a definite answer.
const longest_sure_row = 30

pub fn Motel.patience_for(self, row: [Char]) -> Patience {
  claim if not @is_from_friend and @round.puzzle.fuses == @first_fuses and row.size <= 30 {
    result.is_enough_for(row)
  }

  is_own_puzzle = not @is_from_friend and @round.puzzle.fuses == @first_fuses
  if is_own_puzzle and row.size <= longest_sure_row { :endless } else { electrician.usual_patience }
}

// From the fourth on, most of these have a shorter row that the fuse box is too small to wire.
const road: List<(Text, FuseCount, Text)> = [
  ("The Identity Crisis", 3, "hotel, motel"),
  ("The Seaside Grill", 4, "coast, toast, roast"),
  ("Nancy's Place", 4, "no vacancy, vacancy, nancy"),
  ("The Truckers' Halt", 4, "rest, eat, stay"),
  ("The Plumber's Arms", 3, "hot tub, bathtub, hot bath"),
  ("The Elopers' Lodge", 5, "clean, cheap, chapel"),
  ("Lake Lucky", 5, "cabins, canoes, casino"),
  ("The Restless Arms", 5, "ghosts, guests, hosts, toast"),
  ("The Salesman's Rest", 5, "coffee, office, free ice, off"),
  ("The Bare Minimum", 6, "low rates, no rats, water, lost"),
  ("The Wuthering Inn", 6, "rooms, brooms, grooms, moors, gloom"),
  ("Nancy's Other Place", 6, "no vacancy, canyon, ocean, nancy, any van"),
]

pub fn motels() -> List<Motel> {
  road.map(((name, fuses, texts)) => {
    puzzle = Puzzle.parse(texts.split(',').list(), fuses) catch e { panic("{name}: {e}") }
    Motel.new(name, puzzle)
  })
}
