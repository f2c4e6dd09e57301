// The program's own puzzles: a road of motels, from easy to hard.
import ./electrician { Patience }
import ./hints { Hint }
import ./puzzle { Puzzle }
import ./round { Round }
import ./sign { FuseCount }

pub data Motel {
  name: Text,
  round: Round,
  next_hint: Hint = :circuits,
  is_from_friend: Bool = false,
}

pub fn Motel.new(name: Str, take puzzle: Puzzle) -> Motel {
  Motel { name, round: Round.new(puzzle) }
}

pub fn Motel.of_friend(take puzzle: Puzzle) -> Motel {
  Motel { ..Motel.new("A Friend's Place", puzzle), is_from_friend: true }
}

// At the program's own motels, a row of up to this many letters always gets a definite answer.
const longest_sure_row = 30

pub fn Motel.patience_for(self, row: [Char]) -> Patience {
  claim if not @is_from_friend and row.size <= 30 { result.is_enough_for(row) }

  if @is_from_friend or row.size > longest_sure_row { electrician.usual_patience } else { :endless }
}

// From the fourth on, most of these have a shorter row that the fuse box is too small to wire.
const road: List<(Text, FuseCount, Text)> = [
  ("The Identity Crisis", 3, "hotel, motel"),
  ("The Seaside Grill", 4, "coast, toast, roast"),
  ("Nancy's Place", 4, "no vacancy, vacancy, nancy"),
  ("The Truckers' Halt", 4, "rest, eat, stay"),
  ("The Plumber's Arms", 3, "hot tub, bathtub, hot bath"),
  ("The Elopers' Lodge", 5, "clean, cheap, chapel"),
  ("Lake Lucky", 5, "cabins, canoes, casino"),
  ("The Restless Arms", 5, "ghosts, guests, hosts, toast"),
  ("The Salesman's Rest", 5, "coffee, office, free ice, off"),
  ("The Bare Minimum", 6, "low rates, no rats, water, lost"),
  ("The Wuthering Inn", 6, "rooms, brooms, grooms, moors, gloom"),
  ("Nancy's Other Place", 6, "no vacancy, canyon, ocean, nancy, any van"),
]

pub fn motels() -> List<Motel> {
  road.map(((name, fuses, texts)) => {
    puzzle = Puzzle.parse(texts.split(',').list(), fuses) catch e { panic("{name}: {e}") }
    Motel.new(name, puzzle)
  })
}
