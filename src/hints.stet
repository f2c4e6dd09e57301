// Gives away the sign that set par, a little at a time.
import ./commands { Command }
import ./letters
import ./puzzle { Puzzle }
import ./sign

pub type Hint = circuits | half_row | whole_row

pub table Hint.following(self) -> Hint {
  :circuits               => :half_row
  :half_row or :whole_row => :whole_row
}

pub fn Hint.lines(self, puzzle: Puzzle) -> List<Text> {
  row = sign.row_of(puzzle.par_sign)
  match self {
    :circuits => ["Here's what each fuse does in my sign:"] + circuits(puzzle)
    :half_row => {
      shown = List.filled_by(row.size, at => if at % 2 == 0 { "{row[at]}" } else { "_" })
      ["My row goes {shown.join(" ")}."]
    }
    :whole_row => {
      text = letters.row_text(row)
      var lines: List<Text> = ["My row is {text}. Wire it, or type answer to see my wiring."]
      if not is_read_as_row(text) {
        lines.push("That's also a command, so type it as: sign {text}")
      }

      lines
    }
  }
}

fn is_read_as_row(text: Str) -> Bool {
  typed = Command.parse(text) catch _ { return false }
  typed is :write(_)
}

fn circuits(puzzle: Puzzle) -> List<Text> {
  claim never panics

  pulls = sign.pulls_for(puzzle.par_sign, puzzle.messages)
  var lines = List<Text>()
  for fuse in 1..=puzzle.fuses {
    count = puzzle.par_sign.count(tube => tube.fuse == fuse)
    if count == 0 { continue }
    var lit_for = List<Text>()
    for night, pull in pulls {
      if not sign.is_pulled(pull, fuse) { lit_for.push(puzzle.messages[night].text) }
    }

    nights = lit_for.join(" / ")
    lines.push("  Fuse {fuse} lights {count.with_noun("letter", "letters")} for {nights}")
  }

  lines
}
