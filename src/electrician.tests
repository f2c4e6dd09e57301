import ./helpers { Letter, draft_of, text_of }
import ./player

fn finishes(row: Str, draft: Str, puzzle: Puzzle, take patience: Patience = :endless) -> Bool {
  can_finish(row.char_list(), draft_of(draft), puzzle, edit patience)
}

fn finishes_hotel(row: Str, draft: Str) -> Bool {
  finishes(row, draft, Puzzle.parse(["hotel", "motel"]))
}

test finishes_hotel {
  "HMOTEL", "______"           => true
  "HMOTEL", "3____1"           => true
  "HMOTEL", "1____1"           => false
  "HMOTEL", "__12__"           => false  // Two fuses that are lit alike leave too few for H and M.
  "HMOTELX", "_______"         => false  // A letter that's never lit needs a fuse too.
  "HOTELMOTELX", "__________1" => true
}

test "the search agrees with trying every way to fill the blanks" (seed: Int) {
  set_time_limit(120s)
  (row, draft, puzzle) = helpers.small_case(seed) else return
  expect finishes(row, draft, puzzle)
    == player.can_finish(row, draft, puzzle.messages, puzzle.fuses)
}

// This makes no Puzzle, since finding par for nine such messages is slow.
test "any part of a working sign can be finished, with nine fuses and nine nights" (
  parts: [(Letter, Fuse, Bool); 10],
  pulls: [sign.Pull; 9],
) {
  set_time_limit(120s)
  row = text_of(parts.map(part => part.0))
  tubes = helpers.sign_of(row, parts.map(part => "{part.1}").join(""))
  texts = pulls.map(pull => letters.to_text(sign.lit_letters(tubes, pull)))
  messages = texts.map(text => Message.parse(if text.is_empty() { row } else { text }))
  draft = draft_of(parts.map(part => if part.2 { "_" } else { "{part.1}" }).join(""))
  var search = Search { patience: :endless }
  expect search.try_box(Job.new(row.char_list(), draft, messages, 9), FuseBox.new(9), Progress {})
}

test "the search gives up when its patience runs out, or the row is too long" {
  puzzle = Puzzle.parse(["ab", "b"])
  expect finishes("AB", "__", puzzle, :limited(box_cost)) fails GaveUp {}
  row = "A".repeat(longest_row - 1) + "B"
  expect finishes(row, "_".repeat(longest_row), puzzle, usual_patience)
  expect finishes(row + "B", "_".repeat(longest_row + 1), puzzle) fails GaveUp {}
}
