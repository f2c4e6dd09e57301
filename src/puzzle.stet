// A puzzle: the messages, the size of the fuse box, and the sign that sets par.
import ./builder
import ./letters { Message }
import ./night_sets { max_messages }
import ./sign { FuseCount, Sign, max_fuses }
import ./word_signs { WiredWord }

pub type Puzzle {
  pub readonly messages: List<Message>,
  pub readonly fuses: FuseCount,
  pub readonly par_sign: Sign,
} where 2 <= messages.size <= max_messages
  // Par can always be reached.
  claim sign.is_solution(@par_sign, @messages, @fuses)

  // Par counts no letter that's never lit.
  claim sign.needs_every_fuse(@par_sign, @messages, @fuses)

  // The hints and the answer number their fuses from 1, and no two are lit on the same nights.
  claim sign.skips_no_fuse(@par_sign)
  claim sign.has_no_twin_fuses(@par_sign, sign.pulls_for(@par_sign, @messages))

pub type PuzzleError = message_count(Int) | too_few_fuses(enough: FuseCount)

PuzzleError is Shown {
  fn text(self) -> Text {
    match self {
      :message_count(count) => "A puzzle has 2 to {max_messages} messages, not {count}."
      :too_few_fuses(enough) => "I found no sign with so few fuses. {enough} would be enough."
    }
  }
}

// With one fuse for each message, it's rare to share a letter. One more makes it a puzzle.
fn usual_fuses(message_count: Size) -> FuseCount { min(message_count + 1, max_fuses) }

pub fn Puzzle.new(take messages: List<Message>, chosen_fuses: FuseCount? = none) -> Puzzle {
  claim if succeeds { result.messages == old messages }
  claim if succeeds and chosen_fuses is some(chosen) { result.fuses == chosen }

  // If a word sign fits the fuse box, the puzzle is accepted, and par is no longer than that sign.
  claim every wired: List<WiredWord> {
    if 2 <= (old messages).size <= max_messages
        and word_signs.is_word_sign(wired, old messages)
        and word_signs.fits(wired, chosen_fuses else usual_fuses((old messages).size)) {
      succeeds and result.par_sign.size <= word_signs.length(wired)
    }
  }

  count = messages.size
  if count < 2 or count > max_messages { fail PuzzleError.message_count(count) }
  fuses = chosen_fuses else usual_fuses(count)
  par_sign = builder.build(messages, fuses)
    else fail PuzzleError.too_few_fuses(builder.fewest_fuses(messages, fuses))
  Puzzle { messages, fuses, par_sign }
}

pub fn Puzzle.parse(texts: [Str], chosen_fuses: FuseCount? = none) -> Puzzle {
  Puzzle.new(texts.map(text => Message.parse(text)), chosen_fuses)
}

pub fn Puzzle.par(self) -> Int {
  claim result == @par_sign.size

  @par_sign.size
}

// A spare fuse does no harm: the puzzle is still accepted, and par is no longer.
pub proof fn a_bigger_box_is_never_worse(messages: List<Message>, few: FuseCount, more: FuseCount) {
  require few <= more
  claim if Puzzle.new(messages, few) returns _ { not (Puzzle.new(messages, more) fails) }

  claim if Puzzle.new(messages, few) returns tight and Puzzle.new(messages, more) returns roomy {
    roomy.par_sign.size <= tight.par_sign.size
  }
}

// The box that a refusal names is accepted, as is any bigger one, and no smaller one is.
pub proof fn a_refusal_names_the_smallest_box(
  messages: List<Message>,
  refused: FuseCount?,
  other: FuseCount,
) {
  claim if Puzzle.new(messages, refused) fails PuzzleError.too_few_fuses(enough) {
    if Puzzle.new(messages, other) fails { other < enough }
  }

  claim if Puzzle.new(messages, refused) fails PuzzleError.too_few_fuses(enough) {
    if Puzzle.new(messages, other) returns _ { other >= enough }
  }
}
