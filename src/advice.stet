// What the player is told about their own row and draft.
import ./drafts { Draft }
import ./electrician { Patience }
import ./puzzle { Puzzle }
import ./sign

pub type Outlook = bad_row | bad_draft | good_row | works | good_draft

pub fn Outlook.text(self, fuses: Int) -> Text {
  match self {
    :bad_row => "This row can't be wired with {fuses.with_noun("fuse", "fuses")}."
    :bad_draft => "This row can be wired, but not from your draft."
    :good_row => "This row can be wired."
    :works => "Your draft works."
    :good_draft => "Your draft can be finished."
  }
}

pub spec fn true_outlook(row: List<Char>, draft: Draft, puzzle: Puzzle) -> Outlook {
  if not drafts.can_be_wired(row, puzzle) { return :bad_row }
  if not drafts.can_be_finished(row, draft, puzzle) { return :bad_draft }
  if draft.all(entry => entry is none) { return :good_row }
  if draft.has(none) { :good_draft } else { :works }
}

pub fn outlook(row: List<Char>, draft: Draft, puzzle: Puzzle, edit patience: Patience) -> Outlook {
  proved require drafts.fits(draft, row, puzzle.fuses) and row.size > 0
  claim if succeeds { result == true_outlook(row, draft, puzzle) }
  claim if (old patience).is_enough_for(row) { succeeds and patience is :endless }

  // A whole sign is only judged, which takes no search, however long it is.
  whole = drafts.to_sign(row, draft)
  if whole is some(tubes) and sign.solves(tubes, puzzle.messages, puzzle.fuses) { return :works }
  if not electrician.can_wire(row, puzzle, edit patience) { return :bad_row }
  if draft.all(entry => entry is none) { return :good_row }
  if whole is none and electrician.can_finish(row, draft, puzzle, edit patience) {
    :good_draft
  } else {
    :bad_draft
  }
}

const other_copies = "It can be wired, if you light other copies of the letters."
const no_other_way = "No other way of lighting it fits, so you'll need another row."
const open_question = "Can you light other copies of the letters? If not, you'll need another row."

// What to say of a row that takes too many fuses as it's first drawn.
pub fn other_lighting(row: List<Char>, puzzle: Puzzle, patience: Patience) -> Text {
  claim result == (if drafts.can_be_wired(row, puzzle) { other_copies } else { no_other_way })
    or (result == open_question and not patience.is_enough_for(row))

  var left = patience
  can_wire = electrician.can_wire(row, puzzle, edit left) catch _ { return open_question }
  if can_wire { other_copies } else { no_other_way }
}
