// Works out what to tell the player about their own row and draft. replies.stet has the words.
import ./drafts { Draft }
import ./electrician { Patience }
import ./puzzle { Puzzle }
import ./sign { Fuse }

pub type Outlook = bad_row | bad_draft | good_row | works | good_draft

pub spec fn true_outlook(row: List<Char>, draft: Draft, puzzle: Puzzle) -> Outlook {
  if not drafts.can_be_wired(row, puzzle) { return :bad_row }
  if not drafts.can_be_finished(row, draft, puzzle) { return :bad_draft }
  if drafts.is_blank(draft) { return :good_row }
  if draft.has(none) { :good_draft } else { :works }
}

pub fn outlook(row: List<Char>, draft: Draft, puzzle: Puzzle, edit patience: Patience) -> Outlook {
  proved require drafts.fits(draft, row, puzzle.fuses) and row.size > 0
  claim if succeeds { result == true_outlook(row, draft, puzzle) }
  claim if (old patience).is_enough_for(row) { succeeds and patience is :endless }

  // A whole sign is only judged, which takes no search, however long it is.
  whole = drafts.to_sign(row, draft)
  if whole is some(tubes) and sign.solves(tubes, puzzle.messages, puzzle.fuses) { return :works }
  if not electrician.can_wire(row, puzzle, edit patience) { return :bad_row }
  if drafts.is_blank(draft) { return :good_row }
  if whole is none and electrician.can_finish(row, draft, puzzle, edit patience) {
    :good_draft
  } else {
    :bad_draft
  }
}

// Whether a row that takes too many fuses as it's first drawn can be lit in another way that fits.
pub type OtherLighting = exists | impossible | unknown

pub fn other_lighting(row: List<Char>, puzzle: Puzzle, patience: Patience) -> OtherLighting {
  claim match result {
    :exists => drafts.can_be_wired(row, puzzle)
    :impossible => not drafts.can_be_wired(row, puzzle)
    :unknown => not patience.is_enough_for(row)
  }

  var left = patience
  can_wire = electrician.can_wire(row, puzzle, edit left) catch _ { return :unknown }
  if can_wire { :exists } else { :impossible }
}

pub type Nudge = no_step(Outlook) | take_off(at: Size, Fuse) | put_on(at: Size, Fuse) | last_letter

pub spec fn is_right_nudge(step: Nudge, row: List<Char>, draft: Draft, puzzle: Puzzle) -> Bool {
  truth = true_outlook(row, draft, puzzle)
  match step {
    :no_step(told) => told == truth and truth is :bad_row | :works
    :take_off(at, fuse) =>
      truth is :bad_draft and is_first_misfit(at, row, draft, puzzle) and draft[at] == fuse
    :put_on(at, fuse) => truth is :good_row | :good_draft
      and draft.find(none) == at
      and draft[at + 1..].has(none)
      and is_lowest_fuse(fuse, at, row, draft, puzzle)
    :last_letter => truth is :good_row | :good_draft and draft.count_of(none) == 1
  }
}

// The letters before this one can all keep their fuses, but not along with this one's.
pub spec fn is_first_misfit(at: Size, row: [Char], draft: Draft, puzzle: Puzzle) -> Bool {
  at < draft.size and every count in 0..=at + 1 {
    drafts.can_be_finished(row, drafts.start_of(draft, count), puzzle) == (count <= at)
  }
}

pub spec fn is_lowest_fuse(
  fuse: Fuse,
  at: Size,
  row: [Char],
  draft: Draft,
  puzzle: Puzzle,
) -> Bool {
  at < draft.size and fuse <= puzzle.fuses and every other in 1..=fuse {
    drafts.can_be_finished(row, draft.with_item_at(at, other), puzzle) == (other == fuse)
  }
}

// A binary search, which needn't try a start that only differs by blanks from one that it knows.
fn first_misfit(row: List<Char>, draft: Draft, puzzle: Puzzle, edit patience: Patience) -> Size {
  proved require drafts.fits(draft, row, puzzle.fuses)
  proved require drafts.can_be_wired(row, puzzle) and not drafts.can_be_finished(row, draft, puzzle)
  claim if succeeds {
    is_first_misfit(result, row, draft, puzzle) and draft[result] is not none
  }

  claim if (old patience).is_enough_for(row) { succeeds }

  // The search starts from the blank draft and the whole one.
  prove drafts.start_of(draft, 0) == drafts.blank(row.size)
    and drafts.start_of(draft, draft.size) == draft
  var good: Size = 0, bad = draft.size
  while bad - good > 1 {
    // The misfit is always between these two.
    invariant good < bad <= draft.size
      and drafts.can_be_finished(row, drafts.start_of(draft, good), puzzle)
      and not drafts.can_be_finished(row, drafts.start_of(draft, bad), puzzle)

    middle = (good + bad) / 2
    can_stay = drafts.is_blank(draft[good..middle])
      or (not drafts.is_blank(draft[middle..bad])
        and electrician.can_finish(row, drafts.start_of(draft, middle), puzzle, edit patience))
    if can_stay { good = middle } else { bad = middle }
  }

  // Every shorter start can be finished too.
  prove every count in 0..=good {
    drafts.can_be_finished(row, drafts.start_of(draft, count), puzzle)
  } by {
    drafts.blanking_never_spoils(
      row,
      drafts.start_of(draft, good),
      drafts.start_of(draft, count),
      puzzle,
    )
  }

  good
}

fn lowest_fuse(
  at: Size,
  row: List<Char>,
  draft: Draft,
  puzzle: Puzzle,
  edit patience: Patience,
) -> Fuse {
  proved require drafts.fits(draft, row, puzzle.fuses) and at < draft.size
  proved require drafts.can_be_finished(row, draft, puzzle)
  claim if succeeds { is_lowest_fuse(result, at, row, draft, puzzle) }
  claim if (old patience).is_enough_for(row) { succeeds }

  var tried = copy draft
  for fuse in 1..puzzle.fuses {
    tried[at] = fuse
    if electrician.can_finish(row, tried, puzzle, edit patience) { return fuse }
  }

  puzzle.fuses
}

pub fn nudge(row: List<Char>, draft: Draft, puzzle: Puzzle, edit patience: Patience) -> Nudge {
  proved require drafts.fits(draft, row, puzzle.fuses) and row.size > 0
  claim if succeeds { is_right_nudge(result, row, draft, puzzle) }
  claim if (old patience).is_enough_for(row) { succeeds }

  found = outlook(row, draft, puzzle, edit patience)
  match found {
    :bad_row | :works => :no_step(found)
    :bad_draft => {
      at = first_misfit(row, draft, puzzle, edit patience)
      :take_off(at, draft[at] else panic("a blank is never a misfit"))
    }
    :good_row | :good_draft => {
      at = draft.find(none) else panic("an unfinished draft has a blank")
      if not draft[at + 1..].has(none) { return :last_letter }
      :put_on(at, lowest_fuse(at, row, draft, puzzle, edit patience))
    }
  }
}
