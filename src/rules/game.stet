// What the game promises. Game.respond claims each rule about a turn, in the order that's used
// here.
part of game

// Game claims this of all its methods.
spec fn keeps_scores(before: [Motel], after: [Motel]) -> Bool {
  before.size <= after.size
    and every at, motel in before { rounds.keeps_best(motel.round, after[at].round) }
}

// A line, and the game that it's typed at.
spec data Turn { before: Game, line: List<u8> }

// The round at the motel where the line was typed, before it and after it.
spec fn Turn.was(self) -> Round { @before.round() }
spec fn Turn.now(self, after: Game) -> Round { after.motels[@before.current].round }

spec fn Turn.messages(self) -> [Message] { @was().puzzle.messages }

spec fn Turn.command(self) -> Command? {
  text = @line.utf8() else return none
  if Command.read(text, @messages()) returns command { command } else { none }
}

// The wiring that the player typed, whole or as a change to the draft.
spec fn Turn.wiring(self) -> Draft? {
  match @command() {
    some(:wire(wiring)) => wiring
    some(:set(patch)) => if @was().patched(patch) returns wiring { wiring } else { none }
    else => none
  }
}

// Slips.

spec fn an_unreadable_line_changes_nothing(turn: Turn, after: Game) -> Bool {
  if turn.command() is none { identical(after, turn.before) } else { true }
}

spec fn only_quitting_ends_the_game(turn: Turn, after: Game) -> Bool {
  after.is_over == (turn.before.is_over or turn.command() is some(:quit))
}

// A line whose own letters hold every message never ends the game, and isn't misread as a mistake,
// though a `friend` line that holds them without that word may be one.
spec fn a_fitting_line_is_no_slip(turn: Turn, after: Game) -> Bool {
  text = turn.line.utf8() else return true
  if Message.parse(text) returns typed and letters.holds_all(typed.letters, turn.messages()) {
    after.is_over == turn.before.is_over and match turn.command() {
      some(:write(row)) => letters.holds_all(row, turn.messages())
      some(_) => true
      none => commands.is_surely_friend(text, turn.messages())
    }
  } else {
    true
  }
}

spec fn other_motels_are_left_alone(turn: Turn, after: Game) -> Bool {
  every at, motel in turn.before.motels {
    at == turn.before.current or after.motels.get(at) == motel
  }
}

// Rows, wirings and scores.

spec fn a_fitting_row_is_taken(turn: Turn, after: Game) -> Bool {
  some(:write(row)) = turn.command() else return true
  not letters.holds_all(row, turn.messages()) or after.round().row == row
}

// That's so whether or not it works.
spec fn a_fitting_wiring_becomes_the_draft(turn: Turn, after: Game) -> Bool {
  wiring = turn.wiring() else return true
  not turn.was().can_take(wiring) or after.round().shown_draft() == wiring
}

// The reply gives the row's length against par.
spec fn a_working_wiring_is_scored(turn: Turn, after: Game, reply: [Text]) -> Bool {
  was = turn.was()
  if turn.wiring() is some(wiring) and was.is_solved_by(wiring) {
    after.round().best() is some(best)
      and best.size <= was.row.size
      and reply.has("It works! {view.score(was.row.size, was.puzzle.par_sign.size)}.")
  } else {
    true
  }
}

// That's one with no blank, which fits the row and the fuse box.
spec fn a_failing_wiring_is_told_so(turn: Turn, reply: [Text]) -> Bool {
  wiring = turn.wiring() else return true
  if turn.was().can_take(wiring) and not wiring.has(none) and not turn.was().is_solved_by(wiring) {
    reply.has(replies.not_yet)
  } else {
    true
  }
}

// Not even a nudge or a look at the answer earns a score.
spec fn nothing_else_is_scored(turn: Turn, after: Game) -> Bool {
  every fuses in 1..=max_fuses {
    turn.now(after).best_with(fuses) == turn.was().best_with(fuses)
      or (turn.wiring() is some(wiring)
        and turn.was().is_solved_by(wiring)
        and turn.now(after).best_with(fuses) == drafts.to_sign(turn.was().row, wiring))
  }
}

// That's in any size of box. Only a wiring or a different row replaces the whole draft.
spec fn other_letters_keep_their_fuses(turn: Turn, after: Game) -> Bool {
  match turn.command() {
    some(:wire(_)) => true
    some(:write(_)) if turn.now(after).row != turn.was().row => true
    some(:set(patch)) => rounds.changes_only(turn.was(), turn.now(after), patch.first, patch.last)
    some(:nudge) => rounds.changes_one_at_most(turn.was(), turn.now(after))
    else => rounds.keeps_stored_draft(turn.was(), turn.now(after))
  }
}

// Check and nudge.

spec fn a_check_changes_nothing(turn: Turn, after: Game) -> Bool {
  turn.command() is not some(:check) or identical(after, turn.before)
}

// That's up to 30 letters, at the program's own motels, with the box that they began with.
spec fn a_short_row_is_checked_truly(turn: Turn, reply: [Text]) -> Bool {
  was = turn.was()
  if turn.command() is some(:check)
      and not turn.before.motel().is_from_friend
      and was.puzzle.fuses == turn.before.motel().first_fuses
      and 1 <= was.row.size <= 30 {
    reply == [
      replies.outlook(
        advice.true_outlook(was.row, was.shown_draft(), was.puzzle),
        was.puzzle.fuses,
      ),
    ]
  } else {
    true
  }
}

spec fn a_nudge_does_no_harm(turn: Turn, after: Game) -> Bool {
  turn.command() is not some(:nudge) or rounds.is_harmless(turn.was(), after.round())
}

// Changing the box.

spec fn only_fuses_changes_a_puzzle(turn: Turn, after: Game) -> Bool {
  turn.command() is some(:resize(_)) or turn.now(after).puzzle == turn.was().puzzle
}

spec fn fuses_gives_a_friends_puzzle_or_changes_nothing(turn: Turn, after: Game) -> Bool {
  some(:resize(fuses)) = turn.command() else return true
  was = turn.was()
  if fuses != was.puzzle.fuses and rounds.friends_puzzle(was.puzzle, fuses) is some(resized) {
    after.current == turn.before.current
      and turn.now(after).puzzle == resized
      and resized.fuses == fuses
      and after.motel().next_hint is :circuits
      and rounds.keeps_work(was, turn.now(after))
  } else {
    identical(after, turn.before)
  }
}
