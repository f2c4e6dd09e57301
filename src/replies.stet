// The words of the game's replies. Nothing here changes the game.
import unicode
import ./advice { Nudge, Outlook }
import ./drafts
import ./electrician { Patience }
import ./highway { Motel }
import ./letters
import ./puzzle { Puzzle }
import ./rounds { Round }
import ./sign { FuseCount, max_fuses }
import ./view { Style }

const rules = """
  THE FAILING MOTEL SIGN

  Half the sign is dead, and the owner has had an idea: why buy several signs,
  when one can say something new each night? Neon is sold by the letter.

  1. Write one row of letters that holds every message, in order.
  2. Wire each letter to a fuse. Letters on one fuse go dark together.

  I'll look for fuses to pull each night, so that the lit letters spell that
  night's message with none left over. Spaces are free. For BEDS and BAR, you
  could type BEDSAR and then 122233: pull 3 for BEDS, or 2 for BAR.
  """

const command_list = """
  LETTERS    write a row. If it looks like a command, type: sign LETTERS
  DIGITS     wire the row, with a fuse number for each letter, or _ for a blank
  set 4-7 2  put letters 4 to 7 on fuse 2. For one letter, type: set 4 2
             To blank it, type: set 4 _
  check      ask whether your row can be wired, and your draft finished
  nudge      have me take one step with your draft. It costs nothing
  fuses N    give this motel a box of N fuses, with a new par and new hints
  look       show the puzzle again, and your draft wiring
  hint       get a hint. There are three, and each says more
  answer     see the sign that set par
  next       drive on to the next motel
  map        list the motels and your scores
  go N       drive to motel number N
  random     make up a new motel
  friend     set a puzzle, with commas between its messages, as in:
             friend hot tub, bathtub    or    friend rest, eat, stay, 5 fuses
  help       show this
  quit       leave
  """

fn lines_of(text: Str) -> List<Text> { text.lines().map(line => "{line}") }

pub fn welcome() -> List<Text> { lines_of(rules) + ["Type help for the commands.", ""] }

pub fn help() -> List<Text> { lines_of("{rules}\n\n{command_list}") }

pub const goodbye = "We'll leave some of the lights on for you."
pub const not_utf8 = "I can't read that line, as it isn't UTF-8."

pub fn no_such_motel(last: Size) -> Text { "The motels go from 1 to {last}." }

pub fn map(motels: [Motel], current: Size) -> List<Text> {
  var rows = List<List<Text>>()
  for at, motel in motels {
    par = motel.round.puzzle.par()
    score = motel.round.best().map(best => view.score(best.size, par)) else ""
    rows.push([if at == current { "→" } else { "" }, "{at + 1}", motel.name, "par {par}", score])
  }

  lines_of(unicode.format_table(rows, [:left, :right, :left, :left, :left]))
}

pub fn look(motel: Motel, number: Int, style: Style) -> List<Text> {
  round = motel.round
  puzzle = round.puzzle
  var lines: List<Text> = ["Motel {number}: {motel.name}"]
  for night, message in puzzle.messages { lines.push("  Night {night + 1}   {message.text}") }
  lines.push("Par {puzzle.par()}, with {puzzle.fuses.with_noun("fuse", "fuses")}.")
  if round.best() is some(best) {
    lines.push("Your best: {view.score(best.size, puzzle.par())}.")
    proof sign.solution_holds_all(best, puzzle.messages, puzzle.fuses)
    lines.append(view.wired_sign(best, puzzle.messages, style))
  }

  if round.has_work_set_aside() {
    lines.push("Your wiring on missing fuses is set aside. A bigger box brings it back.")
  }

  if round.row.is_empty() {
    lines.push("Type one row of letters that holds every message in order.")
  } else {
    lines.append(view.draft_wiring(round.row, round.shown_draft(), style))
    lines.push("Type a wiring for {letters.row_text(round.row)}, or a new row.")
  }

  lines
}

pub fn answer(puzzle: Puzzle, style: Style) -> List<Text> {
  proof sign.solution_holds_all(puzzle.par_sign, puzzle.messages, puzzle.fuses)
  view.wired_sign(puzzle.par_sign, puzzle.messages, style)
    + ["That's my sign, and why par is {puzzle.par()}. A shorter one would count too."]
}

pub fn unfit_row(row: List<Char>, puzzle: Puzzle, style: Style) -> List<Text> {
  view.unwired_row(row, puzzle.messages, style)
    + ["That row doesn't hold every message in order. Try another, or type help."]
}

pub fn new_row(row: List<Char>, puzzle: Puzzle, patience: Patience, style: Style) -> List<Text> {
  view.unwired_row(row, puzzle.messages, style) + what_next(row, puzzle, patience)
}

const other_copies = "It can be wired, if you light other copies of the letters."
const open_question = "Can you light other copies of the letters? If not, you'll need another row."

fn no_other_way(fuses: FuseCount) -> Text {
  way_out = if fuses < max_fuses { "another row or a bigger box" } else { "another row" }
  "No other way of lighting it fits, so you'll need {way_out}."
}

fn wiring_prompt(length: Size, fuses: FuseCount) -> Text {
  "Now wire it: type {length.with_noun("digit", "digits")} from 1 to {fuses}, one for each letter."
}

// Asks for a wiring of a row that holds every message, unless it's known to have none.
fn what_next(row: List<Char>, puzzle: Puzzle, patience: Patience) -> List<Text> {
  claim if view.fuses_as_drawn(row, puzzle.messages) > puzzle.fuses {
    result[1..]
        == (if drafts.can_be_wired(row, puzzle) {
          [other_copies, wiring_prompt(row.size, puzzle.fuses)]
        } else {
          [no_other_way(puzzle.fuses)]
        })
      or (result[1..] == [open_question, wiring_prompt(row.size, puzzle.fuses)]
        and not patience.is_enough_for(row))
  }

  fuses = puzzle.fuses
  needed = view.fuses_as_drawn(row, puzzle.messages)
  var lines = List<Text>()
  if needed <= fuses {
    lines.push("Every message fits. Letters that are lit on the same nights can share a fuse.")
  } else {
    lines.push(
      "Every message fits, but lit this way it takes {needed} fuses, and you have {fuses}."
    )
    match advice.other_lighting(row, puzzle, patience) {
      :exists => lines.push(other_copies)
      :unknown => lines.push(open_question)
      :impossible => return lines + [no_other_way(fuses)]
    }
  }

  lines + [wiring_prompt(row.size, fuses)]
}

pub const not_yet = "Not yet. Letters can only share a fuse if they're lit on the same nights."

// Shows the draft that the player has just changed, and how it was judged if it has no blank.
pub fn verdict(round: Round, works: Bool, style: Style) -> List<Text> {
  proved require round.row.size > 0
  claim if works and not round.shown_draft().has(none) {
    result.has("It works! {view.score(round.row.size, round.puzzle.par_sign.size)}.")
  }

  claim if not works and not round.shown_draft().has(none) { result.has(not_yet) }

  draft = round.shown_draft()
  tubes = drafts.to_sign(round.row, draft) else return view.draft_wiring(round.row, draft, style)
  var lines = view.wired_sign(tubes, round.puzzle.messages, style)
  length = round.row.size
  par = round.puzzle.par()
  if works {
    lines.push("It works! {view.score(length, par)}.")
    lines.push(owners_verdict(length - par))
    lines.push("Try another row, or type next to drive on.")
  } else {
    lines.push(not_yet)
    lines.push("Wire it another way, or write a new row: a spare letter can save a fuse.")
  }

  lines
}

pub table owners_verdict(letters_over_par: Int) -> Str {
  ..0   => "The owner weeps with joy, and fires the electrician."
  0     => "The owner almost smiles. Have a free bucket of ice."
  1..=2 => "The owner squints at the bill. \"Couldn't it be a little shorter?\""
  else  => "The owner sees the bill, and has to lie down in Room 4."
}

pub fn outlook(found: Outlook, fuses: Int) -> Text {
  match found {
    :bad_row => "This row can't be wired with {fuses.with_noun("fuse", "fuses")}."
    :bad_draft => "This row can be wired, but not from your draft."
    :good_row => "This row can be wired."
    :works => "Your draft works."
    :good_draft => "Your draft can be finished."
  }
}

// Tells of a step that has been taken, and shows the draft that it left.
pub fn nudge(step: Nudge, round: Round, style: Style) -> List<Text> {
  proved require if step is :take_off(at, _) | :put_on(at, _) { at < round.row.size }

  told = match step {
    :no_step(found) => return [outlook(found, round.puzzle.fuses)]
    :last_letter => return ["One letter to go, and that one's yours."]
    :take_off(at, fuse) => "Take letter {at + 1}, {round.row[at]}, off fuse {fuse}."
    :put_on(at, fuse) => "Put letter {at + 1}, {round.row[at]}, on fuse {fuse}."
  }

  [told] + view.draft_wiring(round.row, round.shown_draft(), style)
}
