// The conversation with the player. It takes a line and returns lines, and uses no ports.
import random { Rng }
import unicode
import ./advice
import ./command { Command }
import ./dealer
import ./drafts { Draft }
import ./electrician { Patience }
import ./highway { Motel }
import ./puzzle { Puzzle }
import ./round { Round, changes_one_at_most, is_harmless }
import ./sign { Fuse, max_fuses }
import ./view { Style }
import ./letters { Message }

pub type Game {
  pub readonly motels: List<Motel>,
  current: Size = 0,
  rng: Rng,
  style: Style,
  pub readonly is_over: Bool = false,
} where current < motels.size
  // Nothing takes a motel off the road, changes its messages or loses its best sign.
  claim every method { keeps_scores(old @motels, @motels) }

spec fn keeps_scores(before: [Motel], after: [Motel]) -> Bool {
  before.size <= after.size
    and every at, motel in before { round.keeps_best(motel.round, after[at].round) }
}

spec fn command_in(line: [u8], messages: [Message]) -> Command? {
  text = line.utf8() else return none
  if Command.read(text, messages) returns command { command } else { none }
}

// The wiring that the player typed, whole or as a change to the draft.
spec fn wiring_in(command: Command?, round: Round) -> Draft? {
  match command {
    some(:wire(wiring)) => wiring
    some(:set(patch)) => if round.patched(patch) returns wiring { wiring } else { none }
    else => none
  }
}

// Only a wiring or a different row replaces the whole draft.
spec fn keeps_other_fuses(command: Command?, before: Round, after: Round) -> Bool {
  match command {
    some(:wire(_)) => true
    some(:write(_)) if after.row != before.row => true
    some(:set(patch)) => round.changes_only(before, after, patch.first, patch.last)
    some(:nudge) => changes_one_at_most(before, after)
    else => round.keeps_wiring(before, after)
  }
}

// The line's own letters hold every message, whatever else it looks like.
spec fn is_fitting_row(line: [u8], messages: [Message]) -> Bool {
  line.utf8() is some(text)
    and Message.parse(text) returns typed
    and letters.holds_all(typed.letters, messages)
}

spec fn is_friend_line(line: [u8], messages: [Message]) -> Bool {
  line.utf8() is some(text) and command.is_surely_friend(text, messages)
}

spec fn Game.round_here(self) -> Round { @motels[@current].round }

pub fn Game.new(take motels: List<Motel>, seed: Int, style: Style = :plain) -> Game {
  require motels.size > 0

  Game { motels, rng: random.new(seed), style }
}

// Adds a motel at the end of the road, and goes there.
pub fn Game.check_in(edit self, take motel: Motel) {
  @motels.push(motel)
  @current = @motels.size - 1
}

const rules = """
  THE FAILING MOTEL SIGN

  Half the sign is dead, and the owner has had an idea: why buy several signs,
  when one can say something new each night? Neon is sold by the letter.

  1. Write one row of letters that holds every message, in order.
  2. Wire each letter to a fuse. Letters on one fuse go dark together.

  I'll look for fuses to pull each night, so that the lit letters spell that
  night's message with none left over. Spaces are free. For BEDS and BAR, you
  could type BEDSAR and then 122233: pull 3 for BEDS, or 2 for BAR.
  """

const commands = """
  LETTERS    write a row. If it looks like a command, type: sign LETTERS
  DIGITS     wire the row, with a fuse number for each letter, or _ for a blank
  set 4-7 2  put letters 4 to 7 on fuse 2. For one letter, type: set 4 2
             To blank it, type: set 4 _
  check      ask whether your row can be wired, and your draft finished
  nudge      have me take one step with your draft. It costs nothing
  fuses N    give this motel a box of N fuses, with a new par and new hints
  look       show the puzzle again, and your draft wiring
  hint       get a hint. There are three, and each says more
  answer     see the sign that set par
  next       drive on to the next motel
  map        list the motels and your scores
  go N       drive to motel number N
  random     make up a new motel
  friend     set a puzzle, with commas between its messages, as in:
             friend hot tub, bathtub    or    friend rest, eat, stay, 5 fuses
  help       show this
  quit       leave
  """

const not_yet = "Not yet. Letters can only share a fuse if they're lit on the same nights."

fn lines_of(text: Str) -> List<Text> { text.lines().map(line => "{line}") }

pub fn Game.welcome(self) -> List<Text> {
  lines_of(rules) + ["Type help for the commands.", ""] + @look()
}

// A line that makes no sense is answered with the reason, and changes nothing.
pub fn Game.respond(edit self, line: [u8]) -> List<Text> {
  spec was = (old self).round_here()
  spec command = command_in(line, was.puzzle.messages)
  spec typed = wiring_in(command, was)
  claim if command is none { identical(self, old self) }

  // Only quitting ends the game.
  claim @is_over == (old @is_over or command is some(:quit))

  // A row that holds every message is taken.
  claim if command is some(:write(row)) and letters.holds_all(row, was.puzzle.messages) {
    @round_here().row == row
  }

  // A line that holds every message never ends the game, and isn't misread as a mistake, though a
  // `friend` line that holds them without that word may be one.
  claim if is_fitting_row(line, was.puzzle.messages) {
    @is_over == old @is_over
      and (command is not none or is_friend_line(line, was.puzzle.messages))
      and if command is some(:write(row)) {
        letters.holds_all(row, was.puzzle.messages)
      } else {
        true
      }
  }

  // A wiring that works is scored, and the reply gives the row's length against par.
  claim if typed is some(wiring) and was.is_solved_by(wiring) {
    @round_here().best() is some(best)
      and best.size <= was.row.size
      and result.has("It works! {view.score(was.row.size, was.puzzle.par_sign.size)}.")
  }

  // A wiring with no blank that fits the row and the fuse box, but doesn't work, is told so.
  claim if typed is some(wiring)
      and was.can_take(wiring)
      and not wiring.has(none)
      and not was.is_solved_by(wiring) {
    result.has(not_yet)
  }

  // A wiring that fits becomes the draft, whether or not it works.
  claim if typed is some(wiring) and was.can_take(wiring) { @round_here().draft() == wiring }

  // No line changes a letter's fuse, in any size of box, unless it's about that letter.
  claim keeps_other_fuses(command, was, @motels[old @current].round)

  // A check changes nothing, and a nudge does no harm.
  claim if command is some(:check) { identical(self, old self) }
  claim if command is some(:nudge) { is_harmless(was, @round_here()) }

  // At the program's own motels, with the box that they began with, a check of up to 30 letters is
  // answered with the truth.
  claim if command is some(:check)
      and not (old @motels)[old @current].is_from_friend
      and was.puzzle.fuses == (old @motels)[old @current].first_fuses
      and 1 <= was.row.size <= 30 {
    result == [advice.true_outlook(was.row, was.draft(), was.puzzle).text(was.puzzle.fuses)]
  }

  // Nothing else earns a score here, not even a nudge or a look at the answer.
  claim every fuses in 1..=max_fuses {
    @motels[old @current].round.best_with(fuses) == was.best_with(fuses)
      or (typed is some(wiring)
        and was.is_solved_by(wiring)
        and @motels[old @current].round.best_with(fuses) == drafts.to_sign(was.row, wiring))
  }

  // Only `fuses` changes a puzzle. It gives what a friend would get, or else changes nothing.
  claim command is some(:resize(_)) or @motels[old @current].round.puzzle == was.puzzle
  claim if command is some(:resize(fuses)) {
    if fuses != was.puzzle.fuses and round.friends_puzzle(was.puzzle, fuses) is some(resized) {
      @current == old @current
        and @round_here().puzzle == resized
        and resized.fuses == fuses
        and @motels[@current].next_hint is :circuits
        and round.keeps_work(was, @round_here())
    } else {
      identical(self, old self)
    }
  }

  // Each motel keeps its own row, score and hints.
  claim every at, motel in old @motels { at == old @current or @motels.get(at) == motel }

  text = line.utf8() else return ["I can't read that line, as it isn't UTF-8."]
  @obey(Command.read(text, @motels[@current].round.puzzle.messages)) catch e { ["{e}"] }
}

fn Game.obey(edit self, command: Command) -> List<Text> {
  claim if fails { identical(self, old self) }
  claim @is_over == (old @is_over or command is :quit)
  claim if command is :write(row)
      and letters.holds_all(row, (old self).round_here().puzzle.messages) {
    @round_here().row == row
  }

  match command {
    :write(row) => {
      patience = @motels[@current].patience_for(row)
      write(edit @motels[@current].round, row, patience, @style)
    }
    :wire(wiring) => {
      works = @motels[@current].round.wire(wiring)
      verdict(@motels[@current].round, works, @style)
    }
    :set(patch) => {
      works = @motels[@current].round.set(patch)
      verdict(@motels[@current].round, works, @style)
    }
    :check => {
      motel = @motels[@current]
      [motel.round.check(motel.patience_for(motel.round.row)).text(motel.round.puzzle.fuses)]
    }
    :nudge => {
      patience = @motels[@current].patience_for(@motels[@current].round.row)
      nudge(edit @motels[@current].round, patience, @style)
    }
    :resize(fuses) => {
      @motels[@current].resize(fuses)
      @look()
    }
    :look => @look()
    :hint => {
      edit motel = @motels[@current]
      hint = motel.next_hint
      motel.next_hint = hint.following()
      hint.lines(motel.round.puzzle)
    }
    :answer => {
      puzzle = @motels[@current].round.puzzle
      proof sign.solution_holds_all(puzzle.par_sign, puzzle.messages, puzzle.fuses)
      view.wired_sign(puzzle.par_sign, puzzle.messages, @style)
        + ["That's my sign, and why par is {puzzle.par()}. A shorter one would count too."]
    }
    :next if @current + 1 == @motels.size => @deal()
    :next => @go(@current + 2)
    :go(number) => @go(number)
    :map => @map()
    :deal => @deal()
    :friend(messages, fuses) => {
      @check_in(Motel.of_friend(Puzzle.new(messages, fuses)))
      @look()
    }
    :help => lines_of("{rules}\n\n{commands}")
    :quit => {
      @is_over = true
      ["We'll leave some of the lights on for you."]
    }
  }
}

fn Game.go(edit self, number: Int) -> List<Text> {
  if number < 1 or number > @motels.size { return ["The motels go from 1 to {@motels.size}."] }
  @current = number - 1
  @look()
}

fn Game.deal(edit self) -> List<Text> {
  @check_in(dealer.deal(edit @rng))
  @look()
}

fn Game.map(self) -> List<Text> {
  var rows = List<List<Text>>()
  for at, motel in @motels {
    par = motel.round.puzzle.par()
    score = motel.round.best().map(best => view.score(best.size, par)) else ""
    rows.push([if at == @current { "→" } else { "" }, "{at + 1}", motel.name, "par {par}", score])
  }

  lines_of(unicode.format_table(rows, [:left, :right, :left, :left, :left]))
}

fn Game.look(self) -> List<Text> {
  round = @motels[@current].round
  puzzle = round.puzzle
  var lines: List<Text> = ["Motel {@current + 1}: {@motels[@current].name}"]
  for night, message in puzzle.messages { lines.push("  Night {night + 1}   {message.text}") }
  lines.push("Par {puzzle.par()}, with {puzzle.fuses.with_noun("fuse", "fuses")}.")
  if round.best() is some(best) {
    lines.push("Your best: {view.score(best.size, puzzle.par())}.")
    proof sign.solution_holds_all(best, puzzle.messages, puzzle.fuses)
    lines.append(view.wired_sign(best, puzzle.messages, @style))
  }

  if round.has_work_set_aside() {
    lines.push("Your wiring on missing fuses is set aside. A bigger box brings it back.")
  }

  if round.row.is_empty() {
    lines.push("Type one row of letters that holds every message in order.")
  } else {
    lines.append(view.draft_wiring(round.row, round.draft(), @style))
    lines.push("Type a wiring for {letters.row_text(round.row)}, or a new row.")
  }

  lines
}

fn write(edit round: Round, row: List<Char>, patience: Patience, style: Style) -> List<Text> {
  var lines = view.unwired_row(row, round.puzzle.messages, style)
  if not round.write(row) {
    return lines + ["That row doesn't hold every message in order. Try another, or type help."]
  }

  fuses = round.puzzle.fuses
  needed = view.fuses_as_drawn(row, round.puzzle.messages)
  if needed > fuses {
    lines.push(
      "Every message fits, but lit this way it takes {needed} fuses, and you have {fuses}."
    )
    lines.append(advice.other_lighting(row, round.puzzle, patience))
  } else {
    lines.push("Every message fits. Letters that are lit on the same nights can share a fuse.")
    lines.push(advice.wiring_prompt(row.size, fuses))
  }

  lines
}

// Shows the draft that the player has just changed, and how it was judged if it has no blank.
fn verdict(round: Round, works: Bool, style: Style) -> List<Text> {
  proved require round.row.size > 0
  claim if works and not round.draft().has(none) {
    result.has("It works! {view.score(round.row.size, round.puzzle.par_sign.size)}.")
  }

  claim if not works and not round.draft().has(none) { result.has(not_yet) }

  wiring = round.draft()
  tubes = drafts.to_sign(round.row, wiring) else return view.draft_wiring(round.row, wiring, style)
  var lines = view.wired_sign(tubes, round.puzzle.messages, style)
  length = round.row.size
  par = round.puzzle.par()
  if works {
    lines.push("It works! {view.score(length, par)}.")
    lines.push(owners_verdict(length - par))
    lines.push("Try another row, or type next to drive on.")
  } else {
    lines.push(not_yet)
    lines.push("Wire it another way, or write a new row: a spare letter can save a fuse.")
  }

  lines
}

fn nudge(edit round: Round, patience: Patience, style: Style) -> List<Text> {
  claim if fails { identical(round, old round) }
  claim is_harmless(old round, round) and changes_one_at_most(old round, round)

  step = match round.nudge(patience) {
    :no_step(outlook) => return [outlook.text(round.puzzle.fuses)]
    :last_letter => return ["One letter to go, and that one's yours."]
    :take_off(at, fuse) => "Take letter {at + 1}, {round.row[at]}, off fuse {fuse}."
    :put_on(at, fuse) => "Put letter {at + 1}, {round.row[at]}, on fuse {fuse}."
  }

  [step] + view.draft_wiring(round.row, round.draft(), style)
}

pub table owners_verdict(letters_over_par: Int) -> Str {
  ..0   => "The owner weeps with joy, and fires the electrician."
  0     => "The owner almost smiles. Have a free bucket of ice."
  1..=2 => "The owner squints at the bill. \"Couldn't it be a little shorter?\""
  else  => "The owner sees the bill, and has to lie down in Room 4."
}
