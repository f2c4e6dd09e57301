// The conversation with the player. It takes a line and returns lines, and uses no ports.
import random { Rng }
import ./advice
import ./commands { Command }
import ./dealer
import ./drafts { Draft }
import ./electrician { Patience }
import ./highway { Motel }
import ./letters { Message }
import ./puzzle { Puzzle }
import ./replies
import ./rounds { Round, changes_one_at_most, is_harmless }
import ./sign { max_fuses }
import ./view { Style }

pub type Game {
  pub readonly motels: List<Motel>,
  current: Size = 0,
  rng: Rng,
  style: Style,
  pub readonly is_over: Bool = false,
} where current < motels.size
  // Nothing takes a motel off the road, changes its messages or loses its best sign. The two
  // exceptions only lend a part of the game to the other methods.
  claim every method except [motel, round] { keeps_scores(old @motels, @motels) }

spec fn keeps_scores(before: [Motel], after: [Motel]) -> Bool {
  before.size <= after.size
    and every at, motel in before { rounds.keeps_best(motel.round, after[at].round) }
}

spec fn command_in(line: [u8], messages: [Message]) -> Command? {
  text = line.utf8() else return none
  if Command.read(text, messages) returns command { command } else { none }
}

// The wiring that the player typed, whole or as a change to the draft.
spec fn wiring_in(command: Command?, round: Round) -> Draft? {
  match command {
    some(:wire(wiring)) => wiring
    some(:set(patch)) => if round.patched(patch) returns wiring { wiring } else { none }
    else => none
  }
}

// Only a wiring or a different row replaces the whole draft.
spec fn keeps_other_fuses(command: Command?, before: Round, after: Round) -> Bool {
  match command {
    some(:wire(_)) => true
    some(:write(_)) if after.row != before.row => true
    some(:set(patch)) => rounds.changes_only(before, after, patch.first, patch.last)
    some(:nudge) => changes_one_at_most(before, after)
    else => rounds.keeps_wiring(before, after)
  }
}

// The line's own letters hold every message, whatever else it looks like.
spec fn is_fitting_row(line: [u8], messages: [Message]) -> Bool {
  line.utf8() is some(text)
    and Message.parse(text) returns typed
    and letters.holds_all(typed.letters, messages)
}

spec fn is_friend_line(line: [u8], messages: [Message]) -> Bool {
  line.utf8() is some(text) and commands.is_surely_friend(text, messages)
}

pub fn Game.new(take motels: List<Motel>, seed: Int, style: Style = :plain) -> Game {
  require motels.size > 0

  Game { motels, rng: random.new(seed), style }
}

// The motel that the player is at, and their work there.
fn Game.motel(self) -> edit Motel { @motels[@current] }
fn Game.round(self) -> edit Round { @motel().round }

fn Game.patience(self) -> Patience { @motel().patience_for(@round().row) }

// Adds a motel at the end of the road, and goes there.
pub fn Game.check_in(edit self, take motel: Motel) {
  @motels.push(motel)
  @current = @motels.size - 1
}

pub fn Game.welcome(self) -> List<Text> { replies.welcome() + @look() }

// A line that makes no sense is answered with the reason, and changes nothing.
pub fn Game.respond(edit self, line: [u8]) -> List<Text> {
  spec was = (old self).round()
  spec command = command_in(line, was.puzzle.messages)
  spec typed = wiring_in(command, was)
  claim if command is none { identical(self, old self) }

  // Only quitting ends the game.
  claim @is_over == (old @is_over or command is some(:quit))

  // A row that holds every message is taken.
  claim if command is some(:write(row)) and letters.holds_all(row, was.puzzle.messages) {
    @round().row == row
  }

  // A line that holds every message never ends the game, and isn't misread as a mistake, though a
  // `friend` line that holds them without that word may be one.
  claim if is_fitting_row(line, was.puzzle.messages) {
    @is_over == old @is_over
      and (command is not none or is_friend_line(line, was.puzzle.messages))
      and if command is some(:write(row)) {
        letters.holds_all(row, was.puzzle.messages)
      } else {
        true
      }
  }

  // A wiring that works is scored, and the reply gives the row's length against par.
  claim if typed is some(wiring) and was.is_solved_by(wiring) {
    @round().best() is some(best)
      and best.size <= was.row.size
      and result.has("It works! {view.score(was.row.size, was.puzzle.par_sign.size)}.")
  }

  // A wiring with no blank that fits the row and the fuse box, but doesn't work, is told so.
  claim if typed is some(wiring)
      and was.can_take(wiring)
      and not wiring.has(none)
      and not was.is_solved_by(wiring) {
    result.has(replies.not_yet)
  }

  // A wiring that fits becomes the draft, whether or not it works.
  claim if typed is some(wiring) and was.can_take(wiring) { @round().draft() == wiring }

  // No line changes a letter's fuse, in any size of box, unless it's about that letter.
  claim keeps_other_fuses(command, was, @motels[old @current].round)

  // A check changes nothing, and a nudge does no harm.
  claim if command is some(:check) { identical(self, old self) }
  claim if command is some(:nudge) { is_harmless(was, @round()) }

  // At the program's own motels, with the box that they began with, a check of up to 30 letters is
  // answered with the truth.
  claim if command is some(:check)
      and not (old self).motel().is_from_friend
      and was.puzzle.fuses == (old self).motel().first_fuses
      and 1 <= was.row.size <= 30 {
    result
      == [replies.outlook(advice.true_outlook(was.row, was.draft(), was.puzzle), was.puzzle.fuses)]
  }

  // Nothing else earns a score here, not even a nudge or a look at the answer.
  claim every fuses in 1..=max_fuses {
    @motels[old @current].round.best_with(fuses) == was.best_with(fuses)
      or (typed is some(wiring)
        and was.is_solved_by(wiring)
        and @motels[old @current].round.best_with(fuses) == drafts.to_sign(was.row, wiring))
  }

  // Only `fuses` changes a puzzle. It gives what a friend would get, or else changes nothing.
  claim command is some(:resize(_)) or @motels[old @current].round.puzzle == was.puzzle
  claim if command is some(:resize(fuses)) {
    if fuses != was.puzzle.fuses and rounds.friends_puzzle(was.puzzle, fuses) is some(resized) {
      @current == old @current
        and @round().puzzle == resized
        and resized.fuses == fuses
        and @motel().next_hint is :circuits
        and rounds.keeps_work(was, @round())
    } else {
      identical(self, old self)
    }
  }

  // Each motel keeps its own row, score and hints.
  claim every at, motel in old @motels { at == old @current or @motels.get(at) == motel }

  text = line.utf8() else return [replies.not_utf8]
  @obey(Command.read(text, @round().puzzle.messages)) catch e { ["{e}"] }
}

fn Game.obey(edit self, command: Command) -> List<Text> {
  claim if fails { identical(self, old self) }
  claim @is_over == (old @is_over or command is :quit)
  claim if command is :write(row) and letters.holds_all(row, (old self).round().puzzle.messages) {
    @round().row == row
  }

  match command {
    :write(row) => if @round().write(row) {
      replies.new_row(row, @round().puzzle, @patience(), @style)
    } else {
      replies.unfit_row(row, @round().puzzle, @style)
    }
    :wire(wiring) => {
      works = @round().wire(wiring)
      replies.verdict(@round(), works, @style)
    }
    :set(patch) => {
      works = @round().set(patch)
      replies.verdict(@round(), works, @style)
    }
    :check => [replies.outlook(@round().check(@patience()), @round().puzzle.fuses)]
    :nudge => {
      patience = @patience()
      step = @round().nudge(patience)
      replies.nudge(step, @round(), @style)
    }
    :resize(fuses) => {
      @motel().resize(fuses)
      @look()
    }
    :look => @look()
    :hint => {
      hint = @motel().next_hint
      @motel().next_hint = hint.following()
      hint.lines(@round().puzzle)
    }
    :answer => replies.answer(@round().puzzle, @style)
    :next if @current + 1 == @motels.size => @deal()
    :next => @go(@current + 2)
    :go(number) => @go(number)
    :map => replies.map(@motels, @current)
    :deal => @deal()
    :friend(messages, fuses) => {
      @check_in(Motel.of_friend(Puzzle.new(messages, fuses)))
      @look()
    }
    :help => replies.help()
    :quit => {
      @is_over = true
      [replies.goodbye]
    }
  }
}

fn Game.look(self) -> List<Text> { replies.look(@motel(), @current + 1, @style) }

fn Game.go(edit self, number: Int) -> List<Text> {
  if number < 1 or number > @motels.size { return [replies.no_such_motel(@motels.size)] }
  @current = number - 1
  @look()
}

fn Game.deal(edit self) -> List<Text> {
  @check_in(dealer.deal(edit @rng))
  @look()
}
