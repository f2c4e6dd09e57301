// The conversation with the player. It takes a line and returns lines, and uses no ports.
import random { Rng }
import ./advice
import ./commands { Command }
import ./dealer
import ./drafts { Draft }
import ./electrician { Patience }
import ./highway { Motel }
import ./letters { Message }
import ./puzzle { Puzzle }
import ./replies
import ./rounds { Round }
import ./sign { max_fuses }
import ./view { Style }

part rules/game

pub type Game {
  pub readonly motels: List<Motel>,
  current: Size = 0,
  rng: Rng,
  style: Style,
  pub readonly is_over: Bool = false,
} where current < motels.size
  // Nothing takes a motel off the road, changes its messages or loses its best sign. The two
  // exceptions only lend a part of the game to the other methods.
  claim every method except [motel, round] { keeps_scores(old @motels, @motels) }

pub fn Game.new(take motels: List<Motel>, seed: Int, style: Style = :plain) -> Game {
  require motels.size > 0

  Game { motels, rng: random.new(seed), style }
}

// The motel that the player is at, and their work there.
fn Game.motel(self) -> edit Motel { @motels[@current] }
fn Game.round(self) -> edit Round { @motel().round }

fn Game.patience(self) -> Patience { @motel().patience_for(@round().row) }

// Adds a motel at the end of the road, and goes there.
pub fn Game.check_in(edit self, take motel: Motel) {
  @motels.push(motel)
  @current = @motels.size - 1
}

pub fn Game.welcome(self) -> List<Text> { replies.welcome() + @look() }

// A line that makes no sense is answered with the reason, and changes nothing.
pub fn Game.respond(edit self, line: [u8]) -> List<Text> {
  spec turn = Turn { before: old self, line }

  // Slips: rules 6 and 12 of NOTES.md.
  claim an_unreadable_line_changes_nothing(turn, self)
  claim only_quitting_ends_the_game(turn, self)
  claim a_fitting_line_is_no_slip(turn, self)
  claim other_motels_are_left_alone(turn, self)

  // Rows, wirings and scores: rules 1, 3, 5, 11 and 14.
  claim a_fitting_row_is_taken(turn, self)
  claim a_fitting_wiring_becomes_the_draft(turn, self)
  claim a_working_wiring_is_scored(turn, self, result)
  claim a_failing_wiring_is_told_so(turn, result)
  claim nothing_else_is_scored(turn, self)
  claim other_letters_keep_their_fuses(turn, self)

  // Check and nudge: rules 9 and 10.
  claim a_check_changes_nothing(turn, self)
  claim a_short_row_is_checked_truly(turn, result)
  claim a_nudge_does_no_harm(turn, self)

  // Changing the box: rules 4 and 12.
  claim only_fuses_changes_a_puzzle(turn, self)
  claim fuses_gives_a_friends_puzzle_or_changes_nothing(turn, self)

  text = line.utf8() else return [replies.not_utf8]
  @obey(Command.read(text, @round().puzzle.messages)) catch e { ["{e}"] }
}

fn Game.obey(edit self, command: Command) -> List<Text> {
  claim if fails { identical(self, old self) }
  claim @is_over == (old @is_over or command is :quit)
  claim if command is :write(row) and letters.holds_all(row, (old self).round().puzzle.messages) {
    @round().row == row
  }

  claim command is :wire(_) | :set(_) or every fuses in 1..=max_fuses {
    @motels[old @current].round.best_with(fuses) == (old self).round().best_with(fuses)
  }

  match command {
    :write(row) => if @round().write(row) {
      replies.new_row(row, @round().puzzle, @patience(), @style)
    } else {
      replies.unfit_row(row, @round().puzzle, @style)
    }
    :wire(wiring) => {
      works = @round().wire(wiring)
      replies.verdict(@round(), works, @style)
    }
    :set(patch) => {
      works = @round().set(patch)
      replies.verdict(@round(), works, @style)
    }
    :check => [replies.outlook(@round().check(@patience()), @round().puzzle.fuses)]
    :nudge => {
      patience = @patience()
      step = @round().nudge(patience)
      replies.nudge(step, @round(), @style)
    }
    :resize(fuses) => {
      @motel().resize(fuses)
      @look()
    }
    :look => @look()
    :hint => {
      hint = @motel().next_hint
      @motel().next_hint = hint.following()
      hint.lines(@round().puzzle)
    }
    :answer => replies.answer(@round().puzzle, @style)
    :next if @current + 1 == @motels.size => @deal()
    :next => @go(@current + 2)
    :go(number) => @go(number)
    :map => replies.map(@motels, @current)
    :deal => @deal()
    :friend(messages, fuses) => {
      @check_in(Motel.of_friend(Puzzle.new(messages, fuses)))
      @look()
    }
    :help => replies.help()
    :quit => {
      @is_over = true
      [replies.goodbye]
    }
  }
}

fn Game.look(self) -> List<Text> { replies.look(@motel(), @current + 1, @style) }

fn Game.go(edit self, number: Int) -> List<Text> {
  if number < 1 or number > @motels.size { return [replies.no_such_motel(@motels.size)] }
  @current = number - 1
  @look()
}

fn Game.deal(edit self) -> List<Text> {
  @check_in(dealer.deal(edit @rng))
  @look()
}
