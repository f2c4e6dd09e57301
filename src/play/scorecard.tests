// Plays whole games, beside a scorecard that's kept by hand.
import ../helpers { FewFuses, Word, text_of }
import ../letters { Message }
import ../player
import ../replies { owners_verdict }
import ../sign { Sign, Tube }
import ./test_game { TestGame, hotel_game, set_aside }

data Card {
  messages: List<Message>,
  fuses: Int,
  answer: Sign,
  row: List<Char> = [],
  written_draft: Text = "",
  working_signs: List<Sign> = [],
}

fn Card.read(edit game: TestGame) -> Card {
  shown = game.read_puzzle()
  Card { messages: shown.messages, fuses: shown.fuses, answer: shown.answer }
}

fn Card.draft(self) -> Text {
  @written_draft.chars
    .map(c => if c.to_digit(10) is some(fuse) and fuse > @fuses { "_" } else { "{c}" })
    .join("")
}

// The first of the shortest signs that fit a box of this size.
fn Card.best_with(self, fuses: Int) -> Sign? {
  fitting = @working_signs.filter(tubes => tubes.all(tube => tube.fuse <= fuses))
  fitting.first_where(tubes => fitting.all(other => tubes.size <= other.size))
}

fn Card.score(self, length: Int) -> Text {
  over = length - @answer.size
  standing = if over == 0 { "right on" } else if over > 0 { "{over} over" } else { "{-over} under" }
  "{length} letter{if length == 1 { "" } else { "s" }}, {standing} par"
}

type Place = Int where 0 <= it < 12
type Change = unchanged | drop(Place) | double(Place, FewFuses) | rewire(Place, FewFuses) | renumber

// The game's own sign, or else the messages side by side, and then a change to it.
data Attempt { copies_answer: Bool, change: Change }

fn Card.sign_for(self, attempt: Attempt) -> Sign {
  var tubes = Sign()
  for night, message in @messages {
    tubes += message.letters.map(letter => Tube { letter, fuse: night + 1 })
  }

  if attempt.copies_answer { tubes = @answer }
  match attempt.change {
    :unchanged => {}
    :drop(at) => if tubes.size > 1 { _ = tubes.remove(at % tubes.size) }
    :double(at, fuse) => tubes.insert(at % tubes.size, Tube { ..tubes[at % tubes.size], fuse })
    :rewire(at, fuse) => tubes[at % tubes.size].fuse = fuse
    :renumber => for edit tube in tubes { tube.fuse = tube.fuse % @fuses + 1 }
  }

  tubes
}

fn Card.type_row(edit self, edit game: TestGame, tubes: [Tube]) {
  row = tubes.map(tube => tube.letter)
  reply = game.say(row.map(letter => "{letter}").join(" "))
  fits = @messages.all(message => player.has_in_order(row, message.letters))
  expect reply.contains("Every message fits") == fits and reply.contains("doesn't hold") != fits
  if fits and row != @row {
    @row = row
    @written_draft = "_".repeat(row.size)
  }
}

fn is_verdict(line: Str) -> Bool {
  line.starts_with("It works!") or line.starts_with("Not yet.")
}

fn Card.type_wiring(edit self, edit game: TestGame, tubes: [Tube], blanks: [Place] = []) {
  typed = List.filled_by(tubes.size, at => if blanks.any(blank => blank == at) {
    "_"
  } else {
    "{tubes[at].fuse}"
  })

  reply = game.respond(typed.join(""))
  if typed.size == @row.size {
    @take_wiring(typed.join(""), 0, reply)
  } else {
    expect reply.size == 1 and not reply.any(line => is_verdict(line))
  }
}

fn Card.type_set(edit self, edit game: TestGame, first: Int, last: Int, fuse: Int?) {
  entry = fuse.map(number => "{number}") else "_"
  reply = game.respond("set {first}-{last} {entry}")
  if 1 <= first <= last <= @row.size {
    @take_wiring(entry.repeat(last - first + 1), first - 1, reply)
  } else {
    expect reply.size == 1
  }
}

// Writes these entries over the draft, from this place on.
fn Card.take_wiring(edit self, entries: Str, from: Int, reply: [Text]) {
  verdicts = reply.filter(line => is_verdict(line))
  if entries.chars.any(c => c.to_digit(10) is some(fuse) and fuse > @fuses) {
    expect reply.size == 1 and verdicts.is_empty()
    return
  }

  @written_draft = "{@written_draft[..from]}{entries}{@written_draft[from + entries.size..]}"
  wiring = @draft()
  fuses = wiring.chars.filter_map(c => c.to_digit(10))
  if wiring.has('_') {
    expect verdicts.is_empty() and player.draft_in(reply) == wiring
    return
  }

  tubes = List.filled_by(fuses.size, at => Tube { letter: @row[at], fuse: fuses[at] })
  player.check_picture(reply, tubes, @messages)
  if player.spells_all(tubes, @messages) {
    expect verdicts == ["It works! {@score(tubes.size)}."]
    expect reply.has(owners_verdict(tubes.size - @answer.size))
    @working_signs.push(tubes)
  } else {
    expect verdicts.size == 1 and verdicts[0].starts_with("Not yet.")
  }
}

// Compares the change of box with setting the same puzzle as a friend, in another game.
fn Card.type_fuses(edit self, edit game: TestGame, fuses: Int) {
  var friends = hotel_game(), before = copy game
  offer = friends.say("friend {@messages.map(message => message.text).join(", ")}, {fuses}")
  reply = game.say("fuses {fuses}")
  is_refused = not offer.starts_with("Motel 2: ")
  expect reply == if is_refused { offer } else { game.say("look") }
  expect game.motels().map(motel => motel.name) == before.motels().map(motel => motel.name)
  if is_refused or fuses == @fuses {
    expect game.motels() == before.motels()
    return
  }

  var hinted = copy game
  for line in ["hint", "hint", "hint", "answer"] { expect hinted.say(line) == friends.say(line) }
  shown = game.read_puzzle()
  expect shown.messages == @messages and shown.fuses == fuses
  @fuses = fuses
  @answer = shown.answer
}

fn check_scores(edit game: TestGame, cards: [Card], here: Int) {
  map = game.respond("map")
  expect map.size == cards.size
  for at, card in cards {
    score = card.best_with(card.fuses).map(best => " {card.score(best.size)}") else ""
    expect map[at].words().list().join(" ").ends_with(" par {card.answer.size}{score}")
    expect map[at].starts_with("→") == (at == here)
  }

  card = cards[here]
  look = game.respond("look")
  expect look[0].starts_with("Motel {here + 1}: ")
  expect look.has("Type a wiring for {letters.to_text(card.row)}, or a new row.")
    != card.row.is_empty()
  (scores, draft) = player.cut_at_draft(look)
  if card.row.is_empty() {
    expect draft.is_empty()
  } else {
    expect player.strip_of(draft, "Sign").symbols == card.row
    expect player.draft_in(draft) == card.draft()
  }

  expect look.has("Par {card.answer.size}, with {card.fuses.with_noun("fuse", "fuses")}.")
  expect look.has(set_aside)
    == (card.draft() != card.written_draft or card.best_with(card.fuses) != card.best_with(9))

  if card.best_with(card.fuses) is some(best) {
    expect look.has("Your best: {card.score(best.size)}.")
    player.check_picture(scores, best, card.messages)
  } else {
    expect not scores.any(line => line.contains("Your best") or line.contains("│"))
  }
}

type Words = List<Word<3>> where 2 <= it.size <= 4
type Attempts = List<Attempt> where 1 <= it.size <= 3
type MotelNumber = Int where 0 <= it <= 3
type BoxSize = Int where 0 <= it <= 10
type Aside = hint | answer | help | wire | go | friend

type Turn =
  | attempts(Attempts)
  | row_only(Attempt)
  | wiring_only(Attempt)
  | with_blanks(Attempt, List<Place>)
  | set(Place, Place, FewFuses?)
  | aside(Aside)
  | go(MotelNumber)
  | next
  | friend(Words, FewFuses)
  | fuses(BoxSize)
  | few_fuses(FewFuses)

type Turns = List<Turn> where it.size <= 16

test "every verdict, picture and score agrees with a scorecard" (turns: Turns) {
  set_time_limit(120s)
  var game = hotel_game(), here = 0
  var cards: List<Card> = [Card.read(edit game)]
  for turn in turns {
    match turn {
      :attempts(attempts) => for attempt in attempts {
        tubes = cards[here].sign_for(attempt)
        cards[here].type_row(edit game, tubes)
        cards[here].type_wiring(edit game, tubes)
      }
      :row_only(attempt) => cards[here].type_row(edit game, cards[here].sign_for(attempt))
      :wiring_only(attempt) => cards[here].type_wiring(edit game, cards[here].sign_for(attempt))
      :with_blanks(attempt, blanks) => {
        tubes = cards[here].sign_for(attempt)
        cards[here].type_row(edit game, tubes)
        cards[here].type_wiring(edit game, tubes, blanks)
      }
      :set(first, last, fuse) => cards[here].type_set(edit game, first, last, fuse)
      :fuses(size) => cards[here].type_fuses(edit game, size)
      :few_fuses(size) => cards[here].type_fuses(edit game, size)
      :aside(aside) => _ = game.say(aside.name)
      :go(number) => {
        _ = game.say("go {number}")
        if 1 <= number <= cards.size { here = number - 1 }
      }
      :next => {
        _ = game.say("next")
        here += 1
        if here == cards.size { cards.push(Card.read(edit game)) }
      }
      :friend(words, fuses) => {
        texts = words.map(word => text_of(word))
        if game.say("friend {texts.join(", ")}, {fuses}").starts_with("I found no sign") {
          expect fuses < words.size
        } else {
          here = cards.size
          cards.push(Card.read(edit game))
          expect cards[here].messages.map(message => message.text) == texts
            and cards[here].fuses == fuses
        }
      }
    }

    check_scores(edit game, cards, here)
  }
}
