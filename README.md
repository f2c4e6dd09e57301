# The Failing Motel Sign

A word puzzle for the terminal: compose one short neon sign that spells each of several messages as
different letters go dark. For HOTEL and MOTEL, type the row `hmotel`, and then a fuse for each
letter, `123333`:

              ╭─────────────╮
      Sign    │ H M O T E L │
      Fuse    │ 1 2 3 3 3 3 │
              ├─────────────┤
      Night 1 │ H · O T E L │  ✓ HOTEL  pull 2
      Night 2 │ · M O T E L │  ✓ MOTEL  pull 1
              ╰─────────────╯
    It works! 6 letters, right on par.

It gets harder: with only a few fuses, the shortest row often can't be wired. Par is the length of a
sign that the program has built.

## Playing

    stet release -o out/motel-sign             # builds it
    out/motel-sign                             # twelve motels, and then random ones
    out/motel-sign "hot tub" bathtub           # a friend's puzzle
    out/motel-sign rest eat stay --fuses 5

In the game, `help` lists the commands: `set 4 2`, `check`, `nudge`, `fuses 7`, `look`, `hint`,
`answer`, `next`, `map`, `go 3`, `random`, `friend hot tub, bathtub` and `quit`. Scores, drafts and
fuse boxes last until you leave.

Messages and rows can be in any alphabet and either case, with two limits:

- A place on the sign holds one Unicode letter, so letters with separate marks are refused, such as
  those with vowel signs or tone marks in Hindi and Thai.
- İ and I are different letters, like É and E, and the capital of i is always I. So `izmir` doesn't
  hold İZMİR, and Turkish has to be typed in capitals.

## Help with your own row

Each motel keeps a *draft* wiring of your row, which `look` shows. Type `_` for a blank, as in
`12____`, or change part of it with `set 4 2`, `set 4-6 3` or `set 4 _`. Once it has no blank, it's
judged.

- `check` says whether your row can be wired, and whether your draft can be finished.
- `nudge` fills the first blank, or blanks the first letter whose fuse can't stay. It's free, but it
  leaves the last blank to you.

At the twelve motels and random ones, a row of up to 30 letters always gets a definite answer, in
about a second at most. With a longer row, a friend's puzzle or a box that isn't the size it began
with, the program may give up after a second or two, and past 1,000 letters it does so at once,
unless your draft works. `check` and `nudge` then say "I can't tell.", and change nothing.

## Changing the fuse box

`fuses 7` gives the motel that you're at a box of 7 fuses, and any size from 1 to 9 may be asked
for. Par, the hints and the answer become those of a friend's puzzle with that box, and the hints
start again. If such a puzzle would be refused, nothing changes.

Your row, your draft and your best sign stay, and your score is against the new par. But no sign may
use a fuse that the box lacks, so a smaller box sets aside what doesn't fit:

- Your best is the shortest sign you've completed there that uses no missing fuse. A bigger box
  brings the others back.
- Letters of your draft on missing fuses are blank. A bigger box brings their fuses back. A `set`
  or a nudge changes only its own places, but a wiring or a different row replaces the whole draft.

`fuses` never scores. If it brings back a draft that works, a wiring or a `set` scores it.

## How good par is

An easy way to make a puzzle is to think of one sign, such as CHEAP HOT TV POOL, and leave words
out. That's a *word sign*: it has each different word of the puzzle just once, in an order that
keeps every message's words in their order, and words that are used on the same nights share a fuse.
Words are what spaces separate, and only their letters count, so `T.V.` and `tv` are one word and a
lone `-` is none. There's no word sign if the messages allow no such order, or one repeats a word.

If a word sign fits the fuse box, the puzzle is accepted, and par is at most that sign's length,
whatever the order of the messages. If the program finds a shorter sign, that one sets par.

Notices repeat words, as in FREE ICE FREE PARKING. So the same goes for any working sign of up to
ten whole words of the messages, repeats allowed, with each word on one fuse. The search for those
has a limit of three million steps for each size of box, which is under half a second. A step is
trying one word in one place on the sign, or one of its letters against a message. At the limit, it
keeps the shortest sign that it has found. The hardest five notices that we found take under a tenth
of that. It takes something like many messages made of A, AA and AAA to reach it.

A spare fuse never hurts. For the same messages in the same order, a box that's bigger than an
accepted one is accepted too, and its par is no longer. A refusal names the smallest box that would
be accepted.

Beyond that, the search isn't exhaustive. Par needn't be the shortest, and a puzzle with fewer fuses
than messages may be refused though it has an answer.

## What's proved

- **The judge.** A wired sign is accepted exactly when it stays within the fuse box and, for every
  message, some set of pulled fuses leaves just that message lit. Every set of fuses is tried,
  letters on one fuse go dark together, and par has no say.
- **Rows.** A row is accepted exactly when it holds every message in order, so none is turned down
  that some wiring would make work.
- **Messages.** The letters that are judged are those of the message as it's shown, without its
  spaces and punctuation. Which characters are left out is only tested, on every Unicode character.
- **Par.** Par is the length of a sign that works and fits the fuse box, and has no letter that can
  stay dark on every night. If a word sign fits the fuse box, a puzzle of 2 to 9 messages is
  accepted, and par is no longer than that sign. Splitting a message into words is only tested, and
  so is how well the search does where no word sign fits. That a sign with repeated words works is
  checked each time that one is found, and a failure would stop the program.
- **Spare fuses.** For the same messages in the same order, a box that's bigger than an accepted one
  is never refused, and never has a longer par. The number that a refusal gives is the smallest box
  that isn't refused. That some box is always accepted is only tested.
- **Par's fuses.** They're numbered from 1 with none skipped, and no two are lit on the same nights.
  That the hints and the answer show those nights is only tested.
- **Scores.** A wiring that works is scored, and is answered with "It works!" and your row's length
  against par. A whole wiring that fits the row and the fuse box but doesn't work gets "Not yet."
- **Your best sign.** Each motel keeps one for every size of box. It's never lost, and it's only
  replaced by a shorter sign that works, which you typed whole or completed with `set`. Nothing that
  you type at one motel changes another.
- **Drafts.** A wiring or a `set` is taken exactly when it fits the row and the fuse box. A different
  row starts all blank. In every size of box, `set` changes only the places that it names, a nudge
  changes at most one, and no other line but a wiring changes any.
- **Changing the box.** Only `fuses` changes a puzzle. It gives the puzzle that a friend would get
  with that box, so all that's proved of par still holds, and it starts the hints again. If that
  puzzle is refused, or the box is already that size, nothing changes.
- **Your work in a new box.** Your row stays. Your draft and your best sign never use a fuse that the
  box lacks. Whatever fits stays in play, though a bigger box may bring back a best sign that's as
  short or shorter. The rest is set aside, and changing straight back restores it.
- **Check.** Unless it gives up, its verdict is the true one: it finds that a draft can be finished
  exactly when the judge would accept some way of filling it. The same goes for the answer about
  lighting a new row another way. `check` changes nothing.
- **Nudge.** Unless it gives up, it blanks the leftmost letter whose fuse can't stay, or gives the
  leftmost blank the lowest fuse that will do. It takes no step if the row can't be wired, the draft
  works or the last blank is all that's left to do. It never spoils a draft that could be finished,
  completes one or scores.
- **Giving up.** `check` never gives up on a row of up to 30 letters, unless the motel is a friend's
  or its box isn't the size that it began with. Keeping track of those two things is only tested, as
  is the same promise for `nudge` and a new row.
- **Each night of a wired sign.** It gets a ✓ exactly when its message can be spelled. Its lit
  letters come from one set of pulled fuses. That set spells the message, with no unused fuse
  pulled, or else leaves the fewest letters over.
- **Slips.** Only a line that's read as `quit` ends the game, and never one whose letters hold every
  message. A line that can't be read changes nothing. No index or precondition in the game's own
  code can fail. Other ways to crash are only tested.

The proofs leave three gaps, which are only tested:

- **Reading a line.** They start once it has been read as a command.
- **Passing a command on.** They don't cover that `friend` sets the puzzle that you typed, or that
  `nudge` takes the step that was found.
- **Writing the reply.** They cover "It works!", "Not yet." and the verdict of a `check` that can't
  give up. They don't cover any other words, the wording of a score, which sign or draft is drawn,
  its frame, or the fuses that are named beside it.

## What's only tested

- Reading what you type, including that a `quit` with one wrong key doesn't quit, that a `friend`
  line without its commas isn't taken as a row unless the row needs that word, and that main prints
  every reply.
- The pictures, in color and without, which the tests read back with a fuse box of their own.
- The verdicts, scores and map over whole games, with changes of box, against a scorecard, and the
  hints against the picture of the answer.
- The replies to `check`, `nudge` and a new row, against trying every wiring of a small row.
- That the row in the last hint or the answer can be typed back, including every run of letters that
  Unicode would join into one.
- That the search finds a sign whenever there's a fuse for each message, and that on tiny puzzles
  it finds the shortest.
- That par is no longer than a sign of up to ten whole words, on puzzles that are read off such
  signs, and against trying every sign of four words.
- That the twelve motels and the random ones can always be made. That's also checked at run time,
  where a failure would stop the program.
- That nothing else stops it: a panic in a library, a counter that overflows or an endless loop.
- Speed. An ordinary puzzle, or its refusal, takes about a second at most. Nine messages of one
  repeated letter, the worst case that we found, take a few seconds and about 100 MB, and more time
  if they're very long.
  The slowest nudge that we found within 30 letters at the twelve motels takes about a second.
