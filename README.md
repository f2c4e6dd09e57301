# The Failing Motel Sign

This is a word puzzle for the terminal. You're given a few messages, and you compose one short neon
sign that spells each of them as different letters go dark. First you write a row of letters that
holds every message in order. Then you wire each letter to a fuse, and the program looks for fuses
to pull on each night. Your score is the sign's length against *par*, which is the length of a sign
that the program has built.

## Your first sign

With Stet installed, build the program in this folder, and start it:

    stet build -o out/motel-sign
    out/motel-sign

It prints the rules, and then the first puzzle:

    Motel 1: The Identity Crisis
      Night 1   HOTEL
      Night 2   MOTEL
    Par 6, with 3 fuses.
    Type one row of letters that holds every message in order.

Type the row `hmotel`, and press Enter. The program shows where each message fits, and asks for a
fuse for each letter. Type `123333`, which puts H on fuse 1, M on fuse 2 and the rest on fuse 3:

              ╭─────────────╮
      Sign    │ H M O T E L │
      Fuse    │ 1 2 3 3 3 3 │
              ├─────────────┤
      Night 1 │ H · O T E L │  ✓ HOTEL  pull 2
      Night 2 │ · M O T E L │  ✓ MOTEL  pull 1
              ╰─────────────╯
    It works! 6 letters, right on par.

Type `next` to drive on, or `quit` to leave. There are twelve motels, and then random ones. They get
harder, because with only a few fuses the shortest row often can't be wired.

## Playing

In the game, `help` lists the commands: `set 4 2`, `check`, `nudge`, `fuses 7`, `look`, `hint`,
`answer`, `next`, `map`, `go 3`, `random`, `friend hot tub, bathtub` and `quit`. Scores, drafts and
fuse boxes last until you leave.

A friend can set you a puzzle of 2 to 9 messages, with a box of 1 to 9 fuses. To start at one, give
it on the command line:

    out/motel-sign "hot tub" bathtub
    out/motel-sign rest eat stay --fuses 5

Messages and rows can be in any alphabet and either case, with two limits:

- A place on the sign holds one Unicode letter, so letters with separate marks are refused, such as
  those with vowel signs or tone marks in Hindi and Thai.
- İ and I are different letters, like É and E, and the capital of i is always I. So `izmir` doesn't
  hold İZMİR, and Turkish has to be typed in capitals.

### Help with your own row

Each motel keeps a *draft* wiring of your row, which `look` shows. Type `_` for a blank, as in
`12____`, or change part of it with `set 4 2`, `set 4-6 3` or `set 4 _`. Once it has no blank, it's
judged.

- `check` says whether your row can be wired, and whether your draft can be finished.
- `nudge` fills the first blank, or blanks the first letter whose fuse can't stay. It's free, but it
  leaves the last blank to you.

At the twelve motels and random ones, a row of up to 30 letters always gets a definite answer, in
about a second at most. With a longer row, a friend's puzzle or a box that isn't the size it began
with, the program may give up after a second or two, and past 1,000 letters it does so at once,
unless your draft works. `check` and `nudge` then say "I can't tell.", and change nothing.

### Changing the fuse box

`fuses 7` gives the motel that you're at a box of 7 fuses, and any size from 1 to 9 may be asked
for. The motel keeps its name, its messages and its place on the road. Par, the hints and the answer
become those of a friend's puzzle with that box, and the hints start again. If such a puzzle would
be refused, or the box is already that size, nothing changes.

Your row, your draft and your best sign stay, and your score is against the new par. But no sign may
use a fuse that the box lacks, so a smaller box sets aside what doesn't fit:

- Your best is the shortest sign you've completed there, in any box, that uses no missing fuse. A
  bigger box brings the others back.
- Letters of your draft on missing fuses are blank. A bigger box brings their fuses back. A `set`
  or a nudge changes only its own places, but a wiring or a different row replaces the whole draft.

`fuses` never scores. If it brings back a draft that works, a wiring or a `set` scores it.

### How good par is

An easy way to make a puzzle is to think of one sign, such as CHEAP HOT TV POOL, and leave words
out. That's a *word sign*: it has each different word of the puzzle just once, in an order that
keeps every message's words in their order, and words that are used on the same nights share a fuse.
Words are what spaces separate, and only their letters count, so `T.V.` and `tv` are one word and a
lone `-` is none. There's no word sign if the messages allow no such order, or one repeats a word.

If a word sign fits the fuse box, the puzzle is accepted, and par is at most that sign's length,
whatever the order of the messages. If the program finds a shorter sign, that one sets par.

Notices repeat words, as in FREE ICE FREE PARKING. So the same goes for any working sign of up to
ten whole words of the messages, repeats allowed, with each word on one fuse. The search for those
has a limit of three million steps for each size of box, which is under half a second. A step is
trying one word in one place on the sign, or one of its letters against a message. At the limit, it
keeps the shortest sign that it has found. The hardest five notices that we found take under a tenth
of that. It takes something like many messages made of A, AA and AAA to reach it.

A spare fuse never hurts. For the same messages in the same order, a box that's bigger than an
accepted one is accepted too, and its par is no longer. A refusal names the smallest box that would
be accepted.

Beyond that, the program doesn't try every sign. Par needn't be the shortest, and a puzzle with
fewer fuses than messages may be refused though it has an answer.

## What's proved, and what's only tested

What's proved holds for every input, and `stet prove --thorough` checks it. What's tested has been
tried on examples, which `stet test --thorough --scripts` runs.

The proofs about playing have three gaps, which are only tested. They apply to all that follows.

- **Reading a line.** The proofs start once a line has been read as a command.
- **Passing a command on.** They don't cover that `friend` sets the puzzle that you typed, or that
  `nudge` takes the step that was found.
- **Writing the reply.** They cover "It works!", "Not yet." and the verdict of a `check` that can't
  give up. They don't cover any other words, the wording of a score, which sign or draft is drawn,
  its frame, or the fuses that are named beside it.

### Your sign is judged fairly

These are proved:

- A row is accepted exactly when it holds every message in order, so none is turned down that some
  wiring would make work. The letters that count are those of the message as it's shown, without its
  spaces and punctuation.
- A wired sign is accepted exactly when it stays within the fuse box and, for every message, some
  set of pulled fuses leaves just that message lit. Every set of fuses is tried, letters on one fuse
  go dark together, and par has no say.
- A wiring that works is scored, and is answered with "It works!" and your row's length against par.
  A whole wiring that fits the row and the fuse box but doesn't work gets "Not yet."
- Each night gets a ✓ exactly when its message can be spelled. Its lit letters come from one set of
  pulled fuses. That set spells the message, with no unused fuse pulled, or else leaves the fewest
  letters over.

Which characters are left out of a message is only tested, on every Unicode character. So are the
pictures, in color and without, which the tests read back with a fuse box of their own. The
verdicts, scores and map are also tested against a scorecard, over whole games with changes of box.

### Par can be reached, and is reasonable

These are proved, in any box that you change to:

- Par is the length of a sign that works and fits the fuse box, and has no letter that can stay dark
  on every night. Its fuses are numbered from 1 with none skipped, and no two are lit on the same
  nights.
- If a word sign fits the fuse box, a puzzle of 2 to 9 messages is accepted, and par is no longer
  than that sign.
- For the same messages in the same order, a box that's bigger than an accepted one is never
  refused, and never has a longer par. The number that a refusal gives is the smallest box that
  isn't refused.
- Only `fuses` changes a puzzle. It gives the puzzle that a friend would get with that box, and
  starts the hints again. If that puzzle is refused, or the box is already that size, nothing
  changes.

Splitting a message into words is only tested, and so is how good par is where no word sign fits.
The tests find that a fuse for each message is always enough, so that some box is always accepted,
and that on tiny puzzles par is the shortest. They also find that par is no longer than a sign of up
to ten whole words, on puzzles that are read off such signs, and by trying every sign of four words.
That a sign with repeated words works is checked each time that one is found, and a failure would
stop the program.

That the hints and the answer show the nights of par's fuses is only tested, by comparing the hints
with the picture of the answer. So is that their row can be typed back, including every run of
letters that Unicode would join into one.

### You don't lose your work

These are proved:

- Each motel keeps your best sign for every size of box. It's never lost, and it's only replaced by
  a shorter sign that works, which you typed whole or completed with `set`. Nothing that you type at
  one motel changes another.
- A wiring or a `set` is taken exactly when it fits the row and the fuse box. A different row starts
  all blank. In every size of box, `set` changes only the places that it names, a nudge changes at
  most one, and no other line but a wiring changes any.
- In a new box, your row stays, and your draft and your best sign never use a fuse that the box
  lacks. Whatever fits stays in play, though a bigger box may bring back a best sign that's as short
  or shorter. The rest is set aside, and changing straight back restores it.
- Only a line that's read as `quit` ends the game, and never one whose letters hold every message. A
  line that can't be read changes nothing.

It's only tested that a `quit` with one wrong key doesn't quit, and that a `friend` line without its
commas isn't taken as a row unless the row needs that word.

### The advice is true

These are proved:

- Unless `check` gives up, its verdict is the true one: it finds that a draft can be finished
  exactly when some way of filling it would be accepted. The same goes for the answer about lighting
  a new row another way. `check` changes nothing.
- Unless `nudge` gives up, it blanks the leftmost letter whose fuse can't stay with those to its
  left, or gives the leftmost blank the lowest fuse that will do. It takes no step if the row can't
  be wired, the draft works or the last blank is all that's left to do. It never spoils a draft that
  could be finished, completes one or scores.
- `check` never gives up on a row of up to 30 letters, unless the motel is a friend's or its box
  isn't the size that it began with.

Keeping track of those last two things is only tested, as is the same promise for `nudge` and a new
row. The replies to all three are tested against trying every wiring of a small row.

### The game keeps running

It's proved that no index or precondition in the game's own code can fail. Other ways to crash are
only tested, such as a panic in a library, a counter that overflows or an endless loop. So is that
every reply gets printed, and that the twelve motels and the random ones can always be made. The
motels are also checked as they're made, where a failure would stop the program.

Speed is only tested. An ordinary puzzle, or its refusal, takes about a second at most. Nine
messages of one repeated letter, the worst case that we found, take a few seconds and about 100 MB,
and more time if they're very long. The slowest nudge that we found within 30 letters at the twelve
motels takes about a second.
