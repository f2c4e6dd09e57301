# The Failing Motel Sign

A word puzzle for the terminal: compose one short neon sign that spells each of several messages as
different letters go dark. For HOTEL and MOTEL, type the row `hmotel`, and then a fuse for each
letter, `123333`:

              ╭─────────────╮
      Sign    │ H M O T E L │
      Fuse    │ 1 2 3 3 3 3 │
              ├─────────────┤
      Night 1 │ H · O T E L │  ✓ HOTEL  pull 2
      Night 2 │ · M O T E L │  ✓ MOTEL  pull 1
              ╰─────────────╯
    It works! 6 letters, right on par.

It gets harder: with only a few fuses, the shortest row often can't be wired. Par is the length of a
sign that the program has built. Its search isn't exhaustive, so par can sometimes be beaten.

## Playing

    stet release -o out/motel-sign             # builds it
    out/motel-sign                             # twelve motels, and then random ones
    out/motel-sign "hot tub" bathtub           # a friend's puzzle
    out/motel-sign rest eat stay --fuses 5

In the game, `help` lists the commands: `look`, `hint`, `answer`, `next`, `map`, `go 3`, `random`,
`friend hot tub, bathtub` and `quit`. Scores last until you leave.

## What's proved

- A wired sign is accepted exactly when it stays within the fuse box and, for every message, some
  set of pulled fuses leaves just that message lit. Letters on one fuse go dark together in that
  reading, and par has no say in it.
- A row of letters is never turned down if some wiring of it would work.
- Your best sign for a puzzle is one that works, and no later row or wiring makes it longer.
- Par is the length of a working sign. This is checked on every call: each sign that the search
  proposes goes to the same judge as yours, and a faulty one would stop the program.

## What's only tested

- Reading what you type, and everything that's printed: the pictures, scores and hints.
- That the numbers from 0 to 511, by which the proofs name sets of pulled fuses, cover every set.
- That the search finds a sign whenever there's a fuse for each message, and that on tiny puzzles
  it finds the shortest.
- That odd input doesn't end the game, and that each motel keeps its own score.
- Speed. Ordinary puzzles take well under a second. Nine messages of one repeated letter, the worst
  case that we found, take a few seconds and about 400 MB, and more time if they're very long.
