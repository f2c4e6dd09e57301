# Notes

## Rules that must always hold
1. A sign only counts if, for every message, some fuses can be pulled so that the lit letters spell
   it exactly, with none left over.
2. Letters on one fuse always go dark together, and a sign never uses a fuse that the box lacks.
3. A sign that works is never turned down, whether it's shorter than par or longer.
4. Par can always be reached with the box that I have: it's the length of a working sign that the
   program has built, with no letter that can stay dark every night.
5. What I'm shown is true: each night's picture is my sign with the named fuses pulled, and my score
   is my sign's length against par.
6. A slip of the keyboard never ends the game, and no slip or draft loses my best sign.
7. If a word sign fits the fuse box, my puzzle is accepted, and par is no longer than that sign.
   So it is with any working sign of up to ten whole words, unless the search for one reaches its
   limit, which three to five notices never do. README.md gives the limit, and defines a word sign.
8. The hints and the answer describe one and the same sign, and I can type it back.
9. What I'm told about whether my row can be wired, or my draft finished, is never wrong, either way.
10. A nudge never spoils the draft on show, if it could be finished with the box that I have.
11. Only a working sign that I complete myself is scored.
12. A line that's turned down changes nothing, whether it's `fuses`, a wiring, a `set` or a row.
13. For the same messages in the same order, a bigger box is never refused where a smaller one is
    accepted, and never has a longer par. A refusal names the smallest box that would be accepted.
14. A `set` or a nudge changes no place but its own, in any size of box.

## Other rules

### Letters and signs
- A message or a sign can be of any length.
- Spaces and the marks `' ’ - . , ! ?` are ignored in messages and rows. Digits, other symbols and
  invisible letters are refused.
- Letters are shown in capitals, and ß and ẞ are SS. One with no capital of its own, such as ΐ,
  stays small.
- Letters that Unicode joins, such as Hangul jamo, are one letter if they're typed side by side. A
  row that has them apart is printed with spaces, and is typed that way.
- Every letter is on exactly one fuse, even one that's always lit or never lit, and every letter
  counts toward the length. Unused fuses don't affect the score.

### Puzzles and hints
- A friend's or a random puzzle has one more fuse than it has messages, up to 9, unless the friend
  says otherwise. It joins the end of the road, and `next` at the end deals a random one.
- A random puzzle has 3 or 4 messages, and its par saves about 30% of their letters or more.
- Par's sign has no fuse that the messages could do without.
- Hints and the answer cost nothing, and a nudge doesn't advance the hints. The last hint says how
  to type a row that's also a command.

### Reading a line
- A line that isn't a command is a wiring if it starts with a digit or `_`, and otherwise a row.
  `sign` or `wire` may come before either. An empty line is `look`, `?` is `help` and `exit` is
  `quit`.
- `go`, `set`, `fuses`, `check` or `nudge` before letters is a row. So is `set` or `fuses` alone or
  before mere punctuation, where `go` gets an example.
- A line that spells a command and holds every message is taken as a row if the command would end
  the game or be turned down, as with `exit` or `sign in`. To leave from there, press Ctrl-D or quit
  at another motel. Other commands lose nothing, so they win, and the row HELP is typed `sign help`.
  `friend` wins even if it's turned down, so long as the rest of the line holds every message.
- In a `set`, places count from 1. A range can't fall, and `set 4-4 2` is `set 4 2`.

### Replies about my row
- A draft can be finished if some way of filling its blanks works, and a row can be wired if its
  blank draft can be finished. `check` says the first of these that's true: the row can't be wired;
  it can, but not from the draft; it can (the draft is all blank); the draft works; the draft can be
  finished. `nudge` answers in the same words if the row can't be wired or the draft works.
- If a row takes too many fuses as it's first drawn, it's accepted, and the reply says whether it can
  be wired another way, whatever the draft holds. If it's known that it can't, the reply doesn't ask
  for a wiring. It ends by saying that I need another row, or with under nine fuses a bigger box,
  whether or not any box would do.

### Changing the box
- `fuses N` shows what `look` would. It's turned down in the words that a friend's puzzle with N
  fuses would be, as is a whole number outside 1 to 9, however long. Anything else with a digit and
  no letter gets an example.
- What's set aside keeps its fuses' numbers, so a sign on fuses 1 and 3 doesn't fit a box of two,
  and `look` says that it's set aside. `check` and `nudge` go by the draft on show. So a nudge may
  fill a place whose fuse is set aside, and its step may not suit what a bigger box brings back.

### The terminal
- Color is used only on a terminal, and not if NO_COLOR is set.
- The exit code is 0 after `quit` or the end of input, 1 if the input can't be read, and 2 for a bad
  command line.
