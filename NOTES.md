# Notes

## Open questions
None.

## Rules that must always hold
1. A sign only counts if, for every message, some fuses can be pulled so that the lit letters spell
   it exactly, with none left over.
2. Letters on one fuse always go dark together, and a sign never uses a fuse that the box lacks.
3. A sign that works is never turned down, whether it's shorter than par or longer.
4. Par can always be reached: it's the length of a working sign that the program has built, with no
   letter that can stay dark every night.
5. What I'm shown is true: each night's picture is my sign with the named fuses pulled, and my score
   is my sign's length against par.
6. A slip of the keyboard never ends the game or loses my best sign.
7. If a word sign fits the fuse box, my puzzle is accepted, and par is no longer than that sign.
   README.md says what a word sign is.
8. The hints and the answer describe one and the same sign, and I can type it back.

## Other rules
- A fuse box holds at most 9 fuses, so that a wiring is one digit under each letter. A puzzle has 2
  to 9 messages, since each may need a fuse of its own. A message or a sign can be of any length.
- Only letters need a place on the sign, and spaces don't.
- The player writes and wires the sign, and the program finds the fuses to pull on each night.
- Case, spaces and the marks `' ’ - . , ! ?` are ignored in messages and rows. Any alphabet's letters
  will do, and É differs from E. Digits, other symbols, invisible letters and marks that don't
  compose with their letter are refused.
- Letters are shown in capitals, and ß and ẞ are SS. One with no capital of its own, such as ΐ,
  stays small.
- Every letter is on exactly one fuse, even one that's always lit or never lit, and every letter
  counts toward the length. Unused fuses don't affect the score.
- A friend's or a random puzzle has one more fuse than it has messages, up to 9, unless the friend
  says otherwise.
- A random puzzle has 3 or 4 messages, and its par saves about 30% of their letters or more.
- Friends' and random puzzles join the end of the road. `next` at the end deals a random one.
- A line that isn't a command is a wiring if it starts with a digit, and otherwise a row. An empty
  line is `look`, `?` is `help` and `exit` is `quit`. `sign` or `wire` may come before either.
- A line that spells a command and holds every message is taken as a row if the command would end
  the game or be turned down, as with `exit` or `sign in`. To leave from there, press Ctrl-D or quit
  at another motel. Other commands lose nothing, so they win, and the row HELP is typed `sign help`.
- A row that lacks a message leaves the previous row in place, to be wired.
- If several sets of fuses spell a message, one with no idle fuse is shown. If none does, the night
  shows the set that leaves the fewest letters over.
- Par's sign has no fuse that the messages could do without. In the hints and the answer, its fuses
  are numbered from 1 with none skipped, and no two are lit on the same nights.
- Hints and the answer cost nothing. The last hint says how to type a row that's also a command.
- Letters that Unicode joins, such as Hangul jamo, are one letter if they're typed side by side. A
  row that has them apart is printed with spaces, and is typed that way.
- Of two working signs of one length, the earlier stays as the best.
- Color is used only on a terminal, and not if NO_COLOR is set.
- The exit code is 0 after `quit` or the end of input, 1 if the input can't be read, and 2 for a bad
  command line.
