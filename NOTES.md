# Notes

## Open questions
- Should a nudge heed fuses that are set aside? For now it goes by the draft that's on show, and rule
  10 is about that draft. So its step may not suit what a bigger box brings back: `friend a, aaa`,
  `aaaa`, `1_33`, `fuses 2`, `nudge`, `fuses 3` gives `1133`, which doesn't work, though `1233` does.

## Rules that must always hold
1. A sign only counts if, for every message, some fuses can be pulled so that the lit letters spell
   it exactly, with none left over.
2. Letters on one fuse always go dark together, and a sign never uses a fuse that the box lacks.
3. A sign that works is never turned down, whether it's shorter than par or longer.
4. Par can always be reached: it's the length of a working sign that the program has built, with no
   letter that can stay dark every night. After a change of box, that's with the box that I have.
5. What I'm shown is true: each night's picture is my sign with the named fuses pulled, and my score
   is my sign's length against par.
6. A slip of the keyboard never ends the game or loses my best sign.
7. If a word sign fits the fuse box, my puzzle is accepted, and par is no longer than that sign.
   So it is with any working sign of up to ten whole words, unless the search for one reaches its
   limit, which three to five notices never do. README.md gives the limit, and defines a word sign.
8. The hints and the answer describe one and the same sign, and I can type it back.
9. What I'm told about whether my row can be wired, or my draft finished, is never wrong, either way.
10. A nudge never spoils a draft that could be finished, with the box that I have.
11. Only a working sign that I complete myself is scored. No draft loses my best sign.
12. A `fuses` line that's turned down changes nothing.
13. For the same messages in the same order, a bigger box is never refused where a smaller one is
    accepted, and never has a longer par. A refusal names the smallest box that would be accepted.
14. A `set` or a nudge changes no place but its own, in any size of box.

## Other rules
- A fuse box holds at most 9 fuses, so that a wiring is one digit under each letter. A puzzle has 2
  to 9 messages, since each may need a fuse of its own. A message or a sign can be of any length.
- Only letters need a place on the sign, and spaces don't.
- The player writes and wires the sign, and the program finds the fuses to pull on each night.
- Case, spaces and the marks `' ’ - . , ! ?` are ignored in messages and rows. Any alphabet's letters
  will do, and É differs from E. Digits, other symbols, invisible letters and marks that don't
  compose with their letter are refused.
- Letters are shown in capitals, and ß and ẞ are SS. One with no capital of its own, such as ΐ,
  stays small.
- Every letter is on exactly one fuse, even one that's always lit or never lit, and every letter
  counts toward the length. Unused fuses don't affect the score.
- A friend's or a random puzzle has one more fuse than it has messages, up to 9, unless the friend
  says otherwise.
- `fuses N` gives this motel, and no other, a box of N fuses, and shows what `look` would. The motel
  keeps its name, messages, place, row, draft and best sign. Par, the hints and the answer become
  those of a friend's puzzle with N fuses, and the hints start again. Asking for the size that the
  box has changes nothing.
- `fuses N` is turned down in the words that such a friend's puzzle would be, as is a whole number
  outside 1 to 9, however long. Anything else with a digit and no letter gets an example.
- What uses a fuse that the box lacks is set aside, and `look` says so. My best sign is the shortest
  that I've completed at this motel, in any box, whose fuses this box has. Fuses aren't renumbered.
  A draft's letters on missing fuses are blank. They get their fuses back with a bigger box, unless
  a `set` or a nudge has changed that place since, or a wiring or a different row the whole draft.
- `fuses` never scores, even if it brings back a draft that works. A wiring or any `set` then does.
- `check` and `nudge` go by the draft that's on show, so a nudge may fill a place whose fuse is set
  aside.
- A random puzzle has 3 or 4 messages, and its par saves about 30% of their letters or more.
- Friends' and random puzzles join the end of the road. `next` at the end deals a random one.
- A line that isn't a command is a wiring if it starts with a digit or `_`, and otherwise a row.
  `sign` or `wire` may come before either. An empty line is `look`, `?` is `help` and `exit` is
  `quit`. `set` or `fuses`, alone or before letters, is a row, and so is `check` or `nudge` before
  letters.
- A line that spells a command and holds every message is taken as a row if the command would end
  the game or be turned down, as with `exit` or `sign in`. To leave from there, press Ctrl-D or quit
  at another motel. Other commands lose nothing, so they win, and the row HELP is typed `sign help`.
- But if a line's first word is `friend`, and the rest holds every message by itself, it's the
  command even if that's turned down. As a row, it's typed with `sign` before it.
- A row that lacks a message leaves the previous row in place, to be wired.
- Each motel keeps a draft wiring of its row, with a fuse or a blank for each letter. A different row
  starts all blank. A wiring or a `set` that fits the row and the box changes the draft, working or
  not, and is judged if it leaves no blank. A line that's turned down changes nothing.
- Places count from 1. A range can't fall, and `set 4-4 2` is `set 4 2`.
- A draft can be finished if some way of filling its blanks works, and a row can be wired if its
  blank draft can be finished. `check` changes nothing, and says the first of these that's true: the
  row can't be wired; it can, but not from the draft; it can (the draft is all blank); the draft
  works; the draft can be finished.
- `nudge` answers as `check` does if the row can't be wired or the draft works. If the draft can't be
  finished, it blanks the leftmost wired letter whose fuse can't stay with those to its left.
  Otherwise it gives the leftmost blank the lowest fuse with which the draft can still be finished,
  unless that's the only blank. It costs nothing, and doesn't advance the hints.
- If a row takes too many fuses as it's first drawn, it's accepted, and the reply says whether it can
  be wired another way, whatever the draft holds. If it's known that it can't, the reply doesn't ask
  for a wiring. It ends by saying that I need another row, or with under nine fuses a bigger box,
  whether or not any box would do.
- At the twelve motels and random ones, a row of up to 30 letters always gets a definite answer,
  while the box is the size that it began with. Otherwise the program may give up, which changes
  nothing.
- If several sets of fuses spell a message, one with no idle fuse is shown. If none does, the night
  shows the set that leaves the fewest letters over.
- Par's sign has no fuse that the messages could do without. In the hints and the answer, its fuses
  are numbered from 1 with none skipped, and no two are lit on the same nights.
- Hints and the answer cost nothing. The last hint says how to type a row that's also a command.
- Letters that Unicode joins, such as Hangul jamo, are one letter if they're typed side by side. A
  row that has them apart is printed with spaces, and is typed that way.
- Of two working signs of one length, the earlier stays as the best.
- Color is used only on a terminal, and not if NO_COLOR is set.
- The exit code is 0 after `quit` or the end of input, 1 if the input can't be read, and 2 for a bad
  command line.
