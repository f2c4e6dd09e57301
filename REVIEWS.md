# Reviews

## 2027-01-08, of fb3d12d

No bug was found.

### What was tried

All of it was played through the built program.

- About 370,000 random moves on small friends' puzzles, against a separate model that tries every
  way of lighting a row. It checked rows, wirings, `set`, `check`, `nudge`, `fuses`, hints, pictures,
  best signs and the map, and agreed every time.
- Every size of box at the twelve motels, 300 random ones and 800 friends' puzzles, and 8,000 puzzles
  made from a known sign. None was refused a box that its known sign fits.
- Following `nudge` to the last blank on par's row, at each size of box that the twelve motels accept.
- Odd numbers after `fuses`, `set` and `go`, rows that spell commands, other alphabets, CRLF, bad
  command lines, and the program piped into itself.
- Nine messages of 20,000 letters (12 s), a row of 1,200,000 (10 s to judge), and hard rows of up to
  1,000 (3 s and 350 MB at most).
- A hill climb for slow nudges within 30 letters at motels 11 and 12. It found nothing slower than
  the first case in test/advice.sh. That took 2 s from `stet build` here, where README.md says about
  one. A release wasn't timed.

### For the owner to decide

README.md or NOTES.md allows each of these, but a player could be hurt by it.

1. **A smaller box can hide a score, even for a sign that it has enough fuses for.** `hotelmotel`,
   `1111133333`, `fuses 2`, `map`: the sign uses two fuses and would be right on par, but the motel
   looks unsolved. `fuses 3` brings it back. The ticket says that the best sign stays. This is the
   open question in NOTES.md.
2. **Any `set` drops the part of a draft that was set aside, with no warning.** `hmotel`, `123333`,
   `fuses 2` says "A bigger box brings it back." After `set 1 1`, which changes nothing that's shown,
   `fuses 3` gives the draft `12____`. The best sign is kept, but an unfinished draft's fuses are
   gone for good. By NOTES.md, a nudge's step does the same, though `help` says that it costs nothing.
3. **A bigger box can make par worse.** `friend heated stars, air con stars, stars, air con, hot meals
   heated, 5` has par 24. `fuses 6` makes it 25, with an answer that uses only four fuses. This was 1
   of the 800 friends' puzzles, and never happened at the program's own motels.
4. **`nudge` can give up on the program's own answer.** After `friend free ice, low rates, lobster,
   tacos, toast, ranch, beds, steam, hotel`, type par's row,
   `LOWRATESFREEICELOBSTERTOASTTACOSRANCHSTEAMHOTELBEDS`. `nudge` says "I can't tell.", though each
   message just needs a fuse of its own. This was 1 of 130 such puzzles.

## 2027-01-08, of 744f3f3

No bug was found. This review looked where the one above didn't.

### What was tried

All of it was played through the built program, and the times are those of a release.

- Puzzles made from a known sign that **repeats a word**, so that there's no word sign: 11,000 from
  random words, and 424 from notices such as FREE ICE FREE COFFEE FREE PARKING, at each box that the
  sign fits. Cases 1 to 3 below came from these.
- Par against a separate, exact search, at every size of box for the twelve motels and 200 random
  ones. No box was refused that has a sign, and par was the shortest in all but 2 of the 1,908. One
  is motel 11, where `bmoogrlooms`, `12223456664` is rightly scored 1 under par.
- `check` and `nudge` on 3,120 random rows and drafts, in every box that the twelve motels accept.
  Neither gave up.
- 3,000 random motels in one game (1.2 s at most to deal one), and a hill climb for slow nudges within
  30 letters at twelve random motels (0.1 s at most). The slowest known nudge, at motel 11, took
  1.4 s on a busy machine, so README.md's "about a second" is fair.
- A real terminal: color, NO_COLOR, TERM=dumb, pasted lines, arrow keys, Ctrl-C, and Ctrl-D in the
  middle of a line. Also a closed input, a folder as input, a byte-order mark, and mistyped commands.
  Output to a full disk stops it with a message and exit code 101, which NOTES.md doesn't list.

### For the owner to decide

README.md or NOTES.md allows each of these, but a player could be hurt by it. The first three are
the gap that "How good par is" names, which ordinary phrases reach once a message repeats a word.

1. **A spare fuse can be refused as too few.** `friend free coffee, free ice free parking, free
   parking, free ice free coffee, free ice free coffee free parking, 3` has par 28, and `answer` shows
   a sign on three fuses. `fuses 4` then says "I found no sign with so few fuses. 5 would be enough."
   The sign that it has just shown fits that box, and trying a spare fuse is what the ticket asks
   for. A bigger box was refused after a smaller one at 9 of the 424 puzzles.
2. **A box can be refused though my best sign fits it.** `friend hot tub hot meals, hot showers, hot
   meals, hot meals hot showers, hot tub`, then `hot tub hot meals hot showers` and
   `111111222222223333333333`, is right on par with three fuses. `fuses 3` and `fuses 4` both say "I
   found no sign with so few fuses. 5 would be enough." The known sign's own box was refused at 31 of
   the 424 puzzles, and 541 of the 11,000.
3. **Par can be several times the obvious sign, so the score means little.** `friend free ice free
   parking, free ice free coffee, free parking, free coffee free parking, 3` has par 28, and `fuses 4`
   doubles it to 56. It needs no chosen box: `friend free wifi no pets, no smoking, free wifi free
   breakfast no smoking, free breakfast no smoking, free breakfast no pets no smoking` has par 53, and
   103 after `fuses 5`. FREE WIFI FREE BREAKFAST NO PETS NO SMOKING, with a fuse for each notice, works
   in 36. The worst of the 11,000 had par 205 for a sign of 38. So case 3 of the review above can
   cost far more than one letter.
4. **A mistyped command can replace my row and draft.** At motel 1, `hmotel`, `12333_`, and then
   `friend hotel motel` without its comma. That's taken as the row FRIENDHOTELMOTEL, with no word about
   commas, and the draft is gone for good. The line has to hold every message, and a best sign is kept.
