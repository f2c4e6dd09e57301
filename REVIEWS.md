# Reviews

## 2027-01-08, of fb3d12d

No bug was found.

### What was tried

All of it was played through the built program.

- About 370,000 random moves on small friends' puzzles, against a separate model that tries every
  way of lighting a row. It checked rows, wirings, `set`, `check`, `nudge`, `fuses`, hints, pictures,
  best signs and the map, and agreed every time.
- Every size of box at the twelve motels, 300 random ones and 800 friends' puzzles, and 8,000 puzzles
  made from a known sign. None was refused a box that its known sign fits.
- Following `nudge` to the last blank on par's row, at each size of box that the twelve motels accept.
- Odd numbers after `fuses`, `set` and `go`, rows that spell commands, other alphabets, CRLF, bad
  command lines, and the program piped into itself.
- Nine messages of 20,000 letters (12 s), a row of 1,200,000 (10 s to judge), and hard rows of up to
  1,000 (3 s and 350 MB at most).
- A hill climb for slow nudges within 30 letters at motels 11 and 12. It found nothing slower than
  the first case in test/advice.sh. That took 2 s from `stet build` here, where README.md says about
  one. A release wasn't timed.

### For the owner to decide

README.md or NOTES.md allows each of these, but a player could be hurt by it.

1. **A smaller box can hide a score, even for a sign that it has enough fuses for.** `hotelmotel`,
   `1111133333`, `fuses 2`, `map`: the sign uses two fuses and would be right on par, but the motel
   looks unsolved. `fuses 3` brings it back. The ticket says that the best sign stays. This is the
   open question in NOTES.md.
2. **Any `set` drops the part of a draft that was set aside, with no warning.** `hmotel`, `123333`,
   `fuses 2` says "A bigger box brings it back." After `set 1 1`, which changes nothing that's shown,
   `fuses 3` gives the draft `12____`. The best sign is kept, but an unfinished draft's fuses are
   gone for good. By NOTES.md, a nudge's step does the same, though `help` says that it costs nothing.
3. **A bigger box can make par worse.** `friend heated stars, air con stars, stars, air con, hot meals
   heated, 5` has par 24. `fuses 6` makes it 25, with an answer that uses only four fuses. This was 1
   of the 800 friends' puzzles, and never happened at the program's own motels.
4. **`nudge` can give up on the program's own answer.** After `friend free ice, low rates, lobster,
   tacos, toast, ranch, beds, steam, hotel`, type par's row,
   `LOWRATESFREEICELOBSTERTOASTTACOSRANCHSTEAMHOTELBEDS`. `nudge` says "I can't tell.", though each
   message just needs a fuse of its own. This was 1 of 130 such puzzles.
