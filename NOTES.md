# Notes

## Open questions
- **How many are "a few" fuses and "several" messages?** We took a fuse box to hold at most 9, so
  that a wiring is one digit under each letter. A puzzle has 2 to 9 messages, since each may need a
  fuse of its own. A message or a sign can be of any length.
- **Does a space in a phrase need a place on the sign?** We took it that only letters do.
- **Who picks the fuses to pull?** We let the player write and wire the sign, and the program find
  the fuses to pull on each night.

## Rules that must always hold
1. A sign only counts if, for every message, some fuses can be pulled so that the lit letters spell
   it exactly, with none left over.
2. Letters on one fuse always go dark together, and a sign never uses a fuse that the box lacks.
3. A sign that works is never turned down, whether it's shorter than par or longer.
4. Par can always be reached: it's the length of a working sign that the program has built.
5. What I'm shown is true: each night's picture is my sign with the named fuses pulled, and my score
   is my sign's length against par.
6. A slip of the keyboard never ends the game or loses my best sign.
