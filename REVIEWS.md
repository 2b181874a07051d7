# Reviews

## 2027-01-08, after half rate (ffc330a)
**No bug found.**

### What was tried
All of it through a separate package that imports this one.
- 4,000 random rows on small boards, against a second emulator that was written for the review. They mixed
  both rates, broken programs, taps, starts, quits and announcements on any tick, and unsorted scripts for
  `capacity.play` and `capacity.measure`. Every report, memory, picture, refusal and capacity agreed.
- 4,000 more with no half-rate game, which gave the same answers before the ticket (aac727c) and after.
- The assembler on 3,000 sources built from known bytes, about 90 odd ones, and one of 500,000 lines.
- PNG files of 1 to 32 random screens, decoded and compared pixel by pixel.
- README.md's example and the demo. An hour of random presses on each demo game, at both rates, gave no
  crash and no miss.
- Boards with no ticks or no cycles, and scripts that reach frame 2^56 - 1. Ten hours of 32 seats took
  43 seconds, and two frames of 65,535 seats took 54.

### For the owner to decide
These follow README.md and NOTES.md, but could hurt a user. The hardware is the default unless it's given.
1. **Measuring doesn't judge a frame that a start or a quit abandons.** Over 120 frames, life gives 32
   seats if it's quit at frame 6, and 14 if it's quit at frame 7. At half rate, a game that never shows
   anything can pass: `jump 0`, started again every second frame, gives 32 seats, and its report after
   60 frames has 60 drawn and 0 missed. Should abandoned frames and rests have counts of their own?
2. **A hung game costs its neighbors frames, at half rate too.** Beside `jump 0` at either rate, seats of
   life in a row of 14 miss 17 of 120 frames, and beside an idle game they miss none. They still get
   their guaranteed cycles.
3. **One game's rate changes how far the others are measured.** Over 5 frames, an idle game and 31 of life
   give 32 seats. With the idle game at half rate they give 15, since the second extra frame reaches
   life's busiest. Also, half rate needs about twice as many frames to reach a game's busiest: life gives
   32 seats over 10 frames and 22 over 11, where 6 are enough at full rate.
4. **A very fast board panics on savings alone.** With `cycles_per_tick: 4294967295`, which a caller might
   use for "no limit", one idle game panics after about 524,000 frames, or 2.4 hours of flight. With
   `ticks_per_frame: 65535` too, it panics in frame 257.
5. **Measuring a script of many large starts takes much memory.** A 16 KiB program started in each of
   3,600 frames takes about 2 GB to reach 32 seats.
