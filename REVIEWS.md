# Reviews

## 2027-01-08, after half rate (ffc330a)
**No bug found.**

### What was tried
All of it through a separate package that imports this one.
- 4,000 random rows on small boards, against a second emulator that was written for the review. They mixed
  both rates, broken programs, taps, starts, quits and announcements on any tick, and unsorted scripts for
  `capacity.play` and `capacity.measure`. Every report, memory, picture, refusal and capacity agreed.
- 4,000 more with no half-rate game, which gave the same answers before the ticket (aac727c) and after.
- The assembler on 3,000 sources built from known bytes, about 90 odd ones, and one of 500,000 lines.
- PNG files of 1 to 32 random screens, decoded and compared pixel by pixel.
- README.md's example and the demo. An hour of random presses on each demo game, at both rates, gave no
  crash and no miss.
- Boards with no ticks or no cycles, and scripts that reach frame 2^56 - 1. Ten hours of 32 seats took
  43 seconds, and two frames of 65,535 seats took 54.

### For the owner to decide
These follow README.md and NOTES.md, but could hurt a user. The hardware is the default unless it's given.
1. **Measuring doesn't judge a frame that a start or a quit abandons.** Over 120 frames, life gives 32
   seats if it's quit at frame 6, and 14 if it's quit at frame 7. At half rate, a game that never shows
   anything can pass: `jump 0`, started again every second frame, gives 32 seats, and its report after
   60 frames has 60 drawn and 0 missed. Should abandoned frames and rests have counts of their own?
2. **A hung game costs its neighbors frames, at half rate too.** Beside `jump 0` at either rate, seats of
   life in a row of 14 miss 17 of 120 frames, and beside an idle game they miss none. They still get
   their guaranteed cycles.
3. **One game's rate changes how far the others are measured.** Over 5 frames, an idle game and 31 of life
   give 32 seats. With the idle game at half rate they give 15, since the second extra frame reaches
   life's busiest. Also, half rate needs about twice as many frames to reach a game's busiest: life gives
   32 seats over 10 frames and 22 over 11, where 6 are enough at full rate.
4. **A very fast board panics on savings alone.** With `cycles_per_tick: 4294967295`, which a caller might
   use for "no limit", one idle game panics after about 524,000 frames, or 2.4 hours of flight. With
   `ticks_per_frame: 65535` too, it panics in frame 257.
5. **Measuring a script of many large starts takes much memory.** A 16 KiB program started in each of
   3,600 frames takes about 2 GB to reach 32 seats.

## 2027-01-08, a second look (dd59b97)
**No bug found.**

### What was tried
What the review above left out, again through a separate package that imports this one.
- One argument changed at a time, for eight mixes of the demo's games at both rates: speed, switch cost,
  catch-up, ticks, allowance and frames. A faster board, a cheaper switch or a shorter flight never gave
  fewer seats. The demo's figures for single games are the same over ten minutes as over two seconds.
- About 3,000 boards with a known answer, whose games use exactly their allowance in a frame, or in two at
  half rate. Each gave the number of seats that fits by arithmetic, and no miss.
- 300 random flights in optimized, development, JavaScript and WebAssembly builds, which all agreed.
- Copies of one board in mid-frame, flown in 16 tasks at once with about 2,000 announcements each. They
  ended just as they did one at a time with none.
- Scripts of up to 300,000 starts, most of them tied on four frames. The last listed always won.
- PNG files of up to 20,000 screens, in one column, one row or a grid, decoded and compared.
- About 50 odd lines of assembly: control characters, stray signs, and labels named like instructions or
  registers. The demo run twice, and where it can't save. `stet release`, its guards, and bench/main.stet.

### For the owner to decide
These follow README.md and NOTES.md too. The hardware is the default unless it's given, and measuring is
over 60 frames. "Idle" is `show`, `jump 0`.
1. **Asking for one more cycle can make a nearly idle board measure as 1 seat.** One passenger has idle
   with no allowance. Another has idle with 10, and at frame 3 starts it with 11. Measuring gives 1 seat,
   stopped by too few cycles, even at 1,000,000 cycles to a tick, since the first was given all that was
   left. If the first names 10, it gives 32. Rounding decides too, so a faster board can serve fewer:
   31 of the first and then the second give 32 seats at 2,064 cycles, and 31 at 2,065.
2. **A half-rate game can see separate taps as one long hold.** A game that counts presses of A is given
   ten taps of one frame each. At one tap in every 4 frames it counts 10, in every 3 it counts 6, and in
   every 2 it counts 1. At full rate it counts 10 each time.
3. **A passenger who never plays counts as served.** One who quits at frame 0 and starts `jump 0` at
   frame 60 gives 32 seats, though no game ran. Nothing says that the start was ignored. Presses at frame
   60 aren't ignored, so a game that crashes on one fails the measuring.
4. **The order of the passengers can halve the answer.** Sixteen of life and sixteen of skyway give 14
   seats with life first, 26 with skyway first and 28 by turns. Twenty of skyway and then `jump 0` give
   20 seats, stopped by missed frames, which reads as the board's limit and not as a hung game.
5. **Measuring a whole aircraft takes minutes.** Skyway on 40,000 cycles and 1,024 ticks takes about two
   minutes to reach 1,024 seats, where playing that row takes a quarter of a second.

README.md's `may edit seat.png` has to be indented under a `limits` line, which it doesn't say. On a line
of its own it makes package.stet unreadable. In a project with no limits, the example runs without it.
