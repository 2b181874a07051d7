# Notes

## Open questions about the spec
None.

## Rules that must always hold
1. Whatever my neighbors run, start or quit, they can't change my game's memory, my allowance or my
   savings. I get my guaranteed cycles, and what I don't use is kept for me.
2. Spare cycles go first to the seat that is nearest to missing a frame.
3. An announcement freezes every game on the same tick, and mine carries on from where it stopped.
4. Switching seats copies no memory.
5. The figures are honest: the board never spends more cycles than it has, and each of my turns at
   the tile unit is counted exactly once, as drawn, missed or empty.
6. No program, however broken, can crash or hang the board.
7. My program's bytes, or its error and line number, don't depend on which line ends my editor writes.
8. My new game finds nothing of the one before it: its memory and registers are just as at power-on.
9. My half-rate game never misses a frame if each of its frames fits in two frames' worth of its
   allowance.
10. Measuring counts every miss and crash of a frame that began within the frames that I asked for, and
    no other. A late frame belongs where it began.
11. On any board that's accepted, no total overflows in 24 hours of flight, at 60 frames a second.

## Other rules that a user would notice
- **Power-on.** Any other reason for refusing a row comes before `:too_fast`, and a refused start comes
  after it. A game begins at its seat's next turn after power-on or a start, and saves its allowance until
  then. That turn draws its memory as loaded, and counts as drawn.
- **Rests.** A rest counts as drawn whether the game is ready, working or crashed. It leaves the game's
  buttons as they are, and keeps its taps for its next frame. A ready game goes on waiting.
- **Starts and quits.** Either one stops the seat's game at once, even if it's hung or crashed, and
  cancels a coming rest. The last picture stays up until the seat's next turn, which doesn't move. A new
  game doesn't inherit the last one's rate. An empty seat runs nothing, its memory reads as zeros, its
  turns blank it to color 0, and it can be quit again.
- **Allowances.** A new game's allowance replaces its seat's from the next tick, and has to fit beside
  every other seat's, empty or not. A seat with an allowance of 0 runs on spare cycles and savings. A game
  that names none gets at least 1, or its row or its start is refused.
- **Savings.** They never expire, and an empty seat keeps its allowance and goes on saving it. The room
  that's kept for spending them is spare when it isn't used.
- **Spare cycles.** They aren't charged to a seat's credit. If the nearest seat's next instruction
  doesn't fit in what's left, those few cycles go idle.
- **Crashes.** A crashed game's last picture stays up, and it misses every turn but a coming rest, until
  a start or a quit.
- **Buttons.** Pressing a button that's already down isn't a tap. Held buttons stay held through a start
  or a quit.
- **Announcements.** They don't nest, so one `end_announcement` resumes the board. Frozen ticks earn no
  allowance and count toward no frame. A tap during one is dropped, but a button that's pressed during one
  counts if it's still down when the game's next frame starts.
- **Scripts.** A passenger's changes may be listed in any order. A frame's changes come before its
  presses, seat by seat from 0, and in listed order within a seat. The first that's refused fails the play.
  If no share of 1 or more will do, the refusal is the one that a share of 1 meets first. Ignored changes
  don't lower the share.
- **Measuring's rows.** It stops at the first row that fails, even if a longer one might pass, and never
  plays the passengers beyond that row. It treats a refused change like a row that's refused at power-on,
  whatever crashed or was missed before it. In a row that isn't refused, any counted crash fails it, even
  if that game was later replaced. It gives the first crash of the lowest seat that had a counted one.
- **Measuring's extra frames.** It plays one frame more than it's asked for, so that each game's last
  frame falls due, or two more for a row in which a half-rate game is ever loaded. A game that's replaced
  at once was loaded, and one whose start is ignored wasn't. In those frames, nobody starts or quits,
  buttons are pressed as scripted, and every game runs on and takes its cycles.
- A shift by 16 or more gives 0.
