# Notes

## Open questions about the spec
None.

## Rules that must always hold
1. Nobody else's game can change my game's memory.
2. I get my guaranteed cycles, whatever the other games do, and what I don't use is kept for me.
3. Spare cycles go first to the seat that is nearest to missing a frame.
4. An announcement freezes every game on the same tick, and mine carries on from where it stopped.
5. Switching seats copies no memory.
6. The figures are honest: the board never spends more cycles than it has, and each of my turns at
   the tile unit is counted exactly once, as drawn, missed or empty.
7. No program, however broken, can crash or hang the board.
8. My program's bytes, or its error and line number, don't depend on which line ends my editor writes.
9. My new game finds nothing of the one before it: its memory and registers are just as at power-on.
10. Whatever my neighbors start or quit, my memory, allowance and savings are untouched, and I still
    get my guaranteed cycles.
11. My half-rate game never misses a frame if each of its frames fits in two frames' worth of its
    allowance.
12. Measuring counts every miss and crash of a frame that began within the frames that I asked for, and
    no other. A late frame belongs where it began.
13. On any board that's accepted, no total overflows in 24 hours of flight, at 60 frames a second.

## Other rules that a user would notice
- Seats are numbered from 0, and their turns are spread evenly over the frame in that order.
- A board with over 10,000,000,000 cycles in a frame is refused as too fast. Any other reason for refusing
  the row at power-on comes first, and a refused start comes after. It fails `capacity.play` and
  `capacity.measure`, and isn't a limit on seats.
- A game begins at its seat's next turn after power-on or a start. That turn draws its memory as loaded
  and counts as a drawn frame. So it has a whole frame for its first picture, and saves its allowance
  until then.
- A game runs at full rate unless it asks for half. A new game doesn't inherit the rate of the last.
- After a turn that starts a half-rate game's frame, the seat's next turn is a rest, and the frame is
  due at the turn after that. Its allowance is earned in every tick, and has to fit, as at full rate.
- A rest counts as drawn, whether the game is ready, working or crashed. It leaves the picture and the
  game's buttons as they are, and keeps its taps for its next frame. A ready game goes on waiting.
- A start or a quit cancels a coming rest.
- A start or a quit stops the seat's game at once, even if it's hung or crashed. The last picture stays
  up until the seat's next turn, the abandoned frame isn't a miss, and no seat's turn moves.
- After a quit, a seat is empty until its next start. It runs nothing, its memory reads as zeros, and
  each of its turns blanks its screen to color 0 and counts as empty. An empty seat can be quit again.
- A start or a quit is refused during an announcement. Otherwise a start is refused if its program is
  too large, or else if there are too few cycles. A refusal changes nothing.
- A late game carries on with the frame that it missed, which is due at every turn until it's drawn,
  at either rate.
- A bad opcode, an address outside the seat's memory or a division by zero crashes that game. Its last
  picture stays up, and it misses every turn but a coming rest, until a start or a quit.
- A report's crash is the present game's, so a start or a quit clears it. Nothing clears the seat's
  first crash of the flight.
- A shift by 16 or more gives 0.
- Savings never expire. A seat spends at most `catch_up_cycles` of them in a tick, and the board keeps
  that much room for every seat. Room that isn't used is spare.
- A seat keeps its savings and its totals for the whole flight. An empty seat keeps its allowance too,
  and goes on saving it.
- A new game's allowance replaces its seat's from the next tick. One that names none asks for the
  seat's present allowance, or for 1 if that is 0. It has to fit in a tick beside every other seat's
  present allowance, empty or not.
- The seat nearest to missing a frame is the unfinished one whose frame is due soonest. No frame is
  due at a rest, so a seat whose next turn is a rest comes after every seat whose next turn isn't.
- A hung game keeps its place in the line for spare cycles, since the board can't tell it from a slow
  one.
- Spare cycles aren't charged to a seat's credit. If the nearest seat's next instruction doesn't fit
  in what's left, those few cycles go idle.
- A seat with an allowance of 0 earns nothing, and runs on spare cycles and on any savings from earlier
  games. A game that names no allowance gets at least 1, or its row or its start is refused.
- A game's buttons change only when it starts a frame. A tap since its last frame shows for one.
  Pressing a button that's already down isn't a tap.
- Held buttons stay held through a start or a quit. Taps from before a start are dropped.
- A tap during an announcement is dropped. A button that's pressed during one counts if it's still
  down when the game's next frame starts.
- Announcements don't nest: one `end_announcement` resumes the board. Frozen ticks earn no allowance
  and count toward no frame.
- A passenger's changes may be listed in any order. A frame's changes come before its presses, seat by
  seat from 0, and in listed order within a seat. The first that's refused fails the play.
- In `capacity.play` and `capacity.measure`, games that name no allowance at power-on get the largest
  equal share with which the row and all of its starts are accepted. Ignored changes don't count. If no
  share of 1 or more will do, the refusal is the one that a share of 1 meets first.
- Changes at or beyond the number of frames that were asked for are ignored, also in the extra frames
  that `capacity.measure` plays.
- `capacity.measure` stops at the first row that fails, even if a longer one might pass. It never plays
  the passengers beyond that row. Empty turns aren't misses.
- The memory that scripted programs take doesn't multiply with the number of seats.
- `capacity.measure` treats a refused change like a row that's refused at power-on, whatever crashed or
  was missed before it. Too few cycles is a limit, and a program that's too large is a failure.
- In a row that isn't refused, any counted crash fails `capacity.measure`, even if that game was later
  replaced. It gives the first crash of the lowest seat that had a counted one.
- `capacity.measure` plays one frame more than it's asked for, so that each game's last frame falls
  due, or two more for a row in which a half-rate game is ever loaded. A game that's replaced at once
  was loaded, and one whose start is ignored wasn't.
- In the extra frames, buttons are pressed as scripted and every game runs on. A frame that begins in
  them isn't judged, though it takes its cycles. One that began before them is judged through all of them.
