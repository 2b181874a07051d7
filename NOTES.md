# Notes

## Open questions about the spec
None.

## Rules that must always hold
1. Nobody else's game can change my game's memory.
2. I get my guaranteed cycles, whatever the other games do, and what I don't use is kept for me.
3. Spare cycles go first to the seat that is nearest to missing a frame.
4. An announcement freezes every game on the same tick, and mine carries on from where it stopped.
5. Switching seats copies no memory.
6. The figures are honest: the board never spends more cycles than it has, and each of my turns at
   the tile unit is counted as either drawn or missed.
7. No program, however broken, can crash or hang the board.
8. My program's bytes, or its error and line number, don't depend on which line ends my editor writes.

## Other rules that a user would notice
- Seats are numbered from 0, and their turns are spread evenly over the frame in that order.
- A game starts at its first turn, which draws its memory as loaded and counts as a drawn frame. So
  it has a whole frame for its first picture, and saves its allowance until then.
- A late game carries on with the frame that it missed, and shows it at a later turn.
- A bad opcode, an address outside the seat's memory or a division by zero crashes that game for
  good. Its last picture stays up, and it misses every later frame.
- A shift by 16 or more gives 0.
- Savings never expire. A seat spends at most `catch_up_cycles` of them in a tick, and the board keeps
  that much room for every seat. Room that isn't used is spare.
- The seat nearest to missing a frame is the unfinished one whose turn comes soonest.
- A hung game keeps its place in the line for spare cycles, since the board can't tell it from a slow
  one.
- Spare cycles aren't charged to a seat's credit. If the nearest seat's next instruction doesn't fit
  in what's left, those few cycles go idle.
- A seat with an allowance of 0 is guaranteed nothing, and runs on spare cycles alone. A game that names
  no allowance gets at least 1, or its row is refused.
- A game's buttons change only when it starts a frame. A tap since its last frame shows for one.
  Pressing a button that's already down isn't a tap.
- A tap during an announcement is dropped. A button that's pressed during one counts if it's still
  down when the game's next frame starts.
- Announcements don't nest: one `end_announcement` resumes the board. Frozen ticks earn no allowance
  and count toward no frame.
- `capacity.measure` stops at the first row that fails, even if a longer one might pass, and fails if
  a game crashes. It never plays the passengers beyond that row.
- `capacity.measure` plays one frame more than it's asked for, so that each game's last frame falls
  due. A game that crashes in that extra frame fails it too.
