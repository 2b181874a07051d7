# Notes

## Open questions about the spec
- **How fast may carried allowances be spent?** The spec carries unused allowances forward, and also
  guarantees each seat its cycles. A seat that spent all its savings at once would take its
  neighbors' cycles. So savings never expire, but a seat spends at most `catch_up_cycles` of them in
  a tick, and the board keeps that much room for every seat. Room that isn't used is spare.
  That room can decide how many seats fit: a 0.5 MHz board takes 13 seats of skyway with the default
  of 16, and 25 with the least, 7.
- **Who is nearest to missing a frame?** The board can't know how much work a game has left. So it's
  the seat with an unfinished frame whose turn at the tile unit comes soonest.
- **Should a game that has hung keep getting spare cycles?** It's always unfinished, so today it
  does, and neighbors that rely on spare cycles suffer. On the default board, 13 seats of life miss
  nothing beside an idle or crashed game, and 17 of 120 frames each beside a hung one. They still
  get their guarantees. The alternative is to send a game that has missed several frames in a row to
  the back of the line, which would starve one that's only slow.

## Rules that must always hold
1. Nobody else's game can change my game's memory.
2. I get my guaranteed cycles, whatever the other games do, and what I don't use is kept for me.
3. Spare cycles go first to the seat that is nearest to missing a frame.
4. An announcement freezes every game on the same tick, and mine carries on from where it stopped.
5. Switching seats copies no memory.
6. The figures are honest: the board never spends more cycles than it has, and each of my turns at
   the tile unit is counted as either drawn or missed.
7. No program, however broken, can crash or hang the board.

## Other rules that a user would notice
- Seats are numbered from 0, and their turns are spread evenly over the frame in that order.
- A game starts at its first turn, which draws its memory as loaded and counts as a drawn frame. So
  it has a whole frame for its first picture, and saves its allowance until then.
- A late game carries on with the frame that it missed, and shows it at a later turn.
- A bad opcode, an address outside the seat's memory or a division by zero crashes that game for
  good. Its last picture stays up, and it misses every later frame.
- A shift by 16 or more gives 0.
- Spare cycles aren't charged to a seat's credit. If the nearest seat's next instruction doesn't fit
  in what's left, those few cycles go idle.
- A seat with an allowance of 0 is guaranteed nothing, and runs on spare cycles alone. A game that names
  no allowance gets at least 1, or its row is refused.
- A game's buttons change only when it starts a frame. A tap since its last frame shows for one.
  Pressing a button that's already down isn't a tap.
- A tap during an announcement is dropped. A button that's pressed during one counts if it's still
  down when the game's next frame starts.
- Announcements don't nest: one `end_announcement` resumes the board. Frozen ticks earn no allowance
  and count toward no frame.
- `capacity.measure` stops at the first row that fails, even if a longer one might pass, and fails if
  a game crashes. It never plays the passengers beyond that row.
- `capacity.measure` plays one frame more than it's asked for, so that each game's last frame falls
  due. A game that crashes in that extra frame fails it too.
- A label on the same line as `.org` names the address before the move.
