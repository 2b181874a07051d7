# Notes

## Open questions about the spec
- **How fast may carried allowances be spent?** The spec carries unused allowances forward, and also
  guarantees each seat its cycles. A seat that spent all its savings at once would take its
  neighbors' cycles. So savings never expire, but a seat spends at most `catch_up_cycles` of them in
  a tick, and the board keeps that much room for every seat. Room that isn't used is spare.
- **Who is nearest to missing a frame?** The board can't know how much work a game has left. So it's
  the seat with an unfinished frame whose turn at the tile unit comes soonest.

## Rules that must always hold
1. Nobody else's game can change my game's memory.
2. I get my guaranteed cycles, whatever the other games do, and what I don't use is kept for me.
3. Spare cycles go first to the seat that is nearest to missing a frame.
4. An announcement freezes every game on the same tick, and mine carries on from where it stopped.
5. Switching seats copies no memory.
6. The figures are honest: the board never spends more cycles than it has, and each of my turns at
   the tile unit is counted as either drawn or missed.
7. No program, however broken, can crash or hang the board.
