// Fails if a switch takes long enough to have copied a seat's memory. It times real copies too, so
// that the answer doesn't depend on the machine's speed.
import seatback { Board, Game, Hardware }
import ../assembler { assemble }

const seats = 256

fn main() -> u8 {
  // Each game runs for a few cycles in a tick and never shows a frame, so a tick is mostly
  // switches.
  hardware = Hardware {
    cycles_per_tick: 9 * seats,
    ticks_per_frame: seats,
    switch_cycles: 1,
    catch_up_cycles: 7,
  }

  var board =
    Board(hardware, List.filled(seats, Game { program: assemble("again: div r1, 1\njump again") }))
  board.run_frame()

  // The rounds are short and the best one counts, so a busy machine gives the same answer.
  var switching = 1h, copying = 1h, scratch = copy board.memory(0)
  for _ in 0..500 {
    switches_before = board.switching_cycles()
    start = Clock.monotonic()
    for _ in 0..4 { board.tick() }
    middle = Clock.monotonic()
    for visit in 0..4 * seats { scratch.copy_from(board.memory(visit % seats)) }
    switching = min(switching, middle - start)
    copying = min(copying, Clock.monotonic() - middle)
    if board.switching_cycles() - switches_before < 4 * (seats - 1)
        or scratch != board.memory(seats - 1) {
      panic("each round does the work that's being timed")
    }
  }

  Console.print("{4 * seats} switches take {switching}, and as many copies take {copying}")

  // A copy takes about 30 times as long as a switch, so this leaves room for noise on both sides.
  if switching * 4 < copying { 0 } else { 1 }
}
