// Times the emulator on loads that each lean on one of its parts.
import seatback { Board, Game, Hardware }
import ../assembler { assemble }

const life_source: Str = embed "../demo/games/life.asm"
const skyway_source: Str = embed "../demo/games/skyway.asm"

fn time(name: Str, hardware: Hardware, source: Str, seats: Size, frames: Size) {
  var board = Board(hardware, List.filled(seats, Game { program: assemble(source) }))
  start = Clock.monotonic()
  for _ in 0..frames { board.run_frame() }
  elapsed = Clock.monotonic() - start

  reports = List.filled_by(seats, seat => board.report(seat))
  cycles = reports.sum(report => report.cycles.guaranteed + report.cycles.spare)
  screens = reports.sum(report => report.frames_drawn)
  switches = board.switching_cycles() / hardware.switch_cycles
  Console.print("{name}: {elapsed} for {frames} frames of {seats} seats")
  Console.print(
    "  {cycles.with_commas()} cycles, {screens.with_commas()} screens, {switches.with_commas()} switches"
  )
}

fn main() {
  minutes = 60 * 60
  one_screen = Hardware { cycles_per_tick: 1_000_000, ticks_per_frame: 1 }
  time("processor", one_screen, life_source.replace("show", ""), 1, 1000)
  time("tile unit", Hardware {}, skyway_source, 32, 10 * minutes)
  time("switching", Hardware { cycles_per_tick: 640 }, "again: jump again", 32, 10 * minutes)
  time("a saturated row", Hardware {}, life_source, 32, 10 * minutes)
  huge = Hardware { cycles_per_tick: 40_000, ticks_per_frame: 1024 }
  time("a whole aircraft", huge, skyway_source, 1024, 60)
}
