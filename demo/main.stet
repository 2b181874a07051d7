// Flies a row of six seats through an announcement, saves their screens as row.png, and then finds
// how many seats boards of four speeds can serve.
import io
import seatback { Board, Game, Hardware }
import ../assembler { assemble }
import ../capacity { Passenger, Press }
import ../png

const skyway_source: Str = embed "games/skyway.asm"
const bricks_source: Str = embed "games/bricks.asm"
const life_source: Str = embed "games/life.asm"

fn fly_row(games: [Game], names: [Str]) {
  var board = Board(Hardware { cycles_per_tick: 512 }, games + games)
  board.press(3, :down)
  board.press(5, :a)
  for frame in 0..420 {
    if frame == 20 { board.release(3, :down) }
    if frame == 40 { board.release(5, :a) }
    if frame == 100 { board.press(4, :left) }
    if frame == 200 { board.begin_announcement() }
    if frame == 260 { board.end_announcement() }
    board.run_frame()
  }

  Console.print("Seven seconds on a 1 MHz board, one of them frozen for an announcement:")
  Console.print("seat  game    drawn  missed  guaranteed cycles  spare cycles")
  for seat in 0..board.seat_count() {
    report = board.report(seat)
    Console.print(
      "{cell(seat, 4)}  {names[seat % names.size].pad_end(6)}{cell(report.frames_drawn, 7)}"
        + "{cell(report.frames_missed, 8)}{cell(report.cycles.guaranteed, 19)}"
        + cell(report.cycles.spare, 14)
    )
  }

  pictures = List.filled_by(board.seat_count(), seat => copy board.picture(seat))
  io.save("row.png", png.encode(pictures, columns: 3))
  Console.print("Their screens are in row.png.")
}

fn compare_boards(games: [Game], names: [Str]) {
  presses: List<Press> = [
    Press { button: :down, from: 10, until: 40 },
    Press { button: :a, from: 60, until: 90 },
  ]

  passengers = games.map(game => Passenger { game, presses })
  Console.print("\nSeats served with no missed frame, and what stops one more:")
  Console.print("MHz" + names.map(name => name.pad_start(12)).join("") + "mixed".pad_start(12))
  for cycles_per_tick in [u32(256), 512, 1024, 2048] {
    hardware = Hardware { cycles_per_tick }
    var line = (F64(cycles_per_tick) * F64(hardware.ticks_per_frame) * 60.0 / 1e6).to_fixed(1)
    for passenger in passengers { line += capacity_cell(hardware, [passenger]) }
    Console.print(line + capacity_cell(hardware, passengers))
  }
}

fn capacity_cell(hardware: Hardware, passengers: [Passenger]) -> Text {
  found = capacity.measure(hardware, passengers, 120)
  cell(found.seats, 4) + match found.limit {
    :missed_frames => "  misses"
    :too_many_screens => " screens"
    :too_few_cycles => "  cycles"
  }
}

fn cell(number: Int, width: Size) -> Text { number.with_commas().pad_start(width) }

fn main() {
  names = ["skyway", "bricks", "life"]
  games =
    [skyway_source, bricks_source, life_source].map(source => Game { program: assemble(source) })
  fly_row(games, names)
  compare_boards(games, names)
}
