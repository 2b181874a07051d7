// Fails if the memory that scripted programs take grows with the number of seats. The peak only
// rises, so each shape of script needs a run of its own.
import seatback { Game, Hardware }
import unix
import ../assembler { assemble }
import ../capacity { Capacity, Change, Passenger }

type Shape = one_in_each_frame | unsorted_in_few_frames | three_passengers | mostly_ignored

const starts = 1000
const program_size = 16_384

// The passengers, who have the same starts in all in each shape, and the frames to measure.
fn Shape.script(self) -> (List<Passenger>, Size) {
  match self {
    :one_in_each_frame => ([starting(starts, at => at)], starts)
    :unsorted_in_few_frames => ([starting(starts, at => at * 7 % 10)], 10)
    :three_passengers => (List.filled_by(3, _ => starting(starts / 3, at => at / 4)), 100)
    :mostly_ignored => ([starting(starts, at => at)], 10)
  }
}

fn starting(count: Size, frame_of: fn(Size) -> Size) -> Passenger {
  idle = assemble("show\njump 0")
  padded = Game { program: idle + List.filled(program_size - idle.size, u8(0)) }
  Passenger {
    game: Game { program: idle },
    changes: List.filled_by(count, at => Change { frame: frame_of(at), action: :start(padded) }),
  }
}

fn peak_after_measuring(passengers: [Passenger], frames: Size, seats: u16) -> Int {
  found = capacity.measure(Hardware { ticks_per_frame: seats }, passengers, frames)
  if found != (Capacity { seats, limit: :too_many_screens }) { panic("every seat is served") }
  :ok(_, _, bytes) = Process.resource_usage() else panic("the system says how much memory is used")
  bytes
}

fn main() -> u8 {
  [name] = Env.args() else panic("the one argument is a shape")
  shape = Shape.all.first_where(each => name == each.name) else panic("there's such a shape")
  (passengers, frames) = shape.script()
  few = peak_after_measuring(passengers, frames, 3)
  many = peak_after_measuring(passengers, frames, 32)
  Console.print("{shape}: 3 seats take {few / 1_000_000} MB, and 32 take {many / 1_000_000} MB")

  // The other 29 seats need their banks and screens, but not one more copy of the programs.
  if many - few < starts * program_size and many < 100_000_000 { 0 } else { 1 }
}
