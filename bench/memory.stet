// Fails if measuring a script of many large starts takes much more memory than the script does.
import seatback { Game, Hardware }
import unix
import ../assembler { assemble }
import ../capacity { Capacity, Change, Passenger }

fn peak_bytes() -> Int {
  :ok(_, _, bytes) = Process.resource_usage() else panic("the system says how much memory is used")
  bytes
}

fn main() -> u8 {
  idle = assemble("show\njump 0")
  padded = Game { program: idle + List.filled(16_384 - idle.size, u8(0)) }
  passenger = Passenger {
    game: Game { program: idle },
    changes: List.filled_by(1000, frame => Change { frame, action: :start(padded) }),
  }

  found = capacity.measure(Hardware {}, [passenger], 1000)
  if found != (Capacity { seats: 32, limit: :too_many_screens }) { panic("it measured {found}") }

  Console.print("measuring 16 MB of programs in 32 seats takes {peak_bytes() / 1_000_000} MB")
  if peak_bytes() < 100_000_000 { 0 } else { 1 }
}
