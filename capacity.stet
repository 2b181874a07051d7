// Answers the airline's question: how many seats can one board serve?

pub module

import ./seatback { Board, Button, Fault, Game, Hardware, Refusal }

// A button that's held down from one frame until just before another.
pub data Press { button: Button, from: Size, until: Size }

pub data Passenger { game: Game, presses: List<Press> = [] }

// Why the board couldn't serve one more seat.
pub type Limit = missed_frames | too_many_screens | too_few_cycles

pub data Capacity { seats: Size, limit: Limit }

// A game that crashes misses frames on any board, so it would say nothing about this one's
// capacity.
pub data Crashed { passenger: Size, fault: Fault }

Crashed is Shown {
  fn text(self) -> Text { "passenger {@passenger}'s game crashed: {@fault}" }
}

// Seats the passengers on a new board, and returns it as it is after that many frames.
pub fn play(hardware: Hardware, passengers: [Passenger], frames: Size) -> Board fails Refusal {
  var board = Board(hardware, passengers.map(passenger => passenger.game))
  for frame in 0..frames {
    for seat, passenger in passengers {
      for button in Button.all {
        if passenger.holds(button, frame) {
          board.press(seat, button)
        } else {
          board.release(seat, button)
        }
      }
    }

    board.run_frame()
  }

  board
}

fn Passenger.holds(self, button: Button, frame: Size) -> Bool {
  @presses.any(press => press.button == button and press.from <= frame < press.until)
}

// Plays longer and longer rows, repeating the passengers in order, and stops at the first that's
// refused or misses a frame. A longer row might happen to do better, but nobody could rely on it.
pub fn measure(hardware: Hardware, passengers: [Passenger], frames: Size) -> Capacity
    fails Refusal | Crashed {
  if passengers.is_empty() { fail Refusal.no_seats }

  for seats in 0..Int(hardware.ticks_per_frame) {
    row = List.filled_by(seats + 1, seat => passengers[seat % passengers.size])
    board = play(hardware, row, frames) catch refusal {
      if refusal is :too_few_cycles { return Capacity { seats, limit: :too_few_cycles } }
      fail refusal
    }

    reports = List.filled_by(row.size, seat => board.report(seat))
    for seat, report in reports {
      if report.crash is some(fault) { fail Crashed { passenger: seat % passengers.size, fault } }
    }

    if reports.any(report => report.frames_missed > 0) {
      return Capacity { seats, limit: :missed_frames }
    }
  }

  Capacity { seats: hardware.ticks_per_frame, limit: :too_many_screens }
}
