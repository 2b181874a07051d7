// Slow, plain versions of playing and measuring, which make the board's calls by hand.
import ./capacity { Capacity, Crashed, Passenger, play }
import ./passengers { full_row, small, stopped_by_cycles, stopped_by_misses }
import ./seatback { Board, Button, Fault, Game, Rate, Refusal, Report }

pub fn expect_as_by_hand(passengers: [Passenger], frames: Size) {
  share = share_by_hand(passengers, frames) catch refusal {
    expect play(small, passengers, frames) fails given and given == refusal
    return
  }

  by_hand = play_by_hand(passengers, frames, share)
  board = play(small, passengers, frames)
  for seat in 0..passengers.size {
    expect board.memory(seat) == by_hand.memory(seat) and board.report(seat) == by_hand.report(seat)
    expect board.allowance(seat) == by_hand.allowance(seat)
  }
}

// Tries every share, from the largest down, on a board that's made by hand.
fn share_by_hand(passengers: [Passenger], frames: Size) -> u32 fails Refusal {
  for share in reverse 2..=small.cycles_per_tick {
    _ = play_by_hand(passengers, frames, share) catch _ { continue }
    return share
  }

  _ = play_by_hand(passengers, frames, 1)
  1
}

fn play_by_hand(passengers: [Passenger], frames: Size, share: u32) -> Board fails Refusal {
  games = passengers.map(p => Game { ..p.game, allowance: p.game.allowance else share })
  var board = Board(small, games)
  for frame in 0..frames {
    change_by_hand(edit board, passengers, frame)
    press_by_hand(edit board, passengers, frame)
    board.run_frame()
  }

  board
}

fn change_by_hand(edit board: Board, passengers: [Passenger], frame: Size) fails Refusal {
  for seat, passenger in passengers {
    for change in passenger.changes {
      if change.frame != frame { continue }
      if change.action is :start(game) { board.start(seat, game) } else { board.quit(seat) }
    }
  }
}

fn press_by_hand(edit board: Board, passengers: [Passenger], frame: Size) {
  for seat, passenger in passengers {
    for button in Button.all {
      if passenger.presses.any(p => p.button == button and p.from <= frame < p.until) {
        board.press(seat, button)
      } else {
        board.release(seat, button)
      }
    }
  }
}

pub type Measured = answer(Capacity) | crashed(Crashed)

pub fn measure_by_hand(passengers: [Passenger], frames: Size) -> Measured {
  for seats in 0..6 {
    row = List.filled_by(seats + 1, seat => copy passengers[seat % passengers.size])
    watched = watch_by_hand(row, frames) catch refusal {
      expect refusal == :too_few_cycles
      return :answer(stopped_by_cycles(seats))
    }

    for seat, seen in watched {
      for (began_in, fault) in seen.crashes {
        if began_in >= frames { continue }
        return :crashed(Crashed { passenger: seat % passengers.size, fault })
      }
    }

    misses = watched.map(seen => seen.misses_began_in.count(began_in => began_in < frames))
    for seat, count in misses {
      if count > 0 and misses.all(other => other <= count) {
        return :answer(stopped_by_misses(seats, seat % passengers.size, count))
      }
    }
  }

  :answer(full_row(6))
}

// A seat that's watched tick by tick, written from README.md. Each miss or crash is put down to the
// frame that its game was in.
type Watched {
  rate: Rate,
  will_rest: Bool = false,
  began_in: Size = 0,
  misses_began_in: List<Size> = [],
  crashes: List<(Size, Fault)> = [],
}

fn Watched.see_tick(edit self, before: Report, after: Report, frame: Size) {
  if before.crash is none and after.crash is some(fault) { @crashes.push((@began_in, fault)) }
  if after.frames_missed > before.frames_missed { @misses_began_in.push(@began_in) }
  if after.frames_drawn > before.frames_drawn {
    if not @will_rest { @began_in = frame }
    @will_rest = not @will_rest and @rate == :half
  }
}

fn watch_by_hand(row: [Passenger], frames: Size) -> List<Watched> fails Refusal {
  var board = play_by_hand(row, 0, share_by_hand(row, frames))
  var seats = row.map(passenger => Watched { rate: passenger.game.rate })
  var has_had_half_rate = seats.any(seat => seat.rate == :half)
  for frame in 0..frames + 2 {
    if frame == frames + 1 and not has_had_half_rate { break }
    if frame < frames {
      change_by_hand(edit board, row, frame)
      for seat, passenger in row {
        for change in passenger.changes.filter(change => change.frame == frame) {
          seats[seat].will_rest = false
          if change.action is :start(game) { seats[seat].rate = game.rate }
          if seats[seat].rate == :half { has_had_half_rate = true }
        }
      }
    }

    press_by_hand(edit board, row, frame)
    for _ in 0..small.ticks_per_frame {
      before = List.filled_by(row.size, seat => board.report(seat))
      board.tick()
      for seat in 0..row.size {
        seats[seat].see_tick(before[seat], board.report(seat), frame)
      }
    }
  }

  seats
}
