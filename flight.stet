// Plays a row's scripts on a board.

import ./script { Passenger, Script }
import ./seatback { Board, Button, Game, Hardware, Refusal }
import ./sharing { share_for }

// Seats that are filled by repeating the passengers in order. They're borrowed, so that a longer
// row takes no more copies of their programs.
pub data Row { passengers: [Passenger], seats: Size } where seats == 0 or not passengers.is_empty()

pub fn Row.passenger(self, seat: Size) -> read Passenger {
  require seat < @seats
  claim if seat < @passengers.size { identical(result, @passengers[seat]) }

  @passengers[seat % @passengers.size]
}

// A board, and how far it has got through its passengers' scripts.
pub type Flight { pub readonly row: Row, pub readonly board: Board, scripts: List<Script> }
  claim @board.seat_count() == @row.seats and @scripts.size == @row.seats and not @board.is_frozen
  claim every seat, script in @scripts {
    script.frame <= @board.frames and identical(script.passenger, @row.passenger(seat))
  }

  // Only those who quit have had an empty seat.
  claim every seat in 0..@row.seats {
    @row.passenger(seat).quits() or @board.seats[seat].is_never_empty()
  }

// Plays that many frames on a new board. The flight can then go on, with its presses but with no
// more changes.
pub fn play_scripts(hardware: Hardware, row: Row, frames: Size) -> Flight fails Refusal {
  claim if succeeds {
    identical(result.row, row) and result.board.frames == frames and result.has_own_rates(frames)
  }

  claim if fails refusal { can_be_refused_for(refusal, hardware, row.seats) }

  scripts = List.filled_by(row.seats, seat => Script(row.passenger(seat), frames))
  share = share_for(hardware, scripts)
  games = List.filled_by(row.seats, seat => {
    game = row.passenger(seat).game
    Game { ..game, allowance: game.allowance else share }
  })

  prove every seat, game in games {
    own = row.passenger(seat).game
    game == Game { ..own, allowance: own.allowance else share }
  }

  var flight = Flight { row, board: Board(hardware, games), scripts }
  for frame in 0..frames {
    invariant identical(flight.row, row)
      and flight.board.frames == frame
      and flight.has_own_rates(frames)

    flight.make_changes()
    flight.play_frame()
  }

  flight
}

// Makes the coming frame's changes, seat by seat.
fn Flight.make_changes(edit self) fails Refusal {
  claim identical(@row, old @row) and @board.frames == old @board.frames
  claim every end: Int {
    if end > @board.frames and (old self).has_own_rates(end) { @has_own_rates(end) }
  }

  claim if fails refusal { refusal is :too_few_cycles | :program_too_large(_) }

  for seat in 0..@scripts.size {
    changes = @scripts[seat].read_changes(@board.frames)

    // Each is this seat's own passenger's. Saying so makes the proof of playing four times quicker.
    prove every change in changes { @row.passenger(seat).changes.has(change) }
    for change in changes {
      match change.action {
        :start(game) => @board.start(seat, game)
        :quit => @board.quit(seat)
      }
    }
  }
}

// Plays a frame with its presses, and makes no changes.
pub fn Flight.play_frame(edit self) {
  claim identical(@row, old @row) and @board.frames == old @board.frames + 1
  claim every seat in 0..@row.seats {
    @board.seats[seat].rate == (old @board).seats[seat].rate
      and @board.seats[seat].has_had_turn((old @board).seats[seat], old @board.frames)
  }

  for seat in 0..@scripts.size {
    for button in Button.all {
      if @scripts[seat].holds(button, @board.frames) {
        @board.press(seat, button)
      } else {
        @board.release(seat, button)
      }
    }
  }

  @board.run_frame()
}

// The claims here and on playing and measuring are written in terms of these definitions.

// The reasons for which a flight of this many seats can be refused. It has no announcements.
pub spec fn can_be_refused_for(refusal: Refusal, hardware: Hardware, seats: Int) -> Bool {
  refusal is :too_few_cycles | :program_too_large(_) | :too_fast
    or seats == 0
    or seats > hardware.ticks_per_frame
}

// A seat's game is at half rate only if its passenger loads one before this frame.
pub spec fn Flight.has_own_rates(self, end: Int) -> Bool {
  every seat in 0..@row.seats {
    if @board.seats[seat].rate is :half { @row.passenger(seat).loads_half_rate_before(end) }
  }
}
