// Judges one row for measuring: plays it until every frame that was asked for has been due, and
// says which of its misses and crashes count.

import ./flight { Row, can_be_refused_for, play_scripts }
import ./script { Passenger }
import ./seatback { Board, Hardware, Refusal, Report }

// The board after the extra frames, and each seat's report on the frames that began before them.
pub data Trial { board: Board, counted: List<Report> } where counted.size == board.seat_count()

// Plays a row of this many seats for the frames that are asked for, and then for the extra frames,
// in which no change is made.
pub fn judge_row(hardware: Hardware, passengers: [Passenger], seats: Size, frames: Size) -> Trial
    fails Refusal {
  require not passengers.is_empty()
  claim before Board.start(board, _, _) { board.frames < frames }
  claim before Board.quit(board, _) { board.frames < frames }
  claim if succeeds {
    result.board.frames == frames + frames_until_due(passengers, seats, frames)
      and result.counted.size == seats
  }

  claim if succeeds and not result.has_missed() { result.has_shown(passengers, frames) }
  claim if fails refusal { can_be_refused_for(refusal, hardware, seats) }

  extra = extra_frames(passengers.first_items(seats), frames)
  var flight = play_scripts(hardware, Row { passengers, seats }, frames)
  var counted = List.filled_by(seats, seat => flight.board.report(seat))
  for done in 0..extra {
    invariant identical(flight.row, Row { passengers, seats })
      and flight.board.frames == frames + done
    invariant counted.size == seats
    invariant every seat, report in counted {
      report.frames_drawn + report.frames_missed + report.frames_empty >= frames
        and (report.frames_empty == 0 or passengers[seat % passengers.size].quits())
    }

    invariant every seat, report in counted {
      if flight.board.seats[seat].began_in < frames { report == flight.board.report(seat) }
    }

    // Each seat's last frame has been drawn or missed, or will be due in the frames that are left.
    invariant every seat in flight.board.seats {
      seat.began_in >= frames
        or seat.is_empty()
        or seat.screen.frames_missed > 0
        or done + Int(seat.will_rest) < extra
    }

    flight.play_frame()
    counted =
      List.filled_by(seats, seat => counted_report(flight.board, seat, frames, counted[seat]))
  }

  Trial { board: flight.board, counted }
}

// A miss or a crash counts only if its game's frame began within the frames that were asked for,
// however late it is. A game that has begun a later frame was ready at that turn, so its report
// from before the board's last frame is complete.
fn counted_report(board: Board, seat: Size, frames: Size, earlier: Report) -> Report {
  require seat < board.seat_count()

  if board.seats[seat].began_in < frames { board.report(seat) } else { earlier }
}

// A game's frame that starts at one turn is due at the next, or at half rate at the one after that.
fn extra_frames(seated: [Passenger], frames: Size) -> Size {
  if seated.any(passenger => has_half_rate_game(passenger, frames)) { 2 } else { 1 }
}

fn has_half_rate_game(passenger: Passenger, frames: Size) -> Bool {
  passenger.game.rate is :half or passenger.changes.any(change => {
    change.frame < frames and change.action is :start(game) and game.rate is :half
  })
}

// The claims here and on measuring are written in terms of these definitions.

// How many more frames it takes for the last frame of a row's slowest game to fall due.
spec fn frames_until_due(passengers: [Passenger], seats: Int, frames: Int) -> Int {
  has_half_rate = any seat in 0..seats {
    passengers[seat % passengers.size].loads_half_rate_before(frames)
  }

  if has_half_rate { 2 } else { 1 }
}

pub spec fn Trial.has_missed(self) -> Bool {
  any report in @counted { report.frames_missed != 0 }
}

// No seat has missed more than this one, and no lower seat as many.
pub spec fn Trial.has_missed_most(self, seat: Int) -> Bool {
  misses = @counted[seat].frames_missed
  every other, report in @counted {
    report.frames_missed < misses or (report.frames_missed == misses and other >= seat)
  }
}

// A game's last frame has been drawn once it has begun another.
pub spec fn Trial.has_shown(self, passengers: [Passenger], frames: Int) -> Bool {
  every seat, report in @counted {
    report.frames_drawn + report.frames_empty >= frames
      and (@board.seats[seat].began_in >= frames or @board.seats[seat].is_empty())
      and (report.frames_empty == 0 or passengers[seat % passengers.size].quits())
  }
}

pub spec fn Trial.has_crashed(self) -> Bool {
  any report in @counted { report.first_crash is not none }
}
