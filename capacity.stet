// Answers the airline's question: how many seats can one board serve?

pub module

must only panic explicitly

import ./flight { Row, can_be_refused_for, play_scripts }
import ./script
import ./seatback { Board, Fault, Game, Hardware, Refusal, Report }

pub type Press = script.Press
pub type Action = script.Action
pub type Change = script.Change
pub type Passenger = script.Passenger

// Why the board couldn't serve one more seat.
pub type Limit = missed_frames | too_many_screens | too_few_cycles

// One seat's counted misses, and its passenger's position in the list.
pub data Missed { passenger: Size, misses: Size }

pub data Capacity {
  seats: Size,
  limit: Limit,

  // If the limit is missed frames, the lowest seat that missed most in the row that failed.
  missed_most: Missed? = none,
}

// A game that crashes misses frames on any board, so it would say nothing about this one's
// capacity.
pub data Crashed { passenger: Size, fault: Fault }

Crashed is Shown {
  fn text(self) -> Text { "passenger {@passenger}'s game crashed: {@fault}" }
}

// Seats the passengers on a new board, and returns it as it is after that many frames. Games that
// name no allowance get the largest share that leaves room for every start. It fails if the row or
// one of its changes is refused even with a share of 1.
pub fn play(hardware: Hardware, passengers: [Passenger], frames: Size) -> Board fails Refusal {
  claim if succeeds {
    result.seat_count() == passengers.size and result.frames == frames
  }

  // Only a passenger who quits has empty turns.
  claim if succeeds {
    every seat, passenger in passengers {
      passenger.quits() or result.report(seat).frames_empty == 0
    }
  }

  // It fails just when the board refuses the row or a start, which is never for an announcement.
  claim fails == (Board.new failed _ or Board.start failed _)
  claim if fails refusal { can_be_refused_for(refusal, hardware, passengers.size) }

  // The board has this hardware, and each seat has its own passenger's game, presses and changes.
  claim before Board.new(chosen, games) { chosen == hardware and are_own_games(games, passengers) }

  claim before Board.press(board, seat, button) { passengers[seat].holds(button, board.frames) }
  claim before Board.release(board, seat, button) {
    not passengers[seat].holds(button, board.frames)
  }

  claim before Board.start(board, seat, game) {
    passengers[seat].changes.has(Change { frame: board.frames, action: :start(game) })
  }

  claim before Board.quit(board, seat) {
    passengers[seat].changes.has(Change { frame: board.frames, action: :quit })
  }

  play_scripts(hardware, Row { passengers, seats: passengers.size }, frames).board
}

// Plays longer and longer rows, repeating the passengers in order, and stops at the first that's
// refused or misses a frame. A longer row might happen to do better, but nobody could rely on it.
// A miss or a crash counts only if its game's frame began within the frames that are asked for.
pub fn measure(hardware: Hardware, passengers: [Passenger], frames: Size) -> Capacity
    fails Refusal | Crashed {
  // With no frame to judge, any game would pass.
  require frames > 0

  // No row up to the answer has a single counted miss or crash.
  claim if succeeds {
    every seats in 1..=result.seats {
      play_row(hardware, passengers, seats, frames) returns trial
        and not has_missed(trial)
        and not has_crashed(trial)
    }
  }

  // Nor is any frame left unjudged: each seat has had all of its frames drawn, apart from the
  // turns for which its passenger left it empty.
  claim if succeeds {
    every seats in 1..=result.seats {
      play_row(hardware, passengers, seats, frames) returns trial
        and has_shown(trial, passengers, frames)
    }
  }

  // One more seat is too many, for the reason that's given.
  claim if succeeds {
    match result.limit {
      :too_many_screens => result.seats == hardware.ticks_per_frame
      :too_few_cycles =>
        play_row(hardware, passengers, result.seats + 1, frames) fails :too_few_cycles
      :missed_frames => play_row(hardware, passengers, result.seats + 1, frames) returns trial
        and has_missed(trial)
        and not has_crashed(trial)
    }
  }

  // Only that reason names anybody, and it's whoever missed most in the row that failed.
  claim if succeeds {
    (result.missed_most is not none) == (result.limit is :missed_frames)
  }

  claim if succeeds and result.missed_most is some(named) {
    play_row(hardware, passengers, result.seats + 1, frames) returns trial
      and any seat in 0..trial.counted.size {
        seat % passengers.size == named.passenger
          and trial.counted[seat].frames_missed == named.misses
          and has_missed_most(trial, seat)
      }
  }

  // It gives no answer only if the board is too fast, there's no game, or one is too large or has
  // crashed.
  claim if fails Refusal(refusal) {
    refusal is :program_too_large(_) | :too_fast or passengers.is_empty()
  }

  claim if fails Crashed { passenger, fault } {
    any seats in 1..=hardware.ticks_per_frame {
      play_row(hardware, passengers, seats, frames) returns trial and any seat in 0..seats {
        seat % passengers.size == passenger
          and trial.counted[seat].first_crash == fault
          and every lower in 0..seat { trial.counted[lower].first_crash is none }
      }
    }
  }

  if passengers.is_empty() { fail Refusal.no_seats }

  for seats in 0..Int(hardware.ticks_per_frame) {
    trial = play_row(hardware, passengers, seats + 1, frames) catch refusal {
      if refusal is :too_few_cycles { return Capacity { seats, limit: :too_few_cycles } }
      fail refusal
    }

    for seat, report in trial.counted {
      if report.first_crash is some(fault) {
        fail Crashed { passenger: seat % passengers.size, fault }
      }
    }

    if trial.counted.find_max_by(report => report.frames_missed) is some(seat) {
      most = Missed { passenger: seat % passengers.size, misses: trial.counted[seat].frames_missed }
      if most.misses > 0 {
        return Capacity { seats, limit: :missed_frames, missed_most: most }
      }
    }
  }

  Capacity { seats: hardware.ticks_per_frame, limit: :too_many_screens }
}

// The board after the extra frames, and each seat's report on the frames that began before them.
type Trial { board: Board, counted: List<Report> } where counted.size == board.seat_count()

// Plays until each game's last frame has been due. That takes one frame more, since a frame that
// starts at one turn is due at the next, or two more at half rate. No change is made in those.
fn play_row(hardware: Hardware, passengers: [Passenger], seats: Size, frames: Size) -> Trial
    fails Refusal {
  require not passengers.is_empty()
  claim before Board.start(board, _, _) { board.frames < frames }
  claim before Board.quit(board, _) { board.frames < frames }
  claim if succeeds {
    result.board.frames == frames + extra_frames(passengers, seats, frames)
      and result.counted.size == seats
  }

  claim if succeeds and not has_missed(result) { has_shown(result, passengers, frames) }
  claim if fails refusal { can_be_refused_for(refusal, hardware, seats) }

  has_half_rate = passengers.first_items(seats).any(each => has_half_rate_game(each, frames))
  extra = if has_half_rate { 2 } else { 1 }
  var flight = play_scripts(hardware, Row { passengers, seats }, frames)
  var counted = List.filled_by(seats, seat => flight.board.report(seat))
  for done in 0..extra {
    invariant identical(flight.row, Row { passengers, seats })
      and flight.board.frames == frames + done
    invariant counted.size == seats
    invariant every seat, report in counted {
      report.frames_drawn + report.frames_missed + report.frames_empty >= frames
        and (report.frames_empty == 0 or passengers[seat % passengers.size].quits())
    }

    invariant every seat, report in counted {
      if flight.board.seats[seat].began_in < frames { report == flight.board.report(seat) }
    }

    // Each seat's last frame has been drawn or missed, or will be due in the frames that are left.
    invariant every seat in 0..seats {
      flight.board.seats[seat].began_in >= frames
        or flight.board.seats[seat].is_empty()
        or flight.board.report(seat).frames_missed > 0
        or done + Int(flight.board.seats[seat].will_rest) < extra
    }

    flight.play_frame()

    // A game that has begun another frame was ready at this turn, so its last report is complete.
    counted = List.filled_by(seats, seat => {
      if flight.board.seats[seat].began_in < frames {
        flight.board.report(seat)
      } else {
        counted[seat]
      }
    })
  }

  Trial { board: flight.board, counted }
}

fn has_half_rate_game(passenger: Passenger, frames: Size) -> Bool {
  passenger.game.rate is :half or passenger.changes.any(change => {
    change.frame < frames and change.action is :start(game) and game.rate is :half
  })
}

// The claims above are written in terms of these definitions.

// How many more frames it takes for the last frame of a row's slowest game to fall due.
spec fn extra_frames(passengers: [Passenger], seats: Int, frames: Int) -> Int {
  has_half_rate = any seat in 0..seats {
    passengers[seat % passengers.size].loads_half_rate_before(frames)
  }

  if has_half_rate { 2 } else { 1 }
}

// Each game is its passenger's, and those that name no allowance have the same one, of 1 or more.
spec fn are_own_games(games: [Game], passengers: [Passenger]) -> Bool {
  games.size == passengers.size and any share: u32 {
    share >= 1 and every seat, game in games {
      own = passengers[seat].game
      game == Game { ..own, allowance: own.allowance else share }
    }
  }
}

spec fn has_missed(trial: Trial) -> Bool {
  any report in trial.counted { report.frames_missed != 0 }
}

// No seat has missed more than this one, and no lower seat as many.
spec fn has_missed_most(trial: Trial, seat: Int) -> Bool {
  misses = trial.counted[seat].frames_missed
  every other, report in trial.counted {
    report.frames_missed < misses or (report.frames_missed == misses and other >= seat)
  }
}

// A game's last frame has been drawn once it has begun another.
spec fn has_shown(trial: Trial, passengers: [Passenger], frames: Int) -> Bool {
  every seat, report in trial.counted {
    report.frames_drawn + report.frames_empty >= frames
      and (trial.board.seats[seat].began_in >= frames or trial.board.seats[seat].is_empty())
      and (report.frames_empty == 0 or passengers[seat % passengers.size].quits())
  }
}

spec fn has_crashed(trial: Trial) -> Bool {
  any report in trial.counted { report.first_crash is not none }
}
