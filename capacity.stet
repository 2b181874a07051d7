// Answers the airline's question: how many seats can one board serve?

pub module

must only panic explicitly

import ./flight { Row, can_be_refused_for, play_scripts }
import ./script
import ./seatback { Board, Fault, Game, Hardware, Refusal }
import ./trial { judge_row }

pub type Press = script.Press
pub type Action = script.Action
pub type Change = script.Change
pub type Passenger = script.Passenger

// Why the board couldn't serve one more seat.
pub type Limit = missed_frames | too_many_screens | too_few_cycles

// One seat's counted misses, and its passenger's position in the list.
pub data Missed { passenger: Size, misses: Size }

pub data Capacity {
  seats: Size,
  limit: Limit,

  // If the limit is missed frames, the lowest seat that missed most in the row that failed.
  missed_most: Missed? = none,
}

// A game that crashes misses frames on any board, so it would say nothing about this one's
// capacity.
pub data Crashed { passenger: Size, fault: Fault }

Crashed is Shown {
  fn text(self) -> Text { "passenger {@passenger}'s game crashed: {@fault}" }
}

// Seats the passengers on a new board, and returns it as it is after that many frames. Games that
// name no allowance get the largest share that leaves room for every start. It fails if the row or
// one of its changes is refused even with a share of 1.
pub fn play(hardware: Hardware, passengers: [Passenger], frames: Size) -> Board fails Refusal {
  claim if succeeds {
    result.seat_count() == passengers.size and result.frames == frames
  }

  // Only a passenger who quits has empty turns.
  claim if succeeds {
    every seat, passenger in passengers {
      passenger.quits() or result.report(seat).frames_empty == 0
    }
  }

  // It fails just when the board refuses the row or a start, which is never for an announcement.
  claim fails == (Board.new failed _ or Board.start failed _)
  claim if fails refusal { can_be_refused_for(refusal, hardware, passengers.size) }

  // The board has this hardware, and each seat has its own passenger's game, presses and changes.
  claim before Board.new(chosen, games) { chosen == hardware and are_own_games(games, passengers) }

  claim before Board.press(board, seat, button) { passengers[seat].holds(button, board.frames) }
  claim before Board.release(board, seat, button) {
    not passengers[seat].holds(button, board.frames)
  }

  claim before Board.start(board, seat, game) {
    passengers[seat].changes.has(Change { frame: board.frames, action: :start(game) })
  }

  claim before Board.quit(board, seat) {
    passengers[seat].changes.has(Change { frame: board.frames, action: :quit })
  }

  play_scripts(hardware, Row { passengers, seats: passengers.size }, frames).board
}

// Judges longer and longer rows, repeating the passengers in order, and stops at the first that's
// refused or misses a frame. A longer row might happen to do better, but nobody could rely on it.
// A miss or a crash counts only if its game's frame began within the frames that are asked for.
pub fn measure(hardware: Hardware, passengers: [Passenger], frames: Size) -> Capacity
    fails Refusal | Crashed {
  // With no frame to judge, any game would pass.
  require frames > 0

  // No row up to the answer has a single counted miss or crash.
  claim if succeeds {
    every seats in 1..=result.seats {
      judge_row(hardware, passengers, seats, frames) returns trial
        and not trial.has_missed()
        and not trial.has_crashed()
    }
  }

  // Nor is any frame left unjudged: each seat has had all of its frames drawn, apart from the
  // turns for which its passenger left it empty.
  claim if succeeds {
    every seats in 1..=result.seats {
      judge_row(hardware, passengers, seats, frames) returns trial
        and trial.has_shown(passengers, frames)
    }
  }

  // One more seat is too many, for the reason that's given.
  claim if succeeds {
    match result.limit {
      :too_many_screens => result.seats == hardware.ticks_per_frame
      :too_few_cycles =>
        judge_row(hardware, passengers, result.seats + 1, frames) fails :too_few_cycles
      :missed_frames => judge_row(hardware, passengers, result.seats + 1, frames) returns trial
        and trial.has_missed()
        and not trial.has_crashed()
    }
  }

  // Only that reason names anybody, and it's whoever missed most in the row that failed.
  claim if succeeds {
    (result.missed_most is not none) == (result.limit is :missed_frames)
  }

  claim if succeeds and result.missed_most is some(named) {
    judge_row(hardware, passengers, result.seats + 1, frames) returns trial
      and any seat in 0..trial.counted.size {
        seat % passengers.size == named.passenger
          and trial.counted[seat].frames_missed == named.misses
          and trial.has_missed_most(seat)
      }
  }

  // It gives no answer only if the board is too fast, there's no game, or one is too large or has
  // crashed.
  claim if fails Refusal(refusal) {
    refusal is :program_too_large(_) | :too_fast or passengers.is_empty()
  }

  claim if fails Crashed { passenger, fault } {
    any seats in 1..=hardware.ticks_per_frame {
      judge_row(hardware, passengers, seats, frames) returns trial and any seat in 0..seats {
        seat % passengers.size == passenger
          and trial.counted[seat].first_crash == fault
          and every lower in 0..seat { trial.counted[lower].first_crash is none }
      }
    }
  }

  if passengers.is_empty() { fail Refusal.no_seats }

  for seats in 1..=Int(hardware.ticks_per_frame) {
    served = seats - 1
    trial = judge_row(hardware, passengers, seats, frames) catch refusal {
      if refusal is :too_few_cycles { return Capacity { seats: served, limit: :too_few_cycles } }
      fail refusal
    }

    for seat, report in trial.counted {
      if report.first_crash is some(fault) {
        fail Crashed { passenger: seat % passengers.size, fault }
      }
    }

    if trial.counted.find_max_by(report => report.frames_missed) is some(seat) {
      most = Missed { passenger: seat % passengers.size, misses: trial.counted[seat].frames_missed }
      if most.misses > 0 {
        return Capacity { seats: served, limit: :missed_frames, missed_most: most }
      }
    }
  }

  Capacity { seats: hardware.ticks_per_frame, limit: :too_many_screens }
}

// The claims above are written in terms of this definition.

// Each game is its passenger's, and those that name no allowance have the same one, of 1 or more.
spec fn are_own_games(games: [Game], passengers: [Passenger]) -> Bool {
  games.size == passengers.size and any share: u32 {
    share >= 1 and every seat, game in games {
      own = passengers[seat].game
      game == Game { ..own, allowance: own.allowance else share }
    }
  }
}
