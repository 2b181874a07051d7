// The passengers and answers that the tests of playing and measuring share.
import ./capacity { Capacity, Change, Missed, Passenger }
import ./programs { idle }
import ./seatback { Game, Hardware, Rate }

// A frame has 600 cycles, and room for six screens.
pub const small = Hardware {
  cycles_per_tick: 100,
  ticks_per_frame: 6,
  switch_cycles: 0,
  catch_up_cycles: 7,
}

pub fn playing(program: [u8], rate: Rate = :full) -> Passenger {
  Passenger { game: Game { program, rate } }
}

pub fn idling(allowance: u32?, changes: [Change] = []) -> Passenger {
  Passenger { game: Game { program: idle(), allowance }, changes }
}

pub fn start_at(frame: Size, program: [u8], allowance: u32? = none, rate: Rate = :full) -> Change {
  Change { frame, action: :start(Game { program, allowance, rate }) }
}

pub fn quit_at(frame: Size) -> Change { Change { frame, action: :quit } }

pub fn full_row(seats: Size) -> Capacity { Capacity { seats, limit: :too_many_screens } }

pub fn stopped_by_cycles(seats: Size) -> Capacity { Capacity { seats, limit: :too_few_cycles } }

pub fn stopped_by_misses(seats: Size, passenger: Size, misses: Size) -> Capacity {
  Capacity { seats, limit: :missed_frames, missed_most: Missed { passenger, misses } }
}
