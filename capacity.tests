// Which frames count is tested in trial.tests, and playing in flight.tests and sharing.tests.
import ./passengers {
  full_row, idling, playing, quit_at, small, start_at, stopped_by_cycles, stopped_by_misses,
}
import ./programs { assembled, divides_by_zero, hog, idle, steady, too_large }
import ./seatback { Rate }

fn capacity_for(cycles_per_frame: Int, rate: Rate) -> Capacity {
  measure(small, [playing(steady(cycles_per_frame), rate)], 60) catch e { panic("{e}") }
}

// Rows repeat the passengers in order.

test "a row takes the passengers in order" {
  passengers = [playing(steady(10)), playing(steady(10)), playing(hog())]
  expect measure(small, passengers, 10) == stopped_by_misses(2, passenger: 2, misses: 10)
}

test "a row goes back to its first passenger when it runs out" {
  passengers =
    [u32(30), 1].map(allowance => Passenger { game: Game { program: steady(3), allowance } })
  expect measure(small, passengers, 10) == stopped_by_cycles(4)
}

// Missed frames as the limit.

test "a board serves fewer seats of a game that does more in each frame, and more at half rate" {
  expect capacity_for(10, :full) == full_row(6)
  expect capacity_for(130, :full) == stopped_by_misses(4, passenger: 0, misses: 18)
  expect capacity_for(250, :full) == stopped_by_misses(2, passenger: 0, misses: 15)
  expect capacity_for(250, :half) == stopped_by_misses(4, passenger: 0, misses: 4)
  expect capacity_for(601, :full) == stopped_by_misses(0, passenger: 0, misses: 30)
  expect capacity_for(601, :half) == stopped_by_misses(1, passenger: 0, misses: 4)
}

test "README.md's example gives what it says" {
  program = assembled("frame: set r1, 3000\nwork: sub r1, 1\njne r1, r0, work\nshow\njump frame")
  expect measure(Hardware {}, [playing(program)], 60)
    == stopped_by_misses(7, passenger: 0, misses: 8)
}

test "a single missed frame is one too many" {
  slow_start = playing(assembled("div r1, 1\n".repeat(80) + "frame: show\njump frame"))
  expect play(small, [slow_start], 10).report(0).frames_missed == 1
  expect measure(small, [slow_start], 10) == stopped_by_misses(0, passenger: 0, misses: 1)
}

// Too few cycles, or too many screens, as the limit.

test "allowances can limit a row before any frame is missed" {
  passenger = Passenger { game: Game { program: steady(10), allowance: 40 } }
  expect measure(small, [passenger], 10) == stopped_by_cycles(2)
}

test "more room for catching up than the default can cost seats" {
  cheap = Hardware { cycles_per_tick: 256 }
  roomy = Hardware { ..cheap, catch_up_cycles: 16 }
  expect measure(cheap, [playing(idle())], 10) == stopped_by_cycles(25)
  expect measure(roomy, [playing(idle())], 10) == stopped_by_cycles(13)
}

test "a start with too few cycles is a limit, unless it's beyond the frames that were asked for" {
  passenger = Passenger {
    game: Game { program: idle(), allowance: 100 },
    changes: [start_at(5, idle(), 500)],
  }

  expect measure(Hardware {}, [passenger], 6) == stopped_by_cycles(4)
  expect measure(Hardware {}, [passenger], 5) == stopped_by_cycles(18)
}

test "a board with no ticks or no cycles serves nobody" {
  no_ticks = Hardware { ticks_per_frame: 0 }
  expect play(no_ticks, [idling(none)], 1) fails :too_many_screens
  expect measure(no_ticks, [idling(none)], 1) == full_row(0)

  no_cycles = Hardware { cycles_per_tick: 0 }
  expect play(no_cycles, [idling(none)], 1) fails :too_few_cycles
  expect measure(no_cycles, [idling(none)], 1) == stopped_by_cycles(0)
}

test "too few cycles for the first seat is a limit, even on a board that's too fast" {
  too_fast = Hardware { cycles_per_tick: 312_500_001 }
  expect measure(too_fast, [idling(312_499_993)], 2) == stopped_by_cycles(0)
  expect measure(too_fast, [idling(312_499_992)], 2) fails Refusal.too_fast
}

// Failures, and which comes first.

test "a broken game is a failure, and not a limit of the board" {
  expect measure(small, [playing(steady(10)), playing([])], 10) fails Crashed {
    passenger: 1,
    fault: :bad_opcode,
  }

  expect measure(small, [playing(too_large())], 10) fails Refusal.program_too_large(0)
  expect measure(small, [], 10) fails Refusal.no_seats
}

test "a crash fails the measuring even if its game is replaced" {
  passenger = Passenger { ..playing(divides_by_zero()), changes: [start_at(3, idle())] }
  expect measure(Hardware {}, [passenger], 10) fails Crashed {
    passenger: 0,
    fault: :divided_by_zero,
  }
}

test "measuring gives a seat's first crash, even one that cost no frame" {
  passenger = Passenger { ..playing(divides_by_zero()), changes: [start_at(1, [])] }
  expect measure(small, [playing(idle()), passenger], 10) fails Crashed {
    passenger: 1,
    fault: :divided_by_zero,
  }

  quits = Passenger { ..playing([]), changes: [quit_at(1)] }
  expect measure(small, [quits], 10) fails Crashed { passenger: 0, fault: :bad_opcode }
}

test "a refused change comes before any crash or miss in its row" {
  program = each(divides_by_zero(), hog())
  greedy = Passenger { ..playing(program), changes: [start_at(3, idle(), 94)] }
  expect measure(small, [greedy], 10) == stopped_by_cycles(0)

  oversized = Passenger { ..playing(program), changes: [start_at(3, too_large())] }
  expect measure(small, [playing(idle()), oversized], 10) fails Refusal.program_too_large(1)
}

test "a board that's too fast fails playing and measuring, before any start is refused" {
  too_fast = Hardware { cycles_per_tick: 312_500_001 }
  passenger = idling(none, each([], [start_at(0, idle(), 400_000_000)]))
  expect play(too_fast, [passenger], 2) fails :too_fast
  expect measure(too_fast, [passenger], 2) fails Refusal.too_fast
  expect measure(Hardware { cycles_per_tick: 312_500_000 }, [idling(none)], 2) == full_row(32)
}

test "a failure says what went wrong" {
  oversized = playing(too_large())
  crashes = playing(assembled("load r1, 0x4000"))
  expect play(Hardware {}, [], 1) fails empty and "{empty}" == "a board needs at least one seat"
  expect play(Hardware {}, [idling(none), oversized], 1) fails large
    and "{large}" == "seat 1's program is over 16384 bytes"
  expect measure(Hardware {}, [idling(none), crashes], 1) fails Crashed(crash)
    and "{crash}" == "passenger 1's game crashed: bad_address"
}
