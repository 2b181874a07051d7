import random
import ./by_hand { measure_by_hand }
import ./capacity { Change, Crashed, Press, measure, play }
import ./passengers {
  full_row, idling, playing, quit_at, small, start_at, stopped_by_cycles, stopped_by_misses,
}
import ./programs { assembled, hog, idle, stalls_after, steady }
import ./seatback { Game, Rate }

type FewFrames = Int where 1 <= it <= 12

// It crashes if any button is pressed.
fn touchy() -> List<u8> {
  assembled("buttons r1\njne r1, r0, 16\nshow\njump 0\ndiv r1, 0")
}

fn touchy_until_60(pressed_in: Size) -> Passenger {
  Passenger {
    game: Game { program: touchy() },
    presses: [Press { button: :a, from: pressed_in, until: pressed_in + 1 }],
    changes: [start_at(60, idle())],
  }
}

// It shows a few frames, and then may be slow, hang or crash. A press can crash it too.
fn drawn_game(edit rng: random.Rng) -> Game {
  look = "buttons r1\nload r2, r1 + 0x3ff0\n"
  work = "div r3, 1\n".repeat([0, 0, 10, 30, 50, 90, 160][rng.below(7)])
  ending = ["show\njump last", "show\njump last", "jump last", "div r1, 0", ".byte 0"][rng.below(5)]
  Game {
    program: assembled("{look}show\n".repeat(rng.below(7)) + "last: {look}{work}{ending}"),
    allowance: if rng.below(4) == 0 { u32(rng.below(20)) } else { none },
    rate: if rng.below(3) == 0 { :half } else { :full },
  }
}

fn drawn_passenger(edit rng: random.Rng) -> Passenger {
  Passenger {
    game: drawn_game(edit rng),
    presses: List.filled_by(rng.below(2), _ => Press { button: :a, from: rng.below(9), until: 9 }),
    changes: List.filled_by(rng.below(3), _ => Change {
      frame: rng.below(6),
      action: if rng.below(4) == 0 { :quit } else { :start(drawn_game(edit rng)) },
    }),
  }
}

// Every frame that begins within those asked for is judged, however late it is.

test "the last frame that's asked for has to be on time too, at either rate" {
  hardware = each(small, Hardware {})
  rate = each(Rate.all)
  later = idling(none, [start_at(4, hog(), rate: rate)])
  expect measure(hardware, [playing(hog(), rate)], 1)
    == stopped_by_misses(0, passenger: 0, misses: 1)
  expect measure(hardware, [later], 5) == stopped_by_misses(0, passenger: 0, misses: 1)
  expect measure(hardware, [later], 4) == full_row(hardware.ticks_per_frame)
}

test "a press in the last frame that's asked for can make it late" {
  hangs_on_a_press = Passenger {
    game: Game {
      program: assembled("frame: buttons r1\nhang: jne r1, r0, hang\nshow\njump frame"),
    },
    presses: [Press { button: :a, from: 9, until: 10 }],
  }

  expect measure(small, [hangs_on_a_press], 10) == stopped_by_misses(0, passenger: 0, misses: 1)
}

test "a game is served only if it finishes every frame that it begins in those asked for" (
  frames: FewFrames,
  stalls_in: FewFrames,
) {
  (rate, turns_per_frame) = each((Rate.full, 1), (Rate.half, 2))
  shown = stalls_in - 1
  expect measure(small, [playing(stalls_after(shown), rate)], frames).seats
    == if turns_per_frame * shown < frames { 0 } else { 6 }
}

test "a late frame's misses are counted through both extra frames" {
  expect measure(small, [playing(idle()), playing(hog())], 5)
    == stopped_by_misses(1, passenger: 1, misses: 5)
  expect measure(small, [playing(idle(), :half), playing(hog())], 5)
    == stopped_by_misses(1, passenger: 1, misses: 6)
}

test "measuring counts every miss and crash of a frame that began within those asked for, and no other" (
  seed: u64,
) {
  set_time_limit(120s)
  var rng = random.new(seed)
  passengers = List.filled_by(1 + rng.below(3), _ => drawn_passenger(edit rng))
  for frames in 1..=5 {
    match measure_by_hand(passengers, frames) {
      :answer(capacity) => expect measure(small, passengers, frames) == capacity
      :crashed(crash) =>
        expect measure(small, passengers, frames) fails Crashed(given) and given == crash
    }
  }
}

// No later frame is judged.

test "each row is judged on just the frames that were asked for" {
  stalls = playing(stalls_after(2))
  expect measure(small, [stalls], 2) == full_row(6)
  expect measure(small, [stalls], 3) == stopped_by_misses(0, passenger: 0, misses: 1)
}

test "a frame that begins in an extra one isn't judged, at either rate" {
  stalls = playing(stalls_after(2))
  crashes = playing(assembled("show\ndiv r1, 0"), :half)
  expect measure(small, [stalls, stalls, playing(idle(), :half)], 2) == full_row(6)
  expect measure(small, [crashes], each(1, 2)) == full_row(6)
  expect measure(small, [crashes], 3) fails Crashed { passenger: 0, fault: :divided_by_zero }
}

test "a crash counts only if its frame began within those that were asked for" {
  expect measure(Hardware {}, [touchy_until_60(60)], each(59, 60, 61)) == full_row(32)
  expect measure(Hardware {}, [touchy_until_60(59)], 60) fails Crashed {
    passenger: 0,
    fault: :divided_by_zero,
  }
}

// Nor is a frame that's abandoned before it's due.

test "a frame that a quit abandons isn't a miss" {
  expect measure(small, [Passenger { ..playing(hog()), changes: [quit_at(1)] }], 2) == full_row(6)
}

test "a hung game misses nothing if it's always replaced before its frame is due" {
  restarts = List.filled_by(28, at => start_at(2 + 2 * at, hog(), rate: :half))
  stays = Passenger {
    ..playing(hog(), :half),
    changes: restarts + [start_at(58, hog(), rate: :half)],
  }

  quits = Passenger { ..stays, changes: restarts + [quit_at(58)] }
  report = play(Hardware {}, [stays], 60).report(0)
  expect (report.frames_drawn, report.frames_missed, report.frames_empty) == (60, 0, 0)
  expect measure(Hardware {}, [stays], 60) == stopped_by_misses(0, passenger: 0, misses: 2)
  expect measure(Hardware {}, [quits], 60) == full_row(32)
}

// What happens in the extra frames.

test "only a row in which a half-rate game is loaded plays a second extra frame" {
  // Its first frame is late, and crashes only in a second extra one.
  late = playing(assembled("div r1, 1\n".repeat(150) + "div r1, 0"))
  expect measure(small, [late, playing(idle(), :half)], 1)
    == stopped_by_misses(0, passenger: 0, misses: 1)

  ignored = Passenger { ..playing(idle()), changes: [start_at(each(1, 2), idle(), rate: :half)] }
  expect measure(small, [ignored, late], 1) == stopped_by_misses(1, passenger: 1, misses: 1)

  replaced = Passenger { ..playing(idle(), :half), changes: [start_at(0, idle())] }
  quit = Passenger { ..playing(idle()), changes: [start_at(0, idle(), rate: :half), quit_at(0)] }
  expect measure(small, [each(playing(idle(), :half), replaced, quit), late], 1) fails Crashed {
    passenger: 1,
    fault: :divided_by_zero,
  }
}

test "a frame that begins in an extra one still takes cycles from those that are judged" {
  // Seat 1's frame is due after the rest. It needs most of the spare cycles until then.
  needy = Passenger { game: Game { program: steady(900), allowance: 0, rate: :half } }
  calm = Passenger { game: Game { program: idle(), allowance: 80 } }
  hangs = Passenger { game: Game { program: stalls_after(1), allowance: 80 } }

  expect measure(small, [calm, needy], 1) == stopped_by_cycles(2)
  expect measure(small, [hangs, needy], 1) == stopped_by_misses(1, passenger: 1, misses: 1)
}

test "changes are ignored in the extra frames, so a quit there doesn't hide a late frame" {
  (rate, frame) = each((Rate.full, 1), (Rate.half, 1), (Rate.half, 2))
  hides = Passenger { ..playing(hog(), rate), changes: [quit_at(frame)] }
  greedy = Passenger { ..playing(idle(), rate), changes: [start_at(frame, idle(), 999)] }
  expect measure(small, [hides], 1) == stopped_by_misses(0, passenger: 0, misses: 1)
  expect measure(small, [greedy], 1) == full_row(6)
}

test "a passenger whose only start is ignored counts as served" {
  passenger = idling(none, [quit_at(0), start_at(60, hog())])
  expect measure(Hardware {}, [passenger], 60) == full_row(32)
  expect measure(Hardware {}, [passenger], 61) == stopped_by_misses(0, passenger: 0, misses: 1)
}
