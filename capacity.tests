import random
import ./passengers {
  full_row, idling, playing, quit_at, small, start_at, stopped_by_cycles, stopped_by_misses,
}
import ./programs {
  assembled, divides_by_zero, hog, idle, recorder, stalls_after, steady, too_large,
}
import ./seatback { Button, Rate, Report }

fn capacity_for(cycles_per_frame: Int, rate: Rate) -> Capacity {
  measure(small, [playing(steady(cycles_per_frame), rate)], 60) catch e { panic("{e}") }
}

test "a board serves fewer seats of a game that does more in each frame, and more at half rate" {
  expect capacity_for(10, :full) == full_row(6)
  expect capacity_for(130, :full) == stopped_by_misses(4, passenger: 0, misses: 18)
  expect capacity_for(250, :full) == stopped_by_misses(2, passenger: 0, misses: 15)
  expect capacity_for(250, :half) == stopped_by_misses(4, passenger: 0, misses: 4)
  expect capacity_for(601, :full) == stopped_by_misses(0, passenger: 0, misses: 30)
  expect capacity_for(601, :half) == stopped_by_misses(1, passenger: 0, misses: 4)
}

test "a single missed frame is one too many" {
  slow_start = playing(assembled("div r1, 1\n".repeat(80) + "frame: show\njump frame"))
  expect play(small, [slow_start], 10).report(0).frames_missed == 1
  expect measure(small, [slow_start], 10) == stopped_by_misses(0, passenger: 0, misses: 1)
}

test "each row is judged on just the frames that were asked for" {
  stalls = playing(stalls_after(2))
  expect measure(small, [stalls], 2) == full_row(6)
  expect measure(small, [stalls], 3) == stopped_by_misses(0, passenger: 0, misses: 1)
}

test "the last frame that's asked for has to be on time too, at either rate" {
  hardware = each(small, Hardware {})
  rate = each(Rate.all)
  later = idling(none, [start_at(4, hog(), rate: rate)])
  expect measure(hardware, [playing(hog(), rate)], 1)
    == stopped_by_misses(0, passenger: 0, misses: 1)
  expect measure(hardware, [later], 5) == stopped_by_misses(0, passenger: 0, misses: 1)
  expect measure(hardware, [later], 4) == full_row(hardware.ticks_per_frame)
}

test "a press in the last frame that's asked for can make it late" {
  hangs_on_a_press = Passenger {
    game: Game {
      program: assembled("frame: buttons r1\nhang: jne r1, r0, hang\nshow\njump frame"),
    },
    presses: [Press { button: :a, from: 9, until: 10 }],
  }

  expect measure(small, [hangs_on_a_press], 10) == stopped_by_misses(0, passenger: 0, misses: 1)
}

type FewFrames = Int where 1 <= it <= 12

test "a game is served only if it finishes every frame that it begins in those asked for" (
  frames: FewFrames,
  stalls_in: FewFrames,
) {
  (rate, turns_per_frame) = each((Rate.full, 1), (Rate.half, 2))
  shown = stalls_in - 1
  expect measure(small, [playing(stalls_after(shown), rate)], frames).seats
    == if turns_per_frame * shown < frames { 0 } else { 6 }
}

test "a row goes back to its first passenger when it runs out" {
  passengers =
    [u32(30), 1].map(allowance => Passenger { game: Game { program: steady(3), allowance } })
  expect measure(small, passengers, 10) == stopped_by_cycles(4)
}

test "allowances can limit a row before any frame is missed" {
  passenger = Passenger { game: Game { program: steady(10), allowance: 40 } }
  expect measure(small, [passenger], 10) == stopped_by_cycles(2)
}

test "more room for catching up than the default can cost seats" {
  cheap = Hardware { cycles_per_tick: 256 }
  roomy = Hardware { ..cheap, catch_up_cycles: 16 }
  expect measure(cheap, [playing(idle())], 10) == stopped_by_cycles(25)
  expect measure(roomy, [playing(idle())], 10) == stopped_by_cycles(13)
}

test "a row takes the passengers in order" {
  passengers = [playing(steady(10)), playing(steady(10)), playing(hog())]
  expect measure(small, passengers, 10) == stopped_by_misses(2, passenger: 2, misses: 10)
}

test "a broken game is a failure, and not a limit of the board" {
  expect measure(small, [playing(steady(10)), playing([])], 10) fails Crashed {
    passenger: 1,
    fault: :bad_opcode,
  }

  expect measure(small, [playing(too_large())], 10) fails Refusal.program_too_large(0)
  expect measure(small, [], 10) fails Refusal.no_seats
}

test "presses reach their own seat in their frames, even if they overlap or are out of order" {
  program = recorder()
  presses: List<Press> = [
    Press { button: :a, from: 2, until: 4 },
    Press { button: :a, from: 1, until: 3 },
    Press { button: :up, from: 3, until: 5 },
    Press { button: :b, from: 2, until: 2 },
  ]

  board = play(small, [playing(program), Passenger { game: Game { program }, presses }], 6)
  expect board.memory(0)[0x100..0x106] == [0, 0, 0, 0, 0, 0]
  expect board.memory(1)[0x100..0x106] == [0, 16, 16, 17, 1, 0]
}

type FewPassengers = List<Passenger> where 1 <= it.size <= 3

// Brings a generated passenger within a short flight on the small board. Each of their games logs
// its buttons, and may be slow enough to miss frames.
fn scaled_down(passenger: Passenger) -> Passenger {
  Passenger {
    game: Game { ..as_recorder(passenger.game), allowance: none },
    changes: passenger.changes.map(change => Change {
      frame: change.frame % 15,
      action: if change.action is :start(game) { :start(as_recorder(game)) } else { :quit },
    }),
    presses: passenger.presses.map(p => Press { ..p, from: p.from % 12, until: p.until % 12 }),
  }
}

fn as_recorder(game: Game) -> Game {
  passes = game.program.sum(byte => Int(byte)) % 160
  Game { program: recorder(passes), allowance: game.allowance.map(n => n % 32), rate: game.rate }
}

// Tries every share, from the largest down, on a board that's made by hand.
fn share_by_hand(passengers: [Passenger], frames: Size) -> u32 fails Refusal {
  for share in reverse 2..=small.cycles_per_tick {
    _ = play_by_hand(passengers, frames, share) catch _ { continue }
    return share
  }

  _ = play_by_hand(passengers, frames, 1)
  1
}

fn play_by_hand(passengers: [Passenger], frames: Size, share: u32) -> Board fails Refusal {
  games = passengers.map(p => Game { ..p.game, allowance: p.game.allowance else share })
  var board = Board(small, games)
  for frame in 0..frames {
    change_by_hand(edit board, passengers, frame)
    press_by_hand(edit board, passengers, frame)
    board.run_frame()
  }

  board
}

fn change_by_hand(edit board: Board, passengers: [Passenger], frame: Size) fails Refusal {
  for seat, passenger in passengers {
    for change in passenger.changes {
      if change.frame != frame { continue }
      if change.action is :start(game) { board.start(seat, game) } else { board.quit(seat) }
    }
  }
}

fn press_by_hand(edit board: Board, passengers: [Passenger], frame: Size) {
  for seat, passenger in passengers {
    for button in Button.all {
      if passenger.presses.any(p => p.button == button and p.from <= frame < p.until) {
        board.press(seat, button)
      } else {
        board.release(seat, button)
      }
    }
  }
}

test "a row plays as if each passenger had made the changes and pressed the buttons by hand" (
  passengers: FewPassengers,
) {
  expect_as_by_hand(passengers.map(scaled_down), 13)
}

fn expect_as_by_hand(passengers: [Passenger], frames: Size) {
  share = share_by_hand(passengers, frames) catch refusal {
    expect play(small, passengers, frames) fails given and given == refusal
    return
  }

  by_hand = play_by_hand(passengers, frames, share)
  board = play(small, passengers, frames)
  for seat in 0..passengers.size {
    expect board.memory(seat) == by_hand.memory(seat) and board.report(seat) == by_hand.report(seat)
    expect board.allowance(seat) == by_hand.allowance(seat)
  }
}

// It runs out of time if each frame has to look through the whole script.
test "a long script of presses is played to its end" {
  adds_up_buttons = assembled("frame: buttons r1\nadd r2, r1\nstorew r2, 0x100\nshow\njump frame")
  var presses = List<Press>()
  for from in 0..40_000 by 2 {
    for button in Button.all { presses.push(Press { button, from, until: from + 1 }) }
  }

  passenger = Passenger { game: Game { program: adds_up_buttons }, presses }
  board = play(Hardware { ticks_per_frame: 2 }, [passenger], 40_000)
  expect board.memory(0).le16(0x100) == u16.wrap(20_000 * 63)
}

test "changes are made by frame and then in listed order, up to the frames that were asked for" {
  changes: List<Change> = [
    quit_at(6),
    quit_at(3),
    start_at(3, idle()),
    start_at(0, hog()),
    quit_at(0),
    start_at(Size.largest(), []),
  ]
  report = play(small, [Passenger { ..playing(hog()), changes }], 6).report(0)
  expect (report.frames_drawn, report.frames_missed, report.frames_empty) == (3, 0, 3)
}

test "a frame's changes go seat by seat, so only a lower seat can make room in the same frame" {
  game = Game { program: idle(), allowance: 43 }
  gives = Passenger { game, changes: [start_at(2, idle(), 0)] }
  takes = Passenger { game, changes: [start_at(2, idle(), 86)] }
  expect play(small, [gives, takes], 3).allowance(1) == 86
  expect play(small, [takes, gives], 3) fails :too_few_cycles
}

test "a refused change fails the play" {
  passenger = Passenger { ..playing(idle()), changes: [start_at(2, too_large())] }
  expect play(small, [playing(idle()), passenger], 3) fails :program_too_large(1)
  expect play(small, [playing(idle()), passenger], 2) succeeds
}

test "a start with too few cycles is a limit, unless it's beyond the frames that were asked for" {
  passenger = Passenger {
    game: Game { program: idle(), allowance: 100 },
    changes: [start_at(5, idle(), 500)],
  }

  expect measure(Hardware {}, [passenger], 6) == stopped_by_cycles(4)
  expect measure(Hardware {}, [passenger], 5) == stopped_by_cycles(18)
}

test "a crash fails the measuring even if its game is replaced" {
  passenger = Passenger { ..playing(divides_by_zero()), changes: [start_at(3, idle())] }
  expect measure(Hardware {}, [passenger], 10) fails Crashed {
    passenger: 0,
    fault: :divided_by_zero,
  }
}

test "measuring gives a seat's first crash, even one that cost no frame" {
  passenger = Passenger { ..playing(divides_by_zero()), changes: [start_at(1, [])] }
  expect measure(small, [playing(idle()), passenger], 10) fails Crashed {
    passenger: 1,
    fault: :divided_by_zero,
  }

  quits = Passenger { ..playing([]), changes: [quit_at(1)] }
  expect measure(small, [quits], 10) fails Crashed { passenger: 0, fault: :bad_opcode }
}

test "a refused change comes before any crash or miss in its row" {
  program = each(divides_by_zero(), hog())
  greedy = Passenger { ..playing(program), changes: [start_at(3, idle(), 94)] }
  expect measure(small, [greedy], 10) == stopped_by_cycles(0)

  oversized = Passenger { ..playing(program), changes: [start_at(3, too_large())] }
  expect measure(small, [playing(idle()), oversized], 10) fails Refusal.program_too_large(1)
}

test "only a row in which a half-rate game is loaded plays a second extra frame" {
  // Its first frame is late, and crashes only in a second extra one.
  late = playing(assembled("div r1, 1\n".repeat(150) + "div r1, 0"))
  expect measure(small, [late, playing(idle(), :half)], 1)
    == stopped_by_misses(0, passenger: 0, misses: 1)

  ignored = Passenger { ..playing(idle()), changes: [start_at(each(1, 2), idle(), rate: :half)] }
  expect measure(small, [ignored, late], 1) == stopped_by_misses(1, passenger: 1, misses: 1)

  replaced = Passenger { ..playing(idle(), :half), changes: [start_at(0, idle())] }
  quit = Passenger { ..playing(idle()), changes: [start_at(0, idle(), rate: :half), quit_at(0)] }
  expect measure(small, [each(playing(idle(), :half), replaced, quit), late], 1) fails Crashed {
    passenger: 1,
    fault: :divided_by_zero,
  }
}

test "a late frame's misses are counted through both extra frames" {
  expect measure(small, [playing(idle()), playing(hog())], 5)
    == stopped_by_misses(1, passenger: 1, misses: 5)
  expect measure(small, [playing(idle(), :half), playing(hog())], 5)
    == stopped_by_misses(1, passenger: 1, misses: 6)
}

test "a frame that begins in an extra one isn't judged, at either rate" {
  stalls = playing(stalls_after(2))
  crashes = playing(assembled("show\ndiv r1, 0"), :half)
  expect measure(small, [stalls, stalls, playing(idle(), :half)], 2) == full_row(6)
  expect measure(small, [crashes], each(1, 2)) == full_row(6)
  expect measure(small, [crashes], 3) fails Crashed { passenger: 0, fault: :divided_by_zero }
}

test "a frame that begins in an extra one still takes cycles from those that are judged" {
  // Seat 1's frame is due after the rest. It needs most of the spare cycles until then.
  needy = Passenger { game: Game { program: steady(900), allowance: 0, rate: :half } }
  calm = Passenger { game: Game { program: idle(), allowance: 80 } }
  hangs = Passenger { game: Game { program: stalls_after(1), allowance: 80 } }

  expect measure(small, [calm, needy], 1) == stopped_by_cycles(2)
  expect measure(small, [hangs, needy], 1) == stopped_by_misses(1, passenger: 1, misses: 1)
}

test "changes are ignored in the extra frames, so a quit there doesn't hide a late frame" {
  (rate, frame) = each((Rate.full, 1), (Rate.half, 1), (Rate.half, 2))
  hides = Passenger { ..playing(hog(), rate), changes: [quit_at(frame)] }
  greedy = Passenger { ..playing(idle(), rate), changes: [start_at(frame, idle(), 999)] }
  expect measure(small, [hides], 1) == stopped_by_misses(0, passenger: 0, misses: 1)
  expect measure(small, [greedy], 1) == full_row(6)
}

test "a frame that a quit abandons isn't a miss" {
  expect measure(small, [Passenger { ..playing(hog()), changes: [quit_at(1)] }], 2) == full_row(6)
}

fn allowances_after(passengers: [Passenger], frames: Size) -> List<u32> fails Refusal {
  board = play(Hardware {}, passengers, frames)
  List.filled_by(passengers.size, seat => board.allowance(seat))
}

test "games that name no allowance leave room for a start that asks for more" {
  sharer = idling(none)
  asker = idling(10, [start_at(3, idle(), 11)])
  expect measure(Hardware { cycles_per_tick: each(2048, 1_000_000) }, [sharer, asker], 60)
    == full_row(32)
  expect measure(Hardware { cycles_per_tick: 2065 }, List.filled(31, sharer) + [asker], 60)
    == full_row(32)
  expect allowances_after([sharer, asker], 60) == [2019, 11]
  expect allowances_after([sharer, asker], 3) == [2020, 10]
}

fn sharer_beside(changes: [Change]) -> List<u32> fails Refusal {
  allowances_after([idling(none), idling(none, changes)], 10)
}

test "the share goes down to 1, and then the refusal is the first that a share of 1 meets" {
  oversized = start_at(5, too_large())
  expect sharer_beside([start_at(3, idle(), 1500)]) == [530, 1500]
  expect sharer_beside([start_at(3, idle(), 2029)]) == [1, 2029]
  expect sharer_beside([start_at(3, idle(), 2030)]) fails :too_few_cycles
  expect sharer_beside([start_at(3, idle(), 1500), oversized]) fails :program_too_large(1)
  expect sharer_beside([start_at(3, idle(), 2030), oversized]) fails :too_few_cycles
  expect sharer_beside([start_at(7, idle(), 2030), oversized]) fails :program_too_large(1)
}

test "the share has to fit after each start, in the order in which they're made" {
  gives = idling(1000, [start_at(2, idle(), 0)])
  takes = idling(0, [start_at(2, idle(), 1000)])
  expect allowances_after([idling(none), gives, takes], 10) == [1021, 0, 1000]
  expect allowances_after([idling(none), takes, gives], 10) == [21, 1000, 0]
}

test "a start that names no allowance keeps its seat's share, or takes 1 if its seat had 0" {
  expect sharer_beside([start_at(3, idle())]) == [1015, 1015]
  expect allowances_after([idling(none), idling(0, [start_at(3, idle())])], 10) == [2029, 1]
}

test "a start that's made after the last sharer has gone doesn't lower the share" {
  board = play(Hardware {}, [idling(none, [start_at(1, idle(), 2039), start_at(1, idle(), 0)])], 2)
  expect board.report(0).cycles.guaranteed + board.report(0).cycles.carried == 2039 * 32
}

// Rows that are crowded with starts, many of which only just fit or only just don't.
test "a row is refused only if no share would do, and gets the largest that does" (seed: u64) {
  var rng = random.new(seed)
  allowances: List<u32?> = [none, none, none, 0, 0, 1, 9, 25, 40, 60, 78, 85, 86]
  for _ in 0..5 {
    passengers = List.filled_by(1 + rng.below(4), _ => {
      changes = List.filled_by(rng.below(4), _ => match rng.below(16) {
        0 => start_at(rng.below(4), too_large())
        1 | 2 => quit_at(rng.below(4))
        else => start_at(rng.below(4), idle(), allowances[rng.below(allowances.size)])
      })

      idling(allowances[rng.below(8)], changes)
    })

    expect_as_by_hand(passengers, 3)
  }
}

// It crashes if any button is pressed.
fn touchy() -> List<u8> {
  assembled("buttons r1\njne r1, r0, 16\nshow\njump 0\ndiv r1, 0")
}

fn touchy_until_60(pressed_in: Size) -> Passenger {
  Passenger {
    game: Game { program: touchy() },
    presses: [Press { button: :a, from: pressed_in, until: pressed_in + 1 }],
    changes: [start_at(60, idle())],
  }
}

test "a crash counts only if its frame began within those that were asked for" {
  expect measure(Hardware {}, [touchy_until_60(60)], each(59, 60, 61)) == full_row(32)
  expect measure(Hardware {}, [touchy_until_60(59)], 60) fails Crashed {
    passenger: 0,
    fault: :divided_by_zero,
  }
}

// A seat that's watched tick by tick, written from README.md. Each miss or crash is put down to the
// frame that its game was in.
type Watched {
  rate: Rate,
  will_rest: Bool = false,
  began_in: Size = 0,
  misses_began_in: List<Size> = [],
  crashes: List<(Size, Fault)> = [],
}

fn Watched.see_tick(edit self, before: Report, after: Report, frame: Size) {
  if before.crash is none and after.crash is some(fault) { @crashes.push((@began_in, fault)) }
  if after.frames_missed > before.frames_missed { @misses_began_in.push(@began_in) }
  if after.frames_drawn > before.frames_drawn {
    if not @will_rest { @began_in = frame }
    @will_rest = not @will_rest and @rate == :half
  }
}

fn watch_by_hand(row: [Passenger], frames: Size) -> List<Watched> fails Refusal {
  var board = play_by_hand(row, 0, share_by_hand(row, frames))
  var seats = row.map(passenger => Watched { rate: passenger.game.rate })
  var has_had_half_rate = seats.any(seat => seat.rate == :half)
  for frame in 0..frames + 2 {
    if frame == frames + 1 and not has_had_half_rate { break }
    if frame < frames {
      change_by_hand(edit board, row, frame)
      for seat, passenger in row {
        for change in passenger.changes.filter(change => change.frame == frame) {
          seats[seat].will_rest = false
          if change.action is :start(game) { seats[seat].rate = game.rate }
          if seats[seat].rate == :half { has_had_half_rate = true }
        }
      }
    }

    press_by_hand(edit board, row, frame)
    for _ in 0..small.ticks_per_frame {
      before = List.filled_by(row.size, seat => board.report(seat))
      board.tick()
      for seat in 0..row.size {
        seats[seat].see_tick(before[seat], board.report(seat), frame)
      }
    }
  }

  seats
}

type Measured = answer(Capacity) | crashed(Crashed)

fn measure_by_hand(passengers: [Passenger], frames: Size) -> Measured {
  for seats in 0..6 {
    row = List.filled_by(seats + 1, seat => copy passengers[seat % passengers.size])
    watched = watch_by_hand(row, frames) catch refusal {
      expect refusal == :too_few_cycles
      return :answer(stopped_by_cycles(seats))
    }

    for seat, seen in watched {
      for (began_in, fault) in seen.crashes {
        if began_in >= frames { continue }
        return :crashed(Crashed { passenger: seat % passengers.size, fault })
      }
    }

    misses = watched.map(seen => seen.misses_began_in.count(began_in => began_in < frames))
    for seat, count in misses {
      if count > 0 and misses.all(other => other <= count) {
        return :answer(stopped_by_misses(seats, seat % passengers.size, count))
      }
    }
  }

  :answer(full_row(6))
}

// It shows a few frames, and then may be slow, hang or crash. A press can crash it too.
fn drawn_game(edit rng: random.Rng) -> Game {
  look = "buttons r1\nload r2, r1 + 0x3ff0\n"
  work = "div r3, 1\n".repeat([0, 0, 10, 30, 50, 90, 160][rng.below(7)])
  ending = ["show\njump last", "show\njump last", "jump last", "div r1, 0", ".byte 0"][rng.below(5)]
  Game {
    program: assembled("{look}show\n".repeat(rng.below(7)) + "last: {look}{work}{ending}"),
    allowance: if rng.below(4) == 0 { u32(rng.below(20)) } else { none },
    rate: if rng.below(3) == 0 { :half } else { :full },
  }
}

fn drawn_passenger(edit rng: random.Rng) -> Passenger {
  Passenger {
    game: drawn_game(edit rng),
    presses: List.filled_by(rng.below(2), _ => Press { button: :a, from: rng.below(9), until: 9 }),
    changes: List.filled_by(rng.below(3), _ => Change {
      frame: rng.below(6),
      action: if rng.below(4) == 0 { :quit } else { :start(drawn_game(edit rng)) },
    }),
  }
}

test "measuring counts every miss and crash of a frame that began within those asked for, and no other" (
  seed: u64,
) {
  set_time_limit(120s)
  var rng = random.new(seed)
  passengers = List.filled_by(1 + rng.below(3), _ => drawn_passenger(edit rng))
  for frames in 1..=5 {
    match measure_by_hand(passengers, frames) {
      :answer(capacity) => expect measure(small, passengers, frames) == capacity
      :crashed(crash) =>
        expect measure(small, passengers, frames) fails Crashed(given) and given == crash
    }
  }
}

test "a board that's too fast fails playing and measuring, before any start is refused" {
  too_fast = Hardware { cycles_per_tick: 312_500_001 }
  passenger = idling(none, each([], [start_at(0, idle(), 400_000_000)]))
  expect play(too_fast, [passenger], 2) fails :too_fast
  expect measure(too_fast, [passenger], 2) fails Refusal.too_fast
  expect measure(Hardware { cycles_per_tick: 312_500_000 }, [idling(none)], 2) == full_row(32)
}

test "a half-rate game can see taps that are under four frames apart as one hold" {
  counts_presses = assembled("""
    buttons r1
    jeq r1, r2, 24
    jeq r1, r0, 20
    add r3, 1
    store r3, 0x100
    set r2, r1
    show
    jump 0
    """)

  (apart, seen_at_half_rate) = each((4, 10), (3, 6), (2, 1))
  rate = each(Rate.all)
  passenger = Passenger {
    game: Game { program: counts_presses, rate },
    presses: List.filled_by(10, at => Press {
      button: :a,
      from: at * apart,
      until: at * apart + 1,
    }),
  }

  seen = play(Hardware {}, [passenger], 50).memory(0)[0x100]
  expect seen == if rate == :half { seen_at_half_rate } else { 10 }
}

test "a passenger whose only start is ignored counts as served" {
  passenger = idling(none, [quit_at(0), start_at(60, hog())])
  expect measure(Hardware {}, [passenger], 60) == full_row(32)
  expect measure(Hardware {}, [passenger], 61) == stopped_by_misses(0, passenger: 0, misses: 1)
}

test "a hung game misses nothing if it's always replaced before its frame is due" {
  restarts = List.filled_by(28, at => start_at(2 + 2 * at, hog(), rate: :half))
  stays = Passenger {
    ..playing(hog(), :half),
    changes: restarts + [start_at(58, hog(), rate: :half)],
  }

  quits = Passenger { ..stays, changes: restarts + [quit_at(58)] }
  report = play(Hardware {}, [stays], 60).report(0)
  expect (report.frames_drawn, report.frames_missed, report.frames_empty) == (60, 0, 0)
  expect measure(Hardware {}, [stays], 60) == stopped_by_misses(0, passenger: 0, misses: 2)
  expect measure(Hardware {}, [quits], 60) == full_row(32)
}

test "playing no frames makes no start, and leaves no room for one" {
  passengers = [idling(none), idling(10, [start_at(0, idle(), 1000)])]
  unplayed = play(Hardware {}, passengers, 0)
  expect unplayed.report(0).frames_drawn == 0 and unplayed.report(1).frames_drawn == 0
  expect allowances_after(passengers, 0) == [2020, 10]
  expect allowances_after(passengers, 1) == [1030, 1000]
}

test "a board with no ticks or no cycles serves nobody" {
  no_ticks = Hardware { ticks_per_frame: 0 }
  expect play(no_ticks, [idling(none)], 1) fails :too_many_screens
  expect measure(no_ticks, [idling(none)], 1) == full_row(0)

  no_cycles = Hardware { cycles_per_tick: 0 }
  expect play(no_cycles, [idling(none)], 1) fails :too_few_cycles
  expect measure(no_cycles, [idling(none)], 1) == stopped_by_cycles(0)
}

test "too few cycles for the first seat is a limit, even on a board that's too fast" {
  too_fast = Hardware { cycles_per_tick: 312_500_001 }
  expect measure(too_fast, [idling(312_499_993)], 2) == stopped_by_cycles(0)
  expect measure(too_fast, [idling(312_499_992)], 2) fails Refusal.too_fast
}

test "a failure says what went wrong" {
  oversized = playing(too_large())
  crashes = playing(assembled("load r1, 0x4000"))
  expect play(Hardware {}, [], 1) fails empty and "{empty}" == "a board needs at least one seat"
  expect play(Hardware {}, [idling(none), oversized], 1) fails large
    and "{large}" == "seat 1's program is over 16384 bytes"
  expect measure(Hardware {}, [idling(none), crashes], 1) fails Crashed(crash)
    and "{crash}" == "passenger 1's game crashed: bad_address"
}
