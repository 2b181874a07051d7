import ./by_hand { expect_as_by_hand }
import ./capacity { Change, Press, play }
import ./passengers { playing, quit_at, small, start_at }
import ./programs { assembled, hog, idle, recorder, too_large }
import ./seatback { Rate }

type FewPassengers = List<Passenger> where 1 <= it.size <= 3

// Brings a generated passenger within a short flight on the small board. Each of their games logs
// its buttons, and may be slow enough to miss frames.
fn scaled_down(passenger: Passenger) -> Passenger {
  Passenger {
    game: Game { ..as_recorder(passenger.game), allowance: none },
    changes: passenger.changes.map(change => Change {
      frame: change.frame % 15,
      action: if change.action is :start(game) { :start(as_recorder(game)) } else { :quit },
    }),
    presses: passenger.presses.map(p => Press { ..p, from: p.from % 12, until: p.until % 12 }),
  }
}

fn as_recorder(game: Game) -> Game {
  passes = game.program.sum(byte => Int(byte)) % 160
  Game { program: recorder(passes), allowance: game.allowance.map(n => n % 32), rate: game.rate }
}

// Presses.

test "presses reach their own seat in their frames, even if they overlap or are out of order" {
  program = recorder()
  presses: List<Press> = [
    Press { button: :a, from: 2, until: 4 },
    Press { button: :a, from: 1, until: 3 },
    Press { button: :up, from: 3, until: 5 },
    Press { button: :b, from: 2, until: 2 },
  ]

  board = play(small, [playing(program), Passenger { game: Game { program }, presses }], 6)
  expect board.memory(0)[0x100..0x106] == [0, 0, 0, 0, 0, 0]
  expect board.memory(1)[0x100..0x106] == [0, 16, 16, 17, 1, 0]
}

test "a half-rate game can see taps that are under four frames apart as one hold" {
  counts_presses = assembled("""
    buttons r1
    jeq r1, r2, 24
    jeq r1, r0, 20
    add r3, 1
    store r3, 0x100
    set r2, r1
    show
    jump 0
    """)

  (apart, seen_at_half_rate) = each((4, 10), (3, 6), (2, 1))
  rate = each(Rate.all)
  passenger = Passenger {
    game: Game { program: counts_presses, rate },
    presses: List.filled_by(10, at => Press {
      button: :a,
      from: at * apart,
      until: at * apart + 1,
    }),
  }

  seen = play(Hardware {}, [passenger], 50).memory(0)[0x100]
  expect seen == if rate == :half { seen_at_half_rate } else { 10 }
}

// It runs out of time if each frame has to look through the whole script.
test "a long script of presses is played to its end" {
  adds_up_buttons = assembled("frame: buttons r1\nadd r2, r1\nstorew r2, 0x100\nshow\njump frame")
  var presses = List<Press>()
  for from in 0..40_000 by 2 {
    for button in Button.all { presses.push(Press { button, from, until: from + 1 }) }
  }

  passenger = Passenger { game: Game { program: adds_up_buttons }, presses }
  board = play(Hardware { ticks_per_frame: 2 }, [passenger], 40_000)
  expect board.memory(0).le16(0x100) == u16.wrap(20_000 * 63)
}

// Changes.

test "changes are made by frame and then in listed order, up to the frames that were asked for" {
  changes: List<Change> = [
    quit_at(6),
    quit_at(3),
    start_at(3, idle()),
    start_at(0, hog()),
    quit_at(0),
    start_at(Size.largest(), []),
  ]
  report = play(small, [Passenger { ..playing(hog()), changes }], 6).report(0)
  expect (report.frames_drawn, report.frames_missed, report.frames_empty) == (3, 0, 3)
}

test "a frame's changes go seat by seat, so only a lower seat can make room in the same frame" {
  game = Game { program: idle(), allowance: 43 }
  gives = Passenger { game, changes: [start_at(2, idle(), 0)] }
  takes = Passenger { game, changes: [start_at(2, idle(), 86)] }
  expect play(small, [gives, takes], 3).allowance(1) == 86
  expect play(small, [takes, gives], 3) fails :too_few_cycles
}

test "a refused change fails the play" {
  passenger = Passenger { ..playing(idle()), changes: [start_at(2, too_large())] }
  expect play(small, [playing(idle()), passenger], 3) fails :program_too_large(1)
  expect play(small, [playing(idle()), passenger], 2) succeeds
}

// Both together.

test "a row plays as if each passenger had made the changes and pressed the buttons by hand" (
  passengers: FewPassengers,
) {
  expect_as_by_hand(passengers.map(scaled_down), 13)
}
