import random
import seatback { Button }
import ../capacity { Change }
import ../passengers { full_row, stopped_by_misses }

fn alone(source: Str) -> Board {
  Board(Hardware { ticks_per_frame: 8 }, [Game { program: assemble(source) }])
}

fn living_cells(board: Board) -> List<Bool> {
  List.filled_by(16 * 12, at => board.memory(0)[0x1c00 + at / 16 * 32 + at % 16] != 0)
}

fn next_generation(cells: [Bool]) -> List<Bool> {
  List.filled_by(16 * 12, at => {
    var around = 0
    for y in at / 16 + 11..=at / 16 + 13 {
      for x in at % 16 + 15..=at % 16 + 17 { around += Int(cells[y % 12 * 16 + x % 16]) }
    }

    around == 3 or (around == 4 and cells[at])
  })
}

test "life follows Conway's rules, across the edges too" {
  var board = alone(life_source)
  board.press(0, :a)
  for _ in 0..24 { board.run_frame() }
  board.release(0, :a)
  for _ in 0..12 {
    before = living_cells(board)
    for _ in 0..6 { board.run_frame() }
    expect before.has(true) and living_cells(board) == next_generation(before)
  }
}

test "no game crashes or falls behind while its buttons are mashed" {
  var board = alone(each(skyway_source, bricks_source, life_source)), rng = random.new(2)
  for _ in 0..300 {
    button = Button.all[rng.below(6)]
    if rng.below(2) == 0 { board.press(0, button) } else { board.release(0, button) }
    board.run_frame()
  }

  expect board.report(0).frames_missed == 0
}

test "a 2 MHz board serves seven seats of life, as eight would miss just one frame" {
  hardware = Hardware { cycles_per_tick: 1024 }
  life = Passenger { game: Game { program: assemble(life_source) } }
  eight = capacity.play(hardware, List.filled(8, life), 12)
  expect List.filled_by(8, seat => eight.report(seat).frames_missed).max() == 1
  expect capacity.measure(hardware, [life], 12).seats == 7
}

test "six frames of life, which reach its busiest, are enough to find how many seats it can have" {
  life = Passenger { game: Game { program: assemble(life_source) } }
  expect capacity.measure(Hardware { cycles_per_tick: 1024 }, [life], 6).seats == 7
}

test "a board serves more seats of life when they begin a frame apart" {
  set_time_limit(120s)
  game = Game { program: assemble(life_source) }
  together = List.filled(6, Passenger { game })
  apart = List.filled_by(6, frame => Passenger {
    game,
    changes: [Change { frame: 0, action: :quit }, Change { frame, action: :start(game) }],
  })

  slow = Hardware { cycles_per_tick: 512 }
  expect capacity.measure(Hardware {}, apart, 120) == full_row(32)
  expect capacity.measure(slow, apart, 120) == stopped_by_misses(11, passenger: 0, misses: 12)
  expect capacity.measure(Hardware {}, together, 120).seats == 14
  expect capacity.measure(slow, together, 120).seats == 3
}

fn misses_beside_life(source: Str) -> List<Int> {
  var games = List.filled(14, Game { program: assemble(life_source) })
  games[0] = Game { program: assemble(source) }
  var board = Board(Hardware {}, games)
  for _ in 0..120 { board.run_frame() }
  List.filled_by(14, seat => board.report(seat).frames_missed)
}

test "a hung game takes the spare cycles that its neighbors relied on" {
  expect misses_beside_life("jump 0") == [119] + List.filled(13, 17)
  expect misses_beside_life("show\njump 0") == List.filled(14, 0)
}

test "the demo compares four boards" {
  set_time_limit(120s)
  games =
    [skyway_source, bricks_source, life_source].map(source => Game { program: assemble(source) })
  compare_boards(games, ["skyway", "bricks", "life"])
  expect Console.print.calls.last_items(4).map(call => call.args.t) == [
    "0.5  25  cycles  25  cycles   0  misses   2  misses",
    "1.0  32 screens  32 screens   3  misses   9  misses",
    "2.0  32 screens  32 screens   7  misses  20  misses",
    "3.9  32 screens  32 screens  14  misses  32 screens",
  ]
}

test "a half-rate neighbor doesn't make life be judged on one more frame" {
  half_rate = Passenger { game: Game { program: assemble("show\njump 0"), rate: :half } }
  life = Passenger { game: Game { program: assemble(life_source) } }
  row = [half_rate] + List.filled(31, life)
  expect capacity.measure(Hardware {}, row, 5) == full_row(32)
  expect capacity.measure(Hardware {}, row, 6) == stopped_by_misses(15, passenger: 11, misses: 1)
}

test "a hung game is named, so that it doesn't read as the board's limit" {
  skyway = Passenger { game: Game { program: assemble(skyway_source) } }
  hung = Passenger { game: Game { program: assemble("jump 0") } }
  expect capacity.measure(Hardware {}, List.filled(20, skyway) + [hung], 60)
    == stopped_by_misses(20, passenger: 20, misses: 60)
}

test "of the seats that tie for most misses, the lowest one's passenger is named" {
  set_time_limit(120s)
  life = Passenger { game: Game { program: assemble(life_source) } }
  expect capacity.measure(Hardware {}, List.filled(15, life), 120)
    == stopped_by_misses(14, passenger: 11, misses: 1)
  expect capacity.measure(Hardware {}, [life], 120)
    == stopped_by_misses(14, passenger: 0, misses: 1)
}

test "the passengers' order can change the answer" {
  set_time_limit(120s)
  life = Passenger { game: Game { program: assemble(life_source) } }
  skyway = Passenger { game: Game { program: assemble(skyway_source) } }
  by_turns = List.filled_by(32, at => if at % 2 == 0 { life } else { skyway })
  expect capacity.measure(Hardware {}, List.filled(16, life) + List.filled(16, skyway), 12)
    == stopped_by_misses(14, passenger: 11, misses: 1)
  expect capacity.measure(Hardware {}, List.filled(16, skyway) + List.filled(16, life), 12)
    == stopped_by_misses(26, passenger: 25, misses: 1)
  expect capacity.measure(Hardware {}, by_turns, 12)
    == stopped_by_misses(28, passenger: 26, misses: 1)
}
