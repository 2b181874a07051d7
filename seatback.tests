// The helpers come first, and then the tests, rule by rule.
import ./processor { Bank }
import ./programs { assembled, counter, divides_by_zero, hog, idle, recorder, steady, too_large }

const small = Hardware {
  cycles_per_tick: 120,
  ticks_per_frame: 6,
  switch_cycles: 2,
  catch_up_cycles: 8,
}

fn board_of(programs: [List<u8>]) -> Board {
  Board(small, programs.map(program => Game { program }))
}

fn half_rate_board(program: [u8]) -> Board {
  Board(Hardware {}, [Game { program, allowance: 100, rate: :half }])
}

fn idle_row(cycles_per_tick: u32, ticks_per_frame: u16, seats: Size) -> Board fails Refusal {
  Board(Hardware { cycles_per_tick, ticks_per_frame }, List.filled(seats, Game { program: idle() }))
}

fn ten_frames_of_counter(passes: Int, rate: Rate) -> (Int, Int, Int) {
  var board = Board(Hardware {}, [Game { program: counter(passes), rate }])
  board.run_frames(10)
  board.counts()
}

fn Board.run_frames(edit self, count: Int) {
  for _ in 0..count { @run_frame() }
}

fn Board.banks(self) -> List<Bank> { @seats.map(seat => seat.bank) }

// The turns that seat 0 has had drawn, missed and empty.
fn Board.counts(self) -> (Int, Int, Int) {
  report = @report(0)
  (report.frames_drawn, report.frames_missed, report.frames_empty)
}

// The byte that a seat's game has stored at the start of its tiles.
fn Board.stored(self, seat: Size) -> u8 { @memory(seat)[0x2000] }

// What seat 0 has stored there after each of that many more frames.
fn Board.watch(edit self, frames: Int) -> List<u8> {
  var bytes = List<u8>()
  for _ in 0..frames {
    @run_frame()
    bytes.push(@stored(0))
  }

  bytes
}

fn is_all(picture: Picture, color: Int) -> Bool {
  for y in 0..96 {
    for x in 0..128 {
      if picture.color_at(x, y) != color { return false }
    }
  }

  true
}

type Allowance = u8 where 1 <= it <= 40
type Neighbor = hog | steady(u8) | noise(List<u8>)
type Neighbors = List<Neighbor> where it.size <= 5
type Step = start(Neighbor, u8?, Rate) | quit | tap(Button) | ticks(u8) | toggle_announcement
type Steps = List<(u8, Step)> where it.size <= 40

fn program_of(neighbor: Neighbor) -> List<u8> {
  match neighbor {
    :hog => hog()
    :steady(cycles) => steady(3 + Int(cycles))
    :noise(bytes) => bytes
  }
}

fn Board.take_step(edit self, seat: Size, step: Step) {
  match step {
    :start(neighbor, cycles, rate) => {
      game = Game { program: program_of(neighbor), allowance: cycles.map(n => u32(n % 100)), rate }
      @start(seat, game) catch _ {}
    }
    :quit => @quit(seat) catch _ {}
    :tap(button) => {
      @press(seat, button)
      @release(seat, button)
    }
    :ticks(count) => for _ in 0..count % 16 { @tick() }
    :toggle_announcement => if @is_frozen { @end_announcement() } else { @begin_announcement() }
  }
}

// A seat's turns, written from README.md. Its game is counter, which is always ready in time.
type PlainSeat { rate: Rate?, turns_of_game: Int = 0, drawn: Int = 0, empty: Int = 0 }

fn PlainSeat.frames_begun(self) -> Int {
  if @rate == :half { @turns_of_game.ceil_div(2) } else { @turns_of_game }
}

// Power-on: which rows are accepted, and with what allowances.

expect Hardware {}
  == Hardware { cycles_per_tick: 2048, ticks_per_frame: 32, switch_cycles: 2, catch_up_cycles: 7 }

expect CatchUpCycles.of(6) is none

test "a row that the board can't serve is refused" {
  expect board_of([]) fails :no_seats
  expect board_of(List.filled(6, hog())) succeeds
  expect board_of(List.filled(7, hog())) fails :too_many_screens
  expect board_of([List.filled(16384, 0), too_large()]) fails :program_too_large(1)
  expect Board(small, [Game { program: [], allowance: 111 }]) fails :too_few_cycles
  expect Board(small, [
    Game { program: [], allowance: 100 },
    Game { program: [] },
  ]) fails :too_few_cycles
}

test "a row that fits to the last cycle is accepted" {
  sharer = Game { program: [] }
  expect Board(small, [Game { program: [], allowance: 110 }]).allowance(0) == 110
  expect Board(small, [Game { program: [], allowance: 88 }, sharer, sharer]).allowance(2) == 1
  expect Board(small, [Game { program: [], allowance: 89 }, sharer, sharer]) fails :too_few_cycles
}

test "games without an allowance share what the others leave" {
  board =
    Board(small, [Game { program: [] }, Game { program: [], allowance: 49 }, Game { program: [] }])
  expect [board.allowance(0), board.allowance(1), board.allowance(2)] == [20, 49, 20]
}

test "by default, a 0.5 MHz board has room for 25 games" {
  hardware = Hardware { cycles_per_tick: 256 }
  board = Board(hardware, List.filled(25, Game { program: idle() }))
  for seat in 0..25 { expect board.allowance(seat) == 1 }
  expect Board(hardware, List.filled(26, Game { program: idle() })) fails :too_few_cycles
}

test "the default board keeps back only nine cycles for each seat" {
  board = Board(Hardware {}, [Game { program: idle() }, Game { program: idle(), allowance: 100 }])
  expect board.allowance(0) == 1930
}

test "a board with over 10,000,000,000 cycles in a frame is refused as too fast" {
  expect idle_row(312_500_000, 32, seats: 1) succeeds
  expect idle_row(312_500_001, 32, seats: 1) fails :too_fast
  expect idle_row(4_294_967_295, 2, seats: 1) succeeds
  expect idle_row(4_294_967_295, each(3, 32, 65_535), seats: 1) fails :too_fast
  expect "{Refusal.too_fast}".contains("10,000,000,000")
}

test "any other reason for refusing a row comes before its board's speed" {
  fast = Hardware { cycles_per_tick: 4_294_967_295, ticks_per_frame: 3 }
  expect Board(fast, []) fails :no_seats
  expect Board(fast, List.filled(4, Game { program: idle() })) fails :too_many_screens
  expect Board(fast, [Game { program: too_large() }]) fails :program_too_large(0)
  expect Board(fast, [Game { program: idle(), allowance: 4_294_967_295 }]) fails :too_few_cycles
}

// Turns: each seat has one in a frame, and a late game misses it.

test "screens are drawn in turn, spread over the frame" {
  var board = board_of(List.filled(3, counter(1))), drawn = List<List<Int>>()
  for _ in 0..7 {
    board.tick()
    drawn.push(List.filled_by(3, seat => board.report(seat).frames_drawn))
  }

  expect drawn == [[1, 0, 0], [1, 0, 0], [1, 1, 0], [1, 1, 0], [1, 1, 1], [1, 1, 1], [2, 1, 1]]
}

test "turns are still spread out when the seats don't divide the ticks" {
  var board = board_of(List.filled(4, counter(1))), turns = List<Int>()
  for tick in 0..6 {
    board.tick()
    if turns.size < 4 and board.report(turns.size).frames_drawn == 1 { turns.push(tick) }
  }

  expect turns == [0, 1, 3, 4]
}

test "a late game misses the frame, and its screen keeps the last finished picture" {
  var board = board_of([counter(300), counter(1)]), shown = List<(Int, Int)>()
  for _ in 0..5 {
    board.run_frame()
    shown.push((board.picture(0).color_at(0, 0), board.picture(1).color_at(0, 0)))
  }

  expect shown == [(0, 0), (0, 1), (1, 2), (1, 3), (2, 4)]
  expect board.report(0).frames_missed == 2 and board.report(1).frames_missed == 0
}

test "a game that's hundreds of frames late still gets to finish" {
  var board = board_of([counter(60_000)])
  board.run_frames(252)
  expect board.report(0).frames_missed == 250 and board.picture(0).color_at(0, 0) == 1
}

test "a half-rate game's late frame is due at every turn until it's drawn" {
  expect ten_frames_of_counter(49_999, :half) == (7, 3, 0)

  // These miss twice in a row: one after its first frame, and one from the start.
  expect ten_frames_of_counter(65_534, :half) == (6, 4, 0)
  expect ten_frames_of_counter(65_535, :half) == (6, 4, 0)
}

// Rests: at half rate, every other turn changes nothing.

test "a half-rate game starts a frame at every other turn, and earns its allowance in every tick" {
  var board = half_rate_board(counter())
  expect board.watch(10) == [1, 1, 2, 2, 3, 3, 4, 4, 5, 5]
  expect board.counts() == (10, 0, 0)
  expect board.report(0).cycles == Account { guaranteed: 28, carried: 31_972 }
}

test "a game that takes two frames over each picture misses none at half rate" {
  expect ten_frames_of_counter(29_999, :full) == (5, 5, 0)
  expect ten_frames_of_counter(29_999, :half) == (10, 0, 0)
}

test "a rest leaves the picture as it is, even if the next one is ready" {
  program = assembled("set r1, 0xaa\nstore r1, tiles\nshow\njump 0")
  var half = half_rate_board(program), full = Board(Hardware {}, [Game { program }])
  half.run_frames(2)
  full.run_frames(2)
  expect half.picture(0).color_at(0, 0) == 0 and full.picture(0).color_at(0, 0) == 10

  half.run_frame()
  expect half.picture(0).color_at(0, 0) == 10
}

test "a crashed game still has its coming rest, and then misses every turn" {
  var board = half_rate_board(divides_by_zero())
  board.run_frames(5)
  expect board.counts() == (2, 3, 0) and board.report(0).crash == :divided_by_zero
}

test "a start cancels a coming rest, and the new game has its own rate" {
  var board = half_rate_board(counter())
  board.run_frame()
  board.start(0, Game { program: counter() })
  expect board.watch(3) == [1, 2, 3]

  for _ in 0..2 {
    board.start(0, Game { program: counter(), rate: :half })
    expect board.watch(3) == [1, 1, 2]
  }
}

test "a quit cancels a coming rest" {
  var board = half_rate_board(counter())
  board.run_frame()
  board.quit(0)
  board.run_frame()
  expect board.counts() == (1, 0, 1)
}

test "neither a refusal nor an announcement cancels a coming rest, or changes the rate" {
  var board = half_rate_board(counter())
  board.run_frame()
  expect board.start(0, Game {
    program: idle(),
    allowance: 2040,
    rate: :half,
  }) fails :too_few_cycles

  expect board.start(0, Game { program: too_large() }) fails :program_too_large(0)

  board.begin_announcement()
  expect board.quit(0) fails :announcement_on
  expect board.start(0, Game { program: idle() }) fails :announcement_on
  board.run_frame()
  board.end_announcement()
  expect board.watch(4) == [1, 2, 2, 3]
}

test "each game begins a frame at every turn or every other, counting from its own start" (
  first: Rate,
  second: Rate,
  steps: Steps,
) {
  game = Game { program: counter() }
  var board = Board(small, [Game { ..game, rate: first }, Game { ..game, rate: second }])
  var plain = [PlainSeat { rate: first }, PlainSeat { rate: second }], ticks = 0
  for (place, step) in steps {
    seat = Int(place) % 2
    match step {
      :start(_, _, rate) => {
        board.start(seat, Game { ..game, rate }) catch _ {}
        if not board.is_frozen {
          plain[seat] = PlainSeat { ..plain[seat], rate, turns_of_game: 0 }
        }
      }
      :quit => {
        board.quit(seat) catch _ {}
        if not board.is_frozen {
          plain[seat] = PlainSeat { ..plain[seat], rate: none, turns_of_game: 0 }
        }
      }
      :tap(_) | :toggle_announcement => board.take_step(seat, step)
      :ticks(count) => for _ in 0..count % 16 {
        board.tick()
        if board.is_frozen { continue }

        // A game that begins a frame at the end of one tick has counted it by the end of the next.
        for at in 0..2 { expect board.stored(at) == plain[at].frames_begun() }

        if ticks % 3 == 0 {
          edit turn = plain[ticks / 3 % 2]
          if turn.rate is none {
            turn.empty += 1
          } else {
            turn.drawn += 1
            turn.turns_of_game += 1
          }
        }

        ticks += 1
      }
    }
  }

  for seat in 0..2 {
    report = board.report(seat)
    expect report.frames_drawn == plain[seat].drawn and report.frames_empty == plain[seat].empty
  }
}

// Guaranteed cycles and memory: no neighbor can take or touch them.

test "a vandal that writes to every address reaches only its own memory, and crashes alone" {
  vandal = assembled("set r1, -1\nnext: storew r1, r2 + 16\nadd r2, 2\njump next")
  var board = board_of([counter(1), vandal, counter(1)])
  var quiet = board_of([counter(1), hog(), counter(1)])
  board.run_frames(120)
  quiet.run_frames(120)
  expect board.report(1).crash == :bad_address and board.report(1).frames_missed == 119
  expect board.memory(1)[16..].all(byte => byte == 255)
  for seat in [0, 2] {
    expect board.memory(seat) == quiet.memory(seat) and board.picture(seat) == quiet.picture(seat)
    expect board.report(seat).frames_missed == 0
  }
}

test "a game that fits its allowance misses no frame, whoever sits beside it" (
  allowance: Allowance,
  neighbors: Neighbors,
  place: u8,
) {
  var games = neighbors.map(neighbor => Game { program: program_of(neighbor) })
  seat = Int(place) % (games.size + 1)
  games.insert(seat, Game { program: steady(6 * Int(allowance)), allowance: u32(allowance) })
  var board = Board(small, games)
  board.run_frames(8)
  expect board.report(seat).frames_drawn == 8
}

test "a game that fits its allowance misses no frame at either rate, whatever its neighbors do" (
  allowance: Allowance,
  place: u8,
  steps: Steps,
) {
  mine = Int(place) % 3
  var games = List.filled(3, Game { program: hog() })
  (rate, ticks_until_due) = each((Rate.full, 6), (Rate.half, 12))
  games[mine] = Game {
    program: steady(ticks_until_due * allowance),
    allowance: u32(allowance),
    rate,
  }

  var board = Board(small, games), ticks = 0
  for (neighbor, step) in steps {
    before = board.report(mine)
    memory = copy board.memory(mine)
    board.take_step((mine + 1 + Int(neighbor) % 2) % 3, step)
    if step is :ticks(count) {
      if not board.is_frozen { ticks += count % 16 }
    } else {
      expect board.report(mine) == before and board.memory(mine) == memory
    }

    report = board.report(mine)
    expect report.frames_missed == 0 and report.frames_empty == 0
    expect report.cycles.guaranteed + report.cycles.carried == ticks * allowance
    for seat in 0..3 {
      counts = board.report(seat)
      turns = (ticks + 5 - 2 * seat) / 6
      expect counts.frames_drawn + counts.frames_missed + counts.frames_empty == turns
    }
  }

  board.end_announcement()
  board.run_frames(6)
  expect board.report(mine).frames_missed == 0
}

test "a game with an allowance of 0 can still spend what its seat saved" {
  var board = Board(small, [Game { program: idle(), allowance: 10 }])
  board.run_frames(2)
  board.start(0, Game { program: hog(), allowance: 0 })
  board.run_frames(4)
  cycles = board.report(0).cycles
  expect cycles.guaranteed == 120 and cycles.carried == 0
}

// Spare cycles, and what's charged to whom.

test "spare cycles save games that need more than their allowances" {
  var board = board_of([steady(300), steady(20), steady(300)])
  board.run_frames(10)
  expect board.allowance(0) * 6 < 300
  for seat in 0..3 { expect board.report(seat).frames_missed == 0 }
}

test "spare cycles go to a frame that's due before they go to a seat whose rest comes sooner" {
  var board = Board(small, [
    Game { program: steady(600), allowance: 0 },
    Game { program: hog(), allowance: 0, rate: :half },
  ])

  // Seat 1's rest is at tick 9, but its frame isn't due until tick 15. Seat 0's is due at tick 12.
  for _ in 0..7 { board.tick() }
  before = board.report(1).cycles
  for _ in 7..10 { board.tick() }
  expect board.report(1).cycles == before

  for _ in 10..13 { board.tick() }
  expect board.counts() == (3, 0, 0) and board.report(0).cycles.spare == 1200
}

test "a game that's alone can use every cycle until its frame is due, and no more" {
  (rate, passes, frames, misses) = each((Rate.full, 237, 5, 2), (Rate.half, 477, 3, 1))
  game = Game { program: counter(passes), allowance: each(none, u32(0)), rate }
  var fits = Board(small, [game])
  var late = Board(small, [Game { ..game, program: counter(passes + 2) }])
  fits.run_frames(frames)
  late.run_frames(frames)
  expect fits.counts() == (frames, 0, 0) and late.counts() == (frames - misses, misses, 0)
}

test "a seat is charged for just the cycles that it ran" (neighbors: Neighbors, ticks: u8) {
  var board = board_of([assembled("again: add r1, 1\njump again")] + neighbors.map(program_of))
  for _ in 0..ticks { board.tick() }
  cycles = board.report(0).cycles
  is_before_jump = board.seats[0].bank.counter == 4
  expect cycles.guaranteed + cycles.spare
    == 3 * Int(board.seats[0].bank.registers[1]) - 2 * Int(is_before_jump)
  expect cycles.guaranteed + cycles.carried == Int(ticks) * board.allowance(0)
}

test "a board is charged for a switch only when the seat changes" {
  var alone = board_of([hog()]), pair = board_of([hog(), hog()])
  alone.run_frames(3)

  // At first the two fill each tick with what they saved before they started, and leave no spare.
  pair.run_frames(10)
  before = pair.switching_cycles()
  pair.run_frames(1)

  // For each tick, the processor goes to seat 1 once and comes back once.
  expect alone.switching_cycles() == 0 and pair.switching_cycles() - before == 6 * 2 * 2
}

// Buttons: a game sees them when it starts a frame.

test "a game sees its own held buttons in every frame, and a tap in one" {
  var board = board_of([recorder(), recorder()])
  board.press(0, :left)
  board.run_frame()
  board.press(0, :a)
  board.release(0, :a)
  board.run_frames(2)
  board.release(0, :left)
  board.press(1, :up)
  board.run_frame()
  expect board.memory(0)[0x100..0x104] == [4, 20, 4, 0]
  expect board.memory(1)[0x100..0x104] == [0, 0, 0, 1]
}

test "pressing a button that's already down isn't a new tap" {
  var board = board_of([recorder()])
  board.press(0, :a)
  board.run_frame()
  board.press(0, :a)
  board.release(0, :a)
  board.run_frame()
  expect board.memory(0)[0x100..0x102] == [16, 0]
}

test "a tap during a missed frame waits for the game's next one" {
  var board = board_of([recorder(300)])
  board.run_frame()
  board.press(0, :b)
  board.release(0, :b)
  board.run_frames(5)
  expect board.memory(0)[0x100..0x103] == [0, 32, 0]
}

test "a rest keeps a tap for the game's next frame" {
  var board = half_rate_board(assembled("buttons r1\nstore r1, tiles\nshow\njump 0"))
  board.run_frame()
  board.press(0, :a)
  board.release(0, :a)
  expect board.watch(4) == [0, 16, 16, 0]
}

test "a game that works through a rest sees no change in its buttons" {
  var board = half_rate_board(assembled("buttons r1\nstore r1, tiles\njump 0"))
  board.press(0, :left)
  board.run_frame()
  board.release(0, :left)
  board.press(0, :a)
  expect board.watch(3) == [4, 4, 4]
}

test "a new game sees the buttons that are held, and no tap from before it" {
  var board = Board(Hardware {}, [Game { program: idle() }])
  board.press(0, :a)
  board.press(0, :b)
  board.release(0, :b)
  board.start(0, Game { program: assembled("buttons r1\nstore r1, tiles\nshow\njump 0") })
  board.press(0, :left)
  board.release(0, :left)
  board.run_frame()
  expect board.stored(0) == 20

  board.run_frame()
  expect board.stored(0) == 16
}

test "a button that's pressed in an empty seat reaches the next game only if it's still down" {
  var board = board_of([idle()])
  board.press(0, :left)
  board.quit(0)
  board.press(0, :a)
  board.run_frame()
  board.press(0, :b)
  board.release(0, :b)
  board.start(0, Game { program: recorder() })
  board.run_frame()
  expect board.memory(0)[0x100] == 20
}

// Announcements.

test "an announcement on any tick freezes every game, and each resumes in its place" {
  var board = board_of([counter(300), recorder(20), steady(200)]), undisturbed = copy board
  start = each(0..18)
  for _ in 0..start {
    board.tick()
    undisturbed.tick()
  }

  board.begin_announcement()
  for _ in 0..17 { board.tick() }
  board.press(1, :a)
  board.release(1, :a)
  expect board.banks() == undisturbed.banks()
  for seat in 0..3 {
    expect board.seats[seat].screen == undisturbed.seats[seat].screen
    expect board.seats[seat].began_in == undisturbed.seats[seat].began_in
  }

  board.end_announcement()
  board.run_frames(4)
  undisturbed.run_frames(4)
  for seat in 0..3 {
    expect board.report(seat) == undisturbed.report(seat)
    expect board.memory(seat) == undisturbed.memory(seat)
    expect board.picture(seat) == undisturbed.picture(seat)
  }
}

test "after an announcement, a game sees the buttons that are down by then" {
  var board = board_of([recorder()])
  board.press(0, :left)
  board.run_frame()
  board.begin_announcement()
  board.release(0, :left)
  board.press(0, :right)
  board.end_announcement()
  board.run_frame()
  expect board.memory(0)[0x100..0x102] == [4, 8]
}

test "announcements don't nest, and a tap from before one is still seen after it" {
  var board = board_of([recorder()])
  board.press(0, :b)
  board.release(0, :b)
  board.begin_announcement()
  board.begin_announcement()
  board.run_frames(3)
  board.end_announcement()
  board.run_frames(2)
  expect board.frames == 2 and board.memory(0)[0x100..0x102] == [32, 0]
}

// Starts and quits.

test "a game that's started again begins afresh, and its seat keeps its allowance and totals" {
  var board = Board(Hardware {}, [Game { program: counter(), allowance: 100 }])
  board.run_frames(10)
  expect board.stored(0) == 10

  board.start(0, Game { program: counter() })
  expect board.stored(0) == 0

  board.run_frames(3)
  report = board.report(0)
  expect board.stored(0) == 3 and board.allowance(0) == 100
  expect report.frames_drawn == 13 and report.frames_missed == 0 and report.frames_empty == 0
  expect report.cycles.guaranteed == 74 and report.cycles.carried == 41_526
}

test "a new game is just as at power-on, whatever its seat has been through" (steps: Steps) {
  dirties_registers = List.filled_by(15, at => "set r{at + 1}, -1\n").join("")
  dirty = assembled("{dirties_registers}show\njump 0\n.org 0x100\n.fill 0x3f00, 0xff")
  var board = board_of([dirty]), fresh = board_of([recorder()])
  board.press(0, :a)
  board.release(0, :a)
  board.run_frame()
  for (_, step) in steps { board.take_step(0, step) }
  board.end_announcement()
  board.start(0, Game { program: recorder(), allowance: 110 })
  expect board.banks() == fresh.banks()

  while board.ticks_done != 0 { board.tick() }
  board.run_frames(3)
  fresh.run_frames(3)
  expect board.banks() == fresh.banks() and board.picture(0) == fresh.picture(0)
}

test "a start on any tick replaces a hung or crashed game, and is drawn at the seat's usual turn" {
  var board = board_of([idle(), each(hog(), divides_by_zero(), counter(300))])
  board.run_frames(2)
  for _ in 0..each(0..6) { board.tick() }
  before = board.report(1)
  picture = copy board.picture(1)
  ticks_to_turn = (3 - board.ticks_done).floor_mod(6)

  board.start(1, Game { program: assembled("jump 0\n.org tiles\n.fill 32, 0x55") })
  for _ in 0..ticks_to_turn { board.tick() }
  expect board.picture(1) == picture and board.report(1).frames_drawn == before.frames_drawn

  board.tick()
  after = board.report(1)
  expect board.picture(1).color_at(0, 0) == 5 and after.crash is none
  expect after.frames_drawn == before.frames_drawn + 1
  expect after.frames_missed == before.frames_missed
}

test "after a quit, the last picture stays up until the seat's turn blanks it" {
  yellow = assembled("show\njump 0\n.org tiles\n.fill 32, 0xaa")
  var board = Board(Hardware {}, [Game { program: idle() }, Game { program: yellow }])
  board.run_frame()
  expect is_all(board.picture(1), 10)

  board.quit(1)
  for _ in 0..16 { board.tick() }
  expect is_all(board.picture(1), 10)

  board.tick()
  expect is_all(board.picture(1), 0)
}

test "an empty seat runs nothing, reads as zeros and goes on saving, and can be quit again" {
  var board = Board(small, [Game { program: hog(), allowance: 10 }])
  board.run_frame()
  before = board.report(0).cycles
  board.quit(0)
  expect board.memory(0) == List.filled(16384, u8(0))

  board.run_frame()
  board.quit(0)
  board.run_frame()
  report = board.report(0)
  expect report.frames_drawn == 1 and report.frames_missed == 0 and report.frames_empty == 2
  expect report.cycles == Account { ..before, carried: before.carried + 120 }
  expect board.allowance(0) == 10
}

// Refused starts and quits.

test "a change is refused for the first reason that applies, and the old game carries on" {
  var board = Board(Hardware {}, [Game { program: counter() }])
  oversized = Game { program: too_large() }
  board.run_frames(10)
  board.begin_announcement()
  expect board.quit(0) fails :announcement_on
  expect board.start(0, oversized) fails :announcement_on

  board.end_announcement()
  expect board.start(0, oversized) fails :program_too_large(0)
  expect board.start(0, Game { ..oversized, allowance: 9999 }) fails :program_too_large(0)
  expect board.start(0, Game { program: idle(), allowance: 9999 }) fails :too_few_cycles

  board.run_frame()
  expect board.stored(0) == 11
  expect board.start(0, Game { program: List.filled(16384, 0) }) succeeds
}

test "a new game's allowance has to fit beside the other seats', empty or not" {
  var board = Board(Hardware {}, List.filled(2, Game { program: idle(), allowance: 1000 }))
  expect board.start(0, Game { program: idle(), allowance: 1030 }) succeeds
  expect board.start(0, Game { program: idle(), allowance: 1031 }) fails :too_few_cycles

  board.quit(1)
  expect board.start(0, Game { program: idle(), allowance: 1031 }) fails :too_few_cycles
  expect board.start(1, Game { program: idle(), allowance: 0 }) succeeds
  expect board.start(0, Game { program: idle(), allowance: 2030 }) succeeds
  expect board.start(1, Game { program: idle() }) fails :too_few_cycles
  expect board.start(0, Game { program: idle(), allowance: 2029 }) succeeds
  expect board.start(1, Game { program: idle() }) succeeds
  expect board.allowance(0) == 2029 and board.allowance(1) == 1
}

test "a quit during an announcement says why it's refused" {
  var board = Board(Hardware {}, [Game { program: idle() }])
  board.begin_announcement()
  expect board.quit(0) fails refusal
    and "{refusal}" == "no game can start or quit during an announcement"
}

// A seat's first crash.

test "a hung game can be quit and a crashed one replaced, and the first crash is remembered" {
  var board = Board(Hardware {}, [Game { program: hog() }, Game { program: divides_by_zero() }])
  board.run_frames(5)
  board.quit(0)
  board.start(1, Game { program: idle() })
  board.run_frames(5)
  hung = board.report(0)
  crashed = board.report(1)
  expect (hung.frames_drawn, hung.frames_missed, hung.frames_empty) == (1, 4, 5)
  expect (crashed.frames_drawn, crashed.frames_missed, crashed.frames_empty) == (6, 4, 0)
  expect hung.first_crash is none
  expect crashed.crash is none and crashed.first_crash == :divided_by_zero
}

test "a later crash doesn't replace a seat's first" {
  var board = board_of([divides_by_zero()])
  board.run_frame()
  expect board.report(0).first_crash == :divided_by_zero

  board.start(0, Game { program: [] })
  board.run_frame()
  expect board.report(0).crash == :bad_opcode and board.report(0).first_crash == :divided_by_zero

  board.quit(0)
  expect board.report(0).crash is none and board.report(0).first_crash == :divided_by_zero
}
