import ./programs { hog, steady }
import ./seating { Rate }

fn scheduler_of(cycles_per_tick: u32, allowances: [u32]) -> Scheduler {
  hardware = Hardware { cycles_per_tick, switch_cycles: 2, catch_up_cycles: 10 }
  Scheduler.new(hardware, allowances) else panic("the test's allowances fit")
}

// A seat whose game has begun its first frame. At half rate, its next turn is a rest.
fn working(program: [u8], rate: Rate = :full) -> Seat {
  var seat = Seat(0, program, rate)
  seat.take_turn(0)
  seat
}

test "allowances are accepted only if they fit beside the switches and the catching up" {
  hardware = Hardware { cycles_per_tick: 100, switch_cycles: 2, catch_up_cycles: 10 }
  expect Scheduler.new(hardware, [40, 36]) is not none
  expect Scheduler.new(hardware, [40, 37]) is none
}

test "a new allowance has to fit beside the other seats'" {
  var scheduler = scheduler_of(100, [30, 36])
  expect not scheduler.set_allowance(0, 41) and scheduler.allowances == [30, 36]
  expect not scheduler.set_allowance(0, u32.max_value())
  expect scheduler.set_allowance(0, 40) and scheduler.allowances == [40, 36]
}

test "a seat saves up for an instruction that's longer than its allowance" {
  var scheduler = scheduler_of(100, [50, 3]), seats = [working(hog()), working(steady(100))]
  var spent = List<Int>()
  for _ in 0..6 {
    scheduler.run_tick(edit seats, 0)
    spent.push(scheduler.accounts[1].guaranteed)
  }

  expect spent == [2, 2, 2, 10, 10, 18]
}

test "what an idle seat didn't use is kept, and paid back without touching its neighbor's" {
  var scheduler = scheduler_of(64, [20, 20]), seats = [working(hog()), Seat(0, hog(), :full)]
  for _ in 0..5 { scheduler.run_tick(edit seats, 0) }
  expect scheduler.accounts[1] == Account { carried: 100 }

  seats[1].take_turn(0)
  for tick in 1..=12 {
    scheduler.run_tick(edit seats, 0)
    expect scheduler.accounts[1].guaranteed == 20 * tick + min(10 * tick, 100)
    expect scheduler.accounts[0].guaranteed == 20 * (5 + tick)
  }
}

fn spare_cycles(next_turn: Size) -> List<Int> { spare_with_rests(next_turn, [false, false, false]) }

fn spare_with_rests(next_turn: Size, will_rest: [Bool]) -> List<Int> {
  var scheduler = scheduler_of(200, [10, 10, 10])
  var seats = List.filled_by(3, seat => {
    working(if seat == 2 { steady(43) } else { hog() }, if will_rest[seat] { :half } else { :full })
  })

  scheduler.run_tick(edit seats, next_turn)
  scheduler.accounts.map(account => account.spare)
}

// The first round takes 34 cycles, with two switches, and ends on seat 2.
test spare_cycles {
  0 => [164, 0, 0]
  1 => [0, 164, 0]
  2 => [130, 0, 33]
  3 => [164, 0, 0]
}

test "seats that will rest get spare cycles after all the others, in the order of their turns" {
  expect spare_with_rests(0, [true, false, false]) == [0, 164, 0]
  expect spare_with_rests(2, [false, false, true]) == [164, 0, 0]
  expect spare_with_rests(1, [true, true, false]) == [0, 130, 33]
  expect spare_with_rests(2, [true, true, true]) == [130, 0, 33]
}

// A plain scheduler, written from README.md, for the exact figures that the claims only limit: the
// spare cycles and the switches.
type PlainScheduler { accounts: List<Account>, selected: Int = 0, switches: Int = 0 }

fn PlainScheduler.run_tick(
  edit self,
  hardware: Hardware,
  allowances: [u32],
  edit banks: [Bank],
  next_turn: Int,
  will_rest: [Bool],
) {
  by_turn = List.filled_by(banks.size, place => (next_turn + place) % banks.size)
  line = by_turn.filter(seat => not will_rest[seat]) + by_turn.filter(seat => will_rest[seat])
  var left = Int(hardware.cycles_per_tick)
  for visit in 0..2 * banks.size {
    is_spare = visit >= banks.size
    seat = if is_spare { line[visit - banks.size] } else { visit }
    edit account = @accounts[seat]
    if not is_spare { account.carried += allowances[seat] }
    if banks[seat].state != :working { continue }
    if seat != @selected {
      if left <= hardware.switch_cycles { return }
      left -= hardware.switch_cycles
      @selected = seat
      @switches += 1
    }

    if is_spare {
      used = banks[seat].run(left)
      left -= used
      account.spare += used
      if banks[seat].state == :working { return }
    } else {
      used = banks[seat].run(min(account.carried, allowances[seat] + hardware.catch_up_cycles))
      left -= used
      account.guaranteed += used
      account.carried -= used
    }
  }
}

type FewCycles = u32 where it <= 20
data Load { allowance: FewCycles, frame_cycles: u8, rate: Rate }
type Loads = List<Load> where 1 <= it.size <= 5

// A seat that asks for another allowance before a tick.
data Request { tick: u8, seat: u8, allowance: FewCycles }

test "every cycle goes where the plain scheduler sends it" (
  loads: Loads,
  switch_cycles: FewCycles,
  extra_catch_up: FewCycles,
  unreserved: FewCycles,
  requests: List<Request>,
) {
  var allowances = loads.map(load => u32(load.allowance))
  catch_up_cycles = 7 + extra_catch_up
  reserved = allowances.sum(allowance => Int(allowance + catch_up_cycles + switch_cycles))
  hardware = Hardware {
    cycles_per_tick: u32(reserved + unreserved),
    switch_cycles,
    catch_up_cycles,
  }

  var scheduler = Scheduler.new(hardware, allowances) else panic("the test's allowances fit")
  var plain = PlainScheduler { accounts: List.filled(loads.size, Account {}) }
  var seats = loads.map(load => working(steady(3 + Int(load.frame_cycles)), load.rate))
  for tick in 0..30 {
    for request in requests.filter(request => request.tick % 30 == tick) {
      seat = Int(request.seat) % loads.size
      var wanted = copy allowances
      wanted[seat] = request.allowance
      fits = wanted.sum(allowance => Int(allowance + catch_up_cycles + switch_cycles))
        <= hardware.cycles_per_tick
      expect scheduler.set_allowance(seat, request.allowance) == fits
      if fits { allowances = wanted }
    }

    next_turn = tick % (loads.size + 1)
    var plain_banks = seats.map(seat => seat.bank)
    will_rest = seats.map(seat => seat.will_rest)
    plain.run_tick(hardware, allowances, edit plain_banks, next_turn, will_rest)
    scheduler.run_tick(edit seats, next_turn)
    expect scheduler.accounts == plain.accounts and seats.map(seat => seat.bank) == plain_banks
    expect scheduler.switch.cycles == plain.switches * switch_cycles

    if next_turn < seats.size { seats[next_turn].take_turn(0) }
  }
}
