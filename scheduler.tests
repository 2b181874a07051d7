import ./programs { hog, steady }

fn scheduler_of(cycles_per_tick: u32, allowances: [u32]) -> Scheduler {
  hardware = Hardware { cycles_per_tick, switch_cycles: 2, catch_up_cycles: 10 }
  Scheduler.new(hardware, allowances) else panic("the test's allowances fit")
}

fn banks_of(programs: [List<u8>]) -> List<Bank> { programs.map(program => Bank(program)) }

test "allowances are accepted only if they fit beside the switches and the catching up" {
  hardware = Hardware { cycles_per_tick: 100, switch_cycles: 2, catch_up_cycles: 10 }
  expect Scheduler.new(hardware, [40, 36]) is not none
  expect Scheduler.new(hardware, [40, 37]) is none
}

test "a seat saves up for an instruction that's longer than its allowance" {
  var scheduler = scheduler_of(100, [50, 3]), banks = banks_of([hog(), steady(100)])
  var spent = List<Int>()
  for _ in 0..6 {
    scheduler.run_tick(edit banks, 0)
    spent.push(scheduler.accounts[1].guaranteed)
  }

  expect spent == [2, 2, 2, 10, 10, 18]
}

test "what an idle seat didn't use is kept, and paid back without touching its neighbor's" {
  var scheduler = scheduler_of(64, [20, 20]), banks = banks_of([hog(), hog()])
  banks[1].state = :ready
  for _ in 0..5 { scheduler.run_tick(edit banks, 0) }
  expect scheduler.accounts[1] == Account { carried: 100 }

  banks[1].state = :working
  for tick in 1..=12 {
    scheduler.run_tick(edit banks, 0)
    expect scheduler.accounts[1].guaranteed == 20 * tick + min(10 * tick, 100)
    expect scheduler.accounts[0].guaranteed == 20 * (5 + tick)
  }
}

fn spare_cycles(first_due: Size) -> List<Int> {
  var scheduler = scheduler_of(200, [10, 10, 10]), banks = banks_of([hog(), hog(), steady(43)])
  scheduler.run_tick(edit banks, first_due)
  scheduler.accounts.map(account => account.spare)
}

// The first round takes 34 cycles, with two switches, and ends on seat 2.
test spare_cycles {
  0 => [164, 0, 0]
  1 => [0, 164, 0]
  2 => [130, 0, 33]
  3 => [164, 0, 0]
}
