// A plain processor, which knows opcodes by their numbers and shares no code with the real one. The
// claims use it to say what a game would do on a processor of its own.

import ./processor { Bank, State }

// The bank after as many whole instructions as fit in the budget.
pub spec fn after_running(bank: Bank, budget: Int) -> Bank {
  decreases budget
  claim (result.state is :empty) == (bank.state is :empty)

  if bank.state is not :working or next_cycles(bank) > budget { return bank }
  after_running(stepped(bank), budget - next_cycles(bank))
}

// The cycles that those instructions take.
pub spec fn cycles_run(bank: Bank, budget: Int) -> Int {
  decreases budget
  claim 0 <= result <= max(budget, 0)

  if bank.state is not :working or next_cycles(bank) > budget { return 0 }
  next_cycles(bank) + cycles_run(stepped(bank), budget - next_cycles(bank))
}

// A bank is as its own program would have left it after exactly this many cycles.
pub spec fn ran_for(before: Bank, after: Bank, cycles: Int) -> Bool {
  cycles_run(before, cycles) == cycles and identical(after, after_running(before, cycles))
}

// Whether a game would be ready with its frame after this many cycles.
pub spec fn can_finish(bank: Bank, budget: Int) -> Bool {
  after_running(bank, budget).state is :ready
}

// The bank after one instruction.
pub fn stepped(take bank: Bank) -> Bank {
  claim result.state is not :empty
  claim never panics

  bank.state = execute(edit bank)
  bank
}

// What the next instruction costs.
pub fn next_cycles(bank: Bank) -> Int {
  claim 1 <= result <= 8

  if Int(bank.counter) + 4 > 16384 { return 1 }
  match bank.memory[bank.counter] {
    9 => 4
    10 | 11 => 8
    14 | 15 => 3
    12 | 13 | 16..=21 => 2
    else => 1
  }
}

fn signed(n: Int) -> Int {
  if n >= 32768 { n - 65536 } else { n }
}

fn execute(edit bank: Bank) -> State {
  at = Int(bank.counter)
  if at + 4 > 16384 { return :crashed(:bad_address) }
  opcode = Int(bank.memory[at])
  a = Int(bank.memory[at + 1]) % 16
  x = Int(bank.registers[a])
  y = Int(bank.registers[Int(bank.memory[at + 1]) / 16])
  number = Int(bank.memory[at + 2]) + 256 * Int(bank.memory[at + 3])
  operand = (y + number) % 65536
  if opcode == 0 or opcode > 23 { return :crashed(:bad_opcode) }
  if opcode is 10 | 11 and operand == 0 { return :crashed(:divided_by_zero) }
  if opcode is 12 | 13 and operand + 1 > 16384 { return :crashed(:bad_address) }
  if opcode is 14 | 15 and operand + 2 > 16384 { return :crashed(:bad_address) }
  if opcode == 23 {
    bank.counter = u16(at + 4)
    return :ready
  }

  answer = match opcode {
    1 => operand
    2 => x + operand
    3 => x - operand
    4 => x & operand
    5 => x | operand
    6 => x ^ operand
    7 => x * 2.pow(min(operand, 16))
    8 => x / 2.pow(min(operand, 16))
    9 => x * operand
    10 => x / operand
    11 => x % operand
    12 => Int(bank.memory[operand])
    14 => Int(bank.memory[operand]) + 256 * Int(bank.memory[operand + 1])
    17 => at + 4
    22 => Int(bank.buttons)
    else => x
  }

  bank.registers[a] = u16(answer.floor_mod(65536))
  bank.registers[0] = 0
  if opcode is 13 | 15 { bank.memory[operand] = u8(x % 256) }
  if opcode == 15 { bank.memory[operand + 1] = u8(x / 256) }
  bank.counter = u16(match opcode {
    16 | 17 => operand
    18 if x == y => number
    19 if x != y => number
    20 if signed(x) < signed(y) => number
    21 if signed(x) >= signed(y) => number
    else => at + 4
  })

  :working
}

pub proof fn unused_budget_changes_nothing(bank: Bank, budget: Int) {
  decreases budget
  claim ran_for(bank, after_running(bank, budget), cycles_run(bank, budget))

  if cycles_run(bank, budget) > 0 {
    unused_budget_changes_nothing(stepped(bank), budget - next_cycles(bank))
  }
}

// A game can't tell where it was interrupted.
pub proof fn runs_add_up(bank: Bank, first: Int, second: Int) {
  require cycles_run(bank, first) == first, second >= 0
  decreases first
  claim cycles_run(bank, first + second) == first + cycles_run(after_running(bank, first), second)
  claim identical(
    after_running(bank, first + second),
    after_running(after_running(bank, first), second),
  )

  if first > 0 {
    runs_add_up(stepped(bank), first - next_cycles(bank), second)
  }
}

pub proof fn enough_cycles_finish(bank: Bank, budget: Int, cycles: Int) {
  require can_finish(bank, budget), cycles >= cycles_run(bank, budget)
  decreases budget
  claim can_finish(bank, cycles)

  if bank.state is :working {
    enough_cycles_finish(stepped(bank), budget - next_cycles(bank), cycles - next_cycles(bank))
  }
}

pub proof fn the_rest_finishes(bank: Bank, budget: Int, first: Int, rest: Int) {
  require can_finish(bank, budget), cycles_run(bank, first) == first
  require rest >= 0, first + rest >= budget
  claim can_finish(after_running(bank, first), rest)

  enough_cycles_finish(bank, budget, first + rest)
  runs_add_up(bank, first, rest)
}
