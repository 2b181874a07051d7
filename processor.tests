fn bank_of(instructions: [[u8; instruction_size]]) -> Bank {
  Bank(instructions.flat_map(bytes => copy bytes[..]))
}

// Returns what an instruction leaves in a register that held the value.
fn computed(op: Op, value: u16, operand: u16) -> u16 {
  var bank = bank_of([encode(:set, 1, 0, value), encode(op, 1, 0, operand), encode(:show, 0, 0, 0)])
  _ = bank.run(100)
  bank.registers[1]
}

test computed {
  :add, 65535, 2          => 1
  :subtract, 1, 2         => 65535
  :bit_and, 12, 10        => 8
  :bit_or, 12, 10         => 14
  :bit_xor, 12, 10        => 6
  :shift_left, 3, 15      => 32768
  :shift_left, 3, 16      => 0
  :shift_right, 32768, 15 => 1
  :shift_right, 32768, 16 => 0
  :multiply, 300, 300     => 24464
  :divide, 65535, 10      => 6553
  :remainder, 65535, 10   => 5
}

test "an instruction that doesn't fit in the budget waits whole" {
  var bank = bank_of([encode(:set, 1, 0, 9), encode(:divide, 1, 0, 3), encode(:show, 0, 0, 0)])
  expect bank.run(8) == 1 and bank.registers[1] == 9
  expect bank.run(8) == 8 and bank.registers[1] == 3 and bank.state == :working
  expect bank.run(8) == 1 and bank.state == :ready
  expect bank.run(8) == 0
}

fn state_after(op: Op, operand: u16) -> State {
  var bank = bank_of([encode(op, 1, 0, operand), encode(:show, 0, 0, 0)])
  _ = bank.run(100)
  bank.state
}

test state_after {
  :store_byte, 0x3fff => :ready
  :store_byte, 0x4000 => :crashed(:bad_address)
  :load_byte, 0x3fff  => :ready
  :load_byte, 0x4000  => :crashed(:bad_address)
  :store_word, 0x3ffe => :ready
  :store_word, 0x3fff => :crashed(:bad_address)
  :load_word, 0x3ffe  => :ready
  :load_word, 0x3fff  => :crashed(:bad_address)
  :jump, 0x3ffc       => :crashed(:bad_opcode)
  :jump, 0x3ffd       => :crashed(:bad_address)
  :divide, 0          => :crashed(:divided_by_zero)
  :remainder, 0       => :crashed(:divided_by_zero)
}

// A plain processor, which knows opcodes by their numbers and shares no code with the real one.

fn plain_cycles(bank: Bank) -> Int {
  if Int(bank.counter) + 4 > 16384 { return 1 }
  match bank.memory[bank.counter] {
    9 => 4
    10 | 11 => 8
    14 | 15 => 3
    12 | 13 | 16..=21 => 2
    else => 1
  }
}

fn signed(n: Int) -> Int {
  if n >= 32768 { n - 65536 } else { n }
}

fn plain_step(edit bank: Bank) -> State {
  at = Int(bank.counter)
  if at + 4 > 16384 { return :crashed(:bad_address) }
  opcode = Int(bank.memory[at])
  a = Int(bank.memory[at + 1]) % 16
  x = Int(bank.registers[a])
  y = Int(bank.registers[Int(bank.memory[at + 1]) / 16])
  number = Int(bank.memory[at + 2]) + 256 * Int(bank.memory[at + 3])
  operand = (y + number) % 65536
  if opcode == 0 or opcode > 23 { return :crashed(:bad_opcode) }
  if opcode is 10 | 11 and operand == 0 { return :crashed(:divided_by_zero) }
  if opcode is 12 | 13 and operand + 1 > 16384 { return :crashed(:bad_address) }
  if opcode is 14 | 15 and operand + 2 > 16384 { return :crashed(:bad_address) }

  answer = match opcode {
    1 => operand
    2 => x + operand
    3 => x - operand
    4 => x & operand
    5 => x | operand
    6 => x ^ operand
    7 => x * 2.pow(min(operand, 16))
    8 => x / 2.pow(min(operand, 16))
    9 => x * operand
    10 => x / operand
    11 => x % operand
    12 => Int(bank.memory[operand])
    14 => Int(bank.memory[operand]) + 256 * Int(bank.memory[operand + 1])
    17 => at + 4
    22 => Int(bank.buttons)
    else => x
  }

  if a != 0 { bank.registers[a] = u16(answer.floor_mod(65536)) }
  if opcode is 13 | 15 { bank.memory[operand] = u8(x % 256) }
  if opcode == 15 { bank.memory[operand + 1] = u8(x / 256) }
  bank.counter = u16(match opcode {
    16 | 17 => operand
    18 if x == y => number
    19 if x != y => number
    20 if signed(x) < signed(y) => number
    21 if signed(x) >= signed(y) => number
    else => at + 4
  })

  if opcode == 23 { :ready } else { :working }
}

fn plain_run(edit bank: Bank, budget: Int) -> Int {
  var spent = 0
  while bank.state == :working and spent + plain_cycles(bank) <= budget {
    spent += plain_cycles(bank)
    bank.state = plain_step(edit bank)
  }

  spent
}

test "every opcode does what the plain processor does" (
  registers: [u16; 15],
  pair: u8,
  number: u16,
) {
  for opcode in 0..256 {
    var bank = Bank([u8(opcode), pair, u8.wrap(number), u8(number >> 8)])
    bank.registers[1..].copy_from(registers)
    bank.buttons = 0x25
    var plain = copy bank
    expect bank.run(8) == plain_run(edit plain, 8)
    expect bank == plain
  }
}

type FewRegisters = u8 where it < 4

// Its jumps and stores land in the program itself, so that it loops and rewrites its own code.
data Line { op: Op, a: FewRegisters, b: FewRegisters, target: u8 }

test "a program runs as on the plain processor, however it's sliced" (
  lines: List<Line>,
  slices: List<u8>,
) {
  var bank = bank_of(lines.map(line => {
    encode(line.op, line.a, line.b, u16(Int(line.target) % lines.size * instruction_size))
  }))

  var plain = copy bank
  for slice in slices {
    expect bank.run(slice) == plain_run(edit plain, slice)
    expect bank == plain
    if bank.state == :ready {
      bank.state = :working
      plain.state = :working
    }
  }
}
