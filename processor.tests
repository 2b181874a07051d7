import ./plain_processor { next_cycles, stepped }

fn bank_of(instructions: [[u8; instruction_size]]) -> Bank {
  Bank(instructions.flat_map(bytes => copy bytes[..]))
}

// Returns what an instruction leaves in a register that held the value.
fn computed(op: Op, value: u16, operand: u16) -> u16 {
  var bank = bank_of([encode(:set, 1, 0, value), encode(op, 1, 0, operand), encode(:show, 0, 0, 0)])
  _ = bank.run(100)
  bank.registers[1]
}

test computed {
  :add, 65535, 2          => 1
  :subtract, 1, 2         => 65535
  :bit_and, 12, 10        => 8
  :bit_or, 12, 10         => 14
  :bit_xor, 12, 10        => 6
  :shift_left, 3, 15      => 32768
  :shift_left, 3, 16      => 0
  :shift_right, 32768, 15 => 1
  :shift_right, 32768, 16 => 0
  :multiply, 300, 300     => 24464
  :divide, 65535, 10      => 6553
  :remainder, 65535, 10   => 5
}

test "an instruction that doesn't fit in the budget waits whole" {
  var bank = bank_of([encode(:set, 1, 0, 9), encode(:divide, 1, 0, 3), encode(:show, 0, 0, 0)])
  expect bank.run(8) == 1 and bank.registers[1] == 9
  expect bank.run(8) == 8 and bank.registers[1] == 3 and bank.state == :working
  expect bank.run(8) == 1 and bank.state == :ready
  expect bank.run(8) == 0
}

fn state_after(op: Op, operand: u16) -> State {
  var bank = bank_of([encode(op, 1, 0, operand), encode(:show, 0, 0, 0)])
  _ = bank.run(100)
  bank.state
}

test state_after {
  :store_byte, 0x3fff => :ready
  :store_byte, 0x4000 => :crashed(:bad_address)
  :load_byte, 0x3fff  => :ready
  :load_byte, 0x4000  => :crashed(:bad_address)
  :store_word, 0x3ffe => :ready
  :store_word, 0x3fff => :crashed(:bad_address)
  :load_word, 0x3ffe  => :ready
  :load_word, 0x3fff  => :crashed(:bad_address)
  :jump, 0x3ffc       => :crashed(:bad_opcode)
  :jump, 0x3ffd       => :crashed(:bad_address)
  :divide, 0          => :crashed(:divided_by_zero)
  :remainder, 0       => :crashed(:divided_by_zero)
}

fn plain_run(edit bank: Bank, budget: Int) -> Int {
  var spent = 0
  while bank.state == :working and spent + next_cycles(bank) <= budget {
    spent += next_cycles(bank)
    bank = stepped(bank)
  }

  spent
}

test "every opcode does what the plain processor does" (
  registers: [u16; 15],
  pair: u8,
  number: u16,
) {
  for opcode in 0..256 {
    var bank = Bank([u8(opcode), pair, u8.wrap(number), u8(number >> 8)])
    bank.registers[1..].copy_from(registers)
    bank.buttons = 0x25
    var plain = copy bank
    expect bank.run(8) == plain_run(edit plain, 8)
    expect bank == plain
  }
}

type FewRegisters = u8 where it < 4

// Its jumps and stores land in the program itself, so that it loops and rewrites its own code.
data Line { op: Op, a: FewRegisters, b: FewRegisters, target: u8 }

test "a program runs as on the plain processor, however it's sliced" (
  lines: List<Line>,
  slices: List<u8>,
) {
  var bank = bank_of(lines.map(line => {
    encode(line.op, line.a, line.b, u16(Int(line.target) % lines.size * instruction_size))
  }))

  var plain = copy bank
  for slice in slices {
    expect bank.run(slice) == plain_run(edit plain, slice)
    expect bank == plain
    if bank.state == :ready {
      bank.state = :working
      plain.state = :working
    }
  }
}
