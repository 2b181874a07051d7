// The one processor. It keeps no state of its own: all that a game has is in its seat's Bank, and
// the processor works on a bank where it lies, so changing seats is only naming another bank.
//
// An instruction is four bytes:
//
//   byte 0      the opcode, which is the instruction's position in Op
//   byte 1      register a in the low four bits, and register b in the high four
//   bytes 2, 3  a number, low byte first
//
// Its operand is register b plus the number. Register 0 always reads as 0, so an operand can be a
// constant, a register or an address with an offset. All arithmetic wraps at 16 bits.

import ./plain_processor { after_running, cycles_run }

pub const memory_size = 0x4000
pub const instruction_size = 4
pub const register_count = 16

// The most cycles that any instruction takes.
pub const longest_instruction = 8

pub type Memory = [u8; memory_size]
pub type InstructionCycles = Int where 1 <= it <= longest_instruction

// What an instruction uses: nothing, register a, the operand, both, or two registers to compare and
// the number as an address to jump to.
pub type Form = bare | register | operand | register_and_operand | comparison

// Opcode 0 is invalid, so a program that runs on into empty memory stops there.
pub table Op       | mnemonic: Str | form: Form            | cycles: InstructionCycles {
  invalid          | ""            | :bare                 | 1
  set              | "set"         | :register_and_operand | 1
  add              | "add"         | :register_and_operand | 1
  subtract         | "sub"         | :register_and_operand | 1
  bit_and          | "and"         | :register_and_operand | 1
  bit_or           | "or"          | :register_and_operand | 1
  bit_xor          | "xor"         | :register_and_operand | 1
  shift_left       | "shl"         | :register_and_operand | 1
  shift_right      | "shr"         | :register_and_operand | 1
  multiply         | "mul"         | :register_and_operand | 4
  divide           | "div"         | :register_and_operand | 8
  remainder        | "mod"         | :register_and_operand | 8
  load_byte        | "load"        | :register_and_operand | 2
  store_byte       | "store"       | :register_and_operand | 2
  load_word        | "loadw"       | :register_and_operand | 3
  store_word       | "storew"      | :register_and_operand | 3
  jump             | "jump"        | :operand              | 2
  call             | "call"        | :register_and_operand | 2
  jump_if_equal    | "jeq"         | :comparison           | 2
  jump_if_unequal  | "jne"         | :comparison           | 2
  jump_if_less     | "jlt"         | :comparison           | 2
  jump_if_at_least | "jge"         | :comparison           | 2
  read_buttons     | "buttons"     | :register             | 1
  show             | "show"        | :bare                 | 1
}

const ops: List<Op> = List.filled_by(256, opcode => Op.all.get(opcode) else :invalid)

pub type Fault = bad_opcode | bad_address | divided_by_zero

// A game is working on a frame, or is ready with one and waits for the tile unit, or has crashed. A
// bank that has no game is empty.
pub type State = working | ready | crashed(Fault) | empty

pub data Bank {
  registers: [u16; register_count],
  counter: u16,
  buttons: u8,
  state: State,
  memory: Memory,
}

// The program is the start of the bank's memory, and the rest is zero.
pub fn Bank.new(program: [u8]) -> Bank {
  require program.size <= memory_size
  claim every address in 0..memory_size { result.memory[address] == (program.get(address) else 0) }
  claim result.registers.all(value => value == 0) and result.counter == 0 and result.buttons == 0

  var memory = [u8(0); memory_size]
  memory[..program.size].copy_from(program)
  Bank { registers: [0; register_count], counter: 0, buttons: 0, state: :working, memory }
}

// Runs whole instructions until the game stops working or the next one doesn't fit in the budget,
// and returns the cycles that they took. After a crash, the counter is at the instruction at fault.
pub fn Bank.run(edit self, budget: Size) -> Size {
  claim identical(self, after_running(old self, budget))
  claim result == cycles_run(old self, budget)
  claim result <= budget
  claim if @state is :working { budget - result < longest_instruction }
  claim if old @state is not :working { result == 0 and identical(self, old self) }
  claim never panics
  claim never allocates
  claim terminates

  if @state is not :working { return 0 }

  var left: Size = budget, counter = @counter
  loop {
    decreases left
    invariant @state is :working
    invariant identical(
      after_running(Bank { ..self, counter }, left),
      after_running(old self, budget),
    )
    invariant budget - left + cycles_run(Bank { ..self, counter }, left)
      == cycles_run(old self, budget)

    spec before = Bank { ..self, counter }

    // There's nothing to fetch outside memory, and finding that out takes a cycle.
    is_inside = counter <= memory_size - instruction_size
    word = if is_inside { @memory.load_le32(counter) } else { 0 }
    op = ops[u8.wrap(word)]
    prove op.cycles == plain_processor.next_cycles(before)
    if op.cycles > left { break }
    left -= op.cycles

    a = (word >> 8) & 15
    b = (word >> 12) & 15
    number = u16(word >> 16)
    value = @registers[a]
    operand = @registers[b] +% number
    var next = counter +% instruction_size
    match op {
      :invalid => {
        @state = :crashed(if is_inside { :bad_opcode } else { :bad_address })
        break
      }
      :set => @registers[a] = operand
      :add => @registers[a] = value +% operand
      :subtract => @registers[a] = value -% operand
      :bit_and => @registers[a] = value & operand
      :bit_or => @registers[a] = value | operand
      :bit_xor => @registers[a] = value ^ operand
      :shift_left => @registers[a] = if operand < 16 { value <<% operand } else { 0 }
      :shift_right => @registers[a] = if operand < 16 { value >> operand } else { 0 }
      :multiply => @registers[a] = value *% operand
      :divide | :remainder if operand == 0 => {
        @state = :crashed(:divided_by_zero)
        break
      }
      :divide => @registers[a] = value / operand
      :remainder => @registers[a] = value % operand
      :load_byte if operand < memory_size => @registers[a] = @memory[operand]
      :store_byte if operand < memory_size => @memory[operand] = u8.wrap(value)
      :load_word if operand < memory_size - 1 => @registers[a] = @memory.load_le16(operand)
      :store_word if operand < memory_size - 1 => @memory.store_le16(operand, value)
      :load_byte | :store_byte | :load_word | :store_word => {
        @state = :crashed(:bad_address)
        break
      }
      :jump => next = operand
      :call => {
        @registers[a] = next
        next = operand
      }
      :jump_if_equal => if value == @registers[b] { next = number }
      :jump_if_unequal => if value != @registers[b] { next = number }
      :jump_if_less => if i16.wrap(value) < i16.wrap(@registers[b]) { next = number }
      :jump_if_at_least => if i16.wrap(value) >= i16.wrap(@registers[b]) { next = number }
      :read_buttons => @registers[a] = @buttons
      :show => {
        @state = :ready
        counter = next
        break
      }
    }

    @registers[0] = 0
    counter = next
    prove identical(Bank { ..self, counter }, plain_processor.stepped(before))
  }

  @counter = counter
  budget - left
}

pub fn encode(op: Op, a: u8, b: u8, number: u16) -> [u8; instruction_size] {
  require a < register_count, b < register_count

  [u8(Int(op)), a | (b << 4), u8.wrap(number), u8(number >> 8)]
}
