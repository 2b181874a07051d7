// Divides each tick's cycles among the seats, in two rounds.
//
// The first is a deficit round robin. Each seat is credited with its allowance, spends what it can,
// and carries the rest forward. The second gives what's left of the tick to the seats that are
// still working, starting with the one whose frame is due first, and charges them nothing for it.

import ./processor { Bank, longest_instruction }

// With any less, a seat could have saved up for a long instruction and still not have room for it.
pub type CatchUpCycles = u32 where it >= longest_instruction - 1

// The defaults are a 3.9 MHz processor, at 60 frames a second.
pub data Hardware {
  cycles_per_tick: u32 = 2048,

  // The tile unit takes a tick to draw a screen, so this is also the most seats that it can serve.
  ticks_per_frame: u16 = 32,

  // What it costs to select another seat's bank.
  switch_cycles: u32 = 2,

  // The most carried cycles that a seat may spend in a tick, on top of its allowance.
  catch_up_cycles: CatchUpCycles = 16,
}

// The cycles that the board keeps free in every tick for a seat with this allowance.
pub fn Hardware.reserved_for(self, allowance: u32) -> Size {
  Int(allowance) + @catch_up_cycles + @switch_cycles
}

// A seat's cycles since the board was turned on.
pub data Account {
  guaranteed: Size = 0,  // Spent from its allowances.
  carried: Size = 0,     // Allowances that it hasn't spent yet.
  spare: Size = 0,       // Spent on top of its allowances.
}

// Which bank the processor is connected to, and the cycles that changing it has taken.
pub data Switch { seat: Size = 0, cycles: Size = 0 }

pub type Scheduler {
  pub readonly hardware: Hardware,
  pub readonly allowances: List<u32>,
  pub readonly accounts: List<Account>,
  pub readonly switch: Switch = Switch {},
} where accounts.size == allowances.size
  // Every seat can spend all that it may in the same tick.
  claim @allowances.sum(allowance => @hardware.reserved_for(allowance)) <= @hardware.cycles_per_tick

// Returns none if the processor can't keep all of these promises at once.
pub fn Scheduler.new(hardware: Hardware, take allowances: List<u32>) -> Scheduler? {
  reserved = allowances.sum(allowance => hardware.reserved_for(allowance))
  if reserved > hardware.cycles_per_tick { return none }
  Scheduler { hardware, accounts: List.filled(allowances.size, Account {}), allowances }
}

// Runs one tick. Frames are due in the order of the seats, beginning with first_due and wrapping
// around.
pub fn Scheduler.run_tick(edit self, edit banks: [Bank], first_due: Size) {
  require banks.size == @accounts.size, first_due <= banks.size

  spent = @run_allowances(edit banks)
  @run_spare(edit banks, first_due, @hardware.cycles_per_tick - spent)
}

// Returns the cycles that the round took.
fn Scheduler.run_allowances(edit self, edit banks: [Bank]) -> Size {
  require banks.size == @accounts.size

  var spent: Size = 0
  for seat in 0..banks.size {
    edit account = @accounts[seat]
    account.carried += @allowances[seat]
    if banks[seat].state is not :working { continue }

    spent += @switch.select(seat, @hardware.switch_cycles)
    used = banks[seat].run(min(account.carried, Int(@allowances[seat]) + @hardware.catch_up_cycles))
    account.carried -= used
    account.guaranteed += used
    spent += used
  }

  spent
}

fn Scheduler.run_spare(edit self, edit banks: [Bank], first_due: Size, spare: Size) {
  require banks.size == @accounts.size, first_due <= banks.size

  var left = spare
  for place in 0..banks.size {
    seat = if first_due + place < banks.size {
      first_due + place
    } else {
      first_due + place - banks.size
    }

    if banks[seat].state is not :working { continue }
    if @switch.seat != seat and left <= @hardware.switch_cycles { return }

    left -= @switch.select(seat, @hardware.switch_cycles)
    used = banks[seat].run(left)
    @accounts[seat].spare += used
    left -= used

    // Too little is left for its next instruction, and no seat behind it may go first.
    if banks[seat].state is :working { return }
  }
}

// This is the whole of a switch, which is why it can't copy any of a bank. Returns its cost.
fn Switch.select(edit self, seat: Size, switch_cycles: u32) -> Size {
  if @seat == seat { return 0 }
  @seat = seat
  @cycles += switch_cycles
  switch_cycles
}
