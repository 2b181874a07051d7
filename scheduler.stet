// Divides each tick's cycles among the seats, in two rounds.
//
// The first is a deficit round robin. Each seat is credited with its allowance, spends what it can,
// and carries the rest forward. The second gives what's left of the tick to the seats that are
// still working, starting with the one whose frame is due first, and charges them nothing for it.

import ./plain_processor { cycles_run }
import ./processor { Bank, longest_instruction }
import ./seating { Seat }

// With any less, a seat could have saved up for a long instruction and still not have room for it.
pub type CatchUpCycles = u32 where it >= longest_instruction - 1

// The defaults are a 3.9 MHz processor, at 60 frames a second.
pub data Hardware {
  cycles_per_tick: u32 = 2048,

  // The tile unit takes a tick to draw a screen, so this is also the most seats that it can serve.
  ticks_per_frame: u16 = 32,

  // What it costs to select another seat's bank.
  switch_cycles: u32 = 2,

  // The most carried cycles that a seat may spend in a tick, on top of its allowance. This much
  // is kept free for every seat, which can cost seats, so the default is the least that's allowed.
  catch_up_cycles: CatchUpCycles = 7,
}

// The cycles that the board keeps free in every tick for a seat with this allowance.
pub fn Hardware.reserved_for(self, allowance: u32) -> Size {
  Int(allowance) + @catch_up_cycles + @switch_cycles
}

// The cycles that a tick has left beside seats with these allowances. It's negative if they don't
// fit.
fn Hardware.room_beside(self, allowances: [u32]) -> Int {
  require allowances.size <= u16.max_value()

  @cycles_per_tick - allowances.sum(allowance => @reserved_for(allowance))
}

// The most that each of this many sharers can have, in a row whose allowances list them as 0. It's
// at least 1, even if that doesn't fit, so that such a row is refused.
internal fn Hardware.largest_share(self, named: [u32], sharers: Size) -> u32 {
  require named.size <= u16.max_value()
  spec room = @room_beside(named)
  claim result >= 1
  claim if room < sharers {
    result == 1
  } else if sharers > 0 {
    result * sharers <= room < (result + 1) * sharers
  }

  u32(max(@room_beside(named) / max(sharers, 1), 1))
}

// A seat's cycles since the board was turned on.
pub data Account {
  guaranteed: Size = 0,  // Spent from its allowances.
  carried: Size = 0,     // Allowances that it hasn't spent yet.
  spare: Size = 0,       // Spent on top of its allowances.
}

// Which bank the processor is connected to, and the cycles that changing it has taken.
pub data Switch { seat: Size = 0, cycles: Size = 0 }

pub type Scheduler {
  pub readonly hardware: Hardware,
  pub readonly allowances: List<u32>,
  pub readonly accounts: List<Account>,
  pub readonly switch: Switch = Switch {},
} where accounts.size == allowances.size <= u16.max_value()
  // Every seat can spend all that it may in the same tick.
  claim @allowances.sum(allowance => @hardware.reserved_for(allowance)) <= @hardware.cycles_per_tick

// Returns none if the processor can't keep all of these promises at once.
pub fn Scheduler.new(hardware: Hardware, take allowances: List<u32>) -> Scheduler? {
  require allowances.size <= u16.max_value()

  if hardware.room_beside(allowances) < 0 { return none }
  Scheduler { hardware, accounts: List.filled(allowances.size, Account {}), allowances }
}

// Returns false if the processor couldn't keep the new promise beside all the others.
pub fn Scheduler.set_allowance(edit self, seat: Size, allowance: u32) -> Bool {
  require seat < @allowances.size
  claim result == (old self).has_room_for(seat, allowance)
  claim @allowances
    == if result { (old @allowances).with_item_at(seat, allowance) } else { old @allowances }
  claim identical(self, Scheduler { ..old self, allowances: @allowances })

  if allowance > @allowances[seat] + @hardware.room_beside(@allowances) { return false }
  @allowances[seat] = allowance
  true
}

// Runs one tick. Turns come in the order of the seats, beginning with next_turn and wrapping
// around.
pub fn Scheduler.run_tick(edit self, edit seats: [Seat], next_turn: Size) {
  require seats.size == @accounts.size, next_turn <= seats.size
  claim @has_only_counted(old self)
  claim @cycles_spent() - (old self).cycles_spent() <= @hardware.cycles_per_tick
  claim every seat in 0..seats.size { is_served(old self, self, seat, seats[seat].is_working()) }

  claim 0 <= @switch.cycles - old @switch.cycles <= 2 * seats.size * @hardware.switch_cycles
  claim is_spare_in_order(old @accounts, @accounts, seats, next_turn)
  claim if any seat in seats { seat.is_working() } { is_tick_used_up(old self, self) }
  claim every seat in 0..seats.size {
    seats[seat].has_run((old seats)[seat], charged(old self, self, seat))
      and has_had_its_guarantee(old self, self, seat, (old seats)[seat].bank)
  }

  claim every seat, account in @accounts {
    account.carried <= (old @accounts)[seat].carried + @hardware.cycles_per_tick
  }

  claim before add_cycles(total, cycles) {
    if (old self).has_room_to_count() { total + cycles <= Size.largest() }
  }

  claim never allocates
  claim terminates

  (spent, unfinished) = @run_allowances(edit seats)
  spec halfway = self
  @run_spare(edit seats, next_turn, unfinished, @hardware.cycles_per_tick - spent)
  prove every seat in 0..seats.size {
    seats[seat].has_run((old seats)[seat], charged(old self, self, seat))
  } by {
    plain_processor.runs_add_up(
      (old seats)[seat].bank,
      charged(old self, halfway, seat),
      charged(halfway, self, seat),
    )
  }
}

// The first round. Returns the cycles that it took, and how many games it left unfinished.
fn Scheduler.run_allowances(edit self, edit seats: [Seat]) -> (Size, Size) {
  require seats.size == @accounts.size
  claim @hardware == old @hardware and @allowances == old @allowances
  claim result.0 == @cycles_spent() - (old self).cycles_spent()
  claim result.0 <= @hardware.cycles_per_tick
  claim result.1 == count_working(seats)
  claim 0 <= @switch.cycles - old @switch.cycles <= seats.size * @hardware.switch_cycles
  claim every seat in 0..seats.size {
    seats[seat].has_run((old seats)[seat], charged(old self, self, seat))
      and has_had_its_guarantee(old self, self, seat, (old seats)[seat].bank)
  }

  claim every seat in 0..seats.size {
    is_served(old self, self, seat, seats[seat].is_working())
      and @accounts[seat].spare == (old @accounts)[seat].spare
  }

  claim before add_cycles(total, cycles) {
    if (old self).has_room_to_count() { total + cycles <= Size.largest() }
  }

  var spent: Size = 0, unfinished: Size = 0
  for seat in 0..seats.size {
    invariant spent <= @allowances[..seat].sum(allowance => @hardware.reserved_for(allowance))
    invariant spent == @cycles_spent() - (old self).cycles_spent()
    invariant unfinished == count_working(seats[..seat])

    // This is the guarantee: whatever the seats before it have spent, this one's room is still
    // free.
    prove spent + @hardware.reserved_for(@allowances[seat]) <= @hardware.cycles_per_tick
    edit account = @accounts[seat]
    add_cycles(edit account.carried, @allowances[seat])
    if not seats[seat].is_working() { continue }

    spent += @switch.select(seat, @hardware.switch_cycles)
    budget = min(account.carried, Int(@allowances[seat]) + @hardware.catch_up_cycles)
    used = seats[seat].run_game(budget)
    account.carried -= used
    add_cycles(edit account.guaranteed, used)
    spent += used
    if seats[seat].is_working() { unfinished += 1 }
  }

  (spent, unfinished)
}

// The second round. Knowing how many games are unfinished saves a search that would find none.
fn Scheduler.run_spare(
  edit self,
  edit seats: [Seat],
  next_turn: Size,
  unfinished: Size,
  spare: Size,
) {
  require seats.size == @accounts.size, next_turn <= seats.size
  proved require unfinished == count_working(seats)
  claim @hardware == old @hardware and @allowances == old @allowances
  claim @cycles_spent() - (old self).cycles_spent() <= spare
  claim 0 <= @switch.cycles - old @switch.cycles <= seats.size * @hardware.switch_cycles
  claim if any seat in seats { seat.is_working() } {
    is_too_few(spare - (@cycles_spent() - (old self).cycles_spent()), @hardware)
  }

  claim every seat in 0..seats.size {
    seats[seat].has_run((old seats)[seat], charged(old self, self, seat))
  }

  claim is_spare_in_order(old @accounts, @accounts, seats, next_turn)
  claim every seat in 0..seats.size {
    @accounts[seat].guaranteed == (old @accounts)[seat].guaranteed
      and @accounts[seat].carried == (old @accounts)[seat].carried
      and (not seats[seat].is_working() or (old seats)[seat].is_working())
  }

  claim before add_cycles(total, cycles) { total + cycles <= (old self).cycles_spent() + spare }

  var left = spare
  for finished in 0..unfinished {
    invariant count_working(seats) == unfinished - finished
    invariant @cycles_spent() - (old self).cycles_spent() == spare - left
    invariant 0 <= @switch.cycles - old @switch.cycles <= finished * @hardware.switch_cycles
    invariant is_spare_in_order(old @accounts, @accounts, seats, next_turn)
    invariant every seat in 0..seats.size {
      seats[seat].has_run((old seats)[seat], charged(old self, self, seat))
        and (not seats[seat].is_working() or charged(old self, self, seat) == 0)
    }

    seat = first_in_line(seats, next_turn) else return
    if @switch.seat != seat and left <= @hardware.switch_cycles { return }

    left -= @switch.select(seat, @hardware.switch_cycles)
    used = seats[seat].run_game(left)
    add_cycles(edit @accounts[seat].spare, used)
    left -= used

    // Too little is left for its next instruction, and no seat behind it may go first.
    if seats[seat].is_working() { return }
  }
}

// The working seat whose frame is due soonest. A frame is due at its seat's next turn unless that's
// a rest, so the seats that will rest come after all the others.
fn first_in_line(seats: [Seat], next_turn: Size) -> Size? {
  require next_turn <= seats.size
  claim (result is not none) == any seat in seats { seat.is_working() }
  claim if result is some(first) {
    first < seats.size and seats[first].is_working() and every seat in 0..seats.size {
      if seats[seat].is_working() {
        place_in_line(first, next_turn, seats) <= place_in_line(seat, next_turn, seats)
      }
    }
  }

  first_by_turn(seats, next_turn, seat => seat.is_working() and not seat.will_rest)
    else first_by_turn(seats, next_turn, seat => seat.is_working())
}

// Of the seats that pass this test, the one whose turn comes first.
fn first_by_turn(seats: [Seat], next_turn: Size, passes: pure fn(Seat) -> Bool) -> Size? {
  require next_turn <= seats.size

  if seats[next_turn..].find_where(passes) is some(ahead) { return next_turn + ahead }
  seats[..next_turn].find_where(passes)
}

// This is the whole of a switch, which is why it can't copy any of a bank. Returns its cost.
fn Switch.select(edit self, seat: Size, switch_cycles: u32) -> Size {
  if @seat == seat { return 0 }
  @seat = seat
  add_cycles(edit @cycles, switch_cycles)
  switch_cycles
}

// A total would take over a day to overflow on the fastest board, and 500 years on the default one.
fn add_cycles(edit total: Size, cycles: Size) {
  total = Size.of(total + cycles) else panic("a total of cycles stays under 2^56")
}

// The claims above are written in terms of these definitions.

// All the cycles that have been spent, on games and on switching between them.
pub spec fn Scheduler.cycles_spent(self) -> Int {
  @accounts.sum(account => account.guaranteed + account.spare) + @switch.cycles
}

// No more cycles have been spent in all, or are carried by any seat, than that many ticks have.
pub spec fn Scheduler.could_have_counted_in(self, ticks: Int) -> Bool {
  opaque
  @has_totals_within(ticks * @hardware.cycles_per_tick)
}

// Whether every total could grow by a whole tick's cycles, and still fit.
pub spec fn Scheduler.has_room_to_count(self) -> Bool {
  @has_totals_within(Size.largest() - @hardware.cycles_per_tick)
}

spec fn Scheduler.has_totals_within(self, cycles: Int) -> Bool {
  @cycles_spent() <= cycles and every account in @accounts { account.carried <= cycles }
}

// Whether the row would fit in a tick if one seat had this allowance, and the others kept theirs.
pub spec fn Scheduler.has_room_for(self, seat: Int, allowance: Int) -> Bool {
  others = @allowances.sum() - @allowances[seat]
  overhead = @allowances.size * (@hardware.catch_up_cycles + @hardware.switch_cycles)
  allowance + others + overhead <= @hardware.cycles_per_tick
}

// Nothing has changed but the totals of cycles, and the number of the selected seat.
pub spec fn Scheduler.has_only_counted(self, before: Scheduler) -> Bool {
  switch = Switch { ..before.switch, seat: @switch.seat, cycles: @switch.cycles }
  identical(self, Scheduler { ..before, accounts: @accounts, switch })
}

// The cycles that a seat has been charged between two moments, guaranteed or spare.
pub spec fn charged(before: Scheduler, after: Scheduler, seat: Int) -> Int {
  (after.accounts[seat].guaranteed + after.accounts[seat].spare)
    - (before.accounts[seat].guaranteed + before.accounts[seat].spare)
}

// The guaranteed cycles that a seat may spend in the next tick.
pub spec fn Scheduler.budget(self, seat: Int) -> Int {
  @allowances[seat] + min(@accounts[seat].carried, @hardware.catch_up_cycles)
}

// Over a tick, a seat's guaranteed cycles are just what its game could use of its budget, whatever
// the other seats do. Any spare cycles come on top.
pub spec fn has_had_its_guarantee(
  before: Scheduler,
  after: Scheduler,
  seat: Int,
  bank: Bank,
) -> Bool {
  after.accounts[seat].guaranteed - before.accounts[seat].guaranteed
      == cycles_run(bank, before.budget(seat))
    and after.accounts[seat].spare >= before.accounts[seat].spare
}

// Over a tick, a seat's allowance is either spent or carried. If its game still wants cycles, it
// has had its whole budget, short of an instruction that didn't fit.
pub spec fn is_served(before: Scheduler, after: Scheduler, seat: Int, wants_more: Bool) -> Bool {
  credit = before.accounts[seat].carried + before.allowances[seat]
  received = after.accounts[seat].guaranteed - before.accounts[seat].guaranteed
  after.accounts[seat].carried == credit - received
    and (not wants_more or before.budget(seat) - received < longest_instruction)
}

// Over a tick, a seat has had spare cycles only if all those ahead of it have stopped working.
pub spec fn is_spare_in_order(
  before: [Account],
  after: [Account],
  seats: [Seat],
  next_turn: Int,
) -> Bool {
  every ahead in 0..seats.size {
    every behind in 0..seats.size {
      if seats[ahead].is_working()
          and place_in_line(ahead, next_turn, seats) < place_in_line(behind, next_turn, seats) {
        after[behind].spare == before[behind].spare
      }
    }
  }
}

pub spec fn is_tick_used_up(before: Scheduler, after: Scheduler) -> Bool {
  spent = after.cycles_spent() - before.cycles_spent()
  is_too_few(before.hardware.cycles_per_tick - spent, before.hardware)
}

spec fn is_too_few(cycles: Int, hardware: Hardware) -> Bool {
  cycles < longest_instruction or cycles <= hardware.switch_cycles
}

spec fn place_in_line(seat: Int, next_turn: Int, seats: [Seat]) -> Int {
  place = if seat >= next_turn { seat - next_turn } else { seat - next_turn + seats.size }
  if seats[seat].will_rest { place + seats.size } else { place }
}

spec fn count_working(seats: [Seat]) -> Int { seats.count(seat => seat.is_working()) }

pub proof fn a_tick_adds_only_its_cycles(before: Scheduler, after: Scheduler, ticks: Int) {
  require before.could_have_counted_in(ticks), after.hardware == before.hardware
  require after.cycles_spent() - before.cycles_spent() <= after.hardware.cycles_per_tick
  require after.accounts.size == before.accounts.size,
    every seat, account in after.accounts {
      account.carried <= before.accounts[seat].carried + after.hardware.cycles_per_tick
    }

  claim after.could_have_counted_in(ticks + 1)
}
