// One game board that serves a row of seats, each running its own program.
//
// Time passes in ticks. In each one, the scheduler divides the processor's cycles among the seats,
// and then the tile unit may draw one seat's screen. Each seat has that turn once in a frame, and
// misses the frame if it has a game that isn't ready, unless that turn is a half-rate game's rest.

pub module

must only panic explicitly

import ./pad { Pad }
import ./plain_processor { after_running, can_finish, cycles_run }
import ./processor { Bank, memory_size }
import ./scheduler { Scheduler }
import ./tile_unit

pub type Color = tile_unit.Color

pub type CatchUpCycles = scheduler.CatchUpCycles

pub type Hardware = scheduler.Hardware
pub type Account = scheduler.Account
pub type Button = pad.Button
pub type Fault = processor.Fault
pub type Picture = tile_unit.Picture

pub const screen_width = tile_unit.screen_width
pub const screen_height = tile_unit.screen_height

// This leaves room in every total for 24 hours of flight, at 60 frames a second.
const max_cycles_per_frame = 10_000_000_000

const frames_in_a_day = 24 * 60 * 60 * 60

// At half rate, the turn after one that starts a frame is a rest, so each frame has twice as long.
pub type Rate = full | half

pub data Game {
  program: List<u8>,

  // The cycles that it's guaranteed for each tick. At power-on, games without one share equally
  // what's left. One that's started later asks for its seat's, or for 1 if that is 0.
  allowance: u32? = none,

  rate: Rate = :full,
}

pub type Refusal =
  | no_seats
  | too_many_screens
  | too_few_cycles
  | program_too_large(Size)
  | announcement_on
  | too_fast

Refusal is Shown {
  fn text(self) -> Text {
    match self {
      :no_seats => "a board needs at least one seat"
      :too_many_screens => "the tile unit can't draw that many screens in a frame"
      :too_few_cycles => "the processor can't guarantee every seat its cycles"
      :program_too_large(seat) => "seat {seat}'s program is over {memory_size} bytes"
      :announcement_on => "no game can start or quit during an announcement"
      :too_fast =>
        "the board is too fast, with over {max_cycles_per_frame.with_commas()} cycles in a frame"
    }
  }
}

// What has happened to a seat since the board was turned on.
pub data Report {
  frames_drawn: Size,
  frames_missed: Size,
  frames_empty: Size,
  cycles: Account,
  crash: Fault?,        // Its present game's.
  first_crash: Fault?,  // Of any game that it has had.
}

type Screen {
  picture: Picture,
  frames_drawn: Size = 0,
  frames_missed: Size = 0,
  frames_empty: Size = 0,

  // The board's frame in which a game last started a frame of its own here.
  began_in: Size = 0,
}

pub type Board {
  scheduler: Scheduler,
  banks: List<Bank>,
  screens: List<Screen>,
  pads: List<Pad>,

  // The rate of each seat's latest game, and whether the seat's next turn is a rest.
  rates: List<Rate>,
  will_rest: List<Bool>,

  // Each seat's first crash among the games that it no longer has.
  past_crashes: List<Fault?>,

  // The tick of the frame at whose end each seat has its turn.
  turns: List<Size>,

  // The ticks and the turns that are over in this frame.
  ticks_done: Size = 0,
  turns_done: Size = 0,

  pub readonly frames: Size = 0,
  pub readonly is_frozen: Bool = false,
}
  where screens.size == banks.size
    and pads.size == banks.size
    and rates.size == banks.size
    and will_rest.size == banks.size
    and past_crashes.size == banks.size
    and turns.size == banks.size
    and scheduler.accounts.size == banks.size
    and turns_done <= banks.size
  claim @ticks_done < @scheduler.hardware.ticks_per_frame
  claim every seat in 0..@turns.size {
    @turns[seat] < @scheduler.hardware.ticks_per_frame
      and (seat < @turns_done) == (@turns[seat] < @ticks_done)
      and every earlier in 0..seat { @turns[earlier] < @turns[seat] }
  }

  // Turns are spread evenly: seat n's is in the tick that's n seats' worth into the frame.
  claim every seat, turn in @turns {
    turn * @turns.size <= seat * @scheduler.hardware.ticks_per_frame < (turn + 1) * @turns.size
  }

  // Each seat has one turn in every frame, which is counted once, as drawn, missed or empty.
  claim every seat, screen in @screens {
    screen.frames_drawn + screen.frames_missed + screen.frames_empty
      == @frames + (if seat < @turns_done { 1 } else { 0 })
  }

  // No total of cycles is more than the board has had, and a whole day's fit in one.
  claim @scheduler.could_have_counted_in(@ticks())
  claim can_count_a_day(@scheduler.hardware)

  // Only a half-rate game rests.
  claim every seat in 0..@banks.size {
    if @will_rest[seat] { @rates[seat] is :half and @banks[seat].state is not :empty }
  }

  // Nothing clears or replaces a seat's first crash.
  claim every pub method { @keeps_first_crashes(old self) }

  // During an announcement, no call changes anything but the pads, or whether it's still on.
  claim every pub method {
    if old @is_frozen {
      identical(self, Board { ..old self, pads: @pads, is_frozen: @is_frozen })
    }
  }

// Seats are numbered from 0, in the order of their games.
pub fn Board.new(hardware: Hardware, games: [Game]) -> Board fails Refusal {
  // A row is refused only for a true reason, and every other row is accepted.
  spec has_too_many_screens = games.size > hardware.ticks_per_frame
  spec is_bad_row = games.is_empty()
    or has_too_many_screens
    or games.any(game => game.program.size > memory_size)
    or not is_affordable(hardware, games, 1)
  claim fails == (is_bad_row or cycles_per_frame(hardware) > 10_000_000_000)
  claim if fails :too_fast { not is_bad_row }
  claim if fails :no_seats { games.is_empty() }
  claim if fails :too_many_screens { has_too_many_screens }
  claim if fails :program_too_large(seat) { games[seat].program.size > memory_size }
  claim if fails :too_few_cycles { not is_affordable(hardware, games, 1) }
  claim if fails refusal { refusal is not :announcement_on }

  claim if succeeds {
    result.seat_count() == games.size
      and result.scheduler.hardware == hardware
      and are_fair_allowances(hardware, games, result.scheduler.allowances)
      and result.ticks() == 0
      and not result.is_frozen
  }

  // Each seat starts with its own program and rate, and with nothing pressed, drawn, spent or
  // crashed.
  claim if succeeds {
    every seat, game in games {
      identical(result.banks[seat], Bank { ..Bank(game.program), state: :ready })
        and result.rates[seat] == game.rate
        and not result.will_rest[seat]
        and result.pads[seat] == Pad {}
        and result.screens[seat].picture == Picture.blank()
        and result.scheduler.accounts[seat] == Account {}
        and result.first_crash(seat) is none
    }
  }

  if games.is_empty() { fail :no_seats }
  if games.size > hardware.ticks_per_frame { fail :too_many_screens }
  if games.find_where(game => game.program.size > memory_size) is some(seat) {
    fail :program_too_large(seat)
  }

  allowances = allowances_of(hardware, games)
  if Int(hardware.cycles_per_tick) * hardware.ticks_per_frame > max_cycles_per_frame {
    fail :too_fast
  }

  Board {
    scheduler: Scheduler.new(hardware, allowances) else fail :too_few_cycles,
    banks: games.map(game => loaded(game.program)),
    screens: List.filled(games.size, Screen { picture: Picture.blank() }),
    pads: List.filled(games.size, Pad {}),
    rates: games.map(game => game.rate),
    will_rest: List.filled(games.size, false),
    past_crashes: List.filled(games.size, none),

    // Turns are spread evenly, so that the games' deadlines are too.
    turns: List.filled_by(games.size, seat => seat * hardware.ticks_per_frame / games.size),
  }
}

// A game begins at its seat's next turn, so that it has a whole frame for its first picture too.
fn loaded(program: [u8]) -> Bank {
  require program.size <= memory_size

  Bank { ..Bank(program), state: :ready }
}

fn allowances_of(hardware: Hardware, games: [Game]) -> List<u32> fails Refusal {
  require games.size <= hardware.ticks_per_frame
  claim if is_affordable(hardware, games, 1) { succeeds } else { fails :too_few_cycles }
  claim if succeeds { are_fair_allowances(hardware, games, result) }
  claim if succeeds {
    result.sum(allowance => hardware.reserved_for(allowance)) <= hardware.cycles_per_tick
  }

  sharers = games.count(game => game.allowance is none)
  reserved = games.sum(game => hardware.reserved_for(game.allowance else 0))
  unreserved = hardware.cycles_per_tick - reserved
  prove reserved
    == games.sum(game => Int(game.allowance else 0))
      + games.size * (hardware.catch_up_cycles + hardware.switch_cycles)
  if unreserved < sharers { fail :too_few_cycles }
  share = u32(unreserved / max(sharers, 1))
  prove share * sharers <= unreserved
  proof shares_add_up(hardware, games, share)
  games.map(game => game.allowance else share)
}

pub fn Board.tick(edit self) {
  spec before = old self

  // An announcement stops everything, and nothing else does.
  claim if before.is_frozen { identical(self, before) } else { @ticks() == before.ticks() + 1 }

  // A game runs its own program for just the cycles that it's charged. Then it may take its turn,
  // and nothing else happens to its bank, its screen or its pad.
  claim every seat in 0..@banks.size { @has_played(before, seat) }

  // A frame belongs where it began, however late it is.
  claim every seat, screen in @screens {
    screen.began_in
      == if @has_started_frame(before, seat) {
        before.frames
      } else {
        before.screens[seat].began_in
      }
  }

  // Every seat gets its guaranteed cycles, and the board spends no more than it has.
  claim @scheduler.allowances == before.scheduler.allowances
  claim @scheduler.hardware == before.scheduler.hardware
  claim if not before.is_frozen {
    every seat in 0..@banks.size {
      scheduler.is_served(before.scheduler, @scheduler, seat, @is_unfinished(before, seat))
        and scheduler.has_had_its_guarantee(before.scheduler, @scheduler, seat, before.banks[seat])
    }
  }

  claim @scheduler.cycles_spent() - before.scheduler.cycles_spent()
    <= @scheduler.hardware.cycles_per_tick

  // A game whose guaranteed cycles are enough to finish its frame doesn't miss it.
  claim every seat in 0..@banks.size { @is_kept_on_time(before, seat) }

  // They're enough for a frame that fits in a frame's worth of allowances, or in two at half rate.
  claim every seat in 0..@banks.size {
    if @has_started_frame(before, seat) and can_finish(@banks[seat], @cycles_for_a_frame(seat)) {
      @is_on_time(seat)
    }
  }

  // No seat gets a spare cycle while one whose frame is due sooner is left unfinished.
  claim every urgent in 0..@banks.size {
    every other in 0..@banks.size {
      if @is_unfinished(before, urgent)
          and before.ticks_to_due(urgent) < before.ticks_to_due(other) {
        @scheduler.accounts[other].spare == before.scheduler.accounts[other].spare
      }
    }
  }

  // The processor doesn't idle while any frame is unfinished.
  claim if not before.is_frozen and any seat in 0..@banks.size { @is_unfinished(before, seat) } {
    scheduler.is_tick_used_up(before.scheduler, @scheduler)
  }

  // Nor can it write cycles off as switching: a seat is selected at most once in each round.
  claim 0
    <= @switching_cycles() - before.switching_cycles()
    <= 2 * @banks.size * @scheduler.hardware.switch_cycles

  // There's nowhere for a switch to leave a copy of a seat's memory. test/switching.sh looks for a
  // copy that's made and then dropped.
  claim @scheduler.has_only_counted(before.scheduler)
  claim identical(self, Board {
    ..before,
    scheduler: @scheduler,
    banks: @banks,
    screens: @screens,
    pads: @pads,
    will_rest: @will_rest,
    ticks_done: @ticks_done,
    turns_done: @turns_done,
    frames: @frames,
  })

  // Only a total that overflows can panic, and none does in 24 hours of flight.
  claim never panics except [count_frame, scheduler.add_cycles]
  claim before count_frame(total) { total <= before.frames }
  claim before scheduler.add_cycles(total, cycles) {
    if before.frames < frames_in_a_day { total + cycles <= Size.largest() }
  }

  claim never allocates
  claim terminates

  if @is_frozen { return }

  proof a_day_leaves_room_to_count(before)
  @scheduler.run_tick(edit @banks, @turns_done, @will_rest)
  proof scheduler.a_tick_adds_only_its_cycles(before.scheduler, @scheduler, before.ticks())

  seat = @turns_done
  prove every each in 0..@banks.size {
    (before.ticks_to_turn(each) == 0) == (each == seat and @turns[each] == @ticks_done)
  }

  if @turns.get(seat) == @ticks_done {
    if @will_rest[seat] {
      count_frame(edit @screens[seat].frames_drawn)
      @will_rest[seat] = false
    } else {
      has_started = take_turn(edit @banks[seat], edit @screens[seat], edit @pads[seat], @frames)
      @will_rest[seat] = has_started and @rates[seat] is :half
    }

    @turns_done += 1
  }

  @ticks_done += 1
  if @ticks_done == @scheduler.hardware.ticks_per_frame {
    @ticks_done = 0
    @turns_done = 0
    count_frame(edit @frames)
  }

  prove @frames * @scheduler.hardware.ticks_per_frame + @ticks_done == before.ticks() + 1
  prove every each in 0..@banks.size {
    if each != seat { @has_played(before, each) }
  }

  prove if seat < @banks.size { @has_played(before, seat) }
  prove every each in 0..@banks.size {
    before.ticks_to_due(each) == 0 or @ticks_to_due(each) == before.ticks_to_due(each) - 1
  }

  prove every each in 0..@banks.size { @is_kept_on_time(before, each) } by {
    being_served_keeps_a_seat_on_time(before, self, each)
  }
}

// A game that isn't ready may be halfway through changing its tiles, so its last picture stays up.
// Returns whether the game has started its next frame.
fn take_turn(edit bank: Bank, edit screen: Screen, edit buttons: Pad, frame: Size) -> Bool {
  claim (screen.frames_missed > old screen.frames_missed) == is_late(old bank)
  claim if is_late(old bank) { screen.picture == old screen.picture }

  if bank.state is :empty {
    screen.picture = Picture.blank()
    count_frame(edit screen.frames_empty)
    return false
  }

  if bank.state is not :ready {
    count_frame(edit screen.frames_missed)
    return false
  }

  tile_unit.draw(bank.memory, edit screen.picture)
  count_frame(edit screen.frames_drawn)
  screen.began_in = frame
  bank.buttons = buttons.latch()
  bank.state = :working
  true
}

fn count_frame(edit total: Size) {
  total = Size.of(total + 1) else panic("a total of frames stays under 2^56")
}

// Runs a frame's worth of ticks, in which every seat has one turn unless the board is frozen.
pub fn Board.run_frame(edit self) {
  spec before = old self
  claim if before.is_frozen {
    identical(self, before)
  } else {
    not @is_frozen and @frames == before.frames + 1 and @ticks_done == before.ticks_done
  }

  // Whatever its neighbors do, a game doesn't miss a frame that fits in its allowances until it's
  // due.
  claim every seat in 0..@banks.size {
    allowances = before.allowance(seat) * (before.ticks_to_due(seat) + 1)
    if not before.is_frozen and can_finish(before.banks[seat], allowances) {
      @report(seat).frames_drawn == before.report(seat).frames_drawn + 1
    }
  }

  // Only a quit empties a seat.
  claim every seat in 0..@banks.size {
    if before.is_never_empty(seat) { @is_never_empty(seat) }
  }

  // A game whose frame is due either misses it or begins another.
  claim if not before.is_frozen {
    every seat in 0..@banks.size { @has_had_turn(before, seat) }
  }

  claim @rates == before.rates

  prove every seat in 0..@banks.size {
    if can_finish(@banks[seat], @allowance(seat) * (@ticks_to_due(seat) + 1)) { @is_on_time(seat) }
  } by {
    plain_processor.enough_cycles_finish(
      @banks[seat],
      @allowance(seat) * (@ticks_to_due(seat) + 1),
      @cycles_to_due(seat),
    )
  }

  for done in 0..@scheduler.hardware.ticks_per_frame {
    invariant if before.is_frozen {
      identical(self, before)
    } else {
      not @is_frozen and @ticks() == before.ticks() + done
    }

    invariant every seat in 0..@banks.size {
      drawn = @screens[seat].frames_drawn - before.screens[seat].frames_drawn
      drawn >= 0
        and @screens[seat].frames_missed >= before.screens[seat].frames_missed
        and @screens[seat].frames_empty >= before.screens[seat].frames_empty
        and (before.banks[seat].state is :empty
          or (@banks[seat].state is not :empty
            and @screens[seat].frames_empty == before.screens[seat].frames_empty))
        and (not before.is_on_time(seat)
          or drawn > 0
          or (@is_on_time(seat)
            and @screens[seat].frames_missed == before.screens[seat].frames_missed))
    }

    invariant every seat in 0..@banks.size {
      turns = @turns_had(seat) - before.turns_had(seat)
      (@banks[seat].state is :empty) == (before.banks[seat].state is :empty)
        and if turns == 0 {
          @will_rest[seat] == before.will_rest[seat]
            and @screens[seat].began_in == before.screens[seat].began_in
        } else {
          turns > 1 or @has_had_turn(before, seat)
        }
    }

    @tick()
  }
}

// Stops whatever is in a seat, and loads a game that begins at the seat's next turn.
pub fn Board.start(edit self, seat: Size, game: Game) fails Refusal {
  require seat < @seat_count()
  spec before = old self
  spec present = before.scheduler.allowances[seat]
  spec asked = game.allowance else (if present == 0 { 1 } else { present })

  // A start is refused for the first reason that applies, and then changes nothing.
  claim if before.is_frozen {
    fails :announcement_on
  } else if game.program.size > memory_size {
    fails :program_too_large(named) and named == seat
  } else if not before.scheduler.has_room_for(seat, asked) {
    fails :too_few_cycles
  } else {
    succeeds
  }

  claim if fails { identical(self, before) }

  // The new game finds nothing of the one before it, apart from the buttons that are still down.
  claim if succeeds {
    identical(@banks[seat], Bank { ..Bank(game.program), state: :ready })
      and @pads[seat] == Pad { held: before.pads[seat].held }
      and @scheduler.allowances[seat] == asked
      and @rates[seat] == game.rate
      and not @will_rest[seat]
  }

  claim @has_only_changed_game(before, seat)

  if @is_frozen { fail :announcement_on }
  if game.program.size > memory_size { fail :program_too_large(seat) }
  allowance = game.allowance else max(@allowance(seat), 1)
  if not @scheduler.set_allowance(seat, allowance) { fail :too_few_cycles }
  @past_crashes[seat] = @first_crash(seat)
  @banks[seat] = loaded(game.program)
  @rates[seat] = game.rate
  @will_rest[seat] = false
  @pads[seat].drop_taps()
}

// Stops whatever is in a seat, which is then empty until its next start.
pub fn Board.quit(edit self, seat: Size) fails Refusal {
  require seat < @seat_count()
  spec before = old self
  claim if before.is_frozen { fails :announcement_on } else { succeeds }
  claim if fails { identical(self, before) }
  claim if succeeds {
    @banks[seat].state is :empty and @banks[seat].memory.all(byte => byte == 0)
  }

  // The seat keeps its allowance and its buttons too.
  claim @has_only_changed_game(before, seat)
  claim @scheduler.allowances == before.scheduler.allowances and @pads == before.pads

  if @is_frozen { fail :announcement_on }
  @past_crashes[seat] = @first_crash(seat)
  @banks[seat] = Bank { ..Bank([]), state: :empty }
  @will_rest[seat] = false
}

// Freezes every game, and the tile unit's turns with them, until the announcement ends.
pub fn Board.begin_announcement(edit self) {
  claim identical(self, Board { ..old self, is_frozen: true })

  @is_frozen = true
}

pub fn Board.end_announcement(edit self) {
  claim identical(self, Board { ..old self, is_frozen: false })

  @is_frozen = false
}

// Holds a button down until it's released. The game sees it from the start of its next frame.
pub fn Board.press(edit self, seat: Size, button: Button) {
  require seat < @seat_count()
  claim identical(self, Board { ..old self, pads: (old @pads).with_item_at(seat, @pads[seat]) })
  claim @pads[seat].is_held(button) and @pads[seat].differs_only_in(button, (old @pads)[seat])
  claim @pads[seat].is_tapped(button)
    == ((old @pads)[seat].is_tapped(button)
      or not (@is_frozen or (old @pads)[seat].is_held(button)))

  // A passenger who prods a frozen game shouldn't find that it has moved when it resumes.
  if @is_frozen { @pads[seat].hold(button) } else { @pads[seat].press(button) }
}

pub fn Board.release(edit self, seat: Size, button: Button) {
  require seat < @seat_count()
  claim identical(self, Board { ..old self, pads: (old @pads).with_item_at(seat, @pads[seat]) })
  claim not @pads[seat].is_held(button) and @pads[seat].differs_only_in(button, (old @pads)[seat])
  claim @pads[seat].is_tapped(button) == (old @pads)[seat].is_tapped(button)

  @pads[seat].release(button)
}

pub fn Board.seat_count(self) -> Size { @banks.size }

pub fn Board.picture(self, seat: Size) -> read Picture {
  require seat < @seat_count()
  claim result == @screens[seat].picture

  @screens[seat].picture
}

pub fn Board.report(self, seat: Size) -> Report {
  require seat < @seat_count()
  claim result.frames_drawn == @screens[seat].frames_drawn
  claim result.frames_empty == @screens[seat].frames_empty
  claim result.frames_drawn + result.frames_missed + result.frames_empty
    == @frames + Int(seat < @turns_done)
  claim result.cycles == @scheduler.accounts[seat]
  claim every fault: Fault {
    (result.crash == fault) == (@banks[seat].state == :crashed(fault))
  }

  claim result.first_crash == (@past_crashes[seat] else result.crash)

  Report {
    frames_drawn: @screens[seat].frames_drawn,
    frames_missed: @screens[seat].frames_missed,
    frames_empty: @screens[seat].frames_empty,
    cycles: @scheduler.accounts[seat],
    crash: crash_of(@banks[seat]),
    first_crash: @first_crash(seat),
  }
}

// The board's frame in which a seat's latest frame began. A rest or a miss begins none.
internal fn Board.frame_began_in(self, seat: Size) -> Size {
  require seat < @seat_count()

  @screens[seat].began_in
}

fn Board.first_crash(self, seat: Size) -> Fault? {
  require seat < @seat_count()

  @past_crashes[seat] else crash_of(@banks[seat])
}

fn crash_of(bank: Bank) -> Fault? {
  if bank.state is :crashed(fault) { fault } else { none }
}

// The cycles that a seat is guaranteed for each tick.
pub fn Board.allowance(self, seat: Size) -> u32 {
  require seat < @seat_count()

  @scheduler.allowances[seat]
}

pub fn Board.memory(self, seat: Size) -> [u8] {
  require seat < @seat_count()

  @banks[seat].memory
}

// The cycles that have gone on switching banks, which no seat pays for.
pub fn Board.switching_cycles(self) -> Size { @scheduler.switch.cycles }

// The claims above are written in terms of these definitions.

// Whether a tick has room for a row, if each game that names no allowance is given this one.
spec fn is_affordable(hardware: Hardware, games: [Game], share: Int) -> Bool {
  named = games.sum(game => Int(game.allowance else 0))
  shared = share * games.count(game => game.allowance is none)
  overhead = games.size * (hardware.catch_up_cycles + hardware.switch_cycles)
  named + shared + overhead <= hardware.cycles_per_tick
}

// A game has the allowance that it named, or else the largest that all such games could have.
spec fn are_fair_allowances(hardware: Hardware, games: [Game], allowances: [u32]) -> Bool {
  allowances.size == games.size and every seat, allowance in allowances {
    if games[seat].allowance is some(named) {
      allowance == named
    } else {
      is_affordable(hardware, games, allowance)
        and not is_affordable(hardware, games, allowance + 1)
    }
  }
}

spec fn cycles_per_frame(hardware: Hardware) -> Int {
  Int(hardware.cycles_per_tick) * hardware.ticks_per_frame
}

spec fn can_count_a_day(hardware: Hardware) -> Bool {
  opaque
  frames_in_a_day * cycles_per_frame(hardware) <= Size.largest()
}

// The ticks that have passed outside announcements.
spec fn Board.ticks(self) -> Int { @frames * @scheduler.hardware.ticks_per_frame + @ticks_done }

spec fn Board.ticks_to_turn(self, seat: Int) -> Int {
  wait = @turns[seat] - @ticks_done
  if wait >= 0 { wait } else { wait + @scheduler.hardware.ticks_per_frame }
}

// The ticks until the turn at which a seat could next miss a frame.
spec fn Board.ticks_to_due(self, seat: Int) -> Int {
  @ticks_to_turn(seat) + if @will_rest[seat] { Int(@scheduler.hardware.ticks_per_frame) } else { 0 }
}

// All that a tick does to a seat. Of the other seats, it depends only on the cycles that they
// leave.
spec fn Board.has_played(self, before: Board, seat: Int) -> Bool {
  cycles = scheduler.charged(before.scheduler, @scheduler, seat)
  ran = after_running(before.banks[seat], cycles)
  has_turn = not before.is_frozen and before.ticks_to_turn(seat) == 0
  is_rest = has_turn and before.will_rest[seat]
  is_drawn = has_turn and not is_rest and ran.state is :ready
  is_blanked = has_turn and before.banks[seat].state is :empty
  buttons = before.pads[seat]
  screen = before.screens[seat]

  cycles_run(before.banks[seat], cycles) == cycles
    and @screens[seat].frames_drawn == screen.frames_drawn + Int(is_drawn or is_rest)
    and @screens[seat].frames_missed
      == screen.frames_missed + Int(has_turn and not is_drawn and not is_rest and not is_blanked)
    and @screens[seat].frames_empty == screen.frames_empty + Int(is_blanked)
    and (@banks[seat].state is :empty) == (before.banks[seat].state is :empty)
    and if is_drawn {
      identical(@banks[seat], Bank { ..ran, state: :working, buttons: buttons.held | buttons.taps })
        and @pads[seat] == Pad { held: buttons.held }
        and @screens[seat].picture.shows(ran.memory)
        and @will_rest[seat] == (before.rates[seat] is :half)
    } else {
      identical(@banks[seat], ran)
        and @pads[seat] == buttons
        and @will_rest[seat] == (before.will_rest[seat] and not has_turn)
        and if is_blanked {
          is_blank(@screens[seat].picture)
        } else {
          @screens[seat].picture == screen.picture
        }
    }
}

spec fn Board.turns_had(self, seat: Int) -> Int {
  @screens[seat].frames_drawn + @screens[seat].frames_missed + @screens[seat].frames_empty
}

// A seat's one turn was empty, a rest or a miss, or else its game began another frame there.
internal spec fn Board.has_had_turn(self, before: Board, seat: Int) -> Bool {
  misses = @screens[seat].frames_missed - before.screens[seat].frames_missed
  is_in_same_frame = @screens[seat].began_in == before.screens[seat].began_in
  misses >= 0
    and if before.is_seat_empty(seat) {
      is_in_same_frame and @is_seat_empty(seat)
    } else if before.will_rest[seat] {
      is_in_same_frame and not @will_rest[seat]
    } else if misses > 0 {
      is_in_same_frame
    } else {
      @screens[seat].began_in >= before.frames
    }
}

internal spec fn Board.is_seat_empty(self, seat: Int) -> Bool { @banks[seat].state is :empty }
internal spec fn Board.is_about_to_rest(self, seat: Int) -> Bool { @will_rest[seat] }
internal spec fn Board.is_half_rate(self, seat: Int) -> Bool { @rates[seat] is :half }

// The seat has a game, and has had one at each of its turns.
internal spec fn Board.is_never_empty(self, seat: Int) -> Bool {
  @banks[seat].state is not :empty and @screens[seat].frames_empty == 0
}

spec fn is_late(bank: Bank) -> Bool { bank.state is :working | :crashed(_) }

spec fn is_blank(picture: Picture) -> Bool {
  every x in 0..screen_width {
    every y in 0..screen_height { picture.color_at(x, y) == 0 }
  }
}

// The other seats are untouched, and so are this one's picture, savings, totals, turn and first
// crash.
spec fn Board.has_only_changed_game(self, before: Board, seat: Int) -> Bool {
  identical(self, Board {
    ..before,
    scheduler: @scheduler,
    banks: @banks,
    pads: @pads,
    rates: @rates,
    will_rest: @will_rest,
    past_crashes: @past_crashes,
  })
    and @first_crash(seat) == before.first_crash(seat)
    and @scheduler.hardware == before.scheduler.hardware
    and @scheduler.accounts == before.scheduler.accounts
    and @scheduler.switch == before.scheduler.switch
    and every other in 0..@banks.size {
      if other != seat {
        identical(@banks[other], before.banks[other])
          and @pads[other] == before.pads[other]
          and @rates[other] == before.rates[other]
          and @will_rest[other] == before.will_rest[other]
          and @past_crashes[other] == before.past_crashes[other]
          and @scheduler.allowances[other] == before.scheduler.allowances[other]
      }
    }
}

spec fn Board.keeps_first_crashes(self, before: Board) -> Bool {
  @banks.size == before.banks.size and every seat in 0..@banks.size {
    before.first_crash(seat) is none or @first_crash(seat) == before.first_crash(seat)
  }
}

// The guaranteed cycles that a seat can count on before its frame is due.
spec fn Board.cycles_to_due(self, seat: Int) -> Int {
  @scheduler.budget(seat) + @scheduler.allowances[seat] * @ticks_to_due(seat)
}

// A frame's worth of a seat's allowance, or two frames' worth at half rate.
spec fn Board.cycles_for_a_frame(self, seat: Int) -> Int {
  frames = if @rates[seat] is :half { 2 } else { 1 }
  frames * @scheduler.hardware.ticks_per_frame * @scheduler.allowances[seat]
}

spec fn Board.is_on_time(self, seat: Int) -> Bool { can_finish(@banks[seat], @cycles_to_due(seat)) }

// A game that was on time hasn't missed its frame, and is still on time unless that has been drawn.
spec fn Board.is_kept_on_time(self, before: Board, seat: Int) -> Bool {
  if not before.is_on_time(seat) { return true }
  @screens[seat].frames_missed == before.screens[seat].frames_missed
    and (@has_started_frame(before, seat) or @is_on_time(seat))
}

// Over a tick, a game has had a frame drawn and started the next. A rest only counts as drawn.
spec fn Board.has_started_frame(self, before: Board, seat: Int) -> Bool {
  @screens[seat].frames_drawn > before.screens[seat].frames_drawn and not before.will_rest[seat]
}

// Whether a game is still working on the frame that it was working on before.
spec fn Board.is_unfinished(self, before: Board, seat: Int) -> Bool {
  @banks[seat].state is :working and not @has_started_frame(before, seat)
}

proof fn shares_add_up(hardware: Hardware, games: [Game], share: u32) {
  claim games
      .map(game => game.allowance else share)
      .sum(allowance => hardware.reserved_for(allowance))
    == games.sum(game => hardware.reserved_for(game.allowance else 0))
      + share * games.count(game => game.allowance is none)
}

proof fn a_day_leaves_room_to_count(board: Board) {
  claim if board.frames < frames_in_a_day { board.scheduler.has_room_to_count() }

  spec hardware = board.scheduler.hardware
  if board.frames < frames_in_a_day {
    prove (board.ticks() + 1) * hardware.cycles_per_tick
      <= frames_in_a_day * cycles_per_frame(hardware)
  }
}

proof fn being_served_keeps_a_seat_on_time(before: Board, after: Board, seat: Int) {
  require 0 <= seat < before.banks.size, after.banks.size == before.banks.size, not before.is_frozen
  require after.scheduler.allowances == before.scheduler.allowances
  require after.scheduler.hardware == before.scheduler.hardware
  require before.ticks_to_due(seat) == 0
    or after.ticks_to_due(seat) == before.ticks_to_due(seat) - 1
  require after.has_played(before, seat)
  require scheduler.is_served(
    before.scheduler,
    after.scheduler,
    seat,
    after.is_unfinished(before, seat),
  )
  require scheduler.has_had_its_guarantee(
    before.scheduler,
    after.scheduler,
    seat,
    before.banks[seat],
  )
  claim after.is_kept_on_time(before, seat)

  if before.is_on_time(seat) {
    cycles = scheduler.charged(before.scheduler, after.scheduler, seat)
    budget = before.cycles_to_due(seat)
    if before.ticks_to_due(seat) == 0 {
      plain_processor.enough_cycles_finish(before.banks[seat], budget, cycles)
    } else {
      plain_processor.the_rest_finishes(
        before.banks[seat],
        budget,
        cycles,
        max(budget - cycles, after.cycles_to_due(seat)),
      )
    }
  }
}
