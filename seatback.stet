// One game board that serves a row of seats, each running its own program.
//
// Time passes in ticks. In each one, the scheduler divides the processor's cycles among the seats,
// and then the tile unit may draw one seat's screen. Each seat has that turn once in a frame, and
// misses the frame if it has a game that isn't ready, unless that turn is a half-rate game's rest.

pub module

must only panic explicitly

import ./pad { Pad }
import ./plain_processor { can_finish }
import ./processor { memory_size }
import ./scheduler { Scheduler }
import ./seating { Seat, count_frame }
import ./tile_unit

pub type Color = tile_unit.Color

pub type CatchUpCycles = scheduler.CatchUpCycles

pub type Hardware = scheduler.Hardware
pub type Account = scheduler.Account
pub type Button = pad.Button
pub type Fault = processor.Fault
pub type Picture = tile_unit.Picture
pub type Rate = seating.Rate

pub const screen_width = tile_unit.screen_width
pub const screen_height = tile_unit.screen_height

// This leaves room in every total for 24 hours of flight, at 60 frames a second.
const max_cycles_per_frame = 10_000_000_000

const frames_in_a_day = 24 * 60 * 60 * 60

pub data Game {
  program: List<u8>,

  // The cycles that it's guaranteed for each tick. At power-on, games without one get the largest
  // equal share that fits, which in a scripted row also has to leave room for every start. One
  // that's started later asks for its seat's, or for 1 if that is 0.
  allowance: u32? = none,

  rate: Rate = :full,
}

// What a game asks for when it's started in a seat that has this allowance.
internal fn Game.allowance_after(self, present: u32) -> u32 { @allowance else max(present, 1) }

pub type Refusal =
  | no_seats
  | too_many_screens
  | too_few_cycles
  | program_too_large(Size)
  | announcement_on
  | too_fast

Refusal is Shown {
  fn text(self) -> Text {
    match self {
      :no_seats => "a board needs at least one seat"
      :too_many_screens => "the tile unit can't draw that many screens in a frame"
      :too_few_cycles => "the processor can't guarantee every seat its cycles"
      :program_too_large(seat) => "seat {seat}'s program is over {memory_size} bytes"
      :announcement_on => "no game can start or quit during an announcement"
      :too_fast =>
        "the board is too fast, with over {max_cycles_per_frame.with_commas()} cycles in a frame"
    }
  }
}

// What has happened to a seat since the board was turned on.
pub data Report {
  frames_drawn: Size,
  frames_missed: Size,
  frames_empty: Size,
  cycles: Account,
  crash: Fault?,        // Its present game's.
  first_crash: Fault?,  // Of any game that it has had.
}

pub type Board {
  scheduler: Scheduler,
  internal readonly seats: List<Seat>,

  // The ticks and the turns that are over in this frame.
  ticks_done: Size = 0,
  turns_done: Size = 0,

  pub readonly frames: Size = 0,
  pub readonly is_frozen: Bool = false,
} where scheduler.accounts.size == seats.size and turns_done <= seats.size
  claim @ticks_done < @scheduler.hardware.ticks_per_frame
  claim every seat in 0..@seats.size {
    @seats[seat].turn < @scheduler.hardware.ticks_per_frame
      and (seat < @turns_done) == (@seats[seat].turn < @ticks_done)
      and every earlier in 0..seat { @seats[earlier].turn < @seats[seat].turn }
  }

  // Turns are spread evenly: seat n's is in the tick that's n seats' worth into the frame.
  claim every seat in 0..@seats.size {
    turn = @seats[seat].turn
    turn * @seats.size <= seat * @scheduler.hardware.ticks_per_frame < (turn + 1) * @seats.size
  }

  // Each seat has one turn in every frame, which is counted once, as drawn, missed or empty.
  claim every seat in 0..@seats.size {
    @seats[seat].turns_had() == @frames + (if seat < @turns_done { 1 } else { 0 })
  }

  // No total of cycles is more than the board has had, and a whole day's fit in one.
  claim @scheduler.could_have_counted_in(@ticks())
  claim can_count_a_day(@scheduler.hardware)

  // Nothing clears or replaces a seat's first crash.
  claim every pub method { @keeps_first_crashes(old self) }

  // During an announcement, no call changes anything but the pads, or whether it's still on.
  claim every pub method {
    if old @is_frozen {
      identical(self, Board { ..old self, seats: @seats, is_frozen: @is_frozen })
        and every seat in 0..@seats.size { @seats[seat].has_only_changed_pad((old @seats)[seat]) }
    }
  }

// Seats are numbered from 0, in the order of their games.
pub fn Board.new(hardware: Hardware, games: [Game]) -> Board fails Refusal {
  // A row is refused only for a true reason, and every other row is accepted.
  spec has_too_many_screens = games.size > hardware.ticks_per_frame
  spec is_bad_row = games.is_empty()
    or has_too_many_screens
    or games.any(game => game.program.size > memory_size)
    or not is_affordable(hardware, games, 1)
  claim fails == (is_bad_row or cycles_per_frame(hardware) > 10_000_000_000)
  claim if fails :too_fast { not is_bad_row }
  claim if fails :no_seats { games.is_empty() }
  claim if fails :too_many_screens { has_too_many_screens }
  claim if fails :program_too_large(seat) { games[seat].program.size > memory_size }
  claim if fails :too_few_cycles { not is_affordable(hardware, games, 1) }
  claim if fails refusal { refusal is not :announcement_on }

  claim if succeeds {
    result.seat_count() == games.size
      and result.scheduler.hardware == hardware
      and are_fair_allowances(hardware, games, result.scheduler.allowances)
      and result.ticks() == 0
      and not result.is_frozen
  }

  // Each seat starts with its own program and rate, and with nothing pressed, drawn, spent or
  // crashed.
  claim if succeeds {
    every seat, game in games {
      result.seats[seat].has_new_game(game.program, game.rate)
        and result.seats[seat].pad == Pad {}
        and result.seats[seat].screen.picture == Picture.blank()
        and result.scheduler.accounts[seat] == Account {}
        and result.seats[seat].first_crash() is none
    }
  }

  if games.is_empty() { fail :no_seats }
  if games.size > hardware.ticks_per_frame { fail :too_many_screens }
  if games.find_where(game => game.program.size > memory_size) is some(seat) {
    fail :program_too_large(seat)
  }

  scheduler = Scheduler.new(hardware, allowances_of(hardware, games)) else fail :too_few_cycles
  if Int(hardware.cycles_per_tick) * hardware.ticks_per_frame > max_cycles_per_frame {
    fail :too_fast
  }

  Board {
    scheduler,
    seats: List.filled_by(games.size, seat => {
      // Turns are spread evenly, so that the games' deadlines are too.
      turn = seat * hardware.ticks_per_frame / games.size
      Seat(turn, games[seat].program, games[seat].rate)
    }),
  }
}

// Games that name no allowance get the largest share, whether or not the row then fits.
fn allowances_of(hardware: Hardware, games: [Game]) -> List<u32> {
  require games.size <= hardware.ticks_per_frame
  claim result.size == games.size
  claim is_affordable(hardware, games, 1)
    == (result.sum(allowance => hardware.reserved_for(allowance)) <= hardware.cycles_per_tick)
  claim if is_affordable(hardware, games, 1) { are_fair_allowances(hardware, games, result) }

  sharers = games.count(game => game.allowance is none)
  named = games.map(game => game.allowance else 0)
  share = hardware.largest_share(named, sharers)
  spec reserved = games.sum(game => hardware.reserved_for(game.allowance else 0))
  prove reserved == named.sum(allowance => hardware.reserved_for(allowance))
  prove reserved
    == games.sum(game => Int(game.allowance else 0))
      + games.size * (hardware.catch_up_cycles + hardware.switch_cycles)
  proof shares_add_up(hardware, games, share)
  games.map(game => game.allowance else share)
}

pub fn Board.tick(edit self) {
  spec before = old self

  // An announcement stops everything, and nothing else does.
  claim if before.is_frozen { identical(self, before) } else { @ticks() == before.ticks() + 1 }

  // A game runs its own program for just the cycles that it's charged. Then it may take its turn,
  // and nothing else happens to its bank, its screen or its pad.
  claim every seat in 0..@seats.size { @has_played(before, seat) }

  // A frame belongs where it began, however late it is.
  claim every seat in 0..@seats.size {
    @seats[seat].began_in
      == if @has_started_frame(before, seat) { before.frames } else { before.seats[seat].began_in }
  }

  // Every seat gets its guaranteed cycles, and the board spends no more than it has.
  claim @scheduler.allowances == before.scheduler.allowances
  claim @scheduler.hardware == before.scheduler.hardware
  claim if not before.is_frozen {
    every seat in 0..@seats.size {
      scheduler.is_served(before.scheduler, @scheduler, seat, @is_unfinished(before, seat))
        and scheduler.has_had_its_guarantee(
          before.scheduler,
          @scheduler,
          seat,
          before.seats[seat].bank,
        )
    }
  }

  claim @scheduler.cycles_spent() - before.scheduler.cycles_spent()
    <= @scheduler.hardware.cycles_per_tick

  // A game whose guaranteed cycles are enough to finish its frame doesn't miss it.
  claim every seat in 0..@seats.size { @is_kept_on_time(before, seat) }

  // They're enough for a frame that fits in a frame's worth of allowances, or in two at half rate.
  claim every seat in 0..@seats.size {
    if @has_started_frame(before, seat)
        and can_finish(@seats[seat].bank, @cycles_for_a_frame(seat)) {
      @is_on_time(seat)
    }
  }

  // No seat gets a spare cycle while one whose frame is due sooner is left unfinished.
  claim every urgent in 0..@seats.size {
    every other in 0..@seats.size {
      if @is_unfinished(before, urgent)
          and before.ticks_to_due(urgent) < before.ticks_to_due(other) {
        @scheduler.accounts[other].spare == before.scheduler.accounts[other].spare
      }
    }
  }

  // The processor doesn't idle while any frame is unfinished.
  claim if not before.is_frozen and any seat in 0..@seats.size { @is_unfinished(before, seat) } {
    scheduler.is_tick_used_up(before.scheduler, @scheduler)
  }

  // Nor can it write cycles off as switching: a seat is selected at most once in each round.
  claim 0
    <= @switching_cycles() - before.switching_cycles()
    <= 2 * @seats.size * @scheduler.hardware.switch_cycles

  // There's nowhere for a switch to leave a copy of a seat's memory. test/switching.sh looks for a
  // copy that's made and then dropped.
  claim @scheduler.has_only_counted(before.scheduler)
  claim identical(self, Board {
    ..before,
    scheduler: @scheduler,
    seats: @seats,
    ticks_done: @ticks_done,
    turns_done: @turns_done,
    frames: @frames,
  })

  // Only a total that overflows can panic, and none does in 24 hours of flight.
  claim never panics except [count_frame, scheduler.add_cycles]
  claim before count_frame(total) { total <= before.frames }
  claim before scheduler.add_cycles(total, cycles) {
    if before.frames < frames_in_a_day { total + cycles <= Size.largest() }
  }

  claim never allocates
  claim terminates

  if @is_frozen { return }

  proof a_day_leaves_room_to_count(before)
  @scheduler.run_tick(edit @seats, @turns_done)
  proof scheduler.a_tick_adds_only_its_cycles(before.scheduler, @scheduler, before.ticks())

  seat = @turns_done
  prove every each in 0..@seats.size {
    (before.ticks_to_turn(each) == 0) == (each == seat and @seats[each].turn == @ticks_done)
  }

  if @seats.get(seat)?.turn == @ticks_done {
    @seats[seat].take_turn(@frames)
    @turns_done += 1
  }

  @ticks_done += 1
  if @ticks_done == @scheduler.hardware.ticks_per_frame {
    @ticks_done = 0
    @turns_done = 0
    count_frame(edit @frames)
  }

  prove @frames * @scheduler.hardware.ticks_per_frame + @ticks_done == before.ticks() + 1
  prove every each in 0..@seats.size {
    if each != seat { @has_played(before, each) }
  }

  prove if seat < @seats.size { @has_played(before, seat) }
  prove every each in 0..@seats.size {
    before.ticks_to_due(each) == 0 or @ticks_to_due(each) == before.ticks_to_due(each) - 1
  }

  prove every each in 0..@seats.size { @seats[each].turn == before.seats[each].turn }
  prove every each in 0..@seats.size {
    @seats[each].turns_had()
      == before.seats[each].turns_had() + Int(before.ticks_to_turn(each) == 0)
  }

  prove every each in 0..@seats.size {
    @seats[each].turns_had() == @frames + (if each < @turns_done { 1 } else { 0 })
  }

  prove every each in 0..@seats.size {
    scheduler.is_served(before.scheduler, @scheduler, each, @is_unfinished(before, each))
  }

  prove every each in 0..@seats.size { @is_kept_on_time(before, each) } by {
    being_served_keeps_a_seat_on_time(before, self, each)
  }
}

// Runs a frame's worth of ticks, in which every seat has one turn unless the board is frozen.
pub fn Board.run_frame(edit self) {
  spec before = old self
  claim if before.is_frozen {
    identical(self, before)
  } else {
    not @is_frozen and @frames == before.frames + 1 and @ticks_done == before.ticks_done
  }

  // Whatever its neighbors do, a game doesn't miss a frame that fits in its allowances until it's
  // due.
  claim every seat in 0..@seats.size {
    allowances = before.allowance(seat) * (before.ticks_to_due(seat) + 1)
    if not before.is_frozen and can_finish(before.seats[seat].bank, allowances) {
      @report(seat).frames_drawn == before.report(seat).frames_drawn + 1
    }
  }

  // Only a quit empties a seat.
  claim every seat in 0..@seats.size {
    if before.seats[seat].is_never_empty() { @seats[seat].is_never_empty() }
  }

  // A game whose frame is due either misses it or begins another.
  claim if not before.is_frozen {
    every seat in 0..@seats.size { @seats[seat].has_had_turn(before.seats[seat], before.frames) }
  }

  claim every seat in 0..@seats.size { @seats[seat].rate == before.seats[seat].rate }

  prove every seat in 0..@seats.size {
    if can_finish(@seats[seat].bank, @allowance(seat) * (@ticks_to_due(seat) + 1)) {
      @is_on_time(seat)
    }
  } by {
    plain_processor.enough_cycles_finish(
      @seats[seat].bank,
      @allowance(seat) * (@ticks_to_due(seat) + 1),
      @cycles_to_due(seat),
    )
  }

  for done in 0..@scheduler.hardware.ticks_per_frame {
    invariant if before.is_frozen {
      identical(self, before)
    } else {
      not @is_frozen and @ticks() == before.ticks() + done
    }

    invariant every seat in 0..@seats.size {
      drawn = @seats[seat].screen.frames_drawn - before.seats[seat].screen.frames_drawn
      drawn >= 0
        and @seats[seat].screen.frames_missed >= before.seats[seat].screen.frames_missed
        and @seats[seat].screen.frames_empty >= before.seats[seat].screen.frames_empty
        and (before.seats[seat].is_empty()
          or (not @seats[seat].is_empty()
            and @seats[seat].screen.frames_empty == before.seats[seat].screen.frames_empty))
        and (not before.is_on_time(seat)
          or drawn > 0
          or (@is_on_time(seat)
            and @seats[seat].screen.frames_missed == before.seats[seat].screen.frames_missed))
    }

    invariant every seat in 0..@seats.size {
      turns = @seats[seat].turns_had() - before.seats[seat].turns_had()
      @seats[seat].is_empty() == before.seats[seat].is_empty()
        and if turns == 0 {
          @seats[seat].will_rest == before.seats[seat].will_rest
            and @seats[seat].began_in == before.seats[seat].began_in
        } else {
          turns > 1 or @seats[seat].has_had_turn(before.seats[seat], before.frames)
        }
    }

    @tick()
  }
}

// Stops whatever is in a seat, and loads a game that begins at the seat's next turn.
pub fn Board.start(edit self, seat: Size, game: Game) fails Refusal {
  require seat < @seat_count()
  spec before = old self
  spec present = before.scheduler.allowances[seat]
  spec asked = game.allowance else (if present == 0 { 1 } else { present })

  // A start is refused for the first reason that applies, and then changes nothing.
  claim if before.is_frozen {
    fails :announcement_on
  } else if game.program.size > memory_size {
    fails :program_too_large(named) and named == seat
  } else if not before.scheduler.has_room_for(seat, asked) {
    fails :too_few_cycles
  } else {
    succeeds
  }

  claim if fails { identical(self, before) }

  // The new game finds nothing of the one before it, apart from the buttons that are still down.
  claim if succeeds {
    @seats[seat].has_new_game(game.program, game.rate)
      and @seats[seat].pad == Pad { held: before.seats[seat].pad.held }
      and @scheduler.allowances[seat] == asked
  }

  claim @has_only_changed_game(before, seat)

  if @is_frozen { fail :announcement_on }
  if game.program.size > memory_size { fail :program_too_large(seat) }
  allowance = game.allowance_after(@allowance(seat))
  if not @scheduler.set_allowance(seat, allowance) { fail :too_few_cycles }
  @seats[seat].start(game.program, game.rate)
}

// Stops whatever is in a seat, which is then empty until its next start.
pub fn Board.quit(edit self, seat: Size) fails Refusal {
  require seat < @seat_count()
  spec before = old self
  claim if before.is_frozen { fails :announcement_on } else { succeeds }
  claim if fails { identical(self, before) }
  claim if succeeds {
    @seats[seat].is_empty() and @seats[seat].bank.memory.all(byte => byte == 0)
  }

  // The seat keeps its allowance and its buttons too.
  claim @has_only_changed_game(before, seat)
  claim @scheduler.allowances == before.scheduler.allowances
  claim @seats[seat].pad == before.seats[seat].pad

  if @is_frozen { fail :announcement_on }
  @seats[seat].quit()
}

// Freezes every game, and the tile unit's turns with them, until the announcement ends.
pub fn Board.begin_announcement(edit self) {
  claim identical(self, Board { ..old self, is_frozen: true })

  @is_frozen = true
}

pub fn Board.end_announcement(edit self) {
  claim identical(self, Board { ..old self, is_frozen: false })

  @is_frozen = false
}

// Holds a button down until it's released. The game sees it from the start of its next frame.
pub fn Board.press(edit self, seat: Size, button: Button) {
  require seat < @seat_count()
  claim @has_only_changed_pad(old self, seat)
  claim @seats[seat].pad.is_held(button)
    and @seats[seat].pad.differs_only_in(button, (old @seats)[seat].pad)
  claim @seats[seat].pad.is_tapped(button)
    == ((old @seats)[seat].pad.is_tapped(button)
      or not (@is_frozen or (old @seats)[seat].pad.is_held(button)))

  // A passenger who prods a frozen game shouldn't find that it has moved when it resumes.
  if @is_frozen { @seats[seat].pad.hold(button) } else { @seats[seat].pad.press(button) }
}

pub fn Board.release(edit self, seat: Size, button: Button) {
  require seat < @seat_count()
  claim @has_only_changed_pad(old self, seat)
  claim not @seats[seat].pad.is_held(button)
    and @seats[seat].pad.differs_only_in(button, (old @seats)[seat].pad)
  claim @seats[seat].pad.is_tapped(button) == (old @seats)[seat].pad.is_tapped(button)

  @seats[seat].pad.release(button)
}

pub fn Board.seat_count(self) -> Size { @seats.size }

pub fn Board.picture(self, seat: Size) -> read Picture {
  require seat < @seat_count()
  claim result == @seats[seat].screen.picture

  @seats[seat].screen.picture
}

pub fn Board.report(self, seat: Size) -> Report {
  require seat < @seat_count()
  claim result.frames_drawn == @seats[seat].screen.frames_drawn
  claim result.frames_empty == @seats[seat].screen.frames_empty
  claim result.frames_drawn + result.frames_missed + result.frames_empty
    == @frames + Int(seat < @turns_done)
  claim result.cycles == @scheduler.accounts[seat]
  claim every fault: Fault {
    (result.crash == fault) == (@seats[seat].bank.state == :crashed(fault))
  }

  claim result.first_crash == (@seats[seat].past_crash else result.crash)

  Report {
    frames_drawn: @seats[seat].screen.frames_drawn,
    frames_missed: @seats[seat].screen.frames_missed,
    frames_empty: @seats[seat].screen.frames_empty,
    cycles: @scheduler.accounts[seat],
    crash: @seats[seat].crash(),
    first_crash: @seats[seat].first_crash(),
  }
}

// The cycles that a seat is guaranteed for each tick.
pub fn Board.allowance(self, seat: Size) -> u32 {
  require seat < @seat_count()

  @scheduler.allowances[seat]
}

pub fn Board.memory(self, seat: Size) -> [u8] {
  require seat < @seat_count()

  @seats[seat].bank.memory
}

// The cycles that have gone on switching banks, which no seat pays for.
pub fn Board.switching_cycles(self) -> Size { @scheduler.switch.cycles }

// The claims above are written in terms of these definitions.

// Whether a tick has room for a row, if each game that names no allowance is given this one.
spec fn is_affordable(hardware: Hardware, games: [Game], share: Int) -> Bool {
  named = games.sum(game => Int(game.allowance else 0))
  shared = share * games.count(game => game.allowance is none)
  overhead = games.size * (hardware.catch_up_cycles + hardware.switch_cycles)
  named + shared + overhead <= hardware.cycles_per_tick
}

// A game has the allowance that it named, or else the largest that all such games could have.
spec fn are_fair_allowances(hardware: Hardware, games: [Game], allowances: [u32]) -> Bool {
  allowances.size == games.size and every seat, allowance in allowances {
    if games[seat].allowance is some(named) {
      allowance == named
    } else {
      is_affordable(hardware, games, allowance)
        and not is_affordable(hardware, games, allowance + 1)
    }
  }
}

spec fn cycles_per_frame(hardware: Hardware) -> Int {
  Int(hardware.cycles_per_tick) * hardware.ticks_per_frame
}

spec fn can_count_a_day(hardware: Hardware) -> Bool {
  opaque
  frames_in_a_day * cycles_per_frame(hardware) <= Size.largest()
}

// The ticks that have passed outside announcements.
spec fn Board.ticks(self) -> Int { @frames * @scheduler.hardware.ticks_per_frame + @ticks_done }

spec fn Board.ticks_to_turn(self, seat: Int) -> Int {
  wait = @seats[seat].turn - @ticks_done
  if wait >= 0 { wait } else { wait + @scheduler.hardware.ticks_per_frame }
}

// The ticks until the turn at which a seat could next miss a frame.
spec fn Board.ticks_to_due(self, seat: Int) -> Int {
  @ticks_to_turn(seat)
    + if @seats[seat].will_rest { Int(@scheduler.hardware.ticks_per_frame) } else { 0 }
}

// All that a tick does to a seat. Of the other seats, it depends only on the cycles that they
// leave.
spec fn Board.has_played(self, before: Board, seat: Int) -> Bool {
  cycles = scheduler.charged(before.scheduler, @scheduler, seat)
  has_turn = not before.is_frozen and before.ticks_to_turn(seat) == 0
  @seats[seat].has_played(before.seats[seat], cycles, has_turn)
}

// The other seats are untouched, and so are this one's picture, savings, totals, turn and first
// crash.
spec fn Board.has_only_changed_game(self, before: Board, seat: Int) -> Bool {
  identical(self, Board { ..before, scheduler: @scheduler, seats: @seats })
    and @seats[seat].has_only_changed_game(before.seats[seat])
    and @scheduler.hardware == before.scheduler.hardware
    and @scheduler.accounts == before.scheduler.accounts
    and @scheduler.switch == before.scheduler.switch
    and every other in 0..@seats.size {
      if other != seat {
        identical(@seats[other], before.seats[other])
          and @scheduler.allowances[other] == before.scheduler.allowances[other]
      }
    }
}

spec fn Board.has_only_changed_pad(self, before: Board, seat: Int) -> Bool {
  identical(self, Board { ..before, seats: before.seats.with_item_at(seat, @seats[seat]) })
    and @seats[seat].has_only_changed_pad(before.seats[seat])
}

spec fn Board.keeps_first_crashes(self, before: Board) -> Bool {
  @seats.size == before.seats.size and every seat in 0..@seats.size {
    before.seats[seat].first_crash() is none
      or @seats[seat].first_crash() == before.seats[seat].first_crash()
  }
}

// The guaranteed cycles that a seat can count on before its frame is due.
spec fn Board.cycles_to_due(self, seat: Int) -> Int {
  @scheduler.budget(seat) + @scheduler.allowances[seat] * @ticks_to_due(seat)
}

// A frame's worth of a seat's allowance, or two frames' worth at half rate.
spec fn Board.cycles_for_a_frame(self, seat: Int) -> Int {
  frames = if @seats[seat].rate is :half { 2 } else { 1 }
  frames * @scheduler.hardware.ticks_per_frame * @scheduler.allowances[seat]
}

spec fn Board.is_on_time(self, seat: Int) -> Bool {
  can_finish(@seats[seat].bank, @cycles_to_due(seat))
}

// A game that was on time hasn't missed its frame, and is still on time unless that has been drawn.
spec fn Board.is_kept_on_time(self, before: Board, seat: Int) -> Bool {
  if not before.is_on_time(seat) { return true }
  @seats[seat].screen.frames_missed == before.seats[seat].screen.frames_missed
    and (@has_started_frame(before, seat) or @is_on_time(seat))
}

// Over a tick, a game has had a frame drawn and started the next. A rest only counts as drawn.
spec fn Board.has_started_frame(self, before: Board, seat: Int) -> Bool {
  @seats[seat].screen.frames_drawn > before.seats[seat].screen.frames_drawn
    and not before.seats[seat].will_rest
}

// Whether a game is still working on the frame that it was working on before.
spec fn Board.is_unfinished(self, before: Board, seat: Int) -> Bool {
  @seats[seat].bank.state is :working and not @has_started_frame(before, seat)
}

proof fn shares_add_up(hardware: Hardware, games: [Game], share: u32) {
  claim games
      .map(game => game.allowance else share)
      .sum(allowance => hardware.reserved_for(allowance))
    == games.sum(game => hardware.reserved_for(game.allowance else 0))
      + share * games.count(game => game.allowance is none)
}

proof fn a_day_leaves_room_to_count(board: Board) {
  claim if board.frames < frames_in_a_day { board.scheduler.has_room_to_count() }

  // Even after one more tick, the board has had no more than a day's cycles.
  spec hardware = board.scheduler.hardware
  if board.frames < frames_in_a_day {
    prove (board.ticks() + 1) * hardware.cycles_per_tick
      <= frames_in_a_day * cycles_per_frame(hardware)
  }
}

proof fn being_served_keeps_a_seat_on_time(before: Board, after: Board, seat: Int) {
  require 0 <= seat < before.seats.size, after.seats.size == before.seats.size, not before.is_frozen
  require after.scheduler.allowances == before.scheduler.allowances
  require after.scheduler.hardware == before.scheduler.hardware
  require before.ticks_to_due(seat) == 0
    or after.ticks_to_due(seat) == before.ticks_to_due(seat) - 1
  require after.has_played(before, seat)
  require scheduler.is_served(
    before.scheduler,
    after.scheduler,
    seat,
    after.is_unfinished(before, seat),
  )
  require scheduler.has_had_its_guarantee(
    before.scheduler,
    after.scheduler,
    seat,
    before.seats[seat].bank,
  )
  claim after.is_kept_on_time(before, seat)

  if before.is_on_time(seat) {
    cycles = scheduler.charged(before.scheduler, after.scheduler, seat)
    budget = before.cycles_to_due(seat)
    if before.ticks_to_due(seat) == 0 {
      plain_processor.enough_cycles_finish(before.seats[seat].bank, budget, cycles)
    } else {
      plain_processor.the_rest_finishes(
        before.seats[seat].bank,
        budget,
        cycles,
        max(budget - cycles, after.cycles_to_due(seat)),
      )
    }
  }
}
