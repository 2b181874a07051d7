// One seat's game, pad and screen, and what its turn at the tile unit does with them. Its cycles
// are in the scheduler, which weighs them against the other seats'.

import ./pad { Pad }
import ./plain_processor { after_running, cycles_run, ran_for }
import ./processor { Bank, Fault, memory_size }
import ./tile_unit { Picture, screen_height, screen_width }

// At half rate, the turn after one that starts a frame is a rest, so each frame has twice as long.
pub type Rate = full | half

pub data Screen {
  picture: Picture,
  frames_drawn: Size = 0,
  frames_missed: Size = 0,
  frames_empty: Size = 0,
}

pub type Seat {
  // The tick of the frame at whose end it has its turn.
  pub readonly turn: Size,

  // Its present game, and whether that game's next turn is a rest.
  pub readonly bank: Bank,
  pub readonly rate: Rate,
  pub readonly will_rest: Bool = false,

  // The board's frame in which a game last began a frame here. A rest or a miss begins none.
  pub readonly began_in: Size = 0,

  // The first crash among the games that it no longer has.
  pub readonly past_crash: Fault? = none,

  pub pad: Pad = Pad {},
  pub readonly screen: Screen,
}
  // Only a half-rate game rests.
  claim if @will_rest { @rate is :half and @bank.state is not :empty }

pub fn Seat.new(turn: Size, program: [u8], rate: Rate) -> Seat {
  require program.size <= memory_size

  Seat { turn, bank: loaded(program), rate, screen: Screen { picture: Picture.blank() } }
}

pub fn Seat.start(edit self, program: [u8], rate: Rate) {
  require program.size <= memory_size

  @replace_game(loaded(program), rate)
  @pad.drop_taps()
}

pub fn Seat.quit(edit self) { @replace_game(Bank { ..Bank([]), state: :empty }, :full) }

fn Seat.replace_game(edit self, take bank: Bank, rate: Rate) {
  @past_crash = @first_crash()
  @bank = bank
  @rate = rate
  @will_rest = false
}

// A game begins at its seat's next turn, so that it has a whole frame for its first picture too.
fn loaded(program: [u8]) -> Bank {
  require program.size <= memory_size

  Bank { ..Bank(program), state: :ready }
}

// The processor is lent one bank, so it has no way to reach another. Returns the cycles used.
pub fn Seat.run_game(edit self, budget: Size) -> Size {
  claim @has_run(old self, result)

  proof plain_processor.unused_budget_changes_nothing(@bank, budget)
  @bank.run(budget)
}

// The seat's turn in this frame of the board's.
pub fn Seat.take_turn(edit self, frame: Size) {
  claim (@screen.frames_missed > old @screen.frames_missed) == (old self).is_late()
  claim if (old self).is_late() { @screen.picture == old @screen.picture }
  claim @turns_had() == (old self).turns_had() + 1 and @turn == old @turn

  if @will_rest {
    count_frame(edit @screen.frames_drawn)
    @will_rest = false
    return
  }

  match @bank.state {
    :empty => {
      @screen.picture = Picture.blank()
      count_frame(edit @screen.frames_empty)
    }

    // The game may be halfway through changing its tiles, so its last picture stays up.
    :working | :crashed(_) => count_frame(edit @screen.frames_missed)
    :ready => {
      tile_unit.draw(@bank.memory, edit @screen.picture)
      count_frame(edit @screen.frames_drawn)
      @began_in = frame
      @bank.buttons = @pad.latch()
      @bank.state = :working
      @will_rest = @rate is :half
    }
  }
}

pub fn count_frame(edit total: Size) {
  total = Size.of(total + 1) else panic("a total of frames stays under 2^56")
}

pub fn Seat.is_working(self) -> Bool { @bank.state is :working }

// The present game's crash.
pub fn Seat.crash(self) -> Fault? {
  if @bank.state is :crashed(fault) { fault } else { none }
}

pub fn Seat.first_crash(self) -> Fault? { @past_crash else @crash() }

// The claims here and on the board are written in terms of these definitions.

pub spec fn Seat.is_empty(self) -> Bool { @bank.state is :empty }

// It has a game, and has had one at each of its turns.
pub spec fn Seat.is_never_empty(self) -> Bool { not @is_empty() and @screen.frames_empty == 0 }

spec fn Seat.is_late(self) -> Bool { not @will_rest and @bank.state is :working | :crashed(_) }

pub spec fn Seat.turns_had(self) -> Int {
  @screen.frames_drawn + @screen.frames_missed + @screen.frames_empty
}

// It has this game just as at power-on, waiting for its first turn.
pub spec fn Seat.has_new_game(self, program: [u8], rate: Rate) -> Bool {
  identical(@bank, Bank { ..Bank(program), state: :ready }) and @rate == rate and not @will_rest
}

// Its picture, totals, turn and first crash are as they were.
pub spec fn Seat.has_only_changed_game(self, before: Seat) -> Bool {
  @screen == before.screen
    and @turn == before.turn
    and @began_in == before.began_in
    and @first_crash() == before.first_crash()
}

pub spec fn Seat.has_only_changed_pad(self, before: Seat) -> Bool {
  identical(self, Seat { ..before, pad: @pad })
}

// Its own program has run for exactly this many cycles, and nothing else has happened.
pub spec fn Seat.has_run(self, before: Seat, cycles: Int) -> Bool {
  ran_for(before.bank, @bank, cycles) and identical(self, Seat { ..before, bank: @bank })
}

// All that a tick does to a seat that's charged this many cycles in it.
pub spec fn Seat.has_played(self, before: Seat, cycles: Int, has_turn: Bool) -> Bool {
  ran = after_running(before.bank, cycles)
  is_rest = has_turn and before.will_rest
  is_drawn = has_turn and not is_rest and ran.state is :ready
  is_blanked = has_turn and before.is_empty()
  is_missed = has_turn and not is_drawn and not is_rest and not is_blanked

  cycles_run(before.bank, cycles) == cycles
    and identical(self, Seat {
      ..before,
      bank: @bank,
      will_rest: @will_rest,
      began_in: @began_in,
      pad: @pad,
      screen: @screen,
    })
    and @screen.frames_drawn == before.screen.frames_drawn + Int(is_drawn or is_rest)
    and @screen.frames_missed == before.screen.frames_missed + Int(is_missed)
    and @screen.frames_empty == before.screen.frames_empty + Int(is_blanked)
    and @is_empty() == before.is_empty()
    and if is_drawn {
      identical(@bank, Bank { ..ran, state: :working, buttons: before.pad.held | before.pad.taps })
        and @pad == Pad { held: before.pad.held }
        and @screen.picture.shows(ran.memory)
        and @will_rest == (before.rate is :half)
    } else {
      identical(@bank, ran)
        and @pad == before.pad
        and @will_rest == (before.will_rest and not has_turn)
        and if is_blanked {
          is_blank(@screen.picture)
        } else {
          @screen.picture == before.screen.picture
        }
    }
}

// Its one turn was empty, a rest or a miss, or else its game began another frame, in this one of
// the board's or later.
pub spec fn Seat.has_had_turn(self, before: Seat, frame: Int) -> Bool {
  misses = @screen.frames_missed - before.screen.frames_missed
  is_in_same_frame = @began_in == before.began_in
  misses >= 0
    and if before.is_empty() {
      is_in_same_frame and @is_empty()
    } else if before.will_rest {
      is_in_same_frame and not @will_rest
    } else if misses > 0 {
      is_in_same_frame
    } else {
      @began_in >= frame
    }
}

spec fn is_blank(picture: Picture) -> Bool {
  every x in 0..screen_width {
    every y in 0..screen_height { picture.color_at(x, y) == 0 }
  }
}
