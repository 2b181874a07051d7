import random
import ./by_hand { expect_as_by_hand }
import ./capacity { Change, Passenger, measure, play }
import ./passengers { full_row, idling, quit_at, start_at }
import ./programs { idle, too_large }
import ./seatback { Refusal }

fn allowances_after(passengers: [Passenger], frames: Size) -> List<u32> fails Refusal {
  board = play(Hardware {}, passengers, frames)
  List.filled_by(passengers.size, seat => board.allowance(seat))
}

fn sharer_beside(changes: [Change]) -> List<u32> fails Refusal {
  allowances_after([idling(none), idling(none, changes)], 10)
}

test "games that name no allowance leave room for a start that asks for more" {
  sharer = idling(none)
  asker = idling(10, [start_at(3, idle(), 11)])
  expect measure(Hardware { cycles_per_tick: each(2048, 1_000_000) }, [sharer, asker], 60)
    == full_row(32)
  expect measure(Hardware { cycles_per_tick: 2065 }, List.filled(31, sharer) + [asker], 60)
    == full_row(32)
  expect allowances_after([sharer, asker], 60) == [2019, 11]
  expect allowances_after([sharer, asker], 3) == [2020, 10]
}

test "playing no frames makes no start, and leaves no room for one" {
  passengers = [idling(none), idling(10, [start_at(0, idle(), 1000)])]
  unplayed = play(Hardware {}, passengers, 0)
  expect unplayed.report(0).frames_drawn == 0 and unplayed.report(1).frames_drawn == 0
  expect allowances_after(passengers, 0) == [2020, 10]
  expect allowances_after(passengers, 1) == [1030, 1000]
}

test "the share goes down to 1, and then the refusal is the first that a share of 1 meets" {
  oversized = start_at(5, too_large())
  expect sharer_beside([start_at(3, idle(), 1500)]) == [530, 1500]
  expect sharer_beside([start_at(3, idle(), 2029)]) == [1, 2029]
  expect sharer_beside([start_at(3, idle(), 2030)]) fails :too_few_cycles
  expect sharer_beside([start_at(3, idle(), 1500), oversized]) fails :program_too_large(1)
  expect sharer_beside([start_at(3, idle(), 2030), oversized]) fails :too_few_cycles
  expect sharer_beside([start_at(7, idle(), 2030), oversized]) fails :program_too_large(1)
}

test "the share has to fit after each start, in the order in which they're made" {
  gives = idling(1000, [start_at(2, idle(), 0)])
  takes = idling(0, [start_at(2, idle(), 1000)])
  expect allowances_after([idling(none), gives, takes], 10) == [1021, 0, 1000]
  expect allowances_after([idling(none), takes, gives], 10) == [21, 1000, 0]
}

test "a start that names no allowance keeps its seat's share, or takes 1 if its seat had 0" {
  expect sharer_beside([start_at(3, idle())]) == [1015, 1015]
  expect allowances_after([idling(none), idling(0, [start_at(3, idle())])], 10) == [2029, 1]
}

test "a start that's made after the last sharer has gone doesn't lower the share" {
  board = play(Hardware {}, [idling(none, [start_at(1, idle(), 2039), start_at(1, idle(), 0)])], 2)
  expect board.report(0).cycles.guaranteed + board.report(0).cycles.carried == 2039 * 32
}

// Rows that are crowded with starts, many of which only just fit or only just don't.
test "a row is refused only if no share would do, and gets the largest that does" (seed: u64) {
  var rng = random.new(seed)
  allowances: List<u32?> = [none, none, none, 0, 0, 1, 9, 25, 40, 60, 78, 85, 86]
  for _ in 0..5 {
    passengers = List.filled_by(1 + rng.below(4), _ => {
      changes = List.filled_by(rng.below(4), _ => match rng.below(16) {
        0 => start_at(rng.below(4), too_large())
        1 | 2 => quit_at(rng.below(4))
        else => start_at(rng.below(4), idle(), allowances[rng.below(allowances.size)])
      })

      idling(allowances[rng.below(8)], changes)
    })

    expect_as_by_hand(passengers, 3)
  }
}
