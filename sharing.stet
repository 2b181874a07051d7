// Chooses the allowance of the games in a scripted row that name none.

import ./script { Script }
import ./seatback { Game, Hardware }

// The largest share with which the row fits in a tick, at power-on and after each start. If there's
// none, or the row has too many screens for any to help, it's 1, and the board gives the refusal.
pub fn share_for(hardware: Hardware, scripts: [Script]) -> u32 {
  claim result >= 1

  if scripts.size > hardware.ticks_per_frame { return 1 }

  var named = scripts.map(script => script.passenger.game.allowance else 0)
  var sharers = Set<Size>()
  for seat, script in scripts {
    if script.passenger.game.allowance is none { sharers.add(seat) }
  }

  var share = hardware.largest_share(named, sharers.size)
  for start in starts_of(scripts) {
    // Such a start keeps the share.
    if start.game.allowance is none and sharers.has(start.seat) { continue }
    named[start.seat] = start.game.allowance_after(named[start.seat])
    _ = sharers.swap_remove(start.seat)

    // A seat never goes back to the share, so once none has it, it can't help any start to fit.
    if sharers.is_empty() { break }
    share = min(share, hardware.largest_share(named, sharers.size))
  }

  share
}

type Start { frame: Size, seat: Size, game: read Game }

// A row's starts, in the order in which a flight makes them.
fn starts_of(scripts: [Script]) -> List<Start> {
  claim every start in result { start.seat < scripts.size }

  var starts = List<Start>()
  for seat, script in scripts {
    for change in script.changes {
      if change.action is :start(game) { starts.push(Start { frame: change.frame, seat, game }) }
    }
  }

  // The sort is stable, so a frame's starts stay in order of seat, and then as they were listed.
  starts.sort_by_int(start => start.frame)
  starts
}
