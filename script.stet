// What a passenger does in a flight, read a frame at a time. Each press and each change is visited
// once, however long the flight is.

import ./pad { Button }
import ./seatback { Game }

// A button that's held down from one frame until just before another.
pub data Press { button: Button, from: Size, until: Size }

pub type Action = start(Game) | quit

// It's made before that frame's presses. A seat's changes in one frame are made in listed order.
pub data Change { frame: Size, action: Action }

pub data Passenger { game: Game, presses: List<Press> = [], changes: List<Change> = [] }

// The passenger is borrowed, so that more seats take no more copies of their programs.
pub type Script {
  pub readonly passenger: read Passenger,
  pub readonly frame: Size = 0,

  // Each list is in the order of its frames, beside how many of its items have been read.
  pub readonly changes: List<read Change>,
  changes_read: Size = 0,
  presses: List<Press>,
  presses_read: Size = 0,

  // For each button, the frame in which the last of the presses that were read lets go of it.
  held_until: List<Size>,
}
  where changes_read <= changes.size
    and presses_read <= presses.size
    and held_until.size == Button.all.size
  claim every change in @changes { @passenger.changes.has(change) }
  claim is_permutation(@presses, @passenger.presses)
  claim @presses.sorted((a, b) => a.from < b.from)
  claim every press in @presses[..@presses_read] {
    press.from <= @frame and press.until <= @held_until[Int(press.button)]
  }

  claim every button: Button {
    until = @held_until[Int(button)]
    until == 0
      or any press in @presses[..@presses_read] { press.button == button and press.until == until }
  }

// Changes at or beyond this many frames are ignored.
pub fn Script.new(passenger: Passenger, frames: Size) -> Script {
  claim identical(result.passenger, passenger) and result.frame == 0

  var changes = List<read Change>()
  for change in passenger.changes {
    if change.frame < frames { changes.push(change) }
  }

  // The sort is stable, so a frame's changes stay as they were listed.
  changes.sort_by_int(change => change.frame)
  var presses = copy passenger.presses
  presses.sort_by_int(press => press.from)
  Script { passenger, changes, presses, held_until: List.filled(Button.all.size, 0) }
}

// The changes for this frame, which has to be asked for after each earlier one.
pub fn Script.read_changes(edit self, frame: Size) -> List<read Change> {
  claim every change in result { change.frame == frame and @passenger.changes.has(change) }
  claim identical(@passenger, old @passenger) and @frame == old @frame

  first = @changes_read
  while @changes.get(@changes_read) is some(change) and change.frame == frame { @changes_read += 1 }

  copy @changes[first..@changes_read]
}

// Whether a button is down in a frame. A script can't go back to an earlier one.
pub fn Script.holds(edit self, button: Button, frame: Size) -> Bool {
  require frame >= @frame
  claim result == @passenger.holds(button, frame)
  claim identical(@passenger, old @passenger) and @frame == frame

  @frame = frame
  while @presses.get(@presses_read) is some(press) and press.from <= frame {
    edit until = @held_until[Int(press.button)]
    until = max(until, press.until)
    @presses_read += 1
  }

  frame < @held_until[Int(button)]
}

// The claims here and on flights are written in terms of these definitions.

internal spec fn Passenger.quits(self) -> Bool { @changes.any(change => change.action is :quit) }

internal spec fn Passenger.holds(self, button: Button, frame: Int) -> Bool {
  @presses.any(press => press.button == button and press.from <= frame < press.until)
}

internal spec fn Passenger.loads_half_rate_before(self, end: Int) -> Bool {
  @game.rate == :half or any change in @changes {
    change.frame < end and change.action is :start(game) and game.rate == :half
  }
}
