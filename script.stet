// A passenger's presses, read a frame at a time. Each press is visited once, however long the
// flight is.

import ./pad { Button }

// A button that's held down from one frame until just before another.
pub data Press { button: Button, from: Size, until: Size }

pub type Script {
  // In the order in which they begin, and how many of them have.
  pub readonly presses: List<Press>,
  begun: Size = 0,

  // For each button, the frame in which the last of those presses lets go of it.
  held_until: List<Size>,

  pub readonly frame: Size = 0,
} where begun <= presses.size and held_until.size == Button.all.size
  claim @presses.sorted((a, b) => a.from < b.from)
  claim every press in @presses[..@begun] {
    press.from <= @frame and press.until <= @held_until[Int(press.button)]
  }

  claim every button: Button {
    until = @held_until[Int(button)]
    until == 0
      or any press in @presses[..@begun] { press.button == button and press.until == until }
  }

pub fn Script.new(take presses: List<Press>) -> Script {
  claim is_permutation(result.presses, old presses) and result.frame == 0

  presses.sort_by_int(press => press.from)
  Script { presses, held_until: List.filled(Button.all.size, 0) }
}

// Whether a button is down in a frame. A script can't go back to an earlier one.
pub fn Script.holds(edit self, button: Button, frame: Size) -> Bool {
  require frame >= @frame
  claim result
    == @presses.any(press => press.button == button and press.from <= frame < press.until)
  claim @presses == old @presses and @frame == frame

  @frame = frame
  while @presses.get(@begun) is some(press) and press.from <= frame {
    edit until = @held_until[Int(press.button)]
    until = max(until, press.until)
    @begun += 1
  }

  frame < @held_until[Int(button)]
}
