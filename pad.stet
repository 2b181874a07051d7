// A seat's buttons. A game reads them as one byte, which changes only when a frame starts.

pub table Button | bit: u8 {
  up             | 1
  down           | 2
  left           | 4
  right          | 8
  a              | 16
  b              | 32
}

// Presses are remembered until the game is told of them, so a quick tap isn't lost.
pub data Pad { held: u8 = 0, unseen_presses: u8 = 0 }

pub fn Pad.press(edit self, button: Button) {
  if @held & button.bit == 0 { @unseen_presses |= button.bit }
  @hold(button)
}

// The game sees this only if the button is still down when its next frame starts.
pub fn Pad.hold(edit self, button: Button) { @held |= button.bit }

pub fn Pad.release(edit self, button: Button) { @held &= ~button.bit }

// Returns the buttons for the frame that's starting.
pub fn Pad.latch(edit self) -> u8 { @held | replace(edit @unseen_presses, 0) }
