// A seat's buttons. A game reads them as one byte, which changes only when a frame starts.

pub table Button | bit: u8 {
  up             | 1
  down           | 2
  left           | 4
  right          | 8
  a              | 16
  b              | 32
}

// A press is kept as a tap until the game is told of it, so a quick one isn't lost.
pub data Pad { held: u8 = 0, taps: u8 = 0 }

pub fn Pad.press(edit self, button: Button) {
  // A button that's already down can't be tapped.
  claim every each: Button {
    @is_held(each) == (each == button or (old self).is_held(each))
      and @is_tapped(each)
        == ((old self).is_tapped(each) or (each == button and not (old self).is_held(each)))
  }

  if @held & button.bit == 0 { @taps |= button.bit }
  @hold(button)
}

// The game sees this only if the button is still down when its next frame starts.
pub fn Pad.hold(edit self, button: Button) {
  claim every each: Button {
    @is_held(each) == (each == button or (old self).is_held(each))
  }

  claim @taps == old @taps

  @held |= button.bit
}

pub fn Pad.release(edit self, button: Button) {
  claim every each: Button {
    @is_held(each) == (each != button and (old self).is_held(each))
  }

  claim @taps == old @taps

  @held &= ~button.bit
}

pub fn Pad.drop_taps(edit self) {
  claim self == Pad { held: old @held }

  @taps = 0
}

// Returns the buttons for the frame that's starting.
pub fn Pad.latch(edit self) -> u8 {
  claim every button: Button {
    (result & button.bit != 0) == ((old self).is_held(button) or (old self).is_tapped(button))
  }

  // A tap shows for only one frame.
  claim self == Pad { held: old @held }

  @held | replace(edit @taps, 0)
}

// The claims are written in terms of these definitions.

pub spec fn Pad.is_held(self, button: Button) -> Bool { @held & button.bit != 0 }
pub spec fn Pad.is_tapped(self, button: Button) -> Bool { @taps & button.bit != 0 }

pub spec fn Pad.differs_only_in(self, button: Button, before: Pad) -> Bool {
  every other: Button {
    if other != button {
      @is_held(other) == before.is_held(other) and @is_tapped(other) == before.is_tapped(other)
    }
  }
}
