// Small programs that the tests share.
import ./assembler { assemble }

pub fn assembled(source: Str) -> List<u8> {
  assemble(source) catch e { panic("{e}") }
}

// Does nothing but show its frames.
pub fn idle() -> List<u8> { assembled("show\njump 0") }

// Never finishes a frame.
pub fn hog() -> List<u8> { assembled("again: jump again") }

// Each of its frames takes exactly this many cycles, most of them in the longest instruction.
pub fn steady(cycles: Int) -> List<u8> {
  require cycles >= 3

  work = "div r1, 1\n".repeat((cycles - 3) / 8) + "add r1, 1\n".repeat((cycles - 3) % 8)
  assembled("jump start\nstart:\n{work}show\njump start")
}

// Shows this many frames, and never finishes the next.
pub fn stalls_after(frames: Int) -> List<u8> {
  assembled("show\n".repeat(frames) + "again: jump again")
}

pub fn divides_by_zero() -> List<u8> { assembled("div r1, 0") }

pub fn too_large() -> List<u8> { List.filled(16385, 0) }

// In each frame, it stores how many it has begun in its top left pixels, and then waits.
pub fn counter(passes: Int = 0) -> List<u8> {
  assembled("add r1, 1\nstore r1, tiles\n{delay(passes)}show\njump 0")
}

// In each frame, it waits, and then adds its buttons to a log that begins at address 0x100.
pub fn recorder(passes: Int = 0) -> List<u8> {
  assembled("{delay(passes)}buttons r1\nstore r1, r3 + 0x100\nadd r3, 1\nshow\njump 0")
}

// A wait of this many passes of a loop. Each takes three cycles, and beginning the loop takes one.
fn delay(passes: Int) -> Text {
  if passes == 0 { "" } else { "set r2, {passes}\ndelay: sub r2, 1\njne r2, r0, delay\n" }
}
