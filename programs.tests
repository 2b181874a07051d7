// Small programs that the tests share.
import ./assembler { assemble }

pub fn assembled(source: Str) -> List<u8> {
  assemble(source) catch e { panic("{e}") }
}

// Does nothing but show its frames.
pub fn idle() -> List<u8> { assembled("show\njump 0") }

// Never finishes a frame.
pub fn hog() -> List<u8> { assembled("again: jump again") }

// Each of its frames takes exactly this many cycles, most of them in the longest instruction.
pub fn steady(cycles: Int) -> List<u8> {
  require cycles >= 3

  work = "div r1, 1\n".repeat((cycles - 3) / 8) + "add r1, 1\n".repeat((cycles - 3) % 8)
  assembled("jump start\nstart:\n{work}show\njump start")
}
