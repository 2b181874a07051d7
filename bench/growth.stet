// Fails if a call's time grows much faster than its input. It compares two sizes of each input, so
// that the answer doesn't depend on the machine's speed.
import seatback { Button, Game, Hardware, Picture }
import ../assembler { assemble }
import ../capacity { Change, Passenger, Press }
import ../png

type Job =
  | play_taps
  | play_unsorted_holds
  | measure_taps
  | measure_unsorted_changes
  | assemble_labels
  | encode_pictures

const one_screen = Hardware { ticks_per_frame: 1 }

// A passenger who starts a press in every frame.
fn pressing(frames: Size, frames_held: Size) -> Passenger {
  Passenger {
    game: Game { program: assemble("frame: show\njump frame") },
    presses: List.filled_by(frames, from => {
      Press { button: Button.all[from % 6], from, until: from + frames_held }
    }),
  }
}

// A passenger who quits or starts a game in every frame, and lists the last first.
fn changing(frames: Size) -> Passenger {
  game = Game { program: assemble("frame: show\njump frame") }
  changes = List.filled_by(frames, frame => {
    Change { frame, action: if frame % 2 == 0 { :quit } else { :start(game) } }
  })

  Passenger { game, changes: changes.reversed() }
}

// Returns a figure from the call's answer, so that the call can't be optimized away.
fn Job.run(self, size: Size) -> Int {
  match self {
    :play_taps => capacity.play(one_screen, [pressing(size, 1)], size).report(0).frames_drawn
    :play_unsorted_holds => {
      var passenger = pressing(size, size / 2)
      passenger.presses.reverse()
      capacity.play(one_screen, [passenger], size).report(0).frames_drawn
    }
    :measure_taps => capacity.measure(one_screen, [pressing(size, 1)], size).seats
    :measure_unsorted_changes => capacity.measure(one_screen, [changing(size)], size).seats
    :assemble_labels =>
      assemble(List.filled_by(size, at => "line{at}: .byte line{at} - {at}").join("\n")).size
    :encode_pictures => png.encode(List.filled(size / 100, Picture.blank()), columns: 4).size
  }
}

fn Job.time(self, runs: Size, size: Size) -> Duration {
  start = Clock.monotonic()
  for _ in 0..runs {
    if @run(size) == 0 { panic("each run does the work that's being timed") }
  }

  Clock.monotonic() - start
}

fn main() -> u8 {
  var is_too_slow = false
  for job in Job.all {
    // The two take turns and the best round counts, so a busy machine gives the same answer.
    var pieces = 1h, whole = 1h
    for _ in 0..10 {
      pieces = min(pieces, job.time(16, 1_000))
      whole = min(whole, job.time(1, 16_000))
    }

    Console.print("{job}: 16 small inputs take {pieces}, and one 16 times as large takes {whole}")

    // They should be about equal, and would be 16 times apart if the work were quadratic.
    if whole > pieces * 4 { is_too_slow = true }
  }

  if is_too_slow { 1 } else { 0 }
}
