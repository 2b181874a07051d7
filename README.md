# seatback: one board, many seats
This package finds how many airline seats one cheap game board can serve. It emulates an invented board,
on which one processor and one tile unit serve a whole row of screens. You give it each seat's program
and button presses, and it gives you their pictures and missed frames.

## Find how many seats a board serves
Add the package to your project with `stet add DIR cabin/seatback`, where DIR is this folder. It needs no
permissions. Then give `capacity.measure` a board, some passengers and a number of frames to play.

```stet
import cabin/seatback { Game, Hardware }
import cabin/seatback/assembler
import cabin/seatback/capacity { Passenger }

fn main() {
  // This game spends about 9,000 cycles on each frame.
  program = assembler.assemble("""
    frame:  set r1, 3000
    work:   sub r1, 1
            jne r1, r0, work
            show
            jump frame
    """)

  found = capacity.measure(Hardware {}, [Passenger { game: Game { program } }], frames: 60)
  Console.print("The board serves {found.seats} seats, and the limit is {found.limit}.")
  if found.missed_most is some(most) {
    Console.print("With one more, passenger {most.passenger} misses {most.misses} frames.")
  }
}
```

It prints:

    The board serves 7 seats, and the limit is missed_frames.
    With one more, passenger 0 misses 8 frames.

Measuring plays longer and longer rows, repeating your passengers in order, until one fails. The answer's
`seats` is the length of the last row that passed, and its `limit` says what stops one more.

| `limit` | With one more seat |
|-|-|
| `:missed_frames` | A game would miss a frame. `missed_most` names the seat that missed most, or the lowest of those that tie. It has the `passenger`, as a position in your list, and their `misses`. |
| `:too_few_cycles` | The board couldn't guarantee every game its cycles, at power-on or at a later start. |
| `:too_many_screens` | A screen wouldn't get a turn at the tile unit. |

Measuring fails, and gives no answer, if there are no passengers, a program is too large, a game crashes or
the board is too fast. Keep these things in mind when you read an answer:
- **Only the games' frames that begin within `frames` are judged,** so play enough to reach each game's
  busiest. Other presses can change the answer too.
- **The passengers' order can change the answer.** Over 12 frames, sixteen passengers with the demo's game
  life and sixteen with skyway give 14 seats with life first, 26 with skyway first and 28 by turns.
- **Games that begin together are busiest together.** The default board serves 32 seats of life, and not
  14, when their starts are spread over six frames.
- **A game that misses nearly every frame may be hung,** and then no faster board would help.
- **A frame that a start or a quit abandons isn't a miss,** so even a hung game passes if it's replaced or
  quit before its frame is due.

The demo compares four boards on the three games in demo/games/, and saves six screens as row.png:

    stet build demo/main.stet -o tmp/demo && tmp/demo

## Passengers and calls
A `Game` has a `program`, and may name an `allowance` of cycles and a `rate`. A `Passenger` has a `game`,
and may list `presses` and `changes`.
- `Press { button, from, until }` holds `:up`, `:down`, `:left`, `:right`, `:a` or `:b` from one frame
  until just before another.
- `Change { frame, action }` has the action `:start(game)` or `:quit`. A quit at frame 0 gives a passenger
  who begins later. Changes at or beyond `frames` are ignored.

You can also run a board by hand. Its seats are numbered from 0.

| Call | What it does |
|-|-|
| `capacity.play(hardware, passengers, frames)` | Plays one row's presses and changes on a new board, and returns the board. |
| `Board(hardware, games)` | Makes a board, or fails if it can't draw every screen or keep every guarantee, or is too fast. |
| `tick()`, `run_frame()` | Runs one tick, or a frame's worth. |
| `press(seat, button)`, `release(seat, button)` | Holds or lets go of a button. |
| `start(seat, game)` | Replaces a seat's game, or fails if an announcement is on, or else if the program is too large, or else if the allowance doesn't fit. |
| `quit(seat)` | Empties a seat until its next start, or fails if an announcement is on. |
| `begin_announcement()`, `end_announcement()` | Freezes and resumes every game. |
| `report(seat)` | Gives the flight's frames drawn, missed and empty, its cycles spent and carried, the present game's crash, and the seat's first. |
| `memory(seat)`, `allowance(seat)`, `switching_cycles()` | Gives the seat's memory and guarantee, and what switches have cost the board. |
| `picture(seat)` | Gives what's on the screen. Its `color_at(x, y)` is a position in `png.palette`. |
| `png.encode(pictures, columns)` | Gives the bytes of a PNG file. It's in `cabin/seatback/png`. |

To save a picture, as `io.save("seat.png", png.encode([board.picture(0)]))` does, allow that under the
`limits` line of your package.stet. The line has to be indented:

    limits src/main.stet
      may edit seat.png

A seat number or a pixel that doesn't exist panics. So do `catch_up_cycles` under 7, `capacity.measure`
with no frames, and `png.encode` with no pictures or no columns.

## How the board works
| `Hardware` | Default | Meaning |
|-|-|-|
| `cycles_per_tick` | 2048 | The processor's speed. At 60 frames a second, the default is 3.9 MHz. Over 10,000,000,000 cycles in a frame is too fast. |
| `ticks_per_frame` | 32 | The tile unit draws one screen in a tick, so this is also the most seats. |
| `switch_cycles` | 2 | The cost of selecting another seat's bank. The board pays it. |
| `catch_up_cycles` | 7 | The most carried cycles that a seat may spend in a tick. At least 7. Each cycle above 7 is kept free for every seat in every tick, and so can cost seats. |

Each seat has a bank of 16 registers and 16 KiB of memory, and one turn at the tile unit in each frame.
The turns are spread evenly, in the order of the seats. In each tick:
1. Every seat is credited with its allowance. If its game is working, it spends its credit, up to its
   allowance plus `catch_up_cycles`. The rest is carried forward. Instructions are never split.
2. What's left of the tick is spare. It goes to the working seat whose frame is due soonest, until
   that finishes its frame, and then to the next.
3. If it's a seat's turn and its game has run `show`, the tile unit draws its screen, and the game
   starts its next frame. Otherwise it misses the frame, and the last picture stays up. An empty
   seat's turn blanks its screen, and isn't a miss.

A game's `rate` is `:full` unless it asks for `:half`. At full rate, a frame is due at the turn after the
one that starts it. At half rate that turn is a rest, which changes nothing but counts as drawn, and the
frame is due at the next. A late frame is due at every turn until it's drawn.

A row fits if its allowances, plus `catch_up_cycles` and `switch_cycles` for each seat, fit in a tick.
Games that name no allowance share equally what's left at power-on. That leaves a later start little room
to ask for more, so name the allowances on a board that you make by hand. `capacity.play` and
`capacity.measure` choose the largest share that leaves room for every start. A game that's started later
and names no allowance asks for its seat's, or for 1 if that is 0.

The board can't tell a hung game from a slow one, so a hung game keeps its place in the line for spare
cycles. A neighbor that relies on them can then miss frames, unless its allowance covers its busiest frame.

## Writing a game
A program is the first bytes of its seat's memory, pictures included, and runs from address 0.
Registers r0 to r15 have 16 bits and wrap around, and r0 is always 0. An operand `x` is a constant, a
register or both, as in `r2 + map - 1`. The top of processor.stet gives the four-byte encoding.

| Instruction | Cycles | What it does |
|-|-|-|
| `set` `add` `sub` `and` `or` `xor` `shl` `shr` `a, x` | 1 | Changes register a by x. |
| `mul a, x` | 4 | Keeps the low 16 bits. |
| `div` `mod` `a, x` | 8 | Unsigned. |
| `load` `store` `a, x` | 2 | The byte at address x. |
| `loadw` `storew` `a, x` | 3 | Two bytes, the low one first. |
| `jump x`, `call a, x` | 2 | `call` leaves the return address in a, so `jump a` returns. |
| `jeq` `jne` `jlt` `jge` `a, b, label` | 2 | Compares two registers, as signed numbers. |
| `buttons a` | 1 | Reads the bits `button_up`, `button_down` and so on. |
| `show` | 1 | Ends the frame, and waits for the tile unit. |

The assembler also takes `label:`, `name = 2 * 3 + 1`, `; comments`, `.org address`, `.byte 1, 2`,
`.word 1, 2`, `.fill count, byte` and `.pixels ..88aa..`, which is a line of a tile in hexadecimal
colors, with a dot for 0. Only labels and names from earlier lines work in `=`, `.org` and a count,
though a count can also use its own line's label. A label on an `.org` line names the address after
the move, so `score: .org 0x100` puts score at 0x100.
LF, CRLF and a lone CR each end one line, and a source may mix them.

A bad opcode, an address outside the seat's memory or a division by zero crashes the game.

A game's buttons change only when it starts a frame, and a tap since its last frame shows for one. So a
half-rate game can see taps that are under four frames apart as one hold.

A screen is 128 by 96 pixels in 16 colors, drawn from these addresses:

| Name | Address | What's there |
|-|-|-|
| `map` | 0x1c00 | 32 by 16 tile numbers, which wrap around. |
| `sprites` | 0x1e00 | 32 sprites, each x + 8, y + 8, a tile, and `flip_x` or `flip_y`. The first is in front, and color 0 is transparent. |
| `scroll_x`, `scroll_y` | 0x1e80, 0x1e81 | The map's pixel at the top left of the screen. |
| `tiles` | 0x2000 | 256 tiles of 8 by 8 pixels, in 32 bytes each. A byte's low half is its left pixel. |

## What's proved
These hold for any programs, rates, presses, starts, quits and hardware.
- **Each seat is on its own.** In a tick, a game runs just as it would on a processor of its own, for
  exactly the cycles that it's charged. Its picture comes from its own memory, and its buttons from its own
  pad. A tap outside an announcement is kept until one frame has seen it, or a start drops it.
- **A new game finds nothing of the one before it.** Its memory and registers are just as at power-on. A
  start or a quit touches no other seat, and leaves this one's picture, savings, totals and first crash alone.
- **A game gets its cycles.** Its allowance is either spent or carried forward. It never misses a frame
  that takes at most `allowance * ticks_per_frame` cycles, or twice that at half rate.
- **Spare cycles go to the seat that's nearest to missing a frame.** While any frame is unfinished, the
  cycles that a tick leaves idle are fewer than 8, or no more than a switch takes.
- **An announcement freezes everything** but the pads.
- **A switch keeps no copy of a seat's memory,** and a tick allocates nothing.
- **No game can hang or crash the board.** A tick ends, and can panic only if a total passes 2^56. None does
  in 24 hours of flight at 60 frames a second.
- **The figures are honest.** A tick never spends more cycles than it has. Each turn is counted once, as
  drawn, missed or empty. A row, a start or a quit is refused only for a true reason, and a refusal changes
  nothing. On a board that's made by hand, games that name no allowance get the largest share that fits.
- **`capacity.play` does nothing that isn't scripted.** It uses your hardware, and gives each seat only its
  own passenger's games and presses. It fails just when the board refuses the row or a start.
- **`capacity.measure`'s answer follows from the rows that it plays.** No row up to the answer has a counted
  miss or crash, and one more seat fails for the reason that's given. `missed_most` names the right seat.

## What's only tested
- The proofs take what an instruction does and costs, and what a screen shows, from plain_processor.stet and
  plain_tile_unit.stet. That those match the tables above is only tested.
- The rules on games, buttons and cycles are proved of `tick`. That `run_frame` does nothing but run ticks is
  only tested, as is the exact number of switches and spare cycles.
- Tests show that `capacity.play` leaves out no press or change, makes them in order, and chooses the largest
  share that leaves room for every start.
- They show that `capacity.measure` plays the right rows, and counts just the misses and crashes of frames
  that began within those asked for.
- A timing shows that a switch doesn't copy a seat's memory even for a moment (test/switching.sh). It would
  miss a much smaller copy, such as the registers.
- Scripts show that playing, measuring a seat, assembling and encoding take time in proportion to their input
  (test/growth.sh), and that more seats take no more memory for scripted programs (test/memory.sh).
- The assembler, `png`, the demo's games, the defaults, each button's bit, and what `memory`, `allowance` and
  `switching_cycles` return are only tested too.

## Speed
On one x86-64 core, ten minutes of a busy default board with 32 seats take about 4 seconds (bench/main.stet).
Measuring plays every row up to its answer, so over 60 frames, an answer of 32 seats takes under 0.1 seconds,
and one of 512 takes about 30.
