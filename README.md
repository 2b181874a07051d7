# seatback: one board, many seats
A package that emulates an invented airline game board, on which one processor and one tile unit
serve a whole row of screens. Give it each seat's byte program and button presses, and it gives back
their pictures and missed frames. Passengers can start, change and quit games in mid-flight, and a game
can run at half rate. It can also find how many seats a board will serve.

## Try it
    stet build demo/main.stet -o tmp/demo && tmp/demo

The demo plays the three games in demo/games/ on six seats, saves their screens as row.png, and
compares four boards:

    Seats served with no missed frame, and what stops one more:
    MHz      skyway      bricks        life       mixed
    0.5  25  cycles  25  cycles   0  misses   2  misses
    1.0  32 screens  32 screens   3  misses   9  misses
    2.0  32 screens  32 screens   7  misses  20  misses
    3.9  32 screens  32 screens  14  misses  32 screens

One more seat would miss a frame (misses), or couldn't be guaranteed any cycles (cycles), or
wouldn't get a turn at the tile unit (screens). The figures are for two seconds of one script of
presses, and a longer flight or other presses can lower them. All the games begin together there, so
copies reach their busiest frame together. The default board serves 32 seats of life, and not 14, when
their starts are spread over six frames.

## Use it
Add it to your project with `stet add DIR cabin/seatback`, where DIR is this folder. The package
needs no permissions. This example saves a file, so give it `may edit seat.png` in your package.stet.

```stet
import io
import cabin/seatback { Board, Game, Hardware }
import cabin/seatback/assembler
import cabin/seatback/capacity { Change, Passenger }
import cabin/seatback/png

fn main() {
  // A yellow square moves right while the button is held.
  program = assembler.assemble("""
    frame:  buttons r1
            and r1, button_right
            jeq r1, r0, done
            load r2, sprites
            add r2, 1
            store r2, sprites
    done:   show
            jump frame
            .org sprites
            .byte 8, 48, 1, 0
            .org tiles + 32
            .fill 32, 0xaa
    """)

  var board = Board(Hardware {}, [Game { program }, Game { program, allowance: 100 }])
  board.press(1, :right)
  for _ in 0..60 { board.run_frame() }

  board.begin_announcement()
  for _ in 0..60 { board.run_frame() }  // Nothing moves, and no frame is missed.
  board.end_announcement()

  Console.print("seat 1 missed {board.report(1).frames_missed} frames")
  io.save("seat.png", png.encode([board.picture(1)]))

  board.quit(0)
  board.start(1, Game { program })  // It begins afresh, and keeps the seat's allowance of 100.
  board.start(0, Game { program, rate: :half })  // It owes 30 pictures a second, and not 60.

  // A quit at frame 0 gives a passenger who begins later.
  game = Game { program }
  late = Passenger {
    game,
    changes: [Change { frame: 0, action: :quit }, Change { frame: 3, action: :start(game) }],
  }

  found = capacity.measure(Hardware {}, [Passenger { game }, late], frames: 60)
  Console.print("the board serves {found.seats} seats")
}
```

| Call | What it does |
|-|-|
| `Board(hardware, games)` | Makes a board, or fails if it can't draw every screen or keep every guarantee, or is too fast. |
| `tick()`, `run_frame()` | Runs one tick, or a frame's worth. |
| `press(seat, button)`, `release(seat, button)` | Holds or lets go of `:up`, `:down`, `:left`, `:right`, `:a` or `:b`. |
| `start(seat, game)` | Replaces a seat's game, or fails if an announcement is on or the game doesn't fit. |
| `quit(seat)` | Empties a seat until its next start, or fails if an announcement is on. |
| `begin_announcement()`, `end_announcement()` | Freezes and resumes every game. |
| `picture(seat)` | What's on the screen. `color_at(x, y)` is a position in `png.palette`. |
| `report(seat)` | Frames drawn, missed and empty, cycles spent and carried, the present game's crash, and the seat's first. |
| `memory(seat)`, `allowance(seat)`, `switching_cycles()` | The seat's memory and guarantee, and what switches have cost the board. |
| `capacity.play(hardware, passengers, frames)` | Plays scripted presses, starts and quits on a new board, and returns it. |
| `capacity.measure(hardware, passengers, frames)` | Adds seats until one more would be refused, have a start refused for too few cycles, or miss a frame. It judges just the games' frames that begin within `frames`, so play enough to reach each game's busiest. |

`capacity.measure`'s answer has the `seats`, and the `limit` that stops one more. If that's missed frames,
`missed_most` names the seat that missed most in the row that failed, or the lowest of those that tie. It
gives that seat's `passenger`, as a position in your list, and its `misses`. One that misses nearly every
frame may be a hung game, which no faster board would help.

## How the board works
| `Hardware` | Default | Meaning |
|-|-|-|
| `cycles_per_tick` | 2048 | The processor's speed. At 60 frames a second, the default is 3.9 MHz. Over 10,000,000,000 cycles in a frame is too fast. |
| `ticks_per_frame` | 32 | The tile unit draws one screen in a tick, so this is also the most seats. |
| `switch_cycles` | 2 | The cost of selecting another seat's bank. The board pays it. |
| `catch_up_cycles` | 7 | The most carried cycles that a seat may spend in a tick. At least 7. Each cycle above 7 is kept free for every seat in every tick, and so can cost seats. |

Each seat has a bank of 16 registers and 16 KiB of memory. In each tick:
1. Every seat is credited with its allowance. If its game is working, it spends its credit, up to its
   allowance plus `catch_up_cycles`. The rest is carried forward. Instructions are never split.
2. What's left of the tick is spare. It goes to the working seat whose frame is due soonest, until
   that finishes its frame, and then to the next.
3. If it's a seat's turn and its game has run `show`, the tile unit draws its screen, and the game
   starts its next frame. Otherwise it misses the frame, and the last picture stays up. An empty
   seat's turn blanks its screen, and isn't a miss. Nor is a half-rate game's rest.

A `Game` has a `rate`, which is `:full` unless it asks for `:half`. At full rate, a frame is due at the
turn after the one that starts it. At half rate that turn is a rest, which changes nothing but counts
as drawn, and the frame is due at the next. A late frame is due at every turn until it's drawn.

So a game whose frames each take at most `allowance * ticks_per_frame` cycles never misses one, and at
half rate they may take twice that. At either rate, a row is accepted if its allowances, plus
`catch_up_cycles` and `switch_cycles` for each seat, fit in a tick. Games that name no allowance share
equally what's left at power-on. On a board that you make by hand, that leaves little or no room for a
later start to ask for more, so name the allowances if a seat may need to. `capacity.play` and
`capacity.measure` know the starts, and choose the largest share that leaves room for all of them.

**A game that relies on spare cycles can miss frames beside a hung one.** The board can't tell a hung
game from a slow one, so it keeps its place in the line for spare cycles. On the default board, 13
seats of life miss nothing beside an idle game, and 17 of 120 frames each beside a hung one. Only an
allowance that covers a game's busiest frame prevents that, until the hung game is quit or replaced.

## Writing a game
A program is the first bytes of its seat's memory, pictures included, and runs from address 0.
Registers r0 to r15 have 16 bits and wrap around, and r0 is always 0. An operand `x` is a constant, a
register or both, as in `r2 + map - 1`. The top of processor.stet gives the four-byte encoding.

| Instruction | Cycles | What it does |
|-|-|-|
| `set` `add` `sub` `and` `or` `xor` `shl` `shr` `a, x` | 1 | Changes register a by x. |
| `mul a, x` | 4 | Keeps the low 16 bits. |
| `div` `mod` `a, x` | 8 | Unsigned. |
| `load` `store` `a, x` | 2 | The byte at address x. |
| `loadw` `storew` `a, x` | 3 | Two bytes, the low one first. |
| `jump x`, `call a, x` | 2 | `call` leaves the return address in a, so `jump a` returns. |
| `jeq` `jne` `jlt` `jge` `a, b, label` | 2 | Compares two registers, as signed numbers. |
| `buttons a` | 1 | Reads the bits `button_up`, `button_down` and so on. |
| `show` | 1 | Ends the frame, and waits for the tile unit. |

The assembler also takes `label:`, `name = 2 * 3 + 1`, `; comments`, `.org address`, `.byte 1, 2`,
`.word 1, 2`, `.fill count, byte` and `.pixels ..88aa..`, which is a line of a tile in hexadecimal
colors, with a dot for 0. Only labels and names from earlier lines work in `=`, `.org` and a count,
though a count can also use its own line's label. A label on an `.org` line names the address after
the move, so `score: .org 0x100` puts score at 0x100.
LF, CRLF and a lone CR each end one line, and a source may mix them.

A screen is 128 by 96 pixels in 16 colors, drawn from these addresses:

| Name | Address | What's there |
|-|-|-|
| `map` | 0x1c00 | 32 by 16 tile numbers, which wrap around. |
| `sprites` | 0x1e00 | 32 sprites, each x + 8, y + 8, a tile, and `flip_x` or `flip_y`. The first is in front, and color 0 is transparent. |
| `scroll_x`, `scroll_y` | 0x1e80, 0x1e81 | The map's pixel at the top left of the screen. |
| `tiles` | 0x2000 | 256 tiles of 8 by 8 pixels, in 32 bytes each. A byte's low half is its left pixel. |

## What's proved
These hold for any programs, rates, presses, starts, quits and hardware.

**Each seat is on its own.**
- A game starts with its own program. In a tick, its memory and registers change just as they would
  on a processor of its own, in exactly the cycles that it's charged. Only its own instructions can
  crash it.
- If it's ready at a turn that isn't a rest, every pixel of its picture is drawn from its own memory,
  and its buttons come from its own pad. An empty seat's turn blanks its screen. No tick changes a
  seat's picture, buttons or pad otherwise.
- A turn is a rest just when the seat's last turn started a half-rate game's frame, and no start or quit
  has come since. So a full-rate game never rests.
- A press or a release changes only that button of that seat. A press is a tap unless the button was
  already down or an announcement is on. A tap is kept until one frame has seen it, or a start drops it.

**A new game finds nothing of the one before it.**
- After a start, the seat's memory and registers are just as at power-on, its held buttons are still
  held, and its taps are gone. It has the allowance and the rate that it asked for.
- After a quit, the seat runs nothing and its memory is all zeros, until its next start. It keeps its
  allowance.
- A start or a quit touches no other seat, and leaves this seat's picture, savings, totals and turn alone.
- Both are refused during an announcement. Otherwise only a start is refused, if its program is too
  large, or else if its allowance doesn't fit. A refusal changes nothing.
- A start or a quit clears the present game's crash. No call clears or replaces a seat's first crash.

**It gets its cycles.**
- Each seat's allowance is either spent or carried forward. In each tick, a working game runs every
  instruction that fits in its allowance plus up to `catch_up_cycles` of its savings.
- A game doesn't miss a frame if its guaranteed cycles are enough to finish it by the time it's due.
  They're enough for any frame of at most `allowance * ticks_per_frame` cycles, or twice that at half rate.
- No seat gets a spare cycle while one whose frame is due sooner is left unfinished. While any frame is
  unfinished, the cycles that go idle are fewer than 8 or no more than a switch takes.
- The cycles charged to games and switches never exceed the tick's, and the charge for switching is
  at most two switches for each seat.

**An announcement freezes everything.** During one, a tick changes nothing, and other calls change
only the pads. Beginning or ending one changes nothing else.

**A switch keeps no copy of a seat's memory.** A tick allocates nothing. Apart from each seat's own
bank, screen and pad, it changes only counters and the number of the selected seat.

**No game can hang or crash the board.** A tick ends, and can panic only if a lifetime total of cycles
or frames passes 2^56. None does in 24 hours of flight at 60 frames a second, on any board that's
accepted. No total of cycles is more than the board has had, so the default one would take over
500 years.

**The figures are honest.**
- A row is refused only if it's empty, has more seats than a frame has ticks, has a program that's too
  large, or doesn't fit in a tick with one cycle for each game that names no allowance, or else if its
  board is too fast. The reason that's given is true. On a board that's made by hand, such games get the
  largest equal share that fits.
- Turns are spread evenly. Each seat has one in a frame, counted once: as empty if it has no game,
  as drawn if it was a rest or its game was ready, and otherwise as missed.
- `capacity.play` uses the hardware that it's given, gives each seat its own passenger's game, and
  presses, releases, starts or quits only as that passenger's script says. Games that name no allowance
  at power-on all get the same one, of at least 1. It fails just when the board refuses the row or a start.
- In every row up to `capacity.measure`'s answer, no seat has a counted miss or crash, and each seat
  that still has a game has had its last frame drawn. Each counted turn is drawn, or empty for a passenger
  who lists a quit. A row with one more seat fails for the reason that's given.
- An answer names somebody just when it's stopped by missed frames. It's the passenger of the lowest seat
  with the most counted misses in the row that failed, and the misses are that seat's.
- `capacity.measure` plays the frames that were asked for and one more, or two more for a row that loads
  a half-rate game. Nobody starts or quits in the extra frames.
- If `capacity.measure` fails with a crash, it's the first crash of the lowest seat with a counted one.

### Where the proofs stop
- No misses doesn't mean that every frame was finished. A rest counts as drawn, and a frame that a start
  or a quit abandons isn't a miss. So even a hung game passes `capacity.measure` if it's replaced or quit
  before its frame is due.
- The rules on games, buttons and cycles are proved of `tick`. `run_frame` is proved to advance one frame
  and to draw the games that are on time. That it does nothing but run those ticks is only tested.
- What an instruction does and costs, and what memory looks like on a screen, are defined by
  plain_processor.stet and plain_tile_unit.stet. The real ones are proved to agree with those. That
  they match the tables above rests on examples and on reading them.
- No claim can see a copy that's made and then dropped, so that a switch makes none is only tested.
- That `capacity.play` leaves out no press, release or change is only tested, as is the order of a
  frame's changes and presses. So is its choice of the largest share that leaves room for every start.
- What `capacity.measure` concludes from the rows that it plays is proved. That they're the right rows is
  only tested: your hardware, and your passengers repeated in order, with their games, presses and changes.
- That it counts every miss and crash of a frame that began within those asked for, and no other, is
  only tested, against rows that are watched tick by tick.

## What's only tested
- That a switch copies no memory even for a moment. test/switching.sh fails if a switch takes a
  quarter of the time of copying 16 KiB. It would miss a much smaller copy, such as the registers.
- That playing, measuring a seat, assembling and encoding take time in proportion to their input (test/growth.sh).
- That the memory which scripted programs take doesn't grow with the number of seats (test/memory.sh).
- The exact number of switches and spare cycles, against a plain scheduler.
- That `memory`, `allowance` and `switching_cycles` return the right part of the board.
- The assembler, including that its answer doesn't depend on line ends, and where each label points.
- The default hardware and rate, which bit each button is, `png` and the demo's games.

## What's checked at run time
A seat number or a pixel that doesn't exist panics. So do `catch_up_cycles` under 7,
`capacity.measure` with no frames, and `png.encode` with no pictures or no columns.

## Speed
bench/main.stet times it. On one x86-64 core, an emulated cycle takes about 2 ns and a screen about
1 µs, so ten minutes of a saturated default board with 32 seats take about 4 seconds. Each tick visits
every seat, so a frame's time also grows with seats times ticks. `capacity.measure` plays every row up
to its answer, so over 60 frames, an answer of 32 seats takes under 0.1 seconds and one of 512 about 30.

A start takes about 0.5 µs on a row of 32, and grows with the number of seats. Seats share their
passenger's scripted programs, so measuring a 16 KiB start in each of 3,600 frames, which is 59 MB of
programs, takes about 4 seconds and 65 MB to reach 32 seats.
