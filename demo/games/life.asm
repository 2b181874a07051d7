; Conway's Life, on 16 by 12 cells that wrap around. Hold A to sow new cells.
; It idles for five frames and does about 8,500 cycles of work in the sixth, so it's hard on a board.
; A cell's tile is 0 if it's dead, 1 if it's new and 3 if it has survived, so odd means alive.

grid = 0x1000               ; The last generation, as 0s and 1s, with a margin of one cell.

frame:  buttons r1
        and r1, button_a
        jeq r1, r0, wait
        mul r15, 25173      ; r15 is a random number.
        add r15, 13849
        set r1, r15
        shr r1, 7
        mod r1, 11 * 32
        and r1, 0x1ee
        set r2, 0x0101
        storew r2, r1 + map
        store r2, r1 + map + 32
wait:   add r14, 1
        set r1, 6
        jlt r14, r1, done
        set r14, 0

        set r1, 0
copy:   set r4, r1 + 16
pair:   loadw r2, r1 + map
        and r2, 0x0101
        storew r2, r1 + grid
        add r1, 2
        jne r1, r4, pair
        load r2, r1 + grid - 16
        store r2, r1 + grid
        load r2, r1 + grid - 1
        store r2, r1 + grid - 17
        add r1, 16
        set r4, 12 * 32
        jne r1, r4, copy

        set r1, -1
        set r4, 17
margin: loadw r2, r1 + grid
        storew r2, r1 + grid + 12 * 32
        loadw r2, r1 + grid + 11 * 32
        storew r2, r1 + grid - 32
        add r1, 2
        jne r1, r4, margin

        set r1, 0
row:    set r4, r1 + 16
cell:   load r2, r1 + grid
        mul r2, 9
        load r3, r1 + grid - 33
        add r2, r3
        load r3, r1 + grid - 32
        add r2, r3
        load r3, r1 + grid - 31
        add r2, r3
        load r3, r1 + grid - 1
        add r2, r3
        load r3, r1 + grid + 1
        add r2, r3
        load r3, r1 + grid + 31
        add r2, r3
        load r3, r1 + grid + 32
        add r2, r3
        load r3, r1 + grid + 33
        add r2, r3
        load r2, r2 + rule
        store r2, r1 + map
        add r1, 1
        jne r1, r4, cell
        add r1, 16
        set r4, 12 * 32
        jne r1, r4, row
done:   show
        jump frame

rule:   .byte 0, 0, 0, 1, 0, 0, 0, 0, 0     ; A dead cell, by its number of neighbors.
        .byte 0, 0, 3, 3, 0, 0, 0, 0, 0     ; A live one.

        .org map + 1 * 32 + 2       ; A spaceship, which flies right two cells in four generations.
        .byte 1, 0, 0, 1, 0
        .org map + 2 * 32 + 2
        .byte 0, 0, 0, 0, 1
        .org map + 3 * 32 + 2
        .byte 1, 0, 0, 0, 1
        .org map + 4 * 32 + 2
        .byte 0, 1, 1, 1, 1
        .org map + 9 * 32 + 10      ; A blinker.
        .byte 1, 1, 1

        .org tiles
        .pixels 11111111, 11111111, 11111111, 111d1111, 11111111, 11111111, 11111111, 11111111
        .pixels 11111111, 11aaa111, 1a7aaa11, 1aaaaa11, 1aaaaa11, 11aaa111, 11111111, 11111111
        .org tiles + 3 * 32
        .pixels 1bbbbb11, bb7bbbb1, b7bbbbb1, bbbbbbb1, bbbbbb31, bbbbb331, 1bb33311, 11111111
