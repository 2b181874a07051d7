; Bricks: move the bat left and right. It plays itself until a button is pressed.
; r1 and r2 are the ball's position, r3 and r4 its speed, and r5 the middle of the bat.
; r6 counts the bricks that are left, and r7 isn't 0 once a passenger is playing.

ball = sprites              ; Its middle is 4 pixels into its tile.
bat = sprites + 4           ; Three sprites.

        set r5, 64
        set r6, 64
serve:  set r1, r5
        set r2, 80
        set r3, 1
        set r4, -2
frame:  buttons r8
        or r7, r8
        jne r7, r0, steer
        set r8, button_left
        jlt r1, r5, steer
        set r8, button_right
steer:  set r9, r8
        and r9, button_left
        jeq r9, r0, right
        set r9, 13
        jlt r5, r9, right
        sub r5, 2
right:  and r8, button_right
        jeq r8, r0, move
        set r9, 116
        jge r5, r9, move
        add r5, 2

move:   add r1, r3
        set r9, r1 - 2      ; Bounce off the sides, unless 2 <= x < 126.
        jlt r9, r0, side
        set r10, 124
        jlt r9, r10, fall
side:   mul r3, -1
        add r1, r3
fall:   add r2, r4
        set r9, 100
        jge r2, r9, serve
        set r9, 4
        jge r2, r9, low
        set r4, 2
low:    set r9, 86
        jne r2, r9, wall
        set r9, r1 + 14
        sub r9, r5
        jlt r9, r0, wall
        set r10, 29
        jge r9, r10, wall
        set r4, -2

wall:   set r9, r2          ; Find the map's cell under the ball.
        shr r9, 3
        shl r9, 5
        set r10, r1
        shr r10, 3
        add r9, r10
        load r10, r9 + map
        jeq r10, r0, draw
        store r0, r9 + map
        mul r4, -1
        sub r6, 1
        jne r6, r0, draw
build:  set r9, r6          ; The wall is down, so build another.
        shr r9, 4
        set r10, r9 + 1
        shl r9, 4
        add r9, r6
        store r10, r9 + map + 2 * 32
        add r6, 1
        set r9, 64
        jne r6, r9, build
        jump serve

draw:   set r9, r1 + 4
        store r9, ball
        set r9, r2 + 4
        store r9, ball + 1
        set r9, r5 - 4
        store r9, bat
        add r9, 8
        store r9, bat + 4
        add r9, 8
        store r9, bat + 8
        show
        jump frame

        .org ball
        .byte 68, 84, 5, 0,  60, 96, 6, 0,  68, 96, 7, 0,  76, 96, 6, flip_x

        .org map + 2 * 32
        .fill 16, 1
        .org map + 3 * 32
        .fill 16, 2
        .org map + 4 * 32
        .fill 16, 3
        .org map + 5 * 32
        .fill 16, 4

        .org tiles + 32     ; Four bricks, the ball, and the bat's end and middle.
        .pixels eeeeeee., e888888., e888888., e888888., e888888., e888888., 2222222., ........
        .pixels fffffff., f999999., f999999., f999999., f999999., f999999., 4444444., ........
        .pixels 7777777., 7aaaaaa., 7aaaaaa., 7aaaaaa., 7aaaaaa., 7aaaaaa., 9999999., ........
        .pixels 7777777., 7bbbbbb., 7bbbbbb., 7bbbbbb., 7bbbbbb., 7bbbbbb., 3333333., ........
        .pixels ........, ........, ...77..., ..7777.., ..7776.., ...66..., ........, ........
        .pixels .8877777, 888ccccc, 888ccccc, .88ddddd, ........, ........, ........, ........
        .pixels 77777777, cccccccc, cccccccc, dddddddd, ........, ........, ........, ........
