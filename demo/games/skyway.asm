; Skyway: fly up and down to catch balloons. The bar at the top is the score.
; r1 is the frame, r2 the plane's height, r3 the score and r4 a random number.

plane = sprites             ; Two sprites, tail and nose.
balloons = sprites + 2 * 4
bar = sprites + 8 * 4       ; The balloons end here.

        set r2, 44
        set r4, 7
frame:  add r1, 1
        store r1, scroll_x
        buttons r5
        set r6, r5
        and r6, button_up
        jeq r6, r0, dive
        set r6, 17
        jlt r2, r6, dive
        sub r2, 1
dive:   and r5, button_down
        jeq r5, r0, fly
        set r6, 80
        jge r2, r6, fly
        add r2, 1
fly:    store r2, plane + 1
        store r2, plane + 5

        set r7, balloons
drift:  load r8, r7
        sub r8, 1
        jeq r8, r0, renew
        set r6, 44
        jge r8, r6, next
        set r6, 24
        jlt r8, r6, next
        load r9, r7 + 1     ; It's caught if it's within 7 lines of the plane.
        sub r9, r2 - 7
        jlt r9, r0, next
        set r6, 15
        jge r9, r6, next
        set r6, r3
        mod r6, 16
        set r9, r6          ; Light the next star of the bar, in a new color on each lap.
        mul r9, 8
        add r9, 9 * 256 + 8
        shl r6, 2
        storew r9, r6 + bar
        set r9, r3
        shr r9, 4
        and r9, 1
        add r9, 10
        store r9, r6 + bar + 2
        add r3, 1
renew:  mul r4, 25173
        add r4, 13849
        set r9, r4
        shr r9, 10
        add r9, 17
        store r9, r7 + 1
        set r8, 140
next:   store r8, r7
        add r7, 4
        set r6, bar
        jne r7, r6, drift
        show
        jump frame

        .org plane
        .byte 28, 44, 6, 0,  36, 44, 7, 0
        .byte 60, 40, 8, 0,  82, 24, 9, 0,  104, 60, 8, 0
        .byte 126, 34, 9, 0,  148, 70, 8, 0,  170, 48, 9, 0

        .org map + 2 * 32 + 3
        .byte 1, 2, 0, 0, 0, 0, 0, 0, 0, 0, 0, 0, 1, 2, 0, 0, 0, 0, 0, 0, 0, 0, 1, 2
        .org map + 5 * 32 + 8
        .byte 1, 2, 0, 0, 0, 0, 0, 0, 0, 0, 0, 1, 2, 0, 0, 0, 0, 0, 0, 0, 0, 1, 2
        .org map + 9 * 32
        .byte 0, 0, 0, 3, 4, 0, 0, 0, 0, 0, 0, 0, 0, 0, 0, 0
        .byte 0, 3, 4, 3, 4, 0, 0, 0, 0, 0, 0, 3, 4, 0, 0, 0
        .byte 0, 0, 3, 5, 5, 4, 0, 0, 3, 4, 0, 0, 3, 4, 0, 0
        .byte 3, 5, 5, 5, 5, 4, 0, 3, 4, 0, 3, 5, 5, 4, 0, 0
        .fill 32, 5

        .org tiles          ; Sky, a cloud's two halves, two slopes and the ground.
        .fill 32, 0xcc
        .pixels cccccccc, cccccc77, ccccc777, cc777777, c7777777, 77777777, c6666666, cccccccc
        .pixels cccccccc, 77cccccc, 777ccccc, 777777cc, 7777777c, 77777777, 6666666c, cccccccc
        .pixels cccccccb, ccccccb3, cccccb33, ccccb333, cccb3333, ccb33333, cb333333, b3333333
        .pixels bccccccc, 3bcccccc, 33bccccc, 333bcccc, 3333bccc, 33333bcc, 333333bc, 3333333b
        .pixels 33333333, 33333333, 33b33333, 33333333, 33333333, 333333b3, 33333333, 33333333
                            ; The plane, two balloons and two stars.
        .pixels 88......, 888....., 88877777, .7771717, ..777777, .....555, ....555., ...55...
        .pixels ........, ........, 77777..., 1717711., 77777777, 5566666., ........, ........
        .pixels ..888..., .87888.., .88888.., .88888.., ..888..., ...8...., ...7...., ..7.....
        .pixels ..999..., .97999.., .99999.., .99999.., ..999..., ...9...., ...7...., ..7.....
        .pixels ...a...., ...a...., aaaaaaa., .aaaaa.., ..aaa..., .aa.aa.., .a...a.., ........
        .pixels ...8...., ...8...., 8888888., .88888.., ..888..., .88.88.., .8...8.., ........
