; Adds up the sizes of the r1 numbers at address r0, and prints the total unless it's 0.
totals: move r4, 0
        add r1, r1, r0
        jump check
next:   load r5, r0
        bge r5, 0, plus
        sub r4, r4, r5
        jump step
plus:   add r4, r4, r5
step:   add r0, r0, 1
check:  blt r0, r1, next
        beq r4, 0, done
        out r4
done:   ret r4
