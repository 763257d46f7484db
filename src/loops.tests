// What a listener hears of the loops in a tangle.
import ./samples { outline_of }
import ./session { last_answer, linear_search }

test "finds the loop in a search with an early return" {
  outline = outline_of(linear_search)
  start = "Part 1 of 2. Line 4, label again: set r5 to r0 plus r4. A loop starts here. "
    + "It goes back to its start from line 8."
  expect last_answer(outline, "summary")
    == "The routine has 11 instructions, 1 loop, 0 choices and 1 tangle."
  expect last_answer(outline, each("find loop", "find loop; out; find loop", "label again"))
    == start
  expect last_answer(outline, "find loop; find loop") == "There is no loop further on."
  expect last_answer(outline, "find loop; out")
    == "Part 2 of 7. Sequence at line 4, label again, with 2 instructions. "
      + "Reads r0, r4, r5 and memory. Changes r5 and r6."
}

test "finds nested loops with a return in the inner one" {
  outline = outline_of(
    "grid: move r4, 0 / rows: move r5, 0 / cols: load r6, r5 / beq r6, r2, hit / add r5, r5, 1 / "
      + "blt r5, r1, cols / add r4, r4, 1 / blt r4, r0, rows / ret -1 / hit: ret r4"
  )

  expect last_answer(outline, "summary")
    == "The routine has 10 instructions, 2 loops, 0 choices and 1 tangle."
  expect last_answer(outline, "find loop")
    == "Part 1 of 9. Line 2, label rows: set r5 to 0. A loop starts here. "
      + "It goes back to its start from line 8."
  expect last_answer(outline, "find loop; find loop")
    == "Part 2 of 9. Line 3, label cols: load r6 from memory at r5. A loop starts here. "
      + "It goes back to its start from line 6."
  expect last_answer(outline, "find loop; find loop; find loop") == "There is no loop further on."
}

test "a circle with no jump back stays just a tangle" {
  outline = outline_of("beq r1, 0, b / a: out 1 / b: in r2 / bne r2, 0, a / ret / jump b")
  expect last_answer(outline, "summary").contains(" 0 loops, 0 choices and 1 tangle.")
  expect last_answer(outline, "find loop") == "There is no loop further on."
  expect last_answer(outline, "label a") == "Part 2 of 4. Line 2, label a: output 1."
  expect last_answer(outline, "label b") == "Part 3 of 4. Line 3, label b: read input into r2."
}

test "a loop region comes before a tangle's loop that has the same start" {
  outline = outline_of(
    "ble r1, 0, done / scan: in r2 / beq r2, 32, scan / beq r2, 0, bad / wait: load r3, 8 / "
      + "beq r3, 0, wait / sub r1, r1, 1 / bgt r1, 0, scan / done: ret 0 / bad: ret 1 / jump scan"
  )

  expect last_answer(outline, "summary").contains(" 3 loops, 0 choices and 1 tangle.")
  expect last_answer(outline, "find loop")
    == "Part 2 of 7. Loop at line 2, label scan, with 2 instructions. "
      + "It goes back to its start from line 3. Reads r2 and input. Changes r2."
  expect last_answer(outline, "find loop; find loop")
    == "Part 1 of 2. Line 2, label scan: read input into r2. A loop starts here. "
      + "It goes back to its start from line 8."
  expect last_answer(outline, "find loop; find loop; find loop").contains(" Loop at line 5, ")
  expect last_answer(outline, "label wait")
    == "Part 1 of 2. Line 5, label wait: load r3 from memory at 8."
}

test "a loop region of one instruction comes before a tangle's loop that starts there" {
  outline = outline_of("beq r1 0 a / s: beq r2 0 s / beq r3 0 b / beq r4 0 s / a: ret / b: ret")
  expect last_answer(outline, "find loop").contains(" Loop at line 2, label s, with 1 instruction.")
  expect last_answer(outline, "find loop; find loop")
    .ends_with("A loop starts here. It goes back to its start from line 4.")
  expect last_answer(outline, "find loop; find loop; find loop") == "There is no loop further on."
}

test "several jumps back to one instruction make one loop" {
  outline =
    outline_of("beq r1, 0, a / s: switch r2, s, c, b / c: beq r3, 0, s / a: ret 0 / b: ret 1")
  expect last_answer(outline, "summary")
    == "The routine has 5 instructions, 1 loop, 0 choices and 1 tangle."
  expect last_answer(outline, "find loop")
    == "Part 2 of 5. Line 2, label s: switch on r2, with 3 ways. A loop starts here. "
      + "It goes back to its start from line 3."
  expect last_answer(outline, "find loop; find loop") == "There is no loop further on."
}

test "a tangle's loop names its last jump in the listing, and not a loop region's" {
  moved = "beq r1 0 a / s: jump c / b: beq r2 0 s / a: ret / c: switch r3 s b d / d: ret"
  expect last_answer(outline_of(moved), "label s").ends_with(" to its start from line 5.")
  in_loop = "s: nop / b: beq r1 0 s / beq r2 0 b / beq r3 0 s / ret"
  expect last_answer(outline_of(in_loop), "label s").ends_with(" to its start from line 2.")
}
