// What a listener hears of a listing that ends with a call, a nop or a label.
import ./samples { outline_of }
import ./session { last_answer }

test "a listing may end with a call, which returns to the caller" {
  outline = outline_of("check: beq r0, 0, bad / load r1, r0 / ret r1 / bad: call abort")
  expect last_answer(outline, "here")
    == "Top. Choice at line 1, label check, with 4 instructions in 3 parts. It tests whether r0 "
      + "equals 0. Reads r0, r1, r2, r3, memory and input. Changes r0, r1, r2, r3, memory and output."
  expect last_answer(outline, "summary")
    == "The routine has 4 instructions, 0 loops, 1 choice and 0 tangles."
  expect last_answer(outline, "parts")
    == "Part 1: line 1. Part 2: sequence at line 2. Part 3: line 4."
  expect last_answer(outline, "uses r1") == "Use 1: line 4, call abort."
  expect last_answer(outline, "label bad")
    == "Part 3 of 3. Line 4, label bad: call abort. The listing ends here."
  expect last_answer(outline, "label bad; ways") == "Way 1: return to the caller."
  expect last_answer(outline, "label bad; follow") == "This returns to the caller."
  expect last_answer(outline, "label bad; needs") == "Needs r0, r1, r2 and r3."
  expect last_answer(outline, "label bad; gives") == "Gives nothing."
  expect last_answer(outline, "label bad; sources r1") == "Source 1: the caller."
  expect last_answer(outline, "label bad; uses r0") == "Nothing later reads that value."
}

test "a listing may end with a nop, and a call before it is assumed to return" {
  outline = outline_of("move r0, 1 / call exit / nop")
  expect last_answer(outline, "ways") == "Way 1: return to the caller."
  expect last_answer(outline, "line 2; ways") == "Way 1: line 3."
  expect last_answer(outline, "line 2; follow")
    == "Part 3 of 3. Line 3: do nothing. The listing ends here."
  expect last_answer(outline, "line 2; follow; follow") == "This returns to the caller."
  expect last_answer(outline, "line 2; follow; follow; back") == "Part 2 of 3. Line 2: call exit."
}

test "a last call doesn't go to a label of the same name after it" {
  outline = outline_of("call end / end:")
  expect last_answer(outline, "in") == "Part 1 of 1. Line 1: call end. The listing ends here."
  expect last_answer(outline, "in; name") == "Calls end."
  expect last_answer(outline, "label end") == "There is no such label."
}

test "a listing may end with padding, and with a label that's ignored" {
  outline = outline_of("show: out r0 / ret r0 / nop ; padding / end: ; of show")
  expect last_answer(outline, "summary")
    == "The routine has 3 instructions, 0 loops, 0 choices and 0 tangles. "
      + "1 instruction can never run."
  expect last_answer(outline, "label end") == "There is no such label."
  expect last_answer(outline, "line 3")
    == "Part 1 of 1, in unreachable code. Line 3: do nothing. The listing ends here."
  expect last_answer(outline, "line 3; comment") == "Comment: padding."
  expect last_answer(outline, "line 3; name") == "There is no name here."
  expect last_answer(outline, "line 2") == "Part 2 of 2. Line 2: return r0."
  expect last_answer(outline, "line 4") == "That line is outside the routine."
}
