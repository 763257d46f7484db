import ./samples { outline_of }

fn first_action(code: Str) -> Text { action(outline_of("{code} / a: ret").routine, 0) }

test first_action {
  "move r1, -2147483648"  => "set r1 to negative 2,147,483,648"
  "shl r1, r2, r3"        => "set r1 to r2 shifted left by r3"
  "load r1, r2"           => "load r1 from memory at r2"
  "store r1, 4096"        => "store r1 in memory at 4,096"
  "in r1"                 => "read input into r1"
  "out 7"                 => "output 7"
  "call sort"             => "call sort"
  "call {"x".repeat(41)}" => "call {"x".repeat(40)} and so on"
  "nop"                   => "do nothing"
  "jump a"                => "go to line 2"
  "ble r1, 0, a"          => "if r1 is at most 0, go to line 2"
  "switch r1, a, a"       => "switch on r1, with 2 ways"
  "ret r0"                => "return r0"
  "ret"                   => "return"
}

fn top(listing: Str) -> Text {
  outline = outline_of(listing)
  describe(outline, outline.tree.root())
}

test "describes each kind of region" {
  expect top("in r9 / call f / ret")
    == "Top. Sequence at line 1, with 3 instructions. Reads r0, r1, r2, r3, memory and input. "
      + "Changes 5 registers, memory and output."
  expect top("beq r1 0 a / nop / ret / a: ret")
    == "Top. Choice at line 1, with 4 instructions in 3 parts. It tests whether r1 equals 0. "
      + "Reads r1. Changes nothing."
  expect top("switch r1 a b / a: beq r2 0 b / ret / b: ret")
    == "Top. Choice at line 1, with 4 instructions. It has 2 tests. The first is the value of r1. "
      + "Reads r1 and r2. Changes nothing."
  expect top("echo: in r1 / jump echo")
    == "Top. Loop at line 1, label echo, with 2 instructions. It goes back to its start from "
      + "line 2. It never ends. Reads input. Changes r1."
  expect top("beq r1 0 b / a: beq r1 1 b / beq r1 2 a / ret / b: ret")
    == "Top. Tangle at line 1, with 5 instructions. It circles from line 3 to line 2, which is "
      + "not its start. Reads r1. Changes nothing."
  expect top("ret / ret")
    == "Top. Routine at line 1, with 2 instructions. Its second part can never run. "
      + "Reads nothing. Changes nothing."
}

test "says which part it is" {
  outline = outline_of("main: ret / out r1 / ret")
  expect outline.tree.parts(outline.tree.root()).map(part => describe(outline, part)) == [
    "Part 1 of 2. Line 1, label main: return.",
    "Part 2 of 2. Unreachable code at line 2, with 2 instructions. Reads r1. Changes output.",
  ]
}

test "says which of a loop's parts it doesn't repeat" {
  search = "a: beq r1 0 found / bne r2 0 a / ret 0 / found: ret 1"
  expect top(search).contains("from line 2. It runs 2 of its parts only on the way out. Reads")
  outline = outline_of(search)
  expect describe(outline, outline.part_for(2))
    == "Part 3 of 4, on the way out of the loop. Line 3: return 0."
}

test "says that an instruction can't run, for someone who jumps straight to it" {
  outline = outline_of("ret / nop / ret")
  expect describe(outline, outline.part_for(1))
    == "Part 1 of 2, in unreachable code. Line 2: do nothing."
}
