// What a listener hears when they follow a value. values.tests checks the searches behind it.
import random
import ./samples { outline_of }
import ./session { in_totals, last_answer, linear_search, whole_answer }
import ./tour { Tour }

const calls = "move r0, 7 / move r4, r1 / call open / store r0, r4 / in r0 / out r0 / ret"
const dead = "move r4, 1 / jump done / move r4, r9 / out r4 / done: out r4 / ret"

const grid = "grid: move r4, 0 / row: nop / cell: add r4, r4, 1 / blt r4, r1, cell / "
  + "sub r2, r2, 1 / bgt r2, 0, row / ret 0"

const trap = "top: sub r1, r1, 1 / bgt r1, 0, top / beq r2, 0, fine / move r6, 1 / hang: out r6 / "
  + "jump hang / fine: ret r6"

test "finds the next instruction that reads or changes something" {
  outline = outline_of(calls)
  expect last_answer(outline, "find r0") == "Part 1 of 7. Line 1: set r0 to 7."
  expect last_answer(outline, "find input") == "Part 3 of 7. Line 3: call open."
  expect last_answer(outline, "find input; find input")
    == "Part 5 of 7. Line 5: read input into r0."
  expect last_answer(outline, "5; find memory") == "Nothing further on reads or changes memory."
  expect last_answer(outline, "5; find output") == "Part 6 of 7. Line 6: output r0."
  expect last_answer(outline, "5; find memory; find output; back") == last_answer(outline, "5")
}

test "finds a register in the outline's order, which ends with the unreachable code" {
  outline = outline_of(dead)
  expect last_answer(outline, "line 1; find r4") == "Part 3 of 4. Line 5, label done: output r4."
  expect last_answer(outline, "line 5; find r4")
    == "Part 1 of 2, in unreachable code. Line 3: set r4 to r9."
  expect last_answer(outline, "line 3; find r9") == "Nothing further on reads or changes r9."
}

test "lists a value's uses three at a time, and goes to one" {
  outline = outline_of(linear_search)
  expect last_answer(outline, "line 7; uses r4")
    == "Use 1: line 4, set r5 to r0 plus r4. Use 2: line 7, set r4 to r4 plus 1. "
      + "Use 3: line 8, if r4 is less than r1, go to line 4. For more, type uses r4 4."
  expect last_answer(outline, "line 7; uses r4 4") == "Use 4: line 11, set r0 to r4."
  expect last_answer(outline, "line 7; use r4") == last_answer(outline, "line 4")
  expect last_answer(outline, "line 7; use r4 4; back") == last_answer(outline, "line 7")
  expect last_answer(outline, "line 7; use r4 2; back") == last_answer(outline, "top")
  expect last_answer(outline, "line 12; uses r0") == "Nothing later reads that value."
}

test "uses follow whatever value leaves, whether or not it was set here" {
  expect in_totals("2; uses r4")
    == "Use 1: line 12, if r4 equals 0, go to line 14. Use 2: line 13, output r4. "
      + "Use 3: line 14, return r4."
  expect in_totals("2; uses r0") == "Nothing later reads that value."
  expect in_totals("2; 2; uses r1") == "Use 1: line 11, if r0 is less than r1, go to line 5."
  expect last_answer(outline_of(grid), "find loop; find loop; uses r4")
    == "Use 1: line 3, set r4 to r4 plus 1."
  expect last_answer(outline_of(trap), "line 4; uses r6") == "Use 1: line 5, output r6."
  expect last_answer(outline_of(trap), "line 4; out; uses r6") == "Nothing later reads that value."
}

test "at the top, the uses are those of the caller's value" {
  outline = outline_of(linear_search)
  expect last_answer(outline, "uses r2") == "Use 1: line 6, if r6 equals r2, go to line 11."
  expect last_answer(outline, "uses r0") == "Use 1: line 4, set r5 to r0 plus r4."
  expect last_answer(outline, "uses r4") == "Nothing later reads that value."
  expect last_answer(outline_of(calls), "uses r1")
    == "Use 1: line 2, set r4 to r1. Use 2: line 3, call open."
  expect last_answer(outline_of("ret r1"), "uses r1") == "Use 1: line 1, return r1."
  expect last_answer(outline_of("ret r1"), "in; uses r1") == "Nothing later reads that value."
}

test "lists a value's sources, with the caller first" {
  outline = outline_of(
    "switch r1, a, b, c, d, done / a: move r5, 10 / jump done / b: in r5 / jump done / "
      + "c: load r5, r5 / jump done / d: mul r5, r5, r5 / done: out r5 / ret r5"
  )

  expect last_answer(outline, "line 9; sources r5")
    == "Source 1: the caller. Source 2: line 2, set r5 to 10. "
      + "Source 3: line 4, read input into r5. For more, type sources r5 4."
  expect last_answer(outline, "line 9; SOURCES R5 4")
    == "Source 4: line 6, load r5 from memory at r5. Source 5: line 8, set r5 to r5 times r5."
  expect last_answer(outline, "line 9; {each("sources r5 1,000", "source r5 0")}")
    == "No such source. This has 5 sources."
  expect last_answer(outline, "line 9; use r5 2") == "No such use. This has 1 use."
  expect last_answer(outline, "line 9; source r5 3") == last_answer(outline, "line 4")
  expect last_answer(outline, "line 9; source r5") == "That value comes from the caller."
  expect last_answer(outline, "line 9; source r5; back") == last_answer(outline, "top")
}

test "a region's sources come from outside it, and an instruction's from anywhere" {
  expect in_totals("2; sources r4") == "Source 1: line 2, set r4 to 0."
  expect in_totals("2; in; sources r0")
    == "Source 1: the caller. Source 2: line 10, set r0 to r0 plus 1."
  expect last_answer(outline_of(grid), "find loop; sources r4") == "Source 1: line 1, set r4 to 0."
  expect last_answer(outline_of(grid), "find loop; find loop; sources r4")
    == "Source 1: line 1, set r4 to 0. Source 2: line 3, set r4 to r4 plus 1."
  expect last_answer(outline_of(trap), "{each("top", "in", "line 7")}; sources {each("r2", "r6")}")
    == "Source 1: the caller."
  expect last_answer(outline_of(trap), "in; sources r1") == "Source 1: the caller."
  expect last_answer(outline_of(trap), "in; in; sources r1")
    == "Source 1: the caller. Source 2: line 1, set r1 to r1 minus 1."
}

test "needs what's read before it's set, and before control leaves" {
  expect in_totals("needs") == "Needs r0 and r1."
  expect in_totals("2; needs") == "Needs r0, r1 and r4."
  expect in_totals("2; 2; needs") == "Needs r0 and r4."
  expect last_answer(outline_of(linear_search), "needs") == "Needs r0, r1 and r2."
  expect last_answer(outline_of(grid), "line 3; needs") == "Needs r4."
  expect last_answer(outline_of(dead), "needs") == "Needs nothing."
  expect last_answer(outline_of(trap), "needs") == "Needs r1, r2 and r6."
  expect last_answer(outline_of(trap), "line 4; out; needs") == "Needs nothing."
}

test "gives what's set here and read later, even on another visit" {
  expect in_totals("gives") == "Gives nothing."
  expect in_totals("1; gives") == "Gives r1 and r4."
  expect in_totals("2; gives") == "Gives r4."
  expect in_totals("2; 2; gives") == "Gives r0 and r4."
  expect last_answer(outline_of(grid), "find loop; gives") == "Gives nothing."
  expect last_answer(outline_of(grid), "find loop; find loop; gives") == "Gives r4."
  expect last_answer(outline_of(grid), "line 3; gives") == "Gives r4."
  expect last_answer(outline_of(trap), "line 4; gives") == "Gives r6."
  expect last_answer(outline_of(trap), "line 4; out; gives") == "Gives nothing."
}

test "a call reads and then sets r0 to r3" {
  outline = outline_of(calls)
  expect last_answer(outline, "needs") == "Needs r1, r2 and r3."
  expect last_answer(outline, "3; needs") == "Needs r0, r1, r2 and r3."
  expect last_answer(outline, "3; gives") == "Gives r0."
  expect last_answer(outline, "3; sources r0") == "Source 1: line 1, set r0 to 7."
  expect last_answer(outline, "3; uses r0") == "Use 1: line 4, store r0 in memory at r4."
  expect last_answer(outline, "3; use r1 2") == "Nothing later reads that value."
  expect last_answer(outline, "4; sources r1") == "Source 1: line 3, call open."
  expect last_answer(outline, "4; sources r4") == "Source 1: line 2, set r4 to r1."
}

test "unreachable code plays no part in where a value goes" {
  outline = outline_of(dead)
  expect last_answer(outline, "line 1; uses r4") == "Use 1: line 5, output r4."
  expect last_answer(outline, "line 5; sources r4") == "Source 1: line 1, set r4 to 1."
  asked = each("needs", "gives", "sources r4", "source r9 7", "uses r4", "use r4")
  expect last_answer(outline, "{each("line 3", "2")}; {asked}") == "This code can never run."
}

// Checks what's said of a list of r0's sources or uses. `noun` is as it begins a sentence.
fn check_links(tour: Tour, here: Int, noun: Str, nodes: [Int]) {
  verb = noun.lower_ascii()
  var sentences = List<Text>()
  for index, node in nodes {
    if node == tour.listing.flow.size {
      expect whole_answer(tour, here, "{verb} r0 {index + 1}")
        == "That value comes from the caller."
      sentences.push("{noun} {index + 1}: the caller.")
      continue
    }

    line = "line {tour.listing.lines[node].with_commas()}"
    described = whole_answer(tour, here, line)
    expect whole_answer(tour, here, "{verb} r0 {index + 1}") == described
    action = described.cut_text(": ").1 else panic("an instruction has an action")
    sentences.push("{noun} {index + 1}: {line}, {action.cut('.').0}.")
  }

  refusal = if not tour.can_run(tour.stops[here]) {
    "This code can never run."
  } else if nodes.is_empty() {
    "Nothing later reads that value."
  } else {
    "No such {verb}. This has {nodes.size.with_noun(verb)}."
  }

  expect whole_answer(tour, here, "{verb}s r0")
    == if nodes.is_empty() { refusal } else { sentences.join(" ") }
  for number in [0, nodes.size + 1] {
    expect whole_answer(tour, here, "{verb}s r0 {number}") == refusal
    expect whole_answer(tour, here, "{verb} r0 {number}") == refusal
  }
}

test "a value's list is spoken whole, and each number leads to its item" (seed: u64) {
  set_time_limit(120s)
  tour = Tour(seed)
  settings = tour.settings("r0")
  var rng = random.new(seed)
  for _ in 0..8 {
    here = rng.below(tour.stops.size)
    stop = tour.stops[here]
    check_links(tour, here, "Source", tour.sources_of(stop, settings))
    check_links(tour, here, "Use", if tour.can_run(stop) { tour.uses_of(stop, "r0") } else { [] })
  }
}
