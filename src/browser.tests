import ./routine
import ./samples { outline_of }

const totals: [u8] = embed "../examples/totals.asm"

// Returns the last answer to commands that have semicolons between them.
fn last_answer(outline: Outline, lines: Str) -> Text {
  var browser = Browser(outline), said = ""
  for line in lines.split(';') {
    said = browser.obey(outline, command.parse(line) else panic("it isn't a command"))
  }

  said
}

fn in_totals(lines: Str) -> Text { last_answer(Outline(routine.parse(totals)), lines) }

test "moves through the tree" {
  expect in_totals("in; in; next") == "Part 2 of 3. Line 3: set r1 to r1 plus r0."
  expect in_totals("2; 1")
    == "Part 1 of 2. Line 11, label check: if r0 is less than r1, go to line 5."
  expect in_totals("3; previous") == in_totals("2")
  expect in_totals("2; 2; out") == in_totals("2")
  expect in_totals("2; 2; top") == in_totals("here")
}

test "says why it can't move" {
  expect in_totals("out") == "This is the top."
  expect in_totals("next") == "This is the top. Type in to enter it."
  expect in_totals("in; previous") == "This is the first part."
  expect in_totals("4; next") == "This is the last part."
  expect in_totals("4; in") == "An instruction has no parts."
  expect in_totals(each("0", "5")) == "No such part. This region has 4 parts."
}

test "back passes over questions, refusals and moves that went nowhere" {
  expect in_totals("2; in; help; previous; back") == in_totals("2")
  expect in_totals("2; top; top; back") == in_totals("2")
  expect in_totals("2; back; back") == "There is no earlier position."
}

test "jumps to a line or a label" {
  expect in_totals("line 3") == in_totals("1; 2")
  expect in_totals("line 1") == in_totals("1; 1")
  expect in_totals("label done") == "Part 4 of 4. Line 14, label done: return r4."
  expect in_totals(each("line 0", "line 15")) == "That line is outside the routine."
  expect in_totals("label Done") == "There is no such label."
}

test "finds the next region of a kind" {
  expect in_totals("find loop") == in_totals("2")
  expect in_totals("find sequence") == in_totals("1")
  expect in_totals("find choice") == in_totals("2; 2; 2")
  expect in_totals("find choice; find choice") == in_totals("3")
  expect in_totals("2; in; find loop") == "There is no loop further on."
}

test "follows control to the largest part that it enters" {
  expect in_totals("line 4; follow") == in_totals("2")
  expect in_totals("line 10; follow") == in_totals("line 11")
  expect in_totals("line 11; follow") == in_totals("2; 2")
  expect in_totals("line 11; follow 2") == in_totals("3")
  expect in_totals("2; follow") == in_totals("3")
  expect in_totals("line 11; follow 3") == "No such way. This has 2 ways out."
  expect in_totals("follow") == "This returns to the caller."
  expect last_answer(outline_of("a: jump a"), "follow") == "Control goes nowhere from here."
}
