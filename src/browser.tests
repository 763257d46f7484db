import ./routine

const totals: [u8] = embed "../examples/totals.asm"

// Returns the last answer to commands that have semicolons between them.
fn last_answer(outline: Outline, lines: Str) -> Text {
  var browser = Browser(outline), said = ""
  for line in lines.split(';') {
    said = browser.obey(outline, command.parse(line) else panic("it isn't a command"))
  }

  said
}

fn in_totals(lines: Str) -> Text { last_answer(Outline(routine.parse(totals)), lines) }

test "moves through the tree" {
  expect in_totals("in; in; next") == "Part 2 of 3. Line 3: set r1 to r1 plus r0."
  expect in_totals("2; 1")
    == "Part 1 of 2. Line 11, label check: if r0 is less than r1, go to line 5."
  expect in_totals("3; previous") == in_totals("2")
  expect in_totals("2; 2; out") == in_totals("2")
  expect in_totals("2; 2; top") == in_totals("here")
}

test "says why it can't move" {
  expect in_totals("out") == "This is the top."
  expect in_totals("next") == "This is the top. Type in to enter it."
  expect in_totals("in; previous") == "This is the first part."
  expect in_totals("4; next") == "This is the last part."
  expect in_totals("4; in") == "An instruction has no parts."
  expect in_totals(each("0", "5")) == "No such part. This region has 4 parts."
}

test "back passes over questions, refusals and moves that went nowhere" {
  expect in_totals("2; in; help; previous; back") == in_totals("2")
  expect in_totals("2; top; top; back") == in_totals("2")
  expect in_totals("2; back; back") == "There is no earlier position."
}
