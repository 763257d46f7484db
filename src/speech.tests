import ./model { both, without }
import ./samples { outline_of }
import ./tour { Stop, Tour }

fn first_action(code: Str) -> Text { action(outline_of("{code} / a: ret").routine, 0) }

test first_action {
  "move r1, -2147483648"  => "set r1 to negative 2,147,483,648"
  "shl r1, r2, r3"        => "set r1 to r2 shifted left by r3"
  "load r1, r2"           => "load r1 from memory at r2"
  "store r1, 4096"        => "store r1 in memory at 4,096"
  "in r1"                 => "read input into r1"
  "out 7"                 => "output 7"
  "call sort"             => "call sort"
  "call {"x".repeat(41)}" => "call {"x".repeat(40)} and so on"
  "nop"                   => "do nothing"
  "jump a"                => "go to line 2"
  "ble r1, 0, a"          => "if r1 is at most 0, go to line 2"
  "switch r1, a, a"       => "switch on r1, with 2 ways"
  "ret r0"                => "return r0"
  "ret"                   => "return"
}

fn top(listing: Str) -> Text {
  outline = outline_of(listing)
  describe(outline, outline.tree.root())
}

test "describes each kind of region" {
  expect top("in r9 / call f / ret")
    == "Top. Sequence at line 1, with 3 instructions. Reads r0, r1, r2, r3, memory and input. "
      + "Changes 5 registers, memory and output."
  expect top("beq r1 0 a / nop / ret / a: ret")
    == "Top. Choice at line 1, with 4 instructions in 3 parts. It tests whether r1 equals 0. "
      + "Reads r1. Changes nothing."
  expect top("switch r1 a b / a: beq r2 0 b / ret / b: ret")
    == "Top. Choice at line 1, with 4 instructions. It has 2 tests. The first is the value of r1. "
      + "Reads r1 and r2. Changes nothing."
  expect top("echo: in r1 / jump echo")
    == "Top. Loop at line 1, label echo, with 2 instructions. It goes back to its start from "
      + "line 2. It never ends. Reads input. Changes r1."
  expect top("beq r1 0 b / a: beq r1 1 b / beq r1 2 a / ret / b: ret")
    == "Top. Tangle at line 1, with 5 instructions. It circles from line 3 to line 2, which is "
      + "not its start. It holds 1 loop. Reads r1. Changes nothing."
  expect top("ret / ret")
    == "Top. Routine at line 1, with 2 instructions. Its second part can never run. "
      + "Reads nothing. Changes nothing."
}

test "a tangle says how many loops it holds, of both sorts and at any depth" {
  expect top("beq r1, 0, a / s: switch r2, s, c, b / c: beq r3, 0, s / a: ret 0 / b: ret 1")
    == "Top. Tangle at line 1, with 5 instructions. It circles from line 3 to line 2, which is "
      + "not its start. It holds 1 loop. Reads r1, r2 and r3. Changes nothing."
  mixed = "ble r1, 0, done / scan: in r2 / beq r2, 32, scan / beq r2, 0, bad / wait: load r3, 8 / "
    + "beq r3, 0, wait / sub r1, r1, 1 / bgt r1, 0, scan / done: ret 0 / bad: ret 1"
  expect top(mixed).contains(" to line 2, which is not its start. It holds 3 loops. Reads ")
  expect top("a: beq r1 0 c / b: beq r2 0 a / c: jump b")
    .contains(" which is not its start. It holds 1 loop. It never ends. Reads ")
  expect top("beq r1 0 b / a: beq r2 0 c / b: beq r3 0 a / ret / c: ret")
    .contains(" which is not its start. Reads ")
}

test "a tangle holds a loop that starts with it, unless that loop is a region around it" {
  knot = "a: beq r1 0 c / b: nop / c: beq r2 0 b"
  in_loop = outline_of("{knot} / beq r3 0 a / ret")
  expect describe(in_loop, :region(0)).contains(" which is not its start. Reads ")
  in_tangle = outline_of("beq r1 0 d / {knot} / beq r3 0 e / beq r4 0 a / d: ret / e: ret")
  expect describe(in_tangle, :region(0))
    .contains(" Tangle at line 2, label a, with 3 instructions.")
  expect describe(in_tangle, :region(0)).contains(" It holds 1 loop. ")
}

test "a description says which part of its region a place is" {
  outline = outline_of("main: ret / out r1 / ret")
  expect outline.tree.parts(outline.tree.root()).map(part => describe(outline, part)) == [
    "Part 1 of 2. Line 1, label main: return.",
    "Part 2 of 2. Unreachable code at line 2, with 2 instructions. Reads r1. Changes output.",
  ]
}

test "says which of a loop's parts it doesn't repeat" {
  search = "a: beq r1 0 found / bne r2 0 a / ret 0 / found: ret 1"
  expect top(search).contains("from line 2. It runs 2 of its parts only on the way out. Reads")
  outline = outline_of(search)
  expect describe(outline, outline.part_for(2))
    == "Part 3 of 4, on the way out of the loop. Line 3: return 0."
}

test "says that an instruction can't run, for someone who jumps straight to it" {
  outline = outline_of("ret / nop / ret")
  expect describe(outline, outline.part_for(1))
    == "Part 1 of 2, in unreachable code. Line 2: do nothing."
}

test "a choice counts a branch that decides nothing, but not a switch with one way" {
  expect top("beq r1 0 a / beq r2 0 b / b: ret / a: ret").contains("It tests whether r1 equals 0.")
  outline = outline_of("beq r1 0 a / switch r2 b / a: beq r3 0 b / b: ret")
  expect describe(outline, :region(0)).contains("with 3 instructions. It has 2 tests.")
}

// Returns the number that follows these words.
fn number_after(said: Str, words: Str) -> Int? {
  rest = try said.cut_text(words).1
  (try rest.words().first()).trim_chars(".").replace(",", "").to_int()
}

fn instruction_after(tour: Tour, said: Str, words: Str) -> Int {
  line = number_after(said, words) else panic("it names a line")
  tour.listing.lines.find(line) else panic("that line has an instruction")
}

// Checks that control can get to `from`, go straight to `to` and come round again, all in `nodes`.
fn check_circle(tour: Tour, nodes: model.Nodes, from: Int, to: Int) {
  flow = tour.listing.flow
  expect tour.live.has(from) and nodes.has(from) and nodes.has(to) and flow[from].has(to)
  expect model.reached(flow, to, without(tour.live, nodes)).has(from)
}

fn check_control_note(tour: Tour, stop: Stop, said: Str) {
  parts = stop.parts.map(index => copy tour.stops[index])
  if stop.kind == :loop {
    from = instruction_after(tour, said, "It goes back to its start from line ")
    check_circle(tour, stop.nodes, from, tour.start(stop))

    // A loop that shares this one's start has a way back of its own, which isn't the one to name.
    expect parts[0].kind is none or not parts[0].nodes.has(from)
    way_out_count = parts.count(part => tour.outline.is_on_way_out(part.part))
    expect (number_after(said, "It runs ") else 0) == way_out_count
  } else if stop.kind == :tangle {
    from = instruction_after(tour, said, "It circles from line ")
    to = instruction_after(tour, said, " to line ")
    check_circle(tour, without(stop.nodes, parts[0].nodes), from, to)
    expect not parts.any(
      part => part.kind is not none and part.nodes.has(from) and part.nodes.has(to)
    )
  } else if stop.kind == :choice {
    test_count = parts.count(part => tour.ways(part).size > 1)
    expect said.contains("It tests ") == (test_count == 1)
    expect (number_after(said, "It has ") else 1) == test_count
    tested = tour.listing.code[tour.start(stop)].reads
    expect said.contains(
      if tested is [a, b] { " whether {a} equals {b}." } else { " the value of {tested[0]}." }
    )
  }
}

// How a description has to begin.
fn expected_opening(tour: Tour, index: Int) -> Text {
  stop = tour.stops[index]
  start = tour.start(stop)
  var place = "Top", line = tour.listing.lines[start].with_commas()
  if tour.listing.labels[start].first() is some(label) { line.add(", label {label}") }
  if stop.parent is some(parent_index) {
    parent = tour.stops[parent_index]
    place = "Part {parent.parts.count(other => other <= index)} of {parent.parts.size}"
    if parent.kind == :unreachable { place.add(", in unreachable code") }
    if tour.outline.is_on_way_out(stop.part) { place.add(", on the way out of the loop") }
  }

  kind = stop.kind else return "{place}. Line {line}: "
  var size = stop.nodes.count().with_noun("instruction")
  if stop.parts.size < stop.nodes.count() { size.add(" in {stop.parts.size} parts") }
  "{place}. {capitalized(kind.noun)} at line {line}, with {size}. "
}

test "every line, count and register in a description is true of the listing" (seed: u64) {
  set_time_limit(120s)
  tour = Tour(seed)
  for index, stop in tour.stops {
    said = describe(tour.outline, stop.part)
    opening = expected_opening(tour, index)
    expect said.first_bytes(opening.size) == opening
    expect said.cut_text(" A loop starts here. ").1 == stop.goes_back_from.map(from => {
      "It goes back to its start from line {tour.listing.lines[from].with_commas()}."
    })

    start = tour.start(stop)
    is_last = stop.kind is none and start == tour.listing.code.size - 1
    expect said.ends_with(". The listing ends here.")
      == (is_last and not tour.listing.code[start].text.starts_with("ret"))
    if stop.kind is none { continue }

    check_control_note(tour, stop, said)
    loop_count = tour.stops[index + 1..].count(
      other => other.counts_as(:loop) and stop.nodes.has_all(other.nodes)
    )

    expect said.contains(" It holds ") == (stop.kind == :tangle and loop_count > 0)
    if said.contains(" It holds ") {
      expect said.contains(" which is not its start. It holds {loop_count.with_noun("loop")}. ")
    }

    expect said.contains("It never ends.")
      == (stop.nodes.has_any(tour.live) and tour.ways(stop).is_empty())
    reads = tour.locations(stop, 4, code => code.reads)
    changes = tour.locations(stop, 4, code => code.changes)
    expect said.cut_text(" Reads ").1 == "{reads}. Changes {changes}."
  }
}
