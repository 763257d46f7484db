import random
import ./plainness { check_speakable }
import ./region { Kind }
import ./samples { outline_of, random_flow, to_listing }
import ./session { in_totals, last_answer, type_command, whole_answer }
import ./tour { Tour }

// Lets any test start a session somewhere other than the top.
pub fn browser_at(place: Part) -> Browser { Browser { here: place } }

test "moves through the tree" {
  expect in_totals("in; in; next") == "Part 2 of 3. Line 3: set r1 to r1 plus r0."
  expect in_totals("2; 1")
    == "Part 1 of 2. Line 11, label check: if r0 is less than r1, go to line 5."
  expect in_totals("3; previous") == in_totals("2")
  expect in_totals("2; 2; out") == in_totals("2")
  expect in_totals("2; 2; top") == in_totals("here")
}

test "a command's first letter does as well as its name" {
  outline = outline_of(
    "sum: move r4, 0 / again: load r5, r0 / blt r5, 0, skip / add r4, r4, r5 / "
      + "skip: add r0, r0, 1 / blt r0, r1, again / ret r4"
  )

  test_line = "Part 1 of 2. Line 3: if r5 is less than 0, go to line 5."
  expect last_answer(outline, "n") == "This is the top. Type in to enter it."
  expect last_answer(outline, "line 4; w")
    == "4 levels down. This is in the choice at line 3. That is in the sequence at line 2. "
      + "That is in the loop at line 2."
  expect last_answer(outline, "line 4; i") == "An instruction has no parts."
  expect last_answer(outline, each("line 4; p", "line 4; p; o; b", "line 3; h")) == test_line
  expect last_answer(outline, "line 4; o; r") == "Reads r4 and r5."
  expect last_answer(outline, "line 4; o; c") == "Changes r4."
  expect last_answer(outline, "line 2; f") == last_answer(outline, "line 4; o")
  expect last_answer(outline, "line 3; f 2") == "Part 2 of 2. Line 4: set r4 to r4 plus r5."
  expect last_answer(outline, "s") == last_answer(outline, "summary")
  expect last_answer(outline, "q") == "Goodbye."
}

test "says why it can't move" {
  expect in_totals("out") == "This is the top."
  expect in_totals("next") == "This is the top. Type in to enter it."
  expect in_totals("in; previous") == "This is the first part."
  expect in_totals("4; next") == "This is the last part."
  expect in_totals("4; in") == "An instruction has no parts."
  expect in_totals(each("0", "5")) == "No such part. This has 4 parts."
}

test "back passes over questions, refusals and moves that went nowhere" {
  expect in_totals("2; in; help; previous; back") == in_totals("2")
  expect in_totals("2; top; top; back") == in_totals("2")
  expect in_totals("2; back; back") == "There is no earlier position."
}

test "jumps to a line or a label" {
  expect in_totals("line 3") == in_totals("1; 2")
  expect in_totals("line 1") == in_totals("1; 1")
  expect in_totals("label done") == "Part 4 of 4. Line 14, label done: return r4."
  expect in_totals(each("line 0", "line 15")) == "That line is outside the routine."
  expect in_totals("label Done") == "There is no such label."
}

test "finds the next region of a kind" {
  expect in_totals("find loop") == in_totals("2")
  expect in_totals("find sequence") == in_totals("1")
  expect in_totals("find choice") == in_totals("2; 2; 2")
  expect in_totals("find choice; find choice") == in_totals("3")
  expect in_totals("2; in; find loop") == "There is no loop further on."
}

test "find only moves on, so it never stops at the top" {
  expect last_answer(outline_of("a: in r1 / jump a"), "find loop") == "There is no loop further on."
  expect last_answer(outline_of(each("ret", "ret / ret")), "find routine")
    == "There is no routine further on."
}

test "finds unreachable code by the name that it's spoken by" {
  outline = outline_of("ret 0 / out 1 / ret")
  found = "Part 2 of 2. Unreachable code at line 2, with 2 instructions. Reads nothing. "
    + "Changes output."
  find = each("find unreachable", "find unreachable code", "FIND  Unreachable Code")
  expect last_answer(outline, find) == found
  expect last_answer(outline, "{find}; {find}") == "There is no unreachable code further on."
  expect last_answer(outline, "{find}; {find}; back") == last_answer(outline, "here")
}

test "follows control to the largest part that it enters" {
  expect in_totals("line 4; follow") == in_totals("2")
  expect in_totals("line 10; follow") == in_totals("line 11")
  expect in_totals("line 11; follow") == in_totals("2; 2")
  expect in_totals("line 11; follow 2") == in_totals("3")
  expect in_totals("2; follow") == in_totals("3")
  expect in_totals("line 11; follow 3") == "No such way. This has 2 ways."
  expect in_totals("follow") == "This returns to the caller."
  expect last_answer(outline_of("a: jump a"), "follow") == "Control goes nowhere from here."
}

const verbs: List<Text> = [
  "in", "in", "out", "next", "next", "previous", "top", "back", "back", "here", "where", "reads",
  "changes", "summary", "help", "find loop", "find choice", "find tangle", "find unreachable",
  "name", "follow", "part #", "line #", "label L#", "follow #", "parts", "parts #", "ways",
  "ways #", "find r0", "find memory", "needs", "gives", "sources r1", "sources r0 #", "source r1",
  "source r2 #", "uses r1", "uses r1 #", "use r1", "use r2 #", "comment",
]

test "in any session, answers are short plain lines, and back retraces every move" (seed: u64) {
  outline = outline_of(to_listing(random_flow(seed)))
  var browser = Browser(outline), rng = random.new(seed)
  var visited: List<(Part, Text)> = [(browser.here, browser.obey(outline, :ask(:here)))]
  for _ in 0..200 {
    line = verbs[rng.below(verbs.size)].replace("#", "{rng.below(rng.between(1, 26))}")
    said = type_command(edit browser, outline, line)
    check_speakable(said)
    if line == "back" and visited.size > 1 {
      _ = visited.pop()
      expect visited.last() == (browser.here, said)
    } else if browser.here != visited[visited.size - 1].0 {
      expect line != "back"
      visited.push((browser.here, said))
    }
  }
}

fn check_move(tour: Tour, here: Int, move: Move) {
  var browser = browser_at(tour.stops[here].part)
  said = browser.obey(tour.outline, :go(move))
  there = tour.landing(here, move)
  expect (move, browser.here) == (move, tour.stops[there else here].part)
  expect (said == speech.describe(tour.outline, browser.here)) == (there is not none)
  check_speakable(said)
}

test "from every place, each move lands where a slow search says" (seed: u64) {
  set_time_limit(120s)
  tour = Tour(seed)
  expect Browser(tour.outline).here == tour.stops[0].part
  for here, stop in tour.stops {
    for move in [Move.top, :inward, :outward, :next, :previous] { check_move(tour, here, move) }
    for kind in Kind.all { check_move(tour, here, :find(kind)) }
    for number in 0..=stop.parts.size + 1 { check_move(tour, here, :part(number)) }
    for way in 0..=tour.ways(stop).size + 1 { check_move(tour, here, :follow(way)) }
  }
}

test "from every place, find lands on the next access that a slow search gives" (seed: u64) {
  set_time_limit(120s)
  tour = Tour(seed)
  for here in 0..tour.stops.size {
    register = machine.register(u8(here % machine.register_count))
    for location in [machine.register(0), register, machine.memory, machine.input, machine.output] {
      check_move(tour, here, :find_access(location))
    }
  }
}

test "find takes whatever a description calls a region, just as it's heard" (seed: u64) {
  set_time_limit(120s)
  tour = Tour(seed)
  for here, stop in tour.stops {
    kind = stop.kind else continue
    (opening, _) = whole_answer(tour, here, "here").cut_text(" at line ")
    heard = opening.cut_text(". ").1 else panic("the region's place comes first")
    expect (heard, command.parse("find {heard}")) == (heard, Command.go(:find(kind)))
  }
}

test "every line and label leads to its instruction" (seed: u64) {
  set_time_limit(120s)
  tour = Tour(seed)
  for line in 0..=tour.listing.text.count("\n") + 1 {
    check_move(tour, line % tour.stops.size, :line(line))
  }

  for node in 0..=tour.listing.flow.size {
    for prefix in ["L", "l", "also"] { check_move(tour, node, :label("{prefix}{node}")) }
  }
}
