import random
import ./plainness { check_speakable }
import ./region { Kind }
import ./samples { outline_of, random_flow, to_listing }
import ./session { in_totals, last_answer, type_command, whole_answer }
import ./tour { Tour }

pub fn browser_at(place: Part) -> Browser { Browser { here: place } }

test "moves through the tree" {
  expect in_totals("in; in; next") == "Part 2 of 3. Line 3: set r1 to r1 plus r0."
  expect in_totals("2; 1")
    == "Part 1 of 2. Line 11, label check: if r0 is less than r1, go to line 5."
  expect in_totals("3; previous") == in_totals("2")
  expect in_totals("2; 2; out") == in_totals("2")
  expect in_totals("2; 2; top") == in_totals("here")
}

test "says why it can't move" {
  expect in_totals("out") == "This is the top."
  expect in_totals("next") == "This is the top. Type in to enter it."
  expect in_totals("in; previous") == "This is the first part."
  expect in_totals("4; next") == "This is the last part."
  expect in_totals("4; in") == "An instruction has no parts."
  expect in_totals(each("0", "5")) == "No such part. This has 4 parts."
}

test "back passes over questions, refusals and moves that went nowhere" {
  expect in_totals("2; in; help; previous; back") == in_totals("2")
  expect in_totals("2; top; top; back") == in_totals("2")
  expect in_totals("2; back; back") == "There is no earlier position."
}

test "jumps to a line or a label" {
  expect in_totals("line 3") == in_totals("1; 2")
  expect in_totals("line 1") == in_totals("1; 1")
  expect in_totals("label done") == "Part 4 of 4. Line 14, label done: return r4."
  expect in_totals(each("line 0", "line 15")) == "That line is outside the routine."
  expect in_totals("label Done") == "There is no such label."
}

test "finds the next region of a kind" {
  expect in_totals("find loop") == in_totals("2")
  expect in_totals("find sequence") == in_totals("1")
  expect in_totals("find choice") == in_totals("2; 2; 2")
  expect in_totals("find choice; find choice") == in_totals("3")
  expect in_totals("2; in; find loop") == "There is no loop further on."
}

test "finds unreachable code by the name that it's spoken by" {
  outline = outline_of("ret 0 / out 1 / ret")
  found = "Part 2 of 2. Unreachable code at line 2, with 2 instructions. Reads nothing. "
    + "Changes output."
  find = each("find unreachable", "find unreachable code", "FIND  Unreachable Code")
  expect last_answer(outline, find) == found
  expect last_answer(outline, "{find}; {find}") == "There is no unreachable code further on."
  expect last_answer(outline, "{find}; {find}; back") == last_answer(outline, "here")
}

test "follows control to the largest part that it enters" {
  expect in_totals("line 4; follow") == in_totals("2")
  expect in_totals("line 10; follow") == in_totals("line 11")
  expect in_totals("line 11; follow") == in_totals("2; 2")
  expect in_totals("line 11; follow 2") == in_totals("3")
  expect in_totals("2; follow") == in_totals("3")
  expect in_totals("line 11; follow 3") == "No such way. This has 2 ways."
  expect in_totals("follow") == "This returns to the caller."
  expect last_answer(outline_of("a: jump a"), "follow") == "Control goes nowhere from here."
}

test "answers questions" {
  expect in_totals("summary") == "The routine has 13 instructions, 1 loop, 2 choices and 0 tangles."
  expect last_answer(outline_of("ret / ret"), "summary").ends_with(". 1 instruction can never run.")
  expect in_totals("where") == "This is the top."
  expect in_totals("2; where") == "1 level down. This is in the sequence at line 2."
  expect in_totals("line 9; where")
    == "4 levels down. This is in the choice at line 6. "
      + "That is in the sequence at line 5. That is in the loop at line 11."
  expect in_totals("2; parts") == "Part 1: line 11. Part 2: sequence at line 5."
  expect in_totals("4; parts") == "An instruction has no parts."
  expect in_totals("line 11; ways")
    == "Way 1: if true, sequence at line 5. Way 2: otherwise, choice at line 12."
  expect in_totals("2; ways") == "Way 1: choice at line 12."
  expect in_totals("ways") == "Way 1: return to the caller."
  expect in_totals("line 5; reads") == "Reads r0 and memory."
  expect last_answer(outline_of("in r9 / call f / ret"), "changes")
    == "Changes r0, r1, r2, r3, r9, memory and output."
}

test "says names in full" {
  pool = "_ZN7network9transport10connection4pool"
  outline = outline_of(
    "{pool}6refillEv: / also: call {pool}7acquireEv / call {pool}7acquireEi / out r0 / done: ret"
  )

  expect last_answer(outline, "name") == "Label {pool}6refillEv."
  expect last_answer(outline, "label also")
    == "Part 1 of 4. Line 2, label {pool}6r and so on: call {pool}7a and so on."
  expect last_answer(outline, "label also; name")
    == "Label {pool}6refillEv. Calls {pool}7acquireEv."
  expect last_answer(outline, "2; NAME") == "Calls {pool}7acquireEi."
  expect last_answer(outline, "3; name") == "There is no name here."
  expect last_answer(outline, "2; next; name; back") == last_answer(outline, "2")
  expect last_answer(outline, "label done; name") == "Label done."
  expect last_answer(outline, "label {pool}6r") == "There is no such label."
  expect last_answer(outline, "help").contains(" name or summary.")
}

test "reads a long list a page at a time" {
  outline = outline_of("switch r1 a b a b a b a / a: ret / b: ret")
  expect last_answer(outline, "in; ways")
    .ends_with("Way 5: if r1 is 4, line 2. For more, type ways 6.")
  expect last_answer(outline, "in; ways 6")
    == "Way 6: if r1 is 5, line 3. Way 7: otherwise, line 2."
  expect last_answer(outline, "in; ways {each(0, 8, Int.max_value())}")
    == "No such way. This has 7 ways."
}

const verbs: List<Text> = [
  "in", "in", "out", "next", "next", "previous", "top", "back", "back", "here", "where", "reads",
  "changes", "summary", "help", "find loop", "find choice", "find tangle", "find unreachable",
  "name", "follow", "part #", "line #", "label L#", "follow #", "parts", "parts #", "ways",
  "ways #", "find r0", "find memory", "needs", "gives", "sources r1", "sources r0 #", "source r1",
  "source r2 #", "uses r1", "uses r1 #", "use r1", "use r2 #", "comment",
]

test "in any session, answers are short plain lines, and back retraces every move" (seed: u64) {
  outline = outline_of(to_listing(random_flow(seed)))
  var browser = Browser(outline), rng = random.new(seed)
  var visited: List<(Part, Text)> = [(browser.here, browser.obey(outline, :ask(:here)))]
  for _ in 0..200 {
    line = verbs[rng.below(verbs.size)].replace("#", "{rng.below(rng.between(1, 26))}")
    said = type_command(edit browser, outline, line)
    check_speakable(said)
    if line == "back" and visited.size > 1 {
      _ = visited.pop()
      expect visited.last() == (browser.here, said)
    } else if browser.here != visited[visited.size - 1].0 {
      expect line != "back"
      visited.push((browser.here, said))
    }
  }
}

// Returns the index of the stop where README.md says that a move lands, or none if it's refused.
fn expected_landing(tour: Tour, here: Int, move: Move) -> Int? {
  stop = tour.stops[here]
  match move {
    :top => 0
    :inward => stop.parts.first()
    :part(number) => stop.parts.get(number - 1)
    :outward => stop.parent
    :next => tour.stops[try stop.parent].parts.first_where(other => other > here)
    :previous => tour.stops[try stop.parent].parts.last_where(other => other < here)
    :line(line) => {
      if line < 1 { return none }
      tour.instruction_stop(try tour.listing.lines.find_where(other => other >= line))
    }
    :label(name) => {
      tour.instruction_stop(try tour.listing.labels.find_where(names => names.has(name)))
    }
    :find(kind) =>
      here + 1 + (try tour.stops[here + 1..].find_where(other => other.counts_as(kind)))
    :find_access(location) => here
      + 1
      + (try tour.stops[here + 1..].find_where(other => {
        if other.kind is not none { return false }
        code = tour.listing.code[other.nodes.list()[0]]
        (code.reads + code.changes).has(speech.locations(location))
      }))
    :trace(_, _, _) => panic("check_links covers this move")
    :follow(way) => {
      target = try tour.ways(stop).get(way - 1)

      // Of the stops that have one start, the largest comes first.
      tour.stops.find_where(other => {
        is_around_here = other.kind is not none and other.nodes.has_all(stop.nodes)
        other.nodes.has(target) and not is_around_here and tour.start(other) == target
      })
    }
  }
}

fn check_move(tour: Tour, here: Int, move: Move) {
  var browser = browser_at(tour.stops[here].part)
  said = browser.obey(tour.outline, :go(move))
  there = expected_landing(tour, here, move)
  expect (move, browser.here) == (move, tour.stops[there else here].part)
  expect (said == speech.describe(tour.outline, browser.here)) == (there is not none)
  check_speakable(said)
}

test "from every place, each move lands where a slow search says" (seed: u64) {
  set_time_limit(120s)
  tour = Tour(seed)
  expect Browser(tour.outline).here == tour.stops[0].part
  for here, stop in tour.stops {
    for move in [Move.top, :inward, :outward, :next, :previous] { check_move(tour, here, move) }
    for kind in Kind.all { check_move(tour, here, :find(kind)) }
    for number in 0..=stop.parts.size + 1 { check_move(tour, here, :part(number)) }
    for way in 0..=tour.ways(stop).size + 1 { check_move(tour, here, :follow(way)) }
  }
}

test "from every place, find lands on the next access that a slow search gives" (seed: u64) {
  set_time_limit(120s)
  tour = Tour(seed)
  for here in 0..tour.stops.size {
    register = machine.register(u8(here % machine.register_count))
    for location in [machine.register(0), register, machine.memory, machine.input, machine.output] {
      check_move(tour, here, :find_access(location))
    }
  }
}

test "find takes whatever a description calls a region, just as it's heard" (seed: u64) {
  set_time_limit(120s)
  tour = Tour(seed)
  for here, stop in tour.stops {
    kind = stop.kind else continue
    (opening, _) = whole_answer(tour, here, "here").cut_text(" at line ")
    heard = opening.cut_text(". ").1 else panic("the region's place comes first")
    expect (heard, command.parse("find {heard}")) == (heard, Command.go(:find(kind)))
  }
}

test "every line and label leads to its instruction" (seed: u64) {
  set_time_limit(120s)
  tour = Tour(seed)
  for line in 0..=tour.listing.text.count("\n") + 1 {
    check_move(tour, line % tour.stops.size, :line(line))
  }

  for node in 0..=tour.listing.flow.size {
    for prefix in ["L", "l", "also"] { check_move(tour, node, :label("{prefix}{node}")) }
  }
}

fn expected_title(tour: Tour, index: Int) -> Text {
  stop = tour.stops[index]
  line = "line {tour.listing.lines[tour.start(stop)].with_commas()}"
  if stop.kind is some(kind) { "{kind.noun} at {line}" } else { line }
}

fn expected_surroundings(tour: Tour, here: Int) -> Text {
  var titles = List<Text>(), index = here
  while tour.stops[index].parent is some(parent) {
    titles.push(expected_title(tour, parent))
    index = parent
  }

  if titles.is_empty() { return "This is the top." }
  nearest = titles.first_items(3).join(". That is in the ")
  "{titles.size.with_noun("level")} down. This is in the {nearest}."
}

fn expected_way(tour: Tour, here: Int, way: Int) -> Text {
  there = expected_landing(tour, here, :follow(way)) else return "return to the caller"
  title = expected_title(tour, there)
  way_count = tour.ways(tour.stops[here]).size
  code = tour.listing.code[tour.start(tour.stops[here])]
  if way_count == 1 { return title }
  if way == way_count { return "otherwise, {title}" }
  if code.text.starts_with("beq") { return "if true, {title}" }
  "if {code.reads[0]} is {way - 1}, {title}"
}

fn expected_names(tour: Tour, here: Int) -> Text {
  start = tour.start(tour.stops[here])
  is_call = tour.stops[here].kind is none and tour.listing.code[start].text == "call f"
  match (tour.listing.labels[start].first(), is_call) {
    (some(label), true) => "Label {label}. Calls f."
    (some(label), false) => "Label {label}."
    (none, true) => "Calls f."
    (none, false) => "There is no name here."
  }
}

test "in every place, each question gets the answer that a slow search gives" (seed: u64) {
  set_time_limit(120s)
  tour = Tour(seed)
  for here, stop in tour.stops {
    expect whole_answer(tour, here, "where") == expected_surroundings(tour, here)
    expect whole_answer(tour, here, "name") == expected_names(tour, here)
    reads = tour.locations(stop, 16, code => code.reads)
    expect whole_answer(tour, here, "reads") == "Reads {reads}."
    changes = tour.locations(stop, 16, code => code.changes)
    expect whole_answer(tour, here, "changes") == "Changes {changes}."

    parts = List.filled_by(
      stop.parts.size,
      at => "Part {at + 1}: {expected_title(tour, stop.parts[at])}.",
    )
    expect whole_answer(tour, here, "parts")
      == if parts.is_empty() { speech.no_parts } else { parts.join(" ") }
    ways = List.filled_by(
      tour.ways(stop).size,
      at => "Way {at + 1}: {expected_way(tour, here, at + 1)}.",
    )
    expect whole_answer(tour, here, "ways")
      == if ways.is_empty() { speech.no_ways } else { ways.join(" ") }
  }

  counts = [Kind.loop, :choice, :tangle].map(kind => {
    tour.stops.count(stop => stop.counts_as(kind)).with_noun(kind.name)
  })

  size = tour.listing.flow.size
  dead_count = size - tour.live.count_in(0, size)
  expect whole_answer(tour, 0, "summary")
    == "The routine has {size.with_noun("instruction")}, {counts[0]}, {counts[1]} and {counts[2]}."
      + if dead_count > 0 { " {dead_count.with_noun("instruction")} can never run." } else { "" }
}
