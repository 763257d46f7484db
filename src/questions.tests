// The answers to the questions about a place, apart from its values and its comments.
import ./region { Kind }
import ./samples { outline_of }
import ./session { in_totals, last_answer, whole_answer }
import ./tour { Tour }

test "answers summary, where, parts, ways, reads and changes" {
  expect in_totals("summary") == "The routine has 13 instructions, 1 loop, 2 choices and 0 tangles."
  expect last_answer(outline_of("ret / ret"), "summary").ends_with(". 1 instruction can never run.")
  expect in_totals("where") == "This is the top."
  expect in_totals("2; where") == "1 level down. This is in the sequence at line 2."
  expect in_totals("line 9; where")
    == "4 levels down. This is in the choice at line 6. "
      + "That is in the sequence at line 5. That is in the loop at line 11."
  expect in_totals("2; parts") == "Part 1: line 11. Part 2: sequence at line 5."
  expect in_totals("4; parts") == "An instruction has no parts."
  expect in_totals("line 11; ways")
    == "Way 1: if true, sequence at line 5. Way 2: otherwise, choice at line 12."
  expect in_totals("2; ways") == "Way 1: choice at line 12."
  expect in_totals("ways") == "Way 1: return to the caller."
  expect in_totals("line 5; reads") == "Reads r0 and memory."
  expect last_answer(outline_of("in r9 / call f / ret"), "changes")
    == "Changes r0, r1, r2, r3, r9, memory and output."
}

test "says names in full" {
  pool = "_ZN7network9transport10connection4pool"
  outline = outline_of(
    "{pool}6refillEv: / also: call {pool}7acquireEv / call {pool}7acquireEi / out r0 / done: ret"
  )

  expect last_answer(outline, "name") == "Label {pool}6refillEv."
  expect last_answer(outline, "label also")
    == "Part 1 of 4. Line 2, label {pool}6r and so on: call {pool}7a and so on."
  expect last_answer(outline, "label also; name")
    == "Label {pool}6refillEv. Calls {pool}7acquireEv."
  expect last_answer(outline, "2; NAME") == "Calls {pool}7acquireEi."
  expect last_answer(outline, "3; name") == "There is no name here."
  expect last_answer(outline, "2; next; name; back") == last_answer(outline, "2")
  expect last_answer(outline, "label done; name") == "Label done."
  expect last_answer(outline, "label {pool}6r") == "There is no such label."
  expect last_answer(outline, "help").contains(" name or summary.")
}

test "reads a long list a page at a time" {
  outline = outline_of("switch r1 a b a b a b a / a: ret / b: ret")
  expect last_answer(outline, "in; ways")
    .ends_with("Way 5: if r1 is 4, line 2. For more, type ways 6.")
  expect last_answer(outline, "in; ways 6")
    == "Way 6: if r1 is 5, line 3. Way 7: otherwise, line 2."
  expect last_answer(outline, "in; ways {each(0, 8, Int.max_value())}")
    == "No such way. This has 7 ways."
}

test "reads a region's parts five at a time" {
  outline =
    outline_of("switch r1 a b c d e a f / a: ret / b: ret / c: ret / d: ret / e: ret / f: ret")
  expect last_answer(outline, "parts")
    == "Part 1: line 1. Part 2: line 2. Part 3: line 3. Part 4: line 4. Part 5: line 5. "
      + "For more, type parts 6."
  expect last_answer(outline, "parts 6") == "Part 6: line 6. Part 7: line 7."
  expect last_answer(outline, "parts {each(0, 8)}") == "No such part. This has 7 parts."
}

test "an endless loop has no ways to list" {
  expect last_answer(outline_of("a: in r1 / jump a"), each("ways", "ways 2"))
    == "Control goes nowhere from here."
}

test "a question mark asks for help" { expect in_totals("?") == in_totals("help") }

fn expected_title(tour: Tour, index: Int) -> Text {
  stop = tour.stops[index]
  line = "line {tour.listing.lines[tour.start(stop)].with_commas()}"
  if stop.kind is some(kind) { "{kind.noun} at {line}" } else { line }
}

fn expected_surroundings(tour: Tour, here: Int) -> Text {
  var titles = List<Text>(), index = here
  while tour.stops[index].parent is some(parent) {
    titles.push(expected_title(tour, parent))
    index = parent
  }

  if titles.is_empty() { return "This is the top." }
  nearest = titles.first_items(3).join(". That is in the ")
  "{titles.size.with_noun("level")} down. This is in the {nearest}."
}

fn expected_way(tour: Tour, here: Int, way: Int) -> Text {
  there = tour.landing(here, :follow(way)) else return "return to the caller"
  title = expected_title(tour, there)
  way_count = tour.ways(tour.stops[here]).size
  code = tour.listing.code[tour.start(tour.stops[here])]
  if way_count == 1 { return title }
  if way == way_count { return "otherwise, {title}" }
  if code.text.starts_with("beq") { return "if true, {title}" }
  "if {code.reads[0]} is {way - 1}, {title}"
}

fn expected_names(tour: Tour, here: Int) -> Text {
  start = tour.start(tour.stops[here])
  is_call = tour.stops[here].kind is none and tour.listing.code[start].text == "call f"
  match (tour.listing.labels[start].first(), is_call) {
    (some(label), true) => "Label {label}. Calls f."
    (some(label), false) => "Label {label}."
    (none, true) => "Calls f."
    (none, false) => "There is no name here."
  }
}

test "in every place, each question gets the answer that a slow search gives" (seed: u64) {
  set_time_limit(120s)
  tour = Tour(seed)
  for here, stop in tour.stops {
    expect whole_answer(tour, here, "where") == expected_surroundings(tour, here)
    expect whole_answer(tour, here, "name") == expected_names(tour, here)
    reads = tour.locations(stop, 16, code => code.reads)
    expect whole_answer(tour, here, "reads") == "Reads {reads}."
    changes = tour.locations(stop, 16, code => code.changes)
    expect whole_answer(tour, here, "changes") == "Changes {changes}."

    parts = List.filled_by(
      stop.parts.size,
      at => "Part {at + 1}: {expected_title(tour, stop.parts[at])}.",
    )
    expect whole_answer(tour, here, "parts")
      == if parts.is_empty() { "An instruction has no parts." } else { parts.join(" ") }
    ways = List.filled_by(
      tour.ways(stop).size,
      at => "Way {at + 1}: {expected_way(tour, here, at + 1)}.",
    )
    expect whole_answer(tour, here, "ways")
      == if ways.is_empty() { "Control goes nowhere from here." } else { ways.join(" ") }
  }

  counts = [Kind.loop, :choice, :tangle].map(kind => {
    tour.stops.count(stop => stop.counts_as(kind)).with_noun(kind.name)
  })

  size = tour.listing.flow.size
  dead_count = size - tour.live.count_in(0, size)
  expect whole_answer(tour, 0, "summary")
    == "The routine has {size.with_noun("instruction")}, {counts[0]}, {counts[1]} and {counts[2]}."
      + if dead_count > 0 { " {dead_count.with_noun("instruction")} can never run." } else { "" }
}
