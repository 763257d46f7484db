import ./machine { nowhere }
import ./model { Nodes, both, only, without }
import ./samples { each_flow, made_endless, nested_flow, outline_of, random_flow, to_listing }

fn Outline.members(self, part: Part) -> Nodes {
  if part is :instruction(_) { return only(@start_of(part)) }
  var nodes = Nodes()
  for inner in @tree.parts(part) {
    inner_nodes = @members(inner)
    expect not nodes.has_any(inner_nodes)
    nodes.add_all(inner_nodes)
  }

  expect nodes.count() == @tree.extent(part).size()
  nodes
}

// Returns a flow graph with a node for each part, and only the edges that stay among them.
fn flow_between(outline: Outline, flow: [List<Int>], parts: [Part]) -> List<List<Int>> {
  members = parts.map(part => outline.members(part))
  List.filled_by(parts.size, from => {
    targets = model.targets_of(flow, members[from])
    List.filled_by(parts.size, to => to).filter(to => {
      targets.has_any(members[to]) and (to != from or parts[from] is :instruction(_))
    })
  })
}

fn can_return(flow: [List<Int>], start: Int, avoided: Nodes = Nodes()) -> Bool {
  model.targets_of(flow, model.reached(flow, start, avoided)).has(start)
}

fn check_kind(outline: Outline, flow: [List<Int>], number: u32) {
  parts = outline.tree.parts(:region(number))
  between = flow_between(outline, flow, parts)
  check_order(outline, parts, between)
  later = List.filled_by(parts.size - 1, at => at + 1)
  is_in_line = later.all(at => {
    before = outline.members(parts[at - 1])
    outline.members(parts[at]).has_all(without(model.targets_of(flow, before), before))
  })

  expected: Kind = if later.any(at => can_return(between, at, only(0))) {
    :tangle
  } else if can_return(between, 0) {
    :loop
  } else if is_in_line {
    :sequence
  } else {
    :choice
  }

  expect outline.regions[number].kind == expected
  for at, part in parts {
    expect outline.is_on_way_out(part)
      == (expected is :loop and not model.reached(between, at).has(0))
  }

  expect outline.regions[number].exit_path_count == parts.count(part => outline.is_on_way_out(part))
}

// A part comes after all those that control can't reach it without. Parts that share the last of
// those are alternatives, and all but one of them come in the listing's order.
fn check_order(outline: Outline, parts: [Part], between: [List<Int>]) {
  reached_without = List.filled_by(parts.size, at => model.reached(between, 0, only(at)))
  var alternatives = List.filled(parts.size, List<u32>())
  for at in 1..parts.size {
    expect reached_without[at + 1..].all(nodes => nodes.has(at))
    needed = reached_without[..at].find_last_where(nodes => not nodes.has(at)) else 0
    alternatives[needed].push(outline.start_of(parts[at]))
  }

  expect alternatives.all(starts => starts.is_empty() or starts[..starts.size - 1].is_sorted())
}

fn check_effects(outline: Outline, part: Part) {
  nodes = outline.members(part)
  var reads = nowhere, changes = nowhere
  for node, instruction in outline.routine.instructions {
    if not nodes.has(node) { continue }
    reads = reads.union(instruction.reads())
    changes = changes.union(instruction.changes())
  }

  expect outline.effects(part) == Effects { reads, changes }
}

// Returns the top if it's a loop, and then each place where `find loop` stops.
fn Outline.loops_found(self) -> List<Part> {
  var found = List<Part>(), here = @tree.root()
  if here is :region(top) and @regions[top].kind is :loop { found.push(here) }
  while @next_of_kind(:loop, here) is some(next) {
    expect not found.has(next)
    found.push(next)
    here = next
  }

  found
}

// No loop is made up, and none is missed. This doesn't ask which regions are tangles.
fn check_loops(outline: Outline, flow: [List<Int>], live: Nodes) {
  loops = outline.loops_found()
  expect outline.count_of(:loop) == loops.size
  for part in loops {
    expect live.has(outline.start_of(part)) and can_return(flow, outline.start_of(part))
  }

  for (from, to) in model.jumps_back(flow) {
    is_heard = loops.any(part => {
      outline.start_of(part) == to and (part is :instruction(_) or outline.members(part).has(from))
    })

    expect (flow, from, to, is_heard) == (flow, from, to, true)
  }
}

fn check_rules(sample: [List<Int>]) {
  outline = outline_of(to_listing(sample))
  flow = outline.routine.flow.to_lists()[..sample.size + 1]
  whole = model.all_below(flow.size)
  live = model.reached(flow, 0)
  expect outline.members(outline.tree.root()).list() == whole.list()
  check_loops(outline, flow, live)
  for number, region in outline.regions {
    part = Part.region(u32(number))
    nodes = outline.members(part)
    check_effects(outline, part)
    expect (region.kind is :unreachable) == not nodes.has_any(live)
    if region.kind is :unreachable { continue }

    start = outline.start_of(part)
    expect model.entries(flow, live, nodes).list() == [start]
    exits = without(model.targets_of(flow, both(nodes, live)), nodes)
    expect exits.list() == if region.exit is some(edge) { only(edge.to).list() } else { [] }

    // `gives` relies on this: if the way out leads to more code, every instruction can get there.
    if region.exit is some(edge) and edge.to < flow.size {
      expect nodes.iter().all(node => model.reached(flow, node).has(edge.to))
    }

    if region.kind is :loop {
      expect live.has(start) and can_return(flow, start, without(whole, nodes))
    }

    expect (region.kind is :routine) == not live.has_all(nodes)
    if region.kind is not :routine { check_kind(outline, flow, u32(number)) }
  }
}

test "the regions of every small routine keep the rules" {
  set_time_limit(120s)
  for size in 1..=4 { each_flow(size, check_rules) }
}

test "the regions of larger routines keep the rules" (seed: u32) {
  set_time_limit(120s)
  for variation in 0..20 { check_rules(random_flow(u64(seed) * 20 + u64(variation))) }
}

test "the regions of hundreds of instructions keep the rules" (seed: u64) {
  set_time_limit(120s)
  check_rules(nested_flow(seed, 200 + Int(seed % 601)))
}

test "the regions of long endless loops keep the rules" (seed: u64) {
  set_time_limit(120s)
  check_rules(made_endless(nested_flow(seed, 10 + Int(seed % 91))))
}

test "the large samples have many regions, of every kind and deeply nested" {
  outlines = List.filled_by(10, seed => outline_of(to_listing(nested_flow(u64(seed), 300))))
  for kind in Kind.all { expect outlines.any(outline => outline.count_of(kind) > 0) }
  expect outlines.sum(outline => outline.regions.size) >= 800
  expect outlines.any(outline => outline.depths.has(10))
  expect outlines.sum(outline => outline.last_jumps_back.size) >= 10
}

fn Outline.sketch(self, part: Part) -> Text {
  :region(number) = part else return "{@routine.lines[@start_of(part)]}"
  "{@regions[number].kind.name}({@tree.parts(part).map(inner => @sketch(inner)).join(" ")})"
}

// Shows a listing's outline by the numbers of its lines.
fn sketch_of(listing: Str) -> Text {
  outline = outline_of(listing)
  outline.sketch(outline.tree.root())
}

test sketch_of {
  "ret"                                         => "sequence(1)"
  "a: jump a"                                   => "loop(1)"
  "beq r1 0 a / nop / jump b / a: nop / b: ret" => "sequence(choice(1 sequence(2 3) 4) 5)"
  "beq r1 0 a / beq r2 0 b / a: nop / b: ret"   => "sequence(choice(1 2 3) 4)"
  "a: beq r1 0 b / nop / jump a / b: ret"       => "sequence(loop(1 sequence(2 3)) 4)"
  "jump b / a: nop / b: beq r1 0 a / ret"       => "sequence(1 loop(3 2) 4)"
  "beq r1 0 b / a: nop / b: beq r2 0 a / ret"   => "sequence(tangle(1 2 3) 4)"
  "a: in r1 / beq r1 0 a / out r1 / jump a"     => "loop(1 choice(2 sequence(3 4)))"
  "ret / a: nop / jump a"                       => "routine(1 unreachable(2 3))"
}

test "alternatives come in the listing's order, but the one that leaves the most regions is last" {
  expect sketch_of("switch r1 c a b / a: ret / b: ret / c: ret") == "choice(1 2 3 4)"
  expect sketch_of("a: beq r1 0 b / ret / b: jump a") == "sequence(loop(1 3) 2)"
}

test "a jump to an earlier line doesn't make a loop" {
  expect sketch_of("jump b / a: ret / b: jump a") == "sequence(1 3 2)"
}

test "a choice at the start of an endless loop is a region" {
  expect sketch_of("a: beq r1 0 b / out 1 / jump c / b: out 2 / c: in r1 / jump a")
    == "loop(choice(1 sequence(2 3) 4) sequence(5 6))"
}

test "a tangle at the start of an endless loop doesn't hide the loop" {
  expect sketch_of("a: beq r1 0 c / b: nop / c: beq r2 0 b / in r1 / jump a")
    == "loop(tangle(1 2 3) sequence(4 5))"
}
