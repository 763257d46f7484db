import random
import ./listings { Code, listing_with }
import ./samples { each_flow, made_endless, nested_flow, random_flow }
import ./tour { Tour }

fn check_answers(tour: Tour, registers: [Register]) {
  for register in registers {
    name = "r{register}"
    settings = tour.settings(name)
    for stop in tour.stops {
      if not tour.can_run(stop) { continue }
      asked = (name, stop.part)
      is_needed = needs(tour.outline, stop.part).has(machine.register(register))
      expect (asked, is_needed) == (asked, tour.needs(stop, name))
      is_given = gives(tour.outline, stop.part).has(machine.register(register))
      expect (asked, is_given) == (asked, tour.gives(stop, name, settings))
      sources = sources_of(tour.outline, stop.part, register).map(node => Int(node))
      expect (asked, sources) == (asked, tour.sources_of(stop, settings))
      readers = uses_of(tour.outline, stop.part, register).map(node => Int(node))
      expect (asked, readers) == (asked, tour.uses_of(stop, name))
    }
  }
}

test "in every place, the values go where a slow search says" (seed: u64, register: Register) {
  set_time_limit(120s)
  check_answers(Tour(seed), [0, register])
}

// All that an instruction can do to r0.
const codes = [
  Code { text: "nop" },
  Code { text: "move r0, 1", changes: ["r0"] },
  Code { text: "store r0, 1", reads: ["r0"], changes: ["memory"] },
  Code { text: "add r0, r0, 1", reads: ["r0"], changes: ["r0"] },
]

test "values go where a slow search says in every small routine, whatever its instructions do" {
  set_time_limit(120s)
  for size in 1..=3 {
    each_flow(size, flow => {
      for number in 0..codes.size.pow(size) {
        chosen = List.filled_by(size, node => codes[number / codes.size.pow(node) % codes.size])
        check_answers(Tour.of(listing_with(flow, chosen)), [0])
      }
    })
  }
}

test "a busy register's values go where a slow search says, even in an endless loop" (seed: u64) {
  set_time_limit(120s)
  var rng = random.new(seed)
  nested = nested_flow(rng.next(), rng.between(10, 80))
  for flow in [random_flow(rng.next()), made_endless(nested), nested] {
    busyness = rng.float()
    chosen = flow.map(_ => codes[if rng.chance(busyness) { rng.below(codes.size) } else { 0 }])
    check_answers(Tour.of(listing_with(flow, chosen)), [0])
  }
}
