import ./tour { Tour }

fn check_answers(tour: Tour, registers: [Register]) {
  for register in registers {
    name = "r{register}"
    for stop in tour.stops {
      if not tour.can_run(stop) { continue }
      found = uses_of(tour.outline, stop.part, register).map(node => Int(node))
      expect (name, stop.part, found) == (name, stop.part, tour.uses_of(stop, name))
    }
  }
}

test "in every place, the values go where a slow search says" (seed: u64, register: Register) {
  set_time_limit(120s)
  check_answers(Tour(seed), [0, register])
}
