import ./tour { Tour }

fn check_answers(tour: Tour, registers: [Register]) {
  for register in registers {
    name = "r{register}"
    settings = tour.settings(name)
    for stop in tour.stops {
      if not tour.can_run(stop) { continue }
      asked = (name, stop.part)
      is_needed = needs(tour.outline, stop.part).has(machine.register(register))
      expect (asked, is_needed) == (asked, tour.needs(stop, name))
      is_given = gives(tour.outline, stop.part).has(machine.register(register))
      expect (asked, is_given) == (asked, tour.gives(stop, name, settings))
      sources = sources_of(tour.outline, stop.part, register).map(node => Int(node))
      expect (asked, sources) == (asked, tour.sources_of(stop, settings))
      readers = uses_of(tour.outline, stop.part, register).map(node => Int(node))
      expect (asked, readers) == (asked, tour.uses_of(stop, name))
    }
  }
}

test "in every place, the values go where a slow search says" (seed: u64, register: Register) {
  set_time_limit(120s)
  check_answers(Tour(seed), [0, register])
}
