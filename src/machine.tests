fn registers(numbers: [Register]) -> Locations {
  var all = nowhere
  for number in numbers { all = all.union(register(number)) }
  all
}

fn check_effects(instruction: Instruction, reads: Locations, changes: Locations) {
  expect (instruction, instruction.effects()) == (instruction, Effects { reads, changes })
}

test "each instruction reads and changes what it should" {
  check_effects(:move(1, :register(2)), register(2), register(1))
  check_effects(:move(1, :number(2)), nowhere, register(1))
  check_effects(:compute(:add, 1, 2, :register(15)), registers([2, 15]), register(1))
  check_effects(:load(1, :register(2)), register(2).union(memory), register(1))
  check_effects(:store(1, :register(2)), registers([1, 2]), memory)
  check_effects(:input(1), input, register(1))
  check_effects(:output(:register(1)), register(1), output)
  check_effects(:branch(:blt, 1, :register(2)), registers([1, 2]), nowhere)
  check_effects(:switch(3), register(3), nowhere)
  check_effects(:ret(Value.register(0)), register(0), nowhere)
  check_effects(each(:nop, :jump, :ret(none)), nowhere, nowhere)

  passed = registers([0, 1, 2, 3]).union(memory)
  check_effects(:call(0), passed.union(input), passed.union(output))
}

test "no two locations are confused" {
  all = List.filled_by(register_count, number => register(u8(number))) + [memory, input, output]
  for i, one in all {
    for j, other in all { expect one.has(other) == (i == j) }
  }
}
