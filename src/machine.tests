fn registers(numbers: [Register]) -> Locations {
  var all = nowhere
  for number in numbers { all = all.union(register(number)) }
  all
}

fn effects(instruction: Instruction) -> (Locations, Locations) {
  (instruction.reads(), instruction.changes())
}

test "each instruction reads and changes what it should" {
  expect effects(:move(1, :register(2))) == (register(2), register(1))
  expect effects(:move(1, :number(2))) == (nowhere, register(1))
  expect effects(:compute(:add, 1, 2, :register(15))) == (registers([2, 15]), register(1))
  expect effects(:load(1, :register(2))) == (register(2).union(memory), register(1))
  expect effects(:store(1, :register(2))) == (registers([1, 2]), memory)
  expect effects(:input(1)) == (input, register(1))
  expect effects(:output(:register(1))) == (register(1), output)
  expect effects(:branch(:blt, 1, :register(2))) == (registers([1, 2]), nowhere)
  expect effects(:switch(3)) == (register(3), nowhere)
  expect effects(:ret(Value.register(0))) == (register(0), nowhere)
  expect effects(each(:nop, :jump, :ret(none))) == (nowhere, nowhere)

  passed = registers([0, 1, 2, 3]).union(memory)
  expect effects(:call(0)) == (passed.union(input), passed.union(output))
}

test "no two locations are confused" {
  all = List.filled_by(register_count, number => register(u8(number))) + [memory, input, output]
  for i, one in all {
    for j, other in all { expect one.has(other) == (i == j) }
  }
}
