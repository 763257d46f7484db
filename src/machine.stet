// The invented machine: its instructions, and what each one reads and changes.

pub const register_count = 16

pub type Register = u8 where it < register_count
pub type Value = register(Register) | number(i32)

// In both tables, a case's name is its mnemonic.
pub table Operator | spoken: Str {
  add              | "plus"
  sub              | "minus"
  mul              | "times"
  div              | "divided by"
  rem              | "modulo"
  band             | "bitwise and"
  bor              | "bitwise or"
  xor              | "exclusive or"
  shl              | "shifted left by"
  shr              | "shifted right by"
}

pub table Comparison | spoken: Str {
  beq                | "equals"
  bne                | "is not"
  blt                | "is less than"
  ble                | "is at most"
  bgt                | "is greater than"
  bge                | "is at least"
}

// Where an instruction leads is kept in its routine's flow graph.
pub type Instruction =
  | move(to: Register, Value)
  | compute(Operator, to: Register, left: Register, right: Value)
  | load(to: Register, address: Value)
  | store(from: Register, address: Value)
  | input(to: Register)
  | output(Value)
  | call(callee: u32)
  | nop
  | jump
  | branch(Comparison, left: Register, right: Value)
  | switch(Register)
  | ret(Value?)

// Whether control can go on to the next instruction without a jump.
pub fn Instruction.falls_through(self) -> Bool { self is not (:jump | :switch(_) | :ret(_)) }

// A set of the things that an instruction can read or change. The low bits are the registers.
pub type Locations { bits: u32 }

pub const nowhere = Locations { bits: 0 }
pub const memory = Locations { bits: 1 << register_count }
pub const input = Locations { bits: 2 << register_count }
pub const output = Locations { bits: 4 << register_count }

// A called routine may use r0 to r3, and has to preserve the other registers.
const call_registers = Locations { bits: 0b1111 }

pub fn register(number: Register) -> Locations { Locations { bits: u32(1) << number } }

pub spec fn Locations.has_bit(self, bit: Int) -> Bool {
  opaque
  0 <= bit < 32 and ((@bits >> bit) & 1) == 1
}

pub fn Locations.union(self, other: Locations) -> Locations {
  claim every bit in 0..32 { result.has_bit(bit) == (@has_bit(bit) or other.has_bit(bit)) }

  Locations { bits: @bits | other.bits }
}

pub fn registers_where(is_chosen: pure fn(Register) -> Bool) -> Locations {
  claim every number: Register { result.has(register(number)) == is_chosen(number) }

  var chosen = nowhere
  for number in 0..u8(register_count) {
    invariant every other: Register {
      chosen.has(register(other)) == (other < number and is_chosen(other))
    }

    proof adds_one_register(chosen, number)
    if is_chosen(number) { chosen = chosen.union(register(number)) }
  }

  chosen
}

proof fn adds_one_register(set: Locations, added: Register) {
  claim every other: Register {
    set.union(register(added)).has(register(other)) == (other == added or set.has(register(other)))
  }
}

pub fn Locations.has(self, other: Locations) -> Bool { (@bits & other.bits) == other.bits }

fn Value.reads(self) -> Locations {
  match self {
    :register(number) => register(number)
    :number(_) => nowhere
  }
}

pub fn Instruction.reads(self) -> Locations {
  match self {
    :move(_, value) | :output(value) | :ret(some(value)) => value.reads()
    :compute(_, _, left, right) | :branch(_, left, right) => register(left).union(right.reads())
    :load(_, address) => memory.union(address.reads())
    :store(from, address) => register(from).union(address.reads())
    :input(_) => input
    :call(_) => call_registers.union(memory).union(input)
    :switch(selector) => register(selector)
    :nop | :jump | :ret(none) => nowhere
  }
}

pub fn Instruction.changes(self) -> Locations {
  match self {
    :move(to, _) | :compute(_, to, _, _) | :load(to, _) | :input(to) => register(to)
    :store(_, _) => memory
    :output(_) => output
    :call(_) => call_registers.union(memory).union(output)
    :nop | :jump | :branch(_, _, _) | :switch(_) | :ret(_) => nowhere
  }
}

// What an instruction or a region reads and changes.
pub data Effects { reads: Locations = nowhere, changes: Locations = nowhere }

pub fn Effects.union(self, other: Effects) -> Effects {
  Effects { reads: @reads.union(other.reads), changes: @changes.union(other.changes) }
}

pub inline fn Instruction.effects(self) -> Effects {
  Effects { reads: @reads(), changes: @changes() }
}
