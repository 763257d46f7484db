// Reads a routine from its listing.
import graph { Graph }
import ./comments { Comments }
import ./machine { Comparison, Instruction, Operator, Register, Value }

// Instructions and edges are numbered in 30 bits, and each takes at least two bytes of a listing.
pub const max_listing_bytes = 2_000_000_000

// Instructions are numbered from 0 in the listing's order, and the routine starts at the first.
pub type Routine {
  pub readonly instructions: List<Instruction> = [],
  pub readonly lines: List<u32> = [],  // Each instruction's line in the listing.
  // A node for each instruction, and a last one for the caller, which is where a return leads. A
  // branch's first edge is the one that's taken if its test is true.
  pub readonly flow: Graph = Graph.new(),
  pub readonly labels: Map<Text, u32> = Map(),
  pub readonly callees: List<Text> = [],
  pub readonly comments: Comments = Comments(),
  labeled: List<u32> = [],  // The values of `labels`, which are in rising order.
}

pub table Problem     | message: Str {
  empty               | "The routine has no instructions."
  bad_name            | "A name has only letters, digits, dots and underscores, and no digit first."
  repeated_label      | "This label is already defined."
  trailing_label      | "This label has no instruction after it."
  unknown_label       | "It goes to a label that is not defined."
  unknown_instruction | "The machine has no such instruction."
  missing_operand     | "An operand is missing."
  extra_operand       | "There are too many operands."
  bad_register        | "Expected a register, r0 through r15."
  bad_value           | "Expected a register, or a signed decimal number that fits in 32 bits."
  runs_off_end        | "Control runs past the last instruction. End with ret, jump or switch."
}

pub data Mistake { line: Int?, problem: Problem }

pub fn Routine.is_caller(self, node: u32) -> Bool { node == @instructions.size }

// For a node that may be the caller, which then reads and changes nothing.
pub fn Routine.instruction_or_nop(self, node: u32) -> Instruction {
  @instructions.get(node) else :nop
}

// Going on from the listing's last instruction counts as returning.
pub fn Routine.returns_without_ret(self, instruction: u32) -> Bool {
  @is_caller(instruction + 1) and @instructions[instruction].falls_through()
}

fn may_come_last(instruction: Instruction) -> Bool {
  not instruction.falls_through() or instruction is :call(_) | :nop
}

pub fn Routine.label_of(self, instruction: u32) -> Str? {
  at = @labeled.partition_point(labeled => labeled < instruction)
  if @labeled.get(at) == instruction { @labels.key_at(at) } else { none }
}

// Returns the instruction on this line, or the next one if the line has none.
pub fn Routine.instruction_from(self, line: Int) -> u32? {
  at = @lines.partition_point(other => other < line)
  if line >= 1 and at < @lines.size { u32(at) } else { none }
}

pub fn parse(listing: [u8]) -> Routine {
  require listing.size <= max_listing_bytes

  (body, trailer) = split_after_code(listing.strip_prefix("\u{feff}") else listing)

  // Labels are collected first, since a jump may name a later one.
  var parser = Parser {}
  last_line = each_statement(body, 1, (statement, _) => parser.preview(statement))
  _ = each_statement(
    trailer,
    last_line,
    (statement, line) => parser.add_trailing_label(statement, line),
  )
  if parser.instruction_count == 0 { fail Mistake { line: none, problem: :empty } }

  _ = each_statement(body, 1, (statement, line) => parser.add_statement(statement, line))
  parser.routine.flow.end_node()
  parser.routine
}

// One line of a listing. Its code is empty if it has no instruction.
data Statement { label: [u8]?, code: [u8], comment: [u8]? }

fn Statement.new(line: [u8]) -> Statement {
  (uncommented, comment) = line.cut(';')
  (first, rest) = uncommented.cut(':')
  label = if rest is none { none } else { first.trim() }
  Statement { label, code: (rest else first).trim(), comment }
}

// Returns a listing as far as its last instruction and that one's comment, and then the rest, where
// a label names nothing and a comment belongs to nothing.
fn split_after_code(listing: [u8]) -> ([u8], [u8]) {
  var body = listing.trim_end()
  while not body.is_empty() {
    last_line_start = (body.find_last('\n') else -1) + 1
    if not Statement(body[last_line_start..]).code.is_empty() { break }
    body = body[..last_line_start].trim_end()
  }

  (body, listing[body.size..])
}

// Passes on each statement with its line's number, and adds that number to any problem. Returns the
// last line's number.
fn each_statement(
  lines: [u8],
  first_line: Int,
  handle: fn(Statement, Int) fails Problem | Mistake,
) -> Int {
  var line = first_line - 1
  for text in lines.split('\n') {
    line += 1
    if text.is_empty() { continue }
    handle(Statement(text), line) catch Problem(problem) { fail Mistake { line, problem } }
  }

  line
}

// A routine so far, with what's needed only while it's read.
type Parser {
  routine: Routine = Routine {},
  instruction_count: Int = 0,               // In the whole listing, once it's been previewed.
  trailing_labels: Map<Text, Int> = Map(),  // The lines of those after the last instruction.
}

// Notes a line's label, and counts its instruction.
fn Parser.preview(edit self, statement: Statement) {
  if statement.label is some(word) { @routine.add_label(word, u32(@instruction_count)) }
  if not statement.code.is_empty() { @instruction_count += 1 }
}

fn Routine.add_label(edit self, word: [u8], instruction: u32) {
  if @labels.put(parse_name(word), instruction) is not none { fail Problem.repeated_label }
  @labeled.push(instruction)
}

fn Parser.add_trailing_label(edit self, statement: Statement, line: Int) {
  name = parse_name(statement.label else return)
  if @routine.labels.has(name) or @trailing_labels.put(name, line) is not none {
    fail Problem.repeated_label
  }
}

inline fn Parser.add_statement(edit self, statement: Statement, line: Int) {
  // A comment belongs to the instruction on its line, or else to the next one.
  if statement.comment is some(written) {
    @routine.comments.add(u32(@routine.instructions.size), written)
  }

  if not statement.code.is_empty() { @add_instruction(statement.code, u32(line)) }
}

fn Parser.add_instruction(edit self, code: [u8], line: u32) {
  (next, caller) = (@routine.instructions.size + 1, @instruction_count)
  var words = Words { rest: code }
  instruction = parse_instruction(edit words, edit @routine.callees)
  match instruction {
    :jump | :branch(_, _, _) => @add_edge_to(words.name())
    :switch(_) => loop {
      @add_edge_to(words.name())
      if words.is_finished() { break }
    }
    :ret(_) => @routine.flow.add(caller)
    else => {}
  }

  if not words.is_finished() { fail Problem.extra_operand }
  if next == caller and not may_come_last(instruction) { fail Problem.runs_off_end }
  if instruction.falls_through() { @routine.flow.add(next) }

  @routine.flow.end_node()
  @routine.instructions.push(instruction)
  @routine.lines.push(line)
}

fn Parser.add_edge_to(edit self, label: Str) {
  target = @routine.labels.get(label) else {
    line = @trailing_labels.get(label) else fail Problem.unknown_label
    fail Mistake { line, problem: :trailing_label }
  }

  @routine.flow.add(target)
}

// Reads an instruction as far as its labels, if it has any.
fn parse_instruction(edit words: Words, edit callees: List<Text>) -> Instruction {
  mnemonic = words.next().utf8() else fail Problem.unknown_instruction
  if Operator.from_name(mnemonic) is some(operator) {
    return :compute(operator, words.register(), words.register(), words.value())
  }

  if Comparison.from_name(mnemonic) is some(comparison) {
    return :branch(comparison, words.register(), words.value())
  }

  match mnemonic {
    "move" => :move(words.register(), words.value())
    "load" => :load(words.register(), words.value())
    "store" => :store(words.register(), words.value())
    "in" => :input(words.register())
    "out" => :output(words.value())
    "call" => {
      callees.push(words.name())
      :call(u32(callees.size - 1))
    }
    "nop" => :nop
    "jump" => :jump
    "switch" => :switch(words.register())
    "ret" => :ret(if words.is_finished() { none } else { words.value() })
    else => fail Problem.unknown_instruction
  }
}

const separators = ascii_set(" \t,")
const name_bytes = ascii_set_where(c => c is 'a'..='z' | 'A'..='Z' | '0'..='9' | '_' | '.')

type Words { rest: [u8] }

fn Words.is_finished(self) -> Bool { @rest.is_empty() }

fn Words.next(edit self) -> [u8] {
  if @is_finished() { fail Problem.missing_operand }
  end = @rest.find_in_or_end(separators)
  word = @rest[..end]
  @rest = @rest[@rest.skip(end, separators)..]
  word
}

fn Words.name(edit self) -> Str { parse_name(@next()) }

fn Words.register(edit self) -> Register { parse_register(@next()) else fail Problem.bad_register }

fn Words.value(edit self) -> Value {
  word = @next()
  if parse_register(word) is some(number) { return :register(number) }
  number = word.to_int() else fail Problem.bad_value
  :number(i32.of(number) else fail Problem.bad_value)
}

pub fn parse_register(word: [u8]) -> Register? {
  digits = try word.strip_prefix("r")
  Register.of(try digits.parse_digits(10))
}

fn parse_name(word: [u8]) -> Str {
  if word.is_empty() or word[0].is_digit() or word.skip(0, name_bytes) < word.size {
    fail Problem.bad_name
  }

  word.utf8() else panic("a name is ASCII")
}
