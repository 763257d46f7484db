// Puts the outline into short sentences, with no symbols that a screen reader might skip. It
// refuses nothing, since browser.stet has checked that there's something to say.
import ./machine { Instruction, Locations, Register, Value }
import ./outline { Outline }
import ./pages { Page }
import ./region { Kind }
import ./routine { Routine }
import ./tree { Part }

// A description only counts the registers if there are more than this.
const brief_register_count = 4

// Compilers make very long names, so a description gives only the beginning.
const spoken_name_size = 40

// A longer list is read out a page at a time.
const page_size = 5
const link_page_size = 3

const spoken_parent_count = 3

// Says where a part stands in its region, and what it is.
pub fn describe(outline: Outline, part: Part) -> Text {
  description = match part {
    :instruction(_) => describe_instruction(outline, outline.start_of(part))
    :region(number) => describe_region(outline, number)
  }

  "{place_in_region(outline, part)} {description}"
}

fn place_in_region(outline: Outline, part: Part) -> Text {
  (siblings, index) = outline.tree.siblings(part) else return "Top."
  "Part {(index + 1).with_commas()} of {siblings.size.with_commas()}{role(outline, part)}."
}

// Warns of a part that runs less often than a listener would assume.
fn role(outline: Outline, part: Part) -> Str {
  if outline.is_on_way_out(part) { return ", on the way out of the loop" }
  is_dead =
    outline.tree.parent(part) is some(parent) and outline.regions[parent].kind is :unreachable
  if is_dead { ", in unreachable code" } else { "" }
}

fn describe_instruction(outline: Outline, instruction: u32) -> Text {
  routine = outline.routine
  var text = "{capitalized(labeled_line(routine, instruction))}: {action(routine, instruction)}."
  if outline.last_jump_back_to(instruction) is some(from) {
    text.add(" A loop starts here. {way_back(routine, from)}")
  }

  if routine.returns_without_ret(instruction) { text.add(" The listing ends here.") }
  text
}

fn describe_region(outline: Outline, number: u32) -> Text {
  region = outline.regions[number]
  line = labeled_line(outline.routine, outline.start_of(:region(number)))
  size = outline.tree.extents[number].size()
  part_count = outline.tree.parts(:region(number)).size
  var text = "{capitalized(region.kind.noun)} at {line}, with {size.with_noun("instruction")}"
  if part_count < size { text.add(" in {part_count.with_noun("part")}") }
  text.add(". ")
  if control_note(outline, number) is some(note) { text.add("{note} ") }
  if region.exit is none and region.kind is not :unreachable { text.add("It never ends. ") }
  text.add("Reads {locations(region.effects.reads, brief_register_count)}. ")
  text + "Changes {locations(region.effects.changes, brief_register_count)}."
}

// Says what makes a region the kind that it is.
fn control_note(outline: Outline, number: u32) -> Text? {
  routine = outline.routine
  region = outline.regions[number]
  match region.kind {
    :choice => {
      question = match routine.instructions[outline.start_of(:region(number))] {
        :branch(comparison, left, right) => "whether r{left} {comparison.spoken} {value(right)}"
        :switch(selector) => "the value of r{selector}"
        else => panic("a choice starts with a test")
      }

      if region.test_count == 1 { return "It tests {question}." }
      "It has {Int(region.test_count).with_noun("test")}. The first is {question}."
    }
    :loop => {
      edge = region.to_start else panic("a loop has an edge to its start")
      note = way_back(routine, edge.from)
      if region.exit_path_count == 0 { return note }
      "{note} It runs {Int(region.exit_path_count).with_commas()} of its parts only on the way out."
    }
    :tangle => {
      edge = region.to_middle else panic("a tangle has an edge to its middle")
      (from, to) = (line_of(routine, edge.from), line_of(routine, edge.to))
      note = "It circles from {from} to {to}, which is not its start."
      loop_count = outline.loop_count_in(:region(number))
      if loop_count == 0 { return note }
      "{note} It holds {loop_count.with_noun("loop")}."
    }
    :routine => "Its second part can never run."
    :sequence | :unreachable => none
  }
}

fn way_back(routine: Routine, from: u32) -> Text {
  "It goes back to its start from {line_of(routine, from)}."
}

fn action(routine: Routine, instruction: u32) -> Text {
  targets = routine.flow.successors(instruction)
  match routine.instructions[instruction] {
    :move(to, operand) => "set r{to} to {value(operand)}"
    :compute(operator, to, left, right) => "set r{to} to r{left} {operator.spoken} {value(right)}"
    :load(to, address) => "load r{to} from memory at {value(address)}"
    :store(from, address) => "store r{from} in memory at {value(address)}"
    :input(to) => "read input into r{to}"
    :output(operand) => "output {value(operand)}"
    :call(callee) => "call {spoken_name(routine.callees[callee])}"
    :nop => "do nothing"
    :jump => "go to {line_of(routine, targets[0])}"
    :branch(comparison, left, right) => {
      "if r{left} {comparison.spoken} {value(right)}, go to {line_of(routine, targets[0])}"
    }
    :switch(selector) => "switch on r{selector}, with {targets.size.with_noun("way")}"
    :ret(some(returned)) => "return {value(returned)}"
    :ret(none) => "return"
  }
}

// Names the nearest regions around a part.
pub fn surroundings(outline: Outline, part: Part) -> Text {
  depth = outline.depth(part)
  if depth == 0 { return "This is the top." }
  var text = "{depth.with_noun("level")} down.", inner = part
  for level in 0..spoken_parent_count {
    inner = :region(outline.tree.parent(inner) else break)
    text.add(" {if level == 0 { "This" } else { "That" }} is in the {title(outline, inner)}.")
  }

  text
}

pub fn parts(outline: Outline, inner: [Part], first: Int) -> Text {
  page("part", "parts", page_size, inner.size, first, index => title(outline, inner[index]))
}

// Says where control can go from a part.
pub fn ways(outline: Outline, part: Part, targets: [u32], first: Int) -> Text {
  instruction = outline.routine.instructions[outline.start_of(part)]
  page("way", "ways", page_size, targets.size, first, index => {
    target = targets[index]
    condition = way_condition(instruction, index, targets.size)
    if outline.routine.is_caller(target) { return "return to the caller" }
    condition + title(outline, outline.entered(part, target))
  })
}

fn way_condition(instruction: Instruction, index: Int, way_count: Int) -> Text {
  if way_count == 1 { return "" }
  if index == way_count - 1 { return "otherwise, " }
  if instruction is :switch(selector) {
    "if r{selector} is {index.with_commas()}, "
  } else {
    "if true, "
  }
}

// Lists what a register's value was traced to.
pub fn links(routine: Routine, noun: Str, register: Register, nodes: [u32], first: Int) -> Text {
  page(noun, "{noun}s r{register}", link_page_size, nodes.size, first, index => {
    node = nodes[index]
    if routine.is_caller(node) { return "the caller" }
    "{line_of(routine, node)}, {action(routine, node)}"
  })
}

// Reads out `size` of a list's items, from the one numbered `first`, and says how to hear the next.
fn page(noun: Str, command: Str, size: Int, count: Int, first: Int, item: fn(Int) -> Text) -> Text {
  require 1 <= first <= count

  next = min(first + size, count + 1)
  var sentences = List<Text>()
  for number in first..next {
    sentences.push("{capitalized(noun)} {number.with_commas()}: {item(number - 1)}.")
  }

  if next <= count {
    sentences.push("For more, type {command} {next.with_commas()}.")
  }

  sentences.join(" ")
}

// Says in full the names that a part's description may have cut short.
pub fn full_names(outline: Outline, part: Part) -> Text {
  routine = outline.routine
  start = outline.start_of(part)
  var sentences = List<Text>()
  if routine.label_of(start) is some(label) { sentences.push("Label {label}.") }
  if part is :instruction(_) and routine.instructions[start] is :call(callee) {
    sentences.push("Calls {routine.callees[callee]}.")
  }

  if sentences.is_empty() { "There is no name here." } else { sentences.join(" ") }
}

pub fn comment(told: Page, page_number: Int) -> Text {
  next = "comment page {(page_number + 1).with_commas()}"
  match told.sequel {
    :nothing => "Comment: {told.words}"
    :next_sentence => "Comment: {told.words} For more, type {next}."
    :rest_of_sentence => "Comment: {told.words.trim_suffix(",")}, continued in {next}."
  }
}

pub fn summary(outline: Outline) -> Text {
  var counts: List<Text> = [outline.routine.instructions.size.with_noun("instruction")]
  for kind in [Kind.loop, :choice, :tangle] {
    counts.push(outline.count_of(kind).with_noun(kind.noun))
  }

  text = "The routine has {spoken_list(counts)}."
  dead = outline.next_of_kind(:unreachable, outline.tree.root()) else return text
  "{text} {outline.tree.extent(dead).size().with_noun("instruction")} can never run."
}

fn title(outline: Outline, part: Part) -> Text {
  line = line_of(outline.routine, outline.start_of(part))
  if part is :region(number) { "{outline.regions[number].kind.noun} at {line}" } else { line }
}

// Lists the locations, but only counts the registers if there are more than `max_named`.
pub fn locations(set: Locations, max_named: Int = machine.register_count) -> Text {
  var names = List<Text>()
  for number in 0..machine.register_count {
    if set.has(machine.register(u8(number))) { names.push("r{number}") }
  }

  if names.size > max_named { names = ["{names.size} registers"] }
  if set.has(machine.memory) { names.push("memory") }
  if set.has(machine.input) { names.push("input") }
  if set.has(machine.output) { names.push("output") }
  spoken_list(names)
}

fn spoken_list(items: [Text]) -> Text {
  last = items.last() else return "nothing"
  if items.size == 1 { last } else { "{items[..items.size - 1].join(", ")} and {last}" }
}

fn value(operand: Value) -> Text {
  match operand {
    :register(number) => "r{number}"
    :number(number) if number < 0 => "negative {(-Int(number)).with_commas()}"
    :number(number) => Int(number).with_commas()
  }
}

fn line_of(routine: Routine, instruction: u32) -> Text {
  "line {Int(routine.lines[instruction]).with_commas()}"
}

fn labeled_line(routine: Routine, instruction: u32) -> Text {
  line = line_of(routine, instruction)
  label = routine.label_of(instruction) else return line
  "{line}, label {spoken_name(label)}"
}

fn spoken_name(name: Str) -> Text {
  if name.size <= spoken_name_size {
    name
  } else {
    "{name.first_bytes(spoken_name_size)} and so on"
  }
}

fn capitalized(words: Str) -> Text { words[..1].upper_ascii() + words[1..] }
