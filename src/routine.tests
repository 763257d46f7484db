const sample = """
  ; Every kind of instruction.
  start:
  again: in r1  ; Two labels: both name this line.
    move r2, -5
    shl r15 r1 r2

    load r3, 100
    store r3, r1
    blt r1, 0, again
    switch r1, .L2, start, .L2
  .L2: call print_all
    out r0
    nop
    jump done
    ret
  done: ret r0
  """

test "reads every kind of instruction, and where it leads" {
  routine = parse(sample)
  expect routine.instructions == [
    :input(1),
    :move(2, :number(-5)),
    :compute(:shl, 15, 1, :register(2)),
    :load(3, :number(100)),
    :store(3, :register(1)),
    :branch(:blt, 1, :number(0)),
    :switch(1),
    :call(0),
    :output(:register(0)),
    :nop,
    :jump,
    :ret(none),
    :ret(Value.register(0)),
  ]
  expect "{routine.flow.to_lists()}"
    == "[[1], [2], [3], [4], [5], [0, 6], [7, 0, 7], [8], [9], [10], [12], [13], [13], []]"
  expect routine.callees == ["print_all"]
}

test "finds instructions by line, and their labels" {
  routine = parse(sample)
  expect routine.label_of(0) == "start" and routine.label_of(7) == ".L2"
  expect routine.label_of(1) is none
  expect routine.instruction_from(each(1, 2, 3)) == 0
  expect routine.instruction_from(6) == 3 and routine.instruction_from(16) == 12
  expect routine.instruction_from(each(-1, 0, 17, Int.max_value())) is none
}

test "accepts a byte-order mark, CR LF and comments in any encoding" {
  expect parse(concat(["\u{feff}a: nop\r\nret ;".bytes, [0xff]])).lines == [1, 2]
}

fn mistake_in(listing: Str) -> Text {
  _ = parse(listing) catch mistake {
    return if mistake.line is some(line) {
      "{line} {mistake.problem.name}"
    } else {
      mistake.problem.name
    }
  }

  "none"
}

test mistake_in {
  ""                => "empty"
  "; nothing\n"     => "empty"
  "9a: ret"         => "1 bad_name"
  ": ret"           => "1 bad_name"
  "call a+b\nret"   => "1 bad_name"
  "a: nop\na: ret"  => "2 repeated_label"
  "a: ret\na:"      => "2 repeated_label"
  "ret\n9a:"        => "2 bad_name"
  "ret\na:\n"       => "none"
  "jump a\na:\n"    => "2 trailing_label"
  "jump a"          => "1 unknown_label"
  "nop\nfly\nret"   => "2 unknown_instruction"
  "add r1, r2\nret" => "1 missing_operand"
  "switch r1"       => "1 missing_operand"
  "ret 1, 2"        => "1 extra_operand"
  "in r16\nret"     => "1 bad_register"
  "ret 2147483648"  => "1 bad_value"
  "ret -2147483648" => "none"
  "a: beq r1, 0, a" => "1 runs_off_end"
}

test "only a call, a nop or an instruction that never goes on can end a listing" {
  (last, mistake) = each(
    ("call f", "none"),
    ("call end", "none"),
    ("nop", "none"),
    ("ret", "none"),
    ("jump a", "none"),
    ("switch r1, a", "none"),
    ("move r1, 0", "2 runs_off_end"),
    ("add r1, r1, 1", "2 runs_off_end"),
    ("load r1, 0", "2 runs_off_end"),
    ("store r1, 0", "2 runs_off_end"),
    ("in r1", "2 runs_off_end"),
    ("out r1", "2 runs_off_end"),
    ("beq r1, 0, a", "2 runs_off_end"),
  )

  expect mistake_in("a: nop\n{last}{each("", "\n", "\nend:", "\nend: ; a\n\nalso:\n")}") == mistake
}

test "a label after the last instruction is refused if any instruction goes to it" {
  code = each("jump end", "beq r0, 0, end", "switch r0, a, end")
  listing = each("a: {code}\nret r0\n", "a: ret\n{code}\n")
  expect mistake_in("{listing}end:") == "3 trailing_label"
  expect mistake_in("{listing}before:\nend:\nafter:") == "4 trailing_label"
}

test "the first bad or repeated label is reported before any other mistake, wherever it is" {
  expect mistake_in("end: fly\nret\nend:\n") == "3 repeated_label"
  expect mistake_in("fly\nret\na:\na:\n9a:") == "4 repeated_label"
  expect mistake_in("a: fly\na:\n9a: ret") == "2 repeated_label"
  expect mistake_in("a:\n; no instructions\na:") == "3 repeated_label"
  expect mistake_in("\u{feff}a:\n9a:") == "2 bad_name"
}

test "a damaged listing is refused, or has a sound flow graph" (position: u16, new_byte: u8?) {
  var listing = copy sample.bytes
  index = Int(position) % listing.size
  if new_byte is some(byte) { listing[index] = byte } else { listing.truncate(index) }
  routine = parse(listing) catch _ { return }
  count = routine.instructions.size
  expect routine.flow.node_count == count + 1
    and routine.flow.targets.all(target => target <= count)
}
