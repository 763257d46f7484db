// Writes untidy listings, and notes what's in them, so that a test needn't ask the program.
import random { Rng }
import ./remarks

pub data Listing {
  text: Text = "",
  // The rest are by instruction.
  flow: List<List<Int>> = [],
  lines: List<Int> = [],
  labels: List<List<Text>> = [],
  code: List<Code> = [],
  comments: List<List<Text>> = [],  // As they should be heard.
}

// An instruction, with the spoken names of what it reads and changes.
pub data Code { text: Text, reads: List<Text> = [], changes: List<Text> = [] }

// Writes a routine with this flow, but for one more instruction at the end, which returns or lets
// the listing end.
pub fn random_listing(flow: [List<Int>], edit rng: Rng) -> Listing {
  caller = flow.size + 1
  targeted = Set.of(flow.flat_map(targets => targets))
  var listing = Listing {}, lines = List<Text>()
  listing.flow = flow.map(targets => if targets == [flow.size] { [caller] } else { copy targets })
  listing.flow.push([caller])

  // If every instruction were different, every large region would read and change everything.
  variety = rng.float().powi(2)
  for node, targets in listing.flow {
    var labels = List<Text>()
    if rng.chance(0.1) { labels.push("also{node}") }
    if targeted.has(node) { labels.push("L{node}") }
    code = random_code(node, targets, caller, variety, edit rng)

    first_line = lines.size
    while rng.chance(0.2) { lines.push("") }
    for label in labels { lines.push("{label}:") }
    if labels.is_empty() or rng.chance(0.3) { lines.push("") }
    lines[lines.size - 1].add(" {code.text}")

    listing.comments.push(add_comments(edit lines[first_line..], node, edit rng))
    listing.lines.push(lines.size)
    listing.labels.push(labels)
    listing.code.push(code)
  }

  for label in ["L{caller}", "also{caller}"] {
    if rng.chance(0.3) { lines.push("{label}: ; Too late.") }
  }

  listing.text = lines.join("\n") + "\n; The end.\n"
  listing
}

// Ends some of an instruction's lines with comments, no two alike, and returns what should be
// heard.
fn add_comments(edit lines: [Text], node: Int, edit rng: Rng) -> List<Text> {
  var heard = List<Text>()
  for edit line in lines {
    if rng.chance(0.4) { continue }
    line.add(";{" ".repeat(rng.below(3))}")
    if rng.chance(0.2) {
      line.add(remarks.wordless(edit rng))
      continue
    }

    words: List<Text> = ["Note {heard.size}: jump", "L{node}"]
    if rng.chance(0.2) {
      remark = remarks.sentence(rng.below(4), edit rng)
      line.add("{words.join(" ")} {remark.written}")
      heard.push("{words.join(" ")} {remark.heard}")
      continue
    }

    line.add(
      if rng.chance(0.3) {
        remarks.decorated(words, edit rng)
      } else {
        words.join(" ") + ["", ".", " \r", ".\t"][rng.below(4)]
      }
    )

    heard.push("{words.join(" ")}.")
  }

  heard
}

fn random_code(node: Int, targets: [Int], caller: Int, variety: F64, edit rng: Rng) -> Code {
  names = List.filled_by(3, _ => "r{if rng.chance(variety) { rng.below(16) } else { 0 }}")
  (a, b, c) = (names[0], names[1], names[2])
  match targets {
    _ if node + 1 == caller and rng.chance(0.6) => if rng.chance(0.5) {
      call_code()
    } else {
      Code { text: "nop" }
    }
    [target] if target == caller => Code { text: "ret {a}", reads: [a] }
    [next] if next == node + 1 => if rng.chance(variety) {
      plain_code(a, b, c, edit rng)
    } else {
      Code { text: "nop" }
    }
    [target] if rng.chance(0.9) => Code { text: "jump L{target}" }
    [target, next] if next == node + 1 => Code { text: "beq {a}, {b}, L{target}", reads: [a, b] }
    else => Code { text: "switch {a} {targets.map(target => "L{target}").join(" ")}", reads: [a] }
  }
}

fn plain_code(a: Str, b: Str, c: Str, edit rng: Rng) -> Code {
  match rng.below(7) {
    0 => Code { text: "move {a}, {b}", reads: [b], changes: [a] }
    1 => Code { text: "xor {a}, {b}, {c}", reads: [b, c], changes: [a] }
    2 => Code { text: "load {a}, {b}", reads: [b, "memory"], changes: [a] }
    3 => Code { text: "store {a}, -8", reads: [a], changes: ["memory"] }
    4 => Code { text: "in {a}", reads: ["input"], changes: [a] }
    5 => Code { text: "out {a}", reads: [a], changes: ["output"] }
    else => call_code()
  }
}

fn call_code() -> Code {
  passed: List<Text> = ["r0", "r1", "r2", "r3", "memory"]
  Code { text: "call f", reads: passed + ["input"], changes: passed + ["output"] }
}

// Writes a routine with this flow, where each node is one of `codes` and then a switch on r1.
pub fn listing_with(flow: [List<Int>], codes: [Code]) -> Listing {
  var listing = Listing {}
  for node, targets in flow {
    listing.add(["L{node}"], codes[node], [2 * node + 1])
    text = "switch r1 {targets.map(target => "L{target}").join(" ")}"
    listing.add([], Code { text, reads: ["r1"] }, targets.map(target => 2 * target))
  }

  listing.add(["L{flow.size}"], Code { text: "ret r0", reads: ["r0"] }, [2 * flow.size + 1])
  listing
}

fn Listing.add(edit self, labels: List<Text>, code: Code, targets: List<Int>) {
  for label in labels { @text.add("{label}: ") }
  @text.add("{code.text}\n")
  @flow.push(targets)
  @lines.push(@flow.size)
  @labels.push(labels)
  @code.push(code)
  @comments.push([])
}
