// The commands that a person can type.
import ./machine { Locations, Register }
import ./region { Kind }
import ./routine

pub type Command = go(Move) | ask(Question) | back | quit

pub type Move =
  | inward
  | outward
  | next
  | previous
  | top
  | part(Int)
  | line(Int)
  | label(Text)
  | find(Kind)
  | find_access(Locations)
  | follow(way: Int)
  | trace(Link, Register, number: Int)

pub type Question =
  | here
  | surroundings
  | parts(first: Int)
  | ways(first: Int)
  | reads
  | changes
  | needs
  | gives
  | links(Link, Register, first: Int)
  | comment(page: Int)
  | name
  | summary
  | help

// What a value can be traced to. A case's name is the word for it.
pub type Link = source | use

pub const help = "Move with in, out, next, previous, top, or a part's number. "
  + "Jump with line and a number, label and a name, find and a kind of region, or follow. "
  + "Find also takes a register, memory, input or output. "
  + "Back undoes a move. "
  + "Ask with here, where, parts, ways, reads, changes, needs, gives, comment, name or summary. "
  + "Trace a value with sources, source, uses or use, and a register. "
  + "Quit ends."

// Spacing doesn't matter, and case only does in a label. Returns none if the line isn't a command.
pub fn parse(line: [u8]) -> Command? {
  words = (try line.utf8()).words().list()
  match words {
    [] => :ask(:here)
    [verb] => parse_word(verb.lower_ascii())
    [verb, ..] if verb.lower_ascii() == "find" =>
      :go(try parse_find(words[1..].join(" ").lower_ascii()))
    [verb, argument] => parse_pair(verb.lower_ascii(), argument)
    [verb, noun, number] if verb.lower_ascii() == "comment" and noun.lower_ascii() == "page" =>
      :ask(:comment(try parse_number(number)))
    [verb, register, number] => parse_trace(verb.lower_ascii(), register, try parse_number(number))
    else => none
  }
}

fn parse_word(verb: Str) -> Command? {
  match verb {
    "in" | "i" => :go(:inward)
    "out" | "o" => :go(:outward)
    "next" | "n" => :go(:next)
    "previous" | "p" => :go(:previous)
    "top" | "t" => :go(:top)
    "follow" | "f" => :go(:follow(1))
    "back" | "b" => :back
    "here" | "h" => :ask(:here)
    "where" | "w" => :ask(:surroundings)
    "parts" => :ask(:parts(1))
    "ways" => :ask(:ways(1))
    "reads" | "r" => :ask(:reads)
    "changes" | "c" => :ask(:changes)
    "needs" => :ask(:needs)
    "gives" => :ask(:gives)
    "comment" => :ask(:comment(1))
    "name" => :ask(:name)
    "summary" | "s" => :ask(:summary)
    "help" | "?" => :ask(:help)
    "quit" | "q" => :quit
    else => :go(:part(try parse_number(verb)))
  }
}

fn parse_pair(verb: Str, argument: Str) -> Command? {
  match verb {
    "part" => :go(:part(try parse_number(argument)))
    "parts" => :ask(:parts(try parse_number(argument)))
    "ways" => :ask(:ways(try parse_number(argument)))
    "line" => :go(:line(try parse_number(argument)))
    "label" => :go(:label(argument))
    "follow" | "f" => :go(:follow(try parse_number(argument)))
    else => parse_trace(verb, argument, 1)
  }
}

fn parse_trace(verb: Str, word: Str, number: Int) -> Command? {
  register = try parse_register(word)
  match verb {
    "sources" => :ask(:links(:source, register, number))
    "source" => :go(:trace(:source, register, number))
    "uses" => :ask(:links(:use, register, number))
    "use" => :go(:trace(:use, register, number))
    else => none
  }
}

fn parse_find(typed: Str) -> Move? {
  if parse_register(typed) is some(number) { return :find_access(machine.register(number)) }
  match typed {
    "memory" => :find_access(machine.memory)
    "input" => :find_access(machine.input)
    "output" => :find_access(machine.output)
    // A kind may be typed as it's spoken, or by its one-word name.
    else => :find(try Kind.all.first_where(kind => typed == kind.noun or typed == kind.name))
  }
}

fn parse_register(word: Str) -> Register? { routine.parse_register(word.lower_ascii()) }

// Answers put commas in large numbers, so a number may be typed that way too.
fn parse_number(word: Str) -> Int? { word.replace(",", "").parse_digits(10) }

test "find takes every kind by its spoken name" {
  kind = each(Kind.all)
  expect parse("find {kind.noun}") == Command.go(:find(kind))
}

test parse {
  "Label Top"                 => Command.go(:label("Top"))
  "find Loop"                 => Command.go(:find(:loop))
  "FIND R15"                  => Command.go(:find_access(machine.register(15)))
  "find Memory"               => Command.go(:find_access(machine.memory))
  "find r16"                  => none
  "find r4 2"                 => none
  "find knot"                 => none
  "find"                      => none
  "find loop code"            => none
  "find unreachable code now" => none
  "USES R4 1,000"             => Command.ask(:links(:use, 4, 1000))
  "use r0"                    => Command.go(:trace(:use, 0, 1))
  "uses"                      => none
  "uses r16"                  => none
  "use 2"                     => none
  "use r4 r5"                 => none
  "use r4 1 2"                => none
  "Source r4 2"               => Command.go(:trace(:source, 4, 2))
  "sources"                   => none
  "sources memory"            => none
  "Comment PAGE 2"            => Command.ask(:comment(2))
  "comment 2"                 => none
  "comment line 2"            => none
  " NEXT\t"                   => Command.go(:next)
  "b"                         => Command.back
  ""                          => Command.ask(:here)
  "3"                         => Command.go(:part(3))
  "part 1,200"                => Command.go(:part(1200))
  "part 99999999999999999999" => none
  "next one"                  => none
  "part 1 2"                  => none
}
