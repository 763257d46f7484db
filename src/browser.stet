// Moves around an outline, and remembers the way back.
import ./command { Command, Link, Move, Question }
import ./machine { Register }
import ./outline { Outline }
import ./speech
import ./tree { Part }
import ./values

pub type Browser {
  here: Part,
  history: List<Part> = [],  // The earlier positions, with the latest last.
}

pub fn Browser.new(outline: Outline) -> Browser { Browser { here: outline.tree.root() } }

// Carries out a command, and returns the answer.
pub fn Browser.obey(edit self, outline: Outline, typed: Command) -> Text {
  claim is_step(old self, typed, self)

  // Whoever moves, goes back or asks where they are hears about the place where they now stand.
  claim if self != old self or typed is :ask(:here) { result == speech.describe(outline, @here) }

  match typed {
    :go(move) => {
      there = destination(outline, @here, move) catch refusal { return refusal.reason }
      if there != @here { @history.push(replace(edit @here, there)) }
    }
    :back => @here = @history.pop() else return "There is no earlier position."
    :ask(question) => return answer(outline, @here, question) catch refusal { refusal.reason }
    :quit => return "Goodbye."
  }

  speech.describe(outline, @here)
}

// Going back takes the latest position from the history, and every move puts one there.
spec fn is_step(before: Browser, typed: Command, after: Browser) -> Bool {
  if typed is :back and before.history.size > 0 {
    after.history + [after.here] == before.history
  } else if typed is :go(_) and after.here != before.here {
    after.history == before.history + [before.here]
  } else {
    after == before
  }
}

// Nobody loses their place: back undoes whatever command moved them. It restores the history too,
// so the move before can be undone next.
pub proof fn back_undoes_a_move(start: Browser, typed: Command, moved: Browser, returned: Browser) {
  require typed is not :back, is_step(start, typed, moved), moved != start
  require is_step(moved, :back, returned)
  claim returned == start
}

// The same as a listener would notice it: after any move, back says just what `here` said before.
pub fn back_says_the_same(take browser: Browser, outline: Outline, move: Move) -> Bool {
  claim result

  start = browser.here
  heard = browser.obey(outline, :ask(:here))
  _ = browser.obey(outline, :go(move))
  browser.here == start or browser.obey(outline, :back) == heard
}

data Refusal { reason: Text }

fn destination(outline: Outline, here: Part, move: Move) -> Part {
  match move {
    :top => outline.tree.root()
    :inward => numbered_part(outline, here, 1)
    :part(number) => numbered_part(outline, here, number)
    :outward => :region(outline.tree.parent(here) else fail Refusal { reason: "This is the top." })
    :next => neighbor(outline, here, 1) else fail Refusal { reason: "This is the last part." }
    :previous => neighbor(outline, here, -1) else fail Refusal { reason: "This is the first part." }
    :line(line) => outline.part_for(outline.routine.instruction_from(line)
      else fail Refusal { reason: "That line is outside the routine." })
    :label(name) => outline.part_for(outline.routine.labels.get(name)
      else fail Refusal { reason: "There is no such label." })
    :find(kind) => outline.next_of_kind(kind, here)
      else fail Refusal { reason: "There is no {kind.noun} further on." }
    :find_access(location) => outline.next_access(location, here) else fail Refusal {
      reason: "Nothing further on reads or changes {speech.locations(location)}.",
    }
    :follow(way) => follow(outline, here, way)
    :trace(link, register, number) => linked_part(outline, here, link, register, number)
  }
}

fn linked_part(outline: Outline, here: Part, link: Link, register: Register, number: Int) -> Part {
  nodes = links(outline, here, link, register)
  if not 1 <= number <= nodes.size {
    fail Refusal { reason: speech.no_such(link.name, nodes.size) }
  }

  node = nodes[number - 1]
  if outline.routine.is_caller(node) {
    fail Refusal { reason: "That value comes from the caller." }
  }

  outline.part_for(node)
}

fn links(outline: Outline, here: Part, link: Link, register: Register) -> List<u32> {
  check_live(outline, here)
  match link {
    :source => values.sources_of(outline, here, register)
    :use => {
      nodes = values.uses_of(outline, here, register)
      if nodes.is_empty() { fail Refusal { reason: "Nothing later reads that value." } }
      nodes
    }
  }
}

fn check_live(outline: Outline, here: Part) {
  if not outline.is_live(here) { fail Refusal { reason: "This code can never run." } }
}

fn follow(outline: Outline, here: Part, way: Int) -> Part {
  ways = outline.ways(here)
  if ways.is_empty() { fail Refusal { reason: speech.no_ways } }
  if not 1 <= way <= ways.size { fail Refusal { reason: speech.no_such("way", ways.size) } }

  target = ways[way - 1]
  if outline.routine.is_caller(target) { fail Refusal { reason: "This returns to the caller." } }
  outline.entered(here, target)
}

fn numbered_part(outline: Outline, here: Part, number: Int) -> Part {
  parts = outline.tree.parts(here)
  if parts.is_empty() { fail Refusal { reason: speech.no_parts } }
  if not 1 <= number <= parts.size { fail Refusal { reason: speech.no_such("part", parts.size) } }

  parts[number - 1]
}

fn neighbor(outline: Outline, here: Part, step: Int) -> Part? {
  (siblings, index) = outline.tree.siblings(here)
    else fail Refusal { reason: "This is the top. Type in to enter it." }
  siblings.get(index + step)
}

fn answer(outline: Outline, here: Part, question: Question) -> Text {
  match question {
    :here => speech.describe(outline, here)
    :surroundings => speech.surroundings(outline, here)
    :parts(first) => speech.parts(outline, here, first)
    :ways(first) => speech.ways(outline, here, first)
    :reads => "Reads {speech.locations(outline.effects(here).reads)}."
    :changes => "Changes {speech.locations(outline.effects(here).changes)}."
    :needs => {
      check_live(outline, here)
      "Needs {speech.locations(values.needs(outline, here))}."
    }
    :gives => {
      check_live(outline, here)
      "Gives {speech.locations(values.gives(outline, here))}."
    }
    :links(link, register, first) => {
      speech.links(
        outline.routine,
        link.name,
        register,
        links(outline, here, link, register),
        first,
      )
    }
    :comment(page) => speech.comment(outline, here, page)
    :name => speech.full_names(outline, here)
    :summary => speech.summary(outline)
    :help => command.help
  }
}
