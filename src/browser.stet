// Moves around an outline, and remembers the way back.
import ./command { Command, Link, Move, Question }
import ./machine { Register }
import ./outline { Outline }
import ./pages { Page }
import ./speech
import ./tree { Part }
import ./values

pub type Browser {
  here: Part,
  history: List<Part> = [],  // The earlier positions, with the latest last.
}

pub fn Browser.new(outline: Outline) -> Browser { Browser { here: outline.tree.root() } }

// Carries out a command, and returns the answer.
pub fn Browser.obey(edit self, outline: Outline, typed: Command) -> Text {
  claim is_step(old self, typed, self)

  // Whoever moves, goes back or asks where they are hears about the place where they now stand.
  claim if self != old self or typed is :ask(:here) { result == speech.describe(outline, @here) }

  {
    match typed {
      :go(move) => {
        there = destination(outline, @here, move)
        if there != @here { @history.push(replace(edit @here, there)) }
      }
      :back => @here = @history.pop() else fail Refusal("There is no earlier position.")
      :ask(question) => return answer(outline, @here, question)
      :quit => return "Goodbye."
    }
  } catch refusal {
    return refusal.reason
  }

  speech.describe(outline, @here)
}

// Going back takes the latest position from the history, and every move puts one there.
spec fn is_step(before: Browser, typed: Command, after: Browser) -> Bool {
  if typed is :back and before.history.size > 0 {
    after.history + [after.here] == before.history
  } else if typed is :go(_) and after.here != before.here {
    after.history == before.history + [before.here]
  } else {
    after == before
  }
}

// Nobody loses their place: back undoes whatever command moved them. It restores the history too,
// so the move before can be undone next.
pub proof fn back_undoes_a_move(start: Browser, typed: Command, moved: Browser, returned: Browser) {
  require typed is not :back, is_step(start, typed, moved), moved != start
  require is_step(moved, :back, returned)
  claim returned == start
}

// The same as a listener would notice it: after any move, back says just what `here` said before.
pub fn back_says_the_same(take browser: Browser, outline: Outline, move: Move) -> Bool {
  claim result

  start = browser.here
  heard = browser.obey(outline, :ask(:here))
  _ = browser.obey(outline, :go(move))
  browser.here == start or browser.obey(outline, :back) == heard
}

// Why a command can't be carried out.
data Refusal { reason: Text }

fn Refusal.new(take reason: Text) -> Refusal { Refusal { reason } }

fn destination(outline: Outline, here: Part, move: Move) -> Part {
  match move {
    :top => outline.tree.root()
    :inward => pick("part", parts_of(outline, here), 1)
    :part(number) => pick("part", parts_of(outline, here), number)
    :outward => :region(outline.tree.parent(here) else fail Refusal("This is the top."))
    :next => neighbor(outline, here, 1) else fail Refusal("This is the last part.")
    :previous => neighbor(outline, here, -1) else fail Refusal("This is the first part.")
    :line(line) => outline.part_for(
      outline.routine.instruction_from(line) else fail Refusal("That line is outside the routine.")
    )
    :label(name) => outline.part_for(
      outline.routine.labels.get(name) else fail Refusal("There is no such label.")
    )
    :find(kind) =>
      outline.next_of_kind(kind, here) else fail Refusal("There is no {kind.noun} further on.")
    :find_access(location) => outline.next_access(location, here)
      else fail Refusal("Nothing further on reads or changes {speech.locations(location)}.")
    :follow(way) => {
      target = pick("way", ways_from(outline, here), way)
      if outline.routine.is_caller(target) { fail Refusal("This returns to the caller.") }
      outline.entered(here, target)
    }
    :trace(link, register, number) => {
      node = pick(link.name, links(outline, here, link, register), number)
      if outline.routine.is_caller(node) { fail Refusal("That value comes from the caller.") }
      outline.part_for(node)
    }
  }
}

fn neighbor(outline: Outline, here: Part, step: Int) -> Part? {
  (siblings, index) =
    outline.tree.siblings(here) else fail Refusal("This is the top. Type in to enter it.")
  siblings.get(index + step)
}

fn answer(outline: Outline, here: Part, question: Question) -> Text {
  match question {
    :here => speech.describe(outline, here)
    :surroundings => speech.surroundings(outline, here)
    :parts(first) => {
      parts = parts_of(outline, here)
      check_number("part", parts.size, first)
      speech.parts(outline, parts, first)
    }
    :ways(first) => {
      targets = ways_from(outline, here)
      check_number("way", targets.size, first)
      speech.ways(outline, here, targets, first)
    }
    :reads => "Reads {speech.locations(outline.effects(here).reads)}."
    :changes => "Changes {speech.locations(outline.effects(here).changes)}."
    :needs => {
      check_live(outline, here)
      "Needs {speech.locations(values.needs(outline, here))}."
    }
    :gives => {
      check_live(outline, here)
      "Gives {speech.locations(values.gives(outline, here))}."
    }
    :links(link, register, first) => {
      nodes = links(outline, here, link, register)
      check_number(link.name, nodes.size, first)
      speech.links(outline.routine, link.name, register, nodes, first)
    }
    :comment(number) => speech.comment(comment_page(outline, here, number), number)
    :name => speech.full_names(outline, here)
    :summary => speech.summary(outline)
    :help => command.help
  }
}

fn parts_of(outline: Outline, here: Part) -> [Part] {
  parts = outline.tree.parts(here)
  if parts.is_empty() { fail Refusal("An instruction has no parts.") }
  parts
}

fn ways_from(outline: Outline, here: Part) -> [u32] {
  targets = outline.ways(here)
  if targets.is_empty() { fail Refusal("Control goes nowhere from here.") }
  targets
}

fn links(outline: Outline, here: Part, link: Link, register: Register) -> List<u32> {
  check_live(outline, here)
  match link {
    :source => values.sources_of(outline, here, register)
    :use => {
      nodes = values.uses_of(outline, here, register)
      if nodes.is_empty() { fail Refusal("Nothing later reads that value.") }
      nodes
    }
  }
}

fn check_live(outline: Outline, here: Part) {
  if not outline.is_live(here) { fail Refusal("This code can never run.") }
}

// A region has the comments of the instruction where it starts.
fn comment_page(outline: Outline, here: Part, number: Int) -> Page {
  comments = outline.routine.comments.at(outline.start_of(here))
    else fail Refusal("There is no comment here.")
  comments.page(number) catch e { fail no_such("page", e.page_count) }
}

// Returns the item that a typed number names, counting from 1.
fn pick<T: Copy>(noun: Str, items: [T], number: Int) -> T {
  check_number(noun, items.size, number)
  items[number - 1]
}

fn check_number(noun: Str, count: Int, number: Int) {
  if not 1 <= number <= count { fail no_such(noun, count) }
}

fn no_such(noun: Str, count: Int) -> Refusal {
  Refusal("No such {noun}. This has {count.with_noun(noun)}.")
}
