// Types commands at the browser, as a listener does.
import ./browser { Browser, browser_at }
import ./command
import ./outline { Outline }
import ./plainness { check_speakable }
import ./routine
import ./tour { Tour }
import ./tree { Part }

const totals: [u8] = embed "../examples/totals.asm"

// A loop with an early return.
pub const linear_search =
  "; A search. / find: move r4, 0 / ble r1, 0, none / again: add r5, r0, r4 / load r6, r5 / "
    + "beq r6, r2, hit / add r4, r4, 1 / blt r4, r1, again / none: move r0, -1 / ret r0 / "
    + "hit: move r0, r4 / ret r0"

pub fn type_command(edit browser: Browser, outline: Outline, line: Str) -> Text {
  browser.obey(outline, command.parse(line) else panic("it isn't a command"))
}

// Returns the last answer to commands that have semicolons between them.
pub fn last_answer(outline: Outline, lines: Str) -> Text {
  var browser = Browser(outline), said = ""
  for line in lines.split(';') { said = type_command(edit browser, outline, line) }
  said
}

pub fn in_totals(lines: Str) -> Text { last_answer(Outline(routine.parse(totals)), lines) }

// Returns all the pages of a list, by typing what each says to type for more.
pub fn whole_answer(tour: Tour, here: Int, line: Str) -> Text {
  var browser = browser_at(tour.stops[here].part)
  said = type_command(edit browser, tour.outline, line)
  check_speakable(said)
  (page, some(more)) = said.cut_text("For more, type ") else return said
  page + whole_answer(tour, here, more.trim_suffix("."))
}

pub const no_comment = "There is no comment here."

// Returns the words on each page of a place's comments, and checks that each answer is plain.
pub fn comment_pages(outline: Outline, place: Part) -> List<Text> {
  var browser = browser_at(place), pages = List<Text>()
  var said = type_command(edit browser, outline, "comment")
  if said == no_comment { return [] }
  loop {
    check_speakable(said)
    page = said.strip_prefix("Comment: ") else panic("it isn't a page of comments")
    next = "comment page {pages.size + 2}"
    words =
      page.strip_suffix(" For more, type {next}.") else page.strip_suffix(", continued in {next}.")
    pages.push(words else page)
    if words is none { return pages }
    said = type_command(edit browser, outline, next)
  }
}

// Returns the `comment_pages` of a routine that begins with these lines of comment.
pub fn told(written: [u8]) -> List<Text> {
  outline = Outline(routine.parse(concat([";", written.replace("\n", "\n;"), "\nret"])))
  comment_pages(outline, outline.tree.root())
}
