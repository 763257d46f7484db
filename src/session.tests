// Types commands at the browser, as a listener does.
import ./browser { Browser, browser_at }
import ./command
import ./outline { Outline }
import ./plainness { check_speakable }
import ./routine
import ./tour { Tour }

const totals: [u8] = embed "../examples/totals.asm"

// A loop with an early return.
pub const linear_search =
  "; A search. / find: move r4, 0 / ble r1, 0, none / again: add r5, r0, r4 / load r6, r5 / "
    + "beq r6, r2, hit / add r4, r4, 1 / blt r4, r1, again / none: move r0, -1 / ret r0 / "
    + "hit: move r0, r4 / ret r0"

pub fn type_command(edit browser: Browser, outline: Outline, line: Str) -> Text {
  browser.obey(outline, command.parse(line) else panic("it isn't a command"))
}

// Returns the last answer to commands that have semicolons between them.
pub fn last_answer(outline: Outline, lines: Str) -> Text {
  var browser = Browser(outline), said = ""
  for line in lines.split(';') { said = type_command(edit browser, outline, line) }
  said
}

pub fn in_totals(lines: Str) -> Text { last_answer(Outline(routine.parse(totals)), lines) }

// Returns all the pages of a list, by typing what each says to type for more.
pub fn whole_answer(tour: Tour, here: Int, line: Str) -> Text {
  var browser = browser_at(tour.stops[here].part)
  said = type_command(edit browser, tour.outline, line)
  check_speakable(said)
  worded = said.replace(", continued in ", " For more, type ")
  (page, some(more)) = worded.cut_text("For more, type ") else return said
  page + whole_answer(tour, here, more.trim_suffix("."))
}
