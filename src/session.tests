// Types commands at the browser, as a listener does.
import ./browser { Browser }
import ./command
import ./outline { Outline }
import ./routine

const totals: [u8] = embed "../examples/totals.asm"

pub fn type_command(edit browser: Browser, outline: Outline, line: Str) -> Text {
  browser.obey(outline, command.parse(line) else panic("it isn't a command"))
}

// Returns the last answer to commands that have semicolons between them.
pub fn last_answer(outline: Outline, lines: Str) -> Text {
  var browser = Browser(outline), said = ""
  for line in lines.split(';') { said = type_command(edit browser, outline, line) }
  said
}

pub fn in_totals(lines: Str) -> Text { last_answer(Outline(routine.parse(totals)), lines) }
