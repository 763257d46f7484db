// outline FILE
//
// Reads a routine's listing, and then answers each line of standard input with one line.
import cli
import io
import system
import ./browser { Browser }
import ./command
import ./outline { Outline }
import ./routine { Mistake, Routine }

// Explores a routine as a spoken outline of nested regions. Once it starts, type help.
data Options { file: cli.File }

Options is cli.Cli { file as "FILE" }

fn read_routine(path: Path) -> Routine {
  routine.parse(io.reader(path).read_all(routine.max_listing_bytes))
}

fn converse(outline: Outline) {
  var browser = Browser(outline), input = io.stdin()
  Console.print("{browser.obey(outline, :ask(:here))} Type help for the commands.")
  while input.read_line() is some(line) {
    typed = command.parse(line) else {
      Console.print("That is not a command. Type help for the commands.")
      continue
    }

    Console.print(browser.obey(outline, typed))
    if typed is :quit { return }
  }
}

fn report_mistake(mistake: Mistake) -> u8 {
  place = if mistake.line is some(line) { "Line {line.with_commas()}. " } else { "" }
  io.report(1, "outline: {system.unquoted_line(place + mistake.problem.message)}")
}

fn main() -> u8 {
  options = cli.read<Options>("outline") catch e { return cli.report(e) }
  parsed = read_routine(options.file.path()) catch failure {
    return match failure {
      Mistake(mistake) => report_mistake(mistake)
      io.Error(e) => io.report(2, "outline: {e}")
    }
  }

  converse(Outline(parsed)) catch e { return io.report(2, "outline: {e}") }

  0
}
