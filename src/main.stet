// eligibility [FILE]
//
// Prints a checklist for each award in a rule file, and warns of conditions that nobody could meet
// and of requirements that nobody could fail.
import cli
import io
import printf
import unicode
import ./parser
import ./rules { Place }
import ./tokens { Mistake }
import ./warnings
import ./wording

// Prints scholarship rules as checklists, and warns of conditions that nobody could meet
// and of "at least" groups that nobody could fail.
// Reads standard input if there's no FILE.
data Options { file: cli.File? }

Options is cli.Cli { file as "FILE" }

const exit_malformed: u8 = 1
const exit_unreadable: u8 = 2
const exit_output_lost: u8 = 3

// A longer line isn't shown under an error, since it would wrap and the pointer would miss.
const max_excerpt_chars = 200

// Gives a place in the form that editors know.
fn located(name: Str, place: Place) -> Text { "{name}:{place.line}:{place.column}" }

// Says what's wrong, and then shows the line with a pointer under it.
fn error_message(name: Str, source: [u8], mistake: Mistake) -> Text {
  place = mistake.place
  heading = "{located(name, place)}: error: {mistake.message}"
  text = source.utf8_lossy()
  line = text.trim_prefix("\u{feff}").lines().get(place.line - 1) else return heading
  if line.char_count() > max_excerpt_chars { return heading }

  shown = printf.replace_control_chars(line.replace("\t", " "))
  indent = shown.char_list()[..place.column - 1].sum(unicode.char_width)
  "{heading}\n  {shown}\n  {" ".repeat(indent)}^"
}

fn main() -> u8 {
  // No checklist is printed until the whole file has been parsed without a mistake.
  claim before io.write_stdout(_) { parser.parse returned _ }
  claim never uses Stdout except [io.write_stdout, cli.read, cli.report]  // cli prints --help.

  // It never reports success after a write to standard error has failed.
  claim if result == 0 {
    every Stderr.write(_) returned outcome { outcome is :done }
  }

  options = cli.read<Options>("eligibility") catch e { return cli.report(e) }
  name = if options.file is some(named) {
    printf.replace_control_chars(named.text())
  } else {
    "<stdin>"
  }

  source = io.reader_or_stdin(options.file?.path()).read_all() catch e {
    return io.report(exit_unreadable, "eligibility: {e}")
  }

  file = parser.parse(tokens.decode(source)) catch mistake {
    io.print_error(error_message(name, source, mistake))
    return exit_malformed
  }

  io.write_stdout(wording.checklists(file)) catch e {
    return io.report(exit_output_lost, "eligibility: the output is incomplete: {e}")
  }

  for award in file.awards {
    for warning in warnings.about(file.facts, award) {
      // `io.print_error` would ignore a failure.
      text = "\n{located(name, warning.place)}: warning: {warning.message}\n"
      if Stderr.write(text) is not :done {
        return io.report(exit_output_lost, "eligibility: the warnings are incomplete")
      }
    }
  }

  0
}
