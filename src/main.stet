import cli
import io
import printf
import ./checker
import ./sources { Source }

// Checks the inference rules in FILE, or in standard input. Exits with 0 if they pass, with 1 if
// there are problems, and with 2 if they couldn't be read or the report couldn't be written.
data Options { file: cli.FileOrDash? }

Options is cli.Cli { file as "FILE" }

fn run(path: Path?) -> u8 {
  name = if path is some(named) { printf.replace_control_chars("{named}") } else { "<stdin>" }
  contents = io.reader_or_stdin(path).read_all()
  text = contents.utf8() else return io.report(2, "rulecheck: the input isn't UTF-8 text")
  source = Source(text)
  report = checker.check(source)
  io.with_stdout(add => add(report.render(name, source)))
  if report.findings.is_empty() { 0 } else { 1 }
}

fn main() -> u8 {
  options = cli.read<Options>("rulecheck") catch e { return cli.report(e) }
  run(options.file?.path()) catch e { io.report(2, "rulecheck: {e}") }
}
