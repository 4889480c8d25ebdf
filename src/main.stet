// fallzone PLAN RULES [--svg FILE]
//
// Only this module reads or writes anything.
import cli
import io
import system
import ./audit
import ./drawing
import ./input
import ./report

// Finds the illegal overlaps of the fall zones in a playground's site plan. Exits with 0 if the
// plan passes, 1 if it fails, 2 for bad input, and 3 if the output can't be written.
data Options {
  plan: cli.File,   // the site plan, as JSON
  rules: cli.File,  // the rules table, as JSON
  svg: cli.File?,   // also draw the plan and its zones in this file
}

Options is cli.Cli { plan as "PLAN", rules as "RULES" }

// The ways that a run can end with no verdict. Each holds the message for the user.
type Failure = bad_input(Text) | write_failed(Text)

fn load<T: Owned>(file: cli.File, parse: fn([u8]) -> T fails input.Invalid) -> T {
  source = io.reader(file.path()).read_all() catch e { fail Failure.bad_input(e.unquoted()) }
  parse(source) catch e { fail Failure.bad_input("{file}: {e.message}") }
}

fn refuse_to_overwrite(output: cli.File, options: Options) {
  is_input = (io.is_same_file(output.path(), options.plan.path())
      or io.is_same_file(output.path(), options.rules.path())) catch e {
    fail Failure.write_failed(e.unquoted())
  }

  if is_input {
    fail Failure.bad_input("{output}: the drawing would overwrite an input")
  }
}

// Returns whether the plan passes.
fn run(options: Options) -> Bool {
  pieces = load(options.plan, input.read_plan)
  book = load(options.rules, input.read_rules)
  if options.svg is some(file) { refuse_to_overwrite(file, options) }
  found = audit.audit(pieces, book)
  violations = report.violations(pieces, found)
  if options.svg is some(file) {
    picture = drawing.draw(pieces, found, violations)
    io.save_or_print(file.path(), add => add(picture)) catch e {
      fail Failure.write_failed(e.unquoted())
    }
  }

  io.with_stdout(add => add(report.write(pieces, found, violations))) catch e {
    fail Failure.write_failed("the report is incomplete: {e.text()}")
  }

  found.passes()
}

fn report_error(exit_code: u8, message: Str) -> u8 {
  io.report(exit_code, "fallzone: {system.unquoted_line(message)}")
}

fn main() -> u8 {
  options = cli.read<Options>("fallzone") catch e { return cli.report(e) }
  passes = run(options) catch failure {
    return match failure {
      :bad_input(message) => report_error(2, message)
      :write_failed(message) => report_error(3, message)
    }
  }

  if passes { 0 } else { 1 }
}
