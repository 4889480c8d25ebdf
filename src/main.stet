// fallzone PLAN RULES [--svg FILE]
//
// Only this module reads or writes anything.
import cli
import io
import system
import ./audit
import ./drawing
import ./input
import ./report

// Finds the illegal overlaps of the fall zones in a playground's site plan. Exits with 0 if the
// plan passes, 1 if it fails, 2 for bad input, and 3 if the output can't be written.
data Options {
  plan: cli.File,   // the site plan, as JSON
  rules: cli.File,  // the rules table, as JSON
  svg: cli.File?,   // also draw the plan and its zones in this file
}

Options is cli.Cli { plan as "PLAN", rules as "RULES" }

// The ways that a run can end with no verdict. Each holds the message for the user.
type Failure = bad_input(Text) | write_failed(Text)

fn load<T: Owned>(file: cli.File, parse: fn([u8]) -> T fails input.Invalid) -> T {
  source = io.reader(file.path()).read_all() catch e { fail Failure.bad_input(e.unquoted()) }
  parse(source) catch e { fail Failure.bad_input("{file}: {e.message}") }
}

fn refuse_to_overwrite(output: cli.File, options: Options) {
  is_input = (io.is_same_file(output.path(), options.plan.path())
      or io.is_same_file(output.path(), options.rules.path())) catch e {
    fail Failure.write_failed(e.unquoted())
  }

  if is_input {
    fail Failure.bad_input("{output}: the drawing would overwrite an input")
  }
}

fn print_report(text: Str) {
  claim if succeeds { io.printed() == text.bytes }

  io.with_stdout(add => add(text)) catch e {
    fail Failure.write_failed("the report is incomplete: {e.text()}")
  }
}

// Returns whether the plan passes.
fn run(options: Options) -> Bool {
  // What's audited is what was read.
  claim before audit.audit(plan, book) {
    (any input.read_plan(_) returned site { site == plan })
      and any input.read_rules(_) returned table { table == book }
  }

  // An outline that only retraces itself has no inside, so a piece in its middle would pass.
  claim before audit.audit(plan, _) { input.retraces_nothing(plan) }

  // With corners in a smaller unit than metres, every gap would look wide enough.
  claim before audit.audit(plan, _) {
    every piece in plan.pieces { input.has_likely_size(piece.outline) }
  }

  // There's only a verdict once the whole report of that audit is printed.
  claim if succeeds {
    any audit.audit(plan, _) returned found {
      result == found.passes() and any print_report(text) returned _ {
        text == report.write(plan.pieces, found, report.violations(plan, found))
      }
    }
  }

  plan = load(options.plan, input.read_plan)
  book = load(options.rules, input.read_rules)
  if options.svg is some(file) { refuse_to_overwrite(file, options) }
  found = audit.audit(plan, book)
  violations = report.violations(plan, found)
  if options.svg is some(file) {
    picture = drawing.draw(plan, found, violations)
    io.save_or_print(file.path(), add => add(picture)) catch e {
      fail Failure.write_failed(e.unquoted())
    }
  }

  print_report(report.write(plan.pieces, found, violations))
  found.passes()
}

fn report_error(exit_code: u8, message: Str) -> u8 {
  io.report(exit_code, "fallzone: {system.unquoted_line(message)}")
}

fn main() -> u8 {
  claim not (cli.read<Options> returned _) or run called
  claim if run returned true { result == 0 }
  claim if run returned false { result == 1 }
  claim if run failed _ { result == 2 or result == 3 }

  options = cli.read<Options>("fallzone") catch e { return cli.report(e) }
  passes = run(options) catch failure {
    return match failure {
      :bad_input(message) => report_error(2, message)
      :write_failed(message) => report_error(3, message)
    }
  }

  if passes { 0 } else { 1 }
}
