// owners [FILE] [--chains N] [--omit-below AMOUNT]
//
// Reads a case from the named file, or from standard input, and prints who has to be declared.
import cli
import io
import system
import ./case_file
import ./fraction { Fraction }
import ./notation
import ./report

// Lists the people who must be declared as a company's ultimate owners.
data Options {
  file: cli.File?,    // the case, in JSON (standard input if there's none)
  chains: Size = 10,  // list each reportable person's N largest chains, and add up the rest
  // leave out cleared people, and gaps that can't change the list, below AMOUNT (as in 1% or 1/200)
  omit_below: Amount?,
}

Options is cli.Cli {
  file as "FILE", chains as "--chains N", omit_below as "--omit-below AMOUNT"
}

// Written as in a case.
data Amount { value: Fraction }

Amount is Shown {
  fn text(self) -> Text { "{@value.numerator}/{@value.denominator}" }
}

Amount is FromText {
  misfit = `must be like "1%" or "1/200", and can't be over 100%`

  fn read(text: Str) -> Amount? {
    value = try notation.parse(text)
    if value.exceeds(Fraction.one()) { return none }
    Amount { value }
  }
}

// Prints the message on standard error, with any control characters escaped, and returns the code.
fn report_error(exit_code: u8, message: Str) -> u8 {
  io.report(exit_code, "owners: {system.unquoted_line(message)}")
}

fn main() -> u8 {
  options = cli.read<Options>("owners") catch e { return cli.report(e) }
  contents = io.reader_or_stdin(options.file?.path()).read_all() catch e {
    return report_error(2, "{e}")
  }

  found = case_file.assess_file(contents) catch e { return report_error(1, e.message) }
  omit_below = options.omit_below?.value else Fraction.zero()
  io.with_stdout(print => print(report.write(found, options.chains, omit_below))) catch e {
    return report_error(3, "the output is incomplete: {e}")
  }

  0
}
