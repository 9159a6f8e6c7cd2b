// ration-check FOLDER --month 2026-03
//
// Reads a district's records, and prints the reasons for a second look at any of its shops.
import cli
import io
import system
import time { YearMonth }
import ./district
import ./report
import ./review
import ./thresholds { Thresholds }

// Checks a month of ration shops' returns. FOLDER holds shops.csv, closures.csv, entitlements.csv,
// stock.csv, deliveries.csv and returns.csv. Exits with 1 if a shop needs a second look.
data Options {
  folder: cli.File,
  month: YearMonth,  // the month to review, such as 2026-03
  thresholds: Thresholds,
  top: report.Top?,  // print the evidence for just the first N shops in the table of ranks
}

Options is cli.Cli { folder as "FOLDER", month as "--month YYYY-MM" }

const nothing_found: u8 = 0
const second_look: u8 = 1
const bad_input: u8 = 2
const output_lost: u8 = 3

fn complain(exit_code: u8, message: Str) -> u8 {
  io.report(exit_code, "ration-check: {system.unquoted_line(message)}")
}

pub fn main() -> u8 {
  options = cli.read<Options>("ration-check") catch e { return cli.report(e) }
  folder = options.folder.path()
  records = district.load(sheet => io.read_text("{folder}/{sheet.file}")) catch e {
    match e {
      io.Error(failure) => _ = complain(bad_input, failure.unquoted())
      district.BadInput(bad) => for problem in bad.problems { _ = complain(bad_input, problem) }
    }

    return bad_input
  }

  outcome = review.run(records, options.month, options.thresholds)
    else return complain(bad_input, "returns.csv has no returns for {options.month}")
  io.write_stdout(report.text(outcome, options.top)) catch e {
    return complain(output_lost, "the report is incomplete: {e}")
  }

  if outcome.findings.is_empty() { nothing_found } else { second_look }
}
