// Reads a folder of records, and prints their reconciliation.

import cli
import io
import system
import ./cellar { Cellar }
import ./export { json_instruments, json_report }
import ./instruments { assess_instruments }
import ./ledger { Permit }
import ./reconcile { reconcile }
import ./records { Files, read_records }
import ./report { text_instruments, text_report }
import ./stock { stock_account }

// Reconciles a cellar's tank gauges and flow meters, and names the measurements most likely to be
// wrong. FOLDER has instruments.csv, readings.csv, transfers.csv and losses.csv, and may have
// calibrations.csv. Exits with 1 if anything is suspect or flagged.
data Options {
  folder: cli.File,
  permit: Permit = 3,  // flag a correction of more than N times its uncertainty
  instruments: Bool,   // say which instruments are off throughout, and exit with 1 if any is
  stock: Bool,         // add a stock account to the report, with one line for each vat
  json: Bool,          // print JSON in place of the report
}

Options is cli.Cli { folder as "FOLDER", permit as "--permit N" }

fn read_files(folder: Path) -> Files {
  optional: Path = "{folder}/calibrations.csv"
  Files {
    instruments: io.read_text("{folder}/instruments.csv"),
    readings: io.read_text("{folder}/readings.csv"),
    transfers: io.read_text("{folder}/transfers.csv"),
    losses: io.read_text("{folder}/losses.csv"),
    // A link that leads nowhere exists, so it's refused, and isn't taken for no calibrations.
    calibrations: if io.exists(optional) { some(io.read_text(optional)) } else { none },
  }
}

fn report_error(exit_code: u8, message: Str) -> u8 {
  io.report(exit_code, "cellar: {system.unquoted_line(message)}")
}

// What to print, and whether any of it needs attention.
fn answer(cellar: Cellar, options: Options) -> (Text, Bool) {
  if options.instruments {
    assessments = assess_instruments(cellar)
    output = if options.json {
      json_instruments(assessments)
    } else {
      text_instruments(assessments)
    }

    return (output, assessments.any(each => each.verdict is :off(_, _)))
  }

  outcome = reconcile(cellar, options.permit)
  stock = if options.stock { some(stock_account(cellar.vats, outcome)) } else { none }
  output = if options.json { json_report(outcome, stock) } else { text_report(outcome, stock) }
  (output, outcome.needs_attention())
}

fn main() -> u8 {
  options = cli.read<Options>("cellar") catch e { return cli.report(e) }
  if options.stock and options.instruments {
    return cli.report(cli.invalid("cellar", "--stock can't be used with --instruments"))
  }

  files = read_files(options.folder.path()) catch e { return report_error(2, "{e}") }
  records = read_records(files) catch e { return report_error(2, "{e.place}: {e.problem}") }
  (output, needs_attention) = answer(Cellar.new(records), options)
  io.with_stdout(print => print(output)) catch e {
    return report_error(3, "the output is incomplete: {e}")
  }

  if needs_attention { 1 } else { 0 }
}
