// Reads a folder of records, and prints their reconciliation.

import cli
import io
import system
import ./cellar { Cellar }
import ./export { json_report }
import ./ledger { Permit }
import ./reconcile { reconcile }
import ./records { Files, read_records }
import ./report { text_report }

// Reconciles a cellar's tank gauges and flow meters, and names the measurements most likely to be
// wrong. FOLDER has instruments.csv, readings.csv, transfers.csv and losses.csv, and may have
// calibrations.csv. Exits with 1 if anything is suspect or flagged.
data Options {
  folder: cli.File,
  permit: Permit = 3,  // flag a correction of more than N times its uncertainty
  json: Bool,          // print JSON in place of the report
}

Options is cli.Cli { folder as "FOLDER", permit as "--permit N" }

fn read_files(folder: Path) -> Files {
  optional: Path = "{folder}/calibrations.csv"
  Files {
    instruments: io.read_text("{folder}/instruments.csv"),
    readings: io.read_text("{folder}/readings.csv"),
    transfers: io.read_text("{folder}/transfers.csv"),
    losses: io.read_text("{folder}/losses.csv"),
    // A link that leads nowhere exists, so it's refused, and isn't taken for no calibrations.
    calibrations: if io.exists(optional) { some(io.read_text(optional)) } else { none },
  }
}

fn report_error(exit_code: u8, message: Str) -> u8 {
  io.report(exit_code, "cellar: {system.unquoted_line(message)}")
}

fn main() -> u8 {
  options = cli.read<Options>("cellar") catch e { return cli.report(e) }
  files = read_files(options.folder.path()) catch e { return report_error(2, "{e}") }
  records = read_records(files) catch e { return report_error(2, "{e.place}: {e.problem}") }
  outcome = reconcile(Cellar.new(records), options.permit)
  output = if options.json { json_report(outcome) } else { text_report(outcome) }
  io.with_stdout(print => print(output)) catch e {
    return report_error(3, "the output is incomplete: {e}")
  }

  if outcome.needs_attention() { 1 } else { 0 }
}
