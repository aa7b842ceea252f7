// What the command does with calibrations.csv.

import file_details
import server/scenarios { CommandResult, main_host, run_command, write_file }
import ../records { Files }
import ../samples { calibrated, files }
import ./running { example_files, example_report, expect_report, run, run_json, with_records }

with scenarios

test "an adjusted figure is shown beside its original, and only the rest is a correction" {
  readings = """
    A,@1,20000,radar\nA,@2,15000,radar\nA,@3,11000,radar\nA,@4,8000,radar
    B,@1,1000,radar\nB,@3,10000,radar
    """
  transfers = """
    T1,2026-10-01 12:00,A,B,5100,meter,,,,
    T2,2026-10-02 12:00,A,B,4980,meter,4000,hose,0,3
    T3,2026-10-03 12:00,A,outside,3000,meter,,,,
    """
  recorded = files(readings, transfers, "", "radar,10,\nmeter,1,0.2\nhose,1,0.2")
  input = calibrated(recorded, "meter,2026-10-01 12:00,2026-10-03 12:00,2")
  expect_report("calibrated_meter.txt", input, exit_code: 1)

  suspect = run_json(input).at("disagreements").item(0).item(0).json().words().list().join("")
  expect suspect.contains(`"recorded":4980.000,"adjusted":4882.353,"implied"`)
}

fn two_gauges(calibrations: Str) -> Files {
  readings = "A,@1,4950,radar\nA,@1,5000,dip\nA,@2,5002.5,radar"
  calibrated(files(readings, instruments: "radar,1,0.2\ndip,25,"), calibrations)
}

test "in the JSON, only what's adjusted says so" {
  expect_report("calibrated_radar.json", two_gauges("radar,@2,,0.05\nradar,,@2,-1"), "--json")
}

test "calibrations that cover no figure change nothing" {
  input = calibrated(example_files(), each("", "meter,2030-01-01 00:00,,5"))
  expect run(input) == CommandResult { exit_code: 1, stdout: example_report }
  expect run(input, "--json") == run(example_files(), "--json")
}

test "calibrations that overlap are refused" {
  overlap = "cellar: calibrations.csv:4: this overlaps an earlier row for radar\n"
  expect run(two_gauges("radar,,@5,1\ndip,,,-0.5\nradar,@4,,2"))
    == CommandResult { exit_code: 2, stderr: overlap }
}

type Unreadable = not_text | folder | broken_link

test "calibrations that are there but can't be read are refused" {
  with_records(example_files(), () => {
    match each(Unreadable.all) {
      :not_text => write_file("in/calibrations.csv", [u8(0xff)])
      :folder => write_file("in/calibrations.csv/inside", "")
      :broken_link => main_host().edit_disk(disk => {
        with Fs, Disk, FileInfo, FileControl = edit disk {
          file_details.make_symlink("gone", "in/calibrations.csv")
        }
      })
    }

    outcome = run_command("in")
    expect outcome.exit_code == 2 and outcome.stdout.is_empty()
    expect outcome.stderr.contains("calibrations.csv")
  })
}
