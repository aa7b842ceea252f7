// These tests run the real main on a simulated machine.
import json
import server/scenarios { CommandResult, run_command, write_file }
import ./samples { files }

const example = embed "../example/"
const example_report: Str = embed "../example/report.txt"

fn with_example(scene: fn()) {
  scenarios.run(main, autostart: false, () => {
    for (name, contents) in example { write_file("in/{name}", contents) }
    scene()
  })
}

fn write_records(input: Files) {
  write_file("in/instruments.csv", input.instruments)
  write_file("in/readings.csv", input.readings)
  write_file("in/transfers.csv", input.transfers)
  write_file("in/losses.csv", input.losses)
}

test "the example has suspects, so it exits with 1" with scenarios {
  with_example(() => {
    expect run_command("in") == CommandResult { exit_code: 1, stdout: example_report }
  })
}

test "the JSON has the example's findings" with scenarios {
  with_example(() => {
    run = run_command("in --json")
    expect run.exit_code == 1
    document = json.parse(run.stdout)
    expect document.at("disagreements").item(0).item(0).at("implied").int() == 4000
    expect document.at("disagreements").item(1).item(2).at("quantity").text()
      == "V3 at 2026-10-08 08:00"
    expect document.at("balances").item(2).at("unexplained").int() == 296
    expect document.at("withheld").item(0).at("to").json() == "null"
    expect document.at("quantities").item(10).at("reconciled").json() == "null"
    meter = document.at("quantities").item(12).at("measurements").item(0)
    expect meter.at("recorded").json() == "4400.000" and meter.at("correction").json() == "-400.000"
    expect meter.at("flagged").bool() and meter.at("standing").text() == "set_aside"
  })
}

test "sound records exit with 0, unless less is permitted" with scenarios {
  with_example(() => {
    write_records(files("A,@1,1000,G\nA,@3,970,G"))
    sound = run_command("in")
    expect sound.exit_code == 0
    expect sound.stdout.starts_with("1 closed balance, 0 disagreements, 0 flagged corrections,")

    strict = run_command("in --permit 1")
    expect strict.exit_code == 1
    expect strict.stdout.starts_with("1 closed balance, 0 disagreements, 2 flagged corrections,")
  })
}

// The gap is 4 standard deviations.
test "a suspect's chance is given as odds" with scenarios {
  with_example(() => {
    write_records(files("A,@1,1000,G\nA,@3,870,G", "", "A,@1,@3,10,10", "G,20,"))
    expect run_command("in").stdout.count("1 in 15787") == 3
  })
}

test "bad input exits with 2, and prints no report" with scenarios {
  with_example(() => {
    expect run_command("in --permit 0").exit_code == 2
    missing = "cellar: \"x/instruments.csv\": no such file or folder\n"
    expect run_command("x") == CommandResult { exit_code: 2, stderr: missing }

    write_records(files("A,@1,1000,laser"))
    unknown = "cellar: readings.csv:2: laser isn't in instruments.csv\n"
    expect run_command("in") == CommandResult { exit_code: 2, stderr: unknown }
  })
}

// Changes one byte of one of the example's files, or cuts the file off there.
test "damaged records are refused or reconciled" (file: u8, position: u16, new_byte: u8?) {
  var texts = ["instruments", "readings", "transfers", "losses"].map(name => {
    (_, contents) = example.first_where(each => each.0 == "{name}.csv") else panic("it's there")
    copy contents
  })

  edit damaged = texts[Int(file) % 4]
  index = Int(position) % damaged.size
  if new_byte is some(byte) { damaged[index] = byte } else { damaged.truncate(index) }

  [instruments, readings, transfers, losses] =
    texts.map(text => text.utf8_lossy()) else panic("there are four")
  records = read_records(Files { instruments, readings, transfers, losses }) catch _ { return }
  expect text_report(reconcile(Cellar.new(records), 3)).contains("Readings and reconciled volumes")
}
