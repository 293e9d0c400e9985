// Runs the real main on a simulated machine. The tests here are of its options and exit codes, and
// each of the main_*.tests has another subject.
import server/scenarios { CommandResult, run_command, start_command }
import ./samples { Sketch }
import ./village { Sheets }

with scenarios

pub const usual = "village --plant-volts 210 --min-volts 200"

// Returns the path and the contents of each file, for a folder called village.
pub fn files_of(sheets: Sheets) -> List<(Str, [u8])> {
  [
    ("village/cables.csv", sheets.cables.text),
    ("village/wires.csv", sheets.wires.text),
    ("village/loads.csv", sheets.loads.text),
    ("village/customers.csv", sheets.customers.text),
    ("village/waiting.csv", sheets.waiting.text),
  ]
}

// Runs the command on a machine that has these files.
pub fn run_in(files: [(Str, [u8])], arguments: Str) -> CommandResult {
  var ended: CommandResult? = none
  scenarios.run(main, autostart: false, files: files, () => { ended = run_command(arguments) })
  ended else panic("the command was run")
}

pub fn run_on(sketch: Sketch, arguments: Str) -> CommandResult {
  run_in(files_of(sketch.sheets()), arguments)
}

// Returns what a command prints, and expects it to succeed without a message.
pub fn report_for(sketch: Sketch, arguments: Str) -> Text {
  ended = run_on(sketch, arguments)
  expect (ended.exit_code, ended.stderr) == (0, "")
  ended.stdout
}

test "nobody is waiting, and the plant has its usual voltage" {
  expected = """
    Modeled 0 customers over 2 hours, from 230.00 V at the plant to a minimum of 216.20 V.

    Approved 0 of 0 applicants.

    """

  expect report_for(Sketch {}, "village --min-volts 216.2") == expected
}

test "a missing file or a bad option exits with 2" {
  missing = "room: \"town/cables.csv\": no such file or folder\n"
  expect run_on(Sketch {}, "town --min-volts 200")
    == CommandResult { exit_code: 2, stderr: missing }
  for (arguments, message) in [
    ("village", "--min-volts"),
    ("village --min-volts 0", "has to be from 0.01 to 1,000,000"),
    ("village --min-volts 231", "--min-volts is above --plant-volts"),
  ] {
    refusal = run_on(Sketch {}, arguments)
    expect refusal.exit_code == 2 and refusal.stdout == "" and refusal.stderr.contains(message)
  }
}

test "a budget that isn't a whole number up to a trillion is a bad option" {
  for budget in [
    "1000.50", "5.0", "-1", "1000000000001", "99999999999999999999", "1,000", "1_000", "1e3",
    "0x10", "",
  ] {
    refusal = run_on(Sketch {}, "{usual} --budget {budget}")
    expect refusal.exit_code == 2 and refusal.stdout == "" and refusal.stderr.contains("--budget")
  }
}

test "a reader that goes away ends the tool with 141" {
  scenarios.run(main, autostart: false, files: files_of(Sketch {}.sheets()), () => {
    process = start_command(usual)
    process.close_output()
    expect process.wait_for_exit(1m) == 141
  })
}
