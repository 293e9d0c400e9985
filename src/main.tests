// These tests run the real main on a simulated machine.
import server/scenarios { CommandResult, run_command, start_command }
import ./samples { Sketch }
import ./village { Sheets }

const usual = "village --plant-volts 210 --min-volts 200"

// Runs a test's commands on a machine that has a sketch's files in the folder village.
fn with_village(sketch: Sketch, scene: fn()) {
  Sheets { cables, wires, customers, waiting, .. } = sketch.sheets()
  scenarios.run(
    main,
    autostart: false,
    files: [
      ("village/cables.csv", cables.text),
      ("village/wires.csv", wires.text),
      ("village/loads.csv", sketch.loads),
      ("village/customers.csv", customers.text),
      ("village/waiting.csv", waiting.text),
    ],
    scene,
  )
}

test "the report has each decision, with a customer and an hour" with scenarios {
  sketch = Sketch {
    customers: "Ada,far,A,home\nBola,far,B,home\nOld mill,far,C,mill\n",
    waiting: "Chidi,near,home\nDayo,side,lamp\nEmeka,far,lamp\n",
  }

  expected = """
    Modeled 3 customers over 2 hours, from 210.00 V at the plant to a minimum of 200.00 V.

    Already below the minimum:
      Old mill has 198.00 V at noon

    Approved 2 of 3 applicants.
      1. Chidi: refused.
           On A, Ada would have 198.00 V at dusk.
           On B, Bola would have 198.00 V at dusk.
           On C, Old mill would have 197.00 V at noon.
      2. Dayo: phase A. At worst, Dayo has 209.00 V at dusk.
      3. Emeka: phase A. At worst, Emeka has 200.00 V at dusk.

    Best upgrade: restring plant to near (100 m) with thick in place of thin, for 30,000 naira.
    It would admit 1 more.
      1. Chidi: phase B. At worst, Bola has 202.00 V at dusk.

    """

  with_village(sketch, () => {
    expect run_command(usual) == CommandResult { stdout: expected }
  })
}

const example = embed "../example/"
const example_report: [u8] = embed "../example/report.txt"

// A thorough run also damages these files, and looks for a panic.
test "the example folder gives its report" with scenarios {
  scenarios.run(main, autostart: false, files: example, () => {
    expect run_command(". --min-volts 216.2")
      == CommandResult { stdout: example_report.utf8_lossy() }
  })
}

test "nobody is waiting, and the plant has its usual voltage" with scenarios {
  expected = """
    Modeled 0 customers over 2 hours, from 230.00 V at the plant to a minimum of 216.20 V.

    Approved 0 of 0 applicants.

    """

  with_village(Sketch {}, () => {
    expect run_command("village --min-volts 216.2") == CommandResult { stdout: expected }
  })
}

test "a drop that's more than the plant gives isn't shown as a voltage" with scenarios {
  sketch = Sketch { loads: "hour,smelter\nnoon,400000000\n", waiting: "Smelter,far,smelter\n" }
  with_village(sketch, () => {
    expect run_command(usual).stdout.contains("On A, Smelter would have no voltage left at noon.")
  })
}

test "the report says when no upgrade helps" with scenarios {
  with_village(Sketch { cables: "thin,5,100\n", waiting: "Mill,far,mill\n" }, () => {
    expect run_command(usual).stdout
      .ends_with("\n\nNo upgrade of one wire to a cable in cables.csv would admit anyone else.\n")
  })
}

test "a mistake in a file exits with 1" with scenarios {
  with_village(Sketch { waiting: "Ada,moon,home\n" }, () => {
    expect run_command(usual)
      == CommandResult { exit_code: 1, stderr: "room: waiting.csv, line 2: no wire goes to moon\n" }
  })
}

test "a missing file or a bad option exits with 2" with scenarios {
  with_village(Sketch {}, () => {
    missing = "room: \"town/cables.csv\": no such file or folder\n"
    expect run_command("town --min-volts 200") == CommandResult { exit_code: 2, stderr: missing }
    for (arguments, message) in [
      ("village", "--min-volts"),
      ("village --min-volts 0", "has to be from 0.01 to 1,000,000"),
      ("village --min-volts 231", "--min-volts is above --plant-volts"),
    ] {
      refusal = run_command(arguments)
      expect refusal.exit_code == 2 and refusal.stdout == "" and refusal.stderr.contains(message)
    }
  })
}

test "a reader that goes away ends the tool with 141" with scenarios {
  with_village(Sketch {}, () => {
    process = start_command(usual)
    process.close_output()
    expect process.wait_for_exit(1m) == 141
  })
}
