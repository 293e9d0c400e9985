// room FOLDER --min-volts VOLTS [--plant-volts VOLTS] [--budget NAIRA]
import cli
import io
import system
import ./budget { Budget, restring_within }
import ./folder { read_village }
import ./plan { Plan }
import ./report { report, report_within }
import ./sheet
import ./supply { Supply, Volts }

// Decides which applicants a minigrid can connect and on which phase, and finds the cable upgrade
// that would admit more. FOLDER has cables.csv, wires.csv, loads.csv, customers.csv and
// waiting.csv.
data Options {
  folder: cli.File,
  min_volts: Volts,  // the lowest voltage that a customer may get
  plant_volts: Volts = 230,  // the voltage at the plant, from a phase to neutral
  budget: Budget?,  // list wires to restring for at most this much, in place of the one upgrade
} where min_volts <= plant_volts, "--min-volts is above --plant-volts"

Options is cli.Cli {
  folder as "FOLDER",
  min_volts as "--min-volts VOLTS",
  plant_volts as "--plant-volts VOLTS",
  budget as "--budget NAIRA"
}

// Prints the message on standard error, with any control characters escaped, and returns the code.
fn report_error(exit_code: u8, message: Str) -> u8 {
  io.report(exit_code, "room: {system.unquoted_line(message)}")
}

fn main() -> u8 {
  options = cli.read<Options>("room") catch e { return cli.report(e) }
  supply = Supply { source: options.plant_volts, minimum: options.min_volts }
  village = read_village(supply, options.folder.path()) catch e {
    return match e {
      sheet.Mistake(mistake) => report_error(1, mistake.text())
      io.Error(reason) => report_error(2, "{reason}")
    }
  }

  plan = Plan.of(village)
  text = if options.budget is some(budget) {
    report_within(village, plan, budget, restring_within(village, plan, budget))
  } else {
    report(village, plan)
  }

  io.with_stdout(add => add(text)) catch e {
    return report_error(3, "the output is incomplete: {e.text()}")
  }

  0
}
