// Which files the command takes, and what it says of the others.
import server/scenarios { CommandResult }
import ./main { files_of, report_for, run_in, run_on, usual }
import ./samples { Sketch, map_sheets, thin_and_medium, with_wishes }
import ./sheet { Sheet }

with scenarios

test "a mistake in a file exits with 1" {
  sketch = Sketch { waiting: "Ada,moon,home\n" }
  expect run_on(sketch, usual)
    == CommandResult { exit_code: 1, stderr: "room: waiting.csv, line 2: no wire goes to moon\n" }
}

test "a ring of wires exits with 1" {
  sketch = Sketch {
    cables: thin_and_medium,
    wires: "plant,Market,100,Thin\nplant,Church,100,Thin\nMarket,Church,100,Thin\n",
    loads: "hour,home\n19:00,400\n",
    waiting: "Ada home,Church,home\n",
  }

  stderr = "room: wires.csv, line 4: Church already has power, and wires can't form a ring\n"
  expect run_on(sketch, "village --min-volts 200") == CommandResult { exit_code: 1, stderr }
}

test "too much current exits with 1, at the applicant who takes it over the limit" {
  sketch = Sketch {
    cables: thin_and_medium,
    wires: "plant,Market,100,Thin\n",
    loads: "hour,city,lamp\n19:00,400000000,1\n",
    customers: "City,Market,A,city\n",
    waiting: "Ada home,Market,lamp\n",
  }

  stderr = "room: waiting.csv, line 2: the loads come to more than 2,000,000 amps\n"
  expect run_on(sketch, "village --min-volts 200") == CommandResult { exit_code: 1, stderr }
}

const noted = Sketch {
  cables: thin_and_medium,
  wires: "plant,Market,200,Thin\n",
  loads: "hour,mill,home\n12:00,7000,1000\n",
  customer_columns: "name,pole,phase,load,note",
}

test "two ditto marks exit with 1, and lose nobody" {
  customers = Sketch {
    ..noted,
    customers: "Ada home,Market,B,home,paid\nEze home,Market,C,home,\"\nMill,Market,A,mill,\"\n",
    waiting: "Musa home,Market,home\n",
  }

  waiting = Sketch {
    ..noted,
    waiting_columns: "name,pole,load,note\r",
    waiting: "Musa home,Market,home,paid\r\nOjo home,Market,home,\"\r\n"
      + "Garba home,Market,home,\"\r\n",
  }

  (file, sketch) = each(("customers.csv", customers), ("waiting.csv", waiting))
  message = "a quote isn't closed on this line, so a cell runs over more than one line"
  expect run_on(sketch, "village --min-volts 200")
    == CommandResult { exit_code: 1, stderr: "room: {file}, line 3: {message}\n" }
}

test "a note on one line may have quotes" {
  sketch = Sketch {
    ..noted,
    customers: "Ada home,Market,B,home,\"paid, in full\"\r\nEze home,Market,C,home,\"\"\"\"\r\n"
      + "Mill,Market,A,mill,\"\"\"\"\r\n",
    waiting_columns: with_wishes,
    waiting: "Musa home,Market,home,A\n",
  }

  expected = """
    Modeled 3 customers over 1 hour, from 230.00 V at the plant to a minimum of 200.00 V.

    Approved 1 of 1 applicant.
      1. Musa home: phase B. At worst, Musa home has 222.00 V at 12:00.

    """

  expect report_for(sketch, "village --min-volts 200") == expected
}

fn as_a_spreadsheet_saves(plain: Sheet) -> Sheet {
  Sheet { ..plain, text: "\u{feff}" + plain.text.replace("\n", "\r\n") + "\r\n" }
}

test "every file may have a byte-order mark, CR LF and a blank last line" {
  sketch = Sketch {
    cables: "Thin,2,1000\nMedium,1,2000\nThick,0.5,2000\n",
    wires: "Board,School,250,Thin\nplant,Market,250,Thin\nplant,Board,10,Thick\n",
    loads: "hour,mill\n12:00,3000\n",
    waiting: "Corn mill,Market,mill\nRice mill,School,mill\n",
  }

  expected = """
    Modeled 0 customers over 1 hour, from 210.00 V at the plant to a minimum of 200.00 V.

    Approved 0 of 2 applicants.
      1. Corn mill: refused.
           On A, Corn mill would have 195.00 V at 12:00.
           On B, Corn mill would have 195.00 V at 12:00.
           On C, Corn mill would have 195.00 V at 12:00.
      2. Rice mill: refused.
           On A, Rice mill would have 194.85 V at 12:00.
           On B, Rice mill would have 194.85 V at 12:00.
           On C, Rice mill would have 194.85 V at 12:00.

    Best upgrade: restring Board to School (250 m) with Medium in place of Thin, for 500,000 naira.
    It would admit 1 more.
      2. Rice mill: phase A. At worst, Rice mill has 202.35 V at 12:00.

    """

  saved = map_sheets(sketch.sheets(), as_a_spreadsheet_saves)
  expect run_in(files_of(saved), usual) == CommandResult { stdout: expected }
}
