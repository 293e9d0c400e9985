// Which files the command takes, and what it says of the others.
import server/scenarios { CommandResult }
import ./main { report_for, run_on, usual }
import ./samples { Sketch, thin_and_medium, with_wishes }

with scenarios

test "a mistake in a file exits with 1" {
  sketch = Sketch { waiting: "Ada,moon,home\n" }
  expect run_on(sketch, usual)
    == CommandResult { exit_code: 1, stderr: "room: waiting.csv, line 2: no wire goes to moon\n" }
}

const noted = Sketch {
  cables: thin_and_medium,
  wires: "plant,Market,200,Thin\n",
  loads: "hour,mill,home\n12:00,7000,1000\n",
  customer_columns: "name,pole,phase,load,note",
}

test "two ditto marks exit with 1, and lose nobody" {
  customers = Sketch {
    ..noted,
    customers: "Ada home,Market,B,home,paid\nEze home,Market,C,home,\"\nMill,Market,A,mill,\"\n",
    waiting: "Musa home,Market,home\n",
  }

  waiting = Sketch {
    ..noted,
    waiting_columns: "name,pole,load,note\r",
    waiting: "Musa home,Market,home,paid\r\nOjo home,Market,home,\"\r\n"
      + "Garba home,Market,home,\"\r\n",
  }

  (file, sketch) = each(("customers.csv", customers), ("waiting.csv", waiting))
  message = "a quote isn't closed on this line, so a cell runs over more than one line"
  expect run_on(sketch, "village --min-volts 200")
    == CommandResult { exit_code: 1, stderr: "room: {file}, line 3: {message}\n" }
}

test "a note on one line may have quotes" {
  sketch = Sketch {
    ..noted,
    customers: "Ada home,Market,B,home,\"paid, in full\"\r\nEze home,Market,C,home,\"\"\"\"\r\n"
      + "Mill,Market,A,mill,\"\"\"\"\r\n",
    waiting_columns: with_wishes,
    waiting: "Musa home,Market,home,A\n",
  }

  expected = """
    Modeled 3 customers over 1 hour, from 230.00 V at the plant to a minimum of 200.00 V.

    Approved 1 of 1 applicant.
      1. Musa home: phase B. At worst, Musa home has 222.00 V at 12:00.

    """

  expect report_for(sketch, "village --min-volts 200") == expected
}
