// What the command prints for the waiting list, and for the upgrade of one wire.
import server/scenarios { CommandResult }
import ./main { report_for, run_in, usual }
import ./samples { Sketch, thin_and_medium }

with scenarios

test "the report has each decision, with a customer and an hour" {
  sketch = Sketch {
    customers: "Ada,far,A,home\nBola,far,B,home\nOld mill,far,C,mill\n",
    waiting: "Chidi,near,home\nDayo,side,lamp\nEmeka,far,lamp\n",
  }

  expected = """
    Modeled 3 customers over 2 hours, from 210.00 V at the plant to a minimum of 200.00 V.

    Already below the minimum:
      Old mill has 198.00 V at noon

    Approved 2 of 3 applicants.
    Each "at worst" leaves out later connections, which may lower it as far as the minimum.
      1. Chidi: refused.
           On A, Ada would have 198.00 V at dusk.
           On B, Bola would have 198.00 V at dusk.
           On C, Old mill would have 197.00 V at noon.
      2. Dayo: phase A. At worst, Dayo has 209.00 V at dusk.
      3. Emeka: phase A. At worst, Emeka has 200.00 V at dusk.

    Best upgrade: restring plant to near (100 m) with thick in place of thin, for 30,000 naira.
    It would admit 1 more.
      1. Chidi: phase B. At worst, Bola has 202.00 V at dusk.

    """

  expect report_for(sketch, usual) == expected
}

const example = embed "../example/"
const example_report: [u8] = embed "../example/report.txt"

// A thorough run also damages these files, and looks for a panic.
test "the example folder gives its report" {
  expect run_in(example, ". --min-volts 216.2")
    == CommandResult { stdout: example_report.utf8_lossy() }
}

test "the report warns that a later connection may lower an \"at worst\"" {
  sketch = Sketch {
    cables: thin_and_medium,
    wires: "plant,Market,200,Thin\n",
    loads: "hour,clinic,home,mill\n12:00,200,300,7000\n",
    waiting: "Clinic,Market,clinic\nAda home,Market,home\nEze home,Market,home\nMill,Market,mill\n",
  }

  expected = """
    Modeled 0 customers over 1 hour, from 230.00 V at the plant to a minimum of 200.00 V.

    Approved 4 of 4 applicants.
    Each "at worst" leaves out later connections, which may lower it as far as the minimum.
      1. Clinic: phase A. At worst, Clinic has 229.20 V at 12:00.
      2. Ada home: phase B. At worst, Ada home has 228.80 V at 12:00.
      3. Eze home: phase C. At worst, Eze home has 228.80 V at 12:00.
      4. Mill: phase A. At worst, Mill has 201.20 V at 12:00.

    """

  expect report_for(sketch, "village --min-volts 200") == expected
}

test "when no drop is allowed, only a load at the plant is approved" {
  sketch = Sketch {
    cables: thin_and_medium,
    wires: "plant,Market,100,Thin\n",
    loads: "hour,mill,lamp\n12:00,9000,0\n19:00,0,1\n",
    waiting: "Mill,plant,mill\nAda home,Market,lamp\n",
  }

  expected = """
    Modeled 0 customers over 2 hours, from 230.00 V at the plant to a minimum of 230.00 V.

    Approved 1 of 2 applicants.
      1. Mill: phase A. At worst, Mill has 230.00 V at 12:00.
      2. Ada home: refused.
           On A, Ada home would have 229.99 V at 19:00.
           On B, Ada home would have 229.99 V at 19:00.
           On C, Ada home would have 229.99 V at 19:00.

    No upgrade of one wire to a cable in cables.csv would admit anyone else.

    """

  expect report_for(sketch, "village --min-volts 230") == expected
}

test "an applicant needs the minimum even in an hour when they draw nothing" {
  sketch = Sketch {
    cables: "Thin,2,1000\n",
    wires: "plant,Market,250,Thin\nMarket,Church,250,Thin\n",
    loads: "hour,mill,lamp\n12:00,1200,0\n19:00,0,200\n",
    customers: "Corn mill,Church,A,mill\nRice mill,Church,B,mill\nOil mill,Church,C,mill\n",
    waiting: "Ada home,Market,lamp\nEze home,Church,lamp\n",
  }

  expected = """
    Modeled 3 customers over 2 hours, from 210.00 V at the plant to a minimum of 200.00 V.

    Already below the minimum:
      Corn mill has 198.00 V at 12:00
      Rice mill has 198.00 V at 12:00
      Oil mill has 198.00 V at 12:00

    Approved 1 of 2 applicants.
      1. Ada home: phase A. At worst, Ada home has 204.00 V at 12:00.
      2. Eze home: refused.
           On A, Eze home would have 198.00 V at 12:00.
           On B, Eze home would have 198.00 V at 12:00.
           On C, Eze home would have 198.00 V at 12:00.

    No upgrade of one wire to a cable in cables.csv would admit anyone else.

    """

  expect report_for(sketch, usual) == expected
}

test "a drop that's more than the plant gives isn't shown as a voltage" {
  sketch = Sketch { loads: "hour,smelter\nnoon,400000000\n", waiting: "Smelter,far,smelter\n" }
  expect report_for(sketch, usual).contains("On A, Smelter would have no voltage left at noon.")
}

test "a mill too far out has no voltage left on any phase" {
  sketch = Sketch {
    cables: thin_and_medium,
    wires: "plant,Farm,2000,Thin\n",
    loads: "hour,mill\n12:00,6000\n",
    waiting: "Mill,Farm,mill\n",
  }

  expected = """
    Modeled 0 customers over 1 hour, from 230.00 V at the plant to a minimum of 200.00 V.

    Approved 0 of 1 applicant.
      1. Mill: refused.
           On A, Mill would have no voltage left at 12:00.
           On B, Mill would have no voltage left at 12:00.
           On C, Mill would have no voltage left at 12:00.

    No upgrade of one wire to a cable in cables.csv would admit anyone else.

    """

  expect report_for(sketch, "village --min-volts 200") == expected
}

test "the report says when no upgrade helps" {
  sketch = Sketch { cables: "thin,5,100\n", waiting: "Mill,far,mill\n" }
  expect report_for(sketch, usual)
    .ends_with("\n\nNo upgrade of one wire to a cable in cables.csv would admit anyone else.\n")
}
