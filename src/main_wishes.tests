// What the command prints when applicants ask for a phase.
import server/scenarios { CommandResult }
import ./main { report_for, run_on, usual }
import ./samples { Sketch, thin_and_medium, with_wishes }

with scenarios

const market = Sketch {
  cables: "Thin,5,1000\nThick,1,3000\n",
  wires: "plant,Market,100,Thin\nMarket,Church,100,Thin\n",
  loads: "hour,home,shop,mill\n12:00,200,1000,8000\n19:00,400,600,0\n",
  waiting_columns: with_wishes,
}

test "a wish that's met is reported, with the worst on its phase" {
  sketch = Sketch {
    ..market,
    customers: "Bello home,Church,B,home\n",
    waiting: "Ada home,Market,home,B\n",
  }

  expected = """
    Modeled 1 customer over 2 hours, from 230.00 V at the plant to a minimum of 200.00 V.

    Approved 1 of 1 applicant.
      1. Ada home: phase B, as wanted. At worst, Bello home has 224.00 V at 19:00.

    """

  expect report_for(sketch, "village --min-volts 200") == expected
}

test "a wish that has no room isn't mentioned" {
  sketch = Sketch {
    ..market,
    customers: "Barber,Church,A,shop\nTailor,Church,A,shop\nWelder,Church,A,shop\n",
    waiting: "Ada home,Market,home,A\n",
  }

  expected = """
    Modeled 3 customers over 2 hours, from 230.00 V at the plant to a minimum of 200.00 V.

    Approved 1 of 1 applicant.
      1. Ada home: phase B. At worst, Ada home has 228.00 V at 19:00.

    """

  expect report_for(sketch, "village --min-volts 200") == expected
}

test "a wish is met at the minimum itself, and not with a watt more" {
  sketch = Sketch {
    cables: thin_and_medium,
    wires: "plant,Market,250,Thin\n",
    loads: "hour,shop,freezer,home\n12:00,1000,1001,200\n",
    customers: "Barber,Market,B,shop\nAda home,Market,A,home\n",
    waiting_columns: with_wishes,
    waiting: "Freezer,Market,freezer,B\nTailor,Market,shop,B\n",
  }

  expected = """
    Modeled 2 customers over 1 hour, from 210.00 V at the plant to a minimum of 200.00 V.

    Approved 2 of 2 applicants.
    Each "at worst" leaves out later connections, which may lower it as far as the minimum.
      1. Freezer: phase C. At worst, Freezer has 204.99 V at 12:00.
      2. Tailor: phase B, as wanted. At worst, Tailor has 200.00 V at 12:00.

    """

  expect report_for(sketch, usual) == expected
}

test "wishes can be in any column, and count for those behind" {
  sketch = Sketch {
    ..market,
    waiting_columns: "name,wanted_phase,pole,load",
    waiting: "Ada home, c ,Church,home\nEze home,C,Church,home\nMusa home,,Church,home\n"
      + "Barber,b,Market,shop\nOjo home, ,Church,home\n",
  }

  expected = """
    Modeled 0 customers over 2 hours, from 230.00 V at the plant to a minimum of 200.00 V.

    Approved 5 of 5 applicants.
    Each "at worst" leaves out later connections, which may lower it as far as the minimum.
      1. Ada home: phase C, as wanted. At worst, Ada home has 226.00 V at 19:00.
      2. Eze home: phase C, as wanted. At worst, Eze home has 222.00 V at 19:00.
      3. Musa home: phase A. At worst, Musa home has 226.00 V at 19:00.
      4. Barber: phase B, as wanted. At worst, Barber has 225.00 V at 12:00.
      5. Ojo home: phase B. At worst, Ojo home has 223.00 V at 12:00.

    """

  expect report_for(sketch, "village --min-volts 200") == expected
}

test "an upgrade meets a wish" {
  sketch = Sketch {
    ..market,
    wires: "plant,Market,100,Thin\n",
    customers: "Bello home,Market,C,home\n",
    waiting: "Mill,Market,mill,C\nAda home,Market,home,C\n",
  }

  expected = """
    Modeled 1 customer over 2 hours, from 230.00 V at the plant to a minimum of 200.00 V.

    Approved 1 of 2 applicants.
      1. Mill: refused.
           On A, Mill would have 190.00 V at 12:00.
           On B, Mill would have 190.00 V at 12:00.
           On C, Mill would have 189.00 V at 12:00.
      2. Ada home: phase C, as wanted. At worst, Ada home has 226.00 V at 19:00.

    Best upgrade: restring plant to Market (100 m) with Thick in place of Thin, for 300,000 naira.
    It would admit 1 more.
      1. Mill: phase C, as wanted. At worst, Mill has 221.60 V at 12:00.

    """

  expect report_for(sketch, "village --min-volts 200") == expected
}

test "a budget's list meets a wish" {
  sketch = Sketch {
    ..market,
    customers: "Bello home,Church,B,home\n",
    waiting: "Mill,Church,mill,B\nRice mill,Church,mill,\n",
  }

  expected = """
    Modeled 1 customer over 2 hours, from 230.00 V at the plant to a minimum of 200.00 V.

    Approved 0 of 2 applicants.
      1. Mill: refused.
           On A, Mill would have 150.00 V at 12:00.
           On B, Mill would have 148.00 V at 12:00.
           On C, Mill would have 150.00 V at 12:00.
      2. Rice mill: refused.
           On A, Rice mill would have 150.00 V at 12:00.
           On B, Rice mill would have 148.00 V at 12:00.
           On C, Rice mill would have 150.00 V at 12:00.

    Within 600,000 naira: restring 2 wires (200 m), for 600,000 naira.
      plant to Market (100 m): Thick in place of Thin, 300,000 naira.
      Market to Church (100 m): Thick in place of Thin, 300,000 naira.
    It would admit 2 more.
    Each "at worst" leaves out later connections, which may lower it as far as the minimum.
      1. Mill: phase B, as wanted. At worst, Mill has 213.60 V at 12:00.
      2. Rice mill: phase A. At worst, Rice mill has 214.00 V at 12:00.

    """

  expect report_for(sketch, "village --min-volts 200 --budget 600000") == expected
}

test "wanted_phase is ignored in customers.csv" {
  sketch = Sketch {
    ..market,
    customer_columns: "name,pole,phase,load,wanted_phase",
    customers: "Bello home,Church,A,home,any\nBarber,Market,B,shop,C\n",
    waiting: "Ada home,Church,home,\n",
  }

  expected = """
    Modeled 2 customers over 2 hours, from 230.00 V at the plant to a minimum of 200.00 V.

    Approved 1 of 1 applicant.
      1. Ada home: phase C. At worst, Ada home has 226.00 V at 19:00.

    """

  expect report_for(sketch, "village --min-volts 200") == expected
}

test "a wish that isn't a phase exits with 1" {
  sketch = Sketch {
    ..market,
    wires: "plant,Market,100,Thin\n",
    waiting: "Ada home,Market,home,A\nEze home,Market,home,AB\n",
  }

  stderr = "room: waiting.csv, line 3: wanted_phase: has to be A, B, C or blank\n"
  expect run_on(sketch, "village --min-volts 200") == CommandResult { exit_code: 1, stderr }
}
