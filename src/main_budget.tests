// What the command prints with a budget.
import server/scenarios
import ./main { report_for, usual }
import ./samples { Sketch, thin_and_medium }

with scenarios

const three_cables = "Thin,2,1000\nMedium,1,2000\nThick,0.5,5000\n"

test "the report ends with the waiting list if nobody needs the budget" {
  sketch = Sketch {
    cables: three_cables,
    wires: "plant,Market,100,Thin\n",
    loads: "hour,home\n19:00,400\n",
    customers: "Barber,Market,A,home\n",
    waiting: "Home,Market,home\n",
  }

  expected = """
    Modeled 1 customer over 1 hour, from 210.00 V at the plant to a minimum of 200.00 V.

    Approved 1 of 1 applicant.
      1. Home: phase B. At worst, Home has 209.20 V at 19:00.

    """

  expect report_for(sketch, "{usual} --budget 0") == expected
}

test "four new spans admit a mill, and a naira less helps nobody" {
  sketch = Sketch {
    cables: "ABC 16,1.91,2100\nABC 25,1.2,3000\nABC 35,0.868,4000\n"
      + "ABC 50,0.641,5400\nABC 70,0.443,7300\n",
    wires: "plant,P1,40,ABC 16\nP1,P2,40,ABC 16\nP2,P3,40,ABC 16\n"
      + "P3,P4,40,ABC 16\nP4,P5,40,ABC 16\nP5,P6,40,ABC 16\n",
    loads: "hour,mill\n10:00,5000\n19:00,0\n",
    waiting: "Mill,P6,mill\n",
  }

  start = """
    Modeled 0 customers over 2 hours, from 230.00 V at the plant to a minimum of 216.20 V.

    Approved 0 of 1 applicant.
      1. Mill: refused.
           On A, Mill would have 208.79 V at 10:00.
           On B, Mill would have 208.79 V at 10:00.
           On C, Mill would have 208.79 V at 10:00.
    """

  enough = """
    Within 640,000 naira: restring 4 wires (160 m), for 640,000 naira.
      plant to P1 (40 m): ABC 35 in place of ABC 16, 160,000 naira.
      P1 to P2 (40 m): ABC 35 in place of ABC 16, 160,000 naira.
      P2 to P3 (40 m): ABC 35 in place of ABC 16, 160,000 naira.
      P3 to P4 (40 m): ABC 35 in place of ABC 16, 160,000 naira.
    It would admit 1 more.
      1. Mill: phase A. At worst, Mill has 216.50 V at 10:00.

    """

  too_little = """
    No restringing within 639,999 naira was found to help anyone.

    """

  expect report_for(sketch, "village --min-volts 216.2 --budget 640000") == "{start}\n\n{enough}"
  expect report_for(sketch, "village --min-volts 216.2 --budget 639999")
    == "{start}\n\n{too_little}"
}

test "a list may lift someone and admit nobody" {
  ending = """
    Approved 0 of 0 applicants.

    Within 1,000,000,000,000 naira: restring 1 wire (100 m), for 30,000 naira.
      plant to near (100 m): thick in place of thin, 30,000 naira.
    It would lift 1 of 1 to the minimum.
      Mill would have 201.00 V at noon.
    It would admit 0 more.

    """

  sketch = Sketch { customers: "Mill,far,A,mill\n" }
  expect report_for(sketch, "{usual} --budget 1000000000000").ends_with(ending)
  expect report_for(sketch, "{usual} --budget 0")
    .ends_with("applicants.\n\nNo restringing within 0 naira was found to help anyone.\n")
}

test "one wire can lift two customers, each shown at their own worst hour" {
  sketch = Sketch {
    cables: thin_and_medium,
    wires: "plant,Market,250,Thin\nMarket,Church,500,Medium\n",
    loads: "hour,mill,home\n12:00,2400,0\n19:00,0,1100\n",
    customers: "Mill,Market,A,mill\nChurch home,Church,A,home\n",
  }

  expected = """
    Modeled 2 customers over 2 hours, from 210.00 V at the plant to a minimum of 200.00 V.

    Already below the minimum:
      Mill has 198.00 V at 12:00
      Church home has 198.00 V at 12:00

    Approved 0 of 0 applicants.

    Within 500,000 naira: restring 1 wire (250 m), for 500,000 naira.
      plant to Market (250 m): Medium in place of Thin, 500,000 naira.
    It would lift 2 of 2 to the minimum.
      Mill would have 204.00 V at 12:00.
      Church home would have 201.75 V at 19:00.
    It would admit 0 more.

    """

  expect report_for(sketch, "{usual} --budget 500000") == expected
}

test "a list can lift on one line and admit on another" {
  sketch = Sketch {
    cables: three_cables,
    wires: "Bridge,Church,100,Thin\nplant,Market,100,Thin\nMarket,Bridge,100,Thick\n"
      + "plant,Farm,1000,Thin\nplant,School,50,Thin\n",
    loads: "hour,home,freezer,mill\n12:00,200,2000,20000\n19:00,3600,1000,0\n",
    customers: "Farm freezer,Farm,B,freezer\nChurch home,Church,A,home\n",
    waiting: "Mill,School,mill\n",
  }

  start = """
    Modeled 2 customers over 2 hours, from 210.00 V at the plant to a minimum of 200.00 V.

    Already below the minimum:
      Farm freezer has 170.00 V at 12:00
      Church home has 193.80 V at 19:00

    Approved 0 of 1 applicant.
      1. Mill: refused.
           On A, Mill would have 190.00 V at 12:00.
           On B, Mill would have 190.00 V at 12:00.
           On C, Mill would have 190.00 V at 12:00.
    """

  enough = """
    Within 500,000 naira: restring 3 wires (250 m), for 500,000 naira.
      Bridge to Church (100 m): Medium in place of Thin, 200,000 naira.
      plant to Market (100 m): Medium in place of Thin, 200,000 naira.
      plant to School (50 m): Medium in place of Thin, 100,000 naira.
    It would lift 1 of 2 to the minimum.
      Farm freezer would have 170.00 V at 12:00, still too low.
      Church home would have 201.00 V at 19:00.
    It would admit 1 more.
      1. Mill: phase A. At worst, Mill has 200.00 V at 12:00.

    """

  too_little = """
    Within 499,999 naira: restring 1 wire (50 m), for 100,000 naira.
      plant to School (50 m): Medium in place of Thin, 100,000 naira.
    It would lift 0 of 2 to the minimum.
      Farm freezer would have 170.00 V at 12:00, still too low.
      Church home would have 193.80 V at 19:00, still too low.
    It would admit 1 more.
      1. Mill: phase A. At worst, Mill has 200.00 V at 12:00.

    """

  expect report_for(sketch, "{usual} --budget 500000") == "{start}\n\n{enough}"
  expect report_for(sketch, "{usual} --budget 499999") == "{start}\n\n{too_little}"
}

test "a list can have a service wire, beyond a board" {
  sketch = Sketch {
    cables: "Thin,2,1000\nMedium,1,2000\nService,4,900\n",
    wires: "plant,Board,1,Medium\nBoard,Market,200,Thin\nBoard,Church,200,Thin\n"
      + "Market,Mill,20,Service\nChurch,Freezer,20,Service\nChurch,Ada home,20,Service\n",
    loads: "hour,mill,freezer,home\n12:00,3000,2200,200\n19:00,0,2200,400\n",
    customers: "Freezer,Freezer,A,freezer\n",
    waiting: "Mill,Mill,mill\nAda home,Ada home,home\n",
  }

  expected = """
    Modeled 1 customer over 2 hours, from 210.00 V at the plant to a minimum of 200.00 V.

    Already below the minimum:
      Freezer has 199.41 V at 12:00

    Approved 1 of 2 applicants.
      1. Mill: refused.
           On A, Mill would have 195.54 V at 12:00.
           On B, Mill would have 195.57 V at 12:00.
           On C, Mill would have 195.57 V at 12:00.
      2. Ada home: phase B. At worst, Ada home has 208.07 V at 19:00.

    Within 500,000 naira: restring 2 wires (220 m), for 420,000 naira.
      Board to Market (200 m): Medium in place of Thin, 400,000 naira.
      Church to Freezer (20 m): Thin in place of Service, 20,000 naira.
    It would lift 1 of 1 to the minimum.
      Freezer would have 200.29 V at 12:00.
    It would admit 1 more.
      1. Mill: phase C. At worst, Mill has 201.57 V at 12:00.

    """

  expect report_for(sketch, "{usual} --budget 500000") == expected
}

test "a step promises nobody a place" {
  sketch = Sketch {
    cables: three_cables,
    wires: "plant,Market,500,Thin\n",
    loads: "hour,mill,shop\n12:00,4000,2000\n",
    waiting: "Mill 1,Market,mill\nMill 2,Market,mill\nMill 3,Market,mill\n"
      + "Shop 1,Market,shop\nShop 2,Market,shop\n",
  }

  expected = """
    Modeled 0 customers over 1 hour, from 210.00 V at the plant to a minimum of 200.00 V.

    Approved 0 of 5 applicants.
      1. Mill 1: refused.
           On A, Mill 1 would have 170.00 V at 12:00.
           On B, Mill 1 would have 170.00 V at 12:00.
           On C, Mill 1 would have 170.00 V at 12:00.
      2. Mill 2: refused.
           On A, Mill 2 would have 170.00 V at 12:00.
           On B, Mill 2 would have 170.00 V at 12:00.
           On C, Mill 2 would have 170.00 V at 12:00.
      3. Mill 3: refused.
           On A, Mill 3 would have 170.00 V at 12:00.
           On B, Mill 3 would have 170.00 V at 12:00.
           On C, Mill 3 would have 170.00 V at 12:00.
      4. Shop 1: refused.
           On A, Shop 1 would have 190.00 V at 12:00.
           On B, Shop 1 would have 190.00 V at 12:00.
           On C, Shop 1 would have 190.00 V at 12:00.
      5. Shop 2: refused.
           On A, Shop 2 would have 190.00 V at 12:00.
           On B, Shop 2 would have 190.00 V at 12:00.
           On C, Shop 2 would have 190.00 V at 12:00.

    Within 2,500,000 naira: restring 1 wire (500 m), for 2,500,000 naira.
      plant to Market (500 m): Thick in place of Thin, 2,500,000 naira.
    It would admit 3 more.
    Each "at worst" leaves out later connections, which may lower it as far as the minimum.
      1. Mill 1: phase A. At worst, Mill 1 has 200.00 V at 12:00.
      2. Mill 2: phase B. At worst, Mill 2 has 200.00 V at 12:00.
      3. Mill 3: phase C. At worst, Mill 3 has 200.00 V at 12:00.

    """

  expect report_for(sketch, "{usual} --budget 2500000") == expected
}

test "a single step replaces a list that helps fewer" {
  sketch = Sketch {
    cables: three_cables,
    wires: "plant,School,100,Thin\nplant,Market,400,Thin\n",
    loads: "hour,mill,shop\n12:00,8000,2000\n",
    waiting: "Mill,School,mill\nShop 1,Market,shop\nShop 2,Market,shop\nShop 3,Market,shop\n",
  }

  expected = """
    Modeled 0 customers over 1 hour, from 210.00 V at the plant to a minimum of 200.00 V.

    Approved 0 of 4 applicants.
      1. Mill: refused.
           On A, Mill would have 194.00 V at 12:00.
           On B, Mill would have 194.00 V at 12:00.
           On C, Mill would have 194.00 V at 12:00.
      2. Shop 1: refused.
           On A, Shop 1 would have 194.00 V at 12:00.
           On B, Shop 1 would have 194.00 V at 12:00.
           On C, Shop 1 would have 194.00 V at 12:00.
      3. Shop 2: refused.
           On A, Shop 2 would have 194.00 V at 12:00.
           On B, Shop 2 would have 194.00 V at 12:00.
           On C, Shop 2 would have 194.00 V at 12:00.
      4. Shop 3: refused.
           On A, Shop 3 would have 194.00 V at 12:00.
           On B, Shop 3 would have 194.00 V at 12:00.
           On C, Shop 3 would have 194.00 V at 12:00.

    Within 900,000 naira: restring 1 wire (400 m), for 800,000 naira.
      plant to Market (400 m): Medium in place of Thin, 800,000 naira.
    It would admit 3 more.
    Each "at worst" leaves out later connections, which may lower it as far as the minimum.
      2. Shop 1: phase A. At worst, Shop 1 has 202.00 V at 12:00.
      3. Shop 2: phase B. At worst, Shop 2 has 202.00 V at 12:00.
      4. Shop 3: phase C. At worst, Shop 3 has 202.00 V at 12:00.

    """

  expect report_for(sketch, "{usual} --budget 900000") == expected
}

test "a wire that a later step made spare is left out" {
  sketch = Sketch {
    cables: thin_and_medium,
    wires: "plant,Market,200,Thin\nMarket,School,50,Thin\nplant,Farm,100,Thin\n",
    loads: "hour,shop,mill,freezer\n12:00,2200,4000,6000\n",
    customers: "Farm freezer,Farm,A,freezer\n",
    waiting: "Shop,School,shop\nMill,Market,mill\n",
  }

  expected = """
    Modeled 1 customer over 1 hour, from 210.00 V at the plant to a minimum of 200.00 V.

    Already below the minimum:
      Farm freezer has 198.00 V at 12:00

    Approved 0 of 2 applicants.
      1. Shop: refused.
           On A, Shop would have 199.00 V at 12:00.
           On B, Shop would have 199.00 V at 12:00.
           On C, Shop would have 199.00 V at 12:00.
      2. Mill: refused.
           On A, Mill would have 194.00 V at 12:00.
           On B, Mill would have 194.00 V at 12:00.
           On C, Mill would have 194.00 V at 12:00.

    Within 700,000 naira: restring 2 wires (300 m), for 600,000 naira.
      plant to Market (200 m): Medium in place of Thin, 400,000 naira.
      plant to Farm (100 m): Medium in place of Thin, 200,000 naira.
    It would lift 1 of 1 to the minimum.
      Farm freezer would have 204.00 V at 12:00.
    It would admit 2 more.
    Each "at worst" leaves out later connections, which may lower it as far as the minimum.
      1. Shop: phase A. At worst, Shop has 203.40 V at 12:00.
      2. Mill: phase B. At worst, Mill has 202.00 V at 12:00.

    """

  expect report_for(sketch, "{usual} --budget 700000") == expected
}

test "the dearest spare wire is left out, and the others are then needed" {
  sketch = Sketch {
    cables: thin_and_medium,
    wires: "plant,Market,40,Thin\nMarket,School,30,Thin\nSchool,Church,20,Thin\n"
      + "Church,Bridge,40,Thin\n",
    loads: "hour,mill\n12:00,6000\n",
    waiting: "Mill,Bridge,mill\n",
  }

  expected = """
    Modeled 0 customers over 1 hour, from 210.00 V at the plant to a minimum of 200.00 V.

    Approved 0 of 1 applicant.
      1. Mill: refused.
           On A, Mill would have 194.40 V at 12:00.
           On B, Mill would have 194.40 V at 12:00.
           On C, Mill would have 194.40 V at 12:00.

    Within 300,000 naira: restring 3 wires (100 m), for 200,000 naira.
      plant to Market (40 m): Medium in place of Thin, 80,000 naira.
      School to Church (20 m): Medium in place of Thin, 40,000 naira.
      Church to Bridge (40 m): Medium in place of Thin, 80,000 naira.
    It would admit 1 more.
      1. Mill: phase A. At worst, Mill has 200.40 V at 12:00.

    """

  expect report_for(sketch, "{usual} --budget 300000") == expected
}

test "a wire isn't spare if someone else would be admitted without it" {
  sketch = Sketch {
    cables: thin_and_medium,
    wires: "plant,Market,50,Thin\nMarket,School,30,Thin\nSchool,Church,50,Thin\n"
      + "Church,Bridge,20,Thin\n",
    loads: "hour,mill,shop,welder,freezer\n12:00,4600,3000,5200,6000\n",
    waiting: "Mill,School,mill\nShop,School,shop\nWelder,Bridge,welder\n"
      + "Freezer,Church,freezer\n",
  }

  expected = """
    Modeled 0 customers over 1 hour, from 210.00 V at the plant to a minimum of 200.00 V.

    Approved 2 of 4 applicants.
    Each "at worst" leaves out later connections, which may lower it as far as the minimum.
      1. Mill: phase A. At worst, Mill has 202.64 V at 12:00.
      2. Shop: phase B. At worst, Shop has 205.20 V at 12:00.
      3. Welder: refused.
           On A, Welder would have 187.04 V at 12:00.
           On B, Welder would have 189.60 V at 12:00.
           On C, Welder would have 194.40 V at 12:00.
      4. Freezer: refused.
           On A, Freezer would have 187.04 V at 12:00.
           On B, Freezer would have 189.60 V at 12:00.
           On C, Freezer would have 194.40 V at 12:00.

    Within 300,000 naira: restring 3 wires (130 m), for 260,000 naira.
      plant to Market (50 m): Medium in place of Thin, 100,000 naira.
      Market to School (30 m): Medium in place of Thin, 60,000 naira.
      School to Church (50 m): Medium in place of Thin, 100,000 naira.
    It would admit 1 more.
      3. Welder: phase C. At worst, Welder has 201.16 V at 12:00.

    """

  expect report_for(sketch, "{usual} --budget 300000") == expected
}
