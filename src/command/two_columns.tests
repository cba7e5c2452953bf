// Conditions that compare one column with another.
import server/scenarios
import ../main { expect_report }
import ./sheets { ten_sales }

with scenarios

test "a clause about texts doesn't make two columns of numbers compare as texts" {
  // As texts, the land would be below the building in D, and not in A or B.
  input = ten_sales.with_columns("""
    parcel_id,land,building
    A,90000,130000
    B,95000,200000
    C,110000,60000
    D,250000,90000
    E,100000,150000
    F,40000,70000
    G,120000,300000
    H,n/a,180000
    I,80000,210000
    J,99000,240000
    """)
  report = """
    Penalty: 1
    Threshold: 3
    Condition: land < building and land != "n/a" and building != "n/a"
    Parcels: 7 fitted, 3 excluded

    Coefficients
    intercept     54651.985
    living_area   66.969996
    lot_size       4.050961
    age          -1283.6216
    rooms          19432.51

    Flagged (0)

    Fitted (7)
    line  parcel  sale_price  predicted   residual  standardized
       2  A        228000.00  223865.58    4134.42          0.30
       3  B        297500.00  297116.01     383.99          0.03
       6  E        249000.00  261718.74  -12718.74         -0.85
       7  F        201500.00  215909.31  -14409.31         -1.15
       8  G        446000.00  439763.99    6236.01          0.32
      10  I        291000.00  281506.58    9493.42          0.35
      11  J        338500.00  319847.47   18652.53          1.52

    Excluded (3)
    line  parcel  reason
       4  C       outside the condition on land, building
       5  D       outside the condition on land, building
       9  H       outside the condition on land, building
    """
  command = `- -p 1 -w 'land < building and land != "n/a" and building != "n/a"'`
  expect_report(command, input, report)
}

test "a clause about dates doesn't make two columns of times compare as days" {
  // A and D were recorded later on the day that they sold, and C earlier.
  input = ten_sales.with_columns("""
    parcel_id,assessed_value,sold,recorded
    A,221000,2026-03-02T09:00:00Z,2026-03-02T15:00:00Z
    B,301000,2026-03-02,2026-03-05
    C,171000,2026-04-02T15:00:00Z,2026-04-02T09:00:00Z
    D,384000,2026-05-11,2026-05-11T10:30:00Z
    E,342000,2026-06-01,2026-06-09
    F,199000,2025-11-03,2025-11-20
    G,452000,2025-12-30,2026-01-02
    H,257000,2026-07-14,2026-07-20
    I,288000,2026-08-03,2026-08-03
    J,344000,2026-09-01,2026-09-04
    """)
  report = """
    Penalty: 0.1
    Threshold: 3
    Sales: recorded > sold and recorded >= 2026-01-01
    Assessed: assessed_value
    Parcels: 7 fitted, 3 unsold, 0 excluded

    Coefficients
    intercept       75983.31
    living_area    84.170119
    lot_size     -0.74644489
    age           -1456.4228
    rooms          17488.839

    Flagged (2)
    line  parcel  sale_price   assessed  predicted  residual  standardized
       6  E        249000.00  342000.00  272285.30  69714.70          6.28
      11  J        338500.00  344000.00  326178.40  17821.60          3.86

    Fitted (7)
    line  parcel  sale_price   assessed  predicted   residual  standardized
       2  A        228000.00  221000.00  223483.73   -2483.73         -0.39
       3  B        297500.00  301000.00  302345.57   -1345.57         -0.31
       5  D        391000.00  384000.00  388430.45   -4430.45         -0.78
       6  E        249000.00  342000.00  272285.30   69714.70          6.28
       8  G        446000.00  452000.00  447656.33    4343.67          0.59
       9  H        262000.00  257000.00  271368.44  -14368.44         -0.78
      11  J        338500.00  344000.00  326178.40   17821.60          3.86

    Unsold (3)
    line  parcel  sale_price   assessed  predicted  residual  standardized
       4  C        166000.00  171000.00  166342.00   4658.00          0.86
       7  F        201500.00  199000.00  204839.23  -5839.23         -1.06
      10  I        291000.00  288000.00  277560.12  10439.88          1.39

    Excluded (0)
    """
  command =
    "- -p 0.1 --assessed assessed_value --sales 'recorded > sold and recorded >= 2026-01-01'"
  expect_report(command, input, report)
}

test "one column can contain or start with another that's all digits" {
  // E and F would pass if their leading zeros were lost.
  input = ten_sales.with_columns("""
    parcel_id,zip,mail_address,account,district
    A,02134,12 Elm St 02134,1234,12
    B,02134,14 Elm St 02134,1235,12
    C,02135,9 Bay Rd 33101,1236,12
    D,02135-1200,3 Oak St 02135-1200,0712,07
    E,02135-1200,5 Oak St 02135-1200,712,07
    F,02134,2 Ash St 2134,1237,12
    G,02135,7 Oak St 02135,0713,07
    H,,8 Ash St 02134,1238,12
    I,02134,20 Elm St 02134,12-39,12
    J,02135,11 Oak St 02135,0714,07
    """)
  report = """
    Penalty: 1
    Threshold: 3
    Condition: mail_address contains zip and account starts_with district
    Parcels: 6 fitted, 4 excluded

    Coefficients
    intercept     85762.246
    living_area   62.833897
    lot_size      7.0726688
    age          -1292.2299
    rooms         14011.172

    Flagged (0)

    Fitted (6)
    line  parcel  sale_price  predicted   residual  standardized
       2  A        228000.00  234806.89   -6806.89         -0.47
       3  B        297500.00  303497.41   -5997.41         -0.50
       5  D        391000.00  384940.59    6059.41          0.49
       8  G        446000.00  438868.59    7131.41          0.50
      10  I        291000.00  310184.11  -19184.11         -0.75
      11  J        338500.00  325739.85   12760.15          1.16

    Excluded (4)
    line  parcel  reason
       4  C       outside the condition on mail_address, zip, account, district
       6  E       outside the condition on mail_address, zip, account, district
       7  F       outside the condition on mail_address, zip, account, district
       9  H       zip is missing; outside the condition on mail_address, zip, account, district
    """
  command = "- -p 1 -w 'mail_address contains zip and account starts_with district'"
  expect_report(command, input, report)
}
