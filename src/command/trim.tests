// Leaving wild sales out, with --trim.
import server/scenarios { run_command }
import ../main { expect_report, names, stopped, with_tool }
import ./sheets { roll, ten_sales }

with scenarios

const sales = ten_sales.numbered("A-", 1)

test "a transfer and a mistyped price are left out of the model, and flagged" {
  input = sales.with_cell("A-9", "sale_price", "1").with_cell("A-10", "sale_price", "3480000")
  report = """
    Penalty: 0.1
    Threshold: 3
    Trim: 2
    Parcels: 10 fitted, 0 excluded

    Coefficients
    intercept     85131.882
    living_area   70.217715
    lot_size     0.20643527
    age          -1632.5691
    rooms         19666.121

    Flagged (2)
    line  parcel  sale_price  predicted    residual  standardized
      11  A-10    3480000.00  329907.96  3150092.04        687.17
      10  A-9           1.00  273224.25  -273223.25        -49.71

    Wild (2)
    line  parcel  sale_price     rate  median
      10  A-9           1.00     0.00  159.40
      11  A-10    3480000.00  1596.33  159.40

    Fitted (10)
    line  parcel  sale_price  predicted    residual  standardized
       2  A-1      228000.00  224121.39     3878.61          0.99
       3  A-2      297500.00  299474.67    -1974.67         -0.52
       4  A-3      166000.00  161692.50     4307.50          1.04
       5  A-4      391000.00  387821.05     3178.95          0.82
       6  A-5      249000.00  255145.97    -6145.97         -0.93
       7  A-6      201500.00  208540.73    -7040.73         -1.88
       8  A-7      446000.00  445291.69      708.31          0.14
       9  A-8      262000.00  267518.92    -5518.92         -0.49
      10  A-9           1.00  273224.25  -273223.25        -49.71
      11  A-10    3480000.00  329907.96  3150092.04        687.17

    Excluded (0)
    """
  expect_report("- -p 0.1 --trim 2", input, report)
}

test "a rate that's on a bound isn't wild" {
  // The median rate is 200. B-6 and B-7 are on the bounds, and B-8 and B-9 are just past them.
  input = """
    parcel_id,living_area,lot_size,age,rooms,sale_price
    B-1,1000,5200,48,5,200000
    B-2,1500,6400,35,6,300000
    B-3,2000,4800,12,7,400000
    B-4,1250,8100,60,6,250000
    B-5,1750,7300,22,8,350000
    B-6,1600,6100,75,6,160000
    B-7,1100,9400,3,5,440000
    B-8,1400,4500,80,5,139000
    B-9,1200,5000,5,4,481000
    """
  report = """
    Penalty: 1
    Threshold: 3
    Trim: 2
    Parcels: 9 fitted, 0 excluded

    Coefficients
    intercept     230670.22
    living_area   59.022906
    lot_size      15.859319
    age          -3008.2939
    rooms        -2319.9077

    Flagged (0)

    Wild (2)
    line  parcel  sale_price    rate  median
       9  B-8      139000.00   99.29  200.00
      10  B-9      481000.00  400.83  200.00

    Fitted (9)
    line  parcel  sale_price  predicted   residual  standardized
       2  B-1      200000.00  258564.46  -58564.46         -1.03
       3  B-2      300000.00  301491.87   -1491.87         -0.04
       4  B-3      400000.00  311120.58   88879.42          2.29
       5  B-4      250000.00  229536.65   20463.35          0.56
       6  B-5      350000.00  405040.26  -55040.26         -1.20
       7  B-6      160000.00  198589.85  -38589.85         -0.91
       8  B-7      440000.00  366632.51   73367.49          0.86
       9  B-8      139000.00  132406.17    6593.83          0.18
      10  B-9      481000.00  356473.20  124526.80          2.86

    Excluded (0)
    """
  expect_report("- -p 1 --trim 2", input, report)
}

test "a parcel's other rows aren't trimmed" {
  input = """
    {sales.up_to("A-8")}
    {sales.with_cell("A-1", "sale_price", "1").row("A-1")}
    """
  report = """
    Penalty: 0
    Threshold: 3
    Trim: 2.5
    Parcels: 8 fitted, 1 excluded

    Coefficients
    intercept     74637.837
    living_area   87.457481
    lot_size     -1.6633465
    age          -1453.1325
    rooms         17565.752

    Flagged (0)

    Wild (0)

    Fitted (8)
    line  parcel  sale_price  predicted   residual  standardized
       2  A-1      228000.00  224393.05    3606.95          1.08
       3  A-2      297500.00  302298.15   -4798.15         -2.04
       4  A-3      166000.00  162419.36    3580.64          0.65
       5  A-4      391000.00  387754.71    3245.29          0.96
       6  A-5      249000.00  249573.80    -573.80         -0.08
       7  A-6      201500.00  207714.87   -6214.87         -1.09
       8  A-7      446000.00  446691.14    -691.14         -0.13
       9  A-8      262000.00  276095.41  -14095.41         -1.20

    Excluded (1)
    line  parcel  reason
      10  A-1     parcel_id is already in the fit, from an earlier line
    """
  expect_report("- -p 0 --trim 2.5", input, report)
}

test "each group is trimmed by its own median, and its unsold parcels aren't" {
  // R-2's rate would be ordinary in Elmwood. E-9's would be wild, but it sold too long ago to
  // count.
  input = """
    {roll.up_to("E-1")}
    R-1,Riverside,2025,,1340,3900,15,5,571000,565000
    R-2,Riverside,2026,,2460,7200,38,9,380000,1001000
    {roll.with_cell("E-5", "sale_price", "10").rows("E-2", "E-8")}
    E-9,Elmwood,1998,,1970,8800,67,8,44000,288000
    R-3,Riverside,2026,,1690,5600,9,6,728000,719000
    R-4,Riverside,2026,,1820,5100,44,6,707000,715000
    R-5,Riverside,2026,,2110,8300,27,8,872000,883000
    R-6,Riverside,2025,,1480,4400,60,6,559000,566000
    R-7,Riverside,2026,,2890,6900,21,9,1163000,1154000
    R-8,Riverside,,,2050,6000,30,7,,1102000
    R-9,Riverside,2025,,1900,5800,25,7,790000,785000
    """
  report = """
    Penalty: 0.1
    Threshold: 3
    Trim: 2
    Sales: sale_year >= 2025
    By: neighbourhood
    Assessed: assessed_value
    Parcels: 16 fitted, 2 unsold, 0 excluded

    Coefficients
    group      fitted  intercept  living_area    lot_size         age      rooms
    Elmwood         8  97533.546     52.08998   6.7199917  -1735.2604  17119.077
    Riverside       8   43324.52    301.03081  -1.1579859   -1911.758  32652.629

    Flagged (3)
    line  parcel  group      sale_price    assessed  predicted   residual  standardized
      18  R-8     Riverside           -  1102000.00  824705.42  277294.58         25.89
       8  E-5     Elmwood         10.00   342000.00  262023.14   79976.86         24.20
       9  E-6     Elmwood     211500.00   199000.00  215306.92  -16306.92         -4.66

    Wild (2)
    line  parcel  group      sale_price    rate  median
       4  R-2     Riverside   380000.00  154.47  407.85
       8  E-5     Elmwood         10.00    0.01  162.26

    Fitted (16)
    line  parcel  group      sale_price    assessed   predicted   residual  standardized
       2  E-1     Elmwood     228000.00   221000.00   224243.08   -3243.08         -1.59
       3  R-1     Riverside   571000.00   565000.00   585113.08  -20113.08         -1.19
       4  R-2     Riverside   380000.00  1001000.00   996749.67    4250.33          0.30
       5  E-2     Elmwood     297500.00   301000.00   297497.21    3502.79          1.23
       6  E-3     Elmwood     166000.00   171000.00   169362.12    1637.88          0.52
       7  E-4     Elmwood     391000.00   384000.00   389483.62   -5483.62         -2.04
       8  E-5     Elmwood         10.00   342000.00   262023.14   79976.86         24.20
       9  E-6     Elmwood     211500.00   199000.00   215306.92  -16306.92         -4.66
      10  E-7     Elmwood     446000.00   452000.00   446796.12    5203.88          1.45
      11  E-8     Elmwood     262000.00   257000.00   258127.73   -1127.73         -0.13
      13  R-3     Riverside   728000.00   719000.00   721454.63   -2454.63         -0.14
      14  R-4     Riverside   707000.00   715000.00   676443.33   38556.67          2.60
      15  R-5     Riverside   872000.00   883000.00   927961.78  -44961.78         -1.14
      16  R-6     Riverside   559000.00   566000.00   584832.81  -18832.81         -0.73
      17  R-7     Riverside  1163000.00  1154000.00  1158302.09   -4302.09         -0.14
      19  R-9     Riverside   790000.00   785000.00   789699.16   -4699.16         -0.30

    Unsold (2)
    line  parcel  group      sale_price    assessed  predicted   residual  standardized
      12  E-9     Elmwood      44000.00   288000.00  279976.90    8023.10          2.25
      18  R-8     Riverside           -  1102000.00  824705.42  277294.58         25.89

    Excluded (0)
    """
  command = "- -p 0.1 -b neighbourhood -a assessed_value -s 'sale_year >= 2025' --trim 2"
  expect_report(command, input, report)
}

test "a group that has too few sales without its wild ones lists none of them" {
  // H-4 is wild, which leaves Hilltop one sale short.
  input = """
    {sales.up_to("A-8").with_column("neighbourhood", "Elmwood")}
    H-1,1340,3900,15,5,371000,Hilltop
    H-2,2460,7200,38,9,594000,Hilltop
    H-3,1690,5600,9,6,468000,Hilltop
    H-4,1820,5100,44,6,1,Hilltop
    H-5,2110,8300,27,8,542000,Hilltop
    H-6,1480,4400,60,6,349000,Hilltop
    """
  report = """
    Penalty: 0
    Threshold: 3
    Trim: 3
    By: neighbourhood
    Parcels: 8 fitted, 6 excluded

    Coefficients
    group    fitted  intercept  living_area    lot_size         age      rooms
    Elmwood       8  74637.837    87.457481  -1.6633465  -1453.1325  17565.752

    Flagged (0)

    Wild (0)

    Fitted (8)
    line  parcel  group    sale_price  predicted   residual  standardized
       2  A-1     Elmwood   228000.00  224393.05    3606.95          1.08
       3  A-2     Elmwood   297500.00  302298.15   -4798.15         -2.04
       4  A-3     Elmwood   166000.00  162419.36    3580.64          0.65
       5  A-4     Elmwood   391000.00  387754.71    3245.29          0.96
       6  A-5     Elmwood   249000.00  249573.80    -573.80         -0.08
       7  A-6     Elmwood   201500.00  207714.87   -6214.87         -1.09
       8  A-7     Elmwood   446000.00  446691.14    -691.14         -0.13
       9  A-8     Elmwood   262000.00  276095.41  -14095.41         -1.20

    Excluded (6)
    line  parcel  reason
      10  H-1     neighbourhood has too few sales
      11  H-2     neighbourhood has too few sales
      12  H-3     neighbourhood has too few sales
      13  H-4     neighbourhood has too few sales
      14  H-5     neighbourhood has too few sales
      15  H-6     neighbourhood has too few sales
    """
  expect_report("- -p 0 -b neighbourhood --trim 3", input, report)
}

test "a refusal doesn't count wild sales" {
  input = """
    {sales.up_to("A-5")}
    {sales.with_cell("A-9", "sale_price", "1").row("A-9")}
    """
  with_tool(() => {
    expect run_command("- -p 0 --trim 2", input: input) == stopped(
      1,
      "not fitted: this penalty needs at least 6 parcels, but has 5, not counting 1 wild sale",
    )
    expect run_command("- -p 1 --trim 1.5", input: "{names}\n1,1,1,1,100\n1,1,1,1,100\n1,1,1,1,1\n")
      == stopped(1, "not fitted: without the parcel on line 2, too many of the others are wild")
  })
}

test "a report with every section has them in order, a blank line apart" {
  assessed = ten_sales.with_columns("""
    parcel_id,assessed_value,note
    A,221000,
    B,301000,
    C,171000,
    D,384000,
    E,342000,
    F,199000,
    G,452000,
    H,257000,
    I,280000,
    J,exempt,
    """)
  input = """
    {assessed.with_cell("I", "sale_price", "1").with_cell("J", "sale_price", "")}
    K,1760,,30,7,283000,275000,"lot not
    surveyed"
    """
  report = """
    Penalty: 0.1
    Threshold: 3
    Trim: 2
    Assessed: assessed_value
    Parcels: 9 fitted, 1 unsold, 1 excluded
    Warning: no usable assessed_value for 1 of the valued parcels
    Warning: quotes join several lines in 1 row, so check that they hide no parcel. The lines are listed at the end.

    Coefficients
    intercept     85131.882
    living_area   70.217715
    lot_size     0.20643527
    age          -1632.5691
    rooms         19666.121

    Flagged (1)
    line  parcel  sale_price   assessed  predicted  residual  standardized
       6  E        249000.00  342000.00  255145.97  86854.03         13.10

    Wild (1)
    line  parcel  sale_price  rate  median
      10  I             1.00  0.00  158.24

    Fitted (9)
    line  parcel  sale_price   assessed  predicted   residual  standardized
       2  A        228000.00  221000.00  224121.39   -3121.39         -0.79
       3  B        297500.00  301000.00  299474.67    1525.33          0.40
       4  C        166000.00  171000.00  161692.50    9307.50          2.26
       5  D        391000.00  384000.00  387821.05   -3821.05         -0.99
       6  E        249000.00  342000.00  255145.97   86854.03         13.10
       7  F        201500.00  199000.00  208540.73   -9540.73         -2.55
       8  G        446000.00  452000.00  445291.69    6708.31          1.34
       9  H        262000.00  257000.00  267518.92  -10518.92         -0.93
      10  I             1.00  280000.00  273224.25    6775.75          1.23

    Unsold (1)
    line  parcel  sale_price  assessed  predicted  residual  standardized
      11  J                -         -  329907.96         -             -

    Excluded (1)
    line  parcel  reason
      12  K       lot_size is missing

    Rows of several lines (1)
    first  last
       12    13
    """
  expect_report("- -p 0.1 -t 3 --trim 2 --assessed assessed_value", input, report)
}

test "a refusal counts a repeat in the words that it has without --trim" {
  input = "{ten_sales.up_to("E")}\n{ten_sales.row("B")}"
  with_tool(() => {
    expect run_command("- -p 0 --trim 2", input: input) == stopped(
      1,
      "not fitted: this penalty needs at least 6 parcels, but has 5\n"
        + "hedonic: 1 excluded: parcel_id is already in the fit, from an earlier line",
    )
  })
}
