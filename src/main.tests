// These tests run the real main on a simulated machine.
import server/scenarios { CommandResult, run_command, start_command }

with scenarios

pub const sample: [u8] = embed "../examples/sales.csv"
const sample_report: [u8] = embed "../examples/report.txt"
pub const names = "living_area,lot_size,age,rooms,sale_price"
const three_sales = "{names}\n1000,5000,10,4,100\n2000,4000,30,6,200\n3000,7000,20,9,400\n"

pub fn with_tool(scene: fn()) {
  scenarios.run(main, autostart: false, files: [("sales.csv", sample.utf8_lossy())], scene)
}

pub fn stopped(exit_code: u8, message: Str) -> CommandResult {
  CommandResult { exit_code, stderr: "hedonic: {message}\n" }
}

// The command has to succeed on this standard input, and print just this report.
pub fn expect_report<T: Shown>(command: Str, input: T, report: Str) {
  with_tool(() => {
    expect run_command(command, input: "{input}") == CommandResult { stdout: "{report}\n" }
  })
}

// The rows of one of a report's lists, each split into words. Its title has to count them.
pub fn listed(printed: Str, title: Str) -> List<List<Text>> {
  (_, some(rest)) = printed.cut_text("\n\n{title} (") else panic("this isn't a report")
  lines = rest.cut_text("\n\n").0.lines()
  rows = lines.last_items(max(lines.size - 2, 0)).map(line => line.words().map(word => "{word}"))
  expect lines[0] == "{rows.size})"
  rows
}

test "the sample's report, from a file or from standard input" {
  expected = CommandResult { stdout: sample_report.utf8_lossy() }
  with_tool(() => {
    expect run_command("sales.csv --penalty 0.1") == expected
    expect run_command("- -p 0.1 -t 3", input: sample) == expected
  })
}

test "the threshold decides what's flagged" {
  with_tool(() => {
    expect run_command("sales.csv -p 0.1 -t 100").stdout.contains("\nFlagged (0)\n\nFitted (14)\n")
    expect run_command("sales.csv -p 0.1 -t 0").stdout.contains("\nFlagged (14)\n")
  })
}

test "a penalty of zero on fewer parcels than features is refused" {
  with_tool(() => {
    expect run_command("- -p 0", input: "{three_sales}1,1,1,1,\n1,1,1,1,\n") == stopped(
      1,
      "not fitted: this penalty needs at least 6 parcels, but has 3\n"
        + "hedonic: 2 excluded: sale_price is missing",
    )
  })
}

test "a penalty fits them, with a warning that none can be flagged" {
  with_tool(() => {
    result = run_command("- -p 1", input: three_sales)
    expect result.exit_code == 0
    expect result.stdout.contains("\nWarning: 3 of the fitted parcels can't be flagged, ")
  })
}

test "a reader that goes away ends the tool with 141" {
  with_tool(() => {
    process = start_command("sales.csv -p 1")
    process.close_output()
    expect process.wait_for_exit(1m) == 141
  })
}

test "a transfer and a mistyped price are left out of the model, and flagged" {
  input = """
    parcel_id,living_area,lot_size,age,rooms,sale_price
    A-1,1420,5200,48,6,228000
    A-2,1880,6400,35,7,297500
    A-3,1150,4800,62,5,166000
    A-4,2340,8100,12,8,391000
    A-5,1610,7300,41,6,249000
    A-6,1290,6100,55,6,201500
    A-7,2720,9400,6,9,446000
    A-8,1530,4500,18,5,262000
    A-9,1970,8800,67,8,1
    A-10,2180,6700,29,7,3480000
    """
  report = """
    Penalty: 0.1
    Threshold: 3
    Trim: 2
    Parcels: 10 fitted, 0 excluded

    Coefficients
    intercept     85131.882
    living_area   70.217715
    lot_size     0.20643527
    age          -1632.5691
    rooms         19666.121

    Flagged (2)
    line  parcel  sale_price  predicted    residual  standardized
      11  A-10    3480000.00  329907.96  3150092.04        687.17
      10  A-9           1.00  273224.25  -273223.25        -49.71

    Wild (2)
    line  parcel  sale_price     rate  median
      10  A-9           1.00     0.00  159.40
      11  A-10    3480000.00  1596.33  159.40

    Fitted (10)
    line  parcel  sale_price  predicted    residual  standardized
       2  A-1      228000.00  224121.39     3878.61          0.99
       3  A-2      297500.00  299474.67    -1974.67         -0.52
       4  A-3      166000.00  161692.50     4307.50          1.04
       5  A-4      391000.00  387821.05     3178.95          0.82
       6  A-5      249000.00  255145.97    -6145.97         -0.93
       7  A-6      201500.00  208540.73    -7040.73         -1.88
       8  A-7      446000.00  445291.69      708.31          0.14
       9  A-8      262000.00  267518.92    -5518.92         -0.49
      10  A-9           1.00  273224.25  -273223.25        -49.71
      11  A-10    3480000.00  329907.96  3150092.04        687.17

    Excluded (0)
    """
  expect_report("- -p 0.1 --trim 2", input, report)
}

test "a rate that's on a bound isn't wild" {
  input = """
    parcel_id,living_area,lot_size,age,rooms,sale_price
    B-1,1000,5200,48,5,200000
    B-2,1500,6400,35,6,300000
    B-3,2000,4800,12,7,400000
    B-4,1250,8100,60,6,250000
    B-5,1750,7300,22,8,350000
    B-6,1600,6100,75,6,160000
    B-7,1100,9400,3,5,440000
    B-8,1400,4500,80,5,139000
    B-9,1200,5000,5,4,481000
    """
  report = """
    Penalty: 1
    Threshold: 3
    Trim: 2
    Parcels: 9 fitted, 0 excluded

    Coefficients
    intercept     230670.22
    living_area   59.022906
    lot_size      15.859319
    age          -3008.2939
    rooms        -2319.9077

    Flagged (0)

    Wild (2)
    line  parcel  sale_price    rate  median
       9  B-8      139000.00   99.29  200.00
      10  B-9      481000.00  400.83  200.00

    Fitted (9)
    line  parcel  sale_price  predicted   residual  standardized
       2  B-1      200000.00  258564.46  -58564.46         -1.03
       3  B-2      300000.00  301491.87   -1491.87         -0.04
       4  B-3      400000.00  311120.58   88879.42          2.29
       5  B-4      250000.00  229536.65   20463.35          0.56
       6  B-5      350000.00  405040.26  -55040.26         -1.20
       7  B-6      160000.00  198589.85  -38589.85         -0.91
       8  B-7      440000.00  366632.51   73367.49          0.86
       9  B-8      139000.00  132406.17    6593.83          0.18
      10  B-9      481000.00  356473.20  124526.80          2.86

    Excluded (0)
    """
  expect_report("- -p 1 --trim 2", input, report)
}

test "a parcel's other rows aren't screened" {
  input = """
    parcel_id,living_area,lot_size,age,rooms,sale_price
    A-1,1420,5200,48,6,228000
    A-2,1880,6400,35,7,297500
    A-3,1150,4800,62,5,166000
    A-4,2340,8100,12,8,391000
    A-5,1610,7300,41,6,249000
    A-6,1290,6100,55,6,201500
    A-7,2720,9400,6,9,446000
    A-8,1530,4500,18,5,262000
    A-1,1420,5200,48,6,1
    """
  report = """
    Penalty: 0
    Threshold: 3
    Trim: 2.5
    Parcels: 8 fitted, 1 excluded

    Coefficients
    intercept     74637.837
    living_area   87.457481
    lot_size     -1.6633465
    age          -1453.1325
    rooms         17565.752

    Flagged (0)

    Wild (0)

    Fitted (8)
    line  parcel  sale_price  predicted   residual  standardized
       2  A-1      228000.00  224393.05    3606.95          1.08
       3  A-2      297500.00  302298.15   -4798.15         -2.04
       4  A-3      166000.00  162419.36    3580.64          0.65
       5  A-4      391000.00  387754.71    3245.29          0.96
       6  A-5      249000.00  249573.80    -573.80         -0.08
       7  A-6      201500.00  207714.87   -6214.87         -1.09
       8  A-7      446000.00  446691.14    -691.14         -0.13
       9  A-8      262000.00  276095.41  -14095.41         -1.20

    Excluded (1)
    line  parcel  reason
      10  A-1     parcel_id is already in the fit, from an earlier line
    """
  expect_report("- -p 0 --trim 2.5", input, report)
}

test "each group is screened by its own median, and its unsold parcels aren't" {
  input = """
    parcel_id,neighbourhood,sale_year,living_area,lot_size,age,rooms,sale_price,assessed_value
    E-1,Elmwood,2025,1420,5200,48,6,228000,221000
    R-1,Riverside,2025,1340,3900,15,5,571000,565000
    R-2,Riverside,2026,2460,7200,38,9,380000,1001000
    E-2,Elmwood,2025,1880,6400,35,7,297500,301000
    E-3,Elmwood,2026,1150,4800,62,5,166000,171000
    E-4,Elmwood,2025,2340,8100,12,8,391000,384000
    E-5,Elmwood,2026,1610,7300,41,6,10,342000
    E-6,Elmwood,2026,1290,6100,55,6,211500,199000
    E-7,Elmwood,2026,2720,9400,6,9,446000,452000
    E-8,Elmwood,2025,1530,4500,18,5,262000,257000
    E-9,Elmwood,1998,1970,8800,67,8,44000,288000
    R-3,Riverside,2026,1690,5600,9,6,728000,719000
    R-4,Riverside,2026,1820,5100,44,6,707000,715000
    R-5,Riverside,2026,2110,8300,27,8,872000,883000
    R-6,Riverside,2025,1480,4400,60,6,559000,566000
    R-7,Riverside,2026,2890,6900,21,9,1163000,1154000
    R-8,Riverside,,2050,6000,30,7,,1102000
    R-9,Riverside,2025,1900,5800,25,7,790000,785000
    """
  report = """
    Penalty: 0.1
    Threshold: 3
    Trim: 2
    Sales: sale_year >= 2025
    By: neighbourhood
    Assessed: assessed_value
    Parcels: 16 fitted, 2 unsold, 0 excluded

    Coefficients
    group      fitted  intercept  living_area    lot_size         age      rooms
    Elmwood         8  97533.546     52.08998   6.7199917  -1735.2604  17119.077
    Riverside       8   43324.52    301.03081  -1.1579859   -1911.758  32652.629

    Flagged (3)
    line  parcel  group      sale_price    assessed  predicted   residual  standardized
      18  R-8     Riverside           -  1102000.00  824705.42  277294.58         25.89
       8  E-5     Elmwood         10.00   342000.00  262023.14   79976.86         24.20
       9  E-6     Elmwood     211500.00   199000.00  215306.92  -16306.92         -4.66

    Wild (2)
    line  parcel  group      sale_price    rate  median
       4  R-2     Riverside   380000.00  154.47  407.85
       8  E-5     Elmwood         10.00    0.01  162.26

    Fitted (16)
    line  parcel  group      sale_price    assessed   predicted   residual  standardized
       2  E-1     Elmwood     228000.00   221000.00   224243.08   -3243.08         -1.59
       3  R-1     Riverside   571000.00   565000.00   585113.08  -20113.08         -1.19
       4  R-2     Riverside   380000.00  1001000.00   996749.67    4250.33          0.30
       5  E-2     Elmwood     297500.00   301000.00   297497.21    3502.79          1.23
       6  E-3     Elmwood     166000.00   171000.00   169362.12    1637.88          0.52
       7  E-4     Elmwood     391000.00   384000.00   389483.62   -5483.62         -2.04
       8  E-5     Elmwood         10.00   342000.00   262023.14   79976.86         24.20
       9  E-6     Elmwood     211500.00   199000.00   215306.92  -16306.92         -4.66
      10  E-7     Elmwood     446000.00   452000.00   446796.12    5203.88          1.45
      11  E-8     Elmwood     262000.00   257000.00   258127.73   -1127.73         -0.13
      13  R-3     Riverside   728000.00   719000.00   721454.63   -2454.63         -0.14
      14  R-4     Riverside   707000.00   715000.00   676443.33   38556.67          2.60
      15  R-5     Riverside   872000.00   883000.00   927961.78  -44961.78         -1.14
      16  R-6     Riverside   559000.00   566000.00   584832.81  -18832.81         -0.73
      17  R-7     Riverside  1163000.00  1154000.00  1158302.09   -4302.09         -0.14
      19  R-9     Riverside   790000.00   785000.00   789699.16   -4699.16         -0.30

    Unsold (2)
    line  parcel  group      sale_price    assessed  predicted   residual  standardized
      12  E-9     Elmwood      44000.00   288000.00  279976.90    8023.10          2.25
      18  R-8     Riverside           -  1102000.00  824705.42  277294.58         25.89

    Excluded (0)
    """
  command = "- -p 0.1 -b neighbourhood -a assessed_value -s 'sale_year >= 2025' --trim 2"
  expect_report(command, input, report)
}

test "a group that has too few sales without its wild ones lists none of them" {
  input = """
    parcel_id,neighbourhood,living_area,lot_size,age,rooms,sale_price
    A-1,Elmwood,1420,5200,48,6,228000
    A-2,Elmwood,1880,6400,35,7,297500
    A-3,Elmwood,1150,4800,62,5,166000
    A-4,Elmwood,2340,8100,12,8,391000
    A-5,Elmwood,1610,7300,41,6,249000
    A-6,Elmwood,1290,6100,55,6,201500
    A-7,Elmwood,2720,9400,6,9,446000
    A-8,Elmwood,1530,4500,18,5,262000
    H-1,Hilltop,1340,3900,15,5,371000
    H-2,Hilltop,2460,7200,38,9,594000
    H-3,Hilltop,1690,5600,9,6,468000
    H-4,Hilltop,1820,5100,44,6,1
    H-5,Hilltop,2110,8300,27,8,542000
    H-6,Hilltop,1480,4400,60,6,349000
    """
  report = """
    Penalty: 0
    Threshold: 3
    Trim: 3
    By: neighbourhood
    Parcels: 8 fitted, 6 excluded

    Coefficients
    group    fitted  intercept  living_area    lot_size         age      rooms
    Elmwood       8  74637.837    87.457481  -1.6633465  -1453.1325  17565.752

    Flagged (0)

    Wild (0)

    Fitted (8)
    line  parcel  group    sale_price  predicted   residual  standardized
       2  A-1     Elmwood   228000.00  224393.05    3606.95          1.08
       3  A-2     Elmwood   297500.00  302298.15   -4798.15         -2.04
       4  A-3     Elmwood   166000.00  162419.36    3580.64          0.65
       5  A-4     Elmwood   391000.00  387754.71    3245.29          0.96
       6  A-5     Elmwood   249000.00  249573.80    -573.80         -0.08
       7  A-6     Elmwood   201500.00  207714.87   -6214.87         -1.09
       8  A-7     Elmwood   446000.00  446691.14    -691.14         -0.13
       9  A-8     Elmwood   262000.00  276095.41  -14095.41         -1.20

    Excluded (6)
    line  parcel  reason
      10  H-1     neighbourhood has too few sales
      11  H-2     neighbourhood has too few sales
      12  H-3     neighbourhood has too few sales
      13  H-4     neighbourhood has too few sales
      14  H-5     neighbourhood has too few sales
      15  H-6     neighbourhood has too few sales
    """
  expect_report("- -p 0 -b neighbourhood --trim 3", input, report)
}

test "a refusal doesn't count wild sales" {
  input = """
    parcel_id,living_area,lot_size,age,rooms,sale_price
    A-1,1420,5200,48,6,228000
    A-2,1880,6400,35,7,297500
    A-3,1150,4800,62,5,166000
    A-4,2340,8100,12,8,391000
    A-5,1610,7300,41,6,249000
    A-9,1970,8800,67,8,1
    """
  with_tool(() => {
    expect run_command("- -p 0 --trim 2", input: input) == stopped(
      1,
      "not fitted: this penalty needs at least 6 parcels, but has 5, not counting 1 wild sale",
    )
    expect run_command("- -p 1 --trim 1.5", input: "{names}\n1,1,1,1,100\n1,1,1,1,100\n1,1,1,1,1\n")
      == stopped(1, "not fitted: without the parcel on line 2, too many of the others are wild")
  })
}
