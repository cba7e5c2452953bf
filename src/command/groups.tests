// Fitting a model to each group, with --by.
import server/scenarios { run_command }
import ../main { expect_report, listed, stopped, with_tool }
import ./sheets { roll, ten_sales }

with scenarios

test "each neighbourhood gets its own model" {
  // Riverside has the first sale, and E-2's second row is in another group than its first.
  input = """
    {roll.header()}
    E-0,Elmwood,,,1700,6000,30,7,,270000
    {roll.row("R-1")}
    {roll.rows("E-1", "E-4")}
    {roll.with_cell("R-4", "sale_price", "337000").rows("R-2", "R-4")}
    H-1,Hilltop,2026,,2000,9000,10,7,510000,500000
    X-1,,2026,,1600,,20,6,280000,275000
    {roll.rows("E-5", "E-8")}
    {roll.rows("R-5", "R-7")}
    E-2,Riverside,2026,,1880,6400,35,7,455000,301000
    """
  report = """
    Penalty: 0.1
    Threshold: 3
    By: neighbourhood
    Parcels: 15 fitted, 4 excluded

    Coefficients
    group      fitted  intercept  living_area    lot_size         age      rooms
    Riverside       7  42775.366     51.88456  -12.411823  -2815.5582   70723.74
    Elmwood         8  89615.954    52.205931   1.4488578  -1738.9688  23326.255

    Flagged (3)
    line  parcel  group      sale_price  predicted   residual  standardized
      10  R-4     Riverside   337000.00  427079.43  -90079.43         -6.18
      18  R-6     Riverside   349000.00  246392.14  102607.86          5.04
      13  E-5     Elmwood     249000.00  262023.14  -13023.14         -3.94

    Fitted (15)
    line  parcel  group      sale_price  predicted   residual  standardized
       3  R-1     Riverside   371000.00  384583.02  -13583.02         -0.19
       4  E-1     Elmwood     228000.00  227481.15     518.85          0.13
       5  E-2     Elmwood     297500.00  300226.40   -2726.40         -0.89
       6  E-3     Elmwood     166000.00  164409.11    1590.89          0.42
       7  E-4     Elmwood     391000.00  388461.44    2538.56          0.70
       8  R-2     Riverside   594000.00  633828.56  -39828.56         -0.86
       9  R-3     Riverside   468000.00  453666.24   14333.76          0.24
      10  R-4     Riverside   337000.00  427079.43  -90079.43         -6.18
      13  E-5     Elmwood     249000.00  262023.14  -13023.14         -3.94
      14  E-6     Elmwood     211500.00  208540.73    2959.27          0.79
      15  E-7     Elmwood     446000.00  443505.15    2494.85          0.55
      16  E-8     Elmwood     262000.00  252461.06    9538.94          0.93
      17  R-5     Riverside   542000.00  524663.91   17336.09          0.18
      18  R-6     Riverside   349000.00  246392.14  102607.86          5.04
      19  R-7     Riverside   703000.00  609315.78   93684.22          1.59

    Excluded (4)
    line  parcel  reason
       2  E-0     sale_price is missing
      11  H-1     neighbourhood has too few sales
      12  X-1     lot_size is missing; neighbourhood is missing
      20  E-2     parcel_id is taken from line 5
    """
  expect_report("- -p 0.1 --by neighbourhood", input, report)
}

test "a run is refused if no group can be fitted" {
  input = """
    {roll.up_to("E-5")}
    {roll.rows("R-1", "R-5")}
    """
  repeats = roll.rows("E-1", "E-2")
  refusal =
    "not fitted: no group can be fitted\n" + "hedonic: 10 excluded: neighbourhood has too few sales"
  with_tool(() => {
    expect run_command("- -p 0 --by neighbourhood", input: input) == stopped(1, refusal)
    expect run_command("- -p 0 --by neighbourhood", input: "{input}\n{repeats}")
      == stopped(1, "{refusal}\nhedonic: 2 excluded: parcel_id is taken from another line")
    expect run_command("- -p 0 --by neighbourhood", input: roll.header())
      == stopped(1, "not fitted: no group can be fitted")
  })
}

test "a group that can't be fitted has its unsold parcels excluded too" {
  // The condos have no lots, and Elmwood is one sale short.
  input = """
    {roll.header()}
    C-1,Condos,2025,,820,0,12,3,151000,149000
    C-2,Condos,2025,,960,0,20,4,163000,166000
    C-3,Condos,2026,,1110,0,7,4,204000,199000
    C-4,Condos,2026,,700,0,31,3,118000,121000
    C-5,Condos,2026,,1250,0,15,5,219000,224000
    C-6,Condos,2025,,1020,0,3,4,196000,191000
    C-7,Condos,,,890,0,9,3,,165000
    {roll.rows("E-1", "E-5")}
    E-9,Elmwood,,,1970,8800,67,8,,288000
    {roll.rows("R-1", "R-6")}
    {roll.row("R-8")}
    """
  report = """
    Penalty: 0
    Threshold: 3
    By: neighbourhood
    Assessed: assessed_value
    Parcels: 6 fitted, 1 unsold, 13 excluded
    Warning: 6 of the valued parcels can't be flagged, as there are too few sales to standardize their residuals

    Coefficients
    group      fitted  intercept  living_area  lot_size         age      rooms
    Riverside       6  93857.196    190.97016  5.473841  -1364.1447  4767.8627

    Flagged (1)
    line  parcel  group      sale_price   assessed  predicted   residual  standardized
      21  R-8     Riverside           -  702000.00  510639.76  191360.24         25.37

    Fitted (6)
    line  parcel  group      sale_price   assessed  predicted    residual  standardized
      15  R-1     Riverside   371000.00  365000.00  381825.13   -16825.13             -
      16  R-2     Riverside   594000.00  601000.00  886888.14  -285888.14             -
      17  R-3     Riverside   468000.00  459000.00  459471.05     -471.05             -
      18  R-4     Riverside   437000.00  445000.00  477784.80   -32784.80             -
      19  R-5     Riverside   542000.00  533000.00  566350.22   -33350.22             -
      20  R-6     Riverside   349000.00  356000.00  326339.94    29660.06             -

    Unsold (1)
    line  parcel  group      sale_price   assessed  predicted   residual  standardized
      21  R-8     Riverside           -  702000.00  510639.76  191360.24         25.37

    Excluded (13)
    line  parcel  reason
       2  C-1     neighbourhood has sales that don't determine a model
       3  C-2     neighbourhood has sales that don't determine a model
       4  C-3     neighbourhood has sales that don't determine a model
       5  C-4     neighbourhood has sales that don't determine a model
       6  C-5     neighbourhood has sales that don't determine a model
       7  C-6     neighbourhood has sales that don't determine a model
       8  C-7     neighbourhood has sales that don't determine a model
       9  E-1     neighbourhood has too few sales
      10  E-2     neighbourhood has too few sales
      11  E-3     neighbourhood has too few sales
      12  E-4     neighbourhood has too few sales
      13  E-5     neighbourhood has too few sales
      14  E-9     neighbourhood has too few sales
    """
  expect_report("- -p 0 -b neighbourhood -a assessed_value", input, report)
}

test "unsold parcels that are alike tie in the file's order, across groups" {
  sales = roll.rows("E-1", "E-8")
  twin = ",,,1970,8800,67,8,,188000"
  input = "{roll.header()}\nA,Elmwood{twin}\nB,Oak{twin}\n{sales}\nC,Elmwood{twin}\n"
    + sales.replace("Elmwood", "Oak").replace("E-", "O-")
  with_tool(() => {
    printed = run_command("- -p 0.1 -b neighbourhood -a assessed_value", input: input).stdout
    expect listed(printed, "Flagged").map(words => words[1]) == ["E-5", "O-5", "A", "B", "C"]
  })
}

test "a group whose sales don't determine a model has no row of coefficients" {
  input = """
    {ten_sales.up_to("G").with_column("area", "Elm")}
    K1,700,0,5,2,150000,Condos
    K2,820,0,9,3,171000,Condos
    K3,910,0,14,3,180000,Condos
    K4,1040,0,3,4,221000,Condos
    K5,760,0,20,2,149000,Condos
    K6,1180,0,11,5,236000,Condos
    """
  report = """
    Penalty: 0
    Threshold: 3
    By: area
    Parcels: 7 fitted, 6 excluded

    Coefficients
    group  fitted  intercept  living_area    lot_size         age      rooms
    Elm         7  118289.32    79.341086  -2.3635643  -1827.6624  15989.639

    Flagged (1)
    line  parcel  group  sale_price  predicted  residual  standardized
       3  B       Elm     297500.00  301973.91  -4473.91        -25.94

    Fitted (7)
    line  parcel  group  sale_price  predicted  residual  standardized
       2  A       Elm     228000.00  225654.35   2345.65          0.52
       3  B       Elm     297500.00  301973.91  -4473.91        -25.94
       4  C       Elm     166000.00  161885.26   4114.74          0.80
       5  D       Elm     391000.00  390149.05    850.95          0.12
       6  E       Elm     249000.00  253955.62  -4955.62         -0.67
       7  F       Elm     201500.00  203803.19  -2303.19         -0.16
       8  G       Elm     446000.00  437826.33   8173.67          1.85

    Excluded (6)
    line  parcel  reason
       9  K1      area has sales that don't determine a model
      10  K2      area has sales that don't determine a model
      11  K3      area has sales that don't determine a model
      12  K4      area has sales that don't determine a model
      13  K5      area has sales that don't determine a model
      14  K6      area has sales that don't determine a model
    """
  expect_report("- -p 0 -t 3 --by area", input, report)
}
