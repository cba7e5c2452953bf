// What a condition lets into the fit.
import server/scenarios { run_command }
import ../main { expect_report, sample, with_tool }
import ./sheets { eight_sales, ten_sales }

with scenarios

// The part of a report from its coefficients to the end of its fitted parcels.
fn fit_of(printed: Str) -> Str {
  (_, some(rest)) = printed.cut_text("\nCoefficients\n") else panic("this isn't a report")
  rest.cut_text("\nExcluded (").0
}

test "a condition gives the fit that a file of only those parcels would" {
  elmwood = sample.utf8_lossy().lines().filter(line => not line.contains("Riverside")).join("\n")
  with_tool(() => {
    narrowed = run_command(`sales.csv -p 1 --where 'neighbourhood = "Elmwood"'`).stdout
    alone = run_command("- -p 1", input: elmwood).stdout
    expect fit_of(narrowed) == fit_of(alone)
    expect narrowed.contains("\nCondition: neighbourhood = \"Elmwood\"\n")
    expect narrowed.contains("\nParcels: 11 fitted, 5 excluded\n")
    expect narrowed.contains("  14  R-201   outside the condition on neighbourhood\n")
  })
}

test "a penalty of zero is refused if the condition leaves too few parcels" {
  with_tool(() => {
    expect run_command("sales.csv -p 0 -w 'sale_date < 2025-05-01 and sale_price > 0'").stderr
      .starts_with("hedonic: not fitted: this penalty needs at least 6 parcels, but has 3\n")
  })
}

test "a cell may hold a column's name, and a blank one passes !=" {
  input = """
    {eight_sales.with_column("exemption", "", [("E-103", "veteran")])}
    ,1530,4500,18,5,262000,age
    """
  report = """
    Penalty: 0.1
    Threshold: 3
    Condition: exemption != "age"
    Parcels: 8 fitted, 1 excluded

    Coefficients
    intercept    -99987.975
    living_area    70.51839
    lot_size      24.711134
    age          -150.08874
    rooms         12807.791

    Flagged (1)
    line  parcel  sale_price  predicted    residual  standardized
       7  E-106    189000.00  300694.22  -111694.22        -34.07

    Fitted (8)
    line  parcel  sale_price  predicted    residual  standardized
       2  E-101    228000.00  182817.44    45182.56          0.74
       3  E-102    297500.00  267608.76    29891.24          0.50
       4  E-103    166000.00  142637.69    23362.31          0.31
       5  E-104    391000.00  341108.71    49891.29          0.73
       6  E-105    249000.00  302786.43   -53786.43         -0.60
       7  E-106    189000.00  300694.22  -111694.22        -34.07
       8  E-107    211500.00  207095.95     4404.05          0.05
       9  E-108    446000.00  421837.04    24162.96          0.23

    Excluded (1)
    line  parcel  reason
      10  -       outside the condition on exemption
    """
  expect_report(`- -p 0.1 -w 'exemption != "age"'`, input, report)
}

test "an empty text in a list matches the blank cells" {
  input = ten_sales.with_column("sale_type", "", [
    ("C", "market"),
    ("D", "family"),
    ("F", " "),
    ("G", "market"),
    ("I", "estate"),
    ("J", `""`),
  ])
  report = """
    Penalty: 1
    Threshold: 3
    Condition: sale_type in ("", "market")
    Parcels: 8 fitted, 2 excluded

    Coefficients
    intercept     89362.975
    living_area   62.828456
    lot_size      4.1204099
    age          -1575.0519
    rooms         16925.817

    Flagged (0)

    Fitted (8)
    line  parcel  sale_price  predicted   residual  standardized
       2  A        228000.00  225163.11    2836.89          0.26
       3  B        297500.00  296938.70     561.30          0.05
       4  C        166000.00  168568.40   -2568.40         -0.22
       6  E        249000.00  264706.00  -15706.00         -1.28
       7  F        201500.00  214242.89  -12742.89         -1.12
       8  G        446000.00  439106.93    6893.07          0.52
       9  H        262000.00  254931.86    7068.14          0.34
      11  J        338500.00  322379.22   16120.78          1.61

    Excluded (2)
    line  parcel  reason
       5  D       outside the condition on sale_type
      10  I       outside the condition on sale_type
    """
  expect_report(`- -p 1 -w 'sale_type in ("", "market")'`, input, report)
}

test "an empty text beside = or != is null, and is of no kind" {
  input = ten_sales.with_columns("""
    parcel_id,sale_year,exemption
    A,2025,
    B,2026,
    C,,
    D,2025,veteran
    E,2026,
    F,2019,
    G,2025,
    H,2026,
    I,2026,
    J,2025,
    """)
  report = """
    Penalty: 1
    Threshold: 3
    Condition: sale_year != "" and not sale_year < 2025 and "" = exemption
    Parcels: 7 fitted, 3 excluded

    Coefficients
    intercept     78505.964
    living_area   71.129069
    lot_size      3.8533798
    age          -1258.8232
    rooms          15349.27

    Flagged (0)

    Fitted (7)
    line  parcel  sale_price  predicted   residual  standardized
       2  A        228000.00  232461.43   -4461.43         -0.33
       3  B        297500.00  300740.23   -3240.23         -0.26
       6  E        249000.00  271532.74  -22532.74         -2.03
       8  G        446000.00  417721.86   28278.14          1.35
       9  H        262000.00  252601.42    9398.58          0.61
      10  I        291000.00  282821.17    8178.83          0.42
      11  J        338500.00  326828.45   11671.55          0.92

    Excluded (3)
    line  parcel  reason
       4  C       sale_year is missing; exemption is missing; outside the condition on sale_year, exemption
       5  D       outside the condition on sale_year, exemption
       7  F       exemption is missing; outside the condition on sale_year, exemption
    """
  command = `- -p 1 -w 'sale_year != "" and not sale_year < 2025 and "" = exemption'`
  expect_report(command, input, report)
}

test "a long list of numbers finds each id however it's written" {
  input = ten_sales.numbered("", 101)
    .with_cell("104", "parcel_id", "0104")
    .with_cell("105", "parcel_id", "105.0")
    .with_cell("108", "parcel_id", "108A")
  typed = "parcel_id not in (104, 105, {List.filled_by(40, index => "{200 + index}").join(", ")})"
  report = """
    Penalty: 1
    Threshold: 3
    Condition: {typed}
    Parcels: 7 fitted, 3 excluded

    Coefficients
    intercept     70254.341
    living_area   61.207536
    lot_size      7.4176189
    age          -1390.1897
    rooms         16106.973

    Flagged (0)

    Fitted (7)
    line  parcel  sale_price  predicted   residual  standardized
       2  101      228000.00  224520.26    3479.74          0.26
       3  102      297500.00  296401.29    1098.71          0.08
       4  103      166000.00  172306.62   -6306.62         -0.44
       7  106      201500.00  219774.82  -18274.82         -1.60
       8  107      446000.00  446263.90    -263.90         -0.02
      10  109      291000.00  290188.87     811.13          0.03
      11  110      338500.00  319830.44   18669.56          1.57

    Excluded (3)
    line  parcel  reason
       5  0104    outside the condition on parcel_id
       6  105.0   outside the condition on parcel_id
       9  108A    parcel_id isn't a number; can't test the condition on parcel_id
    """
  expect_report("- -p 1 -w '{typed}'", input, report)
}

test "contains and like ignore ASCII case, and != doesn't" {
  input = ten_sales.with_columns("""
    parcel_id,street,zone
    A,Elm St,R1
    B,ELM ST,r2
    C,elm st,R1
    D,Oak St,R1
    E,Elm St,R10
    F,Old Elm Rd,R3
    G,Elm St,R2
    H,Elmwood Ave,R1
    I,Elm St,C1
    J,Elm St,
    """)
  report = """
    Penalty: 1
    Threshold: 3
    Condition: street contains "elm" and zone like "r_" and street != "elm st"
    Parcels: 5 fitted, 5 excluded
    Warning: 1 of the fitted parcels can't be flagged, as there are too few sales to standardize their residuals

    Coefficients
    intercept     102177.15
    living_area   52.452233
    lot_size      8.3155609
    age          -1594.3361
    rooms         13816.584

    Flagged (0)

    Fitted (5)
    line  parcel  sale_price  predicted   residual  standardized
       2  A        228000.00  225353.46    2646.54          0.14
       3  B        297500.00  293996.32    3503.68          0.18
       7  F        201500.00  229159.45  -27659.45         -1.77
       8  G        446000.00  410594.55   35405.45             -
       9  H        262000.00  246227.56   15772.44          0.51

    Excluded (5)
    line  parcel  reason
       4  C       outside the condition on street, zone
       5  D       outside the condition on street, zone
       6  E       outside the condition on street, zone
      10  I       outside the condition on street, zone
      11  J       zone is missing; outside the condition on street, zone
    """
  command = `- -p 1 -t 3 -w 'street contains "elm" and zone like "r_" and street != "elm st"'`
  expect_report(command, input, report)
}

test "a cell that can't be read as its column's kind can't be tested against an empty text" {
  input = ten_sales.with_columns("""
    parcel_id,year
    A,2021
    B,2019
    C,old
    D,2024
    E,
    F,2026
    G,2025
    H,1999
    I,2022
    J,2023
    """)
  report = """
    Penalty: 1
    Threshold: 3
    Condition: year != "" or year > 2020
    Parcels: 8 fitted, 2 excluded

    Coefficients
    intercept     82871.648
    living_area    69.10319
    lot_size      6.7192353
    age          -1367.5865
    rooms         13062.883

    Flagged (0)

    Fitted (8)
    line  parcel  sale_price  predicted   residual  standardized
       2  A        228000.00  228776.61    -776.61         -0.07
       3  B        297500.00  299678.58   -2178.58         -0.21
       5  D        391000.00  385545.04    5454.96          0.49
       7  F        201500.00  223622.95  -22122.95         -2.50
       8  G        446000.00  442420.49    3579.51          0.30
       9  H        262000.00  252921.74    9078.26          0.64
      10  I        291000.00  285191.95    5808.05          0.37
      11  J        338500.00  327292.65   11207.35          1.08

    Excluded (2)
    line  parcel  reason
       4  C       year isn't a number; can't test the condition on year
       6  E       year is missing; outside the condition on year
    """
  expect_report(`- -p 1 -t 3 -w 'year != "" or year > 2020'`, input, report)
}
