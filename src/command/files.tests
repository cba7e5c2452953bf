// Files that can't be used, and exports that were joined into one.
import server/scenarios { CommandResult, run_command }
import ../drawn_sales { model_columns }
import ../main { expect_report, names, stopped, with_tool }
import ./sheets { eight_sales }

with scenarios

fn second_header(line: Int) -> CommandResult {
  stopped(2, "the sales file has a second header on line {line}, which differs from the first")
}

test "a file that can't be used is reported" {
  with_tool(() => {
    expect run_command("x -p 1") == stopped(2, "\"x\": no such file or folder")
    expect run_command("- -p 1", input: [0xff]) == stopped(2, "the sales file isn't UTF-8 text")
    expect run_command("- -p 1", input: "age\n")
      == stopped(2, "the sales file has no column named living_area")
    expect run_command("- -p 1", input: "{names}\n\"1")
      == stopped(2, "the sales file isn't valid CSV: line 2: a quote isn't closed")
    expect run_command("- -p 1", input: "{names},note\n1,1,1,1,1,\"\n2,2,2,2,2,\"\n")
      == stopped(2, "a quote in the row on line 2 takes in a later parcel's line")
    expect run_command("- -p 1", input: "\n") == stopped(2, "the sales file is empty")
    expect run_command("- -p 1", input: "{names},age\n")
      == stopped(2, "the sales file has more than one column named age")
  })
}

test "joined exports are refused if their columns are in different orders" {
  input = """
    {eight_sales.up_to("E-104")}
    parcel_id,lot_size,living_area,age,rooms,sale_price
    E-105,7300,1610,41,6,249000
    E-106,6300,1850,33,7,189000
    E-107,6100,1290,55,6,211500
    E-108,9400,2720,6,9,446000
    """
  with_tool(() => {
    expect run_command("- -p 0.1", input: input) == second_header(6)
  })
}

test "joined exports are refused even if only a condition reads the columns that differ" {
  on_ash = eight_sales.with_column("town,street", "Elmwood,Ash")
  on_oak = eight_sales.with_column("town,street", "Elmwood,Oak")
  swapped = eight_sales.with_column("street,town", "Elmwood,Riverside")
  input = """
    {on_ash.up_to("E-103")}
    {on_oak.header()}
    {on_oak.rows("E-104", "E-106")}
    {swapped.header()}
    {swapped.rows("E-107", "E-108")}
    """
  with_tool(() => {
    expect run_command(`- -p 1 -w 'town = "Elmwood"'`, input: input) == second_header(9)
  })
}

test "a header that's repeated is an excluded row, however it's spelled" {
  ids_last = eight_sales.lines.map(line => line.cut(',')).map(((id, rest)) => "{rest else ""},{id}")
  input = """
    {ids_last[..5].join("\n")}
    \u{feff}Living Area,Lot Size,AGE, Rooms ,Sale Price,Parcel ID
    {ids_last[5..].join("\n")}
    """
  report = """
    Penalty: 0.1
    Threshold: 3
    Parcels: 8 fitted, 1 excluded

    Coefficients
    intercept    -99987.975
    living_area    70.51839
    lot_size      24.711134
    age          -150.08874
    rooms         12807.791

    Flagged (1)
    line  parcel  sale_price  predicted    residual  standardized
       8  E-106    189000.00  300694.22  -111694.22        -34.07

    Fitted (8)
    line  parcel  sale_price  predicted    residual  standardized
       2  E-101    228000.00  182817.44    45182.56          0.74
       3  E-102    297500.00  267608.76    29891.24          0.50
       4  E-103    166000.00  142637.69    23362.31          0.31
       5  E-104    391000.00  341108.71    49891.29          0.73
       7  E-105    249000.00  302786.43   -53786.43         -0.60
       8  E-106    189000.00  300694.22  -111694.22        -34.07
       9  E-107    211500.00  207095.95     4404.05          0.05
      10  E-108    446000.00  421837.04    24162.96          0.23

    Excluded (1)
    line  parcel     reason
    """
  reasons = model_columns.map(column => "{column} isn't a number").join("; ")
  expect_report("- -p 0.1", input, "{report}\n   6  Parcel ID  {reasons}")
}
