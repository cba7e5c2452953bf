// Checking assessed values, sold or not, with --assessed and --sales.
import server/scenarios { run_command }
import ../main { expect_report, listed, with_tool }
import ./sheets { elmwood_roll, roll }

with scenarios

test "an assessed value is judged against the sales' prediction" {
  input = elmwood_roll.with_cell("E-3", "assessed_value", "exempt").text()
  with_tool(() => {
    printed = run_command("- -p 0.1 -a assessed_value", input: input).stdout
    expect listed(printed, "Flagged").map(words => words.join(" "))
      == ["6 E-5 249000.00 342000.00 262023.14 79976.86 24.20"]
    expect listed(printed, "Fitted")[2].join(" ") == "4 E-3 166000.00 - 164409.11 - -"
    expect printed.contains(
      " excluded\nWarning: no usable assessed_value for 1 of the valued parcels\n\n"
    )
  })
}

test "an unsold parcel is valued, and can be flagged" {
  input = """
    {roll.up_to("E-3")}
    E-9,Elmwood,,,1970,8800,67,8,,188000
    {roll.rows("E-4", "E-8")}
    E-10,Elmwood,,,2180,6700,29,7,0,344000
    E-11,Elmwood,,,1760,,30,7,,283000
    E-12,Elmwood,2026,,1850,6300,33,7,n/a,290000
    """
  report = """
    Penalty: 0.1
    Threshold: 3
    Assessed: assessed_value
    Parcels: 8 fitted, 2 unsold, 2 excluded

    Coefficients
    intercept     89615.954
    living_area   52.205931
    lot_size      1.4488578
    age          -1738.9688
    rooms         23326.255

    Flagged (3)
    line  parcel  sale_price   assessed  predicted   residual  standardized
       7  E-5      249000.00  342000.00  262023.14   79976.86         24.20
       5  E-9              -  188000.00  275310.71  -87310.71        -18.07
      11  E-10             -  344000.00  325985.91   18014.09          4.47

    Fitted (8)
    line  parcel  sale_price   assessed  predicted  residual  standardized
       2  E-1      228000.00  221000.00  227481.15  -6481.15         -1.65
       3  E-2      297500.00  301000.00  300226.40    773.60          0.25
       4  E-3      166000.00  171000.00  164409.11   6590.89          1.74
       6  E-4      391000.00  384000.00  388461.44  -4461.44         -1.24
       7  E-5      249000.00  342000.00  262023.14  79976.86         24.20
       8  E-6      211500.00  199000.00  208540.73  -9540.73         -2.55
       9  E-7      446000.00  452000.00  443505.15   8494.85          1.86
      10  E-8      262000.00  257000.00  252461.06   4538.94          0.44

    Unsold (2)
    line  parcel  sale_price   assessed  predicted   residual  standardized
       5  E-9              -  188000.00  275310.71  -87310.71        -18.07
      11  E-10             -  344000.00  325985.91   18014.09          4.47

    Excluded (2)
    line  parcel  reason
      12  E-11    lot_size is missing; sale_price is missing
      13  E-12    sale_price isn't a number
    """
  expect_report("- -p 0.1 --assessed assessed_value", input, report)
}

test "an old sale is valued but not fitted, with all of the options together" {
  // E-9 and E-10 sold before 2025. R-9 and R-10 have a year of "soon", but only R-9 has a price.
  input = roll
  report = """
    Penalty: 0.1
    Threshold: 3
    Condition: neighbourhood != "Docks"
    Sales: sale_year >= 2025
    By: neighbourhood
    Assessed: assessed_value
    Parcels: 15 fitted, 4 unsold, 3 excluded

    Coefficients
    group      fitted  intercept  living_area   lot_size         age      rooms
    Elmwood         8  89615.954    52.205931  1.4488578  -1738.9688  23326.255
    Riverside       7  89358.209    172.42516  2.9167809  -1473.1117  13372.259

    Flagged (4)
    line  parcel  group      sale_price   assessed  predicted   residual  standardized
      19  R-8     Riverside           -  702000.00  509742.94  192257.06         24.97
       6  E-5     Elmwood     249000.00  342000.00  262023.14   79976.86         24.20
      10  E-9     Elmwood      84000.00  188000.00  275310.71  -87310.71        -18.07
      11  E-10    Elmwood     318000.00  344000.00  325985.91   18014.09          4.47

    Fitted (15)
    line  parcel  group      sale_price   assessed  predicted   residual  standardized
       2  E-1     Elmwood     228000.00  221000.00  227481.15   -6481.15         -1.65
       3  E-2     Elmwood     297500.00  301000.00  300226.40     773.60          0.25
       4  E-3     Elmwood     166000.00  171000.00  164409.11    6590.89          1.74
       5  E-4     Elmwood     391000.00  384000.00  388461.44   -4461.44         -1.24
       6  E-5     Elmwood     249000.00  342000.00  262023.14   79976.86         24.20
       7  E-6     Elmwood     211500.00  199000.00  208540.73   -9540.73         -2.55
       8  E-7     Elmwood     446000.00  452000.00  443505.15    8494.85          1.86
       9  E-8     Elmwood     262000.00  257000.00  252461.06    4538.94          0.44
      12  R-1     Riverside   371000.00  365000.00  385882.86  -20882.86         -1.93
      13  R-2     Riverside   594000.00  601000.00  605376.60   -4376.60         -0.35
      14  R-3     Riverside   468000.00  459000.00  461013.80   -2013.80         -0.18
      15  R-4     Riverside   437000.00  445000.00  427079.43   17920.57          1.23
      16  R-5     Riverside   542000.00  533000.00  558744.21  -25744.21         -1.09
      17  R-6     Riverside   349000.00  356000.00  348792.85    7207.15          0.43
      18  R-7     Riverside   703000.00  694000.00  683948.84   10051.16          0.58

    Unsold (4)
    line  parcel  group      sale_price   assessed  predicted   residual  standardized
      10  E-9     Elmwood      84000.00  188000.00  275310.71  -87310.71        -18.07
      11  E-10    Elmwood     318000.00  344000.00  325985.91   18014.09          4.47
      19  R-8     Riverside           -  702000.00  509742.94  192257.06         24.97
      21  R-10    Riverside           -  404000.00  403671.20     328.80          0.04

    Excluded (3)
    line  parcel  reason
      20  R-9     sale_year isn't a number; can't test the condition on sale_year
      22  H-1     neighbourhood has too few sales
      23  D-1     sale_price is missing; outside the condition on neighbourhood
    """
  command = `- -p 0.1 -a 'Assessed Value' -b NEIGHBOURHOOD -s 'sale_year >= 2025' -w 'neighbourhood != "Docks"'`
  expect_report(command, input, report)
}

test "each parcel's row is chosen across the file, and the warnings count the unsold" {
  input = """
    {roll.header()}
    E-2,Elmwood,,,1880,6400,35,7,,301000
    E-4,Elmwood,2026,family,2340,8100,12,8,1,384000
    {roll.with_cell("E-3", "assessed_value", "exempt").rows("E-1", "E-8")}
    E-9,Elmwood,,,1970,8800,67,8,,288000
    E-9,Elmwood,2025,family,1970,8800,67,8,10,288000
    ,Elmwood,,,2180,6700,29,7,,344000
    E-11,Elmwood,,,1760,5900,0,7,,
    E-1,Elmwood,2026,,1420,5200,48,6,240000,221000
    """
  report = """
    Penalty: 0.5
    Threshold: 2.5
    Sales: sale_type != "family"
    Assessed: assessed_value
    Parcels: 8 fitted, 3 unsold, 4 excluded
    Warning: no parcel_id for 1 of the valued parcels, so one that's on two rows may be predicted from its own price
    Warning: no usable assessed_value for 2 of the valued parcels

    Coefficients
    intercept     90538.151
    living_area   53.873656
    lot_size      4.3699531
    age          -1656.0291
    rooms         19385.625

    Flagged (2)
    line  parcel  sale_price   assessed  predicted  residual  standardized
       8  E-5      249000.00  342000.00  266498.42  75501.58         13.33
      14  -                -  344000.00  324935.94  19064.06          3.13

    Fitted (8)
    line  parcel  sale_price   assessed  predicted   residual  standardized
       4  E-1      228000.00  221000.00  225779.16   -4779.16         -0.70
       5  E-2      297500.00  301000.00  297333.82    3666.18          0.54
       6  E-3      166000.00          -  167964.95          -             -
       7  E-4      391000.00  384000.00  385712.64   -1712.64         -0.26
       8  E-5      249000.00  342000.00  266498.42   75501.58         13.33
       9  E-6      211500.00  199000.00  211772.54  -12772.54         -1.82
      10  E-7      446000.00  452000.00  441040.76   10959.24          1.48
      11  E-8      262000.00  257000.00  245639.65   11360.35          0.84

    Unsold (3)
    line  parcel  sale_price   assessed  predicted  residual  standardized
      12  E-9              -  288000.00  279255.89   8744.11          1.07
      14  -                -  344000.00  324935.94  19064.06          3.13
      15  E-11             -          -  346837.89         -             -

    Excluded (4)
    line  parcel  reason
       2  E-2     parcel_id is taken from line 5
       3  E-4     parcel_id is taken from line 7
      13  E-9     parcel_id is taken from line 12
      16  E-1     parcel_id is taken from line 4
    """
  command = `- -p 0.5 -t 2.5 -a assessed_value --sales 'sale_type != "family"'`
  expect_report(command, input, report)
}
