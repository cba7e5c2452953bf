Penalty: 0.1
Threshold: 3
Sales: sale_year >= 2025
By: neighbourhood
Assessed: assessed_value
Parcels: 15 fitted, 4 unsold, 3 excluded

Coefficients
group      fitted  intercept  living_area   lot_size         age      rooms
Elmwood         8  89615.954    52.205931  1.4488578  -1738.9688  23326.255
Riverside       7  89358.209    172.42516  2.9167809  -1473.1117  13372.259

Flagged (4)
line  parcel  group      sale_price   assessed  predicted   residual  standardized
  19  R-8     Riverside           -  702000.00  509742.94  192257.06         24.97
   6  E-5     Elmwood     249000.00  342000.00  262023.14   79976.86         24.20
  10  E-9     Elmwood      84000.00  188000.00  275310.71  -87310.71        -18.07
  11  E-10    Elmwood     318000.00  344000.00  325985.91   18014.09          4.47

Fitted (15)
line  parcel  group      sale_price   assessed  predicted   residual  standardized
   2  E-1     Elmwood     228000.00  221000.00  227481.15   -6481.15         -1.65
   3  E-2     Elmwood     297500.00  301000.00  300226.40     773.60          0.25
   4  E-3     Elmwood     166000.00  171000.00  164409.11    6590.89          1.74
   5  E-4     Elmwood     391000.00  384000.00  388461.44   -4461.44         -1.24
   6  E-5     Elmwood     249000.00  342000.00  262023.14   79976.86         24.20
   7  E-6     Elmwood     211500.00  199000.00  208540.73   -9540.73         -2.55
   8  E-7     Elmwood     446000.00  452000.00  443505.15    8494.85          1.86
   9  E-8     Elmwood     262000.00  257000.00  252461.06    4538.94          0.44
  12  R-1     Riverside   371000.00  365000.00  385882.86  -20882.86         -1.93
  13  R-2     Riverside   594000.00  601000.00  605376.60   -4376.60         -0.35
  14  R-3     Riverside   468000.00  459000.00  461013.80   -2013.80         -0.18
  15  R-4     Riverside   437000.00  445000.00  427079.43   17920.57          1.23
  16  R-5     Riverside   542000.00  533000.00  558744.21  -25744.21         -1.09
  17  R-6     Riverside   349000.00  356000.00  348792.85    7207.15          0.43
  18  R-7     Riverside   703000.00  694000.00  683948.84   10051.16          0.58

Unsold (4)
line  parcel  group      sale_price   assessed  predicted   residual  standardized
  10  E-9     Elmwood      84000.00  188000.00  275310.71  -87310.71        -18.07
  11  E-10    Elmwood     318000.00  344000.00  325985.91   18014.09          4.47
  19  R-8     Riverside           -  702000.00  509742.94  192257.06         24.97
  21  R-10    Riverside           -  404000.00  403671.20     328.80          0.04

Excluded (3)
line  parcel  reason
  20  R-9     sale_year isn't a number; can't test the condition on sale_year
  22  H-1     neighbourhood has too few sales
  23  D-1     neighbourhood has too few sales
