Penalty: 0.1
Threshold: 3
Parcels: 14 fitted, 2 excluded

Coefficients
intercept     51921.617
living_area   146.05812
lot_size     0.77772634
age          -742.70929
rooms        -1594.7377

Flagged (1)
line  parcel  sale_price  predicted    residual  standardized
   7  E-106    189000.00  305188.78  -116188.78        -16.05

Fitted (14)
line  parcel  sale_price  predicted    residual  standardized
   2  E-101    228000.00  215798.85    12201.15          0.29
   3  E-102    297500.00  294051.98     3448.02          0.09
   4  E-103    166000.00  171137.88    -5137.88         -0.11
   5  E-104    391000.00  373552.34    17447.66          0.39
   6  E-105    249000.00  255104.34    -6104.34         -0.12
   7  E-106    189000.00  305188.78  -116188.78        -16.05
   8  E-107    211500.00  186752.19    24747.81          0.55
   9  E-108    446000.00  429831.44    16168.56          0.30
  11  E-110    262000.00  255368.24     6631.76          0.14
  12  E-111    291000.00  277230.98    13769.02          0.26
  13  E-112    338500.00  344460.73    -5960.73         -0.13
  14  R-201    251000.00  214939.23    36060.77          0.72
  15  R-202    394000.00  344310.86    49689.14          0.86
  17  R-204    292000.00  268684.66    23315.34          0.46

Excluded (2)
line  parcel  reason
  10  E-109   lot_size is missing
  16  R-203   sale_price isn't a number
