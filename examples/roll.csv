parcel_id,neighbourhood,sale_year,sale_type,living_area,lot_size,age,rooms,sale_price,assessed_value
E-1,Elmwood,2025,,1420,5200,48,6,228000,221000
E-2,Elmwood,2025,,1880,6400,35,7,297500,301000
E-3,Elmwood,2026,,1150,4800,62,5,166000,171000
E-4,Elmwood,2025,,2340,8100,12,8,391000,384000
E-5,Elmwood,2026,,1610,7300,41,6,249000,342000
E-6,Elmwood,2026,,1290,6100,55,6,211500,199000
E-7,Elmwood,2026,,2720,9400,6,9,446000,452000
E-8,Elmwood,2025,,1530,4500,18,5,262000,257000
E-9,Elmwood,1998,,1970,8800,67,8,84000,188000
E-10,Elmwood,2024,,2180,6700,29,7,318000,344000
R-1,Riverside,2025,,1340,3900,15,5,371000,365000
R-2,Riverside,2025,,2460,7200,38,9,594000,601000
R-3,Riverside,2026,,1690,5600,9,6,468000,459000
R-4,Riverside,2026,,1820,5100,44,6,437000,445000
R-5,Riverside,2026,,2110,8300,27,8,542000,533000
R-6,Riverside,2025,,1480,4400,60,6,349000,356000
R-7,Riverside,2026,,2890,6900,21,9,703000,694000
R-8,Riverside,,,2050,6000,30,7,,702000
R-9,Riverside,soon,,1900,5800,25,7,490000,485000
R-10,Riverside,soon,,1560,4700,33,6,,404000
H-1,Hilltop,,,2000,9000,10,7,,500000
D-1,Docks,,,900,0,5,3,,150000
