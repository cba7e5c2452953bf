parcel_id,neighbourhood,sale_date,living_area,lot_size,age,rooms,sale_price
E-101,Elmwood,2025-02-14,1420,5200,48,6,228000
E-102,Elmwood,2025-04-03,1880,6400,35,7,297500
E-103,Elmwood,2025-06-21,1150,4800,62,5,166000
E-104,Elmwood,2025-09-09,2340,8100,12,8,391000
E-105,Elmwood,2025-11-30,1610,7300,41,6,249000
E-106,Elmwood,2026-01-17,1850,6300,33,7,189000
E-107,Elmwood,2026-03-05,1290,6100,55,6,211500
E-108,Elmwood,2026-04-28,2720,9400,6,9,446000
E-109,Elmwood,2026-06-12,1760,,30,7,283000
E-110,Elmwood,2026-07-24,1530,4500,18,5,262000
E-111,Elmwood,2026-09-15,1970,8800,67,8,291000
E-112,Elmwood,2026-11-02,2180,6700,29,7,338500
R-201,Riverside,2025-03-19,1340,3900,15,5,251000
R-202,Riverside,2025-10-08,2460,7200,38,9,394000
R-203,Riverside,2026-02-26,1690,5600,9,6,n/a
R-204,Riverside,2026-08-13,1820,5100,44,6,292000
