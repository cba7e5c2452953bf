#!/bin/sh
# Runs $PROGRAM on a file that's the size of a very large county, with one price planted too high.
set -eu

awk 'BEGIN {
  srand(1)
  print "parcel_id,sale_year,living_area,lot_size,age,rooms,sale_price"
  for (i = 0; i < 1000000; i++) {
    area = 700 + int(2800 * rand()); lot = int(20000 * rand())
    age = int(90 * rand()); rooms = 2 + int(9 * rand())
    price = 90000 + 120 * area + 3 * lot - 700 * age + 5000 * rooms + int(40000 * rand())
    if (i == 654321) price += 100000
    printf "P%d,%d,%d,%d,%d,%d,%d\n", i, 2017 + i % 10, area, lot, age, rooms, price
  }
}' > sales.csv

"$PROGRAM" sales.csv --penalty 1 --where 'sale_year >= 2018' > report
grep -qx 'Parcels: 900000 fitted, 100000 excluded' report
grep -A 2 -x 'Flagged (1)' report | grep -q ' P654321 '
test "$(sed -n '/^Fitted/,$p' report | grep -c ' P[0-9]')" = 1000000
