#!/bin/sh
# Runs $PROGRAM on a roll of a million parcels in a thousand neighbourhoods whose prices differ.
# A fifth sold lately, a fifth long ago and the rest never, and one of those is assessed too high.
set -eu

awk 'BEGIN {
  srand(1)
  print "parcel_id,neighbourhood,sale_year,living_area,lot_size,age,rooms,sale_price,assessed_value"
  for (i = 0; i < 1000000; i++) {
    area = 700 + int(2800 * rand()); lot = int(20000 * rand())
    age = int(90 * rand()); rooms = 2 + int(9 * rand())
    group = i % 1000; kind = int(i / 1000) % 5
    value = 90000 + (120 + group) * area + 3 * lot - 700 * age + 5000 * rooms
    year = price = ""
    if (kind == 0) { year = 2026; price = value - 20000 + int(40000 * rand()) }
    if (kind == 1) { year = 1990; price = int(value / 4) }
    if (i == 654321) value += 100000
    printf "P%d,N%d,%s,%d,%d,%d,%d,%s,%d\n", i, group, year, area, lot, age, rooms, price, value
  }
}' > roll.csv

"$PROGRAM" roll.csv -p 0.01 --by neighbourhood --assessed assessed_value --sales 'sale_year >= 2025' > report
grep -qx 'Parcels: 200000 fitted, 800000 unsold, 0 excluded' report
test "$(grep -c '^N[0-9]* *200 ' report)" = 1000
grep -A 2 -x 'Flagged (1)' report | grep -q ' P654321 '
test "$(sed -n '/^Fitted/,$p' report | grep -c ' P[0-9]')" = 1000000
