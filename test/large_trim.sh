#!/bin/sh
# Runs $PROGRAM with --trim on a million sales, of which 3% are $1 transfers. One parcel is assessed
# too high, which the transfers would hide. An odd number of sales gives the most medians.
set -eu

awk 'BEGIN {
  srand(1)
  print "parcel_id,neighbourhood,living_area,lot_size,age,rooms,sale_price,assessed_value"
  for (i = 0; i <= 1000000; i++) {
    area = 700 + int(2800 * rand()); lot = int(20000 * rand())
    age = int(90 * rand()); rooms = 2 + int(9 * rand())
    value = 90000 + 300 * area + 3 * lot - 700 * age + 5000 * rooms
    price = int(i / 1000) % 100 >= 97 ? 1 : value - 20000 + 40000 * rand()
    if (i == 654321) value += 100000
    printf "P%d,N%d,%d,%d,%d,%d,%.2f,%d\n", i, i % 1000, area, lot, age, rooms, price, value
  }
}' > roll.csv

for grouping in "" "--by neighbourhood"; do
  "$PROGRAM" roll.csv -p 0.01 --trim 3 --assessed assessed_value $grouping > report
  grep -qx 'Parcels: 1000001 fitted, 0 unsold, 0 excluded' report
  grep -A 2 -x 'Flagged (1)' report | grep -q ' P654321 '
  test "$(sed -n '/^Wild (30000)/,/^Fitted/p' report | grep -c ' 1\.00  *0\.00 ')" = 30000
done
