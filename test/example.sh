#!/bin/sh
# Runs the built program on the example camps, as README.md does.
set -e
example=$(dirname "$0")/../example

expect_exit() {
  expected=$1
  shift
  code=0
  "$PROGRAM" "$@" --from 2027-03-01 > out 2> err || code=$?
  [ "$code" = "$expected" ] || { echo "$*: exited with $code, not $expected: $(cat err)"; exit 1; }
}

expect_line() {
  grep -qF -- "$2" "$1" || { echo "expected '$2' in: $(cat "$1")"; exit 1; }
}

expect_exit 1 "$example"
expect_line out 'Lettuce  Thu 4 Mar 2027 lunch      500 g  1,100 g  spoilage: 3,500 g had expired'
expect_line out 'Maun truck  Fri 5 Mar 2027  Freezer             44               40'
expect_line out '2 days   Sat 6 Mar 2027 dinner fails: Beef is short by 3,000 g for standard'
expect_line out '3 days   Sun 7 Mar 2027 dinner fails: Chicken is short by 1,500 g for standard'
expect_line out '3 meals fail with every delivery on time.'

expect_exit 0 "$example" --to 2027-03-03 --delay 5
expect_line out 'The stores will last'

# The full check keeps 90 g of this chicken back for 14 March, which is after the last delivery.
for last_day in 2027-03-04 2027-03-11; do
  expect_exit 1 "$example" --to $last_day
  expect_line out 'Thu 4 Mar 2027 dinner   340 g  340 g Chicken'
done

cp -R "$example" tinned
grep -v 'Tomatoes' "$example/orders.csv" > tinned/orders.csv
grep -v 'Tomatoes' "$example/stock.csv" > tinned/stock.csv
echo 'Tinned tomatoes,100,never' >> tinned/stock.csv
expect_exit 1 tinned
expect_line out ' 46 tin Tinned tomatoes'

# README.md says that each of the other two is example/ with one sheet changed.
cp -R "$example" open
sed -E 's/(Eggs|Lettuce),[0-9]+/\1,?/' "$example/orders.csv" > open/orders.csv
diff -r open "$example-order"
expect_exit 1 "$example-order" --order
expect_line out 'Maun truck     Fri 5 Mar 2027   Eggs         5   150 egg'
expect_line out '                                Lettuce          3,200 g'
expect_line out 'Supply flight  Thu 11 Mar 2027  Lettuce          2,400 g'

cp -R "$example" chest
printf 'store,litres,overflow\nFreezer,40,Chest freezer\nCold room,120,\nChest freezer,10,\n' > chest/storage.csv
diff -r chest "$example-overflow"
expect_exit 1 "$example-overflow"
expect_line out 'Maun truck  Fri 5 Mar 2027  Freezer             4  Chest freezer'
if grep -q "won't fit" out; then echo "expected everything to fit in: $(cat out)"; exit 1; fi

cp -R "$example" camp
echo 'Impala,4000,never' >> camp/stock.csv
expect_exit 2 camp
expect_line err 'stock.csv, row 14: "item" should be an item from items.csv, not "Impala"'
