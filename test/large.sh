#!/bin/sh
# Runs every command on five years of a large farm: 40 greenhouses, each harvested every day.
set -e

# Every day gives 13 degree-days, and every batch is harvested over days 49 to 51.
awk 'BEGIN {
  split("31 28 31 30 31 30 31 31 30 31 30 31", lengths)
  for (year = 2022; year <= 2026; year++)
    for (month = 1; month <= 12; month++)
      for (day = 1; day <= lengths[month] + (month == 2 && year == 2024); day++)
        dates[count++] = sprintf("%d-%02d-%02d", year, month, day)

  print "variety,warmth" > "varieties.csv"
  print "date,greenhouse,min,max" > "temperatures.csv"
  print "date,greenhouse,variety,batch,stems" > "cuts.csv"
  print "order,variety,ships,stems" > "orders.csv"
  print "holiday,peak\nValentine,2027-02-07\nFar off,2999-12-31" > "holidays.csv"
  for (house = 1; house <= 40; house++) {
    print "V" house ",600" > "varieties.csv"
    for (at = 0; at < count; at++) {
      cut = dates[at] ",GH" house ",V" house ","
      print dates[at] ",GH" house ",9,27" > "temperatures.csv"
      if (at <= 50) print cut ",900" > "cuts.csv"
      else {
        for (age = 49; age <= 51; age++) print cut dates[at - age] ",300" > "cuts.csv"
        print "O" at ",V" house "," dates[at] ",900" > "orders.csv"
      }
    }
  }

  print "Huge,V1,2027-01-10,1000000000" > "orders.csv"
}'

roses() { "$PROGRAM" --today 2026-12-31 "$@" > out; }

roses update ./*.csv
grep -q '^Threatened orders: 1 (1 new)' out
roses update ./*.csv
grep -q '^Records saved: 0 new, 0 corrected' out
roses outlook --weeks 52
grep -q '^Threatened orders: 1 (0 new)' out
roses batches --all
test "$(wc -l < out)" -eq $((40 * 1826 + 1))
roses varieties
test "$(grep -c '600.00  649.72  20 batches' out)" -eq 40

# Each of a variety's lines is the same alone as among the rest, apart from its padding.
roses outlook --weeks 52
grep -w V1 out | tr -s ' ' > among
roses outlook --weeks 52 --variety v1
sed 1d out | grep -w 'V[0-9][0-9]*' | tr -s ' ' | cmp - among
roses batches --all --variety v40
test "$(wc -l < out)" -eq $((1826 + 1))

# An update that shows one variety saves them all, and leaves another's news for later.
roses --farm narrow update ./*.csv --variety V40
grep -q '^Threatened orders: none' out
roses --farm narrow update
grep -q '^Threatened orders: 1 (1 new)' out
cmp farm/farm.json narrow/farm.json

# In a second farm, a batch's last day gives 150 stems fewer. A cut-back starts those shoots
# instead, so each batch loses 150 of its 900, and none is ever counted.
awk -F, -v OFS=, 'NR > 1 && $4 != "" && !seen[$1, $2]++ { print $1, $2, $3, "", 150; $5 = 150 } 1' \
  cuts.csv > blind
awk -F, -v OFS=, 'NR == 1 { print "variety,loss" } NR > 1 { print $1, 90 }' varieties.csv > losses
roses --farm lossy update varieties.csv temperatures.csv orders.csv blind losses
roses --farm lossy varieties
test "$(grep -c '90%    18%  20 batches, 18,000 shoots' out)" -eq 40

# The first 2 had fewer harvests, and those that started in the last 51 + 14 days haven't closed.
roses --farm lossy batches --all
test "$(grep -c ' 150       0  closed$' out)" -eq $((40 * (1826 - 2 - 65)))

# With a guess that's over twice the truth, every finished batch is named. The first and the last
# 51 still have shoots, and the second has closed.
printf 'variety,warmth\nV1,1400\n' > guess
roses update guess
roses varieties
test "$(grep -c '^  GH1  V1  20' out)" -eq $((1826 - 1 - 51))

# One order ships on 100,000 days, and 100,000 more are added between them. Each is queried.
standing() {
  awk -v parity="$1" 'BEGIN {
    print "order,variety,ships,stems"
    for (at = parity; at < 200000; at += 2)
      printf "Standing,V1,%d-%02d-%02d,5\n", 2028 + at / 336, 1 + at / 28 % 12, 1 + at % 28
  }' > standing
  roses update standing
}

standing 0
standing 1
test "$(grep -c 'also ships on' out)" -eq 100000

# Every harvest is entered again with a blank batch.
awk -F, -v OFS=, 'NR == 1 { print } NR > 1 && $4 != "" && !seen[$1, $2]++ { $4 = ""; print }' \
  cuts.csv > again
roses update again
test "$(grep -c 'the same cut is saved under 20' out)" -eq $((40 * 1775))

# Every shipment of the first farm that's over 30 days old is queried when it's added.
roses --farm dated update varieties.csv orders.csv
test "$(grep -c 'over 30 days ago' out)" -eq $((40 * (1775 - 31)))

# With no harvests, the batches that had 90% of 600 between 3 and 9 days ago are still expected.
awk -F, -v OFS=, 'NR > 1 && $4 != "" { $4 = ""; $5 = 900 } !seen[$1, $2]++' cuts.csv > uncut
roses --farm dated update temperatures.csv uncut
test "$(sed -n '/^Still expected/,/^$/p' out | grep -c '6,300 shoots in 7 batches')" -eq 40

# 200,000 orders ship on one day, and every other name is in lower case.
awk 'BEGIN {
  print "order,variety,ships,stems"
  for (at = 200000; at > 0; at--) printf "%s %06d,V2,2028-01-01,5\n", at % 2 ? "Buyer" : "buyer", at
}' > crowd
roses --farm crowded update varieties.csv crowd
grep -io 'buyer [0-9]*' out > listed
test "$(wc -l < listed)" -eq 200000
LC_ALL=C sort -cf listed

# A pair of ditto marks swallows all of those rows.
sed -e '1s/$/,notes/' -e '2s/$/,"/' -e '$s/$/,"/' crowd > ditto
if roses --farm crowded update ditto 2> error; then exit 1; fi
grep -q 'ditto:2: a quote may have swallowed a row' error
