#!/bin/sh
# Runs the built program, $PROGRAM, on real files in an empty folder.
set -e

printf 'variety,warmth\nAthena,200\n' > varieties.csv
printf 'date,greenhouse,min,max\n2020-01-02,GH1,10,20\n' > temperatures.csv
printf 'date,greenhouse,variety,batch,stems\n2020-01-01,GH1,Athena,,100\n' > cuts.csv

# The default folder and the machine's own date.
"$PROGRAM" update varieties.csv temperatures.csv cuts.csv > out
"$PROGRAM" batches > out
grep -q '^GH1 *Athena *2020-01-01 *100' out

# Eight updates at once all keep their records.
"$PROGRAM" --farm lake/ziway update varieties.csv temperatures.csv > out
for day in 1 2 3 4 5 6 7 8; do
  printf 'date,greenhouse,variety,batch,stems\n2020-02-0%s,GH1,Athena,,5\n' $day > $day.csv
  "$PROGRAM" --farm lake/ziway update $day.csv > out$day &
done
wait
test "$("$PROGRAM" --farm lake/ziway batches | grep -c Athena)" = 8
