#!/bin/sh
# Runs the built program, $PROGRAM, on a whole country, whose pieces all the cores read and print at
# once. It checks that no row is lost or out of order, and that a mistake far into a file is found.
set -eu
export LC_ALL=C
python3 "$(dirname "$0")/../bench/country.py" .

cut -d, -f1 stands.csv > names
"$PROGRAM" flights . | cut -d' ' -f1 | uniq | head -n 2000001 | cmp - names
"$PROGRAM" traps . --csv | cut -d, -f1-4 | cmp - traps.csv

# A name ends in its stand's number, and "none" sorts after every date.
"$PROGRAM" inspect . --on 2026-08-19 --csv | cut -d, -f1,5 | cut -d- -f2- | tail -n +2 > visits
sort -c -t, -k2,2 -k1,1n visits
seq 0 1999999 > numbers
cut -d, -f1 visits | sort -n | cmp - numbers

# With a spread, the list goes by earliest first.
"$PROGRAM" flights . --spread 2 | cut -d' ' -f1 | uniq | head -n 2000001 | cmp - names
"$PROGRAM" inspect . --on 2026-06-20 --spread 2 --csv | tail -n +2 > ranges
cut -d, -f1,5,8 ranges | cut -d- -f2- > visits
sort -c -t, -k3,3 -k2,2 -k1,1n visits
cut -d, -f1 visits | sort -n | cmp - numbers

# Dates that are moved off the weekend are in order too, and so are the ties that they make.
"$PROGRAM" inspect . --on 2026-06-20 --weekdays --csv | tail -n +2 > moved
cut -d, -f1,5 moved | cut -d- -f2- > visits
sort -c -t, -k2,2 -k1,1n visits
cut -d, -f1 visits | sort -n | cmp - numbers
cut -d, -f2 visits | uniq | grep -vx none | date -u -f - +%u | sort -u > weekdays
seq 1 5 | cmp - weekdays

# Names are sorted and printed apart from their dates, which no proof covers. So a sample of stands
# has to get the same rows among the two million as it does in a folder of its own.
sample() { grep -E '^(stand|[^,]*777),'; }
mkdir few
cp thresholds.json stations.csv weather.csv normals.csv few
sample < stands.csv > few/stands.csv
sample < traps.csv > few/traps.csv
inspect="inspect --on 2026-06-20"
for report in flights traps "$inspect" "flights --spread 2" "$inspect --spread 2" \
    "$inspect --weekdays" "$inspect --weekdays --spread 2"; do
  "$PROGRAM" $report few --csv > alone
  test "$(wc -l < alone)" -gt 20
  "$PROGRAM" $report . --csv | sample | cmp - alone
done

expect_refusal() {
  code=0
  "$PROGRAM" "$1" . > printed 2> complaint || code=$?
  test "$code" = 1
  test ! -s printed
  echo "beetles: $2" | cmp - complaint
}

echo "nowhere,2026-05-01,2026-05-07,1" >> traps.csv
expect_refusal traps "traps.csv: line 1000002: there's no stand named nowhere"

first=$(sed -n 2p stands.csv)
echo "$first" >> stands.csv
for report in flights traps; do
  expect_refusal $report "stands.csv: line 2000002: stand ${first%%,*} is listed twice"
done

# These quotes are many pieces apart, and come before that repeat, so they are the first mistake.
mv stands.csv whole
sed -e '1000000s/^/"/' -e '1100000s/,/",/' whole > stands.csv
line_break="a cell has a line break in it, perhaps from a stray quote"
expect_refusal traps "stands.csv: line 1000000: $line_break"

# These ditto marks are in one piece, in a column that isn't used.
sed -e 's/$/,note/' -e '1500000,1500001s/note$/"/' -e '$d' whole > stands.csv
expect_refusal flights "stands.csv: line 1500000: $line_break"

# This name is in a tidy piece, and its stand has no trap.
{ head -n 20000 whole; printf '%0100000d%s\n' 0 "$first"; } > stands.csv
expect_refusal traps "stands.csv: stand: can't be longer than 200 characters, on line 20001"
