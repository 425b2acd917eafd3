#!/bin/sh
# Prints a plan of 100 years for 200 fields, with the largest area and yield.
set -e

awk 'BEGIN {
  printf "{\"start\": \"2027-01\", \"years\": 100,"
  printf "\"families\": [{\"name\": \"Cereals\", \"gap_months\": 7}],"
  printf "\"crops\": [{\"name\": \"Oats\", \"family\": \"Cereals\", \"windows\": \"Mar\","
  printf "\"months\": 6, \"feed\": 1000}], \"fields\": ["
  for (field = 1; field <= 200; field++) {
    if (field > 1) printf ","
    printf "{\"name\": \"Field %d\", \"area\": 100000, \"height\": %d, \"lane\": [", field, field
    for (year = 1; year <= 100; year++) printf "%s{\"sow\": \"Oats\"}", (year > 1 ? "," : "")
    printf "]}"
  }
  print "]}"
}' > large.json

"$PROGRAM" large.json --print > large.txt
test "$(grep -c 'Too soon: 6 months after Oats' large.txt)" = 19800
test "$(tail -n 1 large.txt)" = "2126  20000000000 t"

# The same plan with the largest need, and a flood that reaches all but the highest field.
sed 's/^{/{"need": 10000000, "flood_height": 200,/' large.json > flooded.json
"$PROGRAM" flooded.json --print > flooded.txt
test "$(grep -c 'at risk' flooded.txt)" = 19900
test "$(tail -n 1 flooded.txt | tr -s ' ')" = \
  "2126 20000000000 t Mar 2126 19900000000 t 100000000 t 90000000 t spare"

# The first plan again, with a cover after each crop of oats. Only the last rye has its own 2 months.
rye='{"name": "Rye", "family": "Cereals", "windows": "Sep", "months": 2, "feed": 0, "is_cover": true}'
sed -e "s/\"crops\": \[/&$rye,/" -e 's/{"sow": "Oats"}/&,{"sow": "Rye"}/g' large.json > covered.json
"$PROGRAM" covered.json --print > covered.txt
test "$(grep -c 'Rye  *Sep .... - Feb ' covered.txt)" = 19800
test "$(grep -c '^Bare: *Jan 2027 - Feb 2027, Nov 2126 - Dec 2126$' covered.txt)" = 200
test "$(tail -n 1 covered.txt)" = "2126  20000000000 t"
test "$(grep -c 'Held back' covered.txt)" = 0

# With the rye sown in March too, it holds back every crop of oats but each field's first.
sed 's/"windows": "Sep"/"windows": "Mar"/' covered.json > held.json
"$PROGRAM" held.json --print > held.txt
test "$(grep -c '! Held back: Oats from Mar .... to Mar ...., by Rye$' held.txt)" = 19800
