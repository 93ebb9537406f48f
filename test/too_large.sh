#!/bin/sh
# An order that's too large to add up writes nothing. It takes too many fields for a simulated run.
set -eu

mkdir tables
printf 'county,test_valid_months\nBig County,36\n' > tables/county.csv
printf 'product,for,bag_lb,N\nTrace,N,50,1\n' > tables/products.csv
printf 'crop,nutrient,soil,from,rate\nCorn,N,,,100000\n' > tables/advice.csv
printf 'source,unit,years_ago\n' > tables/credits.csv
printf 'farm,field,year,source,amount\n' > tables/history.csv
awk 'BEGIN {
  print "farm,field,acres,crop,test_date"
  for (n = 0; n < 92234; n++) print "Ash,F" n ",100000,Corn,2027-01-01"
}' > tables/fields.csv

code=0
"$PROGRAM" tables sheets --date 2027-03-15 > summary 2> errors || code=$?

test "$code" = 1
test ! -s summary
test "$(cat errors)" = "fertilizer-sheets: a farm's order of Trace is too large to add up"
test ! -e sheets
