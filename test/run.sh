#!/bin/sh
# Runs the built program, $PROGRAM, on a county far larger than any real one.
set -eu

mkdir tables
printf 'county,test_valid_months\nBig County,36\n' > tables/county.csv
printf 'product,for,bag_lb,N,P\nUrea,N,50,46,\nDAP,P,50,18,46\n' > tables/products.csv
printf 'crop,nutrient,soil,from,rate\nCorn,N,,,150\nCorn,P,P,0,46\n' > tables/advice.csv
printf 'source,unit,years_ago,N,P\nBeans,crop,1,40,\n' > tables/credits.csv

# There are 100 farms of 50 fields. The tests are dated today, since the run is given no date.
awk -v today="$(date +%F)" -v year="$(date +%Y)" 'BEGIN {
  print "farm,field,acres,crop,test_date,soil_P" > "tables/fields.csv"
  print "farm,field,year,source,amount" > "tables/history.csv"
  for (n = 0; n < 5000; n++) {
    field = "Farm " n % 100 ",Field " n
    print field ",10.01,Corn," today ",12" > "tables/fields.csv"
    print field "," year - 1 ",Beans,1" > "tables/history.csv"
  }
}'

# The second run replaces the first.
"$PROGRAM" tables sheets > summary
"$PROGRAM" tables sheets > summary

test "$(grep -c ': 50 sheets$' summary)" = 100
test "$(ls sheets/*/ | grep -c '\.txt$')" = 5100
test "$(ls -A | tr '\n' ' ')" = 'sheets summary tables '

# Each acre takes (150 - 40 - 18) / 46% = 200 lb of urea.
grep -qF '100,100 lb / 50 lb a bag = 2,002 bags' sheets/farm-7/order.txt

# The same fields in three passes take 50, 100 and 50 lb of that urea, and the order is no larger.
printf 'schedule,pass,products,limit_N\nS,Early,,41\nS,Side,Urea,46\nS,Late,Urea,\n' > tables/passes.csv
sed '1s/$/,schedule/; 2,$s/$/,S/' tables/fields.csv > scheduled
mv scheduled tables/fields.csv
"$PROGRAM" tables sheets > summary

test "$(grep -c ': 50 sheets$' summary)" = 100
test "$(wc -l < summary)" -eq 100
grep -qF '100,100 lb / 50 lb a bag = 2,002 bags' sheets/farm-7/order.txt
grep -A2 '^TO DELIVER: Side$' sheets/farm-7/order.txt | grep -q 'Urea  *50,050$'

# With a minimum of 60 lb, the first pass has no room for urea, so the last takes 100 lb.
printf 'product,for,bag_lb,N,P,min_rate\nUrea,N,50,46,,60\nDAP,P,50,18,46,\n' > tables/products.csv
"$PROGRAM" tables sheets > summary

test "$(wc -l < summary)" -eq 100
grep -qF '100,100 lb / 50 lb a bag = 2,002 bags' sheets/farm-7/order.txt
grep -A2 '^TO DELIVER: Late$' sheets/farm-7/order.txt | grep -q 'Urea  *50,050$'
