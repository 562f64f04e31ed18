#!/bin/sh
# Runs the built program, $PROGRAM, on a million events: 500 riders, with five parcels a day for 168
# days. The log is in order of rider, so the program has to sort it.
set -eu

cat > levels.csv <<END
level,ceiling,deadline,credit_needed
starter,30000,12h,0
trusted,200000,24h,250000
END

awk 'BEGIN {
  print "at,rider,event,id,amount"
  for (rider = 1; rider <= 500; rider++) for (month = 1; month <= 6; month++) for (day = 1; day <= 28; day++) {
    date = sprintf("2027-%02d-%02d", month, day)
    for (n = 0; n < 5; n++) {
      printf "%sT08:00:00Z,r%d,pickup,P%d,4000.25\n", date, rider, ++parcel
      printf "%sT1%d:00:00Z,r%d,delivery,P%d,\n", date, n, rider, parcel
    }
    printf "%sT17:00:00Z,r%d,deposit,S%d,20001.25\n", date, rider, ++slip
    printf "%sT23:30:00Z,r%d,count,S%d,20001.25\n", date, rider, slip
  }
}' > events.csv

"$PROGRAM" --levels levels.csv --events events.csv report > out
test "$(grep -c 'trusted  active' out)" = 500
grep -qF 'Collected ₦1,680,105,000.00 = confirmed ₦1,680,105,000.00 ' out

# If the hubs never count, every rider stands just where they did.
grep -v ',count,' events.csv > uncounted.csv
"$PROGRAM" --levels levels.csv --events uncounted.csv report > uncounted_out
test "$(grep '^r[0-9]' uncounted_out)" = "$(grep '^r[0-9]' out)"
grep -qF 'confirmed ₦0.00 + awaiting ₦1,680,105,000.00 ' uncounted_out

# If every parcel is refused and goes out anyway, and every deposit is rounded up, the books are the
# same and nobody is paused.
printf 'level,ceiling,deadline,credit_needed\nstarter,1,12h,0\n' > low.csv
sed 's/,20001.25$/,20100/' events.csv > rounded.csv
"$PROGRAM" --levels low.csv --events rounded.csv report > rounded_out
test "$(grep -c 'starter  active' rounded_out)" = 500
test "$(grep '^Collected' rounded_out)" = "$(grep '^Collected' out)"
test "$(grep -c ', but it went out$' rounded_out)" = 420000
test "$(grep -c '^Surplus ₦98.75 ' rounded_out)" = 84000
