#!/bin/sh
# Runs the built program, $PROGRAM, on a million events: 500 riders, with five parcels a day for 168
# days. The log is in order of rider, so the program has to sort it.
set -eu

cat > levels.csv <<END
level,ceiling,deadline,credit_needed
starter,30000,12h,0
trusted,200000,24h,250000
END

awk 'BEGIN {
  print "at,rider,event,id,amount"
  for (rider = 1; rider <= 500; rider++) for (month = 1; month <= 6; month++) for (day = 1; day <= 28; day++) {
    date = sprintf("2027-%02d-%02d", month, day)
    for (n = 0; n < 5; n++) {
      printf "%sT08:00:00Z,r%d,pickup,P%d,4000.25\n", date, rider, ++parcel
      printf "%sT1%d:00:00Z,r%d,delivery,P%d,\n", date, n, rider, parcel
    }
    printf "%sT17:00:00Z,r%d,deposit,S%d,20001.25\n", date, rider, ++slip
    printf "%sT23:30:00Z,r%d,count,S%d,20001.25\n", date, rider, slip
  }
}' > events.csv

"$PROGRAM" --levels levels.csv --events events.csv report > out
test "$(grep -c 'trusted  active' out)" = 500
grep -qF 'Collected ₦1,680,105,000.00 = confirmed ₦1,680,105,000.00 ' out

# If the hubs never count, every rider stands just where they did.
grep -v ',count,' events.csv > uncounted.csv
"$PROGRAM" --levels levels.csv --events uncounted.csv report > uncounted_out
test "$(grep '^r[0-9]' uncounted_out)" = "$(grep '^r[0-9]' out)"
grep -qF 'confirmed ₦0.00 + awaiting ₦1,680,105,000.00 ' uncounted_out

# If every parcel is refused and goes out anyway, and every deposit is rounded up, the books are the
# same and nobody is paused.
printf 'level,ceiling,deadline,credit_needed\nstarter,1,12h,0\n' > low.csv
sed 's/,20001.25$/,20100/' events.csv > rounded.csv
"$PROGRAM" --levels low.csv --events rounded.csv report > rounded_out
test "$(grep -c 'starter  active' rounded_out)" = 500
test "$(grep '^Collected' rounded_out)" = "$(grep '^Collected' out)"
test "$(grep -c ', but it went out$' rounded_out)" = 420000
test "$(grep -c '^Surplus ₦98.75 ' rounded_out)" = 84000

# Every count is ₦300 short. A third of that is repaid and the rest is waived, and months later it's
# all found. Every rider then stands just where they did.
awk -F, -v OFS=, '$3 != "count" { print; next } {
  print $1, $2, "count", $4, "19701.25"
  sub(/23:30/, "23:45", $1)
  print $1, $2, "repayment", $4, 100
  print $1, $2, "waiver", $4, ""
  print "2027-07-01T00:00:00Z", $2, "recount", $4, $5
}' events.csv > miscounted.csv
"$PROGRAM" --levels levels.csv --events miscounted.csv report > miscounted_out
test "$(grep '^r[0-9]' miscounted_out)" = "$(grep '^r[0-9]' out)"
test "$(grep '^Collected' miscounted_out)" = "$(grep '^Collected' out)"
test "$(grep -c '^Surplus ₦100.00 ' miscounted_out)" = 84000

# One rider settles 100,000 shortfalls, each as it comes.
awk 'BEGIN {
  print "at,rider,event,id,amount"
  split("pickup,4000 delivery, deposit,4000 count,3700 repayment,100 recount,3950", steps, " ")
  for (id = 1; id <= 100000; id++) for (n = 1; n <= 6; n++) {
    split(steps[n], step, ",")
    printf "2027-01-04T08:00:00Z,ada,%s,%d,%s\n", step[1], id, step[2]
  }
}' > one_rider.csv
"$PROGRAM" --levels levels.csv --events one_rider.csv report > one_rider_out
grep -qF 'confirmed ₦400,000,000.00 + awaiting ₦0.00 + written off ₦0.00 ' one_rider_out

# Each rider's first deposit is ₦50 short of their cash, and they carry that change from one day to
# the next. It's overdue only a week after their last deposit.
printf 'level,ceiling,deadline,credit_needed,tolerance\nstarter,30000,12h,0,100\n' > tolerant.csv
sed '/^2027-01-01/s/,20001.25$/,19951.25/' events.csv > change.csv
"$PROGRAM" --levels tolerant.csv --events change.csv --at 2027-07-05T17:00:00Z report > change_out
test "$(grep -c 'starter  active' change_out)" = 500
grep -qF 'written off ₦0.00 + held ₦25,000.00' change_out
"$PROGRAM" --levels tolerant.csv --events change.csv --at 2027-07-05T17:00:01Z report > late_out
test "$(grep -c 'starter  paused' late_out)" = 500

# One rider's change is 10,000 collections of a kobo, and a deposit of nothing follows each.
awk 'BEGIN {
  print "at,rider,event,id,amount"
  for (id = 1; id <= 10000; id++) {
    at = sprintf("2027-01-04T%02d:%02d:%02dZ", id / 3600, id / 60 % 60, id % 60)
    printf "%s,ada,pickup,P%d,0.01\n%s,ada,delivery,P%d,\n%s,ada,deposit,S%d,0\n", at, id, at, id, at, id
  }
}' > kobos.csv
"$PROGRAM" --levels tolerant.csv --events kobos.csv rider ada > kobos_out
test "$(sed -n 's/^  P\([0-9]*\): .* due 2027-01-11T03:46:40+01:00$/\1/p' kobos_out)" = "$(seq 10000)"

# Every parcel is first picked up by another rider, who never reports on it. The books are the same,
# and nobody is left with cash to come.
awk -F, -v OFS=, '$3 == "pickup" { print $1, "other " $2, $3, $4, 1 } { print }' events.csv > contested.csv
"$PROGRAM" --levels levels.csv --events contested.csv report > contested_out
test "$(grep '^Collected' contested_out)" = "$(grep '^Collected' out)"
test "$(grep -c ' active .* ₦0.00 *₦0.00 *₦0.00$' contested_out)" = 1000
test "$(grep -c 'already with a rider, but it went out$' contested_out)" = 420000

# 200,000 riders pick up one parcel, each at their own price, and one of them delivers it.
awk 'BEGIN {
  print "at,rider,event,id,amount"
  for (n = 1; n <= 200000; n++) printf "2027-01-04T08:00:00Z,r%d,pickup,P1,%d\n", n, n
  print "2027-01-04T09:00:00Z,r777,delivery,P1,"
}' > crowd.csv
"$PROGRAM" --levels levels.csv --events crowd.csv report > crowd_out
grep -qF 'Collected ₦777.00 ' crowd_out
test "$(grep -c ', but it went out$' crowd_out)" = 1

# Every slip is mistyped, and the hubs find just what was paid.
sed '/,deposit,/s/,20001.25$/,200012.5/' events.csv > mistyped.csv
"$PROGRAM" --levels levels.csv --events mistyped.csv report > mistyped_out
test "$(grep -c ', but the hub found ₦0.00 of it$' mistyped_out)" = 84000
