#!/bin/sh
# A relay has booked 3,000 scans on a week of windows, and learns a day ahead that each window is
# reduced. Every tenth then has too little room for its bookings, and the rest lose only a byte.
set -eu

awk 'function time(m) { return sprintf("%02d:%02d+%d", m % 1440 / 60, m % 60, m / 1440) }
BEGIN {
  print "office O\nrelay A"
  for (w = 0; w < 500; w++) {
    m = 1500 + w * 20
    print "radio R" w, "A O", time(m), time(m + 5), "1000001B"
    print "reduce R" w, time(m - 1441), w % 10 == 0 ? "500kB" : "1MB"
  }
  for (s = 0; s < 3000; s++) print "scan S" s, "A 00:00 00:00+9 100kB"
}' > week.txt

timeout 20 "$PROGRAM" week.txt --verbose > out
test "$(tail -n 1 out)" = "3,000 scans: 3,000 on time, 0 late, 0 not delivered"
test "$(grep -c 'is reduced to' out)" = 500
test "$(grep -c 'sends it to O on R[0-9]*0$' out)" = 160
