#!/bin/sh
# 10,000 scans wait a week for their confirmation, while their sender hears of 2,000 cancellations.
# It takes a second or two, but far longer if each notice makes each scan search for a route again.
set -eu

awk 'function time(m) { return sprintf("%02d:%02d+%d", m % 1440 / 60, m % 60, m / 1440) }
BEGIN {
  print "office O\nrelay A B C"
  print "ferry Out A O 08:00 09:00 10GB\nferry Back O A 08:00+7 09:00+7 1MB"
  print "ferry Again A O 08:00+8 09:00+8 10GB\nlose Out"
  for (i = 0; i < 2000; i++) {
    print "ferry F" i, "B C", time(10700 + i), time(10800 + i), "1MB"
    print "cancel F" i, "A", time(600 + i * 4)
  }
  for (s = 0; s < 10000; s++) print "scan S" s, "A 07:00 18:00+8", 100 + s % 400 "kB"
}' > week.txt

timeout 20 "$PROGRAM" week.txt > out
test "$(tail -n 1 out)" = "10,000 scans: 10,000 on time, 0 late, 0 not delivered"
