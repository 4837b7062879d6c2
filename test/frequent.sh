#!/bin/sh
# A chain of 10 islands with a radio window each way every 5 minutes for a week, and 20,000 scans.
# It takes a second or two, but minutes if each contact pays for all the news before it.
set -eu

awk 'function time(m) { return sprintf("%02d:%02d+%d", m % 1440 / 60, m % 60, m / 1440) }
BEGIN {
  print "office N0"
  for (i = 1; i <= 10; i++) {
    print "relay N" i
    for (m = 0; m < 7 * 1440; m += 5) {
      print "radio In" i "-" m, "N" i, "N" (i - 1), time(m), time(m + 2), "50MB"
      print "radio Out" i "-" m, "N" (i - 1), "N" i, time(m + 2), time(m + 4), "50MB"
    }
  }
  for (s = 0; s < 20000; s++) print "scan S" s, "N" (s % 10 + 1), time(s % 2880), "00:00+7", "300kB"
}' > week.txt

timeout 20 "$PROGRAM" week.txt > out
test "$(tail -n 1 out)" = "20,000 scans: 20,000 on time, 0 late, 0 not delivered"
