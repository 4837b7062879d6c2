#!/bin/sh
# A relay makes 10,000 scans over four days, while it holds one that's too large for any window. It
# takes a second or two, but far longer if that scan makes the relay plan all the others at each change.
set -eu

awk 'function time(m) { return sprintf("%02d:%02d+%d", m % 1440 / 60, m % 60, m / 1440) }
BEGIN {
  print "office O\nrelay A\nscan Large A 00:00 00:00+9 1GB"
  for (m = 30; m < 7 * 1440; m += 20) print "radio R" m, "A O", time(m), time(m + 5), "7MB"
  for (s = 0; s < 10000; s++) print "scan S" s, "A", time(int(s / 2)), "00:00+7", 100 + s % 400 "kB"
}' > week.txt

code=0
timeout 20 "$PROGRAM" week.txt > out || code=$?
test "$code" = 1
test "$(tail -n 1 out)" = "10,001 scans: 10,000 on time, 0 late, 1 not delivered"
