#!/bin/sh
# 20 scans of 1,000 pieces each go by way of a relay, through windows that carry a tenth of one. The
# ten that can wait for the ferry are made first, so most of the rest need resharing.
set -eu

awk 'function time(m) { return sprintf("%02d:%02d+%d", m % 1440 / 60, m % 60, m / 1440) }
BEGIN {
  print "office O\nrelay A B\nsplit 1kB\nferry F A O 08:00+1 09:00+1 50MB"
  for (m = 120; m < 1220; m += 10) {
    print "radio Out" m, "A B", time(m), time(m + 2), "100kB"
    print "radio On" m, "B O", time(m + 4), time(m + 6), "100kB"
  }
  for (s = 0; s < 20; s++) print "scan S" s, "A", time(s), s < 10 ? "12:00+1" : "23:00", "1MB"
}' > day.txt

timeout 20 "$PROGRAM" day.txt > out
test "$(grep -c '1MB in 1,000 pieces' out)" = 20
test "$(tail -n 1 out)" = "20 scans: 20 on time, 0 late, 0 not delivered"
