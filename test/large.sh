#!/bin/sh
# A week of ferries between 60 islands, with 3,000 scans, cancellations and lost handovers. There's
# room for everything, so each scan has to get through.
set -eu

awk 'function time(m) { return sprintf("%02d:%02d+%d", m % 1440 / 60, m % 60, m / 1440) }
BEGIN {
  print "office N0"
  for (i = 1; i <= 60; i++) {
    print "relay N" i
    hub = "N" int((i - 1) / 3)
    for (trip = 0; trip < 28; trip++) {
      m = trip * 360 + i * 37 % 200
      name = i "-" trip
      print "ferry In" name, "N" i, hub, time(m), time(m + 45), "500MB"
      print "ferry Out" name, hub, "N" i, time(m + 50), time(m + 95), "500MB"
      if ((i + trip) % 11 == 0) print "cancel In" name, "N0", time(trip * 300)
    }
  }
  for (s = 0; s < 3000; s++) print "scan S" s, "N" s % 61, time(s % 1440), "00:00+7", 100 + s % 400 "kB"
}' > week.txt

"$PROGRAM" week.txt --loss 5 > out
test "$(tail -n 1 out)" = "3,000 scans: 3,000 on time, 0 late, 0 not delivered"
