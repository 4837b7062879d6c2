# Election day in the Small Isles. The tally sheets have to reach Mallaig by 18:00.
office Mallaig
relay  Canna Rum Eigg Muck

#     name  from     to       departs  arrives  capacity
ferry F1    Canna    Rum      09:00    10:00    2MB
ferry F2    Muck     Eigg     09:15    09:50    2MB
ferry F3    Eigg     Muck     10:15    10:50    2MB
ferry F4    Rum      Mallaig  11:00    12:30    5MB
ferry F5    Rum      Canna    11:15    12:15    2MB
ferry F6    Muck     Eigg     12:00    12:35    2MB
ferry F7    Rum      Eigg     13:00    14:00    2MB
ferry F8    Eigg     Rum      14:15    15:15    2MB
ferry F9    Eigg     Mallaig  15:00    16:15    1500kB
ferry F10   Mallaig  Eigg     16:45    18:00    5MB
ferry F11   Eigg     Mallaig  08:00+1  09:15+1  5MB

#     name  from     to       opens    closes   capacity
radio R1    Mallaig  Rum      09:30    09:35    100kB
radio R2    Eigg     Mallaig  13:00    13:05    500kB
radio R3    Eigg     Mallaig  17:00    17:05    500kB

#    name     node   ready  deadline  size
scan Canna-1  Canna  08:30  18:00     900kB
scan Muck-1   Muck   08:45  18:00     400kB
scan Rum-1    Rum    08:00  18:00     800kB

# Mallaig cancels F4 at dawn, but Rum only hears of that on R1, and Canna not until F5.
cancel F4 Mallaig 06:00

# Muck's first handover fails, and so does the reply to Eigg's.
lose F2 Muck-1
lose-reply R2
