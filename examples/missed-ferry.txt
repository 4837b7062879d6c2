# Canna's tally sheet has to reach Mallaig by 18:00, and Rum's morning ferry doesn't sail.
office Mallaig
relay  Canna Rum

#     name  from   to       leaves  arrives  capacity
radio R1    Canna  Rum      09:00   09:10    1MB
ferry F1    Rum    Mallaig  11:00   12:30    5MB
ferry F2    Rum    Mallaig  15:00   16:30    5MB

#    name     node   ready  deadline  size
scan Canna-1  Canna  08:30  18:00     800kB

cancel F1
