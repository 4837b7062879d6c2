Canna-1: 900kB, ready at Canna at 08:30, due by 18:00
  Delivered on time, at 16:15
  Itinerary
    09:00 - 10:00  ferry F1  Canna to Rum
    13:00 - 14:00  ferry F7  Rum to Eigg
    15:00 - 16:15  ferry F9  Eigg to Mallaig
  History
    08:30  Canna plans F1 > F4, to arrive at 12:30
    10:00  Rum knows that F4 is canceled, and plans F7 > F9, to arrive at 16:15

Muck-1: 400kB, ready at Muck at 08:45, due by 18:00
  Delivered on time, at 13:05
  Itinerary
    12:00 - 12:35  ferry F6  Muck to Eigg
    13:00 - 13:05  radio R2  Eigg to Mallaig
  History
    08:45  Muck plans F2 > R2, to arrive at 13:05
    09:50  The handover on F2 fails
    10:50  Muck has no confirmation of F2, and plans F6 > R2, to arrive at 13:05
    12:35  Muck can't get a confirmation of F6, and has no route for a spare copy

Rum-1: 800kB, ready at Rum at 08:00, due by 18:00
  MISSED DEADLINE: delivered 15 h 15 min late, at 09:15+1
  Itinerary
    13:00 - 14:00      ferry F7   Rum to Eigg
    08:00+1 - 09:15+1  ferry F11  Eigg to Mallaig
  History
    08:00  Rum plans F4, to arrive at 12:30
    09:35  Rum knows that F4 is canceled, and plans F7 > F9, to arrive at 16:15
    14:00  Eigg has no room on F9, and plans F11, to arrive at 09:15+1 (too late)

3 scans: 2 on time, 1 late, 0 not delivered
