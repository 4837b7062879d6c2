// When a scan moves to another route, and when it may go back where it has been.
import server/scenarios
import ../main { run_scenario }

with scenarios

test "room that a canceled plan frees goes to a scan that was stranded" {
  result = run_scenario("""
    office O
    relay A B
    ferry F1 A B 08:00 09:00 1MB
    ferry F2 B O 10:00 11:00 1MB
    radio R B O 12:00 12:05 1kB
    scan Large A 06:00 18:00 1MB
    scan Small A 06:30 18:00 1kB
    cancel F2 A 07:00
    """)

  expect result.stdout.contains("06:30  A has no route\n")
  expect result.stdout.contains(
    "07:00  A sees a better route, and plans F1 > R, to arrive at 12:05"
  )
}

test "a relay doesn't leave an on-time route to send a scan back" {
  result = run_scenario("""
    office O
    relay A B
    radio AB A B 09:00 09:10 1MB
    radio BA B A 10:00 10:10 1MB
    ferry F1 A O 12:00 13:00 1MB
    ferry F2 B O 11:00 14:00 1MB
    scan T A 07:00 18:00 800kB
    scan S A 08:00 18:00 800kB
    """)

  expect result.exit_code == 0
  expect result.stdout == """
    T: 800kB, ready at A at 07:00, due by 18:00
      Delivered on time, at 13:00
      Itinerary
        12:00 - 13:00  ferry F1  A to O
      History
        07:00  A plans F1, to arrive at 13:00

    S: 800kB, ready at A at 08:00, due by 18:00
      Delivered on time, at 14:00
      Itinerary
        09:00 - 09:10  radio AB  A to B
        11:00 - 14:00  ferry F2  B to O
      History
        08:00  A plans AB > F2, to arrive at 14:00

    2 scans: 2 on time, 0 late, 0 not delivered

    """
}

test "a relay moves a piece to a sooner route, but not to a still sooner one that goes back" {
  result = run_scenario("""
    # B moves piece 2 up to F2, but not to the still sooner way back by BA and F1.
    office O
    relay A B
    split 400kB
    radio AB A B 09:00 09:10 1MB
    radio BA B A 10:00 10:10 1MB
    ferry F1 A O 12:00 13:00 400kB
    ferry F2 B O 11:00 14:00 400kB
    ferry F3 B O 15:00 16:00 400kB
    ferry F4 A O 16:00 17:00 400kB
    scan T A 07:00 18:00 400kB
    scan S A 08:00 18:00 800kB
    lose AB S 1
    """)

  expect result.exit_code == 0
  expect result.stdout == """
    T: 400kB, ready at A at 07:00, due by 18:00
      Delivered on time, at 13:00
      Itinerary
        12:00 - 13:00  ferry F1  A to O
      History
        07:00  A plans F1, to arrive at 13:00

    S: 800kB in 2 pieces, ready at A at 08:00, due by 18:00
      Delivered on time, at 17:00
      Itinerary of piece 1
        16:00 - 17:00  ferry F4  A to O
      Itinerary of piece 2
        09:00 - 09:10  radio AB  A to B
        11:00 - 14:00  ferry F2  B to O
      History
        08:00  piece 1  A plans AB > F2, to arrive at 14:00
        08:00  piece 2  A plans AB > F3, to arrive at 16:00
        09:10  piece 1  The handover on AB fails
        09:10  piece 1  A has no confirmation of AB, and plans F4, to arrive at 17:00
        09:10  piece 2  B sees a better route, and plans F2, to arrive at 14:00

    2 scans: 2 on time, 0 late, 0 not delivered

    """
}

test "a relay whose route is canceled may send a scan back" {
  result = run_scenario("""
    office O
    relay A B
    radio AB A B 09:00 09:10 1MB
    radio BA B A 10:00 10:10 1MB
    ferry F1 A O 12:00 15:00 1MB
    ferry F2 B O 11:00 14:00 1MB
    ferry F3 B O 16:00 17:00 1MB
    cancel F2 B 09:05
    scan S A 08:00 18:00 800kB
    """)

  expect result.exit_code == 0
  expect result.stdout == """
    S: 800kB, ready at A at 08:00, due by 18:00
      Delivered on time, at 15:00
      Itinerary
        09:00 - 09:10  radio AB  A to B
        10:00 - 10:10  radio BA  B to A
        12:00 - 15:00  ferry F1  A to O
      History
        08:00  A plans AB > F2, to arrive at 14:00
        09:10  B knows that F2 is canceled, and plans BA > F1, to arrive at 15:00

    1 scan: 1 on time, 0 late, 0 not delivered

    """
}
