// How long a sender waits for a confirmation. reductions.tests has the waits that a reduction ends.
import server/scenarios
import ../main { run_scenario }

with scenarios

test "a sender waits if it can still be on time when the confirmation is due" {
  result = run_scenario("""
    # F3 leaves as the confirmation is due and arrives at the deadline, so A can wait.
    office O
    relay A
    ferry F1 A O 08:00 09:00 1MB
    ferry F2 A O 12:00 13:00 1MB
    ferry B1 O A 17:00 18:00 1MB
    ferry F3 A O 18:00 20:00 1MB
    scan S A 07:00 20:00 1MB
    lose F1
    """)

  expect result.exit_code == 0
  expect result.stdout == """
    S: 1MB, ready at A at 07:00, due by 20:00
      Delivered on time, at 20:00
      Itinerary
        18:00 - 20:00  ferry F3  A to O
      History
        07:00  A plans F1, to arrive at 09:00
        09:00  The handover on F1 fails
        18:00  A has no confirmation of F1, and plans F3, to arrive at 20:00

    1 scan: 1 on time, 0 late, 0 not delivered

    """
}

test "a sender stops waiting when a ferry that it didn't know was canceled is due" {
  result = run_scenario("""
    office O
    relay A B
    ferry F1 A O 08:00 09:00 1MB
    ferry Back O A 09:15 10:15 1MB
    ferry F2 A O 11:00 12:00 1MB
    scan S A 07:00 18:00 1kB
    lose F1
    cancel Back
    """)

  expect result.stdout.contains("10:15  A has no confirmation of F1, and plans F2,")
}

test "a sender stops waiting when it hears that its last way back is canceled" {
  (heard, replanned) = each(("08:30", "09:00"), ("10:00", "10:00"))
  result = run_scenario("""
    office O
    relay A B
    ferry F1 A O 08:00 09:00 1MB
    ferry F2 A O 12:00 13:00 1MB
    ferry Back O A 17:00 18:00 1MB
    ferry F3 A O 18:00 19:00 1MB
    scan S A 07:00 19:00 1kB
    lose F1
    cancel Back A {heard}
    """)

  expect result.stdout.contains("Delivered on time, at 13:00")
  expect result.stdout.contains("{replanned}  A can't get a confirmation of F1, and plans F2 ")
}

test "a sender doesn't wait while its last on-time sailing leaves empty" {
  result = run_scenario("""
    office O
    relay A
    ferry F1 A O 08:00 09:00 1MB
    ferry F2 A O 12:00 13:00 1MB
    ferry B1 O A 17:00 18:00 1MB
    ferry F3 A O 08:00+1 09:00+1 1MB
    scan S A 07:00 20:00 1MB
    lose F1
    """)

  expect result.exit_code == 0
  expect result.stdout == """
    S: 1MB, ready at A at 07:00, due by 20:00
      Delivered on time, at 13:00
      Itinerary
        12:00 - 13:00  ferry F2  A to O
      History
        07:00  A plans F1, to arrive at 09:00
        09:00  The handover on F1 fails
        09:00  A can't wait for a confirmation of F1, and plans F2 for a spare copy, to arrive at 13:00

    1 scan: 1 on time, 0 late, 0 not delivered

    """
}

test "a notice can leave a sender unable to wait" {
  result = run_scenario("""
    # A can wait, until it hears that F3 is canceled. R1 is too small to count.
    office O
    relay A
    ferry F1 A O 08:00 09:00 1MB
    ferry F2 A O 12:00 13:00 1MB
    ferry B1 O A 17:00 18:00 1MB
    ferry F3 A O 18:00 20:00 1MB
    radio R1 A O 19:00 19:05 999kB
    scan S A 07:00 20:00 1MB
    lose F1
    cancel F3 A 10:30
    """)

  expect result.exit_code == 0
  expect result.stdout == """
    S: 1MB, ready at A at 07:00, due by 20:00
      Delivered on time, at 13:00
      Itinerary
        12:00 - 13:00  ferry F2  A to O
      History
        07:00  A plans F1, to arrive at 09:00
        09:00  The handover on F1 fails
        10:30  A can't wait for a confirmation of F1, and plans F2 for a spare copy, to arrive at 13:00

    1 scan: 1 on time, 0 late, 0 not delivered

    """
}

test "a piece waits only if its whole scan could be on time afterwards" {
  result = run_scenario("""
    # R1 could carry a piece, but not the whole scan, so A can't wait for B1.
    office O
    relay A
    split 100kB
    ferry F1 A O 08:00 09:00 1MB
    ferry F2 A O 12:00 13:00 1MB
    ferry B1 O A 17:00 18:00 1MB
    radio R1 A O 19:00 19:05 100kB
    scan S A 07:00 20:00 400kB
    lose F1 S 2
    """)

  expect result.exit_code == 0
  expect result.stdout == """
    S: 400kB in 4 pieces, ready at A at 07:00, due by 20:00
      Delivered on time, at 13:00
      Itinerary of pieces 1, 3-4
        08:00 - 09:00  ferry F1  A to O
      Itinerary of piece 2
        12:00 - 13:00  ferry F2  A to O
      History
        07:00  pieces 1-4  A plans F1, to arrive at 09:00
        09:00  piece 2     The handover on F1 fails
        09:00  piece 2     A can't wait for a confirmation of F1, and plans F2 for a spare copy, to arrive at 13:00

    1 scan: 1 on time, 0 late, 0 not delivered

    """
}

test "once a spare has left, its sender goes by that handover" {
  result = run_scenario("""
    # The spare's own handover is lost too.
    office O
    relay A
    ferry F1 A O 08:00 09:00 1MB
    ferry F2 A O 12:00 13:00 1MB
    radio R1 A O 15:00 15:05 1MB
    ferry B1 O A 17:00 18:00 1MB
    scan S A 07:00 20:00 1MB
    lose F1
    lose F2
    """)

  expect result.exit_code == 0
  expect result.stdout == """
    S: 1MB, ready at A at 07:00, due by 20:00
      Delivered on time, at 15:05
      Itinerary
        15:00 - 15:05  radio R1  A to O
      History
        07:00  A plans F1, to arrive at 09:00
        09:00  The handover on F1 fails
        09:00  A can't wait for a confirmation of F1, and plans F2 for a spare copy, to arrive at 13:00
        13:00  The handover on F2 fails
        13:00  A can't wait for a confirmation of F2, and plans R1 for a spare copy, to arrive at 15:05

    1 scan: 1 on time, 0 late, 0 not delivered

    """
}

test "a spare that hasn't left is ordinary again when the confirmation is overdue" {
  result = run_scenario("""
    # T has booked F2. S is still at A when its confirmation is overdue, so U can't take its room.
    office O
    relay A
    ferry F1 A O 08:00 09:00 1MB
    ferry F2 A O 12:00 13:00 1MB
    ferry B1 O A 17:00 18:00 1MB
    ferry F3 A O 08:00+1 09:00+1 1MB
    ferry F4 A O 12:00+1 13:00+1 1MB
    scan S A 07:00 20:00 1MB
    scan T A 08:30 20:00 1MB
    scan U A 19:00 20:00+1 1MB
    lose F1
    """)

  expect result.exit_code == 1
  expect result.stdout == """
    S: 1MB, ready at A at 07:00, due by 20:00
      MISSED DEADLINE: delivered 13 h late, at 09:00+1
      Itinerary
        08:00+1 - 09:00+1  ferry F3  A to O
      History
        07:00  A plans F1, to arrive at 09:00
        09:00  The handover on F1 fails
        09:00  A can't wait for a confirmation of F1, and plans F3 for a spare copy, to arrive at 09:00+1 (too late)
        18:00  A has no confirmation of F1, and plans F3, to arrive at 09:00+1 (too late)

    T: 1MB, ready at A at 08:30, due by 20:00
      Delivered on time, at 13:00
      Itinerary
        12:00 - 13:00  ferry F2  A to O
      History
        08:30  A plans F2, to arrive at 13:00

    U: 1MB, ready at A at 19:00, due by 20:00+1
      Delivered on time, at 13:00+1
      Itinerary
        12:00+1 - 13:00+1  ferry F4  A to O
      History
        19:00  A plans F4, to arrive at 13:00+1

    3 scans: 2 on time, 1 late, 0 not delivered

    """
}
