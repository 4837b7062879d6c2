// When a node shares out all its room afresh, to save a scan that would be late.
import server/scenarios
import ../main { run_scenario }

with scenarios

test "a scan that can wait gives its room to one that can't" {
  result = run_scenario("""
    # Whole scans. S can wait for the ferry, and T can't.
    office O
    relay A
    radio R1 A O 22:00 22:10 1MB
    ferry F1 A O 08:00+1 09:00+1 50MB
    scan S A 19:00 12:00+1 1MB
    scan T A 21:00 06:00+1 1MB
    """)

  expect result.exit_code == 0
  expect result.stdout == """
    S: 1MB, ready at A at 19:00, due by 12:00+1
      Delivered on time, at 09:00+1
      Itinerary
        08:00+1 - 09:00+1  ferry F1  A to O
      History
        19:00  A plans R1, to arrive at 22:10
        21:00  A reshares its room, and plans F1, to arrive at 09:00+1

    T: 1MB, ready at A at 21:00, due by 06:00+1
      Delivered on time, at 22:10
      Itinerary
        22:00 - 22:10  radio R1  A to O
      History
        21:00  A plans F1, to arrive at 09:00+1 (too late)
        21:00  A reshares its room, and plans R1, to arrive at 22:10

    2 scans: 2 on time, 0 late, 0 not delivered

    """
}

test "pieces of a scan that can't be on time give way, though it's due first" {
  result = run_scenario("""
    # S can't be on time, so its pieces give way to T's, though it's due first.
    office O
    relay A
    split 300kB
    radio R1 A O 22:00 22:10 900kB
    ferry F1 A O 08:00+1 09:00+1 50MB
    scan S A 19:00 05:00+1 1200kB
    scan T A 21:00 06:00+1 600kB
    """)

  expect result.exit_code == 1
  expect result.stdout == """
    S: 1200kB in 4 pieces, ready at A at 19:00, due by 05:00+1
      MISSED DEADLINE: delivered 4 h late, at 09:00+1
      Itinerary of piece 1
        22:00 - 22:10  radio R1  A to O
      Itinerary of pieces 2-4
        08:00+1 - 09:00+1  ferry F1  A to O
      History
        19:00  pieces 1-3  A plans R1, to arrive at 22:10
        19:00  piece 4     A plans F1, to arrive at 09:00+1 (too late)
        21:00  pieces 2-3  A reshares its room, and plans F1, to arrive at 09:00+1 (too late)

    T: 600kB in 2 pieces, ready at A at 21:00, due by 06:00+1
      Delivered on time, at 22:10
      Itinerary of pieces 1-2
        22:00 - 22:10  radio R1  A to O
      History
        21:00  pieces 1-2  A plans F1, to arrive at 09:00+1 (too late)
        21:00  pieces 1-2  A reshares its room, and plans R1, to arrive at 22:10

    2 scans: 1 on time, 1 late, 0 not delivered

    """
}

test "room isn't reshared if that would make a scan late, even to save two" {
  result = run_scenario("""
    # Resharing would save T and U, but make S late, so nothing changes.
    office O
    relay A
    radio R1 A O 22:00 22:10 1MB
    ferry F1 A O 08:00+1 09:00+1 50MB
    scan S A 19:00 07:00+1 1MB
    scan T A 21:00 06:00+1 500kB
    scan U A 21:00 06:00+1 500kB
    """)

  expect result.exit_code == 1
  expect result.stdout == """
    S: 1MB, ready at A at 19:00, due by 07:00+1
      Delivered on time, at 22:10
      Itinerary
        22:00 - 22:10  radio R1  A to O
      History
        19:00  A plans R1, to arrive at 22:10

    T: 500kB, ready at A at 21:00, due by 06:00+1
      MISSED DEADLINE: delivered 3 h late, at 09:00+1
      Itinerary
        08:00+1 - 09:00+1  ferry F1  A to O
      History
        21:00  A plans F1, to arrive at 09:00+1 (too late)

    U: 500kB, ready at A at 21:00, due by 06:00+1
      MISSED DEADLINE: delivered 3 h late, at 09:00+1
      Itinerary
        08:00+1 - 09:00+1  ferry F1  A to O
      History
        21:00  A plans F1, to arrive at 09:00+1 (too late)

    3 scans: 1 on time, 2 late, 0 not delivered

    """
}

test "resharing can leave a late scan with no route" {
  result = run_scenario("""
    office O
    relay A B
    radio R A O 22:00 22:10 1MB
    scan S A 19:00 20:00 1MB
    scan T A 21:00 23:00 1MB
    """)

  expect result.stdout.contains("21:00  A reshares its room, and has no route\n")
  expect result.stdout.ends_with("2 scans: 1 on time, 0 late, 1 not delivered\n")
}

test "a scan that's made at the office doesn't decide which scan a relay saves" {
  result = run_scenario("""
    office O
    relay A B
    split 600kB
    ferry F1 A O 07:00 08:00 700kB
    ferry F2 A B 10:00 10:45 100kB
    ferry F3 B O 11:00 12:00 100kB
    ferry F4 A O 10:00 11:00 600kB
    radio R1 A O 10:50 11:10 300kB
    radio R2 A O 13:00 13:10 250kB
    scan P A 06:00 23:00 700kB
    scan V A 08:10 12:00 600kB
    scan W A 08:20 14:00 250kB
    scan S A 08:30 11:30 300kB
    scan U A 10:30 14:00 250kB
    scan X O 10:15 23:00 1kB
    """)

  expect result.exit_code == 1
  expect result.stdout == """
    P: 700kB in 2 pieces, ready at A at 06:00, due by 23:00
      Delivered on time, at 08:00
      Itinerary of pieces 1-2
        07:00 - 08:00  ferry F1  A to O
      History
        06:00  pieces 1-2  A plans F1, to arrive at 08:00

    V: 600kB, ready at A at 08:10, due by 12:00
      Delivered on time, at 11:00
      Itinerary
        10:00 - 11:00  ferry F4  A to O
      History
        08:10  A plans F4, to arrive at 11:00

    W: 250kB, ready at A at 08:20, due by 14:00
      Delivered on time, at 11:10
      Itinerary
        10:50 - 11:10  radio R1  A to O
      History
        08:20  A plans R1, to arrive at 11:10

    S: 300kB, ready at A at 08:30, due by 11:30
      MISSED DEADLINE: not delivered, and still held at A
      History
        08:30  A has no route

    U: 250kB, ready at A at 10:30, due by 14:00
      Delivered on time, at 13:10
      Itinerary
        13:00 - 13:10  radio R2  A to O
      History
        10:30  A plans R2, to arrive at 13:10

    X: 1kB, ready at O at 10:15, due by 23:00
      Delivered on time, at 10:15

    6 scans: 5 on time, 0 late, 1 not delivered

    """
}
