// What a `reduce` line does to plans, to bookings, to waits and to the report.
import server/scenarios
import ../main { refusal, run_scenario }

with scenarios

test "a sender plans by a capacity that's reduced in the same minute" {
  result = run_scenario("""
    office O
    relay A
    radio R1 A O 21:00 21:10 1MB
    ferry F1 A O 07:00+1 08:00+1 50MB
    reduce R1 20:00 500kB
    scan S A 20:00 06:00+1 800kB
    """)

  expect result.exit_code == 1
  expect result.stdout == """
    S: 800kB, ready at A at 20:00, due by 06:00+1
      MISSED DEADLINE: delivered 2 h late, at 08:00+1
      Itinerary
        07:00+1 - 08:00+1  ferry F1  A to O
      History
        20:00  A plans F1, to arrive at 08:00+1 (too late)

    1 scan: 0 on time, 1 late, 0 not delivered

    """
}

test "other nodes go by the timetable, even after a contact from the sender" {
  result = run_scenario("""
    office O
    relay A B
    radio R1 A B 20:00 20:10 1MB
    radio R2 B O 21:00 21:10 1MB
    radio R3 B O 23:00 23:10 1MB
    radio R4 B A 18:00 18:10 1MB
    radio R5 A O 22:00 22:10 1MB
    reduce R2 17:00 500kB
    scan S A 19:00 06:00+1 800kB
    """)

  expect result.exit_code == 0
  expect result.stdout == """
    S: 800kB, ready at A at 19:00, due by 06:00+1
      Delivered on time, at 23:10
      Itinerary
        20:00 - 20:10  radio R1  A to B
        23:00 - 23:10  radio R3  B to O
      History
        19:00  A plans R1 > R2, to arrive at 21:10
        20:10  B has no room on R2, and plans R3, to arrive at 23:10

    1 scan: 1 on time, 0 late, 0 not delivered

    """
}

test "a reduction that upsets no plan doesn't change when any node plans" {
  // When piece 1's spare leaves at 10:00, A plans its other spare again in the next minute.
  lines = """
    office O
    relay A B
    split 1kB
    ferry F1 A O 08:00 09:00 2kB
    ferry F2 A B 10:00 10:30 1kB
    ferry F3 A B 11:00 11:30 1kB
    ferry F4 B O 12:00 13:00 1kB
    ferry F5 A O 20:00 21:00 9kB
    scan S A 07:00 18:00 2kB
    lose F1
    """

  unreduced = run_scenario(lines)
  expect unreduced.stdout.contains("10:01  piece 2     A sees a better route")
  expect run_scenario("{lines}\nreduce {each("F4 10:15 999B", "F5 10:15 8kB")}").stdout
    .contains("10:01  piece 2     A sees a better route")
}

test "a booked scan keeps its room on a reduced contact, and a later one finds it full" {
  result = run_scenario("""
    office O
    relay A
    radio R1 A O 21:00 21:10 1MB
    radio R2 A O 23:00 23:10 1MB
    scan S A 19:00 06:00+1 600kB
    reduce R1 19:30 600kB
    scan T A 20:00 06:00+1 300kB
    """)

  expect result.exit_code == 0
  expect result.stdout == """
    S: 600kB, ready at A at 19:00, due by 06:00+1
      Delivered on time, at 21:10
      Itinerary
        21:00 - 21:10  radio R1  A to O
      History
        19:00  A plans R1, to arrive at 21:10

    T: 300kB, ready at A at 20:00, due by 06:00+1
      Delivered on time, at 23:10
      Itinerary
        23:00 - 23:10  radio R2  A to O
      History
        20:00  A plans R2, to arrive at 23:10

    2 scans: 2 on time, 0 late, 0 not delivered

    """
}

test "a reduced contact never carries more than it can, though more was booked" {
  result = run_scenario("""
    office O
    relay A B
    radio R1 A O 21:00 21:10 1MB
    radio R2 A O 23:00 23:10 1MB
    scan S A 19:00 06:00+1 600kB
    scan T A 19:30 23:30 400kB
    reduce R1 21:00 600kB
    """)

  expect result.stdout == """
    S: 600kB, ready at A at 19:00, due by 06:00+1
      Delivered on time, at 23:10
      Itinerary
        23:00 - 23:10  radio R2  A to O
      History
        19:00  A plans R1, to arrive at 21:10
        21:00  A has no room on R1, and plans R2, to arrive at 23:10

    T: 400kB, ready at A at 19:30, due by 23:30
      Delivered on time, at 21:10
      Itinerary
        21:00 - 21:10  radio R1  A to O
      History
        19:30  A plans R1, to arrive at 21:10

    2 scans: 2 on time, 0 late, 0 not delivered

    """
}

test "on a reduced contact a spare gives way first, and then the less urgent scan" {
  result = run_scenario("""
    # The spare gives way first, and then the less urgent scan.
    office O
    relay A
    radio R1 A O 21:00 21:10 1MB
    radio R2 A O 23:00 23:10 1MB
    ferry F1 A O 08:00 09:00 200kB
    lose F1
    scan P A 07:00 23:30 200kB
    scan S A 19:00 06:00+1 400kB
    scan T A 19:30 05:00+1 400kB
    reduce R1 20:00 500kB
    """)

  expect result.exit_code == 0
  expect result.stdout == """
    P: 200kB, ready at A at 07:00, due by 23:30
      Delivered on time, at 23:10
      Itinerary
        23:00 - 23:10  radio R2  A to O
      History
        07:00  A plans F1, to arrive at 09:00
        09:00  The handover on F1 fails
        09:00  A can't get a confirmation of F1, and plans R1 for a spare copy, to arrive at 21:10
        20:00  A has no room on R1, and plans R2 for a spare copy, to arrive at 23:10

    S: 400kB, ready at A at 19:00, due by 06:00+1
      Delivered on time, at 23:10
      Itinerary
        23:00 - 23:10  radio R2  A to O
      History
        19:00  A plans R1, to arrive at 21:10
        20:00  A has no room on R1, and plans R2, to arrive at 23:10

    T: 400kB, ready at A at 19:30, due by 05:00+1
      Delivered on time, at 21:10
      Itinerary
        21:00 - 21:10  radio R1  A to O
      History
        19:30  A plans R1, to arrive at 21:10

    3 scans: 3 on time, 0 late, 0 not delivered

    """
}

test "a sender can't wait for a window that's been reduced" {
  result = run_scenario("""
    office O
    relay A
    ferry F1 A O 09:00 10:00 5MB
    ferry F2 O A 13:00 14:00 5MB
    radio R1 A O 11:00 11:10 1MB
    radio R2 A O 15:00 15:10 1MB
    lose F1
    reduce R2 07:00 500kB
    scan S A 08:00 16:00 800kB
    """)

  expect result.exit_code == 0
  expect result.stdout == """
    S: 800kB, ready at A at 08:00, due by 16:00
      Delivered on time, at 11:10
      Itinerary
        11:00 - 11:10  radio R1  A to O
      History
        08:00  A plans F1, to arrive at 10:00
        10:00  The handover on F1 fails
        10:00  A can't wait for a confirmation of F1, and plans R1 for a spare copy, to arrive at 11:10

    1 scan: 1 on time, 0 late, 0 not delivered

    """
}

test "a reduction ends a wait in the minute that it's learned" {
  result = run_scenario("""
    office O
    relay A B
    ferry F1 A O 09:00 10:00 5MB
    ferry F2 O A 13:00 14:00 5MB
    radio R1 A O 11:00 11:10 1MB
    radio R2 A O 15:00 15:10 1MB
    lose F1
    reduce R2 10:30 500kB
    scan S A 08:00 16:00 800kB
    """)

  expect result.stdout.contains("10:30  A can't wait for a confirmation of F1, and plans R1 for")
  expect result.stdout.contains("Delivered on time, at 11:10")
}

test "a wait that a reduction ends doesn't cost another spare its route" {
  result = run_scenario("""
    office O
    relay A
    ferry F1 A O 09:00 10:00 5MB
    ferry F2 O A 13:00 14:00 5MB
    radio R1 A O 11:00 11:10 1MB
    radio R2 A O 15:00 15:10 800kB
    scan S A 08:00 16:00 800kB
    scan T A 08:00 17:00 900kB
    lose F1 T
    reduce R2 10:30 500kB
    """)

  expect result.exit_code == 0
  expect result.stdout == """
    S: 800kB, ready at A at 08:00, due by 16:00
      Delivered on time, at 10:00
      Itinerary
        09:00 - 10:00  ferry F1  A to O
      History
        08:00  A plans F1, to arrive at 10:00

    T: 900kB, ready at A at 08:00, due by 17:00
      Delivered on time, at 11:10
      Itinerary
        11:00 - 11:10  radio R1  A to O
      History
        08:00  A plans F1, to arrive at 10:00
        10:00  The handover on F1 fails
        10:00  A can't wait for a confirmation of F1, and plans R1 for a spare copy, to arrive at 11:10

    2 scans: 2 on time, 0 late, 0 not delivered

    """
}

test "a spare that still fits on a reduced contact keeps its room, though a wait ends" {
  lines = """
    office O
    relay A B
    split 400kB
    ferry F1 A O 09:00 10:00 5MB
    ferry F2 O A 11:00 14:00 5MB
    ferry F3 A O 11:00 12:00 5MB
    radio R1 A O 15:00 15:10 1MB
    scan S A 08:00 16:00 800kB
    scan T A 10:30 17:00 300kB
    lose F3
    """

  result = run_scenario("{lines}\nreduce R1 13:00 600kB")
  expect result.exit_code == 0 and result == run_scenario(lines)
}

test "the spare whose wait a reduction ended first goes first, though it's less urgent" {
  result = run_scenario("""
    # T's wait is ended first, so its spare goes before S's, though S is more urgent.
    office O
    relay A
    ferry F1 A O 09:00 10:00 5MB
    ferry F2 O A 13:00 14:00 5MB
    radio R1 A O 11:00 11:10 600kB
    radio R2 A O 15:00 15:10 1MB
    radio R3 A O 15:30 15:40 400kB
    scan S A 08:00 16:00 400kB
    scan T A 08:00 17:00 600kB
    lose F1
    reduce R2 10:20 0B
    reduce R3 10:40 0B
    """)

  expect result.exit_code == 1
  expect result.stdout == """
    S: 400kB, ready at A at 08:00, due by 16:00
      MISSED DEADLINE: not delivered, and still held at A
      History
        08:00  A plans F1, to arrive at 10:00
        10:00  The handover on F1 fails
        10:40  A can't wait for a confirmation of F1, and has no route for a spare copy
        14:00  A has no confirmation of F1, and has no route

    T: 600kB, ready at A at 08:00, due by 17:00
      Delivered on time, at 11:10
      Itinerary
        11:00 - 11:10  radio R1  A to O
      History
        08:00  A plans F1, to arrive at 10:00
        10:00  The handover on F1 fails
        10:20  A can't wait for a confirmation of F1, and plans R1 for a spare copy, to arrive at 11:10

    2 scans: 1 on time, 0 late, 1 not delivered

    """
}

test "a contact that's reduced to nothing still brings a confirmation" {
  lines = """
    office O
    relay A
    ferry F1 A O 09:00 10:00 5MB
    ferry F2 O A 11:00 12:00 5MB
    reduce F2 11:00 0B
    scan S A 08:00 18:00 1MB
    """

  result = run_scenario(lines, "-v")
  expect result.exit_code == 0
  expect result.stdout == """
    S: 1MB, ready at A at 08:00, due by 18:00
      Delivered on time, at 10:00
      Itinerary
        09:00 - 10:00  ferry F1  A to O
      History
        08:00  A plans F1, to arrive at 10:00
        09:00  A sends it to O on F1
        10:00  O takes delivery
        12:00  A hears that O has stored it, and drops its own copy

    Cancellations
      History
        11:00  O learns that F2 is reduced to 0B

    1 scan: 1 on time, 0 late, 0 not delivered

    """
}

test "a reduced contact can still be canceled or lost" {
  lines = """
    office O
    relay A B
    radio R A O 08:00 08:05 1MB
    scan S A 07:00 18:00 1kB
    reduce R 08:00 1kB
    """

  expect run_scenario("{lines}\nlose R").stdout.contains("08:05  The handover on R fails\n")
  expect run_scenario("{lines}\ncancel R", "-v").stdout.contains("""
    Cancellations
      History
        08:00  A learns that R is canceled
        08:00  A learns that R is reduced to 1kB

    """)
}

test "--verbose shows a reduction among the cancellations, and it isn't passed on" {
  lines = """
    office O
    relay A
    split 400kB
    radio R1 A O 21:00 21:10 1MB
    radio R2 A O 22:00 22:10 1MB
    radio R3 A O 23:00 23:10 1MB
    cancel R3 A 18:00
    reduce R1 19:00 600kB
    scan S A 20:00 23:00 1MB
    """

  result = run_scenario(lines, "-v")
  expect result.exit_code == 0
  expect result.stdout == """
    S: 1MB in 3 pieces, ready at A at 20:00, due by 23:00
      Delivered on time, at 22:10
      Itinerary of pieces 1, 3
        21:00 - 21:10  radio R1  A to O
      Itinerary of piece 2
        22:00 - 22:10  radio R2  A to O
      History
        20:00  pieces 1, 3  A plans R1, to arrive at 21:10
        20:00  piece 2      A plans R2, to arrive at 22:10
        21:00  pieces 1, 3  A sends it to O on R1
        21:10  pieces 1, 3  O takes delivery
        21:10  pieces 1, 3  A hears that O has stored it, and drops its own copy
        22:00  piece 2      A sends it to O on R2
        22:10  piece 2      O takes delivery
        22:10  piece 2      A hears that O has stored it, and drops its own copy

    Cancellations
      History
        18:00  A learns that R3 is canceled
        19:00  A learns that R1 is reduced to 600kB
        21:10  O learns that R3 is canceled

    1 scan: 1 on time, 0 late, 0 not delivered

    """
}

test "a reduction that's too late, or isn't one, is refused at its own line" {
  start = "office O\nrelay A\nradio R1 A O 21:00 21:10 1MB\n"
  scan = "scan S A 20:00 23:00 400kB\n"
  expect run_scenario("{start}reduce R1 21:01 500kB\n{scan}")
    == refusal("line 4: R1 can't be reduced after 21:00")
  expect run_scenario("{start}{scan}reduce R1 19:00 1000kB\n")
    == refusal("line 5: R1 has to be reduced to less than 1MB")
}
