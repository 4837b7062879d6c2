// A copy reaches a node that already holds one of the same scan.
import server/scenarios
import ../main { run_scenario }

with scenarios

test "a scan keeps its room when a second copy of it comes by a longer way" {
  result = run_scenario("""
    office O
    relay A B C
    radio R1 A B 08:00 08:05 1MB
    radio R2 A C 08:10 08:15 1MB
    radio R3 C B 09:00 09:05 1MB
    ferry F B O 10:00 11:00 1MB
    scan Booked A 07:00 18:00 1MB
    scan Urgent B 08:30 12:00 1MB
    lose-reply R1
    """)

  expect result.stdout.starts_with(
    "Booked: 1MB, ready at A at 07:00, due by 18:00\n  Delivered on time, at 11:00\n"
  )
}

test "a spare that comes by a longer way doesn't end a relay's wait" {
  result = run_scenario("""
    office O
    relay A B C
    ferry F1 A B 08:00 09:00 5MB
    ferry F2 B O 09:30 10:00 5MB
    ferry F3 O B 13:00 14:00 5MB
    radio AC A C 09:10 09:20 1MB
    radio CB C B 10:20 10:30 1MB
    radio R1 B O 11:00 11:10 1MB
    radio R2 B O 15:00 15:10 800kB
    scan S A 07:00 16:00 800kB
    scan T B 10:45 17:00 900kB
    """)

  expect result.exit_code == 0
  expect result.stdout == """
    S: 800kB, ready at A at 07:00, due by 16:00
      Delivered on time, at 10:00
      Itinerary
        08:00 - 09:00  ferry F1  A to B
        09:30 - 10:00  ferry F2  B to O
      History
        07:00  A plans F1 > F2, to arrive at 10:00
        09:00  A can't get a confirmation of F1, and plans AC > CB > R1 for a spare copy, to arrive at 11:10

    T: 900kB, ready at B at 10:45, due by 17:00
      Delivered on time, at 11:10
      Itinerary
        11:00 - 11:10  radio R1  B to O
      History
        10:45  B plans R1, to arrive at 11:10

    2 scans: 2 on time, 0 late, 0 not delivered

    """
}

test "a second copy goes on only as a spare once the first is confirmed" {
  result = run_scenario("""
    office O
    relay A B C
    ferry F1 A C 08:00 09:00 5MB
    ferry F2 B O 09:30 10:00 5MB
    ferry F3 O B 10:10 10:40 5MB
    radio AB A B 09:10 09:20 1MB
    radio CB C B 10:20 10:30 1MB
    radio R1 B O 11:00 11:10 1MB
    radio R2 B O 15:00 15:10 800kB
    scan S A 07:00 16:00 800kB
    scan T B 10:45 17:00 900kB
    ferry F4 C O 09:00 09:20 5MB
    cancel F4
    """)

  expect result.exit_code == 0
  expect result.stdout == """
    S: 800kB, ready at A at 07:00, due by 16:00
      Delivered on time, at 10:00
      Itinerary
        09:10 - 09:20  radio AB  A to B
        09:30 - 10:00  ferry F2  B to O
      History
        07:00  A plans F1 > F4, to arrive at 09:20
        09:00  A can't get a confirmation of F1, and plans AB > F2 for a spare copy, to arrive at 10:00
        09:00  C knows that F4 is canceled, and plans CB > R1, to arrive at 11:10

    T: 900kB, ready at B at 10:45, due by 17:00
      Delivered on time, at 11:10
      Itinerary
        11:00 - 11:10  radio R1  B to O
      History
        10:45  B plans R1, to arrive at 11:10

    2 scans: 2 on time, 0 late, 0 not delivered

    """
}

test "the first copy's confirmation has no line, and the second keeps its last holder's plan" {
  lines = """
    # The first copy is confirmed at 10:40, with no line. The second goes on by C's plan.
    office O
    relay A B C
    radio AB A B 08:00 08:10 1MB
    lose-reply AB
    radio AC A C 08:20 08:30 1MB
    radio CB C B 10:20 10:30 1MB
    ferry F1 B O 09:00 10:00 5MB
    ferry F2 O B 10:10 10:40 5MB
    radio R1 B O 11:00 11:10 1MB
    scan S A 07:00 16:00 800kB
    """

  result = run_scenario(lines, "-v")
  expect result.exit_code == 0
  expect result.stdout == """
    S: 800kB, ready at A at 07:00, due by 16:00
      Delivered on time, at 10:00
      Itinerary
        08:00 - 08:10  radio AB  A to B
        09:00 - 10:00  ferry F1  B to O
      History
        07:00  A plans AB > F1, to arrive at 10:00
        08:00  A sends it to B on AB
        08:10  B stores it from AB
        08:10  The reply on AB is lost
        08:10  A has no confirmation of AB, and plans AC > CB > R1, to arrive at 11:10
        08:20  A sends it to C on AC
        08:30  C stores it from AC
        08:30  A hears that C has stored it, and drops its own copy
        09:00  B sends it to O on F1
        10:00  O takes delivery
        10:20  C sends it to B on CB
        10:30  B stores it from CB
        10:30  C hears that B has stored it, and drops its own copy
        11:00  B sends it to O on R1
        11:10  O gets it again from R1, and discards the repeat
        11:10  B hears that O has stored it, and drops its own copy

    1 scan: 1 on time, 0 late, 0 not delivered

    """
}

test "a second copy is ordinary once the first one's confirmation is overdue" {
  result = run_scenario("""
    # F1 is lost, so the second copy is ordinary once the wait is over, and T can't take its room.
    office O
    relay A B C
    radio AB A B 08:00 08:10 1MB
    lose-reply AB
    radio AC A C 08:20 08:30 1MB
    radio CB C B 10:20 10:30 1MB
    ferry F1 B O 09:00 10:00 5MB
    ferry F2 O B 10:10 10:40 5MB
    radio R1 B O 11:00 11:10 1MB
    scan S A 07:00 16:00 800kB
    lose F1
    radio R2 B O 12:00 12:10 1MB
    scan T B 10:50 15:00 900kB
    """)

  expect result.exit_code == 0
  expect result.stdout == """
    S: 800kB, ready at A at 07:00, due by 16:00
      Delivered on time, at 11:10
      Itinerary
        08:20 - 08:30  radio AC  A to C
        10:20 - 10:30  radio CB  C to B
        11:00 - 11:10  radio R1  B to O
      History
        07:00  A plans AB > F1, to arrive at 10:00
        08:10  The reply on AB is lost
        08:10  A has no confirmation of AB, and plans AC > CB > R1, to arrive at 11:10
        10:00  The handover on F1 fails
        10:40  B has no confirmation of F1, and plans R1, to arrive at 11:10

    T: 900kB, ready at B at 10:50, due by 15:00
      Delivered on time, at 12:10
      Itinerary
        12:00 - 12:10  radio R2  B to O
      History
        10:50  B plans R2, to arrive at 12:10

    2 scans: 2 on time, 0 late, 0 not delivered

    """
}

// NOTES.md has an open question about this.
test "a second copy whose plan goes back keeps a spare's route, even if that goes back too" {
  result = run_scenario("""
    office O
    relay A B C
    ferry AC A C 08:00 09:00 1MB
    ferry AB A B 09:00 09:30 1MB
    radio CB C B 09:50 10:00 1MB
    ferry BA B A 11:00 12:00 1MB
    ferry BC B C 11:00 12:00 1MB
    ferry AO A O 13:00 14:00 1MB
    ferry CO C O 15:00 16:00 1MB
    reduce AO 06:00 0B
    reduce CO 06:00 0B
    scan S A 07:00 18:00 1MB
    """)

  expect result.stdout.contains("and plans AB > BC > CO for a spare copy, to arrive at 16:00\n")
  expect result.stdout.contains("no room on CO, and plans CB > BA > AO, to arrive at 14:00\n")
  expect result.stdout.contains("B sees a better route, and plans BC > CO, to arrive at 16:00\n")
}
