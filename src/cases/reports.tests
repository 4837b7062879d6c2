// What the report says of a scan: its verdict, its itinerary and its history.
import server/scenarios { CommandResult }
import ../main { run_scenario }

with scenarios

test "a deadline is met in its last minute, and missed in the next" {
  ferry = "office O\nrelay A B\nferry F A O 08:00 09:00 1MB\n"
  met = run_scenario("{ferry}scan S A 08:00 09:00 1MB")
  expect met.exit_code == 0 and met.stdout.contains("Delivered on time, at 09:00")
  expect met.stdout.contains("A plans F, to arrive at 09:00\n")
  missed = run_scenario("{ferry}scan S A 08:00 08:59 1MB")
  expect missed.exit_code == 1
  expect missed.stdout.contains("MISSED DEADLINE: delivered 1 min late, at 09:00")
  expect missed.stdout.contains("A plans F, to arrive at 09:00 (too late)\n")
}

test "a scan that's made at the office is delivered at once" {
  expect run_scenario("office O\nrelay A B\nscan S O 07:00 07:00 1kB").stdout
    .contains("Delivered on time, at 07:00")
  expect run_scenario("office O\nrelay A B\n")
    == CommandResult { stdout: "0 scans: 0 on time, 0 late, 0 not delivered\n" }
}

test "a scan that's stranded on its way is reported with its holders" {
  result = run_scenario("""
    office O
    relay A B
    ferry F1 A B 08:00 09:00 1MB
    ferry F2 B O 10:00 11:00 1MB
    scan S A 07:00 18:00 1kB
    cancel F2
    """)

  expect result.exit_code == 1
  expect result.stdout == """
    S: 1kB, ready at A at 07:00, due by 18:00
      MISSED DEADLINE: not delivered, and still held at A, B
      Itinerary
        08:00 - 09:00  ferry F1  A to B
      History
        07:00  A plans F1 > F2, to arrive at 11:00
        09:00  A can't get a confirmation of F1, and has no route for a spare copy
        10:00  B knows that F2 is canceled, and has no route

    1 scan: 0 on time, 0 late, 1 not delivered

    """
}

test "an undelivered scan's itinerary is that of the copy with the most hops" {
  // The furthest copy is at B, which is listed neither first nor last.
  result = run_scenario("""
    office O
    relay A B C D
    ferry F1 D A 08:00 09:00 1MB
    ferry F2 A C 09:00 10:00 1MB
    ferry F3 C B 10:00 11:00 1MB
    ferry F4 B O 11:00 12:00 1MB
    scan S D 07:00 18:00 1kB
    cancel F4
    """)

  expect result.stdout.contains("""
    MISSED DEADLINE: not delivered, and still held at A, B, C, D
      Itinerary
        08:00 - 09:00  ferry F1  D to A
        09:00 - 10:00  ferry F2  A to C
        10:00 - 11:00  ferry F3  C to B
      History
    """)
}

test "a changed plan names the first of its contacts that's canceled" {
  result = run_scenario("""
    office O
    relay A B
    ferry F1 A B 08:00 09:00 1MB
    ferry F2 B O 10:00 11:00 1MB
    scan S A 07:00 18:00 1kB
    cancel F2 A 07:30
    cancel F1 A 07:30
    """)

  expect result.stdout.contains("07:30  A knows that F1 is canceled, and has no route\n")
}

test "a history says why a plan ended at a relay that had passed the scan on" {
  result = run_scenario("""
    office O
    relay A B C
    radio R1 A B 08:00 08:05 1MB
    radio R2 B C 08:10 08:15 1MB
    ferry F1 C O 09:00 10:00 1MB
    radio R3 A B 11:00 11:05 1MB
    ferry F2 B O 12:00 13:00 1MB
    scan S A 07:00 18:00 1MB
    lose-reply R1
    cancel F1
    """)

  expect result.stdout.contains("""
    08:05  A has no confirmation of R1, and plans R3 > F2, to arrive at 13:00
        09:00  C knows that F1 is canceled, and has no route
        11:05  B gets it again from R3, and discards the repeat
    """)
}

test "--verbose follows each copy to the end, and shows how notices spread" {
  lines = """
    office O
    relay A B
    radio R1 A O 08:00 08:05 1MB
    radio R2 A O 09:00 09:05 1MB
    ferry F A O 10:00 11:00 1MB
    scan S A 07:00 18:00 1kB
    lose-reply R1
    cancel F A 08:30
    """

  expect run_scenario(lines, "--verbose").stdout == """
    S: 1kB, ready at A at 07:00, due by 18:00
      Delivered on time, at 08:05
      Itinerary
        08:00 - 08:05  radio R1  A to O
      History
        07:00  A plans R1, to arrive at 08:05
        08:00  A sends it to O on R1
        08:05  O takes delivery
        08:05  The reply on R1 is lost
        08:05  A has no confirmation of R1, and plans R2, to arrive at 09:05
        09:00  A sends it to O on R2
        09:05  O gets it again from R2, and discards the repeat
        09:05  A hears that O has stored it, and drops its own copy

    Cancellations
      History
        08:30  A learns that F is canceled
        09:05  O learns that F is canceled

    1 scan: 1 on time, 0 late, 0 not delivered

    """
}

test "--verbose shows a relay's handovers, and no cancellations if there were none" {
  lines = """
    office O
    relay A B
    radio R1 A B 08:00 08:05 1MB
    radio R2 B O 09:00 09:05 1MB
    scan S A 07:00 18:00 1kB
    """

  expect run_scenario(lines, "--verbose").stdout.ends_with("""
        08:00  A sends it to B on R1
        08:05  B stores it from R1
        08:05  A hears that B has stored it, and drops its own copy
        09:00  B sends it to O on R2
        09:05  O takes delivery
        09:05  B hears that O has stored it, and drops its own copy

    1 scan: 1 on time, 0 late, 0 not delivered

    """)
}
