// Spare copies, which get only the room that ordinary ones leave.
import server/scenarios
import ../main { run_scenario }

with scenarios

test "a spare copy makes up for a lost handover on a one-way timetable" {
  result = run_scenario("""
    office O
    relay A B
    ferry F1 A O 08:00 09:00 1MB
    ferry F2 A O 10:00 11:00 1MB
    scan S A 07:00 18:00 1kB
    lose F1
    """)

  expect result.exit_code == 0
  expect result.stdout.contains("and plans F2 for a spare copy, to arrive at 11:00")
}

test "a spare copy that loses its room isn't reported as the scan itself" {
  result = run_scenario("""
    office O
    relay A B
    ferry F1 A B 08:00 09:00 1MB
    ferry F2 B O 12:00 13:00 1MB
    ferry F3 A O 13:00 14:00 1MB
    ferry F4 A O 19:00 20:00 1MB
    scan S A 07:00 18:00 1MB
    scan T A 10:00 18:00 1MB
    scan U A 11:00 21:00 1MB
    """)

  expect result.stdout.contains("""
    10:00  A has no room on F3, and plans F4 for a spare copy, to arrive at 20:00 (too late)
        11:00  A has no room on F4, and has no route for a spare copy
    """)
}

test "the spare that has been sent least often goes next" {
  result = run_scenario("""
    # No confirmation can come. The spare that has been sent least often goes next.
    office O
    relay A
    ferry F1 A O 08:00 09:00 2MB
    ferry F2 A O 10:00 11:00 1MB
    ferry F3 A O 12:00 13:00 1MB
    ferry F4 A O 14:00 15:00 1MB
    scan S A 07:00 16:00 1MB
    scan T A 07:00 18:00 1MB
    lose F1
    lose F2
    """)

  expect result.exit_code == 0
  expect result.stdout == """
    S: 1MB, ready at A at 07:00, due by 16:00
      Delivered on time, at 15:00
      Itinerary
        14:00 - 15:00  ferry F4  A to O
      History
        07:00  A plans F1, to arrive at 09:00
        09:00  The handover on F1 fails
        09:00  A can't get a confirmation of F1, and plans F2 for a spare copy, to arrive at 11:00
        11:00  The handover on F2 fails
        11:00  A can't get a confirmation of F2, and plans F4 for a spare copy, to arrive at 15:00

    T: 1MB, ready at A at 07:00, due by 18:00
      Delivered on time, at 13:00
      Itinerary
        12:00 - 13:00  ferry F3  A to O
      History
        07:00  A plans F1, to arrive at 09:00
        09:00  The handover on F1 fails
        09:00  A can't get a confirmation of F1, and plans F3 for a spare copy, to arrive at 13:00

    2 scans: 2 on time, 0 late, 0 not delivered

    """
}

test "a spare of a delivered scan doesn't strand another scan at a relay" {
  result = run_scenario("""
    office O
    relay A B
    ferry F1 A O 08:00 09:00 1MB
    ferry F2 A B 10:00 11:00 1MB
    ferry F3 B O 14:00 15:00 1MB
    scan S A 07:00 16:00 1MB
    scan T B 12:00 18:00 1MB
    """)

  expect result.exit_code == 0
  expect result.stdout == """
    S: 1MB, ready at A at 07:00, due by 16:00
      Delivered on time, at 09:00
      Itinerary
        08:00 - 09:00  ferry F1  A to O
      History
        07:00  A plans F1, to arrive at 09:00

    T: 1MB, ready at B at 12:00, due by 18:00
      Delivered on time, at 15:00
      Itinerary
        14:00 - 15:00  ferry F3  B to O
      History
        12:00  B plans F3, to arrive at 15:00

    2 scans: 2 on time, 0 late, 0 not delivered

    """
}

test "a spare gives way two holders on, though it's the only copy to get through" {
  result = run_scenario("""
    # The spare is the only copy to get through. It still gives way, two holders on.
    office O
    relay A B C
    ferry F1 A O 08:00 09:00 1MB
    radio R1 A B 10:00 10:05 1MB
    radio R2 B C 11:00 11:05 1MB
    ferry F2 C O 14:00 15:00 1MB
    ferry F3 C O 16:00 17:00 1MB
    scan S A 07:00 17:00 1MB
    scan T C 12:00 18:00 1MB
    lose F1
    """)

  expect result.exit_code == 0
  expect result.stdout == """
    S: 1MB, ready at A at 07:00, due by 17:00
      Delivered on time, at 17:00
      Itinerary
        10:00 - 10:05  radio R1  A to B
        11:00 - 11:05  radio R2  B to C
        16:00 - 17:00  ferry F3  C to O
      History
        07:00  A plans F1, to arrive at 09:00
        09:00  The handover on F1 fails
        09:00  A can't get a confirmation of F1, and plans R1 > R2 > F2 for a spare copy, to arrive at 15:00
        12:00  C has no room on F2, and plans F3 for a spare copy, to arrive at 17:00

    T: 1MB, ready at C at 12:00, due by 18:00
      Delivered on time, at 15:00
      Itinerary
        14:00 - 15:00  ferry F2  C to O
      History
        12:00  C plans F2, to arrive at 15:00

    2 scans: 2 on time, 0 late, 0 not delivered

    """
}

test "an ordinary copy makes a relay's spare ordinary, even as a discarded repeat" {
  result = run_scenario("""
    # The spare reaches C first. Once the ordinary copy has come, T can't take its room.
    office O
    relay A B C D E
    ferry F1 A B 08:00 09:00 1MB
    ferry F2 B C 12:00 13:00 1MB
    radio R1 A D 09:30 09:35 1MB
    radio R2 D E 10:00 10:05 1MB
    radio R3 E C 10:30 10:35 1MB
    ferry F3 C O 15:00 16:00 1MB
    ferry F4 C O 17:00 18:00 1MB
    scan S A 07:00 16:00 1MB
    scan T C 14:00 18:00 1MB
    """)

  expect result.exit_code == 0
  expect result.stdout == """
    S: 1MB, ready at A at 07:00, due by 16:00
      Delivered on time, at 16:00
      Itinerary
        09:30 - 09:35  radio R1  A to D
        10:00 - 10:05  radio R2  D to E
        10:30 - 10:35  radio R3  E to C
        15:00 - 16:00  ferry F3  C to O
      History
        07:00  A plans F1 > F2 > F3, to arrive at 16:00
        09:00  A can't get a confirmation of F1, and plans R1 > R2 > R3 > F3 for a spare copy, to arrive at 16:00
        13:00  C gets it again from F2, and discards the repeat
        13:00  B can't get a confirmation of F2, and has no route for a spare copy

    T: 1MB, ready at C at 14:00, due by 18:00
      Delivered on time, at 18:00
      Itinerary
        17:00 - 18:00  ferry F4  C to O
      History
        14:00  C plans F4, to arrive at 18:00

    2 scans: 2 on time, 0 late, 0 not delivered

    """
}

test "when a spare piece leaves, the others are planned again in the next minute" {
  result = run_scenario("""
    office O
    relay A B
    split 400kB
    ferry F1 A O 07:00 08:00 1MB
    lose F1
    radio R1 A B 10:00 10:10 400kB
    radio R2 A B 11:00 11:10 400kB
    ferry F2 B O 12:00 13:00 400kB
    ferry F3 B O 15:00 16:00 400kB
    scan P A 06:00 18:00 800kB
    """)

  expect result.exit_code == 0
  expect result.stdout == """
    P: 800kB in 2 pieces, ready at A at 06:00, due by 18:00
      Delivered on time, at 16:00
      Itinerary of piece 1
        10:00 - 10:10  radio R1  A to B
        12:00 - 13:00  ferry F2  B to O
      Itinerary of piece 2
        11:00 - 11:10  radio R2  A to B
        15:00 - 16:00  ferry F3  B to O
      History
        06:00  pieces 1-2  A plans F1, to arrive at 08:00
        08:00  piece 1     The handover on F1 fails
        08:00  piece 1     A can't get a confirmation of F1, and plans R1 > F2 for a spare copy, to arrive at 13:00
        08:00  piece 2     The handover on F1 fails
        08:00  piece 2     A can't get a confirmation of F1, and plans R2 > F3 for a spare copy, to arrive at 16:00
        10:01  piece 2     A sees a better route, and plans R2 > F2 for a spare copy, to arrive at 13:00
        11:10  piece 2     B has no room on F2, and plans F3 for a spare copy, to arrive at 16:00

    1 scan: 1 on time, 0 late, 0 not delivered

    """
}
