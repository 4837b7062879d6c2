// These tests run the real main on a simulated machine.
import server/scenarios { CommandResult, run_command, start_command }

const small_isles: [u8] = embed "../examples/small-isles.txt"
const small_isles_report: [u8] = embed "../examples/small-isles.out"

with scenarios

// Runs the command with this scenario on its standard input.
pub fn run_scenario(text: Str, arguments: Str = "") -> CommandResult {
  var result = CommandResult {}
  scenarios.run(main, autostart: false, () => { result = run_command(arguments, input: text) })
  result
}

// Plays a scene on a machine that has the example in the file "isles".
fn with_example(scene: fn()) {
  scenarios.run(main, autostart: false, files: [("isles", small_isles)], scene)
}

test "the example prints its report" {
  with_example(() => {
    expect run_command("isles")
      == CommandResult { exit_code: 1, stdout: small_isles_report.utf8_lossy() }
  })
}

test "a deadline is met in its last minute, and missed in the next" {
  ferry = "office O\nrelay A B\nferry F A O 08:00 09:00 1MB\n"
  met = run_scenario("{ferry}scan S A 08:00 09:00 1MB")
  expect met.exit_code == 0 and met.stdout.contains("Delivered on time, at 09:00")
  expect met.stdout.contains("A plans F, to arrive at 09:00\n")
  missed = run_scenario("{ferry}scan S A 08:00 08:59 1MB")
  expect missed.exit_code == 1
  expect missed.stdout.contains("MISSED DEADLINE: delivered 1 min late, at 09:00")
  expect missed.stdout.contains("A plans F, to arrive at 09:00 (too late)\n")
}

test "a scan that's stranded on its way is reported with its holders" {
  result = run_scenario("""
    office O
    relay A B
    ferry F1 A B 08:00 09:00 1MB
    ferry F2 B O 10:00 11:00 1MB
    scan S A 07:00 18:00 1kB
    cancel F2
    """)

  expect result.exit_code == 1
  expect result.stdout == """
    S: 1kB, ready at A at 07:00, due by 18:00
      MISSED DEADLINE: not delivered, and still held at A, B
      Itinerary
        08:00 - 09:00  ferry F1  A to B
      History
        07:00  A plans F1 > F2, to arrive at 11:00
        09:00  A can't get a confirmation of F1, and has no route for a spare copy
        10:00  B knows that F2 is canceled, and has no route

    1 scan: 0 on time, 0 late, 1 not delivered

    """
}

test "an undelivered scan's itinerary is that of the copy with the most hops" {
  // The furthest copy is at B, which is listed neither first nor last.
  result = run_scenario("""
    office O
    relay A B C D
    ferry F1 D A 08:00 09:00 1MB
    ferry F2 A C 09:00 10:00 1MB
    ferry F3 C B 10:00 11:00 1MB
    ferry F4 B O 11:00 12:00 1MB
    scan S D 07:00 18:00 1kB
    cancel F4
    """)

  expect result.stdout.contains("""
    MISSED DEADLINE: not delivered, and still held at A, B, C, D
      Itinerary
        08:00 - 09:00  ferry F1  D to A
        09:00 - 10:00  ferry F2  A to C
        10:00 - 11:00  ferry F3  C to B
      History
    """)
}

test "a changed plan names the first of its contacts that's canceled" {
  result = run_scenario("""
    office O
    relay A B
    ferry F1 A B 08:00 09:00 1MB
    ferry F2 B O 10:00 11:00 1MB
    scan S A 07:00 18:00 1kB
    cancel F2 A 07:30
    cancel F1 A 07:30
    """)

  expect result.stdout.contains("07:30  A knows that F1 is canceled, and has no route\n")
}

test "a spare copy makes up for a lost handover on a one-way timetable" {
  result = run_scenario("""
    office O
    relay A B
    ferry F1 A O 08:00 09:00 1MB
    ferry F2 A O 10:00 11:00 1MB
    scan S A 07:00 18:00 1kB
    lose F1
    """)

  expect result.exit_code == 0
  expect result.stdout.contains("and plans F2 for a spare copy, to arrive at 11:00")
}

test "a spare copy that loses its room isn't reported as the scan itself" {
  result = run_scenario("""
    office O
    relay A B
    ferry F1 A B 08:00 09:00 1MB
    ferry F2 B O 12:00 13:00 1MB
    ferry F3 A O 13:00 14:00 1MB
    ferry F4 A O 19:00 20:00 1MB
    scan S A 07:00 18:00 1MB
    scan T A 10:00 18:00 1MB
    scan U A 11:00 21:00 1MB
    """)

  expect result.stdout.contains("""
    10:00  A has no room on F3, and plans F4 for a spare copy, to arrive at 20:00 (too late)
        11:00  A has no room on F4, and has no route for a spare copy
    """)
}

test "a sender stops waiting when a ferry that it didn't know was canceled is due" {
  result = run_scenario("""
    office O
    relay A B
    ferry F1 A O 08:00 09:00 1MB
    ferry Back O A 09:15 10:15 1MB
    ferry F2 A O 11:00 12:00 1MB
    scan S A 07:00 18:00 1kB
    lose F1
    cancel Back
    """)

  expect result.stdout.contains("10:15  A has no confirmation of F1, and plans F2,")
}

test "a sender stops waiting when it hears that its last way back is canceled" {
  (heard, replanned) = each(("08:30", "09:00"), ("10:00", "10:00"))
  result = run_scenario("""
    office O
    relay A B
    ferry F1 A O 08:00 09:00 1MB
    ferry F2 A O 12:00 13:00 1MB
    ferry Back O A 17:00 18:00 1MB
    ferry F3 A O 18:00 19:00 1MB
    scan S A 07:00 19:00 1kB
    lose F1
    cancel Back A {heard}
    """)

  expect result.stdout.contains("Delivered on time, at 13:00")
  expect result.stdout.contains("{replanned}  A can't get a confirmation of F1, and plans F2 ")
}

test "a sender doesn't wait while its last on-time sailing leaves empty" {
  result = run_scenario("""
    office O
    relay A
    ferry F1 A O 08:00 09:00 1MB
    ferry F2 A O 12:00 13:00 1MB
    ferry B1 O A 17:00 18:00 1MB
    ferry F3 A O 08:00+1 09:00+1 1MB
    scan S A 07:00 20:00 1MB
    lose F1
    """)

  expect result.exit_code == 0
  expect result.stdout == """
    S: 1MB, ready at A at 07:00, due by 20:00
      Delivered on time, at 13:00
      Itinerary
        12:00 - 13:00  ferry F2  A to O
      History
        07:00  A plans F1, to arrive at 09:00
        09:00  The handover on F1 fails
        09:00  A can't wait for a confirmation of F1, and plans F2 for a spare copy, to arrive at 13:00

    1 scan: 1 on time, 0 late, 0 not delivered

    """
}

test "a sender waits if it can still be on time when the confirmation is due" {
  result = run_scenario("""
    # F3 leaves as the confirmation is due and arrives at the deadline, so A can wait.
    office O
    relay A
    ferry F1 A O 08:00 09:00 1MB
    ferry F2 A O 12:00 13:00 1MB
    ferry B1 O A 17:00 18:00 1MB
    ferry F3 A O 18:00 20:00 1MB
    scan S A 07:00 20:00 1MB
    lose F1
    """)

  expect result.exit_code == 0
  expect result.stdout == """
    S: 1MB, ready at A at 07:00, due by 20:00
      Delivered on time, at 20:00
      Itinerary
        18:00 - 20:00  ferry F3  A to O
      History
        07:00  A plans F1, to arrive at 09:00
        09:00  The handover on F1 fails
        18:00  A has no confirmation of F1, and plans F3, to arrive at 20:00

    1 scan: 1 on time, 0 late, 0 not delivered

    """
}

test "a piece waits only if its whole scan could be on time afterwards" {
  result = run_scenario("""
    # R1 could carry a piece, but not the whole scan, so A can't wait for B1.
    office O
    relay A
    split 100kB
    ferry F1 A O 08:00 09:00 1MB
    ferry F2 A O 12:00 13:00 1MB
    ferry B1 O A 17:00 18:00 1MB
    radio R1 A O 19:00 19:05 100kB
    scan S A 07:00 20:00 400kB
    lose F1 S 2
    """)

  expect result.exit_code == 0
  expect result.stdout == """
    S: 400kB in 4 pieces, ready at A at 07:00, due by 20:00
      Delivered on time, at 13:00
      Itinerary of pieces 1, 3-4
        08:00 - 09:00  ferry F1  A to O
      Itinerary of piece 2
        12:00 - 13:00  ferry F2  A to O
      History
        07:00  pieces 1-4  A plans F1, to arrive at 09:00
        09:00  piece 2     The handover on F1 fails
        09:00  piece 2     A can't wait for a confirmation of F1, and plans F2 for a spare copy, to arrive at 13:00

    1 scan: 1 on time, 0 late, 0 not delivered

    """
}

test "a notice can leave a sender unable to wait" {
  result = run_scenario("""
    # A can wait, until it hears that F3 is canceled. R1 is too small to count.
    office O
    relay A
    ferry F1 A O 08:00 09:00 1MB
    ferry F2 A O 12:00 13:00 1MB
    ferry B1 O A 17:00 18:00 1MB
    ferry F3 A O 18:00 20:00 1MB
    radio R1 A O 19:00 19:05 999kB
    scan S A 07:00 20:00 1MB
    lose F1
    cancel F3 A 10:30
    """)

  expect result.exit_code == 0
  expect result.stdout == """
    S: 1MB, ready at A at 07:00, due by 20:00
      Delivered on time, at 13:00
      Itinerary
        12:00 - 13:00  ferry F2  A to O
      History
        07:00  A plans F1, to arrive at 09:00
        09:00  The handover on F1 fails
        10:30  A can't wait for a confirmation of F1, and plans F2 for a spare copy, to arrive at 13:00

    1 scan: 1 on time, 0 late, 0 not delivered

    """
}

test "once a spare has left, its sender goes by that handover" {
  result = run_scenario("""
    # The spare's own handover is lost too.
    office O
    relay A
    ferry F1 A O 08:00 09:00 1MB
    ferry F2 A O 12:00 13:00 1MB
    radio R1 A O 15:00 15:05 1MB
    ferry B1 O A 17:00 18:00 1MB
    scan S A 07:00 20:00 1MB
    lose F1
    lose F2
    """)

  expect result.exit_code == 0
  expect result.stdout == """
    S: 1MB, ready at A at 07:00, due by 20:00
      Delivered on time, at 15:05
      Itinerary
        15:00 - 15:05  radio R1  A to O
      History
        07:00  A plans F1, to arrive at 09:00
        09:00  The handover on F1 fails
        09:00  A can't wait for a confirmation of F1, and plans F2 for a spare copy, to arrive at 13:00
        13:00  The handover on F2 fails
        13:00  A can't wait for a confirmation of F2, and plans R1 for a spare copy, to arrive at 15:05

    1 scan: 1 on time, 0 late, 0 not delivered

    """
}

test "a spare that hasn't left is ordinary again when the confirmation is overdue" {
  result = run_scenario("""
    # T has booked F2. S is still at A when its confirmation is overdue, so U can't take its room.
    office O
    relay A
    ferry F1 A O 08:00 09:00 1MB
    ferry F2 A O 12:00 13:00 1MB
    ferry B1 O A 17:00 18:00 1MB
    ferry F3 A O 08:00+1 09:00+1 1MB
    ferry F4 A O 12:00+1 13:00+1 1MB
    scan S A 07:00 20:00 1MB
    scan T A 08:30 20:00 1MB
    scan U A 19:00 20:00+1 1MB
    lose F1
    """)

  expect result.exit_code == 1
  expect result.stdout == """
    S: 1MB, ready at A at 07:00, due by 20:00
      MISSED DEADLINE: delivered 13 h late, at 09:00+1
      Itinerary
        08:00+1 - 09:00+1  ferry F3  A to O
      History
        07:00  A plans F1, to arrive at 09:00
        09:00  The handover on F1 fails
        09:00  A can't wait for a confirmation of F1, and plans F3 for a spare copy, to arrive at 09:00+1 (too late)
        18:00  A has no confirmation of F1, and plans F3, to arrive at 09:00+1 (too late)

    T: 1MB, ready at A at 08:30, due by 20:00
      Delivered on time, at 13:00
      Itinerary
        12:00 - 13:00  ferry F2  A to O
      History
        08:30  A plans F2, to arrive at 13:00

    U: 1MB, ready at A at 19:00, due by 20:00+1
      Delivered on time, at 13:00+1
      Itinerary
        12:00+1 - 13:00+1  ferry F4  A to O
      History
        19:00  A plans F4, to arrive at 13:00+1

    3 scans: 2 on time, 1 late, 0 not delivered

    """
}

test "a spare of a delivered scan doesn't strand another scan at a relay" {
  result = run_scenario("""
    office O
    relay A B
    ferry F1 A O 08:00 09:00 1MB
    ferry F2 A B 10:00 11:00 1MB
    ferry F3 B O 14:00 15:00 1MB
    scan S A 07:00 16:00 1MB
    scan T B 12:00 18:00 1MB
    """)

  expect result.exit_code == 0
  expect result.stdout == """
    S: 1MB, ready at A at 07:00, due by 16:00
      Delivered on time, at 09:00
      Itinerary
        08:00 - 09:00  ferry F1  A to O
      History
        07:00  A plans F1, to arrive at 09:00

    T: 1MB, ready at B at 12:00, due by 18:00
      Delivered on time, at 15:00
      Itinerary
        14:00 - 15:00  ferry F3  B to O
      History
        12:00  B plans F3, to arrive at 15:00

    2 scans: 2 on time, 0 late, 0 not delivered

    """
}

test "a spare gives way two holders on, though it's the only copy to get through" {
  result = run_scenario("""
    # The spare is the only copy to get through. It still gives way, two holders on.
    office O
    relay A B C
    ferry F1 A O 08:00 09:00 1MB
    radio R1 A B 10:00 10:05 1MB
    radio R2 B C 11:00 11:05 1MB
    ferry F2 C O 14:00 15:00 1MB
    ferry F3 C O 16:00 17:00 1MB
    scan S A 07:00 17:00 1MB
    scan T C 12:00 18:00 1MB
    lose F1
    """)

  expect result.exit_code == 0
  expect result.stdout == """
    S: 1MB, ready at A at 07:00, due by 17:00
      Delivered on time, at 17:00
      Itinerary
        10:00 - 10:05  radio R1  A to B
        11:00 - 11:05  radio R2  B to C
        16:00 - 17:00  ferry F3  C to O
      History
        07:00  A plans F1, to arrive at 09:00
        09:00  The handover on F1 fails
        09:00  A can't get a confirmation of F1, and plans R1 > R2 > F2 for a spare copy, to arrive at 15:00
        12:00  C has no room on F2, and plans F3 for a spare copy, to arrive at 17:00

    T: 1MB, ready at C at 12:00, due by 18:00
      Delivered on time, at 15:00
      Itinerary
        14:00 - 15:00  ferry F2  C to O
      History
        12:00  C plans F2, to arrive at 15:00

    2 scans: 2 on time, 0 late, 0 not delivered

    """
}

test "an ordinary copy makes a relay's spare ordinary, even as a discarded repeat" {
  result = run_scenario("""
    # The spare reaches C first. Once the ordinary copy has come, T can't take its room.
    office O
    relay A B C D E
    ferry F1 A B 08:00 09:00 1MB
    ferry F2 B C 12:00 13:00 1MB
    radio R1 A D 09:30 09:35 1MB
    radio R2 D E 10:00 10:05 1MB
    radio R3 E C 10:30 10:35 1MB
    ferry F3 C O 15:00 16:00 1MB
    ferry F4 C O 17:00 18:00 1MB
    scan S A 07:00 16:00 1MB
    scan T C 14:00 18:00 1MB
    """)

  expect result.exit_code == 0
  expect result.stdout == """
    S: 1MB, ready at A at 07:00, due by 16:00
      Delivered on time, at 16:00
      Itinerary
        09:30 - 09:35  radio R1  A to D
        10:00 - 10:05  radio R2  D to E
        10:30 - 10:35  radio R3  E to C
        15:00 - 16:00  ferry F3  C to O
      History
        07:00  A plans F1 > F2 > F3, to arrive at 16:00
        09:00  A can't get a confirmation of F1, and plans R1 > R2 > R3 > F3 for a spare copy, to arrive at 16:00
        13:00  C gets it again from F2, and discards the repeat
        13:00  B can't get a confirmation of F2, and has no route for a spare copy

    T: 1MB, ready at C at 14:00, due by 18:00
      Delivered on time, at 18:00
      Itinerary
        17:00 - 18:00  ferry F4  C to O
      History
        14:00  C plans F4, to arrive at 18:00

    2 scans: 2 on time, 0 late, 0 not delivered

    """
}

test "room that a canceled plan frees goes to a scan that was stranded" {
  result = run_scenario("""
    office O
    relay A B
    ferry F1 A B 08:00 09:00 1MB
    ferry F2 B O 10:00 11:00 1MB
    radio R B O 12:00 12:05 1kB
    scan Large A 06:00 18:00 1MB
    scan Small A 06:30 18:00 1kB
    cancel F2 A 07:00
    """)

  expect result.stdout.contains("06:30  A has no route\n")
  expect result.stdout.contains(
    "07:00  A sees a better route, and plans F1 > R, to arrive at 12:05"
  )
}

test "a scan keeps its room when a second copy of it comes by a longer way" {
  result = run_scenario("""
    office O
    relay A B C
    radio R1 A B 08:00 08:05 1MB
    radio R2 A C 08:10 08:15 1MB
    radio R3 C B 09:00 09:05 1MB
    ferry F B O 10:00 11:00 1MB
    scan Booked A 07:00 18:00 1MB
    scan Urgent B 08:30 12:00 1MB
    lose-reply R1
    """)

  expect result.stdout.starts_with(
    "Booked: 1MB, ready at A at 07:00, due by 18:00\n  Delivered on time, at 11:00\n"
  )
}

test "a history says why a plan ended at a relay that had passed the scan on" {
  result = run_scenario("""
    office O
    relay A B C
    radio R1 A B 08:00 08:05 1MB
    radio R2 B C 08:10 08:15 1MB
    ferry F1 C O 09:00 10:00 1MB
    radio R3 A B 11:00 11:05 1MB
    ferry F2 B O 12:00 13:00 1MB
    scan S A 07:00 18:00 1MB
    lose-reply R1
    cancel F1
    """)

  expect result.stdout.contains("""
    08:05  A has no confirmation of R1, and plans R3 > F2, to arrive at 13:00
        09:00  C knows that F1 is canceled, and has no route
        11:05  B gets it again from R3, and discards the repeat
    """)
}

test "a cut scan goes by windows that are too small for all of it" {
  result = run_scenario("""
    office O
    relay A
    split 400kB
    radio R1 A O 20:00 20:10 800kB
    radio R2 A O 23:00 23:10 800kB
    ferry F1 A O 08:00+1 09:00+1 50MB
    scan S A 19:00 06:00+1 1MB
    scan T A 21:00 06:00+1 400kB
    """)

  expect result.exit_code == 0
  expect result.stdout == """
    S: 1MB in 3 pieces, ready at A at 19:00, due by 06:00+1
      Delivered on time, at 23:10
      Itinerary of pieces 1-2
        20:00 - 20:10  radio R1  A to O
      Itinerary of piece 3
        23:00 - 23:10  radio R2  A to O
      History
        19:00  pieces 1-2  A plans R1, to arrive at 20:10
        19:00  piece 3     A plans R2, to arrive at 23:10

    T: 400kB, ready at A at 21:00, due by 06:00+1
      Delivered on time, at 23:10
      Itinerary
        23:00 - 23:10  radio R2  A to O
      History
        21:00  A plans R2, to arrive at 23:10

    2 scans: 2 on time, 0 late, 0 not delivered

    """
}

test "a repeat doesn't stand in for a missing piece" {
  lines = """
    # The office gets three handovers, but never piece 3.
    office O
    relay A
    split 100kB
    radio R1 A O 20:00 20:10 100kB
    radio R2 A O 21:00 21:10 100kB
    radio R3 A O 22:00 22:10 100kB
    radio R4 A O 23:00 23:10 100kB
    scan S A 19:00 23:30 300kB
    lose-reply R1
    lose R3 S
    """

  result = run_scenario(lines, "-v")
  expect result.exit_code == 1
  expect result.stdout == """
    S: 300kB in 3 pieces, ready at A at 19:00, due by 23:30
      MISSED DEADLINE: not delivered, with piece 3 still held at A
      Itinerary of piece 1
        20:00 - 20:10  radio R1  A to O
      Itinerary of piece 2
        21:00 - 21:10  radio R2  A to O
      History
        19:00  piece 1  A plans R1, to arrive at 20:10
        19:00  piece 2  A plans R2, to arrive at 21:10
        19:00  piece 3  A plans R3, to arrive at 22:10
        20:00  piece 1  A sends it to O on R1
        20:10  piece 1  O takes delivery
        20:10  piece 1  The reply on R1 is lost
        20:10  piece 1  A has no confirmation of R1, and plans R4, to arrive at 23:10
        21:00  piece 2  A sends it to O on R2
        21:10  piece 2  O takes delivery
        21:10  piece 2  A hears that O has stored it, and drops its own copy
        22:00  piece 3  A sends it to O on R3
        22:10  piece 3  The handover on R3 fails
        22:10  piece 3  A has no confirmation of R3, and has no route
        23:00  piece 1  A sends it to O on R4
        23:10  piece 1  O gets it again from R4, and discards the repeat
        23:10  piece 1  A hears that O has stored it, and drops its own copy

    1 scan: 0 on time, 0 late, 1 not delivered

    """
}

test "a later leg isn't sent more of a scan than it can carry" {
  result = run_scenario("""
    # R3 has room for one piece. Once that has left, A still doesn't send another that way.
    office O
    relay A B
    split 500kB
    radio R1 A B 20:00 20:10 2MB
    radio R2 A B 20:30 20:40 2MB
    radio R3 B O 21:00 21:10 500kB
    ferry F1 A O 08:00+1 09:00+1 50MB
    scan S A 19:00 12:00+1 1500kB
    """)

  expect result.exit_code == 0
  expect result.stdout == """
    S: 1500kB in 3 pieces, ready at A at 19:00, due by 12:00+1
      Delivered on time, at 09:00+1
      Itinerary of piece 1
        20:00 - 20:10  radio R1  A to B
        21:00 - 21:10  radio R3  B to O
      Itinerary of pieces 2-3
        08:00+1 - 09:00+1  ferry F1  A to O
      History
        19:00  piece 1     A plans R1 > R3, to arrive at 21:10
        19:00  pieces 2-3  A plans F1, to arrive at 09:00+1

    1 scan: 1 on time, 0 late, 0 not delivered

    """
}

test "a contact can lose one piece of a scan, or all of them" {
  (piece, lost) = each((" 2", "piece 2   "), ("", "pieces 1-3"))
  result = run_scenario("""
    office O
    relay A B
    split 1kB
    radio R A O 08:00 08:05 1MB
    scan S A 07:00 18:00 3kB
    lose R S{piece}
    """)

  expect result.stdout.contains("08:05  {lost}  The handover on R fails\n")
  expect result.stdout.contains("not delivered, with {lost.trim()} still held at A\n")
}

test "only the holders of missing pieces are named, in the order that they're declared" {
  result = run_scenario("""
    office O
    relay A B C D
    split 1kB
    ferry F1 D C 08:00 09:00 1kB
    ferry F2 C O 10:00 11:00 1kB
    radio R1 D B 11:00 11:05 1kB
    radio R2 D A 12:00 12:05 1kB
    ferry F3 B O 13:00 14:00 1kB
    ferry F4 A O 13:00 15:00 1kB
    scan S D 07:00 18:00 3kB
    cancel F3
    cancel F4
    """)

  expect result.stdout.contains("""
    MISSED DEADLINE: not delivered, with pieces 2-3 still held at A, B
      Itinerary of piece 1
        08:00 - 09:00  ferry F1  D to C
        10:00 - 11:00  ferry F2  C to O
      Itinerary of piece 2
        11:00 - 11:05  radio R1  D to B
      Itinerary of piece 3
        12:00 - 12:05  radio R2  D to A
      History
    """)
}

test "a scan of too many pieces is refused at its own line" {
  result = run_scenario("""
    office O
    relay A
    split 1kB
    scan S A 19:00 23:00 1MB
    scan T A 19:00 23:00 1000001B
    """)

  expect result == refusal("line 5: a scan can't have over 1,000 pieces")
}

test "a scan that can wait gives its room to one that can't" {
  result = run_scenario("""
    # Whole scans. S can wait for the ferry, and T can't.
    office O
    relay A
    radio R1 A O 22:00 22:10 1MB
    ferry F1 A O 08:00+1 09:00+1 50MB
    scan S A 19:00 12:00+1 1MB
    scan T A 21:00 06:00+1 1MB
    """)

  expect result.exit_code == 0
  expect result.stdout == """
    S: 1MB, ready at A at 19:00, due by 12:00+1
      Delivered on time, at 09:00+1
      Itinerary
        08:00+1 - 09:00+1  ferry F1  A to O
      History
        19:00  A plans R1, to arrive at 22:10
        21:00  A reshares its room, and plans F1, to arrive at 09:00+1

    T: 1MB, ready at A at 21:00, due by 06:00+1
      Delivered on time, at 22:10
      Itinerary
        22:00 - 22:10  radio R1  A to O
      History
        21:00  A plans F1, to arrive at 09:00+1 (too late)
        21:00  A reshares its room, and plans R1, to arrive at 22:10

    2 scans: 2 on time, 0 late, 0 not delivered

    """
}

test "pieces of a scan that can't be on time give way, though it's due first" {
  result = run_scenario("""
    # S can't be on time, so its pieces give way to T's, though it's due first.
    office O
    relay A
    split 300kB
    radio R1 A O 22:00 22:10 900kB
    ferry F1 A O 08:00+1 09:00+1 50MB
    scan S A 19:00 05:00+1 1200kB
    scan T A 21:00 06:00+1 600kB
    """)

  expect result.exit_code == 1
  expect result.stdout == """
    S: 1200kB in 4 pieces, ready at A at 19:00, due by 05:00+1
      MISSED DEADLINE: delivered 4 h late, at 09:00+1
      Itinerary of piece 1
        22:00 - 22:10  radio R1  A to O
      Itinerary of pieces 2-4
        08:00+1 - 09:00+1  ferry F1  A to O
      History
        19:00  pieces 1-3  A plans R1, to arrive at 22:10
        19:00  piece 4     A plans F1, to arrive at 09:00+1 (too late)
        21:00  pieces 2-3  A reshares its room, and plans F1, to arrive at 09:00+1 (too late)

    T: 600kB in 2 pieces, ready at A at 21:00, due by 06:00+1
      Delivered on time, at 22:10
      Itinerary of pieces 1-2
        22:00 - 22:10  radio R1  A to O
      History
        21:00  pieces 1-2  A plans F1, to arrive at 09:00+1 (too late)
        21:00  pieces 1-2  A reshares its room, and plans R1, to arrive at 22:10

    2 scans: 1 on time, 1 late, 0 not delivered

    """
}

test "room isn't reshared if that would make a scan late, even to save two" {
  result = run_scenario("""
    # Resharing would save T and U, but make S late, so nothing changes.
    office O
    relay A
    radio R1 A O 22:00 22:10 1MB
    ferry F1 A O 08:00+1 09:00+1 50MB
    scan S A 19:00 07:00+1 1MB
    scan T A 21:00 06:00+1 500kB
    scan U A 21:00 06:00+1 500kB
    """)

  expect result.exit_code == 1
  expect result.stdout == """
    S: 1MB, ready at A at 19:00, due by 07:00+1
      Delivered on time, at 22:10
      Itinerary
        22:00 - 22:10  radio R1  A to O
      History
        19:00  A plans R1, to arrive at 22:10

    T: 500kB, ready at A at 21:00, due by 06:00+1
      MISSED DEADLINE: delivered 3 h late, at 09:00+1
      Itinerary
        08:00+1 - 09:00+1  ferry F1  A to O
      History
        21:00  A plans F1, to arrive at 09:00+1 (too late)

    U: 500kB, ready at A at 21:00, due by 06:00+1
      MISSED DEADLINE: delivered 3 h late, at 09:00+1
      Itinerary
        08:00+1 - 09:00+1  ferry F1  A to O
      History
        21:00  A plans F1, to arrive at 09:00+1 (too late)

    3 scans: 1 on time, 2 late, 0 not delivered

    """
}

test "resharing can leave a late scan with no route" {
  result = run_scenario("""
    office O
    relay A B
    radio R A O 22:00 22:10 1MB
    scan S A 19:00 20:00 1MB
    scan T A 21:00 23:00 1MB
    """)

  expect result.stdout.contains("21:00  A reshares its room, and has no route\n")
  expect result.stdout.ends_with("2 scans: 1 on time, 0 late, 1 not delivered\n")
}

test "a sender plans by a capacity that's reduced in the same minute" {
  result = run_scenario("""
    office O
    relay A
    radio R1 A O 21:00 21:10 1MB
    ferry F1 A O 07:00+1 08:00+1 50MB
    reduce R1 20:00 500kB
    scan S A 20:00 06:00+1 800kB
    """)

  expect result.exit_code == 1
  expect result.stdout == """
    S: 800kB, ready at A at 20:00, due by 06:00+1
      MISSED DEADLINE: delivered 2 h late, at 08:00+1
      Itinerary
        07:00+1 - 08:00+1  ferry F1  A to O
      History
        20:00  A plans F1, to arrive at 08:00+1 (too late)

    1 scan: 0 on time, 1 late, 0 not delivered

    """
}

test "--verbose shows a reduction among the cancellations, and it isn't passed on" {
  lines = """
    office O
    relay A
    split 400kB
    radio R1 A O 21:00 21:10 1MB
    radio R2 A O 22:00 22:10 1MB
    radio R3 A O 23:00 23:10 1MB
    cancel R3 A 18:00
    reduce R1 19:00 600kB
    scan S A 20:00 23:00 1MB
    """

  result = run_scenario(lines, "-v")
  expect result.exit_code == 0
  expect result.stdout == """
    S: 1MB in 3 pieces, ready at A at 20:00, due by 23:00
      Delivered on time, at 22:10
      Itinerary of pieces 1, 3
        21:00 - 21:10  radio R1  A to O
      Itinerary of piece 2
        22:00 - 22:10  radio R2  A to O
      History
        20:00  pieces 1, 3  A plans R1, to arrive at 21:10
        20:00  piece 2      A plans R2, to arrive at 22:10
        21:00  pieces 1, 3  A sends it to O on R1
        21:10  pieces 1, 3  O takes delivery
        21:10  pieces 1, 3  A hears that O has stored it, and drops its own copy
        22:00  piece 2      A sends it to O on R2
        22:10  piece 2      O takes delivery
        22:10  piece 2      A hears that O has stored it, and drops its own copy

    Cancellations
      History
        18:00  A learns that R3 is canceled
        19:00  A learns that R1 is reduced to 600kB
        21:10  O learns that R3 is canceled

    1 scan: 1 on time, 0 late, 0 not delivered

    """
}

test "a booked scan keeps its room on a reduced contact, and a later one finds it full" {
  result = run_scenario("""
    office O
    relay A
    radio R1 A O 21:00 21:10 1MB
    radio R2 A O 23:00 23:10 1MB
    scan S A 19:00 06:00+1 600kB
    reduce R1 19:30 600kB
    scan T A 20:00 06:00+1 300kB
    """)

  expect result.exit_code == 0
  expect result.stdout == """
    S: 600kB, ready at A at 19:00, due by 06:00+1
      Delivered on time, at 21:10
      Itinerary
        21:00 - 21:10  radio R1  A to O
      History
        19:00  A plans R1, to arrive at 21:10

    T: 300kB, ready at A at 20:00, due by 06:00+1
      Delivered on time, at 23:10
      Itinerary
        23:00 - 23:10  radio R2  A to O
      History
        20:00  A plans R2, to arrive at 23:10

    2 scans: 2 on time, 0 late, 0 not delivered

    """
}

test "other nodes go by the timetable, even after a contact from the sender" {
  result = run_scenario("""
    office O
    relay A B
    radio R1 A B 20:00 20:10 1MB
    radio R2 B O 21:00 21:10 1MB
    radio R3 B O 23:00 23:10 1MB
    radio R4 B A 18:00 18:10 1MB
    radio R5 A O 22:00 22:10 1MB
    reduce R2 17:00 500kB
    scan S A 19:00 06:00+1 800kB
    """)

  expect result.exit_code == 0
  expect result.stdout == """
    S: 800kB, ready at A at 19:00, due by 06:00+1
      Delivered on time, at 23:10
      Itinerary
        20:00 - 20:10  radio R1  A to B
        23:00 - 23:10  radio R3  B to O
      History
        19:00  A plans R1 > R2, to arrive at 21:10
        20:10  B has no room on R2, and plans R3, to arrive at 23:10

    1 scan: 1 on time, 0 late, 0 not delivered

    """
}

test "a contact that's reduced to nothing still brings a confirmation" {
  lines = """
    office O
    relay A
    ferry F1 A O 09:00 10:00 5MB
    ferry F2 O A 11:00 12:00 5MB
    reduce F2 11:00 0B
    scan S A 08:00 18:00 1MB
    """

  result = run_scenario(lines, "-v")
  expect result.exit_code == 0
  expect result.stdout == """
    S: 1MB, ready at A at 08:00, due by 18:00
      Delivered on time, at 10:00
      Itinerary
        09:00 - 10:00  ferry F1  A to O
      History
        08:00  A plans F1, to arrive at 10:00
        09:00  A sends it to O on F1
        10:00  O takes delivery
        12:00  A hears that O has stored it, and drops its own copy

    Cancellations
      History
        11:00  O learns that F2 is reduced to 0B

    1 scan: 1 on time, 0 late, 0 not delivered

    """
}

test "a sender can't wait for a window that's been reduced" {
  result = run_scenario("""
    office O
    relay A
    ferry F1 A O 09:00 10:00 5MB
    ferry F2 O A 13:00 14:00 5MB
    radio R1 A O 11:00 11:10 1MB
    radio R2 A O 15:00 15:10 1MB
    lose F1
    reduce R2 07:00 500kB
    scan S A 08:00 16:00 800kB
    """)

  expect result.exit_code == 0
  expect result.stdout == """
    S: 800kB, ready at A at 08:00, due by 16:00
      Delivered on time, at 11:10
      Itinerary
        11:00 - 11:10  radio R1  A to O
      History
        08:00  A plans F1, to arrive at 10:00
        10:00  The handover on F1 fails
        10:00  A can't wait for a confirmation of F1, and plans R1 for a spare copy, to arrive at 11:10

    1 scan: 1 on time, 0 late, 0 not delivered

    """
}

test "a reduced contact never carries more than it can, though more was booked" {
  result = run_scenario("""
    office O
    relay A B
    radio R1 A O 21:00 21:10 1MB
    radio R2 A O 23:00 23:10 1MB
    scan S A 19:00 06:00+1 600kB
    scan T A 19:30 23:30 400kB
    reduce R1 21:00 600kB
    """)

  expect result.stdout == """
    S: 600kB, ready at A at 19:00, due by 06:00+1
      Delivered on time, at 23:10
      Itinerary
        23:00 - 23:10  radio R2  A to O
      History
        19:00  A plans R1, to arrive at 21:10
        21:00  A has no room on R1, and plans R2, to arrive at 23:10

    T: 400kB, ready at A at 19:30, due by 23:30
      Delivered on time, at 21:10
      Itinerary
        21:00 - 21:10  radio R1  A to O
      History
        19:30  A plans R1, to arrive at 21:10

    2 scans: 2 on time, 0 late, 0 not delivered

    """
}

test "a reduction ends a wait in the minute that it's learned" {
  result = run_scenario("""
    office O
    relay A B
    ferry F1 A O 09:00 10:00 5MB
    ferry F2 O A 13:00 14:00 5MB
    radio R1 A O 11:00 11:10 1MB
    radio R2 A O 15:00 15:10 1MB
    lose F1
    reduce R2 10:30 500kB
    scan S A 08:00 16:00 800kB
    """)

  expect result.stdout.contains("10:30  A can't wait for a confirmation of F1, and plans R1 for")
  expect result.stdout.contains("Delivered on time, at 11:10")
}

test "a reduction that upsets no plan doesn't change when any node plans" {
  // When piece 1's spare leaves at 10:00, A plans its other spare again in the next minute.
  lines = """
    office O
    relay A B
    split 1kB
    ferry F1 A O 08:00 09:00 2kB
    ferry F2 A B 10:00 10:30 1kB
    ferry F3 A B 11:00 11:30 1kB
    ferry F4 B O 12:00 13:00 1kB
    ferry F5 A O 20:00 21:00 9kB
    scan S A 07:00 18:00 2kB
    lose F1
    """

  unreduced = run_scenario(lines)
  expect unreduced.stdout.contains("10:01  piece 2     A sees a better route")
  expect run_scenario("{lines}\nreduce {each("F4 10:15 999B", "F5 10:15 8kB")}").stdout
    .contains("10:01  piece 2     A sees a better route")
}

test "a reduced contact can still be canceled or lost" {
  lines = """
    office O
    relay A B
    radio R A O 08:00 08:05 1MB
    scan S A 07:00 18:00 1kB
    reduce R 08:00 1kB
    """

  expect run_scenario("{lines}\nlose R").stdout.contains("08:05  The handover on R fails\n")
  expect run_scenario("{lines}\ncancel R", "-v").stdout.contains("""
    Cancellations
      History
        08:00  A learns that R is canceled
        08:00  A learns that R is reduced to 1kB

    """)
}

test "a reduction that's too late, or isn't one, is refused at its own line" {
  start = "office O\nrelay A\nradio R1 A O 21:00 21:10 1MB\n"
  scan = "scan S A 20:00 23:00 400kB\n"
  expect run_scenario("{start}reduce R1 21:01 500kB\n{scan}")
    == refusal("line 4: R1 can't be reduced after 21:00")
  expect run_scenario("{start}{scan}reduce R1 19:00 1000kB\n")
    == refusal("line 5: R1 has to be reduced to less than 1MB")
}

test "a relay doesn't leave an on-time route to send a scan back" {
  result = run_scenario("""
    office O
    relay A B
    radio AB A B 09:00 09:10 1MB
    radio BA B A 10:00 10:10 1MB
    ferry F1 A O 12:00 13:00 1MB
    ferry F2 B O 11:00 14:00 1MB
    scan T A 07:00 18:00 800kB
    scan S A 08:00 18:00 800kB
    """)

  expect result.exit_code == 0
  expect result.stdout == """
    T: 800kB, ready at A at 07:00, due by 18:00
      Delivered on time, at 13:00
      Itinerary
        12:00 - 13:00  ferry F1  A to O
      History
        07:00  A plans F1, to arrive at 13:00

    S: 800kB, ready at A at 08:00, due by 18:00
      Delivered on time, at 14:00
      Itinerary
        09:00 - 09:10  radio AB  A to B
        11:00 - 14:00  ferry F2  B to O
      History
        08:00  A plans AB > F2, to arrive at 14:00

    2 scans: 2 on time, 0 late, 0 not delivered

    """
}

test "a relay whose route is canceled may send a scan back" {
  result = run_scenario("""
    office O
    relay A B
    radio AB A B 09:00 09:10 1MB
    radio BA B A 10:00 10:10 1MB
    ferry F1 A O 12:00 15:00 1MB
    ferry F2 B O 11:00 14:00 1MB
    ferry F3 B O 16:00 17:00 1MB
    cancel F2 B 09:05
    scan S A 08:00 18:00 800kB
    """)

  expect result.exit_code == 0
  expect result.stdout == """
    S: 800kB, ready at A at 08:00, due by 18:00
      Delivered on time, at 15:00
      Itinerary
        09:00 - 09:10  radio AB  A to B
        10:00 - 10:10  radio BA  B to A
        12:00 - 15:00  ferry F1  A to O
      History
        08:00  A plans AB > F2, to arrive at 14:00
        09:10  B knows that F2 is canceled, and plans BA > F1, to arrive at 15:00

    1 scan: 1 on time, 0 late, 0 not delivered

    """
}

test "a spare that comes by a longer way doesn't end a relay's wait" {
  result = run_scenario("""
    office O
    relay A B C
    ferry F1 A B 08:00 09:00 5MB
    ferry F2 B O 09:30 10:00 5MB
    ferry F3 O B 13:00 14:00 5MB
    radio AC A C 09:10 09:20 1MB
    radio CB C B 10:20 10:30 1MB
    radio R1 B O 11:00 11:10 1MB
    radio R2 B O 15:00 15:10 800kB
    scan S A 07:00 16:00 800kB
    scan T B 10:45 17:00 900kB
    """)

  expect result.exit_code == 0
  expect result.stdout == """
    S: 800kB, ready at A at 07:00, due by 16:00
      Delivered on time, at 10:00
      Itinerary
        08:00 - 09:00  ferry F1  A to B
        09:30 - 10:00  ferry F2  B to O
      History
        07:00  A plans F1 > F2, to arrive at 10:00
        09:00  A can't get a confirmation of F1, and plans AC > CB > R1 for a spare copy, to arrive at 11:10

    T: 900kB, ready at B at 10:45, due by 17:00
      Delivered on time, at 11:10
      Itinerary
        11:00 - 11:10  radio R1  B to O
      History
        10:45  B plans R1, to arrive at 11:10

    2 scans: 2 on time, 0 late, 0 not delivered

    """
}

test "a second copy goes on only as a spare once the first is confirmed" {
  result = run_scenario("""
    office O
    relay A B C
    ferry F1 A C 08:00 09:00 5MB
    ferry F2 B O 09:30 10:00 5MB
    ferry F3 O B 10:10 10:40 5MB
    radio AB A B 09:10 09:20 1MB
    radio CB C B 10:20 10:30 1MB
    radio R1 B O 11:00 11:10 1MB
    radio R2 B O 15:00 15:10 800kB
    scan S A 07:00 16:00 800kB
    scan T B 10:45 17:00 900kB
    ferry F4 C O 09:00 09:20 5MB
    cancel F4
    """)

  expect result.exit_code == 0
  expect result.stdout == """
    S: 800kB, ready at A at 07:00, due by 16:00
      Delivered on time, at 10:00
      Itinerary
        09:10 - 09:20  radio AB  A to B
        09:30 - 10:00  ferry F2  B to O
      History
        07:00  A plans F1 > F4, to arrive at 09:20
        09:00  A can't get a confirmation of F1, and plans AB > F2 for a spare copy, to arrive at 10:00
        09:00  C knows that F4 is canceled, and plans CB > R1, to arrive at 11:10

    T: 900kB, ready at B at 10:45, due by 17:00
      Delivered on time, at 11:10
      Itinerary
        11:00 - 11:10  radio R1  B to O
      History
        10:45  B plans R1, to arrive at 11:10

    2 scans: 2 on time, 0 late, 0 not delivered

    """
}

test "a wait that a reduction ends doesn't cost another spare its route" {
  result = run_scenario("""
    office O
    relay A
    ferry F1 A O 09:00 10:00 5MB
    ferry F2 O A 13:00 14:00 5MB
    radio R1 A O 11:00 11:10 1MB
    radio R2 A O 15:00 15:10 800kB
    scan S A 08:00 16:00 800kB
    scan T A 08:00 17:00 900kB
    lose F1 T
    reduce R2 10:30 500kB
    """)

  expect result.exit_code == 0
  expect result.stdout == """
    S: 800kB, ready at A at 08:00, due by 16:00
      Delivered on time, at 10:00
      Itinerary
        09:00 - 10:00  ferry F1  A to O
      History
        08:00  A plans F1, to arrive at 10:00

    T: 900kB, ready at A at 08:00, due by 17:00
      Delivered on time, at 11:10
      Itinerary
        11:00 - 11:10  radio R1  A to O
      History
        08:00  A plans F1, to arrive at 10:00
        10:00  The handover on F1 fails
        10:00  A can't wait for a confirmation of F1, and plans R1 for a spare copy, to arrive at 11:10

    2 scans: 2 on time, 0 late, 0 not delivered

    """
}

test "a spare that still fits on a reduced contact keeps its room, though a wait ends" {
  lines = """
    office O
    relay A B
    split 400kB
    ferry F1 A O 09:00 10:00 5MB
    ferry F2 O A 11:00 14:00 5MB
    ferry F3 A O 11:00 12:00 5MB
    radio R1 A O 15:00 15:10 1MB
    scan S A 08:00 16:00 800kB
    scan T A 10:30 17:00 300kB
    lose F3
    """

  result = run_scenario("{lines}\nreduce R1 13:00 600kB")
  expect result.exit_code == 0 and result == run_scenario(lines)
}

test "a size with no unit is refused at its own line" {
  result = run_scenario("""
    office O
    relay A
    radio R1 A O 21:00 21:10 500kB
    scan S A 18:00 23:00 800
    """)

  expect result == refusal("line 4: expected a size such as 400kB, not 800")
}

test "a scan that's made at the office doesn't decide which scan a relay saves" {
  result = run_scenario("""
    office O
    relay A B
    split 600kB
    ferry F1 A O 07:00 08:00 700kB
    ferry F2 A B 10:00 10:45 100kB
    ferry F3 B O 11:00 12:00 100kB
    ferry F4 A O 10:00 11:00 600kB
    radio R1 A O 10:50 11:10 300kB
    radio R2 A O 13:00 13:10 250kB
    scan P A 06:00 23:00 700kB
    scan V A 08:10 12:00 600kB
    scan W A 08:20 14:00 250kB
    scan S A 08:30 11:30 300kB
    scan U A 10:30 14:00 250kB
    scan X O 10:15 23:00 1kB
    """)

  expect result.exit_code == 1
  expect result.stdout == """
    P: 700kB in 2 pieces, ready at A at 06:00, due by 23:00
      Delivered on time, at 08:00
      Itinerary of pieces 1-2
        07:00 - 08:00  ferry F1  A to O
      History
        06:00  pieces 1-2  A plans F1, to arrive at 08:00

    V: 600kB, ready at A at 08:10, due by 12:00
      Delivered on time, at 11:00
      Itinerary
        10:00 - 11:00  ferry F4  A to O
      History
        08:10  A plans F4, to arrive at 11:00

    W: 250kB, ready at A at 08:20, due by 14:00
      Delivered on time, at 11:10
      Itinerary
        10:50 - 11:10  radio R1  A to O
      History
        08:20  A plans R1, to arrive at 11:10

    S: 300kB, ready at A at 08:30, due by 11:30
      MISSED DEADLINE: not delivered, and still held at A
      History
        08:30  A has no route

    U: 250kB, ready at A at 10:30, due by 14:00
      Delivered on time, at 13:10
      Itinerary
        13:00 - 13:10  radio R2  A to O
      History
        10:30  A plans R2, to arrive at 13:10

    X: 1kB, ready at O at 10:15, due by 23:00
      Delivered on time, at 10:15

    6 scans: 5 on time, 0 late, 1 not delivered

    """
}

test "when a spare piece leaves, the others are planned again in the next minute" {
  result = run_scenario("""
    office O
    relay A B
    split 400kB
    ferry F1 A O 07:00 08:00 1MB
    lose F1
    radio R1 A B 10:00 10:10 400kB
    radio R2 A B 11:00 11:10 400kB
    ferry F2 B O 12:00 13:00 400kB
    ferry F3 B O 15:00 16:00 400kB
    scan P A 06:00 18:00 800kB
    """)

  expect result.exit_code == 0
  expect result.stdout == """
    P: 800kB in 2 pieces, ready at A at 06:00, due by 18:00
      Delivered on time, at 16:00
      Itinerary of piece 1
        10:00 - 10:10  radio R1  A to B
        12:00 - 13:00  ferry F2  B to O
      Itinerary of piece 2
        11:00 - 11:10  radio R2  A to B
        15:00 - 16:00  ferry F3  B to O
      History
        06:00  pieces 1-2  A plans F1, to arrive at 08:00
        08:00  piece 1     The handover on F1 fails
        08:00  piece 1     A can't get a confirmation of F1, and plans R1 > F2 for a spare copy, to arrive at 13:00
        08:00  piece 2     The handover on F1 fails
        08:00  piece 2     A can't get a confirmation of F1, and plans R2 > F3 for a spare copy, to arrive at 16:00
        10:01  piece 2     A sees a better route, and plans R2 > F2 for a spare copy, to arrive at 13:00
        11:10  piece 2     B has no room on F2, and plans F3 for a spare copy, to arrive at 16:00

    1 scan: 1 on time, 0 late, 0 not delivered

    """
}

test "a scan that's made at the office is delivered at once" {
  expect run_scenario("office O\nrelay A B\nscan S O 07:00 07:00 1kB").stdout
    .contains("Delivered on time, at 07:00")
  expect run_scenario("office O\nrelay A B\n")
    == CommandResult { stdout: "0 scans: 0 on time, 0 late, 0 not delivered\n" }
}

test "--verbose follows each copy to the end, and shows how notices spread" {
  lines = """
    office O
    relay A B
    radio R1 A O 08:00 08:05 1MB
    radio R2 A O 09:00 09:05 1MB
    ferry F A O 10:00 11:00 1MB
    scan S A 07:00 18:00 1kB
    lose-reply R1
    cancel F A 08:30
    """

  expect run_scenario(lines, "--verbose").stdout == """
    S: 1kB, ready at A at 07:00, due by 18:00
      Delivered on time, at 08:05
      Itinerary
        08:00 - 08:05  radio R1  A to O
      History
        07:00  A plans R1, to arrive at 08:05
        08:00  A sends it to O on R1
        08:05  O takes delivery
        08:05  The reply on R1 is lost
        08:05  A has no confirmation of R1, and plans R2, to arrive at 09:05
        09:00  A sends it to O on R2
        09:05  O gets it again from R2, and discards the repeat
        09:05  A hears that O has stored it, and drops its own copy

    Cancellations
      History
        08:30  A learns that F is canceled
        09:05  O learns that F is canceled

    1 scan: 1 on time, 0 late, 0 not delivered

    """
}

test "--verbose shows a relay's handovers, and no cancellations if there were none" {
  lines = """
    office O
    relay A B
    radio R1 A B 08:00 08:05 1MB
    radio R2 B O 09:00 09:05 1MB
    scan S A 07:00 18:00 1kB
    """

  expect run_scenario(lines, "--verbose").stdout.ends_with("""
        08:00  A sends it to B on R1
        08:05  B stores it from R1
        08:05  A hears that B has stored it, and drops its own copy
        09:00  B sends it to O on R2
        09:05  O takes delivery
        09:05  B hears that O has stored it, and drops its own copy

    1 scan: 1 on time, 0 late, 0 not delivered

    """)
}

test "--loss loses handovers, and the same ones for the same seed" {
  with_example(() => {
    expect run_command("isles --loss 100").stdout.ends_with("0 late, 3 not delivered\n")
    expect run_command("isles --loss 0 --seed 7") == run_command("isles")
    first = run_command("isles --loss 40 --seed 1")
    expect run_command("isles --loss 40 --seed 1") == first
    expect run_command("isles --loss 40 --seed 2") != first
    expect run_command("isles --loss 101").exit_code == 2
  })
}

test "--loss can lose a radio reply after the scan has got through" {
  lines = "office O\nrelay A B\nradio R A O 08:00 08:05 1MB\nscan S A 07:00 18:00 1kB"
  var replies_lost = 0
  for seed in 1..=12 {
    output = run_scenario(lines, "--verbose --loss 50 --seed {seed}").stdout
    if output.contains("O takes delivery\n    08:05  The reply on R is lost\n") {
      replies_lost += 1
    }
  }

  expect replies_lost > 0
}

fn refusal(message: Str) -> CommandResult {
  CommandResult { exit_code: 2, stderr: "tally-ferry: {message}\n" }
}

test "input that can't be used exits with 2" {
  expect run_scenario("") == refusal("there's no office")
  expect run_scenario("office O\nrelay A B\ncancel F")
    == refusal("line 3: there's no contact named F")

  scenarios.run(main, autostart: false, () => {
    expect run_command("x") == refusal("\"x\": no such file or folder")
    scenarios.write_file("latin1", [u8(0xf9)])
    expect run_command("latin1") == refusal("the scenario isn't UTF-8")
  })
}

test "a reader that goes away ends the tool with 141" {
  with_example(() => {
    process = start_command("isles")
    process.close_output()
    expect process.wait_for_exit(1m) == 141
  })
}
