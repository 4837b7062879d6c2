// Scans that a `split` line cuts into pieces.
import server/scenarios
import ../main { refusal, run_scenario }

with scenarios

test "a cut scan goes by windows that are too small for all of it" {
  result = run_scenario("""
    office O
    relay A
    split 400kB
    radio R1 A O 20:00 20:10 800kB
    radio R2 A O 23:00 23:10 800kB
    ferry F1 A O 08:00+1 09:00+1 50MB
    scan S A 19:00 06:00+1 1MB
    scan T A 21:00 06:00+1 400kB
    """)

  expect result.exit_code == 0
  expect result.stdout == """
    S: 1MB in 3 pieces, ready at A at 19:00, due by 06:00+1
      Delivered on time, at 23:10
      Itinerary of pieces 1-2
        20:00 - 20:10  radio R1  A to O
      Itinerary of piece 3
        23:00 - 23:10  radio R2  A to O
      History
        19:00  pieces 1-2  A plans R1, to arrive at 20:10
        19:00  piece 3     A plans R2, to arrive at 23:10

    T: 400kB, ready at A at 21:00, due by 06:00+1
      Delivered on time, at 23:10
      Itinerary
        23:00 - 23:10  radio R2  A to O
      History
        21:00  A plans R2, to arrive at 23:10

    2 scans: 2 on time, 0 late, 0 not delivered

    """
}

test "a later leg isn't sent more of a scan than it can carry" {
  result = run_scenario("""
    # R3 has room for one piece. Once that has left, A still doesn't send another that way.
    office O
    relay A B
    split 500kB
    radio R1 A B 20:00 20:10 2MB
    radio R2 A B 20:30 20:40 2MB
    radio R3 B O 21:00 21:10 500kB
    ferry F1 A O 08:00+1 09:00+1 50MB
    scan S A 19:00 12:00+1 1500kB
    """)

  expect result.exit_code == 0
  expect result.stdout == """
    S: 1500kB in 3 pieces, ready at A at 19:00, due by 12:00+1
      Delivered on time, at 09:00+1
      Itinerary of piece 1
        20:00 - 20:10  radio R1  A to B
        21:00 - 21:10  radio R3  B to O
      Itinerary of pieces 2-3
        08:00+1 - 09:00+1  ferry F1  A to O
      History
        19:00  piece 1     A plans R1 > R3, to arrive at 21:10
        19:00  pieces 2-3  A plans F1, to arrive at 09:00+1

    1 scan: 1 on time, 0 late, 0 not delivered

    """
}

test "a contact can lose one piece of a scan, or all of them" {
  (piece, lost) = each((" 2", "piece 2   "), ("", "pieces 1-3"))
  result = run_scenario("""
    office O
    relay A B
    split 1kB
    radio R A O 08:00 08:05 1MB
    scan S A 07:00 18:00 3kB
    lose R S{piece}
    """)

  expect result.stdout.contains("08:05  {lost}  The handover on R fails\n")
  expect result.stdout.contains("not delivered, with {lost.trim()} still held at A\n")
}

test "a repeat doesn't stand in for a missing piece" {
  lines = """
    # The office gets three handovers, but never piece 3.
    office O
    relay A
    split 100kB
    radio R1 A O 20:00 20:10 100kB
    radio R2 A O 21:00 21:10 100kB
    radio R3 A O 22:00 22:10 100kB
    radio R4 A O 23:00 23:10 100kB
    scan S A 19:00 23:30 300kB
    lose-reply R1
    lose R3 S
    """

  result = run_scenario(lines, "-v")
  expect result.exit_code == 1
  expect result.stdout == """
    S: 300kB in 3 pieces, ready at A at 19:00, due by 23:30
      MISSED DEADLINE: not delivered, with piece 3 still held at A
      Itinerary of piece 1
        20:00 - 20:10  radio R1  A to O
      Itinerary of piece 2
        21:00 - 21:10  radio R2  A to O
      History
        19:00  piece 1  A plans R1, to arrive at 20:10
        19:00  piece 2  A plans R2, to arrive at 21:10
        19:00  piece 3  A plans R3, to arrive at 22:10
        20:00  piece 1  A sends it to O on R1
        20:10  piece 1  O takes delivery
        20:10  piece 1  The reply on R1 is lost
        20:10  piece 1  A has no confirmation of R1, and plans R4, to arrive at 23:10
        21:00  piece 2  A sends it to O on R2
        21:10  piece 2  O takes delivery
        21:10  piece 2  A hears that O has stored it, and drops its own copy
        22:00  piece 3  A sends it to O on R3
        22:10  piece 3  The handover on R3 fails
        22:10  piece 3  A has no confirmation of R3, and has no route
        23:00  piece 1  A sends it to O on R4
        23:10  piece 1  O gets it again from R4, and discards the repeat
        23:10  piece 1  A hears that O has stored it, and drops its own copy

    1 scan: 0 on time, 0 late, 1 not delivered

    """
}

test "only the holders of missing pieces are named, in the order that they're declared" {
  result = run_scenario("""
    office O
    relay A B C D
    split 1kB
    ferry F1 D C 08:00 09:00 1kB
    ferry F2 C O 10:00 11:00 1kB
    radio R1 D B 11:00 11:05 1kB
    radio R2 D A 12:00 12:05 1kB
    ferry F3 B O 13:00 14:00 1kB
    ferry F4 A O 13:00 15:00 1kB
    scan S D 07:00 18:00 3kB
    cancel F3
    cancel F4
    """)

  expect result.stdout.contains("""
    MISSED DEADLINE: not delivered, with pieces 2-3 still held at A, B
      Itinerary of piece 1
        08:00 - 09:00  ferry F1  D to C
        10:00 - 11:00  ferry F2  C to O
      Itinerary of piece 2
        11:00 - 11:05  radio R1  D to B
      Itinerary of piece 3
        12:00 - 12:05  radio R2  D to A
      History
    """)
}

test "a scan of too many pieces is refused at its own line" {
  result = run_scenario("""
    office O
    relay A
    split 1kB
    scan S A 19:00 23:00 1MB
    scan T A 19:00 23:00 1000001B
    """)

  expect result == refusal("line 5: a scan can't have over 1,000 pieces")
}
