import ./samples { canna, ferry, office, rum }

test "every kind of line is read, in any order" {
  scenario = parse("""
    cancel F1 Rum 06:00  # A fault may come before what it names.
    office Mallaig
    ferry F1 Canna Rum 08:00 09:30 5MB
    relay Canna Rum

    radio R1 Rum Mallaig 23:58 00:03+1 0B
    scan Canna-1 Canna 07:30 18:00 400kB
    cancel R1
    lose F1
    reduce F1 08:00 0B
    lose R1 Canna-1
    lose-reply R1
    """)

  (f1, r1) = (ContactId(0), ContactId(1))
  whole = samples.whole_piece(0, 400_000, 1080)
  expect scenario == Scenario {
    names: Names { nodes: ["Mallaig", "Canna", "Rum"], contacts: ["F1", "R1"], scans: ["Canna-1"] },
    office,
    contacts: [
      ferry(0, canna, rum, 480, 570, 5_000_000),
      Contact { ..ferry(1, rum, office, 1438, 1443, 0), medium: :radio },
    ],
    submissions: [Submission { scan: whole.scan, pieces: [whole], origin: canna, ready: 450 }],
    notices: [Notice { contact: f1, node: rum, time: 360 }],
    reductions: [Reduction { contact: scenario.contacts[0], time: 480, capacity: 0 }],
    faults: Set.of([
      :canceled(f1),
      :canceled(r1),
      :cargo_lost(f1),
      :scan_lost(r1, ScanId(0)),
      :reply_lost(r1),
    ]),
  }
}

test "a byte-order mark, tabs and CR LF are accepted" {
  expect parse("\u{feff}office\tMallaig\r\nrelay Rùm\r\n").names.nodes == ["Mallaig", "Rùm"]
}

test "a comment ends at a CR, and doesn't swallow the scans after it" {
  scenario = parse("office O  # Election day\rrelay A\rscan S A 08:00 09:00 1kB\r")
  expect scenario.names.scans == ["S"]
}

table Ending | text: Str {
  lf         | "\n"
  cr_lf      | "\r\n"
  cr         | "\r"
}

test "every line is read and counted, however each one ends" (lines: List<(Bool, Ending)>) {
  var text = "office O\n", nodes: List<Text> = ["O"]
  for at, (has_comment, ending) in lines {
    text.add("relay N{at}{if has_comment { " # note" } else { "" }}{ending.text}")
    nodes.push("N{at}")
  }

  expect parse(text).names.nodes == nodes
  expect parse("{text}office P") fails ScenarioError {
    line_number: lines.size + 2,
    message: "there's already an office",
  }
}

test "there has to be an office" {
  expect parse("relay A") fails ScenarioError { line_number: none, message: "there's no office" }
}

// The sizes of each scan's pieces, under a `split` line that comes after the scans.
fn piece_sizes(split: Str, sizes: [Str]) -> List<List<Int>> {
  var text = "office O\n"
  for at, size in sizes { text.add("scan S{at} O 08:00 09:00 {size}\n") }
  world = parse("{text}split {split}")
  for at, piece in samples.pieces_of(world) { expect piece.id == PieceId(at) }
  world.submissions.map(made => made.pieces.map(piece => Int(piece.size)))
}

test "only a larger scan is cut, and its last piece has what remains" {
  expect piece_sizes("4B", ["9B", "3B", "8B", "4B", "5B"]) == [[4, 4, 1], [3], [4, 4], [4], [4, 1]]
  expect piece_sizes("{Int.max_value() - 1}B", ["{Int.max_value()}B"]) == [[Int.max_value() - 1, 1]]
}

test "a scan may have 1,000 pieces, and no more" {
  expect piece_sizes("1kB", ["1MB"]) == [List.filled(1000, 1000)]
  expect piece_sizes("1kB", ["1MB", each("1000001B", "9000000000GB")]) fails ScenarioError {
    line_number: 3,
    message: "a scan can't have over 1,000 pieces",
  }
}

test "there's only one split" {
  expect parse("split 1kB\noffice O\nsplit 1kB") fails ScenarioError {
    line_number: 3,
    message: "there's already a split",
  }
}

test "a contact is reduced only once, and that may come before it's declared" {
  text = "reduce F 07:00 2kB\noffice O\nrelay A\nferry F A O 08:00 09:00 1MB\n"
  expect parse(text).reductions.map(reduction => reduction.capacity) == [2000]
  expect parse("{text}reduce F {each("06:00 1kB", "07:00 2kB")}") fails ScenarioError {
    line_number: 5,
    message: "F is already reduced",
  }
}

// The faults that a line makes, where S has three pieces and T travels whole.
fn faults_of(line: Str) -> List<Fault> {
  parse("""
    {line}
    office O
    relay A
    ferry F A O 08:00 09:00 1MB
    scan T A 07:00 18:00 1kB
    scan S A 07:00 18:00 3kB
    split 1kB
    """).faults
    .keys()
}

test "a piece can be lost only if it exists" {
  expect faults_of("lose F S 1") == [:piece_lost(ContactId(0), PieceId(1))]
  expect faults_of("lose F S 3") == [:piece_lost(ContactId(0), PieceId(3))]
  expect faults_of("lose F T 1") fails ScenarioError {
    line_number: 1,
    message: "T travels whole, so it has no pieces",
  }

  number = each("0", "4", "-1", "1-2", "18446744073709551615", "99999999999999999999")
  expect faults_of("lose F S {number}") fails ScenarioError {
    line_number: 1,
    message: "expected a piece from 1 to 3, not {number}",
  }
}

// The message for a line that follows three good ones.
fn complaint(line: Str) -> Text {
  _ = parse("office O\nrelay A\nferry F A O 08:00 09:00 1MB\n{line}") catch e {
    expect e.line_number == 4
    return e.message
  }

  "accepted"
}

test complaint {
  "boat B"                        => "expected one of office, relay, split, ferry, radio, scan, cancel, reduce, lose, lose-reply, not boat"
  "office P"                      => "there's already an office"
  "relay"                         => "expected relay NODE..."
  "relay O"                       => "there's already a node named O"
  "relay B\u{1b}[2J"              => "there's a control character"
  "radio F A O 08:00 09:00 1MB"   => "there's already a contact named F"
  "radio R A O 08:00 09:00"       => "expected radio NAME FROM TO OPENS CLOSES CAPACITY"
  "ferry G A B 08:00 09:00 1MB"   => "there's no node named B"
  "ferry G A A 08:00 09:00 1MB"   => "a contact has to join two different nodes"
  "ferry G A O 08:00 08:00 1MB"   => "a contact has to end after it starts (01:00+1 is on the next day)"
  "ferry G A O 8am 09:00 1MB"     => "expected a time such as 08:30+1, not 8am"
  "ferry G A O 08:00 09:00 1.5MB" => "expected a size such as 400kB, not 1.5MB"
  "scan S A 08:00 09:00 0B"       => "a scan can't be empty"
  "split 0kB"                     => "a piece can't be empty"
  "split"                         => "expected split SIZE"
  "split half"                    => "expected a size such as 400kB, not half"
  "cancel G"                      => "there's no contact named G"
  "cancel F A"                    => "expected cancel CONTACT [NODE TIME]"
  "reduce G 07:00 1kB"            => "there's no contact named G"
  "reduce F 08:01 1kB"            => "F can't be reduced after 08:00"
  "reduce F 07:00 1000kB"         => "F has to be reduced to less than 1MB"
  "reduce F 07:00 2MB"            => "F has to be reduced to less than 1MB"
  "reduce F 08:00 999999B"        => "accepted"
  "reduce F 7am 1kB"              => "expected a time such as 08:30+1, not 7am"
  "reduce F 07:00 -1B"            => "expected a size such as 400kB, not -1B"
  "reduce F 1kB"                  => "expected reduce CONTACT TIME CAPACITY"
  "lose F S"                      => "there's no scan named S"
  "lose F S 1 2"                  => "expected lose CONTACT [SCAN [PIECE]]"
  "lose-reply F"                  => "only a radio window has a reply, and F is a ferry"
}

test "no kind of line takes a number with no unit for a size" (number: u32) {
  line = each(
    "split",
    "ferry G A O 08:00 09:00",
    "radio G A O 08:00 09:00",
    "scan S A 08:00 09:00",
    "reduce F 07:00",
  )

  expect complaint("{line} {number}") == "expected a size such as 400kB, not {number}"
}

// 5,000 ferries and 5,000 radio windows, of which the first ferry is canceled.
fn with_losses(chance: Percent) -> Scenario {
  var world = parse("office O\nrelay A\nferry F A O 08:00 09:00 1MB\ncancel F")
  world.contacts = List.filled_by(10_000, at => Contact {
    ..ferry(at, canna, office, 10, 20),
    medium: if at % 2 == 0 { :ferry } else { :radio },
  })

  world.add_random_losses(chance, seed: 1)
  world
}

// How many contacts of this kind lose just their cargo, just their reply, and both.
fn count_losses(world: Scenario, medium: Medium) -> (Int, Int, Int) {
  losses = world.contacts
    .filter(contact => contact.medium == medium)
    .map(
      contact => (
        world.faults.has(:cargo_lost(contact.id)),
        world.faults.has(:reply_lost(contact.id)),
      )
    )

  (
    losses.count(lost => lost == (true, false)),
    losses.count(lost => lost == (false, true)),
    losses.count(lost => lost == (true, true)),
  )
}

test "random losses can spare everything or nothing, and keep the scenario's own faults" {
  expect with_losses(0).faults == Set.of([:canceled(ContactId(0))])
  world = with_losses(100)
  expect count_losses(world, :ferry) == (5000, 0, 0)
  expect count_losses(world, :radio) == (0, 0, 5000)
  expect world.faults.has(:canceled(ContactId(0)))
}

test "cargoes and radio replies are each lost at the given rate, independently" {
  // 100 is about three standard deviations, and the seed is fixed.
  world = with_losses(30)
  expect (count_losses(world, :ferry).0 - 1500).abs() < 100
  (cargo, reply, both) = count_losses(world, :radio)
  expect (cargo - 1050).abs() < 100 and (reply - 1050).abs() < 100 and (both - 450).abs() < 100
}
