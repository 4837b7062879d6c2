// These tests run the real main on a simulated machine, and try its command line. Those in cases/
// run it in the same way, with a file for each rule.
import server/scenarios { CommandResult, run_command, start_command }

const small_isles: [u8] = embed "../examples/small-isles.txt"
const small_isles_report: [u8] = embed "../examples/small-isles.out"
const missed_ferry: [u8] = embed "../examples/missed-ferry.txt"
const readme: [u8] = embed "../README.md"

with scenarios

// Runs the command with this scenario on its standard input.
pub fn run_scenario(text: Str, arguments: Str = "") -> CommandResult {
  var result = CommandResult {}
  scenarios.run(main, autostart: false, () => { result = run_command(arguments, input: text) })
  result
}

pub fn refusal(message: Str) -> CommandResult {
  CommandResult { exit_code: 2, stderr: "tally-ferry: {message}\n" }
}

// Plays a scene on a machine that has the example in the file "isles".
fn with_example(scene: fn()) {
  scenarios.run(main, autostart: false, files: [("isles", small_isles)], scene)
}

test "README.md shows its first scenario, and the whole report of it" {
  lines = missed_ferry.utf8_lossy()
  result = run_scenario(lines)
  unindented = readme.utf8_lossy().replace("\n    ", "\n")
  expect result.exit_code == 0
  expect unindented.contains(":\n\n{lines}\n") and unindented.contains(":\n\n{result.stdout}\n")
}

test "the example prints its report" {
  with_example(() => {
    expect run_command("isles")
      == CommandResult { exit_code: 1, stdout: small_isles_report.utf8_lossy() }
  })
}

test "a file with CR LF is read, and --verbose shows a notice that comes by way of a relay" {
  lines = """
    # Posted at the office, and A hears of it by way of B.
    office O
    relay A B
    radio R1 O B 07:00 07:05 0B
    ferry F1 B A 07:30 08:30 1MB
    ferry F2 A O 10:00 11:00 1MB
    radio R2 A O 12:00 12:10 1MB
    cancel F2 O 06:00
    scan S A 08:00 18:00 800kB
    """

  report = """
    S: 800kB, ready at A at 08:00, due by 18:00
      Delivered on time, at 12:10
      Itinerary
        12:00 - 12:10  radio R2  A to O
      History
        08:00  A plans F2, to arrive at 11:00
        08:30  A knows that F2 is canceled, and plans R2, to arrive at 12:10
        12:00  A sends it to O on R2
        12:10  O takes delivery
        12:10  A hears that O has stored it, and drops its own copy

    Cancellations
      History
        06:00  O learns that F2 is canceled
        07:05  B learns that F2 is canceled
        08:30  A learns that F2 is canceled

    1 scan: 1 on time, 0 late, 0 not delivered

    """

  scenarios.run(main, autostart: false, () => {
    scenarios.write_file("day.txt", "{lines}\n".replace("\n", "\r\n"))
    expect run_command("day.txt --verbose") == CommandResult { stdout: report }
  })
}

test "a size with no unit is refused at its own line" {
  result = run_scenario("""
    office O
    relay A
    radio R1 A O 21:00 21:10 500kB
    scan S A 18:00 23:00 800
    """)

  expect result == refusal("line 4: expected a size such as 400kB, not 800")
}

test "--loss loses handovers, and the same ones for the same seed" {
  with_example(() => {
    expect run_command("isles --loss 100").stdout.ends_with("0 late, 3 not delivered\n")
    expect run_command("isles --loss 0 --seed 7") == run_command("isles")
    first = run_command("isles --loss 40 --seed 1")
    expect run_command("isles --loss 40 --seed 1") == first
    expect run_command("isles --loss 40 --seed 2") != first
    expect run_command("isles --loss 101").exit_code == 2
  })
}

test "--loss 100 loses every handover, but not a scan that's made at the office" {
  lines = """
    office O
    relay A
    radio R1 A O 08:00 08:10 1MB
    ferry F1 A O 10:00 11:00 1MB
    scan S A 07:00 18:00 800kB
    scan X O 09:00 08:00 1kB
    """

  result = run_scenario(lines, "--loss 100 --seed 5")
  expect result.exit_code == 1
  expect result.stdout == """
    S: 800kB, ready at A at 07:00, due by 18:00
      MISSED DEADLINE: not delivered, and still held at A
      History
        07:00  A plans R1, to arrive at 08:10
        08:10  The handover on R1 fails
        08:10  A has no confirmation of R1, and plans F1, to arrive at 11:00
        11:00  The handover on F1 fails
        11:00  A can't get a confirmation of F1, and has no route for a spare copy

    X: 1kB, ready at O at 09:00, due by 08:00
      MISSED DEADLINE: delivered 1 h late, at 09:00

    2 scans: 0 on time, 1 late, 1 not delivered

    """
}

test "--loss can lose a radio reply after the scan has got through" {
  lines = "office O\nrelay A B\nradio R A O 08:00 08:05 1MB\nscan S A 07:00 18:00 1kB"
  var replies_lost = 0
  for seed in 1..=12 {
    output = run_scenario(lines, "--verbose --loss 50 --seed {seed}").stdout
    if output.contains("O takes delivery\n    08:05  The reply on R is lost\n") {
      replies_lost += 1
    }
  }

  expect replies_lost > 0
}

test "input that can't be used exits with 2" {
  expect run_scenario("") == refusal("there's no office")
  expect run_scenario("office O\nrelay A B\ncancel F")
    == refusal("line 3: there's no contact named F")

  scenarios.run(main, autostart: false, () => {
    expect run_command("x") == refusal("\"x\": no such file or folder")
    scenarios.write_file("latin1", [u8(0xf9)])
    expect run_command("latin1") == refusal("the scenario isn't UTF-8")
  })
}

test "a reader that goes away ends the tool with 141" {
  with_example(() => {
    process = start_command("isles")
    process.close_output()
    expect process.wait_for_exit(1m) == 141
  })
}
