import ./network
import ./samples { busy_world }

test "a scan is marked as missed unless the office had it by its deadline" (
  seed: u32,
  is_verbose: Bool,
) {
  world = busy_world(seed)
  outcome = network.run(world)
  report = write(world, outcome, is_verbose)
  paragraphs = report.text.split_text("\n\n").list()
  var missed = 0
  for at, made in world.submissions {
    was_in_time = outcome.records.any(
      record => record.time <= made.scan.deadline
        and record.happening is :logged(_, :delivered(held))
        and held.scan == made.scan
    )

    expect paragraphs[at].starts_with("S{at}: ")
    expect paragraphs[at].contains("MISSED DEADLINE") == not was_in_time
    if not was_in_time { missed += 1 }
  }

  expect report.missed_deadlines == missed
}
