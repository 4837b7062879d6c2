// tally-ferry [OPTIONS] [FILE]
//
// Runs a scenario, and prints what became of each scan.
import cli
import io
import system
import ./network
import ./report
import ./scenario

// Relays scanned tally sheets over a timetable of ferries and radio windows, and prints each scan's
// itinerary, its changes of plan and any missed deadline.
data Options {
  file: cli.File?,             // the scenario, or standard input if there's none
  verbose: Bool,               // also show every handover, confirmation and cancellation notice
  loss: scenario.Percent = 0,  // also lose this share of handovers and radio replies, at random
  seed: Int = 1,               // choose which ones --loss loses
}

Options is cli.Cli {
  file as "FILE", verbose as "-v --verbose", loss as "--loss PERCENT"
}

const exit_missed_deadline: u8 = 1
const exit_bad_input: u8 = 2
const exit_output_lost: u8 = 3

fn stop(exit_code: u8, message: Str) -> u8 {
  io.report(exit_code, "tally-ferry: {system.unquoted_line(message)}")
}

fn main() -> u8 {
  options = cli.read<Options>("tally-ferry") catch e { return cli.report(e) }
  input = io.reader_or_stdin(options.file?.path()).read_all() catch e {
    return stop(exit_bad_input, "{e}")
  }

  text = input.utf8() else return stop(exit_bad_input, "the scenario isn't UTF-8")
  var world = scenario.parse(text) catch e {
    place = if e.line_number is some(number) { "line {number}: " } else { "" }
    return stop(exit_bad_input, "{place}{e.message}")
  }

  world.add_random_losses(options.loss, options.seed)
  written = report.write(world, network.run(world), options.verbose)
  io.with_stdout(add => add(written.text)) catch e {
    return stop(exit_output_lost, "the output is incomplete: {e.text()}")
  }

  if written.missed_deadlines > 0 { exit_missed_deadline } else { 0 }
}
