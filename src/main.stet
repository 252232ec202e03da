// early-bags [--log] STORE FLIGHT...
//
// Retrieves the flights' bags from the store's simulated lanes, and reports on every bag.
import cli
import io
import ./event_log
import ./report
import ./retrieval
import ./scenario

// Calls a wave of flights' bags out of the early bag store.
data Options {
  store: cli.FileOrDash,  // a JSON file of the lanes and flights, or - for standard input
  wave: Wave,             // the departing flights
  log: Bool,              // list every movement before the report
}

type Wave = List<Text> where it.size > 0

Options is cli.Cli { store as "STORE", wave as "FLIGHT" }

const exit_bags_left_behind = 1
const exit_bad_input = 2
const exit_output_lost = 3

fn main() -> u8 {
  options = cli.read<Options>("early-bags") catch e { return cli.report(e) }
  start = scenario.parse(
    io.reader_or_stdin(options.store.path()).read_all(),
    options.wave,
  ) catch e {
    return io.report(exit_bad_input, "early-bags: {e}")
  }

  end = retrieval.run(start)
  entries = report.entries(end.account)
  io.with_stdout(add => {
    if options.log {
      for event in end.events {
        if event_log.format_line(start.site, event) is some(line) { add(line) }
      }
    }

    add(report.format_bags(start.site, entries))
    add(report.format_stuck_lanes(start.site, end))
    add(report.format_draining_lanes(start.site, end.account))
  }) catch e {
    return io.report(exit_output_lost, "early-bags: the report is incomplete: {e}")
  }

  if report.is_wave_delivered(start.site, entries) { 0 } else { exit_bags_left_behind }
}
