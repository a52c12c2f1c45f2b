// orderlog MICROWAVE FIBER
import cli
import io
import ./breaks
import ./events { Event, Link }
import ./gaps
import ./histories
import ./logs { LinkLog }
import ./report
import ./sessions
import ./silence
import ./summary { Summary }

// Reads the FIX logs of two links, and writes one history for each order. Exits with 1 if anything
// disagrees with the exchange, is uncertain, is missing or can't be read.
data Options {
  microwave: cli.File,     // the microwave link's log
  fiber: cli.File,         // the fiber link's log
  ignore_checksums: Bool,  // don't check BodyLength and CheckSum, as for logs that were edited
}

Options is cli.Cli { microwave as "MICROWAVE", fiber as "FIBER" }

fn read_log(path: Path, link: Link, options: Options) -> LinkLog {
  var log = LinkLog.new(link, checks_sums: not options.ignore_checksums)
  io.reader(path).each_line(line => log.add_line(line))
  log
}

fn find_losses(microwave: LinkLog, fiber: LinkLog) -> (gaps.Index, silence.Index) {
  runs = sessions.runs(microwave.messages, fiber.messages)
  (gaps.find(microwave, fiber, runs), silence.Index.new(breaks.find(runs)))
}

fn write_report(take microwave: LinkLog, take fiber: LinkLog) -> Summary {
  (lost, broken) = find_losses(microwave, fiber)
  var totals = Summary.new(lost.gaps, microwave.damage + fiber.damage), all = List<Event>()
  microwave.move_events_to(edit all)
  fiber.move_events_to(edit all)
  io.with_stdout(add => {
    histories.each_history(all, lost, broken, history => {
      add(report.history_text(history) + "\n")
      totals.add(history)
    })

    add(totals.text())
  })

  totals
}

fn main() -> u8 {
  options = cli.read<Options>("orderlog") catch e { return cli.report(e) }
  microwave = read_log(options.microwave.path(), :microwave, options) catch e {
    return io.report(2, "orderlog: {e}")
  }

  fiber = read_log(options.fiber.path(), :fiber, options) catch e {
    return io.report(2, "orderlog: {e}")
  }

  totals = write_report(microwave, fiber) catch e {
    return io.report(101, "orderlog: the output is incomplete: {e}")
  }

  if totals.is_clean() { 0 } else { 1 }
}
