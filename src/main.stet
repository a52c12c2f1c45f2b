// orderlog [--statement FILE] MICROWAVE FIBER
import cli
import io
import system
import ./breaks
import ./events { Event, Link }
import ./filing
import ./gaps
import ./histories
import ./identifiers { Identifier }
import ./logs { LinkLog }
import ./mass_cancels
import ./matches { Matches }
import ./rejects
import ./report
import ./sessions
import ./silence
import ./statement { Row }
import ./summary { Summary }
import ./verdicts { Verdict }

// Reads the FIX logs of two links, and writes one history for each order. Exits with 1 if anything
// disagrees with the exchange, is uncertain, is missing or can't be read.
data Options {
  microwave: cli.File,     // the microwave link's log
  fiber: cli.File,         // the fiber link's log
  ignore_checksums: Bool,  // don't check BodyLength and CheckSum, as for logs that were edited
  statement: cli.File?,    // check the fills against the exchange's list of trades, in CSV
}

Options is cli.Cli {
  microwave as "MICROWAVE", fiber as "FIBER", statement as "--statement FILE"
}

fn read_log(path: Path, link: Link, options: Options) -> LinkLog {
  var log = LinkLog.new(link, checks_sums: not options.ignore_checksums)
  io.reader(path).each_line(line => log.add_line(line))
  log
}

fn read_statement(options: Options) -> List<Row>? {
  statement.parse(io.read((try options.statement).path()))
}

// The gaps, the breaks, and the rejections that session and business rejects stand for.
fn follow_sessions(microwave: LinkLog, fiber: LinkLog) -> (gaps.Index, silence.Index, List<Event>) {
  runs = sessions.runs(microwave.messages, fiber.messages)
  rejections = rejects.find(microwave.messages, fiber.messages, runs)
  (gaps.find(microwave, fiber, runs), silence.Index.new(breaks.find(runs)), rejections)
}

// Every event, filed so that it finds its own order.
fn filed_events(
  take microwave: LinkLog,
  take fiber: LinkLog,
  take rejections: List<Event>,
) -> List<Event> {
  mass_ids = Set.of(mass_cancels.ids_in(microwave.messages) + mass_cancels.ids_in(fiber.messages))
  var all = List<Event>()
  microwave.move_events_to(edit all)
  fiber.move_events_to(edit all)
  all.append(rejections)
  filing.refile(edit all, mass_ids)
  all
}

// No row can be placed until every order is known. So the histories are built once just for their
// identifiers, which takes much less memory than keeping them all.
fn match_rows(rows: [Row], all: [Event], lost: gaps.Index, broken: silence.Index) -> Matches {
  var orders = List<List<Identifier>>()
  histories.each_history(all, lost, broken, history => orders.push(history.identifiers()))
  Matches.new(rows, orders)
}

fn write_report(take microwave: LinkLog, take fiber: LinkLog, rows: List<Row>?) -> Summary {
  (lost, broken, rejections) = follow_sessions(microwave, fiber)
  var totals = Summary.new(lost.gaps, microwave.damage + fiber.damage)
  all = filed_events(microwave, fiber, rejections)
  matched = rows.map(given => match_rows(given, all, lost, broken))
  if matched is some(found) { totals.add_statement(found.strays) }
  io.with_stdout(add => {
    histories.each_history(all, lost, broken, history => {
      verdict: Verdict = if matched is some(found) {
        verdicts.judge(history, totals.order_count, found)
      } else {
        :no_remark
      }

      add(report.history_text(history, verdict) + "\n")
      totals.add(history, verdict)
    })

    add(totals.text())
  })

  totals
}

fn main() -> u8 {
  options = cli.read<Options>("orderlog") catch e { return cli.report(e) }
  rows = read_statement(options) catch e {
    return match e {
      io.Error(reason) => io.report(2, "orderlog: {reason}")
      statement.BadLine(bad) => io.report(2, "orderlog: {system.unquoted_line(bad.description())}")
    }
  }

  microwave = read_log(options.microwave.path(), :microwave, options) catch e {
    return io.report(2, "orderlog: {e}")
  }

  fiber = read_log(options.fiber.path(), :fiber, options) catch e {
    return io.report(2, "orderlog: {e}")
  }

  totals = write_report(microwave, fiber, rows) catch e {
    return io.report(101, "orderlog: the output is incomplete: {e}")
  }

  if totals.is_clean() { 0 } else { 1 }
}
