// Decides whether the links carry one FIX session or one each, by reading the logs both ways.
import ./messages { Message, Route }
import ./numbering { Run }

data Traffic { microwave: List<read Message> = [], fiber: List<read Message> = [] }

// The runs of both directions between two parties, as one session and as two.
data Readings { one: List<Run> = [], two: List<Run> = [] }

pub fn runs(microwave: [Message], fiber: [Message]) -> List<Run> {
  var routes = Map<Route, Traffic>(), parties = Map<Route, Readings>()
  for message in microwave {
    routes.get_or_insert(message.route, Traffic {}).microwave.push(message)
  }

  for message in fiber {
    routes.get_or_insert(message.route, Traffic {}).fiber.push(message)
  }

  for route, traffic in routes {
    edit readings = parties.get_or_insert(min(route, route.reversed()), Readings {})
    readings.one.append(numbering.split_runs(merged(traffic.microwave, traffic.fiber)))
    readings.two.append(numbering.split_runs(traffic.microwave))
    readings.two.append(numbering.split_runs(traffic.fiber))
  }

  var found = List<Run>()
  for _, readings in parties {
    found.extend(if readings.shows_two_sessions() { readings.two } else { readings.one })
  }

  found
}

// One number may fit by chance, so a single break doesn't settle it. Then it's one session if one
// could have sent these messages, so that a jump between the links is listed as a gap.
fn Readings.shows_two_sessions(self) -> Bool {
  (as_one, as_two) = (@one.sum(run => breaks(run)), @two.sum(run => breaks(run)))
  if (as_one - as_two).abs() > 1 { return as_two < as_one }
  @two.sum(run => run.misfits) < @one.sum(run => run.misfits)
}

// The places where a number doesn't follow on from another.
fn breaks(run: Run) -> Int { run.holes.size + Int(run.lowest > 1) }

// Each log keeps its own order, whatever its clocks do.
fn merged(a: [read Message], b: [read Message]) -> List<read Message> {
  var all = List<read Message>(), next = 0
  for message in a {
    while next < b.size and b[next].transmitted < message.transmitted {
      all.push(b[next])
      next += 1
    }

    all.push(message)
  }

  for message in b[next..] { all.push(message) }
  all
}
