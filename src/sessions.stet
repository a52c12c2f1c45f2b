// Decides whether the links carry one FIX session or one each, by reading the logs both ways.
import ./events { Place }
import ./messages { Message, Route }
import ./numbering { Fit, Run }
import ./restarts { Logons, count_at }

data Traffic { microwave: List<read Message> = [], fiber: List<read Message> = [] }

// The runs of both directions between two parties, as one session and as two.
data Readings { one: List<Run> = [], two: List<Run> = [] }

// The runs of one direction of one session are together, and in order.
pub fn runs(microwave: [Message], fiber: [Message]) -> List<Run> {
  var logons = Logons.new()
  logons.add_log(microwave)
  logons.add_log(fiber)

  var routes = Map<Route, Traffic>(), parties = Map<Route, Readings>()
  for message in microwave {
    routes.get_or_insert(message.route, Traffic {}).microwave.push(message)
  }

  for message in fiber {
    routes.get_or_insert(message.route, Traffic {}).fiber.push(message)
  }

  for route, traffic in routes {
    edit readings = parties.get_or_insert(min(route, route.reversed()), Readings {})
    readings.one.append(numbering.runs(merged(traffic.microwave, traffic.fiber), logons))
    readings.two.append(numbering.runs(traffic.microwave, logons))
    readings.two.append(numbering.runs(traffic.fiber, logons))
  }

  var found = List<Run>()
  for _, readings in parties {
    found.extend(if readings.shows_two_sessions() { readings.two } else { readings.one })
  }

  found
}

// Logs that can't settle it are one session, so that a jump between the links is listed as a gap.
// One number may fit by chance, so a single break or a single unseen number settles nothing.
fn Readings.shows_two_sessions(self) -> Bool {
  fewer_breaks = @saved_by_two(fit => fit.breaks)
  if fewer_breaks > 1 { return true }
  if fewer_breaks < -1 { return false }
  @saved_by_two(fit => fit.misfits) > 0
    or (fewer_breaks >= 0 and @saved_by_two(fit => fit.unseen) > 1)
}

fn Readings.saved_by_two(self, count: fn(Fit) -> Int) -> i128 {
  @one.sum(run => i128(count(run.fit))) - @two.sum(run => i128(count(run.fit)))
}

// Each log keeps its own order, whatever its clocks do.
fn merged(a: [read Message], b: [read Message]) -> List<read Message> {
  claim every place: Place {
    count_at(place, result) == count_at(place, a) + count_at(place, b)
  }

  var all = List<read Message>(), in_a = 0, in_b = 0, last: read Message? = none
  while in_a < a.size and in_b < b.size {
    invariant every place: Place {
      count_at(place, all) == count_at(place, a[..in_a]) + count_at(place, b[..in_b])
    }

    is_from_b = precedes(b[in_b], a[in_a], last)
    message = if is_from_b { b[in_b] } else { a[in_a] }
    if is_from_b { in_b += 1 } else { in_a += 1 }
    if not message.stamp.is_resend() { last = message }
    all.push(message)
  }

  all + a[in_a..] + b[in_b..]
}

fn precedes(a: Message, b: Message, last: read Message?) -> Bool {
  if a.stamp.transmitted != b.stamp.transmitted { return a.stamp.transmitted < b.stamp.transmitted }
  (not carries_on(a, last), a.stamp.number) < (not carries_on(b, last), b.stamp.number)
}

// Within one tick, whatever carries on from the last original goes ahead of a restart. A logon that
// skips numbers waits, as the other link may have them.
fn carries_on(message: Message, last: read Message?) -> Bool {
  original = last else return false
  step = message.stamp.number - original.stamp.number
  if step > 0 { return step == 1 or message.body is not :logon }
  message.stamp.is_resend() or (step == 0 and not restarts.clash(original, message))
}
