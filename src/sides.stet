// Tells which side of a restart each message in one log is on, though the other log shows the
// restart.
import ./events { Link, Place }
import ./messages { Message, Route }
import ./numbering { Run }
import ./values { Time }

// `line` is the log's first that's in this run or a later one.
data Start { run: read Run, line: Int, time: Time }

pub type Sides { starts: Map<Route, List<Start>> = Map(), repeats: Set<Place> = Set() }

// Takes each session's runs together and in order, as sessions.runs gives them.
pub fn Sides.new(runs: [Run], link: Link) -> Sides {
  var sides = Sides {}, later = List<Start>()
  for run in reverse runs {
    // A request that's resent on a new link has its number there, if nothing else has taken that.
    for stamp in run.repeats {
      is_taken = later.last() is some(next) and stamp.number <= next.run.highest
      if run.links.has(link) or is_taken { sides.repeats.add(stamp.place) }
    }

    line = min(run.activity.first_lines[Int(link)], later.last()?.line else Int.max_value())
    later.push(Start { run, line, time: if begins_anew(run) { run.from } else { values.earliest } })
    if run.activity.follows_restart { continue }
    if line < Int.max_value() { sides.starts[run.route] = later.reversed() }
    later.clear()
  }

  sides
}

// Otherwise the logs begin in the middle of it.
fn begins_anew(run: Run) -> Bool { run.activity.follows_restart or run.lowest == 1 }

// How many of the route's runs had begun by that message, which may be on another route.
pub fn Sides.count(self, route: Route, message: Message) -> Int {
  starts = @starts.get(route) else return 0
  if @is_late(message) {
    starts.partition_point(start => start.time <= message.stamp.sent)
  } else {
    starts.partition_point(start => start.line <= message.stamp.place.line)
  }
}

// It's from an earlier run than the lines around it. A resent reject goes by its original, even if
// it has a new number.
fn Sides.is_late(self, message: Message) -> Bool {
  stamp = message.stamp
  if @repeats.has(stamp.place) { return true }
  if message.body is not :reject(_, _) or not stamp.is_resend() { return false }
  starts = @starts.get(message.route) else return false
  starts.get(starts.partition_point(start => start.line <= stamp.place.line) - 1) is some(own)
    and stamp.sent < own.time
}

// Whether the reply's own numbers start again between the two. The firm may send a message as soon
// as it has started again itself, so a restart that only follows the firm's doesn't count.
pub fn Sides.restarts_between(self, message: Message, reply: Message) -> Bool {
  (from, until) = (@count(reply.route, message), @count(reply.route, reply))
  if from >= until { return from > until }
  ended = (@run(reply.route, until - 1) else return false).activity
  own = @run(message.route, @count(message.route, message)) else return true
  line = own.activity.first_lines[Int(ended.last.link)]
  began_after = if line < Int.max_value() {
    line > ended.last.line
  } else {
    own.from >= ended.last_sent
  }

  not (begins_anew(own) and began_after)
}

fn Sides.run(self, route: Route, count: Int) -> read Run? {
  (try (try @starts.get(route)).get(count - 1)).run
}
