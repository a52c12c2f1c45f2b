// The stretches of time in which a message was lost, and which orders they may have touched.
import ./events { Link, Place }
import ./logs { Damage, LinkLog }
import ./messages { Route }
import ./numbering { Hole, Run }
import ./values { Time }

// `after` and `before` are the messages on each side, where there are any.
pub data Gap {
  description: Text,
  from: Time,
  until: Time,
  after: Place? = none,
  before: Place? = none,
}

pub fn find(microwave: LinkLog, fiber: LinkLog, runs: [Run]) -> Index {
  // Every hole is listed. If every line could be read, nothing else is.
  claim every run in runs {
    every hole in run.holes { result.gaps.has(hole_gap(run.route, hole)) }
  }

  claim if microwave.damage.is_empty() and fiber.damage.is_empty() {
    is_permutation(
      result.gaps,
      runs.flat_map(run => run.holes.map(hole => hole_gap(run.route, hole))),
    )
  }

  var found = runs.flat_map(run => run.holes.map(hole => hole_gap(run.route, hole)))
  found.append(damage_gaps(microwave, runs))
  found.append(damage_gaps(fiber, runs))
  Index.new(found)
}

fn hole_gap(route: Route, hole: Hole) -> Gap {
  claim (result.from, result.until) == (min(hole.from, hole.until), max(hole.from, hole.until))
  claim result.after == hole.after and result.before == hole.before

  numbers = if hole.first == hole.last {
    "message {hole.first}"
  } else {
    "messages {hole.first} to {hole.last}"
  }

  Gap {
    description: "{numbers} from {route.sender} to {route.receiver}, before {hole.before.text()}",
    from: min(hole.from, hole.until),  // A clock may have been set back.
    until: max(hole.from, hole.until),
    after: hole.after,
    before: hole.before,
  }
}

// An unreadable line normally leaves a hole in the numbers, unless it's resent. At either end of a
// run it leaves none, so there it's a gap by itself.
fn damage_gaps(log: LinkLog, runs: [Run]) -> List<Gap> {
  claim result.size <= log.damage.size

  on_link = runs_on(log.link, runs)
  var found = List<Gap>(), next = 0, reached = values.earliest
  for damage in log.damage {
    while log.messages.get(next) is some(message) and message.stamp.place.line < damage.place.line {
      reached = max(reached, message.stamp.transmitted)
      next += 1
    }

    is_in_runs = on_link.all((_, of_route) => {
      would_leave_hole(of_route, reached) and would_leave_hole(of_route, damage.sent else reached)
    })

    // Number 1 may have begun a restart that nothing else shows.
    if is_in_runs and not on_link.is_empty() and damage.number != 1 { continue }
    earlier = log.messages.get(next - 1).map(message => message.stamp.transmitted)
    later = log.messages.get(next).map(message => message.stamp.transmitted)
    from = earlier else later else values.earliest
    until = later else earlier else values.latest
    sent = damage.sent else from
    found.push(Gap {
      description: "the unreadable line at {damage.place.text()}",
      from: min(min(from, until), sent),
      until: max(max(from, until), sent),
    })
  }

  found
}

// The runs of each route that the link carries, in the order that they ended. If the opposite route
// is only seen on the other link, it's here with no runs.
fn runs_on(link: Link, runs: [Run]) -> Map<Route, List<Run>> {
  var on_link =
    runs.filter(run => run.links.has(link)).sorted_by(run => run.until).group_by(run => run.route)
  for run in runs {
    if on_link.has(run.route.reversed()) { _ = on_link.get_or_insert(run.route, []) }
  }

  on_link
}

// A time that two runs share may be past the end of the earlier. Nothing can be lost ahead of a
// link's first run, if that starts at 1.
fn would_leave_hole(runs: [Run], time: Time) -> Bool {
  at = runs.partition_point(run => run.until < time)
  run = runs.get(at) else return false
  time < run.until and (run.from <= time or (at == 0 and run.lowest == 1))
}

// When an order was working, and the messages that began and finished it, where those are known.
// One that never finished has no end.
pub data Lifetime { start: Time, end: Time?, first: Place?, last: Place? }

fn Lifetime.ended_before(self, time: Time) -> Bool { @end is some(end) and end < time }

// Times that are equal may be in either order. But an order is clear of a gap if the very message
// before the gap finished it, or the very message after the gap began it.
fn touches(gap: Gap, life: Lifetime) -> Bool {
  if life.first is not none and gap.before == life.first { return false }
  if life.last is not none and gap.after == life.last { return false }
  life.start <= gap.until and not life.ended_before(gap.from)
}

// Gaps in the order that they began, so that each order needn't look at them all.
pub type Index { pub readonly gaps: List<Gap>, reach: List<Time> }
  claim @reach.size == @gaps.size
  claim every j in 0..@gaps.size {
    every i in 0..=j { @gaps[i].from <= @gaps[j].from }
  }
  claim every j in 0..@gaps.size {
    every i in 0..=j { @reach[i] <= @reach[j] }
  }
  claim every i in 0..@gaps.size { @gaps[i].until <= @reach[i] }

pub fn Index.new(found: [Gap]) -> Index {
  claim is_permutation(result.gaps, found)

  gaps = found.sorted_by(gap => gap.from)
  var reach = List<Time>()  // The latest time that any gap so far goes on until.
  for at, gap in gaps {
    reach.push(if at > 0 and reach[at - 1] > gap.until { reach[at - 1] } else { gap.until })
  }

  Index { gaps, reach }
}

pub fn Index.first_during(self, life: Lifetime) -> read Gap? {
  // If the order was working at any moment of a gap, and doesn't just border it, a gap is found.
  claim every gap in @gaps {
    if overlaps(gap, life) and not borders(gap, life) { result is not none }
  }

  // An order isn't doubted for a gap that was wholly before or after it.
  claim if result is some(gap) { @gaps.has(gap) and overlaps(gap, life) }

  for at in @reach.partition_point(time => time < life.start)..@gaps.size {
    if life.ended_before(@gaps[at].from) { return none }
    if touches(@gaps[at], life) { return @gaps[at] }
  }

  none
}

pub spec fn overlaps(gap: Gap, life: Lifetime) -> Bool {
  life.start <= gap.until and if life.end is some(end) { gap.from <= end } else { true }
}

pub spec fn borders(gap: Gap, life: Lifetime) -> Bool {
  (gap.before is some(next) and life.first == next)
    or (gap.after is some(previous) and life.last == previous)
}
