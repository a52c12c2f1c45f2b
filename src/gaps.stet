// The stretches of time in which a message was lost, and which orders they may have touched.
import ./logs { Damage, LinkLog }
import ./numbering { Hole, Run }
import ./values { Time }

pub data Gap { description: Text, from: Time, until: Time }

// Returns the gaps in the order that they began.
pub fn find(microwave: LinkLog, fiber: LinkLog) -> List<Gap> {
  runs = numbering.runs(microwave.messages, fiber.messages)
  var found = runs.flat_map(run => run.holes.map(hole => hole_gap(run.route, hole)))
  found.append(damage_gaps(microwave, runs))
  found.append(damage_gaps(fiber, runs))
  found.sort_by(gap => gap.from)
  found
}

fn hole_gap(route: Str, hole: Hole) -> Gap {
  numbers = if hole.first == hole.last {
    "message {hole.first}"
  } else {
    "messages {hole.first} to {hole.last}"
  }

  Gap {
    description: "{numbers} from {route}, before {hole.before.text()}",
    from: hole.from,
    until: hole.until,
  }
}

// An unreadable line normally leaves a hole in the numbers, unless it's resent. At either end of a
// run it leaves none, so there it's a gap by itself.
fn damage_gaps(log: LinkLog, runs: [Run]) -> List<Gap> {
  on_link = runs.filter(run => run.links.has(log.link)).group_by(run => run.route)
  var found = List<Gap>(), next = 0, reached = values.earliest
  for damage in log.damage {
    while log.messages.get(next) is some(message) and message.stamp.place.line < damage.place.line {
      reached = max(reached, message.transmitted)
      next += 1
    }

    is_in_runs = on_link.all((_, of_route) => of_route.any(run => run.from <= reached < run.until))
    if is_in_runs and not on_link.is_empty() { continue }
    before = if next > 0 { some(reached) } else { none }
    after = log.messages.get(next).map(message => message.transmitted)
    found.push(Gap {
      description: "the unreadable line at {damage.place.text()}",
      from: before else after else values.earliest,
      until: after else before else values.latest,
    })
  }

  found
}

// When an order was working. One that never finished has no end.
pub data Lifetime { start: Time, end: Time }

// An order whose last message came just before the gap, or whose first came just after, is clear of
// it. But if the gap has no length, the clock can't tell which side they're on.
fn touches(gap: Gap, life: Lifetime) -> Bool {
  (life.start < gap.until or life.start <= gap.from)
    and (life.end > gap.from or life.end >= gap.until)
}

pub fn first_during(gaps: [Gap], life: Lifetime) -> read Gap? {
  // An order that was working on both sides of a gap, or at any time inside it, isn't passed over.
  claim every gap in gaps {
    if life.start <= gap.from and gap.until <= life.end { result is not none }
  }

  claim every gap in gaps {
    if life.start < gap.until and gap.from < life.end { result is not none }
  }

  // An order isn't doubted if each gap was wholly before or after it.
  claim if gaps.all(
    gap => life.end < min(gap.from, gap.until) or max(gap.from, gap.until) < life.start
  ) {
    result is none
  }

  gaps.first_where(gap => touches(gap, life))
}
