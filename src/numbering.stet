// Follows the sequence numbers of one direction of a FIX session, to find those that were never
// seen.
import ./events { Link, Place, SequenceNumber }
import ./messages { Message, Route }
import ./restarts { Logons, Stretch }
import ./values { Time }

// One route's messages, up to where its numbers start again.
pub data Run {
  route: Route,
  links: List<Link>,
  from: Time,  // Between these two times, a lost message would leave a hole.
  until: Time,
  lowest: SequenceNumber,
  holes: List<Hole>,
  fit: Fit,
}

// How badly a run's messages fit together as one session's.
pub data Fit {
  breaks: Int,   // The places where a number doesn't follow on from another.
  unseen: Int,   // The numbers that are in holes, or from before the log began.
  misfits: Int,  // The things that one session wouldn't do.
}

// Numbers that were skipped and never resent, with the messages and the times on each side.
pub data Hole { first: Int, last: Int, after: Place?, before: Place, from: Time, until: Time }

pub fn runs(session: [read Message], logons: Logons) -> List<Run> {
  stretches = restarts.split(session, logons)
  var found = List<Run>(), earlier_links = List<Link>()
  for at, stretch in stretches {
    before_restart = stretches.get(at - 1)?.last()
    run = run_of(stretch, before_restart, earlier_links, logons)
    for link in run.links { earlier_links.push_unique(link) }
    found.push(run)
  }

  found
}

fn run_of(
  stretch: Stretch,
  before_restart: read Message?,
  earlier_links: [Link],
  logons: Logons,
) -> Run {
  run = stretch.messages
  by_number = (run + stretch.repeats).sorted_by(message => message.stamp.number)
  lowest = by_number[0].stamp.number
  holes = holes_in(by_number, before_restart)

  before_log = if before_restart is none { lowest - 1 } else { 0 }
  clashes = stretch.clashing_resends()

  // A session starts again with a logon at 1, and a link that it had used logs on to rejoin it.
  bare_restarts = Int(before_restart is not none and not logons.is_reset(run[0]))
  bare_rejoins =
    earlier_links.count(link => first_on(link, run) is some(first) and not logons.has(first))

  // If counting goes on both below a hole and above it, the numbers also fall back and jump again.
  side_by_side = holes.count(hole => hole.until < hole.from)
  Run {
    route: run[0].route,
    links: Link.all.filter(link => first_on(link, run) is not none),
    from: run[0].transmitted,
    until: stretch.last().transmitted,
    lowest,
    holes,
    fit: Fit {
      breaks: holes.size + Int(before_log > 0) + clashes + bare_restarts + 2 * side_by_side,
      unseen: before_log + holes.sum(hole => hole.last - hole.first + 1),
      misfits: clashes + bare_restarts + bare_rejoins + side_by_side,
    },
  }
}

fn first_on(link: Link, run: [read Message]) -> read Message? {
  run[try run.find_where(message => message.stamp.place.link == link)]
}

fn holes_in(by_number: [read Message], before_restart: read Message?) -> List<Hole> {
  // A resend comes late, so it only shows that lower numbers had been sent by then.
  var sent_by = by_number.map(message => message.transmitted)
  for at in reverse 1..sent_by.size { sent_by[at - 1] = min(sent_by[at - 1], sent_by[at]) }

  // A log may begin in the middle of a session, but numbers that start again start at 1.
  var holes = List<Hole>(), covered = by_number[0].stamp.number - 1
  var from = values.earliest, after: Place? = none
  if before_restart is some(last) {
    (covered, from, after) = (0, last.transmitted, last.stamp.place)
  }

  for at, message in by_number {
    number = message.stamp.number
    if number - 1 > covered {
      before = message.stamp.place
      holes.push(Hole {
        first: covered + 1,
        last: number - 1,
        after,
        before,
        from,
        until: sent_by[at],
      })
    }

    covered = max(covered, number)
    if message.body is :gap_fill(next) {
      covered = max(covered, next - 1)
    } else if not message.stamp.is_resend {
      (from, after) = (message.transmitted, message.stamp.place)
    }
  }

  holes
}
