// Follows the sequence numbers of one direction of a FIX session, to find those that were never
// seen.
import ./events { Link, Place, SequenceNumber }
import ./messages { Message, Route }
import ./restarts { Logons }
import ./values { Time }

// One route's messages, up to where its numbers start again.
pub data Run {
  route: Route,
  links: List<Link>,
  from: Time,  // Between these two times, a lost message would leave a hole.
  until: Time,
  lowest: SequenceNumber,
  holes: List<Hole>,
  breaks: Int,   // The places where a number doesn't follow on from another.
  misfits: Int,  // The signs that these messages don't belong to this session.
}

// Numbers that were skipped and never resent, with the messages and the times on each side.
pub data Hole { first: Int, last: Int, after: Place?, before: Place, from: Time, until: Time }

pub fn runs(session: [read Message], logons: Logons) -> List<Run> {
  stretches = restarts.split(session, logons)
  var found = List<Run>(), earlier_links = List<Link>()
  for at, stretch in stretches {
    by_number = (stretch.messages + stretch.repeats).sorted_by(message => message.stamp.number)
    holes = holes_in(by_number, if at > 0 { stretches[at - 1].last() } else { none })
    lowest = by_number[0].stamp.number
    clashes = stretch.clashing_resends()
    run = Run {
      route: by_number[0].route,
      links: Link.all.filter(link => first_on(link, stretch.messages) is not none),
      from: stretch.messages[0].transmitted,
      until: stretch.last().transmitted,
      lowest,
      holes,
      breaks: holes.size + Int(lowest > 1) + clashes,
      misfits: missing_logons(stretch.messages, earlier_links, logons)
        + holes.count(hole => is_side_by_side(hole))
        + clashes,
    }

    for link in run.links { earlier_links.push_unique(link) }
    found.push(run)
  }

  found
}

fn first_on(link: Link, run: [read Message]) -> read Message? {
  run[try run.find_where(message => message.stamp.place.link == link)]
}

// A session starts again with a logon numbered 1, and a link that it had used logs on to rejoin it.
fn missing_logons(run: [read Message], earlier_links: [Link], logons: Logons) -> Int {
  if earlier_links.is_empty() { return 0 }
  Int(not logons.is_reset(run[0]))
    + earlier_links.count(link => first_on(link, run) is some(first) and not logons.has(first))
}

// One session can't go on counting below a hole once it has sent a number above it.
fn is_side_by_side(hole: Hole) -> Bool { hole.until < hole.from }

fn holes_in(by_number: [read Message], before_restart: read Message?) -> List<Hole> {
  // A resend comes late, so it only shows that lower numbers had been sent by then.
  var sent_by = by_number.map(message => message.transmitted)
  for at in reverse 1..sent_by.size { sent_by[at - 1] = min(sent_by[at - 1], sent_by[at]) }

  // A log may begin in the middle of a session, but numbers that start again start at 1.
  var holes = List<Hole>(), covered = by_number[0].stamp.number - 1
  var from = values.earliest, after: Place? = none
  if before_restart is some(last) {
    (covered, from, after) = (0, last.transmitted, last.stamp.place)
  }

  for at, message in by_number {
    number = message.stamp.number
    if number - 1 > covered {
      before = message.stamp.place
      holes.push(Hole {
        first: covered + 1,
        last: number - 1,
        after,
        before,
        from,
        until: sent_by[at],
      })
    }

    covered = max(covered, number)
    if message.body is :gap_fill(next) {
      covered = max(covered, next - 1)
    } else if not message.stamp.is_resend {
      (from, after) = (message.transmitted, message.stamp.place)
    }
  }

  holes
}
