// Follows the sequence numbers of one direction of a FIX session, to find those that were never
// seen.
import ./events { Link, Place, SequenceNumber }
import ./messages { Message, Route }
import ./steps
import ./values { Time }

// One route's messages, up to where its numbers start again.
pub data Run {
  route: Route,
  links: List<Link>,
  from: Time,  // Between these two times, a lost message would leave a hole.
  until: Time,
  lowest: SequenceNumber,
  holes: List<Hole>,
  misfits: Int,  // The signs that these messages don't belong to this session.
}

// Numbers that were skipped and never resent, with the messages and the times on each side.
pub data Hole { first: Int, last: Int, after: Place?, before: Place, from: Time, until: Time }

// Whether two messages with the same number can't be copies. A gap fill stands in for any message.
fn clash(a: Message, b: Message) -> Bool {
  match (a.body, b.body) {
    (:gap_fill(_), _) | (_, :gap_fill(_)) => false
    (:event(first), :event(second)) => steps.identity(first) != steps.identity(second)
    else => a.body != b.body or a.stamp.sent != b.stamp.sent
  }
}

pub fn split_runs(session: [read Message]) -> List<Run> {
  var found = List<Run>(), start = 0, holders = Map<SequenceNumber, Size>(), highest = 0
  var earlier_links = List<Link>()
  for at, message in session {
    number = message.stamp.number
    starts_again = if holders.get(number) is some(holder)
        and session[holder].body is not :gap_fill(_) {
      clash(session[holder], message)
    } else {
      message.body is :logon and number <= highest
    }

    if starts_again and not message.stamp.is_resend {
      run = run_of(session[start..at], earlier_links)
      for link in run.links { earlier_links.push_unique(link) }
      found.push(run)
      (start, holders, highest) = (at, Map(), 0)
    }

    _ = holders.get_or_insert(number, at)
    highest = max(highest, number)
  }

  if start < session.size { found.push(run_of(session[start..], earlier_links)) }
  found
}

// A log may begin in the middle of a session, but numbers that start again start at 1.
fn run_of(run: [read Message], earlier_links: [Link]) -> Run {
  by_number = run.sorted_by(message => message.stamp.number)
  lowest = by_number[0].stamp.number
  Run {
    route: run[0].route,
    links: Link.all.filter(link => run.any(message => message.stamp.place.link == link)),
    from: run[0].transmitted,
    until: run[run.size - 1].transmitted,
    lowest,
    holes: holes_in(by_number, if earlier_links.is_empty() { lowest - 1 } else { 0 }),
    misfits: missing_logons(run, earlier_links),
  }
}

// A session starts again with a logon numbered 1, and a link that it had used logs on to rejoin it.
fn missing_logons(run: [read Message], earlier_links: [Link]) -> Int {
  if earlier_links.is_empty() { return 0 }
  rejoins = earlier_links.count(link => {
    run.first_where(message => message.stamp.place.link == link) is some(first)
      and first.body is not :logon
  })

  rejoins + Int(run[0].body is not :logon or run[0].stamp.number != 1)
}

// A resend comes late, so it only shows that lower numbers had been sent by then.
fn holes_in(by_number: [read Message], start_after: Int) -> List<Hole> {
  var sent_by = by_number.map(message => message.transmitted)
  for at in reverse 1..sent_by.size { sent_by[at - 1] = min(sent_by[at - 1], sent_by[at]) }

  var holes = List<Hole>(), covered = start_after
  var from = values.earliest, after: Place? = none
  for at, message in by_number {
    number = message.stamp.number
    if number - 1 > covered {
      before = message.stamp.place
      holes.push(Hole {
        first: covered + 1,
        last: number - 1,
        after,
        before,
        from,
        until: sent_by[at],
      })
    }

    covered = max(covered, number)
    if message.body is :gap_fill(next) {
      covered = max(covered, next - 1)
    } else if not message.stamp.is_resend {
      (from, after) = (message.transmitted, message.stamp.place)
    }
  }

  holes
}
