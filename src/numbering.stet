// Follows the sequence numbers of each FIX session, to find those that were never seen.
import ./events { Link, Place, SequenceNumber }
import ./messages { Message }
import ./steps
import ./values { Time }

// One route's messages, up to where its numbers start again.
pub data Run {
  route: Text,
  links: List<Link>,
  from: Time,  // Between these two times, a lost message would leave a hole.
  until: Time,
  holes: List<Hole>,
}

// Numbers that were skipped and never resent, with the messages and the times on each side.
pub data Hole { first: Int, last: Int, after: Place?, before: Place, from: Time, until: Time }

pub fn runs(microwave: [Message], fiber: [Message]) -> List<Run> {
  var routes = Map<Text, List<read Message>>(), found = List<Run>()
  for message in merged(microwave, fiber) { routes.get_or_insert(message.route, []).push(message) }
  for _, both in routes {
    if is_one_session(both) {
      found.append(split_runs(both))
    } else {
      for link in Link.all {
        found.append(split_runs(both.filter(message => message.stamp.place.link == link)))
      }
    }
  }

  found
}

// Each log keeps its own order, whatever its clocks do.
fn merged(a: [Message], b: [Message]) -> List<read Message> {
  var all = List<read Message>(), next = 0
  for message in a {
    while next < b.size and b[next].transmitted < message.transmitted {
      all.push(b[next])
      next += 1
    }

    all.push(message)
  }

  for message in b[next..] { all.push(message) }
  all
}

// Whether two messages with the same number can't be copies. A gap fill stands in for any message.
fn clash(a: Message, b: Message) -> Bool {
  match (a.body, b.body) {
    (:gap_fill(_), _) | (_, :gap_fill(_)) => false
    (:event(first), :event(second)) => steps.identity(first) != steps.identity(second)
    else => a.body != b.body or a.stamp.sent != b.stamp.sent
  }
}

// One session may move between the links, or be copied on both. Two use the same numbers
// differently.
fn is_one_session(both: [read Message]) -> Bool {
  var holders = Map<SequenceNumber, Size>()
  for at, message in both {
    holder = both[holders.get_or_insert(message.stamp.number, at)]
    if holder.stamp.place.link != message.stamp.place.link and clash(holder, message) {
      return false
    }
  }

  true
}

fn split_runs(session: [read Message]) -> List<Run> {
  var found = List<Run>(), start = 0, holders = Map<SequenceNumber, Size>(), highest = 0
  for at, message in session {
    number = message.stamp.number
    starts_again = if holders.get(number) is some(holder)
        and session[holder].body is not :gap_fill(_) {
      clash(session[holder], message)
    } else {
      message.body is :logon and number <= highest
    }

    if starts_again and not message.stamp.is_resend {
      found.push(run_of(session[start..at], is_first: start == 0))
      (start, holders, highest) = (at, Map(), 0)
    }

    _ = holders.get_or_insert(number, at)
    highest = max(highest, number)
  }

  if start < session.size { found.push(run_of(session[start..], is_first: start == 0)) }
  found
}

// A log may begin in the middle of a session, but numbers that start again start at 1.
fn run_of(run: [read Message], is_first: Bool) -> Run {
  by_number = run.sorted_by(message => message.stamp.number)
  lowest = by_number[0].stamp.number
  from = if is_first and lowest == 1 { values.earliest } else { run[0].transmitted }
  Run {
    route: run[0].route,
    links: Link.all.filter(link => run.any(message => message.stamp.place.link == link)),
    from,
    until: run[run.size - 1].transmitted,
    holes: holes_in(by_number, if is_first { lowest - 1 } else { 0 }),
  }
}

// A resend comes late, so it only shows that lower numbers had been sent by then.
fn holes_in(by_number: [read Message], start_after: Int) -> List<Hole> {
  var sent_by = by_number.map(message => message.transmitted)
  for at in reverse 1..sent_by.size { sent_by[at - 1] = min(sent_by[at - 1], sent_by[at]) }

  var holes = List<Hole>(), covered = start_after
  var from = values.earliest, after: Place? = none
  for at, message in by_number {
    number = message.stamp.number
    if number - 1 > covered {
      before = message.stamp.place
      holes.push(Hole {
        first: covered + 1,
        last: number - 1,
        after,
        before,
        from,
        until: sent_by[at],
      })
    }

    covered = max(covered, number)
    if message.body is :gap_fill(next) {
      covered = max(covered, next - 1)
    } else if not message.stamp.is_resend {
      (from, after) = (message.transmitted, message.stamp.place)
    }
  }

  holes
}
