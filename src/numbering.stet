// Follows the sequence numbers of one direction of a FIX session, to find those that were never
// seen.
import ./breaks { Activity }
import ./events { Link, Place, SequenceNumber, Stamp }
import ./messages { Message, Route }
import ./restarts { Logons, Stretch }
import ./values { Time }

// One route's messages, up to where its numbers start again.
pub data Run {
  route: Route,
  links: List<Link>,
  from: Time,  // Between these two times, a lost message would leave a hole.
  until: Time,
  lowest: SequenceNumber,
  highest: SequenceNumber,
  holes: List<Hole>,
  repeats: List<Stamp>,  // Its messages that came again after a later restart.
  fit: Fit,
  activity: Activity,
}

// How badly a run's messages fit together as one session's.
pub data Fit {
  breaks: Int,   // The places where a number doesn't follow on from another.
  unseen: Int,   // The numbers that are in holes, or from before the log began.
  misfits: Int,  // The things that one session wouldn't do.
}

// Numbers that were skipped and never resent, with the messages and the times on each side.
pub data Hole { first: Int, last: Int, after: Place?, before: Place, from: Time, until: Time }

pub fn runs(session: [read Message], logons: Logons) -> List<Run> {
  // There's a run for each side of each restart.
  spec sides = restarts.split(session, logons)
  claim result.size == sides.size
  claim every at, run in result {
    run.has_holes_of(sides[at], sides.get(at - 1)?.messages.last())
  }

  stretches = restarts.split(session, logons)
  var found = List<Run>(), earlier_links = List<Link>()
  for at, stretch in stretches {
    invariant found.size == at

    before_restart = stretches.get(at - 1)?.last()
    run = run_of(stretch, before_restart, earlier_links, logons)
    for link in run.links { earlier_links.push_unique(link) }
    found.push(run)
  }

  found
}

fn run_of(
  stretch: Stretch,
  before_restart: read Message?,
  earlier_links: [Link],
  logons: Logons,
) -> Run {
  claim result.has_holes_of(stretch, before_restart)

  run = stretch.messages
  by_number = (run + stretch.repeats).sorted_by(message => message.stamp.number)
  lowest = by_number[0].stamp.number
  holes = holes_in(by_number, before_restart)

  before_log = if before_restart is none { lowest - 1 } else { 0 }
  clashes = stretch.clashing_resends()

  // A session starts again with a logon at 1, and a link that it had used logs on to rejoin it.
  bare_restarts = Int(before_restart is not none and not logons.is_reset(run[0]))
  bare_rejoins =
    earlier_links.count(link => first_on(link, run) is some(first) and not logons.has(first))

  // If counting goes on both below a hole and above it, the numbers also fall back and jump again.
  side_by_side = holes.count(hole => hole.until < hole.from)
  Run {
    route: run[0].route,
    links: Link.all.filter(link => first_on(link, run) is not none),
    from: run[0].stamp.transmitted,
    until: by_number[by_number.size - 1].numbered_at(),
    lowest,
    highest: by_number[by_number.size - 1].stamp.number,
    holes,
    repeats: stretch.repeats.map(message => message.stamp),
    fit: Fit {
      breaks: holes.size + Int(before_log > 0) + clashes + bare_restarts + 2 * side_by_side,
      unseen: before_log + holes.sum(hole => hole.last - hole.first + 1),
      misfits: clashes + bare_restarts + bare_rejoins + side_by_side,
    },
    activity: Activity.of(stretch, follows_restart: before_restart is not none),
  }
}

fn first_on(link: Link, run: [read Message]) -> read Message? {
  run[try run.find_where(message => message.stamp.place.link == link)]
}

fn holes_in(by_number: [read Message], before_restart: read Message?) -> List<Hole> {
  proved require by_number.size > 0
  proved require every j in 0..by_number.size {
    every i in 0..j { by_number[i].stamp.number <= by_number[j].stamp.number }
  }

  claim every number: Int {
    result.count(hole => hole.has(number))
      == Int(is_missing(number, by_number, before_restart is not none))
  }

  claim every hole in result { hole.is_dated_by(by_number, before_restart) }

  // A resend comes late, so it only shows that lower numbers had been sent by then.
  var sent_by = by_number.map(message => message.stamp.transmitted)
  for at in reverse 1..sent_by.size {
    invariant every i in 0..sent_by.size {
      any j in i..by_number.size { sent_by[i] == by_number[j].stamp.transmitted }
    }

    sent_by[at - 1] = min(sent_by[at - 1], sent_by[at])
  }

  // A log may begin in the middle of a session, but numbers that start again start at 1.
  var holes = List<Hole>(), covered = by_number[0].stamp.number - 1
  var from = values.earliest, after: Place? = none
  if before_restart is some(last) {
    (covered, from, after) = (0, last.stamp.transmitted, last.stamp.place)
  }

  spec floor = covered
  for at, message in by_number {
    invariant covered >= floor
      and every earlier in by_number[..at] { earlier.stamp.number <= covered }
    invariant every n: Int {
      if n > covered { not by_number[..at].any(earlier => covers(earlier, n)) }
    }

    invariant every n: Int {
      if floor < n <= covered and (at == 0 or n > by_number[at - 1].stamp.number) {
        by_number[..at].any(earlier => covers(earlier, n))
      }
    }

    invariant every n: Int {
      holes.count(hole => hole.has(n))
        == Int(floor < n <= covered and not by_number.any(other => covers(other, n)))
    }

    invariant from == values.earliest
      or before_restart?.stamp.transmitted == from
      or by_number[..at].any(
        earlier => not earlier.stamp.is_resend() and earlier.stamp.transmitted == from
      )

    number = message.stamp.number
    if number - 1 > covered {
      before = message.stamp.place
      holes.push(Hole {
        first: covered + 1,
        last: number - 1,
        after,
        before,
        from,
        until: sent_by[at],
      })
    }

    covered = max(covered, number)
    if message.body is :gap_fill(next) {
      covered = max(covered, next - 1)
    } else if not message.stamp.is_resend() {
      (from, after) = (message.stamp.transmitted, message.stamp.place)
    }
  }

  holes
}

// Each missing number is in exactly one hole, and no other number is in any. Only the messages on
// this side of the restarts count.
pub spec fn Run.has_holes_of(self, stretch: Stretch, before_restart: read Message?) -> Bool {
  own = stretch.messages + stretch.repeats
  (every number: Int {
    @holes.count(hole => hole.has(number))
      == Int(is_missing(number, own, before_restart is not none))
  }) and every hole in @holes { hole.is_dated_by(own, before_restart) }
}

spec fn Hole.has(self, number: Int) -> Bool { @first <= number <= @last }

// A message covers its own number, and a gap fill also covers those that it skips.
spec fn covers(message: Message, number: Int) -> Bool {
  number == message.stamp.number
    or (message.body is :gap_fill(next) and message.stamp.number <= number < next)
}

// A later number shows that it was sent, it isn't from before the log began, and nothing covers it.
spec fn is_missing(number: Int, run: [read Message], follows_restart: Bool) -> Bool {
  run.any(message => number < message.stamp.number)
    and (if follows_restart {
      number >= 1
    } else {
      run.any(message => message.stamp.number < number)
    })
    and not run.any(message => covers(message, number))
}

// It ends when a higher number was sent. It begins when a lower one was first sent, or else at the
// last message before the restart, or at the earliest time.
spec fn Hole.is_dated_by(self, run: [read Message], before_restart: read Message?) -> Bool {
  @first <= @last
    and run.any(message => message.stamp.number == @last + 1 and message.stamp.place == @before)
    and run.any(message => message.stamp.number > @last and message.stamp.transmitted == @until)
    and (@from == values.earliest
      or before_restart?.stamp.transmitted == @from
      or run.any(
        message => message.stamp.number < @first
          and not message.stamp.is_resend()
          and message.stamp.transmitted == @from
      ))
}
