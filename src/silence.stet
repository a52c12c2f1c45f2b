// Finds the first break after which nothing was heard of an order.
import ./events { Event, Link, Place }
import ./histories { Entry }
import ./steps { Step }
import ./values { Time }

// The exchange's last message in a session that broke off. If the numbers start again on the other
// link, that link's lines from `next_line` on come after it, even within its tick.
pub data Break { place: Place, time: Time, next_line: Int }

// Whether this copy shows that its message had been sent by the break. The lines outrank the
// clocks.
fn Break.comes_after(self, event: Event) -> Bool {
  stamp = event.stamp
  is_on_link = stamp.place.link == @place.link
  if is_on_link and stamp.place.line <= @place.line { return true }
  if not stamp.is_resend() and (is_on_link or stamp.place.line >= @next_line) { return false }
  min(stamp.sent, event.next_heard else stamp.sent) <= @time
}

fn Break.has_seen(self, step: Step) -> Bool {
  @comes_after(step.event) or step.copies.any(other => @comes_after(other))
}

// A repeat that doesn't say when it was first sent only counts if it happened after the break.
fn Break.is_followed_by(self, step: Step) -> Bool {
  event = step.event
  event.kind is :execution_report
    and not @has_seen(step)
    and (event.stamp.shows_first_sending()
      or step.copies.any(other => other.stamp.shows_first_sending())
      or (event.has_own_time and event.happened > @time))
}

// The order had begun by the break, and no execution report about it was first sent afterward.
pub fn Break.silences(self, entries: [Entry]) -> Bool {
  // An order whose reports all came before the break on its link is caught, however they're
  // repeated.
  claim if entries.any(entry => @is_logged_after(entry.step.event))
      and entries.all(
        entry => @is_logged_after(entry.step.event)
          or entry.step.event.kind is not :execution_report
      ) {
    result
  }

  entries.any(entry => @has_seen(entry.step))
    and not entries.any(entry => @is_followed_by(entry.step))
}

spec fn Break.is_logged_after(self, event: Event) -> Bool {
  event.stamp.place.link == @place.link and event.stamp.place.line <= @place.line
}

// Whatever comes after the later of the two also comes after the earlier.
spec fn in_turn(earlier: Break, later: Break) -> Bool {
  earlier.place.link == later.place.link
    and earlier.place.line <= later.place.line
    and earlier.time <= later.time
    and earlier.next_line <= later.next_line
}

// One link's breaks in the order of its lines, so that each order needn't look at them all.
type LinkBreaks { breaks: List<Break> }
  claim every j in 0..@breaks.size {
    every i in 0..=j { in_turn(@breaks[i], @breaks[j]) }
  }

fn LinkBreaks.new(found: [Break], link: Link) -> LinkBreaks {
  claim every place: Place {
    result.breaks.any(each => each.place == place)
      == (place.link == link and found.any(each => each.place == place))
  }

  sorted = found.filter(each => each.place.link == link).sorted_by(each => each.place.line)

  // A clock may have been set back, and a restart may not reach the other link until a later one.
  var times = sorted.map(each => each.time), next_lines = sorted.map(each => each.next_line)
  for at in 1..times.size {
    invariant every j in 0..min(at, times.size) {
      every i in 0..=j { times[i] <= times[j] }
    }

    times[at] = max(times[at], times[at - 1])
  }

  for at in reverse 0..next_lines.size {
    invariant every j in at..next_lines.size {
      every i in at..=j { next_lines[i] <= next_lines[j] }
    }

    if next_lines.get(at + 1) is some(line) { next_lines[at] = min(next_lines[at], line) }
  }

  breaks = List.filled_by(sorted.size, at => Break {
    place: sorted[at].place,
    time: times[at],
    next_line: next_lines[at],
  })

  LinkBreaks { breaks }
}

fn LinkBreaks.first_to_silence(self, entries: [Entry]) -> Break? {
  claim (result is not none) == @breaks.any(each => each.silences(entries))
  claim if result is some(first) {
    @breaks.has(first) and first.silences(entries) and every other in @breaks {
      if other.silences(entries) { first.time <= other.time }
    }
  }

  try @breaks.get(@breaks.partition_point(each => not each.silences(entries)))
}

pub type Index { microwave: LinkBreaks, fiber: LinkBreaks }

pub spec fn Index.breaks(self) -> [Break] { @microwave.breaks + @fiber.breaks }

pub fn Index.new(found: [Break]) -> Index {
  // No break is lost, and none is made up.
  claim every place: Place {
    result.breaks().any(each => each.place == place) == found.any(each => each.place == place)
  }

  Index { microwave: LinkBreaks.new(found, :microwave), fiber: LinkBreaks.new(found, :fiber) }
}

pub fn Index.first_to_silence(self, entries: [Entry]) -> Break? {
  claim (result is not none) == @breaks().any(each => each.silences(entries))
  claim if result is some(first) { @breaks().has(first) and first.silences(entries) }

  microwave = @microwave.first_to_silence(entries) else return @fiber.first_to_silence(entries)
  fiber = @fiber.first_to_silence(entries) else return microwave
  is_fiber_first = fiber.time < microwave.time or fiber.next_line <= microwave.place.line
  if is_fiber_first { fiber } else { microwave }
}
