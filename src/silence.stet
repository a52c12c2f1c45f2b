// Finds the first break after which nothing was heard of an order.
import ./events { Event, Link, Place }
import ./histories { Entry }
import ./steps { Step }
import ./values { Time }

// The exchange's last message in a session that broke off. If the numbers start again on the other
// link, that link's lines from `next_line` on come after it, even within its tick.
pub data Break { place: Place, time: Time, next_line: Int }

// Whether this copy shows that its message had been sent by the break. The lines outrank the
// clocks.
fn Break.comes_after(self, event: Event) -> Bool {
  stamp = event.stamp
  is_on_link = stamp.place.link == @place.link
  if is_on_link and stamp.place.line <= @place.line { return true }
  if not stamp.is_resend and (is_on_link or stamp.place.line >= @next_line) { return false }
  min(stamp.sent, event.next_heard else stamp.sent) <= @time
}

fn Break.has_seen(self, step: Step) -> Bool {
  @comes_after(step.event) or step.copies.any(other => @comes_after(other))
}

// A repeat that doesn't say when it was first sent only counts if it happened after the break.
fn Break.is_followed_by(self, step: Step) -> Bool {
  event = step.event
  event.is_execution_report
    and not @has_seen(step)
    and (event.stamp.is_dated
      or step.copies.any(other => other.stamp.is_dated)
      or (event.is_dated and event.happened > @time))
}

// The order had begun by the break, and no execution report about it was first sent afterward.
pub fn Break.silences(self, entries: [Entry]) -> Bool {
  entries.any(entry => @has_seen(entry.step))
    and not entries.any(entry => @is_followed_by(entry.step))
}

// Whatever comes after the later of the two also comes after the earlier.
spec fn in_turn(earlier: Break, later: Break) -> Bool {
  earlier.place.link == later.place.link
    and earlier.place.line <= later.place.line
    and earlier.time <= later.time
    and earlier.next_line <= later.next_line
}

// One link's breaks in the order of its lines, so that each order needn't look at them all.
type LinkBreaks { breaks: List<Break> }
  claim every j in 0..@breaks.size {
    every i in 0..=j { in_turn(@breaks[i], @breaks[j]) }
  }

fn LinkBreaks.new(found: [Break], link: Link) -> LinkBreaks {
  var breaks = found.filter(each => each.place.link == link).sorted_by(each => each.place.line)

  // A clock may have been set back, and a restart may not reach the other link until a later one.
  for at in 1..breaks.size { breaks[at].time = max(breaks[at].time, breaks[at - 1].time) }
  for at in reverse 1..breaks.size {
    breaks[at - 1].next_line = min(breaks[at - 1].next_line, breaks[at].next_line)
  }

  LinkBreaks { breaks }
}

fn LinkBreaks.first_to_silence(self, entries: [Entry]) -> Break? {
  try @breaks.get(@breaks.partition_point(each => not each.silences(entries)))
}

pub type Index { microwave: LinkBreaks, fiber: LinkBreaks }

pub fn Index.new(found: [Break]) -> Index {
  Index { microwave: LinkBreaks.new(found, :microwave), fiber: LinkBreaks.new(found, :fiber) }
}

pub fn Index.first_to_silence(self, entries: [Entry]) -> Break? {
  microwave = @microwave.first_to_silence(entries) else return @fiber.first_to_silence(entries)
  fiber = @fiber.first_to_silence(entries) else return microwave
  is_fiber_first = fiber.time < microwave.time or fiber.next_line <= microwave.place.line
  if is_fiber_first { fiber } else { microwave }
}
