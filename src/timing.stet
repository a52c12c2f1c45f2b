// What the exchange's clock shows of the order of one order's reports. TransactTime decides, unless
// one of the two is backdated: a correction or a bust that has its trade's time, and not its own.
import ./events { Event, Place }
import ./steps { Step }
import ./values { Time }

// A step is known by the place of its first copy. These are empty if no step is backdated.
pub type Timing { backdated: Set<Place> = Set(), sent: Map<Place, Span> = Map() }

// When a report was first sent, as nearly as the logs show.
data Span { from: Time, until: Time }

pub fn Timing.of(steps: [Step]) -> Timing {
  var timing = Timing {}
  late = steps.filter_map(step => late_revision(step))
  if late.is_empty() { return timing }

  // If the trade is missing, nothing shows that the time is the report's own.
  traded = trade_times(steps)
  for (event, target) in late {
    if event.happened <= (traded.get(target) else values.latest) {
      timing.backdated.add(event.stamp.place)
    }
  }

  if timing.backdated.is_empty() { return timing }
  for step in steps {
    (first, happened) = (step.first_sent(), step.event.happened)
    timing.sent[step.event.stamp.place] = if first.shows_first_sending() {
      Span { from: first.sent, until: first.sent }
    } else {
      Span {
        from: happened,
        until: if timing.is_backdated(step.event) { first.sent } else { happened },
      }
    }
  }

  timing
}

// A correction or a bust that was sent after its TransactTime, and its target.
fn late_revision(step: Step) -> (read Event, Str)? {
  :report(report) = step.event.action else return none
  :execution(:correction(_, target, _) | :bust(_, target)) = report.effect else return none
  if step.event.happened < step.first_sent().sent { (step.event, target) } else { none }
}

// The time of each fill, under its own ExecID and those of its corrections.
fn trade_times(steps: [Step]) -> Map<Text, Time> {
  var found = List<(Text, Time)>(), corrections = Map<Text, List<Text>>()
  for step in steps {
    :report(report) = step.event.action else continue
    match report.effect {
      :execution(:fill(id, _)) => found.push((id, step.event.happened))
      :execution(:correction(id, target, _)) => corrections.get_or_insert(target, []).push(id)
      else => {}
    }
  }

  var times = Map<Text, Time>()
  while found.pop() is some((id, time)) {
    for correction in corrections.swap_remove(id) else [] { found.push((correction, time)) }
    times[id] = time
  }

  times
}

fn Timing.is_backdated(self, event: Event) -> Bool { @backdated.has(event.stamp.place) }

// What a report's time is known by. Two that differ in this can't be put in order by `time` alone.
pub type Basis = transacted | first_sent | repeated

pub fn Timing.basis(self, event: Event) -> Basis {
  if not @is_backdated(event) { return :transacted }
  Span { from, until } = @span(event)
  if from == until { :first_sent } else { :repeated }
}

// Its own TransactTime, or the earliest that it can have been sent if it has none.
pub fn Timing.time(self, event: Event) -> Time {
  if @is_backdated(event) { @span(event).from } else { event.happened }
}

// A report takes time to go out, so a time of sending is only compared with another.
pub fn Timing.shows(self, earlier: Event, later: Event) -> Bool {
  if @is_backdated(earlier) or @is_backdated(later) {
    @span(earlier).until < @span(later).from
  } else {
    earlier.happened < later.happened
  }
}

fn Timing.span(self, event: Event) -> Span {
  @sent.get(event.stamp.place) else panic("every step has a span if any is backdated")
}
