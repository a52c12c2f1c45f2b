// Builds one history for each order from the events in both logs.
import ./chains
import ./doubts { Doubt }
import ./events { Event, Place, Terms }
import ./figures { Disagreement, differ }
import ./fills { Book }
import ./gaps { Gap, Lifetime }
import ./hints
import ./identifiers { Identifier }
import ./link_order { LinkOrder }
import ./orders { Meaning, Order }
import ./sendings { Sendings }
import ./silence
import ./steps { Step }
import ./ties { Ties }
import ./timeline
import ./timing { Timing }
import ./values { Time }

pub data History { entries: List<Entry>, order: Order, doubts: List<Doubt> }

// A step, and how the order stood after it.
pub data Entry { step: Step, meaning: Meaning, terms: Terms, filled: i128, open: i128? }

// Passes on the histories one at a time, in the order that they began.
pub fn each_history<E>(
  events: [Event],
  lost: gaps.Index,
  broken: silence.Index,
  handle: fn(History) fails E,
) {
  // Each group of events gets one history, which is checked against these gaps and breaks.
  spec groups = by_beginning(events, chains.group(events, events.map(event => event.filing)))
  claim if succeeds { build.calls.size == groups.size }
  claim before build(own, marks, breaks) {
    identical(marks, lost)
      and identical(breaks, broken)
      and groups.get(build.calls.size) is some(group)
      and own == group.map(at => events[at])
  }

  for group in by_beginning(events, chains.group(events, events.map(event => event.filing))) {
    handle(build(group.map(at => events[at]), lost, broken))
  }
}

fn by_beginning(events: [Event], groups: [List<Size>]) -> List<List<Size>> {
  claim is_permutation(result, groups)

  var dated = groups.map(group => (group.map(at => events[at].happened).min(), group))
  spec unsorted = dated
  dated.sort_by(((began, _)) => began else panic("no group is empty"))
  prove identical(unsorted.map(pair => pair.1), groups)
  dated.map(pair => pair.1)
}

fn build(take events: List<Event>, lost: gaps.Index, broken: silence.Index) -> History {
  // Each of the order's lines is in exactly one row, and each message has just one row.
  claim every place: Place {
    result.entries.sum(entry => entry.step.times_seen_at(place))
      == (old events).count(event => event.stamp.place == place)
  }

  claim result.entries.all_distinct(entry => steps.identity(entry.step.event))

  // The fills that count are just those in the logs, as the rows go on to correct and cancel them.
  claim every id: Text {
    result.order.ledger.fills.has(id) == (old events).any(event => is_fill(event, id))
  }

  claim identical(result.order.ledger.book(), replayed(result.entries))

  // Only the exchange's confirmation changes the price or the quantity from one row to the next.
  claim keeps_terms(result.entries, result.order)

  // An order that was open during a gap is marked with a gap, unless it only borders it.
  claim every gap in lost.gaps {
    if result.was_open_during(gap) and not result.borders(gap) {
      result.doubts.any(doubt => doubt is :gap(_))
    }
  }

  // And it's marked with no gap that was wholly before or after it.
  claim every doubt in result.doubts {
    if doubt is :gap(gap) { lost.gaps.has(gap) and result.was_open_during(gap) }
  }

  // It's marked for a break, once and last, exactly if it's left open and unheard of after one.
  claim result.doubts.count(doubt => doubt is :broke_off(_)) == Int(result.is_left_open(broken))
  claim if result.is_left_open(broken) { result.ends_with_break(broken) }

  merged = steps.merge_copies(steps.date_repeats(events))
  var history = follow(in_order(merged))
  spec arranged = history.entries.map(entry => entry.step)
  prove every place: Place {
    history.entries.sum(entry => entry.step.times_seen_at(place))
      == merged.sum(step => step.times_seen_at(place))
  } by {
    permutation_sum(arranged, merged, step => step.times_seen_at(place))
  }

  history.mark_gap(lost)
  history.mark_break(broken)
  history
}

fn in_order(merged: [Step]) -> List<Step> {
  claim is_permutation(result, merged)

  positions = timeline.arrange(merged)
  spec all = range_list(0, merged.size).map(at => Size(at))
  prove every at in 0..merged.size { all.count_of(at) == 1 }
  prove identical(all.map(at => merged[at]), merged)
  proof permutation_map(positions, all, at => merged[at])
  positions.map(at => merged[at])
}

fn follow(take arranged: List<Step>) -> History {
  // The order is given each step once, in turn.
  claim Order.apply.calls.size == (old arranged).size
  claim before Order.apply(_, event) { (old arranged).get(Order.apply.calls.size)?.event == event }

  claim identical(result.entries.map(entry => entry.step), old arranged)
  claim identical(result.order.ledger.book(), replayed(result.entries))
  claim every id: Text {
    result.order.ledger.fills.has(id) == (old arranged).any(step => is_fill(step.event, id))
  }

  claim keeps_terms(result.entries, result.order)
  claim result.doubts.all(doubt => doubt is not :gap(_) | :broke_off(_))

  var order = Order.new(opening_terms(arranged), Sendings.of(arranged))
  var entries = List<Entry>(), conflicts = List<Doubt>()
  var tied = Ties.new(LinkOrder.of(arranged), Timing.of(arranged))
  for done, step in take arranged {
    invariant identical(entries.map(entry => entry.step), (old arranged)[..done])

    // The ledger is what the rows so far come to.
    invariant identical(order.ledger.book(), replayed(entries))
    invariant every id: Text {
      order.ledger.fills.has(id)
        == (old arranged)[..done].any(earlier => is_fill(earlier.event, id))
    }

    invariant conflicts.all(doubt => doubt is not :gap(_) | :broke_off(_))

    meaning = order.apply(step.event)
    tied.add(step.event, order.ledger)
    for other in step.conflicts { conflicts.push(:conflict(step.event.stamp.place, other)) }
    (filled, open) = (order.ledger.filled, order.figures().open)
    entries.push(Entry { step, meaning, terms: order.terms, filled, open })
  }

  found = order.doubts() + conflicts + tied.doubts + hints.doubts(entries)
  History { entries, order, doubts: found }
}

spec fn keeps_terms(entries: [Entry], order: Order) -> Bool {
  (if entries.last() is some(last) { last.terms == order.terms }) and every at in 1..entries.size {
    entries[at].terms == entries[at - 1].terms
      or entries[at].step.event.report()?.effect is :replaced | :restated
  }
}

spec fn is_fill(event: Event, id: Str) -> Bool {
  event.execution() is some(:fill(own, _)) and own == id
}

spec fn replayed(entries: [Entry]) -> Book {
  last = entries.last() else return Book.empty()
  replayed(entries[..entries.size - 1]).after(last.step.event.execution())
}

fn History.mark_gap(edit self, lost: gaps.Index) {
  claim identical(@entries, old @entries) and identical(@order, old @order)
  claim every gap in lost.gaps {
    if @was_open_during(gap) and not @borders(gap) { @doubts.any(doubt => doubt is :gap(_)) }
  }

  claim every doubt in @doubts {
    (old @doubts).has(doubt)
      or (doubt is :gap(gap) and lost.gaps.has(gap) and @was_open_during(gap))
  }

  if lost.first_during(@lifetime()) is some(gap) { @doubts.push(:gap(gap)) }
}

fn History.mark_break(edit self, broken: silence.Index) {
  claim identical(@entries, old @entries) and identical(@order, old @order)
  claim (old @doubts).is_prefix_of(@doubts)
  claim @doubts.size == (old @doubts).size + Int(@is_left_open(broken))
  claim if @is_left_open(broken) { @ends_with_break(broken) }

  if @order.figures().open == 0 { return }
  if broken.first_to_silence(@entries) is some(first) { @doubts.push(:broke_off(first.place)) }
}

spec fn History.is_left_open(self, broken: silence.Index) -> Bool {
  not @order.is_finished() and broken.breaks().any(each => each.silences(@entries))
}

spec fn History.ends_with_break(self, broken: silence.Index) -> Bool {
  @doubts.last() is some(:broke_off(place))
    and broken.breaks().any(each => each.place == place and each.silences(@entries))
}

fn History.lifetime(self) -> Lifetime {
  claim every gap: Gap { gaps.overlaps(gap, result) == @was_open_during(gap) }
  claim every gap: Gap { gaps.borders(gap, result) == @borders(gap) }

  (first, last) = (@entries[0].step.event, @entries[@entries.size - 1].step.event)
  var start = first.happened, end = first.happened
  for done, entry in @entries {
    invariant every other in @entries[..done] {
      start <= other.earliest() and other.latest() <= end
    }

    invariant (done == 0 and start == first.happened)
      or any other in @entries { start == other.earliest() }
    invariant (done == 0 and end == first.happened)
      or any other in @entries { end == other.latest() }

    event = entry.step.event
    start = min(start, min(event.happened, event.stamp.sent))
    if event.next_heard is some(time) { start = min(start, time) }
    end = max(end, max(event.happened, event.stamp.sent))
  }

  // A repeat that has lost its place didn't begin the order, and its original may be in the gap.
  began: Place? = if first.stamp.keeps_place() { first.stamp.place } else { none }
  if @order.figures().open != 0 {
    return Lifetime { start, end: none, first: began, last: none }
  }

  Lifetime { start, end, first: began, last: last.stamp.place }
}

spec fn Entry.earliest(self) -> Time {
  own = min(@step.event.happened, @step.event.stamp.sent)
  min(own, @step.event.next_heard else own)
}

spec fn Entry.latest(self) -> Time { max(@step.event.happened, @step.event.stamp.sent) }

// It had begun by the gap's end, by either clock, and hadn't finished for good before its start.
spec fn History.was_open_during(self, gap: Gap) -> Bool {
  @entries.any(entry => entry.earliest() <= gap.until)
    and (not @order.is_finished() or @entries.any(entry => gap.from <= entry.latest()))
}

// The message after the gap began it, and wasn't just a repeat, or the one before finished it.
spec fn History.borders(self, gap: Gap) -> Bool {
  (@entries.first()?.step.event.stamp is some(stamp)
      and stamp.keeps_place()
      and gap.before == stamp.place)
    or (@entries.last()?.step.event.stamp is some(stamp)
      and @order.is_finished()
      and gap.after == stamp.place)
}

// If the new order is missing, the exchange's first report may still say what it was.
fn opening_terms(arranged: [Step]) -> Terms {
  for step in arranged {
    match step.event.action {
      :new_order(terms) => return terms
      :report(report) if report.effect is :replaced | :restated => break
      :report(report) if report.effect is not :rejected(_) => return report.terms
      else => {}
    }
  }

  Terms {}
}

pub fn History.is_uncertain(self) -> Bool { not @doubts.is_empty() }

pub fn History.disagreements(self) -> List<Disagreement> {
  // The firm is never left believing in a position that the exchange doesn't.
  claim if @order.exchange.filled is some(filled) and filled != @order.ledger.filled {
    not result.is_empty()
  }

  spec ours = @order.figures()
  spec theirs = @order.exchange
  claim result.is_empty()
    == not (differ(ours.quantity, theirs.quantity)
      or differ(ours.filled, theirs.filled)
      or differ(ours.open, theirs.open))

  figures.disagreements(@order.figures(), @order.exchange)
}

// The firm's identifiers for the order, oldest first.
pub fn History.ids(self) -> List<Text> {
  var ids = Set<Text>()
  for entry in @entries {
    event = entry.step.event
    if event.previous_id is some(id) { ids.add(id) }
    if event.filing is :mass_cancel and event.names_order() { continue }
    if event.id is some(id) { ids.add(id) }
  }

  ids.keys()
}

pub fn History.exchange_ids(self) -> List<Text> {
  claim every id: Text {
    result.has(id) == @entries.any(entry => entry.step.event.exchange_id == id)
  }

  Set.of(@entries.filter_map(entry => entry.step.event.exchange_id)).keys()
}

pub fn History.identifiers(self) -> List<Identifier> {
  @ids().map(id => Identifier.firm(id)) + @exchange_ids().map(id => Identifier.exchange(id))
}

pub fn History.name(self) -> Text {
  @ids().first() else @exchange_ids().first() else panic("every event has some identifier")
}
