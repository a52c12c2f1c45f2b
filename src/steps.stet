// Merges the copies of each of one order's messages, whether resent or seen on both links.
import ./events { Action, Effect, Event, Place, Report, Stamp }
import ./fields { Problem }
import ./values { Time }

// One thing that happened to an order.
pub data Step {
  event: Event,                 // The first copy that was sent.
  copies: List<Event> = [],     // The others, with originals ahead of resends.
  conflicts: List<Place> = [],  // Those of the copies that say something else.
}

pub fn Step.events(self) -> List<read Event> {
  var all: List<read Event> = [@event]
  for other in @copies { all.push(other) }
  all
}

// The stamp that shows the earliest sending, which may be a resend's.
pub fn Step.first_sent(self) -> Stamp {
  var first = @event.stamp
  for other in @copies {
    if other.stamp.sent < first.sent { first = other.stamp }
  }

  first
}

// What makes two messages copies of each other. Sequence numbers can't, as each link has its own.
pub type Identity =
  | new_order(id: Text?)
  | change(id: Text?)
  | change_refusal(id: Text?)
  | reject(is_of_change: Bool, id: Text?, text: Text?, first_sent: Time)
  | confirmation(id: Text?)
  | fill(execution_id: Text)
  | revision(execution_id: Text)
  | named_report(effect: Effect, id: Text?, execution_id: Text)
  | unnamed_report(effect: Effect, id: Text?, happened: Time, filled: Int?)
  | unreadable(problem: Problem, id: Text?, happened: Time)

pub fn identity(event: Event) -> Identity {
  // A fill is the same as every other fill with its ExecID, and as nothing else.
  claim if event.execution() is some(:fill(id, _)) {
    result == :fill(id)
  } else {
    result is not :fill(_)
  }

  match event.action {
    :change_refusal | :report(Report { effect: :rejected(_), .. }) if event.kind is :reject => {
      :reject(event.action is :change_refusal, event.id, event.text, event.happened)
    }
    :new_order(_) => :new_order(event.id)
    :amend(_) | :cancel => :change(event.id)
    :change_refusal => :change_refusal(event.id)
    :unreadable(problem) => :unreadable(problem, event.id, event.happened)
    :report(report) => match (report.effect, report.execution_id) {
      (:execution(:fill(id, _)), _) => :fill(id)
      (:execution(:correction(id, _, _) | :bust(id, _)), _) => :revision(id)
      (:replaced, none) if event.previous_id is some(previous) and event.id != previous => {
        :confirmation(event.id)
      }
      (:status, _) | (_, none) => {
        :unnamed_report(report.effect, event.id, event.happened, report.filled)
      }
      (_, some(execution_id)) => :named_report(report.effect, event.id, execution_id)
    }
  }
}

// A resend may carry the order's later figures, so those aren't compared.
fn says_the_same(a: Event, b: Event) -> Bool {
  // Copies can't pass for the same if it matters to the history which of them is used.
  claim if result and a.is_usable_request() {
    a.action == b.action and a.side == b.side and a.symbol == b.symbol
  }

  claim if result and a.report() is some(report) {
    b.report()?.effect == report.effect
      and if report.effect is :replaced | :restated { b.report()?.terms == report.terms }
  }

  if a.action is :report(first) and b.action is :report(second) {
    return first.effect == second.effect
      and (first.effect is not :replaced | :restated or first.terms == second.terms)
  }

  a.action == b.action
    and (not a.is_usable_request() or (a.symbol == b.symbol and a.side == b.side))
}

// A report with no ExecID is known by its time. So a repeat that doesn't give that takes the time
// of the last message that said the same.
pub fn date_repeats(take events: List<Event>) -> List<Event> {
  claim result.size == (old events).size
  claim every at, event in result {
    identical(event, Event { ..(old events)[at], happened: event.happened })
  }

  if events.all(event => event.has_own_time) { return events }
  var as_sent = List.filled_by(events.size, at => at), times = Map<(Text?, Action), Time>()
  as_sent.sort_by(at => (events[at].stamp.sent, not events[at].has_own_time))
  for at in as_sent {
    edit event = events[at]
    if event.kind is :reject { continue }
    said = (event.id, event.action)
    if not event.has_own_time and times.get(said) is some(time) { event.happened = time }
    times[said] = event.happened
  }

  events
}

pub fn merge_copies(take events: List<Event>) -> List<Step> {
  // Each line is in exactly one step.
  claim every place: Place {
    result.sum(step => step.times_seen_at(place))
      == (old events).count(event => event.stamp.place == place)
  }

  // No two steps are the same message, and no step is made up.
  claim result.all_distinct(step => identity(step.event))
  claim every step in result { (old events).has(step.event) }

  // Every event has its step, which notes it if it says something else.
  claim every event in old events {
    any step in result { step.stands_for(event) }
  }

  events.sort_by(event => (event.stamp.is_resend(), event.stamp.sent))
  var steps = List<Step>(), positions = Map<Identity, Size>()
  spec sorted = events
  for done, event in take events {
    invariant every key, at in positions { at < steps.size and identity(steps[at].event) == key }
    invariant every at, step in steps { positions.get(identity(step.event)) == at }
    invariant every earlier in sorted[..done] {
      positions.get(identity(earlier)) is some(at) and steps[at].stands_for(earlier)
    }

    invariant every place: Place {
      steps.sum(step => step.times_seen_at(place))
        == sorted[..done].count(event => event.stamp.place == place)
    }

    at = positions.get_or_insert(identity(event), steps.size)
    if at == steps.size {
      steps.push(Step { event })
      continue
    }

    edit step = steps[at]
    if not says_the_same(step.event, event) { step.conflicts.push(event.stamp.place) }
    step.copies.push(event)
  }

  steps
}

pub spec fn Step.times_seen_at(self, place: Place) -> Int {
  Int(@event.stamp.place == place) + @copies.count(other => other.stamp.place == place)
}

pub spec fn Step.stands_for(self, event: Event) -> Bool {
  @event == event
    or (identity(@event) == identity(event)
      and @copies.has(event)
      and (says_the_same(@event, event) or @conflicts.has(event.stamp.place)))
}
