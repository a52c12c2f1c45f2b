// A mass cancel's reports all have its ClOrdID, so each has to find its order in some other way.
// filing.stet takes these steps in turn.
import ./events { Event, Report }
import ./messages { Message }

pub fn ids_in(log: [Message]) -> List<Text> {
  log.filter_map(message => if message.body is :mass_cancel(id) { id } else { none })
}

// A ClOrdID that cancels two orders is a mass cancel's, though its request may be missing.
pub fn unseen_ids(events: [Event]) -> Set<Text> {
  var first = Map<(Str, Bool), Str>(), found = Set<Text>()
  for event in events {
    if not is_cancellation(event) { continue }
    id = event.id else continue
    order = event.exchange_id else event.previous_id else continue
    if first.get_or_insert((id, event.exchange_id is none), order) != order { found.add(id) }
  }

  found
}

// Has each answer to a mass cancel go by the order that it names. An unseen mass cancel's ClOrdID
// stays among its orders' identifiers, so that they're doubted for its missing request.
pub fn refile_answers(edit events: List<Event>, known: Set<Text>, unseen: Set<Text>) {
  // An ordinary request has these ClOrdIDs too, and keeps its own answers.
  requested = Set.of(events.filter_map(event => {
    if event.kind.is_request() and event.id is some(id) and (known.has(id) or unseen.has(id)) {
      Text(id)
    } else {
      none
    }
  }))

  for edit event in events {
    id = event.id else continue
    if not known.has(id) {
      if unseen.has(id) and not requested.has(id) { event.filing = :by_order }
    } else if not requested.has(id) {
      event.filing = :mass_cancel
      if event.earlier_id() is none { event.previous_id = none }
    } else if (is_cancellation(event) or is_pending(event)) and event.names_order() {
      event.filing = :mass_cancel
    }
  }
}

// A refusal or a pending report that names no order answers the mass cancel as a whole.
pub fn drop_overall_answers(edit events: List<Event>) {
  events.retain(event => {
    event.filing is not :mass_cancel
      or event.names_order()
      or not (event.is_refusal() or is_pending(event))
  })
}

// If two orders were accepted under one OrderID, a refiled answer that has only that may be for
// either.
pub fn mark_shared_exchange_ids(edit events: List<Event>) {
  relied_on = Set.of(events.filter_map(event => {
    if event.filing is not :by_id and event.previous_id is none { event.exchange_id } else { none }
  }))

  var acceptances = Map<Text, List<Size>>()
  for at, event in events {
    if event.action is :report(Report { effect: :accepted, .. })
        and event.exchange_id is some(id)
        and relied_on.has(id) {
      acceptances.get_or_insert(id, []).push(at)
    }
  }

  for _, all in acceptances {
    if all.all(at => events[at].id == events[all[0]].id) { continue }
    for at in all { events[at].contested = :exchange_id }
  }
}

fn is_cancellation(event: Event) -> Bool {
  event.action is :report(report) and report.ending is :canceled
}

fn is_pending(event: Event) -> Bool { event.action is :report(Report { effect: :pending, .. }) }
