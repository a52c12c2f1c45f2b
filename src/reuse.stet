// Sorts out the messages under a ClOrdID that a refused request shares with another order.
import ./events { Event }
import ./rivals { Rival, Rivals }
import ./suspects { Orders }

// The steps are to:
// 1. find the ClOrdIDs that may be shared
// 2. link the orders without those
// 3. work out, for each, which orders have it, and which of them is the holder that keeps it
// 4. refile the events that aren't the holder's
// 5. mark all of its orders, if some event can't be placed for sure.
pub fn settle(edit events: List<Event>) {
  claim only_refiles(old events, events)

  found = suspects.find(events)
  if found.is_empty() { return }
  orders = Orders.linked_without(found, events)
  for suspect in take found {
    shared_by = Rivals.of(suspect, events, orders) else continue
    refile_requests(edit events, shared_by)
    refile_unmatched(edit events, shared_by, orders)
    if shared_by.is_unclear(events, orders) { mark_contested(edit events, shared_by.suspect.own) }
  }
}

// Every request but the holder's gives up the ClOrdID, along with its answers.
fn refile_requests(edit events: List<Event>, shared_by: Rivals) {
  claim only_refiles(old events, events)

  holder = shared_by.holder()
  for order, request in shared_by.requests {
    if holder == order { continue }
    for at in request.events {
      events[at].filing = if request.is_new { :apart } else { :by_order }
    }

    if not request.is_new { give_previous_id(edit events, request) }
  }
}

// Without their ClOrdID, a change's answers need its OrigClOrdID to find its order.
fn give_previous_id(edit events: List<Event>, change: Rival) {
  claim only_refiles(old events, events)

  previous_id = copy events[change.events[0]].previous_id
  for at in change.events {
    if events[at].earlier_id() is none { events[at].previous_id = previous_id }
  }
}

// Any other event goes to the order that's known to have its OrderID, or else stays with the
// holder.
fn refile_unmatched(edit events: List<Event>, shared_by: Rivals, orders: Orders) {
  claim only_refiles(old events, events)

  for at in shared_by.unmatched {
    if orders.has_unique_id(events[at]) and shared_by.is_known(orders.of[at], orders) {
      events[at].filing = :by_order
    }
  }
}

// Each order that has one of these events will be uncertain.
fn mark_contested(edit events: List<Event>, positions: [Size]) {
  claim only_refiles(old events, events)

  for at in positions { events[at].contested = :client_id }
}

// No message is lost, and what each says of a fill or the terms is unchanged.
spec fn only_refiles(before: [Event], after: [Event]) -> Bool {
  after.size == before.size and every at, event in after {
    event.action == before[at].action
      and event.id == before[at].id
      and event.stamp == before[at].stamp
  }
}
