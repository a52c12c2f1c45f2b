// Finds the refused ClOrdIDs that two orders may share, and links the orders without them, to learn
// whose each OrderID is. These are the first two steps of reuse.stet.
import ./chains
import ./events { Event, Filing }

// The positions of the events with a refused ClOrdID, and of the reports that have it as their
// OrigClOrdID and give an OrderID.
pub data Suspect { own: List<Size> = [], followers: List<Size> = [] }

pub fn find(events: [Event]) -> List<Suspect> {
  var refused = Map<Str, Suspect>()
  for event in events {
    if event.is_refusal() and event.id is some(id) { refused[id] = Suspect {} }
  }

  if refused.is_empty() { return [] }
  for at, event in events {
    if event.filing is :by_id and event.id is some(id) and edit refused.get(id) is some(suspect) {
      suspect.own.push(at)
    }

    if chains.exchange_id(event) is not none
        and event.earlier_id() is some(id)
        and edit refused.get(id) is some(suspect) {
      suspect.followers.push(at)
    }
  }

  refused.filter_map((_, suspect) => if suspect.may_be_shared(events) { suspect } else { none })
}

// Which request an event is, or answers, where it says so itself.
pub type Asked = new_order | change(of: Str)

pub fn asked(event: Event) -> Asked? {
  if event.kind is :new_order { return :new_order }
  if event.earlier_id() is some(id) { return :change(id) }
  :report(report) = event.action else return none
  if event.kind is :reject or report.effect is :accepted { :new_order } else { none }
}

pub fn accepts(event: Event) -> Bool {
  event.action is :report(report) and report.effect is :accepted | :replaced | :ended(:canceled)
}

// Whether it may show that some other order has the ClOrdID of a lone request. Once that has been
// accepted, only a change that names no order can.
pub fn is_witness(event: Event, is_accepted: Bool) -> Bool {
  if event.kind.is_request() { return event.exchange_id is not none }
  not is_accepted
    and event.action is :report(report)
    and report.effect is not :pending | :rejected(_)
}

// A quick test, since linking the orders twice takes time.
fn Suspect.may_be_shared(self, events: [Event]) -> Bool {
  first = asked(events[@own.first_where(at => asked(events[at]) is not none) else return false])
  is_accepted = @own.any(at => asked(events[at]) is not none and accepts(events[at]))
  @followers.any(at => is_witness(events[at], is_accepted)) or @own.any(at => {
    if asked(events[at]) is some(other) {
      first != other
    } else {
      is_witness(events[at], is_accepted)
    }
  })
}

// An order is known here by its position among the groups of events.
pub data Orders {
  of: List<Size>,                 // Each event's.
  placed: Set<Size> = Set(),      // Those that have a new order.
  identified: Set<Size> = Set(),  // Those that have an OrderID.
  shared_ids: Set<Text> = Set(),  // The OrderIDs that several have.
}

pub fn Orders.linked_without(suspects: [Suspect], events: [Event]) -> Orders {
  var orders = Orders { of: List.filled(events.size, 0) }, owners = Map<Str, Size>()
  for order, group in chains.group(events, trial_filings(suspects, events)) {
    for at in group {
      orders.of[at] = order
      if events[at].action is :new_order(_) { orders.placed.add(order) }
      if chains.exchange_id(events[at]) is not none and events[at].exchange_id is some(id) {
        orders.identified.add(order)
        if owners.get_or_insert(id, order) != order { orders.shared_ids.add(id) }
      }
    }
  }

  orders
}

// How to file each event so that a suspect ClOrdID only links the requests that were accepted.
fn trial_filings(suspects: [Suspect], events: [Event]) -> List<Filing> {
  var filings = events.map(event => event.filing)
  for suspect in suspects {
    accepted =
      Set.of(suspect.own.filter(at => accepts(events[at])).filter_map(at => asked(events[at])))
    for at in suspect.own {
      request = asked(events[at])
      if request is some(known) and accepted.has(known) { continue }
      filings[at] = if request is :new_order { :apart } else { :by_order }
    }
  }

  filings
}

// Whether the event has an OrderID, and no two orders share that.
pub fn Orders.has_unique_id(self, event: Event) -> Bool {
  event.exchange_id is some(id) and not @shared_ids.has(id)
}
