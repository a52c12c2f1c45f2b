// Sorts out the messages under a ClOrdID that a refused request shares with another order. The
// orders are first linked without that ClOrdID, to learn whose each OrderID is.
import ./chains
import ./events { Event, Filing, Report, Stamp }
import ./sendings { Tally, precedes, sent_at }
import ./steps { Identity }
import ./values { Time }

pub fn settle(edit events: List<Event>) {
  claim only_refiles(old events, events)

  suspects = find_suspects(events)
  if suspects.is_empty() { return }
  orders = Orders.new(events, trial_filings(suspects, events))
  for suspect in take suspects {
    if Reuse.of(suspect, events, orders) is some(reuse) { reuse.file(edit events, orders) }
  }
}

// The positions of the events with a refused ClOrdID, and of the reports that have it as their
// OrigClOrdID and give an OrderID.
data Suspect { own: List<Size> = [], followers: List<Size> = [] }

fn find_suspects(events: [Event]) -> List<Suspect> {
  var refused = Map<Str, Suspect>()
  for event in events {
    if event.is_refusal() and event.id is some(id) { refused[id] = Suspect {} }
  }

  if refused.is_empty() { return [] }
  for at, event in events {
    if event.filing is :by_id and event.id is some(id) and edit refused.get(id) is some(suspect) {
      suspect.own.push(at)
    }

    if chains.exchange_id(event) is not none
        and event.earlier_id() is some(id)
        and edit refused.get(id) is some(suspect) {
      suspect.followers.push(at)
    }
  }

  refused.filter_map((_, suspect) => if suspect.may_be_shared(events) { suspect } else { none })
}

// Which request an event is, or answers, where it says so itself.
type Asked = new_order | change(of: Str)

fn asked(event: Event) -> Asked? {
  if event.kind is :new_order { return :new_order }
  if event.earlier_id() is some(id) { return :change(id) }
  :report(report) = event.action else return none
  if event.kind is :reject or report.effect is :accepted { :new_order } else { none }
}

fn accepts(event: Event) -> Bool {
  event.action is :report(report) and report.effect is :accepted | :replaced | :ended(:canceled)
}

// Whether it may show that some other order has the ClOrdID of a lone request. Once that has been
// accepted, only a change that names no order can.
fn is_witness(event: Event, is_accepted: Bool) -> Bool {
  if event.kind.is_request() { return event.exchange_id is not none }
  not is_accepted
    and event.action is :report(report)
    and report.effect is not :pending | :rejected(_)
}

// A quick test, since linking the orders twice takes time.
fn Suspect.may_be_shared(self, events: [Event]) -> Bool {
  first = asked(events[@own.first_where(at => asked(events[at]) is not none) else return false])
  is_accepted = @own.any(at => asked(events[at]) is not none and accepts(events[at]))
  @followers.any(at => is_witness(events[at], is_accepted)) or @own.any(at => {
    if asked(events[at]) is some(other) {
      first != other
    } else {
      is_witness(events[at], is_accepted)
    }
  })
}

// How to file each event so that a suspect ClOrdID only links the requests that were accepted.
fn trial_filings(suspects: [Suspect], events: [Event]) -> List<Filing> {
  var filings = events.map(event => event.filing)
  for suspect in suspects {
    accepted =
      Set.of(suspect.own.filter(at => accepts(events[at])).filter_map(at => asked(events[at])))
    for at in suspect.own {
      request = asked(events[at])
      if request is some(known) and accepted.has(known) { continue }
      filings[at] = if request is :new_order { :apart } else { :by_order }
    }
  }

  filings
}

// An order is known here by its position among the groups of events.
data Orders {
  of: List<Size>,                 // Each event's.
  placed: Set<Size> = Set(),      // Those that have a new order.
  identified: Set<Size> = Set(),  // Those that have an OrderID.
  shared_ids: Set<Text> = Set(),  // The OrderIDs that several have.
}

fn Orders.new(events: [Event], filings: [Filing]) -> Orders {
  var orders = Orders { of: List.filled(events.size, 0) }, owners = Map<Str, Size>()
  for order, group in chains.group(events, filings) {
    for at in group {
      orders.of[at] = order
      if events[at].action is :new_order(_) { orders.placed.add(order) }
      if chains.exchange_id(events[at]) is not none and events[at].exchange_id is some(id) {
        orders.identified.add(order)
        if owners.get_or_insert(id, order) != order { orders.shared_ids.add(id) }
      }
    }
  }

  orders
}

// One order's request under the ClOrdID: its copies, and the answers that are known to be its own.
data Request {
  events: List<Size> = [],
  is_new: Bool = false,
  is_accepted: Bool = false,
  is_refused: Bool = false,  // Every sending was.
}

fn Request.tally(self, events: [Event]) -> Tally {
  merged = steps.merge_copies(@events.map(at => events[at]))
  Tally.of(merged.map(step => step))
}

data Reuse {
  suspect: Suspect,
  requests: Map<Size, Request> = Map(),  // By order.
  loose: List<Size> = [],                // The events that only their OrderIDs can place.
  is_unclear: Bool = false,
}

// Returns none if just one order has the ClOrdID after all.
fn Reuse.of(take suspect: Suspect, events: [Event], orders: Orders) -> Reuse? {
  var reuse = Reuse { suspect }, refusals = List<Size>()
  for at in copy reuse.suspect.own {
    if asked(events[at]) is some(kind) {
      edit request = reuse.requests.get_or_insert(orders.of[at], Request {})
      request.events.push(at)
      request.is_new = request.is_new or kind is :new_order
      request.is_accepted = request.is_accepted or accepts(events[at])
    } else if events[at].is_refusal() {
      refusals.push(at)
    } else {
      reuse.loose.push(at)
    }
  }

  reuse.note_confirmations(events, orders)
  reuse.match_refusals(refusals, events, orders)
  for _, edit request in reuse.requests {
    tally = request.tally(events)
    request.is_refused = not request.is_accepted and tally.refusals >= max(tally.sent.size, 1)
  }

  if reuse.is_shared(events, orders) { reuse } else { none }
}

// A confirmation with no OrigClOrdID goes by its OrderID. An amendment's may have a new one, and is
// then for the one change that no refusal names.
fn Reuse.note_confirmations(edit self, events: [Event], orders: Orders) {
  open = Set.of(@requests.filter_map((order, request) => {
    if request.is_new or request.events.any(at => events[at].is_refusal()) { none } else { order }
  }))

  for at in @loose {
    if not accepts(events[at]) { continue }
    var order = orders.of[at]
    if open.size == 1
        and not @is_known(order, orders)
        and events[at].action is :report(Report { effect: :replaced, .. }) {
      order = open.keys()[0]
    }

    if open.has(order) and edit @requests.get(order) is some(request) { request.is_accepted = true }
  }
}

// A refusal that names no order is for a request that's still waiting for an answer. Its OrderID
// only chooses among those, since the exchange may refuse a duplicate under the other order's.
fn Reuse.match_refusals(edit self, refusals: [Size], events: [Event], orders: Orders) {
  var sent = List<(Stamp, Size)>()
  for order, request in @requests {
    tally = request.tally(events)
    for position, stamp in tally.sent {
      if position >= tally.refusals + Int(request.is_accepted) { sent.push((stamp, order)) }
    }
  }

  sent.sort_by(((stamp, _)) => sent_at(stamp))
  var next = 0, waiting = Map<Size, Int>(), matched = Map<(Identity, Text?, Time?), Size>()
  for at in refusals.sorted_by(at => events[at].stamp.sent) {
    refusal = events[at]
    while sent.get(next) is some((stamp, order)) and precedes(stamp, refusal.stamp) {
      waiting.increment(order)
      next += 1
    }

    // Cancel rejects all look alike, so only their times tell them from copies.
    time: Time? = if refusal.action is :refusal { refusal.stamp.sent } else { none }
    key = (steps.identity(refusal), refusal.exchange_id, time)
    if not matched.has(key) and @choose(refusal, orders.of[at], waiting) is some(order) {
      matched[key] = order
      edit count = waiting.get(order) else panic("it was waiting")
      count -= 1
      if count == 0 { _ = waiting.swap_remove(order) }
    }

    if matched.get(key) is some(order) and edit @requests.get(order) is some(request) {
      request.events.push(at)
    } else {
      @loose.push(at)
    }
  }
}

fn Reuse.choose(edit self, refusal: Event, named: Size, waiting: Map<Size, Int>) -> Size? {
  if waiting.has(named) and @may_refuse(refusal, named) { return named }
  var chosen: Size? = none
  for order, _ in waiting {
    if not @may_refuse(refusal, order) { continue }
    if chosen is not none {
      @is_unclear = true
      break
    }

    chosen = order
  }

  chosen
}

fn Reuse.may_refuse(self, refusal: Event, order: Size) -> Bool {
  refusal.action is not :refusal or @requests.get(order)?.is_new == false
}

// A lone request shares its ClOrdID if that's used for an order that was placed under another. A
// refused change also shares it if it's used for anything but its own order.
fn Reuse.is_shared(self, events: [Event], orders: Orders) -> Bool {
  [own] = @requests.keys() else return @requests.size > 1
  request = @requests.get(own) else panic("that's its key")
  is_free = request.is_refused and not request.is_new
  (@loose + @suspect.followers).any(at => {
    (event, order) = (events[at], orders.of[at])
    is_witness(event, request.is_accepted)
      and if event.exchange_id is none {
        is_free and event.action is not :report(Report { effect: :status, .. })
      } else {
        order != own and (is_free or orders.placed.has(order))
      }
  })
}

// The ClOrdID stays with the request that the exchange accepted, or else one that it didn't refuse.
// If there's none, it's left to an order from before the logs.
fn Reuse.holder(self) -> Size? {
  standing = @requests.filter_map((order, request) => {
    if request.is_refused { none } else { (not request.is_accepted, not request.is_new, order) }
  })

  (try standing.min()).2
}

fn Reuse.file(take self, edit events: List<Event>, orders: Orders) {
  claim only_refiles(old events, events)

  @claim_own_reports(events, orders)
  holder = @holder()
  for order, request in @requests {
    if holder == order { continue }
    target = copy events[request.events[0]].previous_id
    for at in request.events {
      events[at].filing = if request.is_new { :apart } else { :by_order }
      if not request.is_new and events[at].earlier_id() is none { events[at].previous_id = target }
    }
  }

  // An OrderID that no order is known to have is the holder's, if it can't be any of the others'.
  is_holders = @requests.all((order, request) => if holder == order {
    not orders.identified.has(order)
  } else {
    request.is_refused and (request.is_new or orders.identified.has(order))
  })

  var is_unclear = @is_unclear
  for at in @loose {
    is_known = @is_known(orders.of[at], orders)
    if not orders.is_usable(events[at]) or not (is_known or is_holders) {
      is_unclear = true
    } else if is_known {
      events[at].filing = :by_order
    }
  }

  // These follow their OrigClOrdID to the holder.
  for at in @suspect.followers {
    fits = holder == orders.of[at] or (is_holders and not @requests.has(orders.of[at]))
    if not fits or not orders.is_usable(events[at]) { is_unclear = true }
  }

  if not is_unclear { return }
  for at in @suspect.own { events[at].contested = :client_id }
}

fn Reuse.is_known(self, order: Size, orders: Orders) -> Bool {
  @requests.has(order) or orders.placed.has(order)
}

fn Orders.is_usable(self, event: Event) -> Bool {
  event.exchange_id is some(id) and not @shared_ids.has(id)
}

// A request may get an OrderID of its own before it's refused. A change's refusal may only echo a
// new order's.
fn Reuse.claim_own_reports(edit self, events: [Event], orders: Orders) {
  var refused_as = Map<Str, Size>()
  for order, request in @requests {
    for at in request.events {
      if not events[at].is_refusal() or not request.is_refused { continue }
      id = events[at].exchange_id else continue
      if request.is_new or not refused_as.has(id) { refused_as[id] = order }
    }
  }

  for at in replace(edit @loose, []) {
    event = events[at]
    if event.action is :report(report)
        and not @is_known(orders.of[at], orders)
        and event.exchange_id is some(id)
        and refused_as.get(id) is some(order)
        and edit @requests.get(order) is some(request)
        and (report.effect is :pending or (report.effect is :status and request.is_new)) {
      request.events.push(at)
    } else {
      @loose.push(at)
    }
  }
}

// No message is lost, and what each says of a fill or the terms is unchanged.
spec fn only_refiles(before: [Event], after: [Event]) -> Bool {
  after.size == before.size and every at, event in after {
    event.action == before[at].action
      and event.id == before[at].id
      and event.stamp == before[at].stamp
  }
}
