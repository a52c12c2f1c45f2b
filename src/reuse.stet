// Sorts out the messages under a ClOrdID that a refused request shares with another order. The
// orders are first linked without that ClOrdID, to learn whose each OrderID is.
import ./chains
import ./events { Event, Filing, Report, Stamp }
import ./sendings { Tally, precedes, sent_at }
import ./steps { Identity }
import ./values { Time }

pub fn settle(edit events: List<Event>) {
  claim only_refiles(old events, events)

  suspects = find_suspects(events)
  if suspects.is_empty() { return }
  orders = Orders.new(events, trial_filings(suspects, events))
  for suspect in take suspects {
    reuse = Reuse.of(suspect, events, orders) else continue
    reuse.refile_requests(edit events)
    reuse.refile_unmatched(edit events, orders)
    if reuse.is_unclear(events, orders) { reuse.mark_contested(edit events) }
  }
}

// The positions of the events with a refused ClOrdID, and of the reports that have it as their
// OrigClOrdID and give an OrderID.
data Suspect { own: List<Size> = [], followers: List<Size> = [] }

fn find_suspects(events: [Event]) -> List<Suspect> {
  var refused = Map<Str, Suspect>()
  for event in events {
    if event.is_refusal() and event.id is some(id) { refused[id] = Suspect {} }
  }

  if refused.is_empty() { return [] }
  for at, event in events {
    if event.filing is :by_id and event.id is some(id) and edit refused.get(id) is some(suspect) {
      suspect.own.push(at)
    }

    if chains.exchange_id(event) is not none
        and event.earlier_id() is some(id)
        and edit refused.get(id) is some(suspect) {
      suspect.followers.push(at)
    }
  }

  refused.filter_map((_, suspect) => if suspect.may_be_shared(events) { suspect } else { none })
}

// Which request an event is, or answers, where it says so itself.
type Asked = new_order | change(of: Str)

fn asked(event: Event) -> Asked? {
  if event.kind is :new_order { return :new_order }
  if event.earlier_id() is some(id) { return :change(id) }
  :report(report) = event.action else return none
  if event.kind is :reject or report.effect is :accepted { :new_order } else { none }
}

fn accepts(event: Event) -> Bool {
  event.action is :report(report) and report.effect is :accepted | :replaced | :ended(:canceled)
}

// Whether it may show that some other order has the ClOrdID of a lone request. Once that has been
// accepted, only a change that names no order can.
fn is_witness(event: Event, is_accepted: Bool) -> Bool {
  if event.kind.is_request() { return event.exchange_id is not none }
  not is_accepted
    and event.action is :report(report)
    and report.effect is not :pending | :rejected(_)
}

// A quick test, since linking the orders twice takes time.
fn Suspect.may_be_shared(self, events: [Event]) -> Bool {
  first = asked(events[@own.first_where(at => asked(events[at]) is not none) else return false])
  is_accepted = @own.any(at => asked(events[at]) is not none and accepts(events[at]))
  @followers.any(at => is_witness(events[at], is_accepted)) or @own.any(at => {
    if asked(events[at]) is some(other) {
      first != other
    } else {
      is_witness(events[at], is_accepted)
    }
  })
}

// How to file each event so that a suspect ClOrdID only links the requests that were accepted.
fn trial_filings(suspects: [Suspect], events: [Event]) -> List<Filing> {
  var filings = events.map(event => event.filing)
  for suspect in suspects {
    accepted =
      Set.of(suspect.own.filter(at => accepts(events[at])).filter_map(at => asked(events[at])))
    for at in suspect.own {
      request = asked(events[at])
      if request is some(known) and accepted.has(known) { continue }
      filings[at] = if request is :new_order { :apart } else { :by_order }
    }
  }

  filings
}

// An order is known here by its position among the groups of events.
data Orders {
  of: List<Size>,                 // Each event's.
  placed: Set<Size> = Set(),      // Those that have a new order.
  identified: Set<Size> = Set(),  // Those that have an OrderID.
  shared_ids: Set<Text> = Set(),  // The OrderIDs that several have.
}

fn Orders.new(events: [Event], filings: [Filing]) -> Orders {
  var orders = Orders { of: List.filled(events.size, 0) }, owners = Map<Str, Size>()
  for order, group in chains.group(events, filings) {
    for at in group {
      orders.of[at] = order
      if events[at].action is :new_order(_) { orders.placed.add(order) }
      if chains.exchange_id(events[at]) is not none and events[at].exchange_id is some(id) {
        orders.identified.add(order)
        if owners.get_or_insert(id, order) != order { orders.shared_ids.add(id) }
      }
    }
  }

  orders
}

// One order's request under the ClOrdID: its copies, and the answers that are known to be its own.
data Request {
  events: List<Size> = [],
  is_new: Bool = false,
  is_accepted: Bool = false,
  is_refused: Bool = false,  // Every sending was.
}

fn Request.tally(self, events: [Event]) -> Tally {
  merged = steps.merge_copies(@events.map(at => events[at]))
  Tally.of(merged.map(step => step))
}

data Reuse {
  suspect: Suspect,
  requests: Map<Size, Request> = Map(),  // By order.
  // The events that are no request's, so only an OrderID can place them.
  unmatched: List<Size> = [],
  has_unclear_refusal: Bool = false,  // One may be for either of two requests.
}

// Returns none if just one order has the ClOrdID after all.
fn Reuse.of(take suspect: Suspect, events: [Event], orders: Orders) -> Reuse? {
  var reuse = Reuse { suspect }, refusals = List<Size>()
  for at in copy reuse.suspect.own {
    if asked(events[at]) is some(kind) {
      edit request = reuse.requests.get_or_insert(orders.of[at], Request {})
      request.events.push(at)
      request.is_new = request.is_new or kind is :new_order
      request.is_accepted = request.is_accepted or accepts(events[at])
    } else if events[at].is_refusal() {
      refusals.push(at)
    } else {
      reuse.unmatched.push(at)
    }
  }

  reuse.note_confirmations(events, orders)
  reuse.match_refusals(refusals, events, orders)
  for _, edit request in reuse.requests {
    tally = request.tally(events)
    request.is_refused = not request.is_accepted and tally.refusals >= max(tally.sent.size, 1)
  }

  if not reuse.is_shared(events, orders) { return none }
  reuse.match_early_reports(events, orders)
  reuse
}

// A confirmation with no OrigClOrdID goes by its OrderID. An amendment's may have a new one, and is
// then for the one change that no refusal names.
fn Reuse.note_confirmations(edit self, events: [Event], orders: Orders) {
  open = Set.of(@requests.filter_map((order, request) => {
    if request.is_new or request.events.any(at => events[at].is_refusal()) { none } else { order }
  }))

  for at in @unmatched {
    if not accepts(events[at]) { continue }
    var order = orders.of[at]
    if open.size == 1
        and not @is_known(order, orders)
        and events[at].action is :report(Report { effect: :replaced, .. }) {
      order = open.keys()[0]
    }

    if open.has(order) and edit @requests.get(order) is some(request) { request.is_accepted = true }
  }
}

// A refusal that names no order is for a request that's still waiting for an answer. Its OrderID
// only chooses among those, since the exchange may refuse a duplicate under the other order's.
fn Reuse.match_refusals(edit self, refusals: [Size], events: [Event], orders: Orders) {
  var sent = List<(Stamp, Size)>()
  for order, request in @requests {
    tally = request.tally(events)
    for position, stamp in tally.sent {
      if position >= tally.refusals + Int(request.is_accepted) { sent.push((stamp, order)) }
    }
  }

  sent.sort_by(((stamp, _)) => sent_at(stamp))
  var next = 0, waiting = Map<Size, Int>(), matched = Map<(Identity, Text?, Time?), Size>()
  for at in refusals.sorted_by(at => events[at].stamp.sent) {
    refusal = events[at]
    while sent.get(next) is some((stamp, order)) and precedes(stamp, refusal.stamp) {
      waiting.increment(order)
      next += 1
    }

    // Cancel rejects all look alike, so only their times tell them from copies.
    time: Time? = if refusal.action is :refusal { refusal.stamp.sent } else { none }
    key = (steps.identity(refusal), refusal.exchange_id, time)
    if not matched.has(key) and @choose(refusal, orders.of[at], waiting) is some(order) {
      matched[key] = order
      edit count = waiting.get(order) else panic("it was waiting")
      count -= 1
      if count == 0 { _ = waiting.swap_remove(order) }
    }

    if matched.get(key) is some(order) and edit @requests.get(order) is some(request) {
      request.events.push(at)
    } else {
      @unmatched.push(at)
    }
  }
}

fn Reuse.choose(edit self, refusal: Event, named: Size, waiting: Map<Size, Int>) -> Size? {
  if waiting.has(named) and @may_refuse(refusal, named) { return named }
  var chosen: Size? = none
  for order, _ in waiting {
    if not @may_refuse(refusal, order) { continue }
    if chosen is not none {
      @has_unclear_refusal = true
      break
    }

    chosen = order
  }

  chosen
}

fn Reuse.may_refuse(self, refusal: Event, order: Size) -> Bool {
  refusal.action is not :refusal or @requests.get(order)?.is_new == false
}

// A lone request shares its ClOrdID if that's used for an order that was placed under another. A
// refused change also shares it if it's used for anything but its own order.
fn Reuse.is_shared(self, events: [Event], orders: Orders) -> Bool {
  [own] = @requests.keys() else return @requests.size > 1
  request = @requests.get(own) else panic("that's its key")
  is_refused_change = request.is_refused and not request.is_new
  (@unmatched + @suspect.followers).any(at => {
    (event, order) = (events[at], orders.of[at])
    is_witness(event, request.is_accepted)
      and if event.exchange_id is none {
        is_refused_change and event.action is not :report(Report { effect: :status, .. })
      } else {
        order != own and (is_refused_change or orders.placed.has(order))
      }
  })
}

// The holder is the order that keeps the ClOrdID: the one whose request the exchange accepted, or
// else one whose request it didn't refuse. If there's none, it's left to an order from before the
// logs.
fn Reuse.holder(self) -> Size? {
  standing = @requests.filter_map((order, request) => {
    if request.is_refused { none } else { (not request.is_accepted, not request.is_new, order) }
  })

  (try standing.min()).2
}

// Every request but the holder's gives up the ClOrdID, along with its answers.
fn Reuse.refile_requests(self, edit events: List<Event>) {
  claim only_refiles(old events, events)

  holder = @holder()
  for order, request in @requests {
    if holder == order { continue }
    for at in request.events {
      events[at].filing = if request.is_new { :apart } else { :by_order }
    }

    if not request.is_new { request.name_its_order(edit events) }
  }
}

// Without their ClOrdID, a change's answers need its OrigClOrdID to find its order.
fn Request.name_its_order(self, edit events: List<Event>) {
  claim only_refiles(old events, events)

  target = copy events[@events[0]].previous_id
  for at in @events {
    if events[at].earlier_id() is none { events[at].previous_id = target }
  }
}

// An event goes to the order that's known to have its OrderID. The rest stay with the holder.
fn Reuse.refile_unmatched(self, edit events: List<Event>, orders: Orders) {
  claim only_refiles(old events, events)

  for at in @unmatched {
    if orders.has_unique_id(events[at]) and @is_known(orders.of[at], orders) {
      events[at].filing = :by_order
    }
  }
}

// Whether some event may now be in the wrong order's history.
fn Reuse.is_unclear(self, events: [Event], orders: Orders) -> Bool {
  (holder, holder_owns_unknown_ids) = (@holder(), @holder_owns_unknown_ids(orders))
  are_unmatched_placed = @unmatched.all(at => {
    orders.has_unique_id(events[at])
      and (@is_known(orders.of[at], orders) or holder_owns_unknown_ids)
  })

  // These follow their OrigClOrdID to the holder, so their OrderIDs have to agree with that.
  do_followers_fit = @suspect.followers.all(at => {
    order = orders.of[at]
    orders.has_unique_id(events[at])
      and (holder == order or (holder_owns_unknown_ids and not @requests.has(order)))
  })

  @has_unclear_refusal or not are_unmatched_placed or not do_followers_fit
}

// Whether an OrderID that no order is known to have can only be the holder's. The holder has none
// yet, and each other request was refused, and is a new order or a change of one that has its own.
fn Reuse.holder_owns_unknown_ids(self, orders: Orders) -> Bool {
  holder = @holder()
  @requests.all((order, request) => if holder == order {
    not orders.identified.has(order)
  } else {
    request.is_refused and (request.is_new or orders.identified.has(order))
  })
}

// Each order that has one of these events will be uncertain.
fn Reuse.mark_contested(self, edit events: List<Event>) {
  claim only_refiles(old events, events)

  for at in @suspect.own { events[at].contested = :client_id }
}

// Whether the order made one of the requests, or its new order is in the logs.
fn Reuse.is_known(self, order: Size, orders: Orders) -> Bool {
  @requests.has(order) or orders.placed.has(order)
}

// Whether the event has an OrderID, and no two orders share that.
fn Orders.has_unique_id(self, event: Event) -> Bool {
  event.exchange_id is some(id) and not @shared_ids.has(id)
}

// A request may get an OrderID of its own before it's refused. A change's refusal may only echo a
// new order's.
fn Reuse.match_early_reports(edit self, events: [Event], orders: Orders) {
  var refused_as = Map<Str, Size>()
  for order, request in @requests {
    for at in request.events {
      if not events[at].is_refusal() or not request.is_refused { continue }
      id = events[at].exchange_id else continue
      if request.is_new or not refused_as.has(id) { refused_as[id] = order }
    }
  }

  for at in replace(edit @unmatched, []) {
    event = events[at]
    if event.action is :report(report)
        and not @is_known(orders.of[at], orders)
        and event.exchange_id is some(id)
        and refused_as.get(id) is some(order)
        and edit @requests.get(order) is some(request)
        and (report.effect is :pending or (report.effect is :status and request.is_new)) {
      request.events.push(at)
    } else {
      @unmatched.push(at)
    }
  }
}

// No message is lost, and what each says of a fill or the terms is unchanged.
spec fn only_refiles(before: [Event], after: [Event]) -> Bool {
  after.size == before.size and every at, event in after {
    event.action == before[at].action
      and event.id == before[at].id
      and event.stamp == before[at].stamp
  }
}
