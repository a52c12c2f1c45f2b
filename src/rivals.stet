// Works out which orders made a request under one suspect ClOrdID, how each was answered, and which
// of them keeps it. This is the third step of reuse.stet, and changes no event.
import ./events { Event, Report, Stamp }
import ./sendings { Tally, precedes, sent_at }
import ./steps { Identity }
import ./suspects { Orders, Suspect, accepts, asked, is_witness }
import ./values { Time }

// One order's request under the ClOrdID: its copies, and the answers that are known to be its own.
pub data Rival {
  events: List<Size> = [],
  is_new: Bool = false,
  is_accepted: Bool = false,
  is_refused: Bool = false,  // Every sending was.
}

fn Rival.tally(self, events: [Event]) -> Tally {
  merged = steps.merge_copies(@events.map(at => events[at]))
  Tally.of(merged.map(step => step))
}

pub data Rivals {
  suspect: Suspect,
  requests: Map<Size, Rival> = Map(),  // By order.
  // The events that are no request's, so only an OrderID can place them.
  unmatched: List<Size> = [],
  has_unclear_refusal: Bool = false,  // One may be for either of two requests.
}

// Returns none if just one order has the ClOrdID after all.
pub fn Rivals.of(take suspect: Suspect, events: [Event], orders: Orders) -> Rivals? {
  var rivals = Rivals { suspect }, refusals = List<Size>()
  for at in copy rivals.suspect.own {
    if asked(events[at]) is some(kind) {
      edit request = rivals.requests.get_or_insert(orders.of[at], Rival {})
      request.events.push(at)
      request.is_new = request.is_new or kind is :new_order
      request.is_accepted = request.is_accepted or accepts(events[at])
    } else if events[at].is_refusal() {
      refusals.push(at)
    } else {
      rivals.unmatched.push(at)
    }
  }

  rivals.note_confirmations(events, orders)
  rivals.match_refusals(refusals, events, orders)
  for _, edit request in rivals.requests {
    tally = request.tally(events)
    request.is_refused = not request.is_accepted and tally.refusals >= max(tally.sent.size, 1)
  }

  if not rivals.is_shared(events, orders) { return none }
  rivals.match_early_reports(events, orders)
  rivals
}

// A confirmation with no OrigClOrdID goes by its OrderID. An amendment's may have a new one, and is
// then for the one change that no refusal names.
fn Rivals.note_confirmations(edit self, events: [Event], orders: Orders) {
  open = Set.of(@requests.filter_map((order, request) => {
    if request.is_new or request.events.any(at => events[at].is_refusal()) { none } else { order }
  }))

  for at in @unmatched {
    if not accepts(events[at]) { continue }
    var order = orders.of[at]
    if open.size == 1
        and not @is_known(order, orders)
        and events[at].action is :report(Report { effect: :replaced, .. }) {
      order = open.keys()[0]
    }

    if open.has(order) and edit @requests.get(order) is some(request) { request.is_accepted = true }
  }
}

// A refusal that names no order is for a request that's still waiting for an answer. Its OrderID
// only chooses among those, since the exchange may refuse a duplicate under the other order's.
fn Rivals.match_refusals(edit self, refusals: [Size], events: [Event], orders: Orders) {
  var sent = List<(Stamp, Size)>()
  for order, request in @requests {
    tally = request.tally(events)
    for position, stamp in tally.sent {
      if position >= tally.refusals + Int(request.is_accepted) { sent.push((stamp, order)) }
    }
  }

  sent.sort_by(((stamp, _)) => sent_at(stamp))
  var next = 0, waiting = Map<Size, Int>(), matched = Map<(Identity, Text?, Time?), Size>()
  for at in refusals.sorted_by(at => events[at].stamp.sent) {
    refusal = events[at]
    while sent.get(next) is some((stamp, order)) and precedes(stamp, refusal.stamp) {
      waiting.increment(order)
      next += 1
    }

    // Cancel rejects all look alike, so only their times tell them from copies.
    time: Time? = if refusal.action is :change_refusal { refusal.stamp.sent } else { none }
    key = (steps.identity(refusal), refusal.exchange_id, time)
    if not matched.has(key) and @choose(refusal, orders.of[at], waiting) is some(order) {
      matched[key] = order
      edit count = waiting.get(order) else panic("it was waiting")
      count -= 1
      if count == 0 { _ = waiting.swap_remove(order) }
    }

    if matched.get(key) is some(order) and edit @requests.get(order) is some(request) {
      request.events.push(at)
    } else {
      @unmatched.push(at)
    }
  }
}

fn Rivals.choose(edit self, refusal: Event, named: Size, waiting: Map<Size, Int>) -> Size? {
  if waiting.has(named) and @may_refuse(refusal, named) { return named }
  var chosen: Size? = none
  for order, _ in waiting {
    if not @may_refuse(refusal, order) { continue }
    if chosen is not none {
      @has_unclear_refusal = true
      break
    }

    chosen = order
  }

  chosen
}

fn Rivals.may_refuse(self, refusal: Event, order: Size) -> Bool {
  refusal.action is not :change_refusal or @requests.get(order)?.is_new == false
}

// A lone request shares its ClOrdID if that's used for an order that was placed under another. A
// refused change also shares it if it's used for anything but its own order.
fn Rivals.is_shared(self, events: [Event], orders: Orders) -> Bool {
  [own] = @requests.keys() else return @requests.size > 1
  request = @requests.get(own) else panic("that's its key")
  is_refused_change = request.is_refused and not request.is_new
  (@unmatched + @suspect.followers).any(at => {
    (event, order) = (events[at], orders.of[at])
    is_witness(event, request.is_accepted)
      and if event.exchange_id is none {
        is_refused_change and event.action is not :report(Report { effect: :status, .. })
      } else {
        order != own and (is_refused_change or orders.placed.has(order))
      }
  })
}

// A request may get an OrderID of its own before it's refused. A change's refusal may only echo a
// new order's.
fn Rivals.match_early_reports(edit self, events: [Event], orders: Orders) {
  var refused_as = Map<Str, Size>()
  for order, request in @requests {
    for at in request.events {
      if not events[at].is_refusal() or not request.is_refused { continue }
      id = events[at].exchange_id else continue
      if request.is_new or not refused_as.has(id) { refused_as[id] = order }
    }
  }

  for at in replace(edit @unmatched, []) {
    event = events[at]
    if event.action is :report(report)
        and not @is_known(orders.of[at], orders)
        and event.exchange_id is some(id)
        and refused_as.get(id) is some(order)
        and edit @requests.get(order) is some(request)
        and (report.effect is :pending or (report.effect is :status and request.is_new)) {
      request.events.push(at)
    } else {
      @unmatched.push(at)
    }
  }
}

// The holder is the order that keeps the ClOrdID: the one whose request the exchange accepted, or
// else one whose request it didn't refuse. If there's none, it's left to an order from before the
// logs.
pub fn Rivals.holder(self) -> Size? {
  standing = @requests.filter_map((order, request) => {
    if request.is_refused { none } else { (not request.is_accepted, not request.is_new, order) }
  })

  (try standing.min()).2
}

// Whether the order made one of the requests, or its new order is in the logs.
pub fn Rivals.is_known(self, order: Size, orders: Orders) -> Bool {
  @requests.has(order) or orders.placed.has(order)
}

// Whether some event may end up in the wrong order's history.
pub fn Rivals.is_unclear(self, events: [Event], orders: Orders) -> Bool {
  (holder, holder_owns_unknown_ids) = (@holder(), @holder_owns_unknown_ids(orders))
  are_unmatched_placed = @unmatched.all(at => {
    orders.has_unique_id(events[at])
      and (@is_known(orders.of[at], orders) or holder_owns_unknown_ids)
  })

  // These follow their OrigClOrdID to the holder, so their OrderIDs have to agree with that.
  do_followers_fit = @suspect.followers.all(at => {
    order = orders.of[at]
    orders.has_unique_id(events[at])
      and (holder == order or (holder_owns_unknown_ids and not @requests.has(order)))
  })

  @has_unclear_refusal or not are_unmatched_placed or not do_followers_fit
}

// Whether an OrderID that no order is known to have can only be the holder's. The holder has none
// yet, and each other request was refused, and is a new order or a change of one that has its own.
fn Rivals.holder_owns_unknown_ids(self, orders: Orders) -> Bool {
  holder = @holder()
  @requests.all((order, request) => if holder == order {
    not orders.identified.has(order)
  } else {
    request.is_refused and (request.is_new or orders.identified.has(order))
  })
}
