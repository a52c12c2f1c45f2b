// Turns each session or business reject into the usual rejection of the request that it names.
import ./events { Action, Event, Link, Report, SequenceNumber, Stamp }
import ./messages { Message, Route, no_receiver }
import ./numbering { Run }
import ./sides { Sides }
import ./values { Time }

pub fn find(microwave: [Message], fiber: [Message], runs: [Run]) -> List<Event> {
  // A reject is never taken for a fill, a correction, a bust or a change of the terms.
  claim result.all(event => only_rejects(event))

  // Each reject that names a request gives one event, and logs with no rejects give none.
  spec all = all_rejects(microwave, fiber, runs)
  claim result.size == all.count(each => names_request(each))
  claim if not (microwave + fiber).any(message => message.body is :reject(_, _)) {
    result.is_empty()
  }

  // A reject only gives one if it names a new order, an amendment or a cancel.
  claim every event in result {
    any each in all { names_request(each) and stands_for(event, each) }
  }

  var found = all_rejects(microwave, fiber, runs)
    .filter_map(each => rejection(try each.request(), each.message.stamp, each.text))
  first_sent = first_sendings(found)
  for edit event in found {
    event.happened = first_sent.get((said(event), event.happened)) else panic("each was dated")
  }

  found
}

data Said { is_of_change: Bool, id: Text?, previous_id: Text?, text: Text? }

fn said(event: Event) -> Said {
  Event { id, previous_id, text, .. } = event
  Said { is_of_change: event.action is :change_refusal, id, previous_id, text }
}

// When a reject was first sent, and the links whose logs have shown a time for it so far.
data FirstSending { first: Time, links: List<Link> = [] }

// Each link may give its copy a time of its own, and a repeat may give none. So a reject is a copy
// of the last that said the same, unless one log shows that they were first sent at two times.
fn first_sendings(found: [Event]) -> Map<(Said, Time), Time> {
  var dated_on = Map<(Said, Time), List<Link>>()
  for event in found {
    edit links = dated_on.get_or_insert((said(event), event.happened), [])
    if event.stamp.shows_first_sending() { links.push_unique(event.stamp.place.link) }
  }

  var first_sent = Map<(Said, Time), Time>(), latest = Map<Said, FirstSending>()
  for entry in dated_on.entry_list().sorted_by(entry => entry.key.1) {
    (words, first) = entry.key
    edit last = latest.get_or_insert(words, FirstSending { first })
    if entry.value.any(link => last.links.has(link)) { last = FirstSending { first } }
    last.links.extend(entry.value)
    first_sent[entry.key] = last.first
  }

  first_sent
}

// A reject, its RefSeqNum and its Text, and the message that it names.
data Reject { message: read Message, number: SequenceNumber, text: Str?, named: read Message? }

fn Reject.request(self) -> read Event? {
  if (try @named).body is :event(event) and event.kind.is_request() { event } else { none }
}

fn all_rejects(microwave: [Message], fiber: [Message], runs: [Run]) -> List<Reject> {
  // Each reject is here. Unless it's a resend, it has the message that the rule gives it.
  claim result.size == (microwave + fiber).count(message => message.body is :reject(_, _))
  claim every each in result {
    each.message.stamp.is_resend()
      or follows_rule(each, microwave, Sides.new(runs, :microwave))
      or follows_rule(each, fiber, Sides.new(runs, :fiber))
  }

  var all = in_log(microwave, :microwave, runs) + in_log(fiber, :fiber, runs)
  follow_originals(edit all)
  all
}

fn in_log(log: [Message], link: Link, runs: [Run]) -> List<Reject> {
  // Each reject is here, with the message that the rule gives it.
  claim result.size == log.count(message => message.body is :reject(_, _))
  claim every each in result { follows_rule(each, log, Sides.new(runs, link)) }

  var found = List<Reject>()
  if not log.any(message => message.body is :reject(_, _)) { return found }
  named = named_messages(log, Sides.new(runs, link))
  for at, message in log {
    :reject(number, text) = message.body else continue
    found.push(Reject {
      message,
      number,
      text,
      named: if named.get(at) is some(other) { log[other] } else { none },
    })
  }

  found
}

// What a resend shows of its original.
type Clue = first_sent(Time) | text(Str?)

// A resend names what its original does, since the number may have been used again. If the original
// is in the other log and names nothing there, a resend that gives its time goes by its own log.
fn follow_originals(edit all: List<Reject>) {
  claim all.size == (old all).size
  claim every at, each in all {
    identical(each, (old all)[at]) or each.message.stamp.is_resend()
  }

  // Each is still its own line, and names only what some reject did.
  claim every at, each in all {
    each.message == (old all)[at].message and (old all).any(first => first.named == each.named)
  }

  if not all.any(each => each.message.stamp.is_resend()) { return }
  var as_sent = List.filled_by(all.size, at => at)
  as_sent.sort_by(at => (all[at].message.stamp.sent, all[at].message.stamp.is_resend()))
  var originals = Map<(Link, u32, SequenceNumber, Clue), Size>()
  for at in as_sent {
    Reject { message, number, text, .. } = copy all[at]
    Stamp { place, route_hash, sent, .. } = message.stamp
    if message.stamp.is_resend() {
      shows_time = message.stamp.shows_first_sending()
      clue: Clue = if shows_time { :first_sent(sent) } else { :text(text) }
      var original = originals.get((place.link, route_hash, number, clue))
      if original is none
          and originals.get((place.link.other(), route_hash, number, clue)) is some(other)
          and (all[other].named is not none or not shows_time) {
        original = other
      }

      if original is some(first) { all[at] = Reject { ..all[first], message } }
    }

    originals[(place.link, route_hash, number, :first_sent(sent))] = at
    originals[(place.link, route_hash, number, :text(text))] = at
  }
}

// For each reject that names a message, the position of that message.
fn named_messages(log: [Message], sides: Sides) -> Map<Size, Size> {
  claim every at: Size {
    result.get(at) == if at < log.size { named_by(log[at], log[..at], sides) } else { none }
  }

  var named = Map<Size, Size>(), latest = Map<Numbered, Size>(), routes = Set<Route>()
  for at, message in log {
    invariant every key, position in latest {
      position < at and numbered(log[position], sides) == key and routes.has(key.route)
    }

    invariant every other in 0..at {
      latest.get(numbered(log[other], sides)) is some(position) and other <= position
    }

    // Each reject so far has what the rule gives it.
    invariant every other: Size {
      named.get(other) == if other < at { named_by(log[other], log[..other], sides) } else { none }
    }

    if message.body is :reject(number, _) {
      found = rejectable(message.route, routes).filter_map(route => try latest.get(Numbered {
        route,
        side: sides.count(route, message),
        number,
      }))

      prove every other in found { other < at and fits(message, number, log[other], sides) }
      prove every other in 0..at {
        if fits(message, number, log[other], sides) { found.any(later => other <= later) }
      }

      if found.max() is some(last) and not sides.restarts_between(log[last], message) {
        named[at] = last
      }
    }

    routes.add(message.route)
    latest[numbered(message, sides)] = at
  }

  named
}

// A number, on one side of its route's restarts.
data Numbered { route: read Route, side: Int, number: SequenceNumber }

fn numbered(message: Message, sides: Sides) -> Numbered {
  Message { route, stamp, .. } = message
  Numbered { route, side: sides.count(route, message), number: stamp.number }
}

// The routes whose messages a reject on this one may be for.
fn rejectable(reply: Route, seen: Set<Route>) -> List<Route> {
  claim every route in result { replies_to(reply, route) }
  claim every route in seen {
    if replies_to(reply, route) { result.has(route) }
  }

  Route { sender, receiver } = reply
  routes: List<Route> = if receiver == no_receiver {
    seen.keys().filter(route => route.receiver == sender or route.receiver == no_receiver)
  } else {
    [reply.reversed(), Route { sender: receiver, receiver: no_receiver }]
  }

  routes.filter(route => route.sender != sender)
}

fn rejection(request: Event, stamp: Stamp, text: Str?) -> Event {
  // Refusing an amendment or a cancel never ends the order.
  claim only_rejects(result)
    and (result.action is :change_refusal) == (request.kind is not :new_order)
  claim result.id == request.id

  action: Action = if request.kind is :new_order {
    :report(Report { effect: :rejected(is_duplicate: false) })
  } else {
    :change_refusal
  }

  Event {
    stamp,
    happened: stamp.sent,
    id: request.id,
    // A new order's OrigClOrdID doesn't say which history it's in, and may be another order's.
    previous_id: if request.action is :new_order(_) { none } else { request.previous_id },
    text,
    kind: :reject,
    action,
  }
}

spec fn only_rejects(event: Event) -> Bool {
  event.action is :change_refusal or event.report()?.effect is :rejected(_)
}

spec fn names_request(reject: Reject) -> Bool {
  reject.named?.body is some(:event(named)) and named.kind is :new_order | :amendment | :cancel
}

// The event is at the reject's line, and has the ClOrdID of the message that it names.
spec fn stands_for(event: Event, reject: Reject) -> Bool {
  event.stamp == reject.message.stamp
    and reject.named?.body is some(:event(named))
    and event.id == named.id
}

spec fn follows_rule(reject: Reject, log: [Message], sides: Sides) -> Bool {
  any at in 0..log.size {
    position = named_by(log[at], log[..at], sides)
    reject.message == log[at]
      and if position is some(other) { reject.named == log[other] } else { reject.named is none }
  }
}

// The position of the message that a reject names.
spec fn named_by(reject: Message, earlier: [Message], sides: Sides) -> Size? {
  :reject(number, _) = reject.body else return none
  at = try earlier.find_last_where(message => fits(reject, number, message, sides))
  if sides.restarts_between(earlier[at], reject) { none } else { at }
}

spec fn fits(reject: Message, number: Int, message: Message, sides: Sides) -> Bool {
  message.stamp.number == number
    and replies_to(reject.route, message.route)
    and sides.count(message.route, message) == sides.count(message.route, reject)
}

// A missing TargetCompID rules nothing out, but nobody rejects a message of their own.
spec fn replies_to(reply: Route, sent: Route) -> Bool {
  sent.sender != reply.sender
    and (sent.receiver == no_receiver or sent.receiver == reply.sender)
    and (reply.receiver == no_receiver or reply.receiver == sent.sender)
}
