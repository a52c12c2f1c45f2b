// Turns each session or business reject into the usual rejection of the request that it names.
import ./events { Action, Event, Link, Report, SequenceNumber, Stamp }
import ./messages { Message, no_receiver }
import ./values { Time }

pub fn find(microwave: [Message], fiber: [Message]) -> List<Event> {
  // A reject is never taken for a fill, a correction, a bust or a change of the terms.
  claim result.all(event => only_rejects(event))

  // Each reject that names a request gives one event, and logs with no rejects give none.
  claim result.size == named_requests(microwave).size + named_requests(fiber).size
  claim if not (microwave + fiber).any(message => message.body is :reject(_, _)) {
    result.is_empty()
  }

  var found = in_log(microwave) + in_log(fiber)
  first_sent = first_sendings(found)
  for edit event in found {
    event.happened = first_sent.get((said(event), event.happened)) else panic("each was dated")
  }

  found
}

data Said { is_of_change: Bool, id: Text?, text: Text? }

fn said(event: Event) -> Said {
  Said { is_of_change: event.action is :refusal, id: event.id, text: event.text }
}

// When a reject was first sent, and the links whose logs have shown a time for it so far.
data Sendings { first: Time, links: List<Link> = [] }

// Each link may give its copy a time of its own, and a repeat may give none. So a reject is a copy
// of the last that said the same, unless one log shows that they were first sent at two times.
fn first_sendings(found: [Event]) -> Map<(Said, Time), Time> {
  var dated_on = Map<(Said, Time), List<Link>>()
  for event in found {
    edit links = dated_on.get_or_insert((said(event), event.happened), [])
    if event.stamp.is_dated { links.push_unique(event.stamp.place.link) }
  }

  var first_sent = Map<(Said, Time), Time>(), latest = Map<Said, Sendings>()
  for entry in dated_on.entry_list().sorted_by(entry => entry.key.1) {
    (words, first) = entry.key
    edit last = latest.get_or_insert(words, Sendings { first })
    if entry.value.any(link => last.links.has(link)) { last = Sendings { first } }
    last.links.extend(entry.value)
    first_sent[entry.key] = last.first
  }

  first_sent
}

fn in_log(log: [Message]) -> List<Event> {
  claim result.size == named_requests(log).size and result.all(event => only_rejects(event))

  var found = List<Event>(), originals = Map<(Str, SequenceNumber, Time), Size>()
  for at, named in named_requests(log) {
    Message { stamp, route, .. } = log[at]
    (:reject(number, text), :event(request)) =
      (log[at].body, log[named].body) else panic("a reject names a request")

    // The number may have been used for another request since the original was sent.
    key = (route.receiver[..], number, stamp.sent)
    if stamp.is_resend and originals.get(key) is some(first) {
      found.push(Event { ..found[first], stamp })
    } else {
      originals[key] = found.size
      found.push(rejection(request, stamp, text))
    }
  }

  found
}

// For each reject that names a request, the position of that request.
fn named_requests(log: [Message]) -> Map<Size, Size> {
  claim every at: Size {
    result.get(at) == if at < log.size { named_by(log[at], log[..at]) } else { none }
  }

  var named = Map<Size, Size>()
  if not log.any(message => message.body is :reject(_, _)) { return named }

  // Each request is kept under the two receivers that its reject may have.
  var latest = Map<(Str, SequenceNumber), Size>()
  for at, message in log {
    invariant every receiver: Text {
      every number: SequenceNumber {
        latest.get((receiver, number)) == last_request(log[..at], receiver, number)
      }
    }

    invariant every other: Size {
      named.get(other) == if other < at { named_by(log[other], log[..other]) } else { none }
    }

    Message { stamp, route, body, .. } = message
    if body is :event(event) and event.kind is :new_order | :amendment | :cancel {
      latest[(route.sender, stamp.number)] = at
      latest[(no_receiver, stamp.number)] = at
    } else if body is :reject(number, _)
        and latest.get((route.receiver, number)) is some(request)
        and log[request].route.sender != route.sender {
      named[at] = request
    }
  }

  named
}

fn rejection(request: Event, stamp: Stamp, text: Text?) -> Event {
  // Refusing an amendment or a cancel never ends the order.
  claim only_rejects(result) and (result.action is :refusal) == (request.kind is not :new_order)
  claim result.id == request.id

  action: Action = if request.kind is :new_order {
    :report(Report { effect: :rejected(is_duplicate: false) })
  } else {
    :refusal
  }

  Event {
    stamp,
    happened: stamp.sent,
    id: request.id,
    // A new order's OrigClOrdID doesn't say which history it's in, and may be another order's.
    previous_id: if request.action is :new_order(_) { none } else { request.previous_id },
    text,
    kind: :reject,
    action,
  }
}

spec fn only_rejects(event: Event) -> Bool {
  event.action is :refusal or event.report()?.effect is :rejected(_)
}

// The position of the request that a message rejects, unless the firm sent that message too.
spec fn named_by(message: Message, earlier: [Message]) -> Size? {
  :reject(number, _) = message.body else return none
  at = try last_request(earlier, message.route.receiver, number)
  if earlier[at].route.sender == message.route.sender { none } else { at }
}

spec fn last_request(earlier: [Message], sender: Str, number: Int) -> Size? {
  earlier.find_last_where(message => {
    message.stamp.number == number
      and (sender == no_receiver or sender == message.route.sender)
      and message.body is :event(event)
      and event.kind is :new_order | :amendment | :cancel
  })
}
