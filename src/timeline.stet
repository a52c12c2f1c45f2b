// Puts one order's steps in the order that they happened.
import ./events { Event, Link }
import ./link_order { LinkOrder }
import ./steps { Step }
import ./timing { Basis, Timing }

// Returns the position of every step, once each.
pub fn arrange(steps: [Step]) -> List<Size> {
  claim every at: Size { result.count_of(at) == Int(at < steps.size) }

  var requests = List<Size>(), answers = List<Size>()
  for at, step in steps {
    invariant every other: Size {
      requests.count_of(other) + answers.count_of(other) == Int(other < at)
    }

    if step.event.is_usable_request() { requests.push(at) } else { answers.push(at) }
  }

  timing = Timing.of(steps)
  answers = arrange_answers(steps, answers, timing)
  first_answers = first_positions(steps, answers)
  requests.sort_by(at => {
    event = steps[at].event
    answered_at = position_of(event, first_answers) else answers.size
    (event.action is not :new_order(_), event.happened, answered_at, event.stamp.number)
  })

  interleave(steps, requests, answers, timing)
}

// A reject only shows when it was sent, so it may hold up reports that happened earlier. That
// mustn't decide which correction is last, so the other reports are put in order without the
// rejects.
fn arrange_answers(steps: [Step], answers: [Size], timing: Timing) -> List<Size> {
  claim every at: Size { result.count_of(at) == answers.count_of(at) }

  others = answers.filter(at => steps[at].event.kind is not :reject)
  settled = after_causes(steps, merge_links(steps, others, LinkOrder.of(steps), timing))
  if others.size == answers.size { return settled }
  all = merge_links(steps, answers, LinkOrder.of(steps, with_rejects: true), timing)
  insert_rejects(steps, settled, all)
}

// Each reject comes after as many of the other reports as it does in `all`.
fn insert_rejects(steps: [Step], others: [Size], all: [Size]) -> List<Size> {
  claim every at: Size {
    result.count_of(at)
      == others.count_of(at) + if is_reject(steps, at) { all.count_of(at) } else { 0 }
  }

  var arranged = List<Size>(), done = 0
  for position, at in all {
    invariant every other: Size {
      arranged.count_of(other)
        == others[..done].count_of(other)
          + if is_reject(steps, other) { all[..position].count_of(other) } else { 0 }
    }

    if steps[at].event.kind is :reject {
      arranged.push(at)
    } else {
      arranged.push(others[done])
      done += 1
    }
  }

  arranged + others[done..]
}

spec fn is_reject(steps: [Step], at: Size) -> Bool { steps.get(at)?.event.kind is :reject }

// Where each of the firm's identifiers first appears among the chosen steps.
fn first_positions(steps: [Step], chosen: [Size]) -> Map<Text, Size> {
  var positions = Map<Text, Size>()
  for position, at in reverse chosen {
    if steps[at].event.id is some(id) { positions[id] = position }
  }

  positions
}

fn position_of(event: Event, positions: Map<Text, Size>) -> Size? { positions.get(try event.id) }

// The first report in a queue, and whether some link has others before it.
data Head { event: read Event, has_to_wait: Bool }

// Each link's own order is kept, and the exchange's clock decides between the links. Within one
// tick of that clock, the next report is the one that carries on from the running filled quantity.
// If a fill fits as well as a backdated correction, the correction is first, or it wouldn't fit
// again.
fn merge_links(steps: [Step], answers: [Size], order: LinkOrder, timing: Timing) -> List<Size> {
  claim every at: Size { result.count_of(at) == answers.count_of(at) }

  traded = traded_quantities(steps)
  var queues = link_queues(steps, answers, order, timing), merged = List<Size>(), filled: i128 = 0
  var passed = [0, 0]  // How many of each link's reports have been merged.
  var unconfirmed = Set.of(steps.filter_map(step => confirmed_id(step.event)))
  loop {
    invariant every at: Size {
      merged.count_of(at) + queues.sum(queue => queue.items().count_of(at)) == answers.count_of(at)
    }

    queues.retain(queue => not queue.is_empty())
    heads = queues.map(queue => {
      event = steps[queue[0]].event
      has_to_wait = Link.all.any(link => (order.position(event, link) else 0) > passed[Int(link)])
      Head { event, has_to_wait }
    })

    next = heads.find_min_by(head => {
      Head { event, has_to_wait } = head
      is_later =
        heads.any(other => other.has_to_wait == has_to_wait and timing.shows(other.event, event))
      before = filled_before(event, traded) else filled
      (has_to_wait, is_later, before != filled, before, stage(event, unconfirmed), event.happened)
    }) else return merged

    at = queues[next].pop_front() else panic("empty queues were removed")
    merged.push(at)
    for link in Link.all {
      if order.position(steps[at].event, link) is not none { passed[Int(link)] += 1 }
    }

    if confirmed_id(steps[at].event) is some(id) { _ = unconfirmed.swap_remove(id) }
    if steps[at].event.action is :report(report) and report.filled is some(total) { filled = total }
  }
}

// Resends that have lost their place in a link's order get queues of their own, one for each kind
// of time that they're known by.
fn link_queues(
  steps: [Step],
  answers: [Size],
  order: LinkOrder,
  timing: Timing,
) -> List<Deque<Size>> {
  claim every at: Size {
    result.sum(queue => queue.items().count_of(at)) == answers.count_of(at)
  }

  as_sent = answers.sorted_by(at => {
    event = steps[at].event
    position = if order.link_for(event) is some(link) { order.position(event, link) } else { none }
    (position else 0, timing.time(event), event.stamp.number)
  })

  var queues = Map<(Link, Basis?), Deque<Size>>()
  for done, at in as_sent {
    invariant every other: Size {
      queues.values().sum(queue => queue.items().count_of(other)) == as_sent[..done].count_of(other)
    }

    event = steps[at].event
    link = order.link_for(event)
    basis: Basis? = if link is none { timing.basis(event) } else { none }
    queues.get_or_insert((link else event.stamp.place.link, basis), Deque()).push_back(at)
  }

  queues.values()
}

fn traded_quantities(steps: [Step]) -> Map<Text, Int> {
  var traded = Map<Text, Int>()
  for step in steps {
    if step.event.action is :report(report)
        and report.effect is :execution(:fill(id, trade) | :correction(id, _, trade)) {
      traded[id] = trade.quantity
    }
  }

  traded
}

// The filled quantity that the exchange must have had just before this event, if it can be told.
fn filled_before(event: Event, traded: Map<Text, Int>) -> i128? {
  :report(report) = event.action else return none
  after = i128(try report.filled)
  :execution(execution) = report.effect else return after
  match execution {
    :fill(_, trade) => after - trade.quantity
    :correction(_, target, trade) => after - trade.quantity + (try traded.get(target))
    :bust(_, target) => after + (try traded.get(target))
  }
}

// The identifier that an order takes on at this event, if it confirms an amendment.
fn confirmed_id(event: Event) -> Text? {
  :amendment(id) = try provides(event) else return none
  id
}

// Breaks the remaining ties. A report that changes the order follows those that may show it as it
// was. An execution is last, since the others show the total before it.
fn stage(event: Event, unconfirmed: Set<Text>) -> Int {
  :report(report) = event.action else return 2
  in_force = if report.effect is :replaced { event.previous_id } else { event.id }
  is_early = in_force is some(id) and unconfirmed.has(id)
  match report.effect {
    :pending => 0
    :accepted => 1
    :status | :restated | :replaced if is_early => 5  // The amendment that it builds on goes first.
    :status => 2
    :restated => 3
    :replaced => 4
    :ended(_) | :rejected(_) => 6
    :execution(_) => 7
  }
}

// Something that one report brings about, and that another builds on.
type Cause = execution(id: Text) | amendment(id: Text)

fn provides(event: Event) -> Cause? {
  :report(report) = event.action else return none
  match report.effect {
    :execution(:fill(id, _) | :correction(id, _, _)) => :execution(id)
    :replaced if needs(event) is not none => :amendment(try event.id)
    else => none
  }
}

fn needs(event: Event) -> Cause? {
  :report(report) = event.action else return none
  match report.effect {
    :execution(:correction(_, target, _) | :bust(_, target)) => :execution(target)
    :replaced if event.previous_id != event.id => :amendment(try event.previous_id)
    else => none
  }
}

// Whatever the clocks say, a correction follows its fill, and an amendment the one that it amends.
fn after_causes(steps: [Step], answers: [Size]) -> List<Size> {
  claim every at: Size { result.count_of(at) == answers.count_of(at) }

  var to_come = Set.of(answers.filter_map(at => provides(steps[at].event)))
  var waiting = Map<Cause, List<Size>>(), arranged = List<Size>()
  for done, at in answers {
    invariant every other: Size {
      arranged.count_of(other) + waiting.values().sum(held => held.count_of(other))
        == answers[..done].count_of(other)
    }

    if needs(steps[at].event) is some(cause) and to_come.has(cause) {
      waiting.get_or_insert(cause, []).push(at)
      continue
    }

    var next = arranged.size
    arranged.push(at)
    while next < arranged.size {
      invariant every other: Size {
        arranged.count_of(other) + waiting.values().sum(held => held.count_of(other))
          == answers[..done + 1].count_of(other)
      }

      if provides(steps[arranged[next]].event) is some(cause) {
        _ = to_come.swap_remove(cause)
        if waiting.swap_remove(cause) is some(released) { arranged.extend(released) }
      }

      next += 1
    }
  }

  circular = waiting.values()
  for done, group in circular {
    invariant every other: Size {
      arranged.count_of(other) + circular[done..].sum(held => held.count_of(other))
        == answers.count_of(other)
    }

    arranged.extend(group)
  }

  arranged
}

// The firm's clock may be ahead of the exchange's, so a request is moved up to precede its answer.
fn interleave(steps: [Step], requests: [Size], answers: [Size], timing: Timing) -> List<Size> {
  claim every at: Size {
    result.count_of(at) == requests.count_of(at) + answers.count_of(at)
  }

  positions = first_positions(steps, requests)
  var arranged = List<Size>(), done = 0
  for position, at in answers {
    invariant every other: Size {
      arranged.count_of(other)
        == requests[..done].count_of(other) + answers[..position].count_of(other)
    }

    answer = steps[at].event
    answered = position_of(answer, positions) else -1
    while done < requests.size {
      request = steps[requests[done]].event
      is_due = done <= answered
        or request.action is :new_order(_)
        or request.happened < timing.time(answer)
      if not is_due { break }
      arranged.push(requests[done])
      done += 1
    }

    arranged.push(at)
  }

  arranged + requests[done..]
}
