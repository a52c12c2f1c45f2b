// Puts one order's steps in the order that they happened.
import ./events { Event, Link }
import ./steps { Step }

// Returns the position of every step, once each.
pub fn arrange(steps: [Step]) -> List<Size> {
  var requests = List<Size>(), answers = List<Size>()
  for at, step in steps {
    if step.event.is_request() { requests.push(at) } else { answers.push(at) }
  }

  requests.sort_by(at => {
    event = steps[at].event
    (event.action is not :new_order(_), event.happened, event.stamp.number)
  })

  interleave(steps, requests, after_causes(steps, merge_links(steps, answers)))
}

// Each link's own order is kept, and the exchange's clock decides between the links. Within one
// tick of that clock, the next report is the one that carries on from the running filled quantity.
fn merge_links(steps: [Step], answers: [Size]) -> List<Size> {
  traded = traded_quantities(steps)
  var queues = link_queues(steps, answers), merged = List<Size>(), filled: i128 = 0
  loop {
    queues.retain(queue => not queue.is_empty())
    next = queues.find_min_by(queue => {
      event = steps[queue[0]].event
      before = filled_before(event, traded) else filled
      (event.happened, before != filled, before, stage(event))
    }) else return merged

    at = queues[next].pop_front() else panic("empty queues were removed")
    merged.push(at)
    if steps[at].event.action is :report(report) and report.filled is some(total) { filled = total }
  }
}

// Resends have queues of their own, since they come later than their place in the story.
fn link_queues(steps: [Step], answers: [Size]) -> List<Deque<Size>> {
  as_sent = answers.sorted_by(at => {
    event = steps[at].event
    (if event.stamp.is_resend { event.happened } else { event.stamp.sent }, event.stamp.number)
  })

  var queues = Map<(Link, Bool), Deque<Size>>()
  for at in as_sent {
    stamp = steps[at].event.stamp
    queues.get_or_insert((stamp.place.link, stamp.is_resend), Deque()).push_back(at)
  }

  queues.values()
}

fn traded_quantities(steps: [Step]) -> Map<Text, Int> {
  var traded = Map<Text, Int>()
  for step in steps {
    if step.event.action is :report(report)
        and report.effect is :execution(:fill(id, trade) | :correction(id, _, trade)) {
      traded[id] = trade.quantity
    }
  }

  traded
}

// The filled quantity that the exchange must have had just before this event, if it can be told.
fn filled_before(event: Event, traded: Map<Text, Int>) -> i128? {
  :report(report) = event.action else return none
  after = i128(try report.filled)
  :execution(execution) = report.effect else return after
  match execution {
    :fill(_, trade) => after - trade.quantity
    :correction(_, target, trade) => after - trade.quantity + (try traded.get(target))
    :bust(_, target) => after + (try traded.get(target))
  }
}

// Breaks the remaining ties. An execution is last, since the others show the total before it.
fn stage(event: Event) -> Int {
  :report(report) = event.action else return 2
  match report.effect {
    :pending => 0
    :accepted => 1
    :replaced | :restated | :status => 2
    :ended(_) | :rejected(_) => 3
    :execution(_) => 4
  }
}

// Something that one report brings about, and that another builds on.
type Cause = execution(id: Text) | amendment(id: Text)

fn provides(event: Event) -> Cause? {
  :report(report) = event.action else return none
  match report.effect {
    :execution(:fill(id, _) | :correction(id, _, _)) => :execution(id)
    :replaced if needs(event) is not none => :amendment(try event.id)
    else => none
  }
}

fn needs(event: Event) -> Cause? {
  :report(report) = event.action else return none
  match report.effect {
    :execution(:correction(_, target, _) | :bust(_, target)) => :execution(target)
    :replaced if event.previous_id != event.id => :amendment(try event.previous_id)
    else => none
  }
}

// Whatever the clocks say, a correction follows its fill, and an amendment the one that it amends.
fn after_causes(steps: [Step], answers: [Size]) -> List<Size> {
  var to_come = Set.of(answers.filter_map(at => provides(steps[at].event)))
  var waiting = Map<Cause, List<Size>>(), arranged = List<Size>()
  for at in answers {
    if needs(steps[at].event) is some(cause) and to_come.has(cause) {
      waiting.get_or_insert(cause, []).push(at)
      continue
    }

    var next = arranged.size
    arranged.push(at)
    while next < arranged.size {
      if provides(steps[arranged[next]].event) is some(cause) {
        _ = to_come.swap_remove(cause)
        if waiting.swap_remove(cause) is some(released) { arranged.extend(released) }
      }

      next += 1
    }
  }

  for _, circular in waiting { arranged.extend(circular) }
  arranged
}

// The firm's clock may be ahead of the exchange's, so a request is moved up to precede its answer.
fn interleave(steps: [Step], requests: [Size], answers: [Size]) -> List<Size> {
  var positions = Map<Text, Size>()
  for position, at in reverse requests {
    if steps[at].event.id is some(id) { positions[id] = position }
  }

  var arranged = List<Size>(), done = 0
  for at in answers {
    answer = steps[at].event
    answered = if answer.id is some(id) { positions.get(id) else -1 } else { -1 }
    while done < requests.size {
      request = steps[requests[done]].event
      is_due =
        done <= answered or request.action is :new_order(_) or request.happened < answer.happened
      if not is_due { break }
      arranged.push(requests[done])
      done += 1
    }

    arranged.push(at)
  }

  arranged + requests[done..]
}
