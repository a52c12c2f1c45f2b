// Counts how often each of one order's requests was sent, and how often it was refused.
import ./events { Link, Place, SequenceNumber, Stamp }
import ./steps { Step }
import ./values { Time }

// One request's sendings, oldest first, and its number of refusals.
pub data Tally { sent: List<Stamp>, refusals: Int }

// Takes the steps of a request and its answers.
pub fn Tally.of(steps: [read Step]) -> Tally {
  requests = steps.filter(step => step.event.kind.is_request()).flat_map(step => stamps(step))
  took_both = Link.all.all(link => requests.any(stamp => stamp.place.link == link))
  Tally {
    sent: first_copies(requests, stamp => stamp.is_duplicate),
    refusals: steps.sum(step => refusals_in(step, took_both)),
  }
}

// A refusal with no ExecID shares its step with any other that says the same. Unless the request
// took both links, one link's refusals may be copies of the other's, whatever their numbers.
fn refusals_in(step: Step, took_both: Bool) -> Int {
  if not step.event.is_refusal() { return 0 }
  if step.event.action is :report(report) and report.execution_id is not none { return 1 }
  all = stamps(step)
  if took_both { return first_copies(all, stamp => stamp.is_resend).size }
  counts = Link.all.map(link => {
    first_copies(all.filter(stamp => stamp.place.link == link), stamp => stamp.is_resend).size
  })

  max(counts[0], counts[1])
}

fn stamps(step: Step) -> List<Stamp> { step.events().map(event => event.stamp) }

// One stamp for each message. A repeat only counts in place of an original that isn't in the logs.
fn first_copies(take all: List<Stamp>, is_repeat: fn(Stamp) -> Bool) -> List<Stamp> {
  if all.size < 2 { return all }
  all.sort_by(stamp => (stamp.transmitted, is_repeat(stamp)))
  var found = List<Stamp>(), headers = Set<(u32, SequenceNumber, Time, Bool)>()
  var numbers = Set<SequenceNumber>(), times = Set<Time>()
  for stamp in all {
    header = (stamp.route_hash, stamp.number, sent_at(stamp), stamp.keeps_place)
    may_be_seen =
      stamp.sent >= stamp.transmitted or numbers.has(stamp.number) or times.has(stamp.sent)
    if headers.has(header) or (is_repeat(stamp) and may_be_seen and not found.is_empty()) {
      continue
    }

    found.push(stamp)
    headers.add(header)
    numbers.add(stamp.number)
    times.extend([stamp.sent, sent_at(stamp)])
  }

  found.sorted_by(stamp => sent_at(stamp))
}

// A sending with PossResend may give the time of the one before it as its OrigSendingTime.
pub fn sent_at(sending: Stamp) -> Time {
  if sending.is_duplicate { sending.sent } else { sending.transmitted }
}

// The firm's clock may be ahead, so the lines outrank the clocks.
pub fn precedes(sending: Stamp, refusal: Stamp) -> Bool {
  if sending.place.link == refusal.place.link and not (sending.is_duplicate or refusal.is_resend) {
    sending.place.line < refusal.place.line
  } else {
    sent_at(sending) <= refusal.sent
  }
}

// What the tallies show about the requests that were refused.
pub data Sendings {
  outstanding: Set<Text> = Set(),     // These were sent more often than they were refused.
  copy_refusals: Set<Place> = Set(),  // These came after a sending that no refusal is left for.
}

pub fn Sendings.of(steps: [Step]) -> Sendings {
  var found = Sendings {}
  for id, own in refused_requests(steps) {
    tally = Tally.of(own)
    extra = tally.sent.get(tally.refusals) else continue
    found.outstanding.add(id)
    for step in own {
      if step.event.is_refusal() and precedes(extra, step.first_sent()) {
        found.copy_refusals.add(step.event.stamp.place)
      }
    }
  }

  found
}

// The steps under each ClOrdID that was refused. A change that keeps the new order's is left out.
fn refused_requests(steps: [Step]) -> Map<Str, List<read Step>> {
  var found = Map<Str, List<read Step>>()
  for step in steps {
    if step.event.is_refusal() and step.event.id is some(id) { found[id] = [] }
  }

  if found.is_empty() { return found }
  placed = steps.first_where(step => step.event.kind is :new_order)?.event.id
  for step in steps {
    id = step.event.id else continue
    is_of_change = step.event.kind is :amendment | :cancel or step.event.action is :refusal
    if is_of_change and id == placed { continue }
    if edit found.get(id) is some(own) { own.push(step) }
  }

  found.retain((_, own) => own.any(step => step.event.is_refusal()))
  found
}
