// Counts how often each of one order's requests was sent, and how often it was refused.
import ./events { Link, Place, SequenceNumber, Stamp }
import ./steps { Step }
import ./values { Time }

// One request's sendings, oldest first, and its number of refusals.
pub data Tally { sent: List<Stamp>, refusals: Int }

// Takes the steps of a request and its answers.
pub fn Tally.of(steps: [read Step]) -> Tally {
  requests = steps.filter(step => step.event.kind.is_request()).flat_map(step => stamps(step))
  took_both = Link.all.all(link => requests.any(stamp => stamp.place.link == link))
  Tally {
    sent: first_copies(requests, stamp => stamp.has_poss_dup()),
    refusals: steps.sum(step => refusals_in(step, took_both)),
  }
}

// A refusal with no ExecID shares its step with any other that says the same. Unless the request
// took both links, one link's refusals may be copies of the other's, whatever their numbers.
fn refusals_in(step: Step, took_both: Bool) -> Int {
  if not step.event.is_refusal() { return 0 }
  if step.event.action is :report(report) and report.execution_id is not none { return 1 }
  all = stamps(step)
  if took_both { return first_copies(all, stamp => stamp.is_resend()).size }
  counts = Link.all.map(link => {
    first_copies(all.filter(stamp => stamp.place.link == link), stamp => stamp.is_resend()).size
  })

  max(counts[0], counts[1])
}

fn stamps(step: Step) -> List<Stamp> { step.events().map(event => event.stamp) }

// One stamp for each message. A repeat only counts in place of an original that isn't in the logs.
fn first_copies(take all: List<Stamp>, is_repeat: fn(Stamp) -> Bool) -> List<Stamp> {
  if all.size < 2 { return all }
  all.sort_by(stamp => (stamp.transmitted, is_repeat(stamp)))
  var found = List<Stamp>(), headers = Set<(u32, SequenceNumber, Time, Bool)>()
  var numbers = Set<SequenceNumber>(), times = Set<Time>()
  for stamp in all {
    header = (stamp.route_hash, stamp.number, sent_at(stamp), stamp.keeps_place())
    may_be_seen =
      stamp.sent >= stamp.transmitted or numbers.has(stamp.number) or times.has(stamp.sent)
    if headers.has(header) or (is_repeat(stamp) and may_be_seen and not found.is_empty()) {
      continue
    }

    found.push(stamp)
    headers.add(header)
    numbers.add(stamp.number)
    times.extend([stamp.sent, sent_at(stamp)])
  }

  found.sorted_by(stamp => sent_at(stamp))
}

// A sending with PossResend may give the time of the one before it as its OrigSendingTime.
pub fn sent_at(sending: Stamp) -> Time {
  if sending.has_poss_dup() { sending.sent } else { sending.transmitted }
}

// The firm's clock may be ahead, so the lines outrank the clocks.
pub fn precedes(sending: Stamp, refusal: Stamp) -> Bool {
  if sending.place.link == refusal.place.link
      and not (sending.has_poss_dup() or refusal.is_resend()) {
    sending.place.line < refusal.place.line
  } else {
    sent_at(sending) <= refusal.sent
  }
}

// What the tallies show about the requests that were refused. A refusal is known by its first
// place.
pub data Sendings {
  outstanding: Set<Text> = Set(),     // These were sent more often than they were refused.
  copy_refusals: Set<Place> = Set(),  // These came after a sending that no refusal is left for.
  // These may be for a copy, even if the request was accepted.
  unclear_refusals: Set<Place> = Set(),
}

pub fn Sendings.of(steps: [Step]) -> Sendings {
  var found = Sendings {}
  for id, own in refused_requests(steps) {
    tally = Tally.of(own)
    extra = tally.sent.get(tally.refusals)
    if extra is not none { found.outstanding.add(id) }

    // A resend is no sending, but a session or business reject may still be for just that.
    is_resent = own.any(
      step => step.event.is_usable_request()
        and step.copies.any(other => other.stamp.has_poss_dup())
    )
    for step in own {
      if not step.event.is_refusal() { continue }
      place = step.event.stamp.place
      if extra is some(sending) and precedes(sending, step.first_sent()) {
        found.copy_refusals.add(place)
      }

      if tally.sent.size > 1 or (is_resent and step.event.kind is :reject) {
        found.unclear_refusals.add(place)
      }
    }
  }

  found
}

// The steps under each ClOrdID that was refused. A rejection with no ClOrdID is the new order's,
// and a change that keeps the new order's is left out.
fn refused_requests(steps: [Step]) -> Map<Text, List<read Step>> {
  var found = Map<Text, List<read Step>>()
  if not steps.any(step => step.event.is_refusal()) { return found }
  placed = steps.first_where(step => step.event.kind is :new_order)?.event.id
  for step in steps {
    event = step.event
    if not (event.kind.is_request() or event.is_refusal()) { continue }
    id = event.id else placed else continue
    is_of_change = event.kind is :amendment | :cancel
      or event.action is :change_refusal
      or (event.id is none and event.previous_id is not none)
    if not (is_of_change and id == placed) { found.get_or_insert(id, []).push(step) }
  }

  found.retain((_, own) => own.any(step => step.event.is_refusal()))
  found
}
