// Rejections and copies change nothing in a history, but what they say may show that it's wrong.
import ./doubts { Doubt }
import ./events { Event, Place, Progress }
import ./histories { Entry }
import ./values { Quantity }

pub fn doubts(entries: [Entry]) -> List<Doubt> {
  claim result.all(doubt => doubt is not :gap(_) | :broke_off(_))

  unseen_progress(entries) + unseen_totals(entries) + second_orders(entries) + shared_ids(entries)
}

fn shared_ids(entries: [Entry]) -> List<Doubt> {
  claim result.all(doubt => doubt is :shared_id(_))

  ids = entries.filter_map(entry => contested_id(entry.step.event))
  Set.of(ids).keys().map(id => Doubt.shared_id(id))
}

fn contested_id(event: Event) -> Text? {
  match try event.contested {
    :client_id => event.id
    :exchange_id => event.exchange_id
  }
}

// The exchange says that the order has got further than it ever does from that row on.
fn unseen_progress(entries: [Entry]) -> List<Doubt> {
  claim result.all(doubt => doubt is :unseen_progress(_, _))

  var found = List<Doubt>(), has_fills = false, is_finished = false
  for entry in reverse entries {
    has_fills = has_fills or entry.filled > 0
    is_finished = is_finished or entry.open is none | some(0)
    for event in entry.step.events() {
      progress = event.progress else continue
      is_reached = if progress is :finished { is_finished } else { has_fills }
      if not is_reached and not is_compared(entry.step.event, progress) {
        found.push(:unseen_progress(event.stamp.place, progress))
      }
    }
  }

  found.reversed()
}

// A report that backs its status with a figure is checked by that figure.
fn is_compared(event: Event, progress: Progress) -> Bool {
  :report(report) = event.action else return false
  figure = if progress is :finished { report.open } else { report.filled }
  event.progress == progress and figure is not none and report.effect is not :rejected(_)
}

// A copy may carry the order's later total, but the order has to have had it.
fn unseen_totals(entries: [Entry]) -> List<Doubt> {
  claim result.all(doubt => doubt is :unseen_total(_, _))

  totals = Set.of(entries.map(entry => entry.filled))
  var found = List<Doubt>()
  for entry in entries {
    for event in entry.step.events() {
      total = stated_total(event) else continue
      if total > 0 and not totals.has(total) and compared_total(entry.step.event) != total {
        found.push(:unseen_total(event.stamp.place, total))
      }
    }
  }

  found
}

fn stated_total(event: Event) -> Quantity? {
  if event.action is :report(report) { report.filled } else { none }
}

fn compared_total(event: Event) -> Quantity? {
  :report(report) = event.action else return none
  if report.effect is :rejected(_) { none } else { report.filled }
}

// An order that's carried over to another day may be accepted again under a new OrderID.
fn second_orders(entries: [Entry]) -> List<Doubt> {
  claim result.all(doubt => doubt is :second_order(_, _))

  var found = List<Doubt>(), accepted = Map<Text?, (Text, Place)>()
  for entry in entries {
    for event in entry.step.events() {
      :report(report) = event.action else continue
      if report.ending is :done_for_day { accepted.clear() }
      if report.effect is not :accepted { continue }
      own = event.exchange_id else continue
      (first, place) = accepted.get_or_insert(event.id, (own, event.stamp.place))
      if first != own { found.push(:second_order(place, event.stamp.place)) }
    }
  }

  found
}
