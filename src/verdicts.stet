// What the statement shows about one order.
import ./differences { Difference }
import ./events { Event }
import ./histories { History }
import ./matches { Matches }

pub type Verdict =
  | no_remark  // There's no statement, or it agrees with an order that wasn't in doubt.
  | differs(List<Difference>)
  | confirmed
  | unconfirmed(line: Int)  // That row has no order, and may be this one's.

// `at` is the order's position among those that were matched.
pub fn judge(history: History, at: Size, matched: Matches) -> Verdict {
  found = differences.find(history.order.ledger, matched.by_order[at])
  if not found.is_empty() { return :differs(found) }
  if not history.is_uncertain() { return :no_remark }
  stray = if awaits_answer(history) {
    matched.strays.first()
  } else {
    matched.first_stray_of(history.exchange_ids())
  }

  if stray is some(row) { :unconfirmed(row.line) } else { :confirmed }
}

// The lost answer may have had an OrderID that the logs never show. A request that can't be used
// isn't followed by its order, so its answer is looked for here.
fn awaits_answer(history: History) -> Bool {
  answered = Set.of(history.entries.filter_map(entry => answered_id(entry.step.event)))
  history.doubts.any(doubt => doubt is :unanswered(_))
    or history.entries.any(
      entry => unusable_request(entry.step.event) is some(id) and not answered.has(id)
    )
}

fn answered_id(event: Event) -> Text? {
  match event.action {
    :refusal => event.id
    :report(report) if report.effect is not :pending | :status => event.id
    else => none
  }
}

// A cancel reject that can't be used looks the same, and is taken for one.
fn unusable_request(event: Event) -> Text? {
  if event.action is :unreadable(_) and not event.is_execution_report { event.id } else { none }
}
