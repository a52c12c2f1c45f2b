// What the statement shows about one order.
import ./differences { Difference }
import ./events { Event }
import ./histories { History }
import ./matches { Matches }
import ./statement { Row }

pub type Verdict =
  | no_remark  // There's no statement, or it agrees with an order that wasn't in doubt.
  | differs(List<Difference>)
  | confirmed
  | unconfirmed(line: Int)  // That row has no order, and may be this one's.

// `at` is the order's position among those that were matched.
pub fn judge(history: History, at: Size, matched: Matches) -> Verdict {
  spec agrees = differences.pair_off(history.order.ledger, matched.by_order[at])
  claim (result is :differs(_)) == not agrees
  claim if result is :differs(all) {
    all == differences.find(history.order.ledger, matched.by_order[at])
  }

  // An uncertain order that agrees is confirmed, or else names the first row that may be its own.
  claim (result is :confirmed | :unconfirmed(_)) == (agrees and not history.doubts.is_empty())
  claim if result is :confirmed { not matched.strays.any(row => may_own(history, row)) }
  claim if result is :unconfirmed(line) {
    matched.strays.first_where(row => may_own(history, row))?.line == line
  }

  found = differences.find(history.order.ledger, matched.by_order[at])
  if not found.is_empty() { return :differs(found) }
  if not history.is_uncertain() { return :no_remark }
  stray = if awaits_answer(history) {
    matched.strays.first()
  } else {
    matched.first_stray_of(history.exchange_ids())
  }

  if stray is some(row) { :unconfirmed(row.line) } else { :confirmed }
}

spec fn may_own(history: History, row: Row) -> Bool {
  history.entries.any(entry => entry.step.event.exchange_id == row.exchange_id)
    or awaits_answer(history)
}

// The lost answer may have had an OrderID that the logs never show. A request that can't be used
// isn't followed by its order, so its answer is looked for here.
fn awaits_answer(history: History) -> Bool {
  claim if history.doubts.any(doubt => doubt is :unanswered(_)) { result }

  answered = Set.of(history.entries.filter_map(entry => answered_id(entry.step.event)))
  history.doubts.any(doubt => doubt is :unanswered(_))
    or history.entries.any(
      entry => id_needing_answer(entry.step.event) is some(id) and not answered.has(id)
    )
}

fn answered_id(event: Event) -> Text? {
  match event.action {
    :change_refusal => event.id
    :report(report) if report.effect is not :pending | :status => event.id
    else => none
  }
}

// The ClOrdID of a request or a cancel reject that can't be used. Either leaves an answer to find.
fn id_needing_answer(event: Event) -> Text? {
  if event.action is :unreadable(_) and event.kind is not :execution_report {
    event.id
  } else {
    none
  }
}
