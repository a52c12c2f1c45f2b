// Ways to compare the report on a drawn day with what truly happened.
import ./main { with_tool }
import ./market { Trace, TrueOrder }
import ./numbered_day { NumberedDay, TrueGap }
import ./plain_sendings
import ./tool { run }

// The one history that lists the order's first identifier.
pub fn history_of(order: TrueOrder, output: Str) -> Text {
  found = output.split_text("\n\n").filter(text => {
    text.contains("identifiers: {order.name},") or text.contains("identifiers: {order.name};")
  })

  expect found.size == 1
  found[0]
}

// A refused order stays open if its refusal is taken for that of a second copy.
pub fn is_left_open(history: Str, order: TrueOrder, unanswered: Set<Text>) -> Bool {
  unanswered.has(order.name) and history.contains("second copy of {order.name} rejected")
}

// Nothing follows the final line unless the order is flagged, or a sending has no answer.
pub fn expect_true_ending(
  history: Str,
  order: TrueOrder,
  seen: Trace,
  unanswered: Set<Text> = Set(),
) {
  reasons = ([order.name] + order.requests)
    .filter(id => unanswered.has(id))
    .map(id => "  uncertain: the request for {id} has no answer")
  for reason in reasons { expect history.lines().has(reason) }
  if is_left_open(history, order, unanswered) {
    expect history.lines().has("  final: 100 at 10.00, filled 0, open 100")
    return
  }

  if seen.may_have_tie() and history.contains(" may have come before ") { return }
  final =
    "final: {order.quantity} at {order.price}.00, filled {order.filled()}, open {order.open()}"
  expect history.lines().has("  {final}")
  if not seen.is_ambiguous() {
    expect history.lines().last_where(text => not reasons.has(text)) == "  {final}"
  }
}

pub fn expect_true_endings(orders: [TrueOrder], microwave: [Text], fiber: [Text]) {
  unanswered = plain_sendings.unanswered(orders, microwave, fiber)
  with_tool(() => {
    result = run(microwave, fiber)
    for order in orders {
      expect_true_ending(history_of(order, result.stdout), order, Trace {}, unanswered)
    }

    expect result.exit_code == if unanswered.is_empty() { 0 } else { 1 }
    expect result.stdout.ends_with("Gaps: 0\nUnreadable lines: 0\n")
  })
}

pub fn expect_listed(lost: [TrueGap], output: Str) {
  listed = output.lines().filter(text => text.starts_with("  message"))
  expect listed.sorted().join("\n") == lost.map(gap => "  {gap.description}").sorted().join("\n")
}

pub const unheard = "  uncertain: nothing was heard of it after a session broke off at "

// The history has that reason once, after its others, if there's such a break, and otherwise not.
pub fn expect_break(history: Str, place: Text?) {
  reasons = history.lines().filter(text => text.starts_with("  uncertain: "))
  expect reasons.count(text => text.starts_with(unheard)) == Int(place is not none)
  if place is some(first) { expect reasons.last() == "{unheard}{first}" }
}

pub fn expect_true_marks(day: NumberedDay) {
  breaks = day.orders.map(span => if span.end is none {
    day.first_break_since(span.reported)
  } else {
    none
  })

  with_tool(() => {
    result = run(day.logs[0], day.logs[1])
    expect_listed(day.gaps, result.stdout)
    expect result.exit_code
      == if day.gaps.is_empty() and breaks.all(place => place is none) { 0 } else { 1 }
    histories = result.stdout.split_text("\n\n").list()
    for at, span in day.orders {
      history = histories.first_where(text => text.starts_with("Order {span.order}:"))
        else panic("it has a history")
      expect_break(history, breaks[at])
      end = span.end else Int.max_value()
      is_marked = result.stdout.contains("  {span.order}: it was open during a gap")
      if day.gaps.any(gap => span.start < gap.until and gap.from < end) { expect is_marked }
      if day.gaps.all(gap => span.start > gap.until or gap.from > end) { expect not is_marked }
    }
  })
}

pub fn places_in(text: Str) -> List<Text> {
  found = text.words().filter(word => word.starts_with("microwave:") or word.starts_with("fiber:"))
  found.map(word => Text(word)).sorted()
}
