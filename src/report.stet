// Writes a history as text.
import printf
import unicode
import ./differences { Difference }
import ./events { Event, Execution, Report, Terms, Trade }
import ./figures { Disagreement }
import ./histories { Entry, History }
import ./statement { Row, line_name }
import ./verdicts { Verdict }

pub fn history_text(history: History, verdict: Verdict = :no_remark) -> Text {
  var lines: List<Text> = [identifiers_line(history)]
  lines.extend(entries_table(history.entries).lines().map(line => Text(line)))
  lines.push(final_line(history))
  for doubt in history.doubts { lines.push("uncertain: {doubt.description()}") }
  for each in history.disagreements() { lines.push("disagrees: {disagreement_text(each)}") }
  lines.append(verdict_lines(verdict))

  var text = printable_line(heading(history) + verdict_mark(verdict))
  for line in lines { text.add("  " + printable_line(line)) }
  text
}

// A log may hold anything, including a terminal's escape codes.
pub fn printable_line(line: Str) -> Text { printf.replace_control_chars(line) + "\n" }

fn heading(history: History) -> Text {
  var text = "Order {history.name()}:"
  if first_stated(history, event => event.side) is some(side) { text.add(" {side_name(side)}") }
  text.add(" {first_stated(history, event => event.symbol) else "?"}, {state(history)}")
  if history.is_uncertain() { text.add(" [UNCERTAIN]") }
  if not history.disagreements().is_empty() { text.add(" [DISAGREES]") }
  text
}

table verdict_mark(verdict: Verdict) -> Str {
  :no_remark      => ""
  :differs(_)     => " [STATEMENT DIFFERS]"
  :confirmed      => " [FILLS CONFIRMED]"
  :unconfirmed(_) => ""
}

fn first_stated(history: History, part: fn(Event) -> Text?) -> Text? {
  for entry in history.entries {
    if part(entry.step.event) is some(text) { return text }
  }

  none
}

fn side_name(code: Str) -> Text {
  match code {
    "1" => "buy"
    "2" => "sell"
    "5" | "6" => "sell short"
    else => "side {code}"
  }
}

fn state(history: History) -> Str {
  filled = history.order.ledger.filled
  if history.order.terms.quantity is some(quantity) and filled > 0 and filled >= quantity {
    return if filled == quantity { "filled" } else { "overfilled" }
  }

  if history.order.ending is some(ending) { return ending.text }
  if filled > 0 { "partly filled" } else { "open" }
}

fn identifiers_line(history: History) -> Text {
  "identifiers: {listed(history.ids())}; at the exchange: {listed(history.exchange_ids())}"
}

fn listed(ids: [Text]) -> Text {
  if ids.is_empty() { "none" } else { ids.join(", ") }
}

fn entries_table(entries: [Entry]) -> Text {
  var rows: List<List<Text>> = [["time", "quantity", "price", "filled", "event", "seen at"]]
  for entry in entries {
    event = entry.step.event
    places = entry.step.events().map(each => each.stamp.place)
    rows.push([
      event.happened.text(),
      quantity_text(entry.terms),
      price_text(entry.terms),
      "{entry.filled}",
      entry_text(entry) + if event.text is some(text) { " \"{text}\"" } else { "" },
      places.map(place => place.text()).join(" "),
    ])
  }

  unicode.format_table(rows, [:left, :right, :right, :right])
}

fn entry_text(entry: Entry) -> Text {
  event = entry.step.event
  id = event.id else "?"
  match entry.meaning {
    :as_stated => event_text(event)
    :not_applied => "{event_text(event)} (not applied)"
    :order_rejected => "rejected"
    :amendment_rejected => "amendment {id} rejected"
    :cancel_rejected => "cancel {id} rejected"
    :unknown_request_rejected => "request {id} rejected"
    :duplicate_rejected => "second copy of {id} rejected"
  }
}

fn event_text(event: Event) -> Text {
  id = event.id else "?"
  match event.action {
    :new_order(_) => "sent as {id}"
    :amend(terms) => "amendment {id} sent: {quantity_text(terms)} at {price_text(terms)}"
    :cancel => "cancel {id} sent"
    :change_refusal => "request {id} rejected"
    :report(report) => report_text(report, id)
    :unreadable(_) => "unreadable message"
  }
}

fn report_text(report: Report, id: Str) -> Text {
  match report.effect {
    :accepted => "accepted"
    :execution(execution) => execution_text(execution)
    :replaced => "amended as {id}"
    :restated => "restated by the exchange"
    :ended(ending) => ending.text
    :rejected(_) => "rejected"
    :pending => "{id} pending"
    :status => "status report"
  }
}

fn execution_text(execution: Execution) -> Text {
  match execution {
    :fill(id, trade) => "fill {id}: {trade_text(trade)}"
    :correction(id, target, trade) => "fill {target} corrected by {id}: {trade_text(trade)}"
    :bust(id, target) => "fill {target} canceled by {id}"
  }
}

fn trade_text(trade: Trade) -> Text { "{trade.quantity} at {trade.price.text}" }

fn quantity_text(terms: Terms) -> Text { "{terms.quantity else return "?"}" }

fn price_text(terms: Terms) -> Text {
  match terms.price else return "?" {
    :market => "market"
    :at(price) => price.text
  }
}

fn final_line(history: History) -> Text {
  order = history.order
  open = if order.figures().open is some(quantity) { "{quantity}" } else { "?" }
  "final: {quantity_text(order.terms)} at {price_text(order.terms)}, filled {order.ledger.filled}, open {open}"
}

pub fn disagreement_text(disagreement: Disagreement) -> Text {
  "{disagreement.figure.name} is {disagreement.ours}, but the exchange says {disagreement.exchange}"
}

fn verdict_lines(verdict: Verdict) -> List<Text> {
  match verdict {
    :no_remark | :confirmed => []
    :differs(found) => found.map(each => "differs: {difference_text(each)}")
    :unconfirmed(line) => ["unconfirmed: {line_name(line)} may be its fill"]
  }
}

pub fn difference_text(difference: Difference) -> Text {
  match difference {
    :unequal(fill, ours, row) => "fill {fill} is {trade_text(ours)}, but {row_says(row)}"
    :canceled(fill, row) => "fill {fill} is canceled, but {row_says(row)}"
    :missing(row) => "fill {row.exec_id} is missing, but {row_says(row)}"
    :repeat(row, first_line) => "{line_name(row.line)} repeats {line_name(first_line)}"
    :unlisted(fill, ours) => "fill {fill} is {trade_text(ours)}, but the statement doesn't have it"
  }
}

fn row_says(row: Row) -> Text { "{line_name(row.line)} says {trade_text(row.trade)}" }

pub fn stray_text(row: Row) -> Text {
  "{line_name(row.line)}: fill {row.exec_id} of {row.exchange_id}, {trade_text(row.trade)}"
}
