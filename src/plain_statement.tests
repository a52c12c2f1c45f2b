// Draws statements, and works out slowly what each should add to the report that's printed without
// one. It follows the words of README.md, and calls nothing of the program's.
import random
import ./market { TrueOrder }

// An empty client_id is none.
pub data PlainRow { order_id: Text, client_id: Text, exec_id: Text, quantity: Int, price: Int }

pub fn true_rows(orders: [TrueOrder], edit rng: random.Rng) -> List<PlainRow> {
  var rows = List<PlainRow>()
  for order in orders {
    for fill in order.fills {
      rows.push(PlainRow {
        order_id: order.exchange_id,
        client_id: if rng.chance(0.5) { order.id } else { "" },
        exec_id: fill.ids[rng.below(fill.ids.size)],
        quantity: fill.quantity,
        price: fill.price,
      })
    }
  }

  rng.shuffle(edit rows)
  rows
}

// Leaves a row out, repeats it, or changes one of its fields.
pub fn spoil(edit rows: List<PlainRow>, edit rng: random.Rng) {
  if rows.is_empty() { return }
  (at, number) = (rng.below(rows.size), rng.below(20))
  match rng.below(8) {
    0 => _ = rows.remove(at)
    1 => rows.push(rows[at])
    2 => rows[at].quantity = 0
    3 => rows[at].quantity += 1
    4 => rows[at].price += 1
    5 => rows[at].exec_id = "E{number}"
    6 => rows[at].client_id = "C{number}"
    else => rows[at] = PlainRow { ..rows[at], order_id: "X{number}", client_id: "" }
  }
}

pub fn csv_of(rows: [PlainRow]) -> Text {
  "order_id,client_id,exec_id,quantity,price\n"
    + rows
      .map(row => {
        "{row.order_id},{row.client_id},{row.exec_id},{row.quantity},{row.price}\n"
      })
      .join("")
}

fn PlainRow.trade(self) -> Text { "{@quantity} at {@price}.00" }

// A row, and what it's called.
data Named { name: Text, row: PlainRow }

// Its first id is its own. A canceled fill has no trade.
data PrintedFill { ids: List<Text>, trade: Text? }

// One order's history, as it's printed without a statement.
data Printed { lines: List<Text> }

fn Printed.name(self) -> Text { @lines[0].trim_prefix("Order ").cut(':').0 }

fn Printed.has_id(self, id: Str, at_exchange: Bool) -> Bool {
  parts = @lines[1].trim_prefix("  identifiers: ").split_text("; at the exchange: ")
  parts[Int(at_exchange)].split_text(", ").has(id)
}

fn Printed.fills(self) -> List<PrintedFill> {
  var fills = List<PrintedFill>()
  for line in @lines {
    if line.contains("(not applied)") { continue }
    words = line.words().map(word => Text(word.trim_suffix(":")))
    [_, _, _, _, _, "fill", id, ..] = words else continue
    at = fills.find_where(fill => fill.ids.has(id)) else {
      fills.push(PrintedFill { ids: [id], trade: words[7..10].join(" ") })
      continue
    }

    if words[7] == "corrected" { fills[at].ids.push(words[9]) }
    is_canceled = words[7] == "canceled" or words[10] == "0"
    fills[at].trade = if is_canceled { none } else { words[10..13].join(" ") }
  }

  fills
}

fn owner(row: PlainRow, orders: [Printed]) -> Printed? {
  var found = orders.filter(order => order.has_id(row.client_id, at_exchange: false))
  if found.is_empty() {
    found = orders.filter(order => order.has_id(row.order_id, at_exchange: true))
  }

  if found.size == 1 { found[0] } else { none }
}

fn differences(fills: [PrintedFill], rows: [Named]) -> List<Text> {
  ids = rows.map(
    each => fills.first_where(fill => fill.ids.has(each.row.exec_id))?.ids.first()
      else each.row.exec_id
  )
  var found = List<Text>()
  for at, each in rows {
    if ids[..at].find(ids[at]) is some(first) {
      found.push("{each.name} repeats {rows[first].name}")
      continue
    }

    fill = fills.first_where(fill => fill.ids[0] == ids[at])
    ours: Text = if fill is some(known) { known.trade else "canceled" } else { "missing" }
    if ours != each.row.trade() {
      found.push("fill {ids[at]} is {ours}, but {each.name} says {each.row.trade()}")
    }
  }

  for fill in fills {
    if fill.trade is some(trade) and not ids.has(fill.ids[0]) {
      found.push("fill {fill.ids[0]} is {trade}, but the statement doesn't have it")
    }
  }

  found
}

fn Printed.may_own(self, row: PlainRow) -> Bool {
  @has_id(row.order_id, at_exchange: true) or @lines.any(line => line.ends_with(" has no answer"))
}

fn section(title: Str, lines: [Text]) -> Text {
  "{title}: {lines.size}\n" + lines.map(line => "  {line}\n").join("")
}

pub fn checked_report(unchecked: Str, all_rows: [PlainRow]) -> Text {
  parts = unchecked.split_text("\n\n")
  orders =
    parts[..parts.size - 1].map(text => Printed { lines: text.lines().map(line => Text(line)) })
  rows = List
    .filled_by(all_rows.size, at => Named { name: "statement:{at + 2}", row: all_rows[at] })
    .filter(each => each.row.quantity != 0)
  strays = rows.filter(each => owner(each.row, orders) is none)
  var text = "", differing = List<Text>(), confirmed = List<Text>()
  for order in orders {
    var lines = copy order.lines
    found = differences(order.fills(), rows.filter(each => owner(each.row, orders) == order))
    if not found.is_empty() {
      lines[0].add(" [STATEMENT DIFFERS]")
      lines.append(found.map(each => "  differs: {each}"))
      differing.push("{order.name()}: {found.join("; ")}")
    } else if lines[0].contains("[UNCERTAIN]") {
      if strays.first_where(each => order.may_own(each.row)) is some(stray) {
        lines.push("  unconfirmed: {stray.name} may be its fill")
      } else {
        lines[0].add(" [FILLS CONFIRMED]")
        confirmed.push(order.name())
      }
    }

    text.add(lines.join("\n") + "\n\n")
  }

  text
    + without_uncertain(parts[parts.size - 1], confirmed)
    + section("Differ from the statement", differing)
    + section(
      "Statement rows with no order",
      strays.map(
        each => "{each.name}: fill {each.row.exec_id} of {each.row.order_id}, {each.row.trade()}"
      ),
    )
    + "Uncertain, but fills confirmed: {confirmed.size}\n"
}

fn without_uncertain(summary: Str, names: [Text]) -> Text {
  (before, some(rest)) = summary.cut_text("Uncertain: ") else panic("it has that list")
  (listed, some(after)) = rest.cut_text("Gaps: ") else panic("it has that list")
  var left = listed.lines()[1..].map(line => Text(line.trim()))
  for name in names {
    _ = left.remove(left.find_where(line => line.starts_with("{name}: ")) else panic("it's listed"))
  }

  "{before}{section("Uncertain", left)}Gaps: {after}"
}
