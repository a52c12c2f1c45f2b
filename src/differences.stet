// Compares one order's fills with its rows in the statement.
import ./events { Trade }
import ./fills { Ledger }
import ./statement { Row }

pub type Difference =
  | unequal(fill: Text, ours: Trade, row: Row)
  | canceled(fill: Text, row: Row)
  | missing(row: Row)
  | repeat(row: Row, first_line: Int)
  | unlisted(fill: Text, ours: Trade)

// Those of the rows come first, and then the fills that no row names.
pub fn find(ledger: Ledger, rows: [Row]) -> List<Difference> {
  var found = List<Difference>(), first_lines = Map<Text, Int>()
  for row in rows {
    fill = named_fill(ledger, row)
    if first_lines.get(fill) is some(line) {
      found.push(:repeat(row, line))
    } else {
      if compare(ledger, fill, row) is some(difference) { found.push(difference) }
      first_lines[fill] = row.line
    }
  }

  for fill, trade in ledger.fills {
    if standing(trade) is some(ours) and not first_lines.has(fill) {
      found.push(:unlisted(fill, ours))
    }
  }

  found
}

// A fill's own ExecID comes first, or a correction that reused it would hide that fill.
fn named_fill(ledger: Ledger, row: Row) -> Text {
  if ledger.fills.has(row.exec_id) { row.exec_id } else { ledger.fill_id(row.exec_id) }
}

fn compare(ledger: Ledger, fill: Str, row: Row) -> Difference? {
  trade = ledger.fills.get(fill) else return :missing(row)
  ours = standing(trade) else return :canceled(fill, row)
  if ours == row.trade { none } else { :unequal(fill, ours, row) }
}

// A fill of 0 counts as canceled.
fn standing(fill: Trade?) -> Trade? {
  trade = try fill
  if trade.quantity > 0 { trade } else { none }
}
