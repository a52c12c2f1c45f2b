// Compares one order's fills with its rows in the statement.
import ./events { Trade }
import ./fills { Ledger }
import ./statement { Row }

pub type Difference =
  | unequal(fill: Text, ours: Trade, row: Row)
  | canceled(fill: Text, row: Row)
  | missing(row: Row)
  | repeat(row: Row, first_line: Int)
  | unlisted(fill: Text, ours: Trade)

// Those of the rows come first, and then the fills that no row names.
pub fn find(ledger: Ledger, rows: [Row]) -> List<Difference> {
  // Each row is paired with its fill, or else listed.
  claim every at, row in rows {
    is_paired(ledger, rows, at) or result.any(difference => difference.is_about(row))
  }

  // A standing fill that no row names is listed. One that a row names is that row's counterpart.
  claim every fill, _ in ledger.fills {
    if stands_at(ledger, fill) is some(ours) and not is_named(ledger, rows, fill) {
      result.has(:unlisted(fill, ours))
    }
  }

  // Nothing is listed exactly when the rows and the standing fills pair off.
  claim result.is_empty() == pair_off(ledger, rows)

  // The firm is never told that the statement agrees while it would book another quantity.
  claim if result.is_empty() { rows.sum(row => row.trade.quantity) == ledger.filled }

  var found = List<Difference>(), first_lines = Map<Text, Int>()
  for done, row in rows {
    invariant every id: Text { first_lines.has(id) == is_named(ledger, rows[..done], id) }
    invariant every at in 0..done {
      is_paired(ledger, rows, at) or found.any(difference => difference.is_about(rows[at]))
    }

    invariant found.is_empty() == every at in 0..done { is_paired(ledger, rows, at) }

    fill = named_fill(ledger, row)
    if first_lines.get(fill) is some(line) {
      found.push(:repeat(row, line))
    } else {
      if compare(ledger, fill, row) is some(difference) { found.push(difference) }
      first_lines[fill] = row.line
    }
  }

  for fill, trade in ledger.fills {
    if standing(trade) is some(ours) and not first_lines.has(fill) {
      found.push(:unlisted(fill, ours))
    }
  }

  proof pairs_add_up(ledger, rows)
  found
}

// A fill's own ExecID comes first, or a correction that reused it would hide that fill.
fn named_fill(ledger: Ledger, row: Row) -> Text {
  if ledger.fills.has(row.exec_id) { row.exec_id } else { ledger.fill_id(row.exec_id) }
}

fn compare(ledger: Ledger, fill: Str, row: Row) -> Difference? {
  trade = ledger.fills.get(fill) else return :missing(row)
  ours = standing(trade) else return :canceled(fill, row)
  if ours == row.trade { none } else { :unequal(fill, ours, row) }
}

// A fill of 0 counts as canceled.
fn standing(fill: Trade?) -> Trade? {
  trade = try fill
  if trade.quantity > 0 { trade } else { none }
}

// The row has this fill's own ExecID, or that of a correction of it that's no fill's own.
spec fn fill_of(ledger: Ledger, row: Row) -> Str {
  if not ledger.fills.has(row.exec_id) and ledger.corrected.get(row.exec_id) is some(fill) {
    fill
  } else {
    row.exec_id
  }
}

spec fn stands_at(ledger: Ledger, fill: Str) -> Trade? {
  if ledger.fills.get(fill) is some(some(trade)) and trade.quantity != 0 { trade } else { none }
}

spec fn is_named(ledger: Ledger, rows: [Row], fill: Str) -> Bool {
  rows.any(row => fill_of(ledger, row) == fill)
}

// It's the first row to name its fill, which stands with the same quantity and price.
spec fn is_paired(ledger: Ledger, rows: [Row], at: Int) -> Bool {
  rows.get(at) is some(row)
    and stands_at(ledger, fill_of(ledger, row)) == row.trade
    and not is_named(ledger, rows[..at], fill_of(ledger, row))
}

pub spec fn pair_off(ledger: Ledger, rows: [Row]) -> Bool {
  (every at in 0..rows.size { is_paired(ledger, rows, at) }) and every fill, _ in ledger.fills {
    stands_at(ledger, fill) is none or is_named(ledger, rows, fill)
  }
}

spec fn Difference.is_about(self, row: Row) -> Bool {
  match self {
    :unequal(_, _, own) | :canceled(_, own) | :missing(own) | :repeat(own, _) => own == row
    :unlisted(_, _) => false
  }
}

spec fn named_quantity(ledger: Ledger, rows: [Row], fill: MapEntry<Text, Trade?>) -> Int {
  if is_named(ledger, rows, fill.key) { fill.value?.quantity else 0 } else { 0 }
}

proof fn pairs_add_up(ledger: Ledger, rows: [Row]) {
  claim if pair_off(ledger, rows) { rows.sum(row => row.trade.quantity) == ledger.filled }

  if pair_off(ledger, rows) { first_rows_add_up(ledger, rows, rows.size) }
}

// Each row adds just the quantity of its own fill, which no earlier row had named.
proof fn first_rows_add_up(ledger: Ledger, rows: [Row], count: Int) {
  require 0 <= count <= rows.size and pair_off(ledger, rows)
  claim rows[..count].sum(row => row.trade.quantity)
    == ledger.fills.entry_list().sum(fill => named_quantity(ledger, rows[..count], fill))

  if count > 0 {
    first_rows_add_up(ledger, rows, count - 1)
    spec fills = ledger.fills.entry_list()
    spec at = fills.find_where(fill => fill.key == fill_of(ledger, rows[count - 1])) else 0
    sum_differs_at(
      fills,
      at,
      fill => named_quantity(ledger, rows[..count], fill),
      fill => named_quantity(ledger, rows[..count - 1], fill),
    )
  }
}
