import ./samples

const orders: List<List<Identifier>> = [
  [:firm("A"), :firm("A2"), :exchange("X1"), :exchange("X2")],
  [:firm("B"), :firm("Shared"), :exchange("X3"), :exchange("X4")],
  [:firm("C"), :firm("Shared"), :exchange("X4")],
]

fn row_of(line: Int, client_id: Text?, exchange_id: Str) -> Row {
  Row { ..samples.row(line, "E1", 1), client_id, exchange_id: exchange_id }
}

fn order_of(client_id: Text?, exchange_id: Str) -> Int? {
  found = Matches.new([row_of(2, client_id, exchange_id)], orders)
  expect found.strays.size + found.by_order.sum(rows => rows.size) == 1
  try found.by_order.find_where(rows => not rows.is_empty())
}

test order_of {
  none, "X2"     => 0
  "A2", "X9"     => 0
  "A", "X3"      => 0  // The client_id outranks the exchange_id.
  "Z", "X3"      => 1
  "C", "X4"      => 2
  "Z", "X9"      => none
  none, "X4"     => none
  "Shared", "X3" => none
  "X1", "A"      => none  // The firm's identifiers aren't the exchange's.
}

test "rows keep the statement's order, whichever identifier they have" {
  rows = [row_of(2, none, "X2"), row_of(3, none, "X9"), row_of(4, "A", "X9"), row_of(5, none, "X4")]
  found = Matches.new(rows, orders)
  expect found.by_order.map(own => own.map(row => row.line)) == [[2, 4], [], []]
  expect found.strays.map(row => row.line) == [3, 5]
}
