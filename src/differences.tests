import ./events { Execution }
import ./samples { row, trade }

fn ledger_of(executions: [Execution]) -> Ledger {
  var ledger = Ledger.new()
  for execution in executions { _ = ledger.apply(execution) }
  ledger
}

const corrected_twice: List<Execution> = [
  :fill("E1", trade(30, "10")),
  :correction("C1", "E1", trade(0, "10")),
  :correction("C2", "C1", trade(25, "9")),
]

test "a row names a fill by its own id or any correction's, and has its last figures" {
  (ledger, id) = (ledger_of(corrected_twice), each("E1", "C1", "C2"))
  expect find(ledger, [row(2, id, 25, "9.000")]).is_empty()

  wrong = each(row(2, id, 30, "9"), row(2, id, 25, "9.001"))
  expect find(ledger, [wrong]) == [:unequal("E1", trade(25, "9"), wrong)]
}

test "a fill that's busted or comes to 0 needs no row, and may have none" {
  fill = Execution.fill("E1", trade(30, "10"))
  ledger = each(
    ledger_of([fill, :bust("B1", "E1")]),
    ledger_of([fill, :correction("C1", "E1", trade(0, "10"))]),
    ledger_of([:fill("E1", trade(0, "10"))]),
  )

  expect find(ledger, []).is_empty()
  expect find(ledger, [row(2, "E1", 30)]) == [:canceled("E1", row(2, "E1", 30))]
}

test "a bust, or a correction that wasn't applied, names no fill" {
  ledger = ledger_of([
    :fill("E1", trade(30, "10")),
    :bust("B1", "E1"),
    :correction("C1", "E1", trade(30, "10")),
    :correction("C2", "E9", trade(30, "10")),
  ])

  only = row(2, each("B1", "C1", "C2", "E9"), 30)
  expect find(ledger, [only]) == [:missing(only)]
}

test "each later row for a fill repeats the first, even if the fill is missing" {
  rows = [row(2, "C2", 1), row(3, "E9", 5), row(4, "E1", 25, "9"), row(5, "E9", 5), row(6, "C1", 1)]
  expect find(ledger_of(corrected_twice), rows) == [
    :unequal("E1", trade(25, "9"), rows[0]),
    :missing(rows[1]),
    :repeat(rows[2], 2),
    :repeat(rows[3], 3),
    :repeat(rows[4], 2),
  ]
}

test "the fills that have no row come last, in the order that they were made" {
  ledger = ledger_of([
    :fill("E2", trade(30, "10")),
    :fill("E1", trade(5, "10")),
    :correction("C1", "E2", trade(20, "10")),
  ])

  expect find(ledger, [row(2, "E3", 5)]) == [
    :missing(row(2, "E3", 5)),
    :unlisted("E2", trade(20, "10")),
    :unlisted("E1", trade(5, "10")),
  ]
}

test "a correction that reuses another fill's id doesn't hide that fill" {
  ledger = ledger_of([
    :fill("E1", trade(30, "10")),
    :fill("E2", trade(5, "10")),
    :correction("E2", "E1", trade(20, "10")),
  ])

  expect find(ledger, [row(2, "E1", 20), row(3, "E2", 5)]).is_empty()
}
