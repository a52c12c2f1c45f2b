import ./samples { trade }

test "a repeat changes nothing, even after later corrections" {
  var ledger = Ledger.new()
  executions: List<Execution> = [
    :fill("E1", trade(30, "10")),
    :correction("C1", "E1", trade(20, "10")),
    :correction("C2", "C1", trade(25, "9")),
  ]

  for execution in executions { expect ledger.apply(execution) == :applied }
  expect ledger.apply(executions[each(0..3)]) == :repeated
  expect ledger.filled == 25
}

test "a bust cancels the fill for good, by either of its ids" {
  var ledger = Ledger.new()
  _ = ledger.apply(:fill("E1", trade(30, "10")))
  _ = ledger.apply(:fill("E2", trade(5, "10")))
  _ = ledger.apply(:correction("C1", "E1", trade(20, "10")))
  expect ledger.apply(:bust("B1", each("E1", "C1"))) == :applied
  expect ledger.apply(:fill("E1", trade(30, "10"))) == :repeated
  expect ledger.apply(:correction("C2", "C1", trade(20, "10"))) == :target_was_canceled
  expect ledger.apply(:bust("B2", "E1")) == :target_was_canceled
  expect ledger.filled == 5
}

test "a correction of an unknown fill adds nothing" {
  var ledger = Ledger.new()
  expect ledger.apply(:correction("C1", "E1", trade(20, "10"))) == :unknown_target
  expect ledger.apply(:bust("B1", "E1")) == :unknown_target
  expect ledger.filled == 0
}

test "the total is exact beyond 64 bits" {
  var ledger = Ledger.new()
  for id in ["a", "b", "c"] { _ = ledger.apply(:fill(id, trade(Int.max_value(), "1"))) }
  expect "{ledger.filled}" == "27670116110564327421"
}
