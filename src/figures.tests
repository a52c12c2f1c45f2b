test "each figure that both sides know is compared" {
  ours = Figures { quantity: 100, filled: 30, open: 70 }
  expect disagreements(ours, each(ours, Figures {}, Figures { filled: 30 })).is_empty()
  expect disagreements(ours, Figures { quantity: 100, filled: 40, open: 60 }) == [
    Disagreement { figure: :filled, ours: 30, exchange: 40 },
    Disagreement { figure: :open, ours: 70, exchange: 60 },
  ]
}

test "a figure outlasts a report that leaves it out, unless the report may change it" {
  earlier = Figures { quantity: 100, filled: 30, open: 70 }
  expect earlier.after(Report { effect: :replaced }) == Figures { filled: 30 }
  expect earlier.after(Report { effect: :accepted }) == Figures { quantity: 100, filled: 30 }
  expect earlier.after(Report { effect: :status }) == earlier
}

test "an order that has ended has nothing open, whatever was left of it" {
  report = Report { effect: :ended(:canceled), open: 70, ending: :canceled }
  expect Figures {}.after(report).open == 0
}
