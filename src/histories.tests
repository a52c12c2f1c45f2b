import ./events { Place }
import ./samples { event_on, events_of, histories_of }

test "an order that moves to fiber has one history" {
  fill = "35=8|11=A|37=X|150=F|17=E1|32=30|31=10|14=30|151=70"
  all = histories_of([
    event_on(:microwave, 1, 1, "35=D|11=A|38=100|44=10"),
    event_on(:microwave, 1, 2, fill),
    event_on(:fiber, 1, 0, "35=D|11=Z|38=5|44=10"),
    event_on(:fiber, 1, 3, fill + "|97=Y"),
    event_on(:fiber, 2, 4, "35=G|11=B|41=A|38=80|44=11"),
    event_on(:fiber, 2, 5, "35=8|11=B|41=A|37=Y|150=5|38=80|14=30|151=50"),
  ])

  expect all.map(history => history.name()) == ["Z", "A"]
  history = all[1]
  expect history.ids() == ["A", "B"] and history.exchange_ids() == ["X", "Y"]
  expect history.entries.map(entry => "{entry.filled}/{entry.terms.quantity else 0}")
    == ["0/100", "30/100", "30/100", "30/80"]
  expect not history.is_uncertain() and history.disagreements().is_empty()
}

test "an order whose start is missing takes its terms from the exchange" {
  history = histories_of([event_on(:fiber, 1, 0, "35=8|37=X|150=F|17=E1|32=30|31=10|38=100")])[0]
  expect history.name() == "X" and history.order.terms.quantity == 100
  expect history.doubts == [:no_new_order]
}

test "a fill that differs between the links counts once, and is doubted" {
  history = histories_of([
    event_on(:microwave, 1, 0, "35=D|11=A|38=100"),
    event_on(:microwave, 2, 1, "35=8|11=A|150=F|17=E1|32=30|31=10"),
    event_on(:fiber, 7, 2, "35=8|11=A|150=F|17=E1|32=40|31=10"),
  ])[0]

  expect history.order.ledger.filled == 30
  expect history.doubts
    == [:conflict(Place { link: :microwave, line: 2 }, Place { link: :fiber, line: 7 })]
}

test "an amendment that's confirmed for another quantity is a disagreement" {
  history = histories_of([
    event_on(:fiber, 1, 0, "35=D|11=A|38=100"),
    event_on(:fiber, 2, 1, "35=G|11=B|41=A|38=80"),
    event_on(:fiber, 1, 2, "35=8|11=B|41=A|150=5|38=90"),
  ])[0]

  expect history.disagreements() == [Disagreement { figure: :quantity, ours: 80, exchange: 90 }]
}

test "two corrections of one fill are doubted if either order would fit" {
  history = histories_of([
    event_on(:microwave, 1, 0, "35=D|11=A|38=100"),
    event_on(:microwave, 1, 1, "35=8|11=A|150=F|17=E1|32=17|31=10|14=17"),
    event_on(:microwave, 2, 2, "35=8|11=A|150=G|17=C1|19=E1|32=3|31=10|14=3"),
    event_on(:fiber, 7, 2, "35=8|11=A|150=G|17=C2|19=E1|32=12|31=10|14=12"),
  ])[0]

  expect history.doubts.map(doubt => doubt.description())
    == ["fiber:7 may have come before microwave:2"]
}

test "two corrections with their trade's time are doubted unless they were sent in turn" {
  correction = "35=8|11=A|150=G|19=E1|31=10|60=20270108-09:30:01"
  (second, flags, is_tied) = each((2, "", true), (3, "", false), (3, "|97=Y", true))
  first = each(
    event_on(:microwave, 2, 2, "{correction}|17=C1|32=3"),
    event_on(:microwave, 2, 8, "{correction}|17=C1|32=3|97=Y|122=20270108-09:30:02"),
  )

  expect histories_of([
    event_on(:microwave, 1, 0, "35=D|11=A|38=100"),
    event_on(:microwave, 1, 1, "35=8|11=A|150=F|17=E1|32=17|31=10"),
    first,
    event_on(:fiber, 7, second, "{correction}|17=C2|32=12{flags}"),
  ])[0].is_uncertain() == is_tied
}

test "backdated repeats on one link are doubted if just one says when it was first sent" {
  correction = "35=8|11=A|150=G|19=E1|31=10|60=20270108-09:30:01|97=Y"
  expect histories_of([
    event_on(:microwave, 1, 0, "35=D|11=A|38=100"),
    event_on(:microwave, 1, 1, "35=8|11=A|150=F|17=E1|32=17|31=10"),
    event_on(:fiber, 2, 8, "{correction}|17=C1|32=3|122=20270108-09:30:02"),
    event_on(:fiber, 3, 9, "{correction}|17=C2|32=12"),
  ])[0].is_uncertain()
}

test "an order's first terms aren't taken from a report that changes them" {
  history = histories_of([
    event_on(:fiber, 1, 0, "35=G|11=B|41=A|38=80"),
    event_on(:fiber, 1, 1, "35=8|11=B|41=A|150=5|38=80"),
  ])[0]

  expect history.entries.map(entry => entry.terms.quantity) == [none, 80]
}

fn doubts_after(bodies: [Str]) -> List<Doubt> {
  all = ["35=D|11=A|38=100", "35=8|11=A|37=X|150=0|17=K"] + bodies
  histories_of(events_of(all))[0].doubts
}

test "a rejection may tell of a fill that's reported after it" {
  expect doubts_after([
    "35=F|11=B|41=A", "35=9|11=B|41=A|39=2", "35=8|11=A|150=F|17=E1|32=100|31=10",
  ]).is_empty()
}

test "a copy may give a later total, and a rejection none" {
  fill = "35=8|11=A|150=F|17=E1|32=30|31=10|14=30"
  expect doubts_after([
    fill,
    "35=8|11=A|150=F|17=E2|32=30|31=10|14=60",
    each(fill.replace("14=30", "14=60|97=Y"), "35=8|11=A|150=8|103=6|14=0"),
  ]).is_empty()
}

test "an order may get a new OrderID on its next day" {
  expect doubts_after(["35=8|11=A|37=X|150=3", "35=8|11=A|37=Y|150=0|17=L"]).is_empty()
}
