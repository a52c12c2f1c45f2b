import ./samples { event, trade }

fn terms(quantity: Int, price: Str) -> Terms {
  Terms { quantity, price: :at(trade(1, price).price) }
}

// An order for 100 at 10, which the exchange accepted, after these further messages. If its
// refusals are unclear, each may be for a second copy.
fn order_after(bodies: [Str], are_refusals_unclear: Bool = false) -> Order {
  var sendings = Sendings {}
  if are_refusals_unclear { sendings.unclear_refusals.add(event(amend).stamp.place) }
  var order = Order.new(terms(100, "10"), sendings)
  for body in ["35=D|11=A|38=100|44=10", "35=8|11=A|150=0"] { _ = order.apply(event(body)) }
  for body in bodies { _ = order.apply(event(body)) }
  order
}

const amend = "35=G|11=B|41=A|38=200|44=11"

test "an amendment takes effect only when it's confirmed" {
  var order = order_after([amend, "35=8|11=B|41=A|150=E|38=200|44=11"])
  expect order.terms == terms(100, "10") and order.doubts() == [:unanswered("B")]
  _ = order.apply(event("35=8|11=B|41=A|150=5"))
  expect order.terms == terms(200, "11") and order.doubts().is_empty()
}

test "a rejected amendment leaves the earlier price and quantity" {
  var order = order_after([amend])
  rejection = each("35=9|11=B|41=A", "35=8|11=B|150=8|39=8|38=200|44=11")
  expect order.apply(event(rejection)) == :amendment_rejected
  expect order.terms == terms(100, "10") and order.open() == 100 and order.doubts().is_empty()
}

test "of two amendments in flight, only the confirmed one counts" {
  order = order_after([amend, "35=G|11=C|41=B|38=300|44=12", "35=8|11=B|150=5", "35=9|11=C|41=B"])
  expect order.terms == terms(200, "11") and order.doubts().is_empty()
}

test "the exchange may change the terms by itself" {
  order =
    order_after([amend, "35=8|11=B|150=5", each("35=8|11=B|150=5", "35=8|11=B|150=D") + "|38=70"])
  expect order.terms == terms(70, "11") and order.doubts().is_empty()
}

test "rejecting a second copy doesn't undo the first" {
  var order = order_after([amend, "35=8|11=B|150=5"], are_refusals_unclear: true)
  expect order.apply(event(each("35=8|11=A|150=8", "35=9|11=B|41=A"))) == :duplicate_rejected
  expect order.terms == terms(200, "11") and order.open() == 200
}

test "an order that ends has nothing open" {
  order = order_after([each("35=8|11=A|150=4", "35=8|11=A|150=8", "35=8|11=A|150=3")])
  expect order.open() == 0 and order.doubts().is_empty()
}

test "an order that's done for the day can resume, and a canceled one can't" {
  fill = "35=8|11=A|150=F|17=E1|32=30|31=10"
  expect order_after(["35=8|11=A|150=3", fill]).open() == 70
  expect order_after(["35=8|11=A|150=4", fill]).open() == 0
}

test "a cancel needs an answer" {
  cancel = "35=F|11=B|41=A"
  expect order_after([cancel]).doubts() == [:unanswered("B")]
  expect order_after([cancel, each("35=9|11=B|41=A", "35=8|11=A|150=4")]).doubts().is_empty()
}

test "missing messages are noticed" {
  place = Place { link: :microwave, line: 1 }
  expect Order.new(Terms {}).doubts() == [:no_new_order]
  expect order_after(["35=8|11=B|41=A|150=5"]).doubts() == [:missing_request("B")]
  expect order_after(["35=8|11=A|150=H|17=E2|19=E1"]).doubts() == [:unknown_fill(place, "E1")]
  expect order_after(["35=8|11=A|150=F|17=E1"]).doubts()
    == [:unreadable(place, :missing(:fill_quantity))]
}

test "a jump in the exchange's total is noticed once, even if it's undone later" {
  place = Place { link: :microwave, line: 1 }
  var order = order_after([
    "35=8|11=A|150=F|17=E2|32=30|31=10|14=50",
    "35=8|11=A|150=F|17=E3|32=10|31=10|14=60",
  ])

  expect order.doubts() == [:unexplained_change(place, 20)]
  expect order.figures().filled == 40 and order.exchange.filled == 60
  _ = order.apply(event("35=8|11=A|150=I|14=40"))
  expect order.doubts() == [:unexplained_change(place, 20), :unexplained_change(place, -20)]
}

test "the figures on a rejected request aren't the order's" {
  order = order_after([
    "35=8|11=A|150=F|17=E1|32=30|31=10|38=100|14=30|151=70",
    amend,
    each("35=8|11=B|41=A|150=8|38=200|14=0|151=0", "35=8|11=A|150=8|103=6|14=0|151=0"),
  ])

  expect order.exchange == order.figures()
}

test "a rejection that may be for either copy is doubted" {
  place = Place { link: :microwave, line: 1 }
  expect order_after(["35=8|11=A|150=8"], are_refusals_unclear: true).doubts()
    == [:unclear_rejection(place)]
  expect order_after(["35=8|11=A|150=8|103=6"], are_refusals_unclear: true).doubts().is_empty()
}

test "a correction of a canceled fill isn't applied, and is doubted" {
  order = order_after([
    "35=8|11=A|150=F|17=E1|32=30|31=10",
    "35=8|11=A|150=H|17=E2|19=E1",
    "35=8|11=A|150=G|17=E3|19=E1|32=20|31=10",
  ])

  expect order.ledger.filled == 0
  expect order.doubts().map(doubt => doubt.description())
    == ["microwave:1 corrects fill E1, which had been canceled"]
}

test "rejecting an amendment whose request is missing doesn't end the order" {
  order = order_after(["35=8|11=B|41=A|150=8|39=8|38=200|44=11"])
  expect order.terms == terms(100, "10") and order.open() == 100
  expect order.doubts() == [:missing_request("B")]
}
