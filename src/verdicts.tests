import ./samples { events_of, histories_of }
import ./statement { Row }

// These are the rows from line 2 on. Another order shares the OrderIDs X and Y, so none has an
// order.
const stray_ids: List<Text> = ["Z", "Y", "X", "Y"]

// The messages are about one order.
fn verdict_for(bodies: [Str]) -> Verdict {
  [history] = histories_of(events_of(bodies)) else panic("there's one order")
  rows = List.filled_by(4, at => Row { ..samples.row(at + 2, "E1", 1), exchange_id: stray_ids[at] })
  judge(history, 0, Matches.new(rows, [history.identifiers(), [:exchange("X"), :exchange("Y")]]))
}

const new_order = "35=D|11=A|38=100"
const acceptance = "35=8|11=A|37=W|150=0"

test "an order that isn't uncertain gets no remark, though a row has its OrderID" {
  expect verdict_for([new_order, "35=8|11=A|37=X|150=0"]) == :no_remark
}

test "an uncertain order is held back by the first row with any of its OrderIDs" {
  expect verdict_for([acceptance]) == :confirmed
  expect verdict_for(["35=8|11=A|37=X|150=0"]) == :unconfirmed(4)
  expect verdict_for(["35=8|11=A|37=X|150=0", "35=8|11=B|41=A|37=Y|150=5"]) == :unconfirmed(3)
}

test "any request with no answer is held back by the first row of all" {
  expect verdict_for([new_order]) == :unconfirmed(2)
  request = each("35=G|11=B|41=A|38=50", "35=F|11=B|41=A")
  expect verdict_for([new_order, "35=8|11=A|37=X|150=0", request]) == :unconfirmed(2)
}

test "a request that can't be used keeps its order unconfirmed until it's answered" {
  (unusable, amendment) = ("35=D|11=A|38=1.5", "35=G|11=B|41=A|38=1.5")
  expect verdict_for([unusable]) == :unconfirmed(2)
  expect verdict_for([unusable, "35=8|11=A|150=A"]) == :unconfirmed(2)
  expect verdict_for([unusable, acceptance]) == :confirmed
  expect verdict_for([new_order, acceptance, amendment]) == :unconfirmed(2)
  expect verdict_for([new_order, acceptance, amendment, "35=9|11=B|41=A"]) == :confirmed
}

test "an order that differs is only said to differ" {
  expect verdict_for(["35=8|11=A|37=X|150=F|17=E1|32=1|31=10"])
    == :differs([:unlisted("E1", samples.trade(1, "10"))])
}
