import ./events { Link, Place }
import ./samples { event_on, trade }

// The first report is on microwave, at second 0.
fn ties_of(first: Str, second: Str, link: Link = :fiber, time: Int = 0) -> List<Doubt> {
  var ties = Ties.new(LinkOrder.of([]), Timing.of([]))
  ties.add(event_on(:microwave, 1, 0, first), Ledger.new())
  ties.add(event_on(link, 2, time, second), Ledger.new())
  ties.doubts
}

fn correction(id: Str, target: Str) -> Text { "35=8|11=A|150=G|17={id}|19={target}|32=5|31=10" }

const restatement: Text = "35=8|11=A|150=D|38=50"
const replacement: Text = "35=8|11=B|41=A|150=5"

test "reports that overwrite each other are doubted unless a link or the clock orders them" {
  (first, second) = each(
    (correction("C1", "E1"), correction("C2", "E1")),
    (restatement, restatement.replace("38=50", "38=40")),
    (replacement, restatement),
  )

  expect ties_of(first, second)
    == [:unclear_order(Place { link: :microwave, line: 1 }, Place { link: :fiber, line: 2 })]
  expect ties_of(first, second, link: :microwave).is_empty()
  expect ties_of(first, second, time: 1).is_empty()
}

test "two corrections are tied by whichever of the fill's ids they name it" {
  var ledger = Ledger.new(), ties = Ties.new(LinkOrder.of([]), Timing.of([]))
  _ = ledger.apply(:fill("E1", trade(9, "10")))
  _ = ledger.apply(:correction("C1", "E1", trade(8, "10")))
  ties.add(event_on(:microwave, 1, 0, correction("C2", each("E1", "C1"))), ledger)
  ties.add(event_on(:fiber, 2, 0, correction("C3", each("E1", "C1"))), ledger)
  expect ties.doubts.size == 1
}

test "there's no tie if one report builds on the other, or they change different things" {
  (first, second) = each(
    (correction("C1", "E1"), correction("C2", "C1")),
    (correction("C1", "E1"), correction("C2", "E2")),
    (correction("C1", "E1"), restatement),
    (restatement, replacement),
    (replacement, restatement.replace("11=A", "11=B")),
    (replacement, "35=8|11=C|41=B|150=5"),
  )

  expect ties_of(first, second).is_empty()
}
