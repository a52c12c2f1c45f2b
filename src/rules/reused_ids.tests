// Where a refused request shares its ClOrdID with another order, each keeps its own messages.
import server/scenarios
import ../main { with_tool }
import ../reused_day
import ../tool {
  acceptance, amended_to_b, bolt_as_b, expect_golden_report, expect_headings, new_order, run,
}

test "a refused order that reuses a ClOrdID doesn't get the other order's fill" with scenarios {
  expect_golden_report("reused-id", 0)
}

const fill_of_b = "35=8|11=B|150=F|17=E1|32=100|31=11|14=100"

test "a refused order doesn't get the fill of an order that later takes its ClOrdID"
    with scenarios {
  expect_headings(
    [bolt_as_b, each("35=3|45=2", "35=8|11=B|17=J|150=8")] + amended_to_b + ["{fill_of_b}|37=X"],
    ["Order B: sell BOLT, rejected", "Order A: buy ACME, filled"],
  )
}

test "a refused amendment doesn't get the fill of an order from before the logs" with scenarios {
  refusal = each("35=9|11=B|41=A", "35=9|11=B", "35=j|45=3", "35=8|11=B|17=J|150=8")
  expect_headings(
    [new_order, acceptance, "35=G|11=B|41=A|38=50", refusal, "{fill_of_b}|37=Y"],
    ["Order A: buy ACME, open", "Order B: ?, partly filled [UNCERTAIN]"],
  )
}

test "a report under a refused amendment's ClOrdID goes by its OrderID" with scenarios {
  bolt = [bolt_as_b, "35=8|11=B|37=Y|17=L|150=0", "35=G|11=B|41=A|38=50", "35=9|11=B|41=A"]
  (order_id, first, second) = each(("X", "filled", "open"), ("Y", "open", "filled"))
  expect_headings([new_order, acceptance] + bolt + ["{fill_of_b}|37={order_id}"], [
    "Order A: buy ACME, {first}",
    "Order B: sell BOLT, {second}",
  ])
}

test "a change that's confirmed with no OrigClOrdID isn't the one that's refused" with scenarios {
  (change, effect, state) = each(("G", "5", "open"), ("F", "4", "canceled"))
  confirmed: List<Text> = ["35={change}|11=B|41=A", "35=8|11=B|37=X|17=L|150={effect}"]
  log = [new_order, acceptance, confirmed[0], confirmed[1], bolt_as_b, "35=8|11=B|150=8|103=6"]
  expect_headings(log, ["Order A: buy ACME, {state}", "Order B: sell BOLT, rejected"])
}

test "two orders that share a ClOrdID are uncertain if they share an OrderID too" with scenarios {
  bolt = [bolt_as_b, "35=8|11=B|37=X|17=L|150=0", "35=G|11=B|41=A|38=50", "35=9|11=B|41=A"]
  expect_headings([new_order, acceptance] + bolt + ["{fill_of_b}|37=X"], [
    "Order A: buy ACME, open [UNCERTAIN]",
    "Order B: sell BOLT, filled [UNCERTAIN]",
  ])
}

test "a fill with only a refused amendment's ClOrdID may be an earlier order's" with scenarios {
  expect_headings(
    [new_order, acceptance, "35=G|11=B|41=A|38=50", "35=9|11=B|41=A", fill_of_b],
    ["Order A: buy ACME, open [UNCERTAIN]", "Order B: ?, partly filled [UNCERTAIN]"],
  )
}

test "a refused amendment's ClOrdID that only its own order uses splits nothing" with scenarios {
  refused = ["35=G|11=B|41=A|38=50", "35=F|11=C|41=B", "35=9|11=B|41=A", "35=9|11=C|41=A"]
  later = each(
    "35=8|11=B|37=X|150=I",
    "35=8|11=B|150=I",
    "35=8|11=B|37=Y|150=E",
    "35=8|11=C|41=B|37=X|150=I",
  )
  expect_headings([new_order, acceptance] + refused + [later], ["Order A: buy ACME, open"])
}

test "a change that names its order only by OrderID doesn't end the order whose ClOrdID it has"
    with scenarios {
  bolt = [bolt_as_b, "35=8|11=B|37=Y|17=L|150=0", "35=F|11=B|37=X", "35=8|11=B|37=X|17=J|150=8"]
  expect_headings([new_order, acceptance] + bolt, [
    "Order A: buy ACME, open",
    "Order B: sell BOLT, open",
  ])
}

test "two new orders with one ClOrdID share a history" with scenarios {
  expect_headings(
    [new_order, acceptance, bolt_as_b.replace("11=B", "11=A"), "35=8|11=A|17=J|150=8|103=6"],
    ["Order A: buy ACME, open [UNCERTAIN]"],
  )
}

test "two orders that share a ClOrdID are uncertain if a fill has neither's OrderID"
    with scenarios {
  unsettled = fill_of_b + each("", "|37=Z")
  expect_headings(amended_to_b + [bolt_as_b, "35=3|45=4", unsettled], [
    "Order A: buy ACME, filled [UNCERTAIN]",
    "Order B: sell BOLT, rejected [UNCERTAIN]",
  ])
}

test "a fill with a shared ClOrdID and no OrderID goes to the accepted order, and marks both"
    with scenarios {
  expect_golden_report("unsettled-report", 1)
}

// The rest are tried on drawn days.

fn expect_report_of_fresh_ids(seed: u64) {
  with_tool(() => {
    var fresh = run(reused_day.log(seed, is_fresh: true), [])
    for digit in 1..=9 {
      fresh.stdout = fresh.stdout.replace(" F{digit}", " C{digit}")
    }

    expect run(reused_day.log(seed, is_fresh: false), []) == fresh
  })
}

test "a refused request gives the same report with another order's ClOrdID as with a fresh one" (
  seed: u64,
) with scenarios {
  expect_report_of_fresh_ids(seed)
}

test "a rejected order keeps its reports, though another refusal echoes its OrderID"
    with scenarios {
  expect_report_of_fresh_ids(each(300, 4004682981927759))
}
