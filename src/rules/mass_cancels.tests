// Each of a mass cancel's reports goes to its own order.
import random
import server/scenarios
import ../main { with_tool }
import ../plain_day
import ../tool { acceptance, bolt_as_b, expect_golden_report, expect_headings, new_order, run }
import ../wires { Wire }

test "a mass cancel's reports each go to their own order" with scenarios {
  expect_golden_report("mass-cancel", 0)
}

test "a mass cancel that's only known by its answer may cancel one order and leave another"
    with scenarios {
  expect_golden_report("mass-cancel-partly-refused", 0)
}

const two_orders = [new_order, acceptance, bolt_as_b, "35=8|11=B|37=Y|17=L|150=0"]
const mass_cancel = "35=q|11=M|530=7"

fn mass_report(order_id: Str, effect: Str = "4") -> Text { "35=8|11=M|37={order_id}|150={effect}" }

test "a mass cancel may be pending, or refused for one order or as a whole" with scenarios {
  refusal = each("35=9|11=M", "35=8|11=M|150=8|39=8") + each("|37=Y", "|41=B", "|37=NONE")
  expect_headings(
    two_orders + [
      mass_cancel,
      mass_report("X", "6"),
      mass_report("Y", "6"),
      mass_report("X") + each("", "|41=M"),
      refusal,
    ],
    ["Order A: buy ACME, canceled", "Order B: sell BOLT, open"],
  )
}

test "a mass cancel's reports find their orders though its request is lost" with scenarios {
  (answer, mark) = each(("35=r|11=M|531=7", ""), ("35=0", " [UNCERTAIN]"))
  expect_headings(two_orders + [answer, mass_report("X"), mass_report("Y")], [
    "Order A: buy ACME, canceled{mark}",
    "Order B: sell BOLT, canceled{mark}",
  ])
}

test "a mass cancel's report for no known order is uncertain, and in no other's history"
    with scenarios {
  (order_id, name) = each(("Z", "Z"), ("NONE", "M"))
  expect_headings(
    [new_order, acceptance, mass_cancel, mass_report("X"), mass_report(order_id)],
    ["Order A: buy ACME, canceled", "Order {name}: ?, canceled [UNCERTAIN]"],
  )
}

test "a mass cancel marks two orders that its OrderIDs can't tell apart" with scenarios {
  expect_headings(
    [new_order, acceptance, bolt_as_b, "35=8|11=B|37=X|17=L|150=0", mass_cancel, mass_report("X")],
    ["Order A: buy ACME, canceled [UNCERTAIN]", "Order B: sell BOLT, open [UNCERTAIN]"],
  )
}

// The rest are tried on drawn days.

// The day ends with two mass cancels, which may reuse a ClOrdID. Each report names its order in
// some way, or else has that order's own ClOrdID. Some orders are from before the logs.
fn log_with_mass_cancels(seed: u64, has_own_ids: Bool) -> List<Text> {
  day = plain_day.play(seed)
  var rng = random.new(seed), wire = Wire.new(0)
  is_earlier = day.orders.map(_ => rng.chance(0.2))
  for at, sent in day.sent {
    if not (sent.fields.starts_with("35=D") and is_earlier[sent.order]) { wire.send(sent, at + 1) }
  }

  (second, reused) = (day.sent.size + 1, rng.below(day.orders.size))
  ids: List<Text> = [
    "M1",
    if is_earlier[reused] or day.orders[reused].ending == "8" {
      "M2"
    } else {
      day.orders[reused].id
    },
  ]
  for id in ids { wire.add("35=q|11={id}|530=7", second) }
  for at, order in day.orders {
    if order.open() == 0 { continue }
    (id, exchange_id) = (ids[rng.below(2)], "37={order.exchange_id}")
    named = [exchange_id, "41={order.id}", "41={order.id}|{exchange_id}"][rng.below(3)]
    wire.add(
      "35=8|11={if has_own_ids { order.id } else { id }}|{named}|17=K{at}|150=4|39=4",
      second,
    )
  }

  wire.lines
}

test "a mass cancel gives the same report as canceling each order under its own ClOrdID" (seed: u64)
    with scenarios {
  with_tool(() => {
    expect run(log_with_mass_cancels(seed, has_own_ids: false), [])
      == run(log_with_mass_cancels(seed, has_own_ids: true), [])
  })
}
