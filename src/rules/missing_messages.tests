// An order is uncertain if its own messages show that some are missing.
import random
import server/scenarios
import ../main { with_tool }
import ../market { Sent }
import ../plain_day { value_of }
import ../tool { expect_golden_report, fill, new_order, placed, run }
import ../truth { history_of }
import ../wires { Wire }

// Microwave falls silent once the order is accepted, so no number shows what it lost.
fn expect_doubt(on_fiber: [Str], doubt: Str) {
  var fiber = Wire.new(5)
  for at, body in on_fiber { fiber.add(body, 6 + at) }
  with_tool(() => {
    expect run(placed, fiber.lines).stdout.contains("Uncertain: 1\n  A: {doubt}\nGaps: 0\n")
  })
}

test "an order is uncertain if it's too late to cancel, and nothing shows why" with scenarios {
  (status, words) = each(("2", "finished"), ("4", "finished"), ("1", "partly filled"))

  // A cancel reject isn't an execution report, so the order is also unheard of since the break.
  (rejection, more) = each(("35=9", " (and 1 more)"), ("35=8|150=8", ""))
  expect_doubt(
    ["35=F|11=B|41=A", "{rejection}|11=B|41=A|39={status}"],
    "fiber:4 says that it's {words}, but no report shows how{more}",
  )
}

test "an order is uncertain if a copy of a fill shows that there were more" with scenarios {
  expect_doubt(
    [fill, fill.replace("14=30|151=70", "14=60|151=40") + each("|97=Y", "")],
    "fiber:4 says that 60 was filled, which its fills never came to",
  )
}

test "an order is uncertain if the exchange takes each copy for an order" with scenarios {
  second = "35=8|11=A|37=Y|150=0|17={each("K", "L")}"
  expect_doubt(
    ["{new_order}|97=Y", second, "35=8|11=A|37=Y|150=4"],
    "fiber:4 accepts it under another OrderID than microwave:2, so there may be two orders",
  )
}

test "a correction of a canceled or missing fill is shown, but not applied" with scenarios {
  expect_golden_report("corrections-not-applied", 1)
}

// The rest are tried on drawn days.

// Each row's filled quantity.
fn totals_in(history: Str) -> List<Text> {
  rows = history.lines().filter(text => text.starts_with("  2027-"))
  rows.map(row => Text(row.words().list()[4]))
}

test "though no number shows a loss, an order that isn't flagged is as the exchange last said" (
  seed: u64,
) with scenarios {
  day = plain_day.play(seed)
  var rng = random.new(seed), wire = Wire.new(0), heard = Map<Int, Sent>()
  for at, sent in day.sent {
    if not sent.is_from_firm() and rng.chance(0.2) { continue }
    wire.send(sent, at + 1)
    if not sent.is_from_firm() { heard[sent.order] = sent }
  }

  // Some orders' last fills are repeated, with the totals that they came to in the end.
  var is_repeated = List.filled(day.orders.size, false)
  for at, sent in heard {
    if value_of("32", sent) is none | some("0") or rng.chance(0.5) { continue }
    fields = sent.fields.replace("|14={sent.after.filled()}|", "|14={day.orders[at].filled()}|")
    wire.send(Sent { ..sent, fields }, day.sent.size + 1, "|97=Y")
    is_repeated[at] = true
  }

  with_tool(() => {
    output = run(wire.lines, []).stdout
    for at, sent in heard {
      history = history_of(day.orders[at], output)
      if history.contains("[UNCERTAIN]") or history.contains("[DISAGREES]") { continue }
      if value_of("39", sent) is some("2" | "4" | "C") { expect history.ends_with("open 0") }

      if value_of("39", sent) == "1" { expect totals_in(history).last() != "0" }
      if is_repeated[at] { expect totals_in(history).has("{day.orders[at].filled()}") }
    }
  })
}
