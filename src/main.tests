// These tests run the real main on a simulated machine.
import random
import server/scenarios { CommandResult, run_command, start_command, write_file }
import ./market { TrueOrder }
import ./plain_day
import ./plain_sendings
import ./plain_statement { PlainRow }
import ./reused_day
import ./samples { line }
import ./tool {
  acceptance, amended_to_b, bolt_as_b, expect_golden_report, expect_headings, new_order, placed,
  run,
}
import ./trading_day
import ./truth { history_of, is_left_open }
import ./wires { Wire }

// Other test files start the tool through this, as only this one can see main.
pub fn with_tool(scene: fn()) { scenarios.run(main, autostart: false, scene) }

test "empty logs, a missing log and a wrong command line" with scenarios {
  with_tool(() => {
    empty = run([], [])
    expect empty.exit_code == 0 and empty.stdout.starts_with("Orders: 0\n")
    expect run_command(each("m.log x", "x f.log"))
      == CommandResult { exit_code: 2, stderr: "orderlog: \"x\": no such file or folder\n" }
    expect run_command("m.log").exit_code == 2
    expect run_command("--help").stdout.contains("usage")
  })
}

test "a reader that goes away ends the tool with 141" with scenarios {
  with_tool(() => {
    write_file("empty", "")
    process = start_command("empty empty")
    process.close_output()
    expect process.wait_for_exit(1m) == 141
  })
}

fn expect_report_of_fresh_ids(seed: u64) {
  with_tool(() => {
    var fresh = run(reused_day.log(seed, is_fresh: true), [])
    for digit in 1..=9 {
      fresh.stdout = fresh.stdout.replace(" F{digit}", " C{digit}")
    }

    expect run(reused_day.log(seed, is_fresh: false), []) == fresh
  })
}

test "a refused request gives the same report with another order's ClOrdID as with a fresh one" (
  seed: u64,
) with scenarios {
  expect_report_of_fresh_ids(seed)
}

test "a rejected order keeps its reports, though another refusal echoes its OrderID"
    with scenarios {
  expect_report_of_fresh_ids(each(300, 4004682981927759))
}

// The day ends with two mass cancels, which may reuse a ClOrdID. Each report names its order in
// some way, or else has that order's own ClOrdID. Some orders are from before the logs.
fn log_with_mass_cancels(seed: u64, has_own_ids: Bool) -> List<Text> {
  day = plain_day.play(seed)
  var rng = random.new(seed), wire = Wire.new(0)
  is_earlier = day.orders.map(_ => rng.chance(0.2))
  for at, sent in day.sent {
    if not (sent.fields.starts_with("35=D") and is_earlier[sent.order]) { wire.send(sent, at + 1) }
  }

  (second, reused) = (day.sent.size + 1, rng.below(day.orders.size))
  ids: List<Text> = [
    "M1",
    if is_earlier[reused] or day.orders[reused].ending == "8" {
      "M2"
    } else {
      day.orders[reused].id
    },
  ]
  for id in ids { wire.add("35=q|11={id}|530=7", second) }
  for at, order in day.orders {
    if order.open() == 0 { continue }
    (id, exchange_id) = (ids[rng.below(2)], "37={order.exchange_id}")
    named = [exchange_id, "41={order.id}", "41={order.id}|{exchange_id}"][rng.below(3)]
    wire.add(
      "35=8|11={if has_own_ids { order.id } else { id }}|{named}|17=K{at}|150=4|39=4",
      second,
    )
  }

  wire.lines
}

test "a mass cancel gives the same report as canceling each order under its own ClOrdID" (seed: u64)
    with scenarios {
  with_tool(() => {
    expect run(log_with_mass_cancels(seed, has_own_ids: false), [])
      == run(log_with_mass_cancels(seed, has_own_ids: true), [])
  })
}

test "damaged input doesn't stop or hang the program" (seed: u8, changes: List<(u16, u8)>)
    with scenarios {
  day = trading_day.play(seed)
  var damaged = copy day.log(0).join("\n").bytes
  for (position, byte) in changes { damaged[Int(position) % damaged.size] = byte }
  with_tool(() => {
    write_file("m.log", damaged)
    write_file("f.log", day.log(1).join("\n"))
    result = run_command("m.log f.log")
    expect result.exit_code <= 1 and result.stderr.is_empty()
  })
}

const example_microwave: [u8] = embed "../examples/microwave.log"
const example_fiber: [u8] = embed "../examples/fiber.log"
const example_report: [u8] = embed "../examples/report.txt"

test "the README's example" with scenarios {
  with_tool(() => {
    write_file("m.log", example_microwave)
    write_file("f.log", example_fiber)
    expect run_command("m.log f.log")
      == CommandResult { exit_code: 1, stdout: example_report.utf8_lossy() }
  })
}

const example_trades: [u8] = embed "../examples/trades.csv"
const example_checked: [u8] = embed "../examples/checked.txt"

test "the README's example with a statement" with scenarios {
  with_tool(() => {
    write_file("m.log", example_microwave)
    write_file("f.log", example_fiber)
    write_file("trades.csv", example_trades)
    expect run_command("--statement trades.csv m.log f.log")
      == CommandResult { exit_code: 1, stdout: example_checked.utf8_lossy() }
  })
}

test "a refused order that reuses a ClOrdID doesn't get the other order's fill" with scenarios {
  expect_golden_report("reused-id", 0)
}

const fill_of_b = "35=8|11=B|150=F|17=E1|32=100|31=11|14=100"

test "nor does it if it came first" with scenarios {
  expect_headings(
    [bolt_as_b, each("35=3|45=2", "35=8|11=B|17=J|150=8")] + amended_to_b + ["{fill_of_b}|37=X"],
    ["Order B: sell BOLT, rejected", "Order A: buy ACME, filled"],
  )
}

test "a refused amendment doesn't get the fill of an order from before the logs" with scenarios {
  refusal = each("35=9|11=B|41=A", "35=9|11=B", "35=j|45=3", "35=8|11=B|17=J|150=8")
  expect_headings(
    [new_order, acceptance, "35=G|11=B|41=A|38=50", refusal, "{fill_of_b}|37=Y"],
    ["Order A: buy ACME, open", "Order B: ?, partly filled [UNCERTAIN]"],
  )
}

test "a report under a refused amendment's ClOrdID goes by its OrderID" with scenarios {
  bolt = [bolt_as_b, "35=8|11=B|37=Y|17=L|150=0", "35=G|11=B|41=A|38=50", "35=9|11=B|41=A"]
  (order_id, first, second) = each(("X", "filled", "open"), ("Y", "open", "filled"))
  expect_headings([new_order, acceptance] + bolt + ["{fill_of_b}|37={order_id}"], [
    "Order A: buy ACME, {first}",
    "Order B: sell BOLT, {second}",
  ])
}

test "a change that's confirmed with no OrigClOrdID isn't the one that's refused" with scenarios {
  (change, effect, state) = each(("G", "5", "open"), ("F", "4", "canceled"))
  confirmed: List<Text> = ["35={change}|11=B|41=A", "35=8|11=B|37=X|17=L|150={effect}"]
  log = [new_order, acceptance, confirmed[0], confirmed[1], bolt_as_b, "35=8|11=B|150=8|103=6"]
  expect_headings(log, ["Order A: buy ACME, {state}", "Order B: sell BOLT, rejected"])
}

test "an OrderID that both orders have settles nothing" with scenarios {
  bolt = [bolt_as_b, "35=8|11=B|37=X|17=L|150=0", "35=G|11=B|41=A|38=50", "35=9|11=B|41=A"]
  expect_headings([new_order, acceptance] + bolt + ["{fill_of_b}|37=X"], [
    "Order A: buy ACME, open [UNCERTAIN]",
    "Order B: sell BOLT, filled [UNCERTAIN]",
  ])
}

test "a fill with only a refused amendment's ClOrdID may be an earlier order's" with scenarios {
  expect_headings(
    [new_order, acceptance, "35=G|11=B|41=A|38=50", "35=9|11=B|41=A", fill_of_b],
    ["Order A: buy ACME, open [UNCERTAIN]", "Order B: ?, partly filled [UNCERTAIN]"],
  )
}

test "a refused amendment's ClOrdID that only its own order uses splits nothing" with scenarios {
  refused = ["35=G|11=B|41=A|38=50", "35=F|11=C|41=B", "35=9|11=B|41=A", "35=9|11=C|41=A"]
  later = each(
    "35=8|11=B|37=X|150=I",
    "35=8|11=B|150=I",
    "35=8|11=B|37=Y|150=E",
    "35=8|11=C|41=B|37=X|150=I",
  )
  expect_headings([new_order, acceptance] + refused + [later], ["Order A: buy ACME, open"])
}

test "a change that names its order only by OrderID doesn't end the order whose ClOrdID it has"
    with scenarios {
  bolt = [bolt_as_b, "35=8|11=B|37=Y|17=L|150=0", "35=F|11=B|37=X", "35=8|11=B|37=X|17=J|150=8"]
  expect_headings([new_order, acceptance] + bolt, [
    "Order A: buy ACME, open",
    "Order B: sell BOLT, open",
  ])
}

test "two new orders with one ClOrdID share a history" with scenarios {
  expect_headings(
    [new_order, acceptance, bolt_as_b.replace("11=B", "11=A"), "35=8|11=A|17=J|150=8|103=6"],
    ["Order A: buy ACME, open [UNCERTAIN]"],
  )
}

test "both orders are uncertain if a report's OrderID doesn't settle it" with scenarios {
  unsettled = fill_of_b + each("", "|37=Z")
  expect_headings(amended_to_b + [bolt_as_b, "35=3|45=4", unsettled], [
    "Order A: buy ACME, filled [UNCERTAIN]",
    "Order B: sell BOLT, rejected [UNCERTAIN]",
  ])
}

test "a mass cancel's reports each go to their own order" with scenarios {
  expect_golden_report("mass-cancel", 0)
}

const two_orders = [new_order, acceptance, bolt_as_b, "35=8|11=B|37=Y|17=L|150=0"]
const mass_cancel = "35=q|11=M|530=7"

fn mass_report(order_id: Str, effect: Str = "4") -> Text { "35=8|11=M|37={order_id}|150={effect}" }

test "a mass cancel may be pending, or refused for one order or as a whole" with scenarios {
  refusal = each("35=9|11=M", "35=8|11=M|150=8|39=8") + each("|37=Y", "|41=B", "|37=NONE")
  expect_headings(
    two_orders + [
      mass_cancel,
      mass_report("X", "6"),
      mass_report("Y", "6"),
      mass_report("X") + each("", "|41=M"),
      refusal,
    ],
    ["Order A: buy ACME, canceled", "Order B: sell BOLT, open"],
  )
}

test "a mass cancel's reports find their orders though its request is lost" with scenarios {
  (answer, mark) = each(("35=r|11=M|531=7", ""), ("35=0", " [UNCERTAIN]"))
  expect_headings(two_orders + [answer, mass_report("X"), mass_report("Y")], [
    "Order A: buy ACME, canceled{mark}",
    "Order B: sell BOLT, canceled{mark}",
  ])
}

test "a mass cancel's report for no known order is uncertain, and in no other's history"
    with scenarios {
  (order_id, name) = each(("Z", "Z"), ("NONE", "M"))
  expect_headings(
    [new_order, acceptance, mass_cancel, mass_report("X"), mass_report(order_id)],
    ["Order A: buy ACME, canceled", "Order {name}: ?, canceled [UNCERTAIN]"],
  )
}

test "a mass cancel marks two orders that its OrderIDs can't tell apart" with scenarios {
  expect_headings(
    [new_order, acceptance, bolt_as_b, "35=8|11=B|37=X|17=L|150=0", mass_cancel, mass_report("X")],
    ["Order A: buy ACME, canceled [UNCERTAIN]", "Order B: sell BOLT, open [UNCERTAIN]"],
  )
}

fn run_with_rows(microwave: [Text], rows: Str) -> CommandResult {
  write_file("trades.csv", "order_id,exec_id,quantity,price\n{rows}")
  run(microwave, [], "--statement trades.csv")
}

test "a statement agrees across an amendment, a correction and a bust" with scenarios {
  expect_golden_report("statement-agrees", 0)
}

test "each kind of difference from the statement is listed" with scenarios {
  expect_golden_report("statement-differs", 1)
}

test "the statement shows a lost bust of a finished order" with scenarios {
  whole_fill = "35=8|11=A|37=X|150=F|17=E1|32=100|31=10|14=100|151=0"
  log = placed + [line(2, 2, whole_fill), line(4, 4, "35=0")]
  with_tool(() => {
    output = run_with_rows(log, "").stdout
    expect output.starts_with("Order A: buy ACME, filled [STATEMENT DIFFERS]\n")
    expect output.contains("  A: fill E1 is 100 at 10.00, but the statement doesn't have it\n")
  })
}

test "a row with no order alone means exit code 1, and can't forge a line" with scenarios {
  with_tool(() => {
    result = run_with_rows(placed, "X7,\"E\u{1b}[2J\n9\",10,10.5")
    expect result.exit_code == 1 and not result.stdout.has('\u{1b}')
    [.., title, listed, _] = result.stdout.lines() else panic("there's a summary")
    expect title == "Statement rows with no order: 1"
    expect listed.starts_with("  statement:2: fill E") and listed.ends_with("9 of X7, 10 at 10.50")
  })
}

test "a statement that's bad or missing means exit code 2, and no report" with scenarios {
  with_tool(() => {
    expect run_with_rows(placed, "X1,E5,30,10.50\n\nX2,E4,50.5,3\n")
      == CommandResult { exit_code: 2, stderr: "orderlog: statement:4: its quantity isn't valid\n" }
    expect run(placed, [], "--statement x")
      == CommandResult { exit_code: 2, stderr: "orderlog: \"x\": no such file or folder\n" }
  })
}

test "uncertain orders whose fills are confirmed leave the list, and all is well" with scenarios {
  expect_golden_report("confirmed", 0)
}

test "an uncertain order stays listed if the statement has a fill that it lost" with scenarios {
  expect_golden_report(each("lost-fill", "unanswered-with-client-id"), 1)
}

test "an order isn't confirmed while a row with no order may be its own" with scenarios {
  expect_golden_report(each("unanswered", "shared-order-id"), 1)
}

test "an order whose request got a reject can be confirmed" with scenarios {
  expect_golden_report("rejected-with-statement", 1)
}

fn run_checked(microwave: [Text], fiber: [Text], rows: [PlainRow]) -> CommandResult {
  write_file("trades.csv", plain_statement.csv_of(rows))
  run(microwave, fiber, "--statement trades.csv")
}

// On some days the exchange gives the first order's OrderID to the last order too.
fn with_shared_id(log: [Text], orders: [TrueOrder], is_shared: Bool) -> List<Text> {
  id = orders[if is_shared { 0 } else { orders.size - 1 }].exchange_id
  log.map(text => text.replace("|37={orders[orders.size - 1].exchange_id}|", "|37={id}|"))
}

test "a statement adds just what a plain model says, and changes nothing else" (
  seed: u64,
  shares_id: Bool,
) with scenarios {
  day = trading_day.play(seed, loses_messages: true)
  var rng = random.new(seed), rows = plain_statement.true_rows(day.market.orders, edit rng)
  for _ in 0..rng.below(8) { plain_statement.spoil(edit rows, edit rng) }
  logs = [0, 1].map(link => with_shared_id(day.log(link), day.market.orders, shares_id))
  with_tool(() => {
    stdout = plain_statement.checked_report(run(logs[0], logs[1]).stdout, rows)
    (_, some(summary)) = stdout.cut_text("\nOrders: ") else panic("there's a summary")
    expect run_checked(logs[0], logs[1], rows)
      == CommandResult { exit_code: if summary.contains("\n  ") { 1 } else { 0 }, stdout }
  })
}

test "with a true statement, an order that's confirmed or unmarked has its true fills" (
  seed: u64,
  loses_messages: Bool,
) with scenarios {
  day = trading_day.play(seed, loses_messages)
  var rng = random.new(seed)
  rows = plain_statement.true_rows(day.market.orders, edit rng)
  unanswered = plain_sendings.unanswered(day.market.orders, day.log(0), day.log(1))
  with_tool(() => {
    result = run_checked(day.log(0), day.log(1), rows)
    if not day.traces.any(trace => trace.lost_a_message) {
      // A refused order that's left open disagrees with a later status report.
      disagreeing = day.market.orders.count(order => {
        history = history_of(order, result.stdout)
        is_left_open(history, order, unanswered) and history.contains("  status report ")
      })

      expect result.stdout.contains("Disagree with the exchange: {disagreeing}\n")
      expect result.stdout.contains("\nUncertain: 0\nGaps: 0\nUnreadable lines: 0\n")
      expect result.stdout.contains("statement: 0\nStatement rows with no order: 0\n")
      expect result.exit_code == if disagreeing == 0 { 0 } else { 1 }
    }

    for order in day.market.orders {
      for text in result.stdout.split_text("\n\n") {
        if not text.starts_with("Order {order.name}:") { continue }
        if text.contains("[FILLS CONFIRMED]") or not text.contains("[") {
          expect text.contains(", filled {order.filled()}, open ")
        }
      }
    }
  })
}

test "a fill with a shared ClOrdID and no OrderID goes to the accepted order, and marks both"
    with scenarios {
  expect_golden_report("unsettled-report", 1)
}

test "a mass cancel that's only known by its answer may cancel one order and leave another"
    with scenarios {
  expect_golden_report("mass-cancel-partly-refused", 0)
}
