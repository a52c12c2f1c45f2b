// With --statement, each order's fills are checked against the exchange's list of trades.
import random
import server/scenarios { CommandResult, write_file }
import ../main { with_tool }
import ../market { TrueOrder }
import ../plain_sendings
import ../plain_statement { PlainRow }
import ../samples { line }
import ../tool { expect_golden_report, placed, run }
import ../trading_day
import ../truth { history_of, is_left_open }

test "a statement agrees across an amendment, a correction and a bust" with scenarios {
  expect_golden_report("statement-agrees", 0)
}

test "each kind of difference from the statement is listed" with scenarios {
  expect_golden_report("statement-differs", 1)
}

fn run_with_rows(microwave: [Text], rows: Str) -> CommandResult {
  write_file("trades.csv", "order_id,exec_id,quantity,price\n{rows}")
  run(microwave, [], "--statement trades.csv")
}

test "the statement shows a lost bust of a finished order" with scenarios {
  whole_fill = "35=8|11=A|37=X|150=F|17=E1|32=100|31=10|14=100|151=0"
  log = placed + [line(2, 2, whole_fill), line(4, 4, "35=0")]
  with_tool(() => {
    output = run_with_rows(log, "").stdout
    expect output.starts_with("Order A: buy ACME, filled [STATEMENT DIFFERS]\n")
    expect output.contains("  A: fill E1 is 100 at 10.00, but the statement doesn't have it\n")
  })
}

test "a row with no order alone means exit code 1, and can't forge a line" with scenarios {
  with_tool(() => {
    result = run_with_rows(placed, "X7,\"E\u{1b}[2J\n9\",10,10.5")
    expect result.exit_code == 1 and not result.stdout.has('\u{1b}')
    [.., title, listed, _] = result.stdout.lines() else panic("there's a summary")
    expect title == "Statement rows with no order: 1"
    expect listed.starts_with("  statement:2: fill E") and listed.ends_with("9 of X7, 10 at 10.50")
  })
}

test "a statement that's bad or missing means exit code 2, and no report" with scenarios {
  with_tool(() => {
    expect run_with_rows(placed, "X1,E5,30,10.50\n\nX2,E4,50.5,3\n")
      == CommandResult { exit_code: 2, stderr: "orderlog: statement:4: its quantity isn't valid\n" }
    expect run(placed, [], "--statement x")
      == CommandResult { exit_code: 2, stderr: "orderlog: \"x\": no such file or folder\n" }
  })
}

test "uncertain orders whose fills are confirmed leave the list, and all is well" with scenarios {
  expect_golden_report("confirmed", 0)
}

test "an uncertain order stays listed if the statement has a fill that it lost" with scenarios {
  expect_golden_report(each("lost-fill", "unanswered-with-client-id"), 1)
}

test "an order isn't confirmed while a row with no order may be its own" with scenarios {
  expect_golden_report(each("unanswered", "shared-order-id"), 1)
}

test "an order whose request got a reject can be confirmed" with scenarios {
  expect_golden_report("rejected-with-statement", 1)
}

// The rest are tried on drawn days.

fn run_checked(microwave: [Text], fiber: [Text], rows: [PlainRow]) -> CommandResult {
  write_file("trades.csv", plain_statement.csv_of(rows))
  run(microwave, fiber, "--statement trades.csv")
}

// On some days the exchange gives the first order's OrderID to the last order too.
fn with_shared_id(log: [Text], orders: [TrueOrder], is_shared: Bool) -> List<Text> {
  id = orders[if is_shared { 0 } else { orders.size - 1 }].exchange_id
  log.map(text => text.replace("|37={orders[orders.size - 1].exchange_id}|", "|37={id}|"))
}

test "a statement adds just what a plain model says, and changes nothing else" (
  seed: u64,
  shares_id: Bool,
) with scenarios {
  day = trading_day.play(seed, loses_messages: true)
  var rng = random.new(seed), rows = plain_statement.true_rows(day.market.orders, edit rng)
  for _ in 0..rng.below(8) { plain_statement.spoil(edit rows, edit rng) }
  logs = [0, 1].map(link => with_shared_id(day.log(link), day.market.orders, shares_id))
  with_tool(() => {
    stdout = plain_statement.checked_report(run(logs[0], logs[1]).stdout, rows)
    (_, some(summary)) = stdout.cut_text("\nOrders: ") else panic("there's a summary")
    expect run_checked(logs[0], logs[1], rows)
      == CommandResult { exit_code: if summary.contains("\n  ") { 1 } else { 0 }, stdout }
  })
}

test "with a true statement, an order that's confirmed or unmarked has its true fills" (
  seed: u64,
  loses_messages: Bool,
) with scenarios {
  day = trading_day.play(seed, loses_messages)
  var rng = random.new(seed)
  rows = plain_statement.true_rows(day.market.orders, edit rng)
  unanswered = plain_sendings.unanswered(day.market.orders, day.log(0), day.log(1))
  with_tool(() => {
    result = run_checked(day.log(0), day.log(1), rows)
    if not day.traces.any(trace => trace.lost_a_message) {
      // A refused order that's left open disagrees with a later status report.
      disagreeing = day.market.orders.count(order => {
        history = history_of(order, result.stdout)
        is_left_open(history, order, unanswered) and history.contains("  status report ")
      })

      expect result.stdout.contains("Disagree with the exchange: {disagreeing}\n")
      expect result.stdout.contains("\nUncertain: 0\nGaps: 0\nUnreadable lines: 0\n")
      expect result.stdout.contains("statement: 0\nStatement rows with no order: 0\n")
      expect result.exit_code == if disagreeing == 0 { 0 } else { 1 }
    }

    for order in day.market.orders {
      for text in result.stdout.split_text("\n\n") {
        if not text.starts_with("Order {order.name}:") { continue }
        if text.contains("[FILLS CONFIRMED]") or not text.contains("[") {
          expect text.contains(", filled {order.filled()}, open ")
        }
      }
    }
  })
}
