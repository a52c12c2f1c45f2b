// A message counts once, however often it's repeated and on whichever links.
import random
import server/scenarios { CommandResult }
import ../main { with_tool }
import ../plain_day
import ../plain_sendings
import ../samples { line }
import ../tool { expect_golden_report, expect_sound, fill, new_order, placed, run }
import ../trading_day
import ../truth { expect_true_ending, expect_true_endings, history_of }
import ../wires { Wire }

test "a fill on both links counts once" with scenarios {
  expected = """
    Order A: buy ACME, partly filled
      identifiers: A; at the exchange: X
      time                     quantity  price  filled  event                 seen at
      2027-01-08 09:30:00.000       100  10.00       0  sent as A             microwave:1
      2027-01-08 09:30:01.000       100  10.00      30  fill E1: 30 at 10.00  microwave:2 fiber:3
      final: 100 at 10.00, filled 30, open 70

    Orders: 1
    Disagree with the exchange: 0
    Uncertain: 0
    Gaps: 0
    Unreadable lines: 0

    """
  with_tool(() => {
    expect run([line(1, 0, new_order), line(1, 1, fill)], ["# It rains.", "", line(1, 2, fill)])
      == CommandResult { stdout: expected }
  })
}

test "copies with another side or other terms make their orders uncertain" with scenarios {
  expect_golden_report("differing-copies", 1)
}

test "a repeated confirmation doesn't undo a later amendment, though it has no ExecID or time"
    with scenarios {
  confirmation = "35=8|11=B|41=A|150=5|38=200|44=11"
  log = placed + [
    line(2, 2, "35=G|11=B|41=A|38=200|44=11"),
    line(2, 3, confirmation),
    line(3, 4, "35=G|11=C|41=B|38=50|44=12"),
    line(3, 5, "35=8|11=C|41=B|150=5|38=50|44=12"),
  ]

  repeat = line(1, 9, confirmation + each("|97=Y", "|43=Y", ""))
  expect_sound(log, [repeat], "50 at 12.00, filled 0, open 50")
}

test "a repeated status report isn't the exchange's last word" with scenarios {
  status = "35=8|11=A|150=I|17=0|14=0|151=100"
  log = placed + [line(2, 2, status), line(3, 3, fill), line(4, 9, "{status}|97=Y")]
  expect_sound(log, [], "100 at 10.00, filled 30, open 70")
}

// The rest are tried on drawn days.

test "however messages are repeated and delayed, each order ends as it truly did" (
  seed: u64,
  has_coarse_clock: Bool,
) with scenarios {
  day = trading_day.play(seed, has_coarse_clock: has_coarse_clock)
  with_tool(() => {
    result = run(day.log(0), day.log(1))
    expect result.stdout.contains("Orders: {day.market.orders.size}\n")
    expect result.stdout.ends_with("Gaps: 0\nUnreadable lines: 0\n")
    unanswered = plain_sendings.unanswered(day.market.orders, day.log(0), day.log(1))
    for at, order in day.market.orders {
      expect_true_ending(history_of(order, result.stdout), order, day.traces[at], unanswered)
    }
  })
}

test "repeats change no ending, though they don't say when they happened" (
  seed: u64,
  has_execution_ids: Bool,
) with scenarios {
  day = plain_day.play(seed)
  all = day.sent.map(sent => if has_execution_ids {
    sent
  } else {
    plain_day.without_execution_id(sent)
  })

  var rng = random.new(seed), wires = [Wire.new(0), Wire.new(1)]
  for at, sent in all {
    wires[rng.below(2)].send(sent, 2 * at + 2)
    if rng.chance(0.5) {
      wires[rng.below(2)].send(all[rng.below(at + 1)], 2 * at + 3, "|97=Y")
    }
  }

  expect_true_endings(day.orders, wires[0].lines, wires[1].lines)
}
