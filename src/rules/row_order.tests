// An order's reports are put in the order that they happened, or it's uncertain.
import random
import server/scenarios
import ../main { with_tool }
import ../market { Sent }
import ../plain_day { value_of, without }
import ../samples { line, timestamp }
import ../tool { correction, expect_golden_report, expect_sound, fill, placed, run }
import ../truth { expect_true_endings, history_of }
import ../wires { Wire }

test "a link's order is kept though its clock is set back" with scenarios {
  log = placed
    + [line(2, 2, fill), line(3, 5, correction("C1", 20)), line(4, 4, correction("C2", 10))]
  expect_sound(log, [], "100 at 10.00, filled 10, open 90")
}

test "a link's order is kept though the other link has some of its reports" with scenarios {
  start = placed + [line(2, 2, fill)]
  (first, last) = (line(3, 5, correction("C1", 20)), line(4, 5, correction("C2", 10)))
  expect_sound(start + [last], start + [first, last], "100 at 10.00, filled 10, open 90")
}

test "status reports that look alike don't upset a link's order" with scenarios {
  status = "35=8|11=A|150=I|17=0|14=30"
  whole = [status, correction("C1", 20), correction("C2", 30), status, correction("C3", 10)]
  start = placed + [line(2, 2, fill)]
  expect_sound(
    start + [line(3, 5, whole[2]), line(4, 5, status)],
    start + List.filled_by(whole.size, at => line(3 + at, 5, whole[at])),
    "100 at 10.00, filled 10, open 90",
  )
}

test "a repeat with no time and no original may be older than what it overwrites" with scenarios {
  log = placed + [line(2, 2, fill)]
  later: List<Text> = [line(1, 5, correction("C2", 10)), line(2, 9, correction("C1", 20) + "|97=Y")]
  with_tool(() => {
    expect run(log, later).stdout.contains("  A: fiber:2 may have come before fiber:1\n")
  })
}

test "a bust or a correction with its trade's time belongs where it was sent" with scenarios {
  expect_golden_report(each("late-bust", "late-correction"), 0)
}

test "corrections of one fill in one tick are doubted, by whichever of its ids they name it"
    with scenarios {
  expect_golden_report("tied-corrections", 1)
}

// The rest are tried on drawn days.

test "one whole link gives the true endings, whatever the clock does and the other link copies" (
  seed: u64,
  is_fiber_whole: Bool,
) with scenarios {
  day = plain_day.play(seed)
  var rng = random.new(seed), whole = Wire.new(0), partial = Wire.new(1), second = 500
  for sent in day.sent {
    if rng.chance(0.3) { second += rng.between(-2, 4) }
    whole.send(sent, second)
    if rng.chance(0.5) { partial.send(sent, second) }
  }

  if is_fiber_whole {
    expect_true_endings(day.orders, partial.lines, whole.lines)
  } else {
    expect_true_endings(day.orders, whole.lines, partial.lines)
  }
}

test "corrections with their trades' times change no ending, whichever way they come" (seed: u64)
    with scenarios {
  day = plain_day.play(seed)
  var rng = random.new(seed), wires = [Wire.new(0), Wire.new(1)], late = List<(Sent, Text)>()
  delay = rng.below(4)  // Each message is sent this long after it happened.
  for at, transacted in day.backdated(at => 2 + at) {
    (sent, second) = (day.sent[at], 2 + at + delay)
    time = "|60={timestamp(transacted)}"
    is_dropped = rng.chance(0.2)
    if not is_dropped { wires[rng.below(2)].send(sent, second, time) }
    if is_dropped or rng.chance(0.2) {
      is_dated = is_dropped or rng.chance(0.5)
      late.push((sent, "{time}|97=Y" + if is_dated { "|122={timestamp(second)}" } else { "" }))
    }

    if rng.chance(0.2) or at == day.sent.size - 1 {
      for (repeat, more) in replace(edit late, []) {
        wires[rng.below(2)].send(repeat, second, more)
      }
    }
  }

  expect_true_endings(day.orders, wires[0].lines, wires[1].lines)
}

test "an order is right or uncertain if nothing shows when a backdated correction was first sent" (
  seed: u64,
) with scenarios {
  day = plain_day.play(seed)
  var rng = random.new(seed), wires = [Wire.new(0), Wire.new(1)], late = List<(Sent, Text)>()
  for at, transacted in day.backdated(at => 2 + at) {
    var sent = day.sent[at]
    if rng.chance(0.5) { sent = without("14", without("151", without("39", sent))) }
    time = "|60={timestamp(transacted)}"
    if value_of("19", sent) is not none and rng.chance(0.3) {
      late.push((sent, "{time}|97=Y"))
    } else {
      wires[rng.below(2)].send(sent, 2 + at, time)
    }
  }

  for (repeat, more) in late { wires[1].send(repeat, 2 + day.sent.size, more) }
  with_tool(() => {
    output = run(wires[0].lines, wires[1].lines).stdout
    for order in day.orders {
      history = history_of(order, output)
      expect history.contains("[UNCERTAIN]")
        or history.contains(", filled {order.filled()}, open {order.open()}")
    }
  })
}
