// A loss that the numbers show is listed, and marks the orders that were open during it.
import random
import server/scenarios
import ../main { with_tool }
import ../plain_day
import ../samples { from_firm, line }
import ../tool { both_ways, fill, new_order, run }
import ../trading_day
import ../truth { expect_true_ending, history_of }
import ../wires { Wire }

test "a lost message makes the orders that were open uncertain, and no others" with scenarios {
  log: List<Text> = [
    line(1, 0, "35=D|11=Before|38=30"),
    line(1, 1, "35=8|11=Before|150=F|17=E0|32=30|31=10"),
    line(2, 2, "35=D|11=Resting|38=30"),
    line(2, 3, "35=8|11=Resting|150=0"),
    line(4, 5, "35=0"),
    line(3, 6, "35=D|11=After|38=30"),
    line(5, 7, "35=8|11=After|150=0"),
  ]

  gap = "message 3 from EXCH to FIRM, before microwave:5"
  with_tool(() => {
    result = run(log, [])
    expect result.exit_code == 1 and result.stdout.contains("Order Resting: ?, open [UNCERTAIN]\n")
    expect result.stdout.contains(
      "Uncertain: 1\n  Resting: it was open during a gap: {gap}\nGaps: 1\n  {gap}\n"
    )
    expect run(log + [line(3, 8, "35=4|43=Y|123=Y|36=4")], []).exit_code == 0
  })
}

test "an order is uncertain if its first copy was lost, though a repeat ends the gap"
    with scenarios {
  log: List<Text> = [
    from_firm(1, 0, "35=A"),
    line(1, 2, "35=8|11=A|150=0"),
    line(3, 5, "{new_order}|97=Y"),
  ]

  with_tool(() => {
    expect run(log, []).stdout.contains("  A: it was open during a gap: message 2 from FIRM")
  })
}

test "an order whose acceptance is lost is marked, though the firm's clock is ahead"
    with scenarios {
  log = both_ways(1, 0, "35=A") + [line(2, 5, new_order), line(3, 3, "35=0"), line(4, 9, fill)]
  with_tool(() => {
    expect run(log, []).stdout.contains("  A: it was open during a gap: message 2 from EXCH")
  })
}

// The rest are tried on drawn days.

test "when messages are lost, an order that isn't marked lost none and is right" (
  seed: u64,
  has_coarse_clock: Bool,
) with scenarios {
  day = trading_day.play(seed, loses_messages: true, has_coarse_clock: has_coarse_clock)
  with_tool(() => {
    result = run(day.log(0), day.log(1))
    is_any_lost = day.traces.any(trace => trace.lost_a_message)
    expect result.stdout.contains("Gaps: 0\n") != is_any_lost
    if is_any_lost { expect result.exit_code == 1 }
    for text in result.stdout.split_text("\n\n") {
      if not text.starts_with("Order ") or text.contains("[UNCERTAIN]") { continue }
      at = day.market.orders.find_where(order => text.starts_with("Order {order.name}:"))
        else panic("an order that isn't marked has its true name")
      expect not day.traces[at].lost_a_message
      expect_true_ending(text, day.market.orders[at], day.traces[at])
    }
  })
}

test "however the clocks differ, a lost message marks its order, and none that began later" (
  seed: u64,
  firm_ahead_by: i8,
) with scenarios {
  day = plain_day.play(seed)
  var rng = random.new(seed), wire = Wire.new(0)
  lost = rng.below(day.sent.size)
  if day.sent[lost].is_from_firm() or not day.sent[lost].can_be_lost { return }
  for at, sent in day.sent {
    second = 200 + 2 * at
    if at == lost {
      wire.lose(second + 1)
    } else {
      wire.send(sent, second + if sent.is_from_firm() { Int(firm_ahead_by) } else { 0 })
    }
  }

  with_tool(() => {
    output = run(wire.lines, []).stdout
    for at, order in day.orders {
      history = history_of(order, output)
      is_marked = history.contains("it was open during a gap")
      if at == day.sent[lost].order {
        // A finished order isn't marked for the gap, but misses the rejection of its last request.
        is_too_late = day.sent[lost].fields.starts_with("35=9") and day.sent[lost].after.open() == 0
        expect if is_too_late { history.contains(" has no answer") } else { is_marked }
      }

      if firm_ahead_by >= 0 and day.sent[..lost].all(sent => sent.order != at) {
        expect not is_marked
      }
    }
  })
}
