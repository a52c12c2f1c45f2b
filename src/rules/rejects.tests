// A session or business reject works as the usual rejection of the request that it names.
import random
import server/scenarios
import ../main { with_tool }
import ../numbered_day { Layout }
import ../plain_day { value_of }
import ../rejected_day
import ../samples { line, timestamp }
import ../tool { correction, expect_golden_report, expect_sound, fill, placed, run }
import ../truth { expect_true_endings, history_of, places_in }
import ../wires { Wire }

test "a session or business reject answers the request that it names" with scenarios {
  expect_golden_report(each("rejected-order", "rejected-changes", "rejected-on-fiber"), 0)
}

test "copies of a reject share one row" with scenarios { expect_golden_report("reject-copies", 0) }

test "a reject changes no history if the firm sent it, or it names no request" with scenarios {
  expect_golden_report("rejects-ignored", 1)
}

test "a reject of another message doesn't end an order that had the same number" with scenarios {
  expect_golden_report(each("reject-after-restart", "reject-of-another-message"), 0)
}

test "a reject of an amendment that can't be used leaves its order uncertain" with scenarios {
  expect_golden_report("unusable-request-rejected", 1)
}

test "a reject counts toward the sequence numbers as any other message does" with scenarios {
  // The second has the same number and time, so it's no restart, whatever it says.
  again = each("35=3|45=8|58=No", "35=j|45=9", "35=3|45=x", "35=0")
  log = placed + [line(2, 2, "35=3|45=8"), line(2, 2, again), line(3, 3, "35=0")]
  expect_sound(log, [], "100 at 10.00, filled 0, open 100")
}

test "a reject doesn't hold back the correction behind it, which happened before it was sent"
    with scenarios {
  microwave = placed + [
    line(2, 2, fill),
    line(2, 3, "35=F|11=B|41=A"),
    line(3, 7, "35=3|45=2"),
    line(4, 8, correction("C1", 20) + "|60={timestamp(5)}"),
  ]

  fiber: List<Text> = [line(1, 9, correction("C2", 10) + "|60={timestamp(6)}")]
  expect_sound(microwave, fiber, "100 at 10.00, filled 10, open 90")
}

// The rest are tried on drawn days.

// The day's logs with the usual rejections, or with rejects in their place. A request takes one
// link or both, and its rejection comes back the same way, and may be resent. A FIX 4.2 status
// report on a rejected order stands in for a further rejection.
fn logs_with_rejections(seed: u64, uses_rejects: Bool) -> [Wire; 2] {
  var rng = random.new(seed), wires = [Wire.new(0), Wire.new(1)]
  var requests = Map<Text, List<(Int, Int)>>()  // The link and the number of each copy.
  for at, sent in plain_day.play(seed).sent {
    (id, second) = (value_of("11", sent) else panic("it has a ClOrdID"), 2 + at)
    if not sent.fields.starts_with("35=9") and value_of("150", sent) != "8" {
      links: List<Int> = if rng.chance(0.3) { [0, 1] } else { [rng.below(2)] }
      for link in links { wires[link].send(sent, second) }
      if sent.is_from_firm() {
        requests[id] = links.map(link => (link, wires[link].firm_number()))
      }

      continue
    }

    usual = if value_of("41", sent) is some(order) { "35=9|41={order}" } else { "35=8|150=8" }
    (kind, text) = (["3", "j"][rng.below(2)], ["", "|58=Not now"][rng.below(2)])
    for (link, number) in requests.get(id) else panic("its request came first") {
      fields = if uses_rejects { "35={kind}|45={number}{text}" } else { "{usual}|11={id}{text}" }
      wires[link].add(fields, second)
      if rng.chance(0.3) {
        wires[link].add("{fields}|97=Y|122={timestamp(second)}", second + 1)
      }
    }
  }

  wires
}

fn expect_usual_report(seed: u64) {
  (usual, rejected) = (logs_with_rejections(seed, false), logs_with_rejections(seed, true))
  with_tool(() => {
    expect run(rejected[0].lines, rejected[1].lines) == run(usual[0].lines, usual[1].lines)
  })

  expect_true_endings(plain_day.play(seed).orders, usual[0].lines, usual[1].lines)
}

test "rejects give the very report that the usual rejections do, and the true endings" (seed: u64)
    with scenarios {
  expect_usual_report(seed)
}

test "an order that's rejected again has a row for each reject" with scenarios {
  expect_usual_report(900)
}

// The rows about fills, and the final figures but for the open quantity.
fn fills_in(history: Str) -> List<Text> {
  rows = history.lines().filter(text => text.starts_with("  2027-") and text.contains("  fill "))
  final = history.lines().filter(text => text.starts_with("  final: "))
  rows.map(row => row.words().list().join(" ")) + final.map(text => Text(text.cut_text(", open").0))
}

test "whatever rejects name and whenever they're sent, fills and terms are as with heartbeats" (
  seed: u64,
) with scenarios {
  day = plain_day.play(seed)
  var rng = random.new(seed), wires = [Wire.new(0), Wire.new(1)]
  (tick, delays) = (rng.between(1, 6), [rng.below(20), rng.below(20)])
  for at, sent in day.sent {
    (happened, link) = (2 + at / tick, rng.below(2))
    wires[link].send(sent, happened + delays[link], "|60={timestamp(happened)}")
    for other in 0..2 {
      if rng.chance(0.7) { continue }
      number = rng.between(1, wires[other].firm_number())
      wires[other].add("35=3|45={number}|58={rng.below(3)}", happened + delays[other])
    }
  }

  quiet = [0, 1].map(link => wires[link].lines.map(text => text.replace("|35=3|", "|35=0|")))
  with_tool(() => {
    (ours, plain) = (run(wires[0].lines, wires[1].lines).stdout, run(quiet[0], quiet[1]).stdout)
    for order in day.orders {
      expect fills_in(history_of(order, ours)) == fills_in(history_of(order, plain))
    }
  })
}

test "across moves and restarts, a reject is only in the history of the order that it's about" (
  seed: u64,
  layout: Layout,
) with scenarios {
  day = rejected_day.play(seed, layout)
  with_tool(() => {
    histories = run(day.links.logs[0], day.links.logs[1]).stdout.split_text("\n\n").list()
    for order, places in day.rejected_at {
      rows = histories[order].lines().filter(text => text.contains(" rejected \"No "))
      expect histories[order].starts_with("Order C{order}:")
      expect places_in(rows.join("\n")) == places.sorted()
    }
  })
}
