// How a log's lines are read, and what a line that can't be read does to the orders.
import random
import server/scenarios
import ../main { with_tool }
import ../numbered_day { Layout }
import ../plain_day { value_of, without }
import ../samples { from_firm, line, timestamp }
import ../tool { acceptance, both_ways, expect_golden_report, fill, new_order, placed, run }
import ../truth { expect_true_endings }
import ../wires { Wire }

test "an edited FIX 4.2 log may have comments, prefixes, SOH and a market order" with scenarios {
  expect_golden_report("edited-fix-42", 0, "--ignore-checksums")
}

test "a line with a wrong checksum is listed and not used, unless asked" with scenarios {
  with_tool(() => {
    log: List<Text> = [line(1, 0, new_order), line(1, 1, "{fill}|10=999")]
    result = run(log, [])
    expect result.exit_code == 1 and result.stdout.contains("filled 0, open 100")
    expect result.stdout.ends_with(
      "Unreadable lines: 1\n  microwave:2: its CheckSum (10) is wrong\n"
    )
    expect run(log, [], "--ignore-checksums").exit_code == 0
  })
}

test "an unreadable line alone means exit code 1" with scenarios {
  expect_golden_report("damage-only", 1)
}

test "a last line with a wrong checksum is a gap, which marks the open order" with scenarios {
  expect_golden_report("wrong-checksum", 1)
}

fn expect_marked_for(garbled_at: Str, microwave: [Text], fiber: [Text], more: Str = "") {
  with_tool(() => {
    expect run(microwave, fiber).stdout
      .contains("  A: it was open during a gap: the unreadable line at {garbled_at}{more}\n")
  })
}

fn garbled(text: Str) -> Text { "{text}10=999|" }

test "a garbled last line marks an order that began after the line before it" with scenarios {
  fiber = both_ways(1, 1, "35=A") + [line(2, 2, new_order), line(2, 3, acceptance)]
  expect_marked_for("microwave:3", both_ways(1, 0, "35=A") + [garbled(line(2, 9, fill))], fiber)
}

test "a garbled line marks an order, if it's all that the exchange sent on its link"
    with scenarios {
  fiber: List<Text> = [from_firm(1, 5, "35=A"), garbled(line(1, 6, fill)), from_firm(2, 9, "35=0")]
  expect_marked_for("fiber:2", placed + both_ways(2, 20, "35=0") + both_ways(3, 21, "35=0"), fiber)
}

test "a garbled line marks an order, if the numbers start again in the same tick" with scenarios {
  log = placed + both_ways(2, 5, "35=0") + [garbled(line(3, 5, fill))]
  restart = both_ways(1, 5, "35=A") + both_ways(2, 9, "35=0")
  expect_marked_for("microwave:5", log + restart, [], more: " (and 1 more)")  // It broke off, too.
}

// The rest are tried on drawn days.

test "placeholders for identifiers change no ending" (seed: u64) with scenarios {
  day = plain_day.play(seed)
  var rng = random.new(seed), wire = Wire.new(0)
  for at, sent in day.sent {
    if not sent.fields.starts_with("35=8") or sent.fields.contains("|41=") {
      wire.send(sent, at + 1)
    } else if value_of("150", sent) is some("F" | "1" | "2" | "C") and rng.chance(0.5) {
      wire.send(without("11", sent), at + 1, "|11=NONE")
    } else {
      wire.send(sent, at + 1, ["", "|41=0", "|41=NONE"][rng.below(3)])
    }
  }

  expect_true_endings(day.orders, wire.lines, [])
}

fn second_of(text: Str) -> Int {
  var second = 0
  while not text.contains("|52={timestamp(second)}|") { second += 1 }
  second
}

// The logs often end with the garbled line, so that no later number shows it.
fn expect_garbled_line_to_mark(seed: u64, layout: Layout) {
  day = numbered_day.play(seed, layout, loses_messages: false)
  var rng = random.new(seed), logs = day.logs
  link = rng.below(2)
  at = rng.below(logs[link].size)
  if logs[link][at].contains("|43=Y|") { return }  // Its loss is dated by the original.
  second = second_of(logs[link][at])
  logs[link][at] = garbled(logs[link][at])
  if rng.chance(0.7) {
    logs[link].truncate(at + 1)
    logs[1 - link].retain(text => second_of(text) <= second)
  }

  with_tool(() => {
    histories = run(logs[0], logs[1]).stdout.split_text("\n\n").list()
    for span in day.orders {
      if span.start < second < (span.end else Int.max_value()) {
        expect histories.any(text => {
          text.starts_with("Order {span.order}:") and text.contains("it was open during a gap")
        })
      }
    }
  })
}

test "whichever line is garbled, the orders that were open when it was sent are marked" (
  seed: u64,
  is_one_session: Bool,
) with scenarios {
  expect_garbled_line_to_mark(seed, if is_one_session { :moving } else { :separate })
}
