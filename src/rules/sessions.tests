// The gaps are the true losses, on one session or two, and across moves and restarts.
import server/scenarios
import ../main { with_tool }
import ../mixed_day { TrueRow }
import ../numbered_day { Layout, Seen, TrueGap }
import ../plain_sendings
import ../tool { expect_golden_report, run }
import ../truth {
  expect_break, expect_listed, expect_true_ending, expect_true_marks, history_of, is_left_open,
  places_in, unheard,
}

test "a restart makes no gap in a session that moves between the links" with scenarios {
  expect_golden_report("restart", 0)
}

test "a restart hides no gap in a session that moves between the links" with scenarios {
  expect_golden_report(each("loss-before-restart", "loss-after-restart"), 1)
}

test "two sessions that begin midway have no gap between their numbers" with scenarios {
  (name, exit_code) = each(("side-by-side", u8(0)), ("loss-side-by-side", u8(1)))
  expect_golden_report(name, exit_code)
}

test "it's a gap if microwave falls silent and fiber begins at a higher number" with scenarios {
  expect_golden_report("higher-on-fiber", 1)
}

// The rest are tried on drawn days.

fn expect_true_gaps(seed: u64, layout: Layout, loses_messages: Bool) {
  expect_true_marks(numbered_day.play(seed, layout, loses_messages))
}

test "however the links are numbered, the gaps are the true losses, and mark the open orders" (
  seed: u64,
  layout: Layout,
  loses_messages: Bool,
) with scenarios {
  expect_true_gaps(seed, layout, loses_messages)
}

test "links that count side by side have a session each, though many logons are lost"
    with scenarios {
  expect_true_gaps(13223203544990905235, :separate, loses_messages: true)
}

// The history has each of the order's lines once, and no others. If the clock tells its messages
// apart, each has its own row, in the true order and with the true figures.
fn expect_true_rows(history: Str, rows: [TrueRow]) {
  printed = history.lines().filter(text => text.starts_with("  2027-"))
  expect places_in(printed.join("\n")) == rows.flat_map(row => row.places).sorted()
  if Set.of(rows.map(row => row.second)).size < rows.size { return }
  expect printed.size == rows.size
  for at, row in rows {
    order = row.sent.after
    expect printed[at].words().list()[2..5].join(" ")
      == "{order.quantity} {order.price}.00 {order.filled()}"
    expect places_in(printed[at]) == row.places.sorted()
  }
}

fn was_open_during(rows: [TrueRow], gap: TrueGap) -> Bool {
  for at, row in rows {
    end = rows.get(at + 1)?.second else Int.max_value()
    if row.sent.after.open() > 0 and row.second < gap.until and gap.from < end { return true }
  }

  false
}

fn is_clear_of(rows: [TrueRow], gap: TrueGap, is_open: Bool) -> Bool {
  gap.until < rows[0].second or (not is_open and rows[rows.size - 1].second < gap.from)
}

fn expect_true_histories(seed: u64, layout: Layout, loses_messages: Bool) {
  day = mixed_day.play(seed, layout, loses_messages)
  lost = day.links.gaps
  unanswered = plain_sendings.unanswered(day.market.orders, day.log(0), day.log(1))
  with_tool(() => {
    result = run(day.log(0), day.log(1))
    expect_listed(lost, result.stdout)
    if not loses_messages {
      expect result.stdout.contains("Orders: {day.market.orders.size}\n")
    }

    for at, order in day.market.orders {
      (seen, rows) = (day.traces[at], day.rows[at])
      if seen.lost_a_message {
        // It may be in pieces, but none of them passes for sound.
        places = rows.flat_map(row => row.places)
        for text in result.stdout.split_text("\n\n") {
          if text.starts_with("Order ") and places_in(text).any(place => places.has(place)) {
            expect text.contains("[UNCERTAIN]")
          }
        }

        continue
      }

      history = history_of(order, result.stdout)
      expect_true_rows(history, rows)
      is_marked = history.contains("it was open during a gap")
      if lost.any(gap => was_open_during(rows, gap)) { expect is_marked }
      is_open = order.open() > 0 or is_left_open(history, order, unanswered)
      if lost.all(gap => is_clear_of(rows, gap, is_open)) { expect not is_marked }
      last = rows.last_where(row => row.sent.fields.starts_with("35=8")) else panic("it's answered")
      reported = Seen { second: last.second, place: last.places[0] }
      expect_break(history, if is_open { day.links.first_break_since(reported) } else { none })
      others = history.lines().filter(
        text => not text.contains("it was open during a gap") and not text.starts_with(unheard)
      )
      expect_true_ending(others.join("\n"), order, seen, unanswered)
    }
  })
}

test "amendments, corrections and races come out true across moves, restarts and losses" (
  seed: u64,
  layout: Layout,
  loses_messages: Bool,
) with scenarios {
  expect_true_histories(seed, layout, loses_messages)
}
