// An open order is uncertain if it's never heard of after a session breaks off.
import server/scenarios
import ../numbered_day { Layout }
import ../tool { expect_golden_report }
import ../truth { expect_true_marks }

test "an open order is uncertain if it's never heard of after a session breaks off" with scenarios {
  expect_golden_report(each("link-dies", "link-falls-silent"), 1)
}

test "a session doesn't break off at a logout, or in 60 seconds of silence" with scenarios {
  expect_golden_report("link-logs-out", 0)
}

// The rest are tried on drawn days.

test "just the open orders that aren't heard of after a session breaks off are marked for that" (
  seed: u64,
  layout: Layout,
) with scenarios {
  expect_true_marks(numbered_day.play_outages(seed, layout))
}
