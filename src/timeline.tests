import random
import ./samples { event_on }

// Takes events in their true order, and expects that order back however they're shuffled.
fn expect_order(events: [Event]) {
  for seed in 0..20 {
    var shuffled = events.map(event => Step { event }), rng = random.new(u64(seed))
    rng.shuffle(edit shuffled)
    expect arrange(shuffled).map(at => shuffled[at].event) == events
  }
}

fn fill(id: Str, quantity: Int, filled: Int) -> Text {
  "35=8|11=A|150=F|17={id}|32={quantity}|31=10|14={filled}"
}

test "a resend goes back to when it happened" {
  expect_order([
    event_on(:microwave, 1, 1, fill("E1", 10, 10)),
    event_on(:fiber, 9, 30, fill("E2", 10, 20) + "|97=Y|60=20270108-09:30:02"),
    event_on(:microwave, 3, 40, fill("E3", 10, 30) + "|43=Y|122=20270108-09:30:03"),
    event_on(:fiber, 8, 4, fill("E4", 10, 40)),
  ])
}

test "within one tick, reports follow the running total across the links" {
  expect_order([
    event_on(:fiber, 1, 0, "35=D|11=A"),
    event_on(:fiber, 1, 0, "35=8|11=A|150=0|14=0"),
    event_on(:microwave, 5, 0, fill("E1", 10, 10)),
    event_on(:fiber, 2, 0, fill("E2", 20, 30)),
    event_on(:microwave, 6, 0, "35=8|11=A|150=H|17=E3|19=E1|14=20"),
    event_on(:fiber, 3, 0, "35=8|11=A|150=4|14=20"),
  ])
}

test "a link's own order outranks a stale TransactTime" {
  expect_order([
    event_on(:fiber, 1, 1, fill("E1", 10, 10)),
    event_on(:fiber, 2, 2, fill("E2", 10, 20)),
    event_on(:fiber, 3, 9, "35=8|11=A|150=H|17=E3|19=E1|14=10|60=20270108-09:30:01"),
  ])
}

test "a correction follows its fill, and an amendment the one before it" {
  expect_order([
    event_on(:microwave, 1, 9, fill("E1", 10, 10)),
    event_on(:fiber, 2, 2, "35=8|11=A|150=G|17=E2|19=E1|32=5|31=10"),
    event_on(:fiber, 1, 1, "35=8|11=A|150=H|17=E3|19=E2"),
  ])

  expect_order([
    event_on(:microwave, 1, 2, "35=8|11=B|41=A|150=5"),
    event_on(:fiber, 1, 1, "35=8|11=C|41=B|150=5"),
  ])
}

test "a request precedes its answer, though the firm's clock is ahead" {
  expect_order([
    event_on(:microwave, 1, 10, "35=D|11=A"),
    event_on(:microwave, 1, 1, "35=8|11=A|150=0"),
    event_on(:microwave, 2, 12, "35=G|11=B|41=A"),
    event_on(:microwave, 2, 3, "35=9|11=B|41=A"),
    event_on(:microwave, 3, 14, "35=F|11=C|41=A"),
  ])
}

test "reports that refer to each other in a circle aren't lost" {
  expect_order([
    event_on(:fiber, 1, 1, "35=8|11=A|150=G|17=E1|19=E2|32=5|31=10"),
    event_on(:fiber, 2, 2, "35=8|11=A|150=G|17=E2|19=E1|32=5|31=10"),
  ])
}

test "every step is placed once" (steps: List<Step>) {
  expect arrange(steps).sorted() == List.filled_by(steps.size, at => at)
}

test "a resend under its own number keeps its place within a tick" {
  expect_order([
    event_on(:fiber, 1, 0, fill("E1", 10, 10)),
    event_on(:fiber, 2, 9, fill("E2", 5, 15) + "|43=Y|122=20270108-09:30:00"),
    event_on(:fiber, 3, 0, "35=8|11=A|150=H|17=E3|19=E2|14=10"),
    event_on(:fiber, 4, 0, fill("E4", 7, 17)),
  ])
}

test "requests in one tick follow their answers, since the links' numbers can't be compared" {
  expect_order([
    event_on(:fiber, 9, 0, "35=G|11=B|41=A"),
    event_on(:fiber, 1, 0, "35=9|11=B|41=A"),
    event_on(:microwave, 2, 0, "35=F|11=C|41=A"),
    event_on(:fiber, 2, 0, "35=8|11=C|41=A|150=4"),
  ])
}

test "within one tick, a pending report stays ahead of its answer on the other link" {
  expect_order([
    event_on(:microwave, 1, 0, "35=8|11=B|41=A|150=5|14=0"),
    event_on(:microwave, 2, 0, "35=8|11=C|41=B|150=E|14=0"),
    event_on(:fiber, 1, 0, "35=8|11=C|41=B|150=5|14=0"),
  ])
}

test "within one tick, a report's identifier shows which side of an amendment it's on" {
  kind = each("150=I", "150=D")
  (first, second) = each((Link.microwave, Link.fiber), (Link.fiber, Link.microwave))
  expect_order([
    event_on(first, 1, 0, "35=8|11=A|{kind}|14=0"),
    event_on(second, 1, 0, "35=8|11=B|41=A|150=5|14=0"),
    event_on(first, 2, 0, "35=8|11=B|{kind}|14=0"),
  ])
}

test "a link's order is kept if its numbers start again within one tick" {
  var events: List<Event> = [
    event_on(:fiber, 35, 0, "35=8|11=A|150=0|14=0"),
    event_on(:fiber, 2, 0, fill("E1", 10, 10)),
    event_on(:fiber, 3, 9, fill("E2", 10, 20) + "|43=Y|122=20270108-09:30:00"),
    event_on(:fiber, 4, 0, fill("E3", 10, 30)),
  ]

  for at, line in [35, 38, 50, 40] { events[at].stamp.place.line = line }
  expect_order(events)
}

test "a late copy doesn't reorder the reports, though it isn't marked as a repeat" {
  steps = [
    Step {
      event: event_on(:microwave, 1, 1, fill("E1", 10, 10)),
      copies: [event_on(:fiber, 2, 3, fill("E1", 10, 10))],
    },
    Step { event: event_on(:fiber, 1, 2, fill("E2", 10, 20)) },
  ]

  expect arrange(steps) == [0, 1]
}

const traded_at = "60=20270108-09:30:01"

test "a backdated bust goes where it was first sent, among requests too" {
  bust = "35=8|11=A|150=H|17=E3|19=E1|{traded_at}"
  expect_order([
    event_on(:microwave, 1, 1, fill("E1", 10, 10)),
    event_on(:microwave, 2, 2, fill("E2", 10, 20)),
    event_on(:microwave, 3, 3, "35=F|11=B|41=A"),
    each(
      event_on(:fiber, 1, 4, bust),
      event_on(:fiber, 1, 9, "{bust}|122=20270108-09:30:04|{each("43=Y", "97=Y")}"),
    ),
    event_on(:microwave, 4, 5, fill("E4", 10, 20)),
  ])
}

test "a correction with its own time goes by that, though it's sent late" {
  expect_order([
    event_on(:microwave, 1, 1, fill("E1", 10, 10)),
    event_on(:microwave, 2, 2, "35=8|11=A|150=G|17=C1|19=E1|32=5|31=10"),
    event_on(:fiber, 1, 9, "35=8|11=A|150=G|17=C2|19=C1|32=4|31=10|60=20270108-09:30:02"),
    event_on(:microwave, 3, 5, fill("E2", 10, 14)),
  ])
}

test "a bust whose trade is missing goes where it was sent" {
  expect_order([
    event_on(:microwave, 1, 2, fill("E2", 10, 20)),
    event_on(:fiber, 1, 4, "35=8|11=A|150=H|17=E3|19=E1|{traded_at}"),
  ])
}

test "a backdated repeat that doesn't say when it was first sent follows the running total" {
  expect_order([
    event_on(:microwave, 1, 1, fill("E1", 10, 10)),
    event_on(:fiber, 1, 8, fill("E2", 5, 15) + "|97=Y|60=20270108-09:30:02"),
    event_on(:fiber, 2, 9, "35=8|11=A|150=H|17=E3|19=E1|14=5|97=Y|{traded_at}"),
    event_on(:fiber, 3, 9, "35=8|11=A|150=G|17=C1|19=E2|32=5|31=9|14=5|97=Y|60=20270108-09:30:02"),
    event_on(:microwave, 2, 5, fill("E4", 1, 6)),
  ])
}
