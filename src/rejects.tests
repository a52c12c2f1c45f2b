import ./histories { History }
import ./logs { LinkLog }
import ./samples { at, from_firm, histories_of, line, link_logs, timestamp }
import ./sessions

fn readable_logs(microwave: [Text], fiber: [Text]) -> (LinkLog, LinkLog) {
  (first, second) = link_logs(microwave, fiber)
  expect first.damage.is_empty() and second.damage.is_empty()
  (first, second)
}

fn found_in(microwave: [Text], fiber: [Text] = []) -> List<Event> {
  (first, second) = readable_logs(microwave, fiber)
  find(first.messages, second.messages, sessions.runs(first.messages, second.messages))
}

fn rejected_ids(microwave: [Text], fiber: [Text] = []) -> List<Text> {
  found_in(microwave, fiber).filter_map(event => event.id)
}

const order_a = line(2, 1, "35=D|11=A|38=100")
const order_b = line(2, 5, "35=D|11=B|38=100")
const reject = line(7, 9, "35=3|45=2")

test "a reject names the last message before it in its own log" {
  expect rejected_ids([order_a, order_b, reject, order_a]) == ["B"]
  expect rejected_ids([order_a, line(2, 6, "35=9|11=C"), reject]) == ["A"]
  expect rejected_ids([order_a, from_firm(2, 5, each("35=0", "35=4|43=Y|123=Y|36=3")), reject])
    .is_empty()
  expect rejected_ids([reject, order_a]).is_empty()
  expect rejected_ids([order_a], [reject]).is_empty()
}

test "a reject with a bad RefSeqNum names nothing, and its line can still be read" {
  bad = each(
    "",
    "|45=",
    "|45=two",
    "|45=0",
    "|45=-2",
    "|45=2.0",
    "|45=2|45=2",
    "|45={"9".repeat(30)}",
  )
  expect rejected_ids([order_a, line(7, 9, "35=j|379=A{bad}")]).is_empty()
}

test "a reject's other fields can't spoil it" {
  [event] = found_in([order_a, line(7, 9, "35=j|45=002|379=B|11=B|60=noon|58=One|58=Two")])
    else panic("it names the order")
  expect event.id == "A" and event.happened == at(9) and event.text is none
}

test "only the exchange's reject counts, with or without TargetCompIDs" {
  (to_exchange, to_firm) = (each("56=EXCH|", ""), each("56=FIRM|", ""))
  log = [order_a, from_firm(3, 2, "35=3|45=2"), reject]
  found =
    found_in(log.map(text => text.replace("56=EXCH|", to_exchange).replace("56=FIRM|", to_firm)))
  expect found.map(event => event.stamp.place.line) == [3]
}

test "a reject doesn't name a request from another session in its log" {
  other = order_b.replace("49=FIRM", "49=DESK")
  expect rejected_ids([order_a, other, reject]) == ["A"]
  expect rejected_ids([other, reject]).is_empty()
}

test "a reject only names a message that was sent to its sender, or doesn't say to whom" {
  expect rejected_ids([order_a, order_b.replace("56=EXCH", "56=GW"), reject]) == ["A"]
  expect rejected_ids([order_a, order_b.replace("56=EXCH|", ""), reject]) == ["B"]
  log = [order_a, line(2, 2, "35=0"), reject]
  expect rejected_ids(log.map(text => text.replace("56=EXCH|", "").replace("56=FIRM|", "")))
    == ["A"]
}

const accepted_a: List<Text> = [
  from_firm(1, 0, "35=A"),
  line(1, 0, "35=A"),
  order_a,
  line(2, 2, "35=8|11=A|150=0"),
]

const firm_logon = from_firm(1, 4, "35=A")
const exchange_logon = line(1, 6, "35=A")
const next_reject = line(2, 9, "35=3|45=2")

test "a reject names nothing from before a restart, whichever logon shows it" {
  logons: List<Text> = each([firm_logon], [exchange_logon], [firm_logon, exchange_logon])
  target = each("56=FIRM|", "")
  last = if logons == [exchange_logon] {
    next_reject
  } else {
    next_reject.replace("56=FIRM|", target)
  }

  expect rejected_ids(accepted_a + logons + [last]).is_empty()
}

test "a reject names a request that's sent before the exchange's logon is seen" {
  (firm, exchange) = (each([firm_logon][..], []), each([exchange_logon][..], []))
  expect rejected_ids(accepted_a + firm + [order_b] + exchange + [next_reject]) == ["B"]
}

test "a reject passes over a message that's repeated from before a restart" {
  repeat = each(order_a, line(2, 8, "35=D|11=A|38=100|43=Y|122={timestamp(1)}"))
  expect rejected_ids(accepted_a + [firm_logon, order_b, exchange_logon, repeat, next_reject])
    == ["B"]
}

test "a reject names a resend that the other link first sent, unless its number has been used again" {
  resend = line(2, 8, "35=D|11=A|38=100|43=Y|122={timestamp(1)}")
  expect rejected_ids(accepted_a[..3], [firm_logon, exchange_logon, resend, next_reject]) == ["A"]
  expect rejected_ids(accepted_a[..3], [firm_logon, order_b, exchange_logon, resend, next_reject])
    == ["B"]
}

test "a resend names nothing if its original doesn't, or came before the session began" {
  resend = line(2, 9, "35=3|45=2|97=Y|122={timestamp(3)}")
  again: List<Text> = [firm_logon, order_b, exchange_logon, resend]
  expect rejected_ids([from_firm(2, 1, "35=H|11=A"), line(2, 3, "35=3|45=2")] + again).is_empty()
  expect rejected_ids(again).is_empty()
}

test "a resend stays with its original, though the number has been used again" {
  resend = line(3, 9, "35=3|45=2|{each("43=Y", "97=Y")}|122={timestamp(2)}")
  expect rejected_ids([order_a, line(2, 2, "35=3|45=2"), order_b, resend]) == ["A", "A"]
}

test "a resend on the other link stays with its original, and keeps its Text" {
  resend = line(3, 9, "35=3|45=2|97=Y|122={timestamp(2)}")
  found = found_in([order_a, line(2, 2, "35=3|45=2|58=No")], [order_b, resend])
  expect found.size == 2 and found.all(event => event.id == "A" and event.text == "No")
}

test "copies have the time when the first was sent, though only a resend shows it" {
  resend = line(2, 9, "35=3|45=2|43=Y|122={timestamp(2)}")
  found = found_in([order_a, resend], [order_a, line(2, 3, "35=3|45=2")])
  expect found.map(event => event.happened) == [at(2), at(2)]
}

test "a request that's rejected twice has two rejects, whichever links have copies of each" {
  (first, second) = (line(2, 2, "35=3|45=2"), line(3, 6, "35=3|45=2"))
  (microwave, fiber, seconds) = each(
    ([order_a, first, second], [order_a, first, second], [2, 6, 2, 6]),
    ([order_a, first, second], [order_a, line(2, 3, "35=3|45=2"), reject], [2, 6, 2, 6]),
    ([order_a, second, line(4, 8, "35=3|45=2|97=Y")], [order_a, first, second], [6, 6, 2, 6]),
  )

  expect found_in(microwave, fiber).map(event => event.happened) == seconds.map(each => at(each))
}

// Each message has the next number, and is sent a second after the one before.
fn histories_with_rejects(bodies: [Str]) -> List<History> {
  (log, _) = readable_logs(List.filled_by(bodies.size, at => line(at + 1, at, bodies[at])), [])
  var all = find(log.messages, [], sessions.runs(log.messages, []))
  log.move_events_to(edit all)
  histories_of(all)
}

test "a reject means what the usual rejection does, even of a request that can't be used" {
  (request, usual) = each(
    ("35=D|11=B|38=5", "35=8|11=B|150=8"),
    ("35=D|11=B|41=A|38=5", "35=8|11=B|150=8"),
    ("35=D|11=B|38=many", "35=8|11=B|150=8"),
    ("35=D|11=A|38=100", "35=8|11=A|150=8"),
    ("35=G|11=B|41=A|38=5|44=9", "35=9|11=B|41=A"),
    ("35=G|11=B|41=A|38=many", "35=9|11=B|41=A"),
    ("35=G|11=B|38=many", "35=9|11=B"),
    ("35=G|11=A|41=A|38=5", "35=9|11=A|41=A"),
    ("35=F|11=B|41=A", "35=9|11=B|41=A"),
  )

  start = ["35=D|11=A|38=100|44=10", "35=8|11=A|150=F|17=E1|32=30|31=10|14=30|151=70", request]
  (ours, theirs) =
    (histories_with_rejects(start + ["35=3|45=3"]), histories_with_rejects(start + [usual]))
  expect ours.size == theirs.size
  for at, history in ours {
    expect history.order == theirs[at].order and history.doubts == theirs[at].doubts
    expect history.entries.map(entry => entry.meaning)
      == theirs[at].entries.map(entry => entry.meaning)
  }
}

test "a repeat shares its reject's row, and another answer has its own" {
  start = ["35=D|11=A|38=100", "35=G|11=B|41=A|38=5", "35=3|45=2|58=No"]
  (next, rows) = each(
    ("35=3|45=2|58=No|97=Y", 3),
    ("35=3|45=2|58=No|43=Y", 3),
    ("35=3|45=2|58=No", 4),
    ("35=j|45=2|58=Never", 4),
    ("35=9|11=B|41=A|58=No", 4),
  )

  expect histories_with_rejects(start + [next]).map(history => history.entries.size) == [rows]
}
