import ./samples { from_firm, line, link_logs }
import ./sessions

fn breaks_in(microwave: [Text], fiber: [Text]) -> List<Text> {
  (first, second) = link_logs(microwave, fiber)
  find(sessions.runs(first.messages, second.messages)).map(each => each.place.text())
}

const placed: List<Text> = [line(70, 0, "35=D|11=A"), line(70, 1, "35=8|11=A|150=0")]

fn logons(number: Int, second: Int) -> List<Text> {
  [from_firm(number, second, "35=A"), line(number, second, "35=A")]
}

test "a session whose numbers carry on hasn't broken off, however long it was silent" {
  expect breaks_in(placed, logons(71, 900)).is_empty()
  expect breaks_in(placed + logons(71, 900), []).is_empty()
}

test "only the exchange's messages end a session, or show that it broke off" {
  expect breaks_in(placed, [from_firm(1, 900, "35=A")]).is_empty()
  expect breaks_in(placed + [from_firm(71, 2, "35=5")], logons(1, 5)) == ["microwave:2"]
}

test "the exchange is known in a session with other names, and no orders" {
  (firm, exchange) = each(("FIRM2", "EXCH"), ("FIRM", "EXCH2"), ("FIRM2", "EXCH2"))
  fiber = logons(1, 5).map(text => text.replace("FIRM", firm).replace("EXCH", exchange))
  expect breaks_in(placed, fiber) == ["microwave:2"]
  expect breaks_in(placed, fiber[..1]).is_empty()
}

test "a session isn't broken off by its own earlier messages, though its clock is set back" {
  log = [line(1, 100, "35=A"), line(2, 101, "35=8|11=A|150=0"), line(3, 5, "35=0")]
  expect breaks_in(log, [line(1, 0, "35=A"), line(2, 101, "35=5")]) == ["microwave:3"]
  expect breaks_in(log, []).is_empty()
}

test "a line that's logged twice isn't a session's last message" {
  expect breaks_in(placed + [line(71, 2, "35=5"), placed[1]], logons(1, 5)).is_empty()
}
