// A plain model of which refused requests are left with no answer, worked out from a drawn day's
// lines. Such a day has one pair of CompIDs, and never accepts a request that it refuses.
import ./market { TrueOrder }

fn field(tag: Str, line: Str) -> Str? {
  (try line.split('|').first_where(each => each.starts_with("{tag}=")))[tag.size + 1..]
}

// A resend with PossDupFlag only counts if nothing is seen from the time when it was first sent.
fn messages_in(lines: [Text]) -> Int {
  originals = lines.filter(line => field("43", line) is none)
  lost = Set.of(lines.filter(line => field("43", line) == "Y").map(line => field("122", line)))
  Set.of(originals.map(line => (field("34", line), field("52", line), field("97", line)))).size
    + lost.count(time => not originals.any(line => field("52", line) == time))
}

fn refusals_in(lines: [Text]) -> Int {
  if lines.any(line => field("17", line) is not none) { return 1 }
  max(1, messages_in(lines.filter(line => field("97", line) is none)))
}

fn is_refusal(line: Str) -> Bool {
  field("35", line) == "9" or (field("150", line) == "8" and field("20", line) != "3")
}

// Their ClOrdIDs. A cancel needs no answer once its order is canceled.
pub fn unanswered(orders: [TrueOrder], microwave: [Text], fiber: [Text]) -> Set<Text> {
  var found = Set<Text>()
  for refusal in (microwave + fiber).filter(line => is_refusal(line)) {
    id = field("11", refusal) else panic("it has a ClOrdID")
    own = [microwave, fiber].map(log => log.filter(line => field("11", line) == id))
    sent = own.map(log => log.filter(line => field("35", line) is some("D" | "G" | "F")))
    refused = own.map(log => log.filter(line => is_refusal(line)))
    refusals = if sent.any(log => log.is_empty()) {
      max(refusals_in(refused[0]), refusals_in(refused[1]))
    } else {
      refusals_in(refused[0] + refused[1])
    }

    is_needless = (sent[0] + sent[1]).any(line => field("35", line) == "F")
      and orders.any(order => order.ending == "4" and order.requests.has(id))
    if messages_in(sent[0] + sent[1]) > refusals and not is_needless { found.add(id) }
  }

  found
}
