// Adds refused requests to a random day. They have ClOrdIDs of the day's other orders, or else
// fresh ones, in which an F takes the place of the C.
import random
import ./market { Sent }
import ./plain_day { PlainDay, value_of }
import ./wires { Wire }

// It comes just before the message at that position. A change is of an order of its own.
data Reuse { id: Text, victim: Int, at: Int, kind: Str }

pub fn log(seed: u64, is_fresh: Bool) -> List<Text> {
  day = plain_day.play(seed)
  var rng = random.new(seed), wire = Wire.new(0)
  reuses = draw(day, edit rng)
  for index, _ in reuses {
    wire.add("35=D|11=Z{index}|55=ZINC|38=9|44=9", 1)
    wire.add("35=8|11=Z{index}|37=Y{index}|17=K{index}|150=0", 1)
  }

  // Two new orders with one ClOrdID are one order, so a new order doesn't take one from before.
  is_earlier = day.orders.map(order => order.ending != "8" and rng.chance(0.3))
  for at, sent in day.sent {
    for index, reuse in reuses {
      if reuse.at != at { continue }
      id = if is_fresh { reuse.id.replace("C", "F") } else { reuse.id }
      wire.add(request(reuse, id, index), 2 * at + 2)
      wire.add(refusal(day, reuse, id, index, wire.firm_number(), is_fresh, edit rng), 2 * at + 2)
    }

    if not (sent.fields.starts_with("35=D") and is_earlier[sent.order]) {
      wire.send(sent, 2 * at + 3)
    }
  }

  wire.lines
}

fn draw(day: PlainDay, edit rng: random.Rng) -> List<Reuse> {
  var reuses = List<Reuse>()
  for _ in 0..4 {
    sent = day.sent[rng.below(day.sent.size)]
    id = value_of("11", sent) else panic("it has a ClOrdID")
    kinds = if id == day.orders[sent.order].name { 2 } else { 3 }
    reuse = Reuse {
      id,
      victim: sent.order,
      at: rng.below(day.sent.size),
      kind: ["G", "F", "D"][rng.below(kinds)],
    }

    if not reuses.any(other => other.id == id) { reuses.push(reuse) }
  }

  reuses
}

fn request(reuse: Reuse, id: Str, index: Int) -> Text {
  named = if reuse.kind == "D" { "55=BOLT" } else { "41=Z{index}" }
  "35={reuse.kind}|11={id}|{named}|38=7|44=7"
}

// An exchange may refuse a duplicate with the OrderID of the order that has its ClOrdID.
fn refusal(
  day: PlainDay,
  reuse: Reuse,
  id: Str,
  index: Int,
  number: Int,
  is_fresh: Bool,
  edit rng: random.Rng,
) -> Text {
  is_change = reuse.kind != "D"
  victim = day.orders[reuse.victim]
  order_ids: List<Text> = ["NONE", victim.exchange_id, if is_change { "Y{index}" } else { "N/A" }]

  // If the other order is about to be refused too, only the OrderID tells the refusals apart.
  is_racing = is_refusal_due(day.sent[..reuse.at], reuse.victim) and victim.ending == "8"
  ids = "11={id}|37={order_ids[if is_racing { 2 } else { rng.below(3) }]}"
  previous = if is_change and rng.chance(0.5) { "|41=Z{index}" } else { "" }
  reason = if rng.chance(0.5) and not is_fresh { "|103=6" } else { "" }
  match rng.below(3) {
    0 => "35=j|45={number}"
    1 if is_change => "35=9|{ids}{previous}"
    else => "35=8|{ids}{previous}|17=J{index}|150=8|39=8{reason}"
  }
}

fn is_refusal_due(earlier: [Sent], order: Int) -> Bool {
  earlier.last_where(sent => sent.order == order) is some(last) and last.after.ending is none
}
