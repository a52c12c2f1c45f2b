// A firm and an exchange that trade at random. It keeps the truth about each order in its own plain
// way, and calls nothing of the program's. Carrying the messages is left to the caller.
import random

pub data TrueOrder {
  name: Text,
  id: Text,
  quantity: Int,
  price: Int,
  fills: List<(Text, Int)> = [],  // The latest id and quantity of each fill that stands.
  is_canceled: Bool = false,
}

pub fn TrueOrder.filled(self) -> Int { @fills.sum(fill => fill.1) }

pub fn TrueOrder.open(self) -> Int {
  if @is_canceled { 0 } else { @quantity - @filled() }
}

// A message about the order at that position, without its header.
pub data Sent { order: Int, fields: Text, can_be_lost: Bool }

pub fn Sent.is_from_firm(self) -> Bool {
  not (@fields.starts_with("35=8") or @fields.starts_with("35=9"))
}

pub type Market {
  rng: random.Rng,
  id_count: Int = 0,
  outbox: List<Sent> = [],
  pub readonly orders: List<TrueOrder> = [],
}

pub fn Market.new(seed: u64) -> Market { Market { rng: random.new(seed) } }

// Does one thing to one order, and returns the messages that it took.
pub fn Market.step(edit self) -> List<Sent> {
  if @orders.is_empty() or @rng.chance(0.15) {
    @place_order()
  } else {
    @act_on(@rng.below(@orders.size))
  }

  replace(edit @outbox, [])
}

fn Market.new_id(edit self, prefix: Str) -> Text {
  @id_count += 1
  "{prefix}{@id_count}"
}

fn Market.place_order(edit self) {
  id = @new_id("C")
  @orders.push(TrueOrder { name: id, id, quantity: 100, price: 10 })
  at = @orders.size - 1
  @send(at, "35=D|11={id}|55=ACME|38=100|44=10")
  @report(at, "150=0|17={@new_id("E")}")
}

fn Market.act_on(edit self, at: Int) {
  order = copy @orders[at]
  choice = @rng.below(12)
  if choice < 3 and not order.fills.is_empty() { return @revise_fill(at, is_bust: choice == 0) }
  if order.open() == 0 { return }
  if choice < 8 {
    (id, quantity) = (@new_id("E"), @rng.between(1, min(order.open(), 60)))
    @orders[at].fills.push((id, quantity))
    return @report(at, "150=F|17={id}|32={quantity}|31={order.price}")
  }

  id = @new_id("C")
  (quantity, price) = (order.filled() + @rng.between(1, 100), @rng.between(1, 20))
  is_cancel = choice == 11
  ids = "11={id}|41={order.id}"
  @send(at, if is_cancel { "35=F|{ids}" } else { "35=G|{ids}|38={quantity}|44={price}" })
  if @rng.chance(0.4) { return @send(at, "35=9|{ids}") }
  @orders[at] = if is_cancel {
    TrueOrder { ..@orders[at], id, is_canceled: true }
  } else {
    TrueOrder { ..@orders[at], id, quantity, price }
  }

  @report(at, "150={if is_cancel { 4 } else { 5 }}|41={order.id}|17={@new_id("E")}")
}

fn Market.revise_fill(edit self, at: Int, is_bust: Bool) {
  // Nothing can show which finished order a lost message was for, as README.md says.
  can_be_lost = @orders[at].open() > 0
  (target, earlier) = @orders[at].fills.remove(@rng.below(@orders[at].fills.size))
  id = @new_id("E")
  if is_bust { return @report(at, "150=H|17={id}|19={target}", can_be_lost) }
  quantity = @rng.between(1, earlier)
  @orders[at].fills.push((id, quantity))
  @report(at, "150=G|17={id}|19={target}|32={quantity}|31=9", can_be_lost)
}

fn Market.report(edit self, at: Int, details: Str, can_be_lost: Bool = true) {
  order = copy @orders[at]
  figures = "38={order.quantity}|14={order.filled()}|151={order.open()}"
  @send(at, "35=8|11={order.id}|37=X{at}|{details}|{figures}", can_be_lost)
}

fn Market.send(edit self, order: Int, fields: Str, can_be_lost: Bool = true) {
  @outbox.push(Sent { order, fields, can_be_lost })
}

// What the links did to one order's messages.
pub data Trace {
  lost_a_message: Bool = false,
  revised_at: Set<Int> = Set(),          // The seconds in which a fill was corrected or canceled.
  reported_on: Set<(Int, Int)> = Set(),  // The second and the link of each copy of a report.
}

pub fn Trace.note(edit self, sent: Sent, second: Int, link: Int) {
  if sent.fields.contains("|19=") { @revised_at.add(second) }
  if not sent.is_from_firm() { @reported_on.add((second, link)) }
}

// If the running total goes both ways within one tick, on two links, it may fit several orders of
// events. The program may then pick a wrong one and flag the order, as NOTES.md says.
pub fn Trace.is_ambiguous(self) -> Bool {
  @revised_at.any(second => @reported_on.has((second, 0)) and @reported_on.has((second, 1)))
}
