// Plays a random day between a firm and an exchange over two unreliable links. It keeps the truth
// about each order in its own plain way, and calls nothing of the program's.
import random
import ./samples { line, timestamp }

pub data TrueOrder {
  name: Text,
  id: Text,
  quantity: Int,
  price: Int,
  fills: List<(Text, Int)> = [],  // The latest id and quantity of each fill that stands.
  is_canceled: Bool = false,
  lost_a_message: Bool = false,
  revised_at: Set<Int> = Set(),          // The seconds in which a fill was corrected or canceled.
  reported_on: Set<(Int, Int)> = Set(),  // The second and the link of each copy of a report.
}

// If the running total goes both ways within one tick, on two links, it may fit several orders of
// events. The program may then pick a wrong one and flag the order, as NOTES.md says.
pub fn TrueOrder.is_ambiguous(self) -> Bool {
  @revised_at.any(second => @reported_on.has((second, 0)) and @reported_on.has((second, 1)))
}

pub fn TrueOrder.filled(self) -> Int { @fills.sum(fill => fill.1) }

pub fn TrueOrder.open(self) -> Int {
  if @is_canceled { 0 } else { @quantity - @filled() }
}

type Wire { lines: List<Text> = [], numbers: [Int; 2] = [0, 0], late: List<Text> = [] }

pub type Day {
  rng: random.Rng,
  loses_messages: Bool,
  has_coarse_clock: Bool,
  second: Int = 2,
  id_count: Int = 0,
  wires: [Wire; 2] = [Wire {}, Wire {}],
  pub readonly orders: List<TrueOrder> = [],
}

pub fn play(seed: u64, loses_messages: Bool = false, has_coarse_clock: Bool = false) -> Day {
  var day = Day { rng: random.new(seed), loses_messages, has_coarse_clock }
  for link in 0..2 {
    day.wires[link].lines.push(line(day.next_number(link, false), link, "35=A"))
  }

  for _ in 0..40 {
    if day.orders.is_empty() or day.rng.chance(0.15) {
      day.place_order()
    } else {
      day.act_on(day.rng.below(day.orders.size))
    }

    if day.rng.chance(0.2) { day.catch_up() }
  }

  day.catch_up()
  day.second += 1
  for link in 0..2 {  // The last heartbeats show up any loss at the end.
    day.wires[link].lines.push(line(day.next_number(link, false), day.second, "35=0"))
    heartbeat = line(day.next_number(link, true), day.second, "35=0")
    day.wires[link].lines.push(heartbeat.replace("49=EXCH|56=FIRM", "49=FIRM|56=EXCH"))
  }

  day
}

pub fn Day.log(self, link: Int) -> List<Text> { @wires[link].lines }

fn Day.new_id(edit self, prefix: Str) -> Text {
  @id_count += 1
  "{prefix}{@id_count}"
}

fn Day.place_order(edit self) {
  id = @new_id("C")
  @orders.push(TrueOrder { name: id, id, quantity: 100, price: 10 })
  at = @orders.size - 1
  @send(at, "35=D|11={id}|55=ACME|38=100|44=10")
  @report(at, "150=0|17={@new_id("E")}")
}

fn Day.act_on(edit self, at: Int) {
  order = copy @orders[at]
  choice = @rng.below(12)
  if choice < 3 and not order.fills.is_empty() { return @revise_fill(at, is_bust: choice == 0) }
  if order.open() == 0 { return }
  if choice < 8 {
    (id, quantity) = (@new_id("E"), @rng.between(1, min(order.open(), 60)))
    @orders[at].fills.push((id, quantity))
    return @report(at, "150=F|17={id}|32={quantity}|31={order.price}")
  }

  id = @new_id("C")
  (quantity, price) = (order.filled() + @rng.between(1, 100), @rng.between(1, 20))
  is_cancel = choice == 11
  ids = "11={id}|41={order.id}"
  @send(at, if is_cancel { "35=F|{ids}" } else { "35=G|{ids}|38={quantity}|44={price}" })
  if @rng.chance(0.4) { return @send(at, "35=9|{ids}") }
  @orders[at] = if is_cancel {
    TrueOrder { ..@orders[at], id, is_canceled: true }
  } else {
    TrueOrder { ..@orders[at], id, quantity, price }
  }

  @report(at, "150={if is_cancel { 4 } else { 5 }}|41={order.id}|17={@new_id("E")}")
}

fn Day.revise_fill(edit self, at: Int, is_bust: Bool) {
  // Nothing can show which finished order a lost message was for, as NOTES.md says.
  can_be_lost = @orders[at].open() > 0
  (target, earlier) = @orders[at].fills.remove(@rng.below(@orders[at].fills.size))
  id = @new_id("E")
  if is_bust { return @report(at, "150=H|17={id}|19={target}", can_be_lost) }
  quantity = @rng.between(1, earlier)
  @orders[at].fills.push((id, quantity))
  @report(at, "150=G|17={id}|19={target}|32={quantity}|31=9", can_be_lost)
}

fn Day.report(edit self, at: Int, details: Str, can_be_lost: Bool = true) {
  order = copy @orders[at]
  figures = "38={order.quantity}|14={order.filled()}|151={order.open()}"
  @send(at, "35=8|11={order.id}|37=X{at}|{details}|{figures}", can_be_lost)
}

fn Day.next_number(edit self, link: Int, is_from_firm: Bool) -> Int {
  @wires[link].numbers[Int(is_from_firm)] += 1
  @wires[link].numbers[Int(is_from_firm)]
}

fn Day.send(edit self, at: Int, fields: Str, can_be_lost: Bool = true) {
  if not @has_coarse_clock or @rng.chance(0.3) { @second += 1 }
  body = "{fields}|60={timestamp(@second)}"
  is_from_firm = not (body.starts_with("35=8") or body.starts_with("35=9"))
  link = @rng.below(2)
  is_copied = @rng.chance(0.3)
  if fields.contains("|19=") { @orders[at].revised_at.add(@second) }
  if not is_from_firm {
    @orders[at].reported_on.add((@second, link))
    if is_copied { @orders[at].reported_on.add((@second, 1 - link)) }
  }

  number = @next_number(link, is_from_firm)
  if @loses_messages and can_be_lost and number > 1 and @rng.chance(0.03) {
    @orders[at].lost_a_message = true
    return
  }

  // The original may be dropped, but only if it's resent under the same number.
  is_resent = @rng.chance(0.3)
  if not is_resent or @rng.chance(0.5) { @wires[link].lines.push(line(number, @second, body)) }
  if is_resent {
    @wires[link].late.push(line(number, @second + 1, "{body}|43=Y|122={timestamp(@second)}"))
  }

  if is_copied {
    copied = body + if @rng.chance(0.5) { "|97=Y" } else { "" }
    @wires[1 - link].lines.push(line(@next_number(1 - link, is_from_firm), @second, copied))
  }
}

fn Day.catch_up(edit self) {
  for edit wire in @wires { wire.lines.append(replace(edit wire.late, [])) }
}
