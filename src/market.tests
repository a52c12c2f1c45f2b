// A firm and an exchange that trade at random. It keeps the truth about each order in its own plain
// way, and calls nothing of the program's. Carrying the messages is left to the caller.
import random
import ./samples

pub data TrueOrder {
  name: Text,
  id: Text,
  exchange_id: Text,
  quantity: Int = 100,
  price: Int = 10,
  fills: List<TrueFill> = [],  // Those that stand.
  ending: Text? = none,        // Its OrdStatus, if it was canceled, expired or was rejected.
  request: Request? = none,    // The one that's waiting for its answer.
  requests: List<Text> = [],   // The ClOrdIDs of all its amendments and cancels.
}

// A fill's first id is its own, and the others are those of its corrections.
pub data TrueFill { ids: List<Text>, quantity: Int, price: Int }

// A cancel has no quantity and price.
pub data Request { id: Text, terms: (Int, Int)?, is_pending: Bool = false }

pub fn TrueOrder.filled(self) -> Int { @fills.sum(fill => fill.quantity) }

pub fn TrueOrder.open(self) -> Int {
  if @ending is none { @quantity - @filled() } else { 0 }
}

// The order's OrdStatus, leaving aside any request that's pending.
fn TrueOrder.status(self) -> Text {
  @ending else if @open() == 0 { "2" } else if @filled() > 0 { "1" } else { "0" }
}

fn Request.pending_code(self) -> Str {
  if @terms is none { "6" } else { "E" }
}

// A message about the order at that position, without its header.
pub data Sent {
  order: Int,
  fields: Text,
  after: TrueOrder,  // How the order stood once it was sent.
  can_be_lost: Bool,
  overwrites_unnamed: Bool = false,
}

pub fn Sent.is_from_firm(self) -> Bool { samples.is_from_firm(@fields) }

pub type Market {
  rng: random.Rng,
  is_fix_42: Bool,
  id_count: Int = 0,
  outbox: List<Sent> = [],
  can_be_lost: Bool = true,
  pub readonly orders: List<TrueOrder> = [],
}

pub fn Market.new(seed: u64) -> Market {
  var rng = random.new(seed)
  Market { is_fix_42: rng.chance(0.5), rng }
}

pub fn Market.version(self) -> Str {
  if @is_fix_42 { "FIX.4.2" } else { "FIX.4.4" }
}

// Does one thing to one order, and returns the messages that it took.
pub fn Market.step(edit self) -> List<Sent> {
  if @orders.is_empty() or @rng.chance(0.15) {
    @place_order()
  } else {
    @act_on(@rng.below(@orders.size))
  }

  replace(edit @outbox, [])
}

// Answers the requests that are still waiting.
pub fn Market.close(edit self) -> List<Sent> {
  @can_be_lost = true
  for at in 0..@orders.size { @answer(at) }
  replace(edit @outbox, [])
}

fn Market.new_id(edit self, prefix: Str) -> Text {
  @id_count += 1
  "{prefix}{@id_count}"
}

fn Market.place_order(edit self) {
  (id, at) = (@new_id("C"), @orders.size)
  @orders.push(TrueOrder { name: id, id, exchange_id: @new_id("X") })
  @can_be_lost = true
  @send(at, "35=D|11={id}|55=ACME|38=100|44=10")
  if @rng.chance(0.2) { @report(at, "A") }
  if @rng.chance(0.1) { @end(at, "8") } else { @report(at, "0") }
}

fn Market.act_on(edit self, at: Int) {
  order = copy @orders[at]

  // Nothing can show which finished order a lost message was for, as README.md says.
  @can_be_lost = order.open() > 0
  choice = @rng.below(30)
  if choice < 6 and not order.fills.is_empty() { return @revise_fill(at, is_bust: choice < 2) }
  if choice == 6 { return @report_status(at) }
  if order.request is not none and @rng.chance(0.5) { return @answer(at) }
  if order.open() == 0 { return }
  match choice {
    0..=17 => @fill(at)
    18 => @end(at, "C")
    19 => @restate(at)
    else => if order.request is none { @request(at, is_cancel: choice < 22) }
  }
}

fn Market.fill(edit self, at: Int) {
  (id, quantity) = (@new_id("E"), min(@rng.between(1, 60), @orders[at].open()))
  @orders[at].fills.push(TrueFill { ids: [id], quantity, price: @orders[at].price })
  @report_execution(at, "0", "F", "17={id}|32={quantity}|31={@orders[at].price}")
}

fn Market.revise_fill(edit self, at: Int, is_bust: Bool) {
  earlier = @orders[at].fills.remove(@rng.below(@orders[at].fills.size))
  (id, target) = (@new_id("E"), earlier.ids[@rng.below(earlier.ids.size)])
  if is_bust {
    return @report_execution(at, "1", "H", "17={id}|19={target}")
  }

  quantity = @rng.between(1, earlier.quantity)
  @orders[at].fills.push(TrueFill { ids: earlier.ids + [id], quantity, price: 9 })
  @report_execution(at, "2", "G", "17={id}|19={target}|32={quantity}|31=9")
  @outbox[@outbox.size - 1].overwrites_unnamed = target != earlier.ids.last()
}

// The answer may come in a later step, so that a fill or the order's end can get in first.
fn Market.request(edit self, at: Int, is_cancel: Bool) {
  (quantity, price) = (@orders[at].filled() + @rng.between(1, 100), @rng.between(1, 20))
  var request = Request {
    id: @new_id("C"),
    terms: if is_cancel { none } else { (quantity, price) },
  }

  ids = "11={request.id}|41={@orders[at].id}"
  @send(at, if is_cancel { "35=F|{ids}" } else { "35=G|{ids}|38={quantity}|44={price}" })
  request.is_pending = @rng.chance(0.5)
  @orders[at].request = request
  @orders[at].requests.push(request.id)
  if request.is_pending { @report(at, request.pending_code(), ids) }
  if @rng.chance(0.4) { @answer(at) }
}

fn Market.answer(edit self, at: Int) {
  request = @orders[at].request.take() else return
  order = copy @orders[at]
  ids = "11={request.id}|41={order.id}"
  is_too_late =
    order.open() == 0 or (request.terms is some((quantity, _)) and quantity < order.filled())
  if is_too_late or @rng.chance(0.3) { return @send(at, "35=9|{ids}|39={order.status()}") }
  @orders[at].id = request.id
  (quantity, price) = request.terms else return @end(at, "4", ids)
  @orders[at] = TrueOrder { ..@orders[at], quantity, price }
  if @rng.chance(0.3) { @orders[at].exchange_id = @new_id("X") }
  @report(at, "5", ids)
}

fn Market.restate(edit self, at: Int) {
  @orders[at].quantity -= @rng.below(@orders[at].open())
  @orders[at].price = @rng.between(1, 20)
  @report(at, "D")
  @outbox[@outbox.size - 1].overwrites_unnamed = true
}

fn Market.end(edit self, at: Int, code: Str, ids: Str? = none) {
  @orders[at].ending = code
  @report(at, code, ids)
}

fn Market.report(edit self, at: Int, code: Str, ids: Str? = none) {
  kind = if @is_fix_42 { "20=0|150={code}|32=0|31=0" } else { "150={code}" }
  @send_report(at, "{kind}|17={@new_id("E")}", ids)
}

fn Market.report_status(edit self, at: Int) { @report_execution(at, "3", "I", "17=0") }

// FIX 4.2 says what kind it is in ExecTransType, and its ExecType only repeats the order's status.
fn Market.report_execution(edit self, at: Int, transaction: Str, code: Str, details: Str) {
  kind = if @is_fix_42 { "20={transaction}|150={@orders[at].status()}" } else { "150={code}" }
  @send_report(at, "{kind}|{details}", ids: none)
}

fn Market.send_report(edit self, at: Int, details: Str, ids: Str?) {
  order = copy @orders[at]
  status = if order.request is some(request) and request.is_pending and order.ending is none {
    Text(request.pending_code())
  } else {
    order.status()
  }

  named = "{ids else "11={order.id}"}|37={order.exchange_id}"
  figures = "38={order.quantity}|44={order.price}|14={order.filled()}|151={order.open()}"
  @send(at, "35=8|{named}|{details}|39={status}|{figures}")
}

fn Market.send(edit self, order: Int, fields: Str) {
  @outbox.push(Sent { order, fields, after: @orders[order], can_be_lost: @can_be_lost })
}

// What the links did to one order's messages.
pub data Trace {
  lost_a_message: Bool = false,
  revised_at: List<Int> = [],  // The seconds in which a fill was corrected or canceled.
  restated_at: List<Int> = [],
  overwritten_at: Set<Int> = Set(),
  reported_on: Set<(Int, Int)> = Set(),  // The second and the link of each copy of a report.
}

pub fn Trace.note(edit self, sent: Sent, second: Int, links: [Int]) {
  if sent.fields.contains("|19=") { @revised_at.push(second) }
  if sent.fields.contains("|150=D|") { @restated_at.push(second) }
  if sent.overwrites_unnamed { @overwritten_at.add(second) }
  if sent.is_from_firm() { return }
  for link in links { @reported_on.add((second, link)) }
}

fn Trace.is_on_both_links(self, second: Int) -> Bool {
  @reported_on.has((second, 0)) and @reported_on.has((second, 1))
}

// If the running total goes both ways within one tick, on two links, it may fit several orders of
// events. The program may then pick a wrong one and flag the order, as NOTES.md says.
pub fn Trace.is_ambiguous(self) -> Bool { @revised_at.any(second => @is_on_both_links(second)) }

// A restatement doesn't name the report that it overwrites, and nor need a correction. In such a
// tick the program may say that it can't tell which came last.
pub fn Trace.may_have_tie(self) -> Bool {
  @overwritten_at.any(second => {
    @is_on_both_links(second) and (@revised_at + @restated_at).count(other => other == second) > 1
  })
}
