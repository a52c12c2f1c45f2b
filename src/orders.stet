// Follows one order through its events, which come in order and without repeats.
import ./doubts { Doubt }
import ./events { Ending, Event, Execution, Place, Report, Terms }
import ./figures { Figures, widened }
import ./fills { Ledger }
import ./sendings { Sendings }

pub type Order {
  pub readonly terms: Terms,  // The price and quantity in force.
  pub readonly ledger: Ledger = Ledger.new(),
  pub readonly ending: Ending? = none,
  pub readonly exchange: Figures = Figures {},  // What the exchange last said.
  unexplained: i128 = 0,  // The exchange's filled quantity less ours, when it last gave one.
  sendings: Sendings,
  placed_as: Text? = none,  // The new order's ClOrdID, unless that request is missing.
  new_order: Request = Request { kind: :new_order },  // It can be answered even if it's missing.
  changes: Map<Text, Request> = Map(),  // The amendments and cancels, by ClOrdID.
  unrequested: Set<Text> = Set(),  // Identifiers that were used with no request seen.
  noticed: List<Doubt> = [],
}
  claim @noticed.all(doubt => doubt is not :gap(_) | :broke_off(_))
  claim @new_order.kind is :new_order
  claim every id, change in @changes { change.kind is not :new_order and @placed_as != id }
  // Only the order's ending shows that a cancel was carried out.
  claim every _, change in @changes { change.kind is not :cancel or change.answer is not :accepted }

type Request { kind: RequestKind, answer: Answer? = none }
type RequestKind = new_order | amend(Terms) | cancel

// A request that was sent twice may get both answers, and then counts as accepted.
type Answer = accepted | refused

// What an event turned out to mean, where the event alone doesn't say.
pub type Meaning =
  | as_stated
  | not_applied
  | order_rejected
  | amendment_rejected
  | cancel_rejected
  | unknown_request_rejected
  | duplicate_rejected

pub fn Order.new(terms: Terms, take sendings: Sendings = Sendings {}) -> Order {
  Order { terms, sendings }
}

pub fn Order.apply(edit self, event: Event) -> Meaning {
  // Only the exchange's confirmation changes the terms. A request or a rejection never does.
  claim @terms == old @terms
    or (event.action is :report(report) and report.effect is :replaced | :restated)

  // A fill is counted the first time, and never forgotten. Only executions change the ledger.
  claim every id, _ in (old @ledger).fills { @ledger.fills.has(id) }
  claim if event.action is :report(report) and report.effect is :execution(execution) {
    if execution is :fill(id, trade) {
      @ledger.fills.has(id)
        and @ledger.filled
          == old @ledger.filled + if (old @ledger).fills.has(id) { 0 } else { trade.quantity }
    }
  } else {
    identical(@ledger, old @ledger)
  }

  // A new correction replaces a standing fill, and moves the filled quantity by the difference.
  claim if event.execution() is some(:correction(id, target, trade)) {
    spec fill = (old @ledger).fill_id(target)
    if (old @ledger).fills.get(fill) is some(some(earlier))
        and not (old @ledger).corrected.has(id) {
      @ledger.fills.get(fill) == some(some(trade))
        and @ledger.filled == old @ledger.filled - earlier.quantity + trade.quantity
        and @ledger.fill_id(id) == fill
    } else {
      identical(@ledger, old @ledger)
    }
  }

  // A bust takes a standing fill off the filled quantity, as it was last corrected.
  claim if event.execution() is some(:bust(_, target)) {
    spec fill = (old @ledger).fill_id(target)
    if (old @ledger).fills.get(fill) is some(some(earlier)) {
      @ledger.fills.get(fill) == some(none)
        and @ledger.filled == old @ledger.filled - earlier.quantity
    } else {
      identical(@ledger, old @ledger)
    }
  }

  // No execution changes any fill but its own.
  claim identical(@ledger.book(), (old @ledger).book().after(event.execution()))
  claim if event.execution() is some(execution) {
    every other: Text {
      other == (old @ledger).subject(execution)
        or @ledger.fills.get(other) == (old @ledger).fills.get(other)
    }
  }

  // A correction or a bust whose fill is missing never passes in silence.
  claim if event.execution() is some(:correction(id, target, _) | :bust(id, target)) {
    (old @ledger).fills.has((old @ledger).fill_id(target))
      or (old @ledger).corrected.has(id)
      or @noticed.size > old @noticed.size
  }

  claim (old @noticed).is_prefix_of(@noticed)

  // An amendment is remembered as it was sent, until the exchange confirms it.
  claim every id: Text {
    if event.id == id and event.action is :amend(terms) and not (old self).has_sent(id) {
      @awaited(id) == terms
    } else if event.id == id and event.report()?.effect is :replaced {
      @awaited(id) is none
    } else {
      @awaited(id) == (old self).awaited(id)
    }
  }

  // A confirmed amendment has the firm's quantity and the exchange's price. If one doesn't say, the
  // other is used, and then the earlier value. A restatement has only the exchange's word.
  claim if event.report() is some(report) and report.effect is :replaced | :restated {
    spec asked = if report.effect is :replaced and event.id is some(id) {
      (old self).awaited(id)
    } else {
      none
    }

    @terms.quantity == (asked?.quantity else report.terms.quantity else old @terms.quantity)
      and @terms.price == (report.terms.price else asked?.price else old @terms.price)
  }

  // The exchange's figures are those of its latest report, unless that only rejects an amendment, a
  // cancel or a second copy. A pending report that echoes an amendment only gives the filled one.
  claim if event.report() is some(report)
      and report.effect is :pending
      and event.id is some(id)
      and (old self).awaited(id)?.quantity is some(asked)
      and report.terms.quantity == asked
      and old @terms.quantity != asked {
    @exchange == (old @exchange).after(Report { ..report, terms: Terms {}, open: none })
  } else if event.report() is some(report) and report.effect is not :rejected(_) {
    @exchange == (old @exchange).after(report)
  } else if event.report() is some(report) and result is :order_rejected {
    @exchange == (old @exchange).after(Report { ..report, ending: :rejected })
  } else {
    @exchange == old @exchange and @ending == old @ending
  }

  // When the exchange rejects what it had accepted, and not as a duplicate, that never passes in
  // silence. The order ends, or is doubted.
  claim if event.report()?.effect == :rejected(is_duplicate: false)
      and event.id is some(id)
      and (old self).has_accepted(id) {
    @ending is :rejected or @noticed.size > old @noticed.size
  }

  @track_requests(event)
  match event.action {
    :new_order(_) | :amend(_) | :cancel => :as_stated
    :change_refusal | :report(Report { effect: :rejected(_), .. }) => @apply_refusal(event)
    :report(report) => @apply_report(event, report)
    :unreadable(problem) => {
      @noticed.push(:unreadable(event.stamp.place, problem))
      :not_applied
    }
  }
}

spec fn Order.has_sent(self, id: Str) -> Bool { @placed_as == id or @changes.has(id) }

// The terms of an amendment that was sent under this identifier, and hasn't been confirmed.
spec fn Order.awaited(self, id: Str) -> Terms? {
  request = try @changes.get(id)
  if request.kind is :amend(terms) and request.answer is not :accepted { terms } else { none }
}

// Whether the exchange accepted a new order or an amendment under this identifier.
spec fn Order.has_accepted(self, id: Str) -> Bool {
  @new_order.answer is :accepted
    and (@placed_as == id
      or (@changes.get(id) is some(change)
        and change.kind is :amend(_)
        and change.answer is :accepted))
}

fn Order.track_requests(edit self, event: Event) {
  if event.previous_id is some(previous) and not @has_request(previous) {
    @unrequested.add(previous)
  }

  id = event.id else return
  if @has_request(id) { return }
  match event.action {
    :new_order(_) => @placed_as = id  // Two with different ClOrdIDs are never in one history.
    :amend(terms) => @changes[id] = Request { kind: :amend(terms) }
    :cancel => @changes[id] = Request { kind: :cancel }
    :change_refusal | :report(_) | :unreadable(_) => {
      if event.filing is not :mass_cancel { @unrequested.add(id) }
    }
  }
}

fn Order.has_request(self, id: Str) -> Bool { @placed_as == id or @changes.has(id) }

fn Order.change_for(self, event: Event) -> edit Request? { @changes.get(try event.id) }

// Only this decides what a refusal does, whichever message it came in.
fn Order.apply_refusal(edit self, event: Event) -> Meaning {
  edit request = @refused_request(event) else return :unknown_request_rejected
  scope = scope_of(event, request, @sendings)
  if scope is :either { @noticed.push(:unclear_rejection(event.stamp.place)) }
  if scope is not :whole_request { return :duplicate_rejected }
  if request.answer is none { request.answer = :refused }
  match request.kind {
    :new_order => {
      @end_as_rejected(event)
      :order_rejected
    }
    :amend(_) => :amendment_rejected
    :cancel => :cancel_rejected
  }
}

// Which request a refusal is about, or none if it's a change that the logs don't have. Some
// exchanges reject a change with the same report as an order, but once an amendment is accepted,
// its ClOrdID is the order's.
fn Order.refused_request(self, event: Event) -> edit Request? {
  is_of_change = event.action is :change_refusal
    or if @change_for(event) is some(change) {
      change.answer is not :accepted
    } else {
      event.answers_change() and not (event.id is some(id) and @placed_as == id)
    }

  if is_of_change { @change_for(event) } else { @new_order }
}

// A request that was sent twice may be accepted once and refused once. Refusing its second copy
// changes nothing.
type Scope = whole_request | second_copy | either

// How much of its request a refusal refuses.
fn scope_of(event: Event, request: Request, sendings: Sendings) -> Scope {
  (place, is_new) = (event.stamp.place, request.kind is :new_order)
  if request.answer is not :accepted {
    is_copy = sendings.copy_refusals.has(place) or (is_new and event.refuses_own_duplicate())
    return if is_copy { :second_copy } else { :whole_request }
  }

  // The exchange may take back an order that it has accepted, but not an amendment.
  if not is_new or event.refuses_duplicate() { return :second_copy }
  if sendings.unclear_refusals.has(place) { :either } else { :whole_request }
}

fn Order.end_as_rejected(edit self, event: Event) {
  :report(report) = event.action else panic("only a report rejects an order")
  @ending = :rejected
  @exchange = @exchange.after(Report { ..report, ending: :rejected })
}

fn Order.apply_report(edit self, event: Event, report: Report) -> Meaning {
  if report.effect is not :pending | :status { @new_order.answer = :accepted }

  // An order that's working again wasn't finished after all.
  if report.effect is :accepted | :execution(:fill(_, _)) | :replaced | :restated
      and @ending is :done_for_day | :rejected {
    @ending = none
  }

  if report.ending is not none { @ending = report.ending }
  var meaning = Meaning.as_stated
  match report.effect {
    :execution(execution) => meaning = @execute(event.stamp.place, execution)
    :replaced => {
      requested = @confirm_amendment(event)
      @terms = amended(@terms, requested, report.terms)
    }
    :restated => @terms = amended(@terms, Terms {}, report.terms)
    :accepted | :ended(_) | :rejected(_) | :pending | :status => {}
  }

  if @is_echo(event, report) {
    @note_figures(event.stamp.place, Report { ..report, terms: Terms {}, open: none })
  } else {
    @note_figures(event.stamp.place, report)
  }

  meaning
}

// While an amendment is pending, some exchanges give the quantities that it asks for.
fn Order.is_echo(self, event: Event, report: Report) -> Bool {
  if report.effect is not :pending { return false }
  request = @change_for(event) else return false
  :amend(asked) = request.kind else return false
  quantity = asked.quantity else return false
  request.answer is not :accepted
    and report.terms.quantity == quantity
    and @terms.quantity != quantity
}

// If the exchange's running total moves differently from ours, an execution is probably missing.
fn Order.note_figures(edit self, place: Place, report: Report) {
  @exchange = @exchange.after(report)
  difference = (report.filled else return) - @ledger.filled
  if difference != @unexplained {
    @noticed.push(:unexplained_change(place, difference - @unexplained))
    @unexplained = difference
  }
}

// Returns what the firm asked for, which is nothing if the exchange acted by itself.
fn Order.confirm_amendment(edit self, event: Event) -> Terms {
  edit request = @change_for(event) else return Terms {}
  :amend(terms) = request.kind else return Terms {}
  if request.answer is :accepted { return Terms {} }
  request.answer = :accepted
  terms
}

// The firm's quantity is preferred, so that a different one from the exchange is a disagreement.
// The exchange's price is preferred, since it may move an order to a price that it allows.
fn amended(earlier: Terms, requested: Terms, confirmed: Terms) -> Terms {
  Terms {
    quantity: requested.quantity else confirmed.quantity else earlier.quantity,
    price: confirmed.price else requested.price else earlier.price,
  }
}

fn Order.execute(edit self, place: Place, execution: Execution) -> Meaning {
  outcome = @ledger.apply(execution)
  match (outcome, execution) {
    (:unknown_target, :correction(_, target, _) | :bust(_, target)) => {
      @noticed.push(:unknown_fill(place, target))
    }
    (:target_was_canceled, :correction(_, target, _)) => {
      @noticed.push(:corrected_after_bust(place, target))
    }
    else => {}
  }

  if outcome is :applied { :as_stated } else { :not_applied }
}

// The quantity that can still trade, which is none if the order's quantity was never seen.
fn Order.open(self) -> i128? {
  if @ending is not none { return 0 }
  max((try @terms.quantity) - @ledger.filled, 0)
}

// It has ended, or all of its quantity is filled.
pub spec fn Order.is_finished(self) -> Bool {
  @ending is not none or (@terms.quantity is some(quantity) and @ledger.filled >= quantity)
}

pub fn Order.figures(self) -> Figures {
  claim result.quantity == widened(@terms.quantity) and result.filled == @ledger.filled
  claim (result.open == 0) == @is_finished()
  claim if not @is_finished() and @terms.quantity is some(quantity) {
    result.open is some(open) and open + @ledger.filled == quantity
  }

  Figures { quantity: widened(@terms.quantity), filled: @ledger.filled, open: @open() }
}

// The signs, in the order's own messages, that some of them are missing.
pub fn Order.doubts(self) -> List<Doubt> {
  claim result.all(doubt => doubt is not :gap(_) | :broke_off(_))
  claim every doubt in @noticed { result.has(doubt) }

  // Refusals don't answer a request while one of its sendings is left over.
  claim every id, change in @changes {
    if @sendings.outstanding.has(id) and not @was_taken(change) { result.has(:unanswered(id)) }
  }

  claim if @placed_as is some(id) and @sendings.outstanding.has(id) and not @was_taken(@new_order) {
    result.has(:unanswered(id))
  }

  var found = List<Doubt>()
  if @placed_as is none { found.push(:no_new_order) }
  for id in @unrequested {
    if not @has_request(id) { found.push(:missing_request(id)) }
  }

  if @placed_as is some(id) and not @is_answered(id, @new_order) { found.push(:unanswered(id)) }
  for id, change in @changes {
    if not @is_answered(id, change) { found.push(:unanswered(id)) }
  }

  found + @noticed
}

fn Order.is_answered(self, id: Str, request: Request) -> Bool {
  request.answer is :accepted
    or (request.answer is :refused and not @sendings.outstanding.has(id))
    or needs_no_answer(request.kind, @ending)
}

// How an order ended may show that a request was carried out, whichever report tells of it.
table needs_no_answer(kind: RequestKind, ending: Ending?) -> Bool {
  :new_order | some(:canceled | :expired | :done_for_day) => true
  :cancel    | some(:canceled) => true
  _          | _               => false
}

// Whether the exchange carried out some sending of the request.
spec fn Order.was_taken(self, request: Request) -> Bool {
  request.answer is :accepted
    or (request.kind is :new_order and @ending is not none | :rejected)
    or (request.kind is :cancel and @ending is :canceled)
}
