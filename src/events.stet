// What a message can say about an order, whichever version of FIX it was written in.
import ./fields { Problem }
import ./values { Price, Quantity, Time }

pub type Link = microwave | fiber

pub fn Link.other(self) -> Link {
  if self is :microwave { :fiber } else { :microwave }
}

pub data Place { link: Link, line: Int }

pub fn Place.text(self) -> Text { "{@link.name}:{@line}" }

pub type SequenceNumber = Int where it >= 1

// Where and when one copy of a message was sent.
pub data Stamp {
  place: Place,
  number: SequenceNumber,
  route_hash: u32,    // Of its sender and receiver, whose names would take much more memory.
  sent: Time,         // For a resend, this is when the original was sent, if the message says.
  transmitted: Time,  // When this copy was sent, even if it's a resend.
  repeat: Repeat,
  has_first_sent: Bool,  // Whether it has an OrigSendingTime.
}

// How a message is marked as a repeat. With PossResend it has a new number, even with both flags.
pub type Repeat = unmarked | poss_dup | poss_resend | both

pub fn Stamp.is_resend(self) -> Bool { @repeat is not :unmarked }

pub fn Stamp.has_poss_dup(self) -> Bool { @repeat is :poss_dup | :both }

// If not, `sent` is only when it was repeated.
pub fn Stamp.shows_first_sending(self) -> Bool { @repeat is :unmarked or @has_first_sent }

// Whether `number` and `sent` are the original's, and so show its order.
pub fn Stamp.keeps_place(self) -> Bool {
  @repeat is :unmarked or (@repeat is :poss_dup and @has_first_sent)
}

pub data Event {
  stamp: Stamp,
  happened: Time,
  has_own_time: Bool = true,  // If not, `happened` is only when it was repeated.
  next_heard: Time? = none,   // For a new order, the time on the exchange's next line in its log.
  id: Text? = none,           // ClOrdID, which is new for each request
  previous_id: Text? = none,  // OrigClOrdID
  exchange_id: Text? = none,  // OrderID
  side: Text? = none,
  symbol: Text? = none,
  text: Text? = none,
  progress: Progress? = none,  // OrdStatus
  kind: Kind,
  action: Action,
  filing: Filing = :by_id,
  contested: SharedId? = none,  // Some report under that identifier may be another order's.
}

// How an event finds its order, which filing.stet decides.
pub type Filing =
  | by_id        // By its ClOrdID, as well as its other identifiers.
  | by_order     // Its ClOrdID is also another order's, so only its OrigClOrdID and OrderID count.
  | apart        // It's about a new order whose ClOrdID belongs to another.
  | mass_cancel  // As by_order, and its ClOrdID isn't one of its order's identifiers at all.

pub type SharedId = client_id | exchange_id  // A ClOrdID or an OrderID.

// The type of message, which is known even if it's unreadable. A reject is a session or business
// one.
pub type Kind = new_order | amendment | cancel | execution_report | cancel_reject | reject

// This includes a request that can't be used, unlike Event.is_usable_request.
pub fn Kind.is_request(self) -> Bool { self is :new_order | :amendment | :cancel }

// How far the exchange says that an order has got.
pub table Progress | text: Str {
  partly_filled    | "partly filled"
  finished         | "finished"
}

pub type Action =
  | new_order(Terms)
  | amend(Terms)
  | cancel
  | change_refusal  // A cancel reject, or a reject that names an amendment or a cancel.
  | report(Report)
  | unreadable(Problem)  // The message arrived whole, but what it says can't be used.

pub type Limit = market | at(Price)

// A part is none if it wasn't stated.
pub data Terms { quantity: Quantity? = none, price: Limit? = none }

pub data Trade { quantity: Quantity, price: Price }

// An execution report. All but its effect are the exchange's view of the order afterward.
pub data Report {
  effect: Effect,
  execution_id: Text? = none,
  terms: Terms = Terms {},
  filled: Quantity? = none,
  open: Quantity? = none,
  ending: Ending? = none,
}

pub type Effect =
  | accepted
  | execution(Execution)
  | replaced  // An amendment took effect.
  | restated  // The exchange changed the terms by itself.
  | ended(Ending)
  | rejected(is_duplicate: Bool)
  | pending  // A request has arrived, and its answer is still to come.
  | status

// A correction or a bust has an id of its own. Its target is a fill, or a correction of that fill.
pub type Execution =
  | fill(id: Text, trade: Trade)
  | correction(id: Text, target: Text, trade: Trade)
  | bust(id: Text, target: Text)

pub table Ending | text: Str {
  canceled       | "canceled"
  expired        | "expired"
  done_for_day   | "done for the day"
  rejected       | "rejected"
}

// A request that can't be used is left out, and is put in order along with the answers.
pub fn Event.is_usable_request(self) -> Bool { @action is :new_order(_) | :amend(_) | :cancel }

// Its OrigClOrdID, unless that's its own ClOrdID.
pub fn Event.earlier_id(self) -> Str? {
  if @previous_id == @id { none } else { try @previous_id }
}

// Whether it has any identifier other than its ClOrdID.
pub fn Event.names_order(self) -> Bool { @exchange_id is not none or @earlier_id() is not none }

// Whether it refuses any request, as a change_refusal or as a rejecting report.
pub fn Event.is_refusal(self) -> Bool {
  @action is :change_refusal | :report(Report { effect: :rejected(_), .. })
}

// Whether it shows by itself that it answers an amendment, a cancel or a mass cancel.
pub fn Event.answers_change(self) -> Bool { @previous_id is not none or @filing is :mass_cancel }

// Whether the exchange says that it has had this ClOrdID before.
pub fn Event.refuses_duplicate(self) -> Bool {
  @action is :report(report) and report.effect is :rejected(is_duplicate) and is_duplicate
}

// The same, unless it was another order that had the ClOrdID.
pub fn Event.refuses_own_duplicate(self) -> Bool { @refuses_duplicate() and @filing is not :apart }

pub spec fn Event.report(self) -> Report? {
  if @action is :report(report) { report } else { none }
}

pub spec fn Event.execution(self) -> Execution? {
  if @report()?.effect is :execution(execution) { execution } else { none }
}
