// Decodes the messages of FIX 4.2 and later.
import fnv
import ./events {
  Action, Effect, Ending, Event, Execution, Kind, Place, Progress, Repeat, Report, SequenceNumber,
  Stamp, Terms, Trade,
}
import ./fields { Fields, Problem, Tag }
import ./values { Time, parse_price, parse_quantity, parse_time }

pub data Message { stamp: Stamp, route: Route, body: Body }

// When it was given its number. A repeat that has lost its place only shows when it was repeated.
pub fn Message.numbered_at(self) -> Time {
  if @stamp.keeps_place() { @stamp.sent } else { @stamp.transmitted }
}

// One direction between two parties. Each route numbers its own messages.
pub data Route { sender: Text, receiver: Text }

pub Route is Ordered

pub const no_receiver = "?"

pub fn Route.reversed(self) -> Route { Route { sender: @receiver, receiver: @sender } }

pub type Body =
  | event(Event)
  | logon
  | logout
  | gap_fill(next: SequenceNumber)
  | reject(number: SequenceNumber, text: Text?)  // It refuses the message with that number.
  | mass_cancel(id: Text)
  | other

pub spec fn Message.events(self) -> [Event] {
  if @body is :event(event) { [event] } else { [] }
}

pub fn decode(fields: Fields, place: Place) -> Message {
  kind = fields.required(:message_type, parse_text)
  sent = fields.required(:sent, parse_time)
  first_sent = fields.optional(:first_sent, parse_time)
  repeat = repeat_for(fields.has_value(:poss_dup, "Y"), fields.has_value(:poss_resend, "Y"))
  number = fields.required(:sequence_number, parse_sequence_number)
  sender = fields.required(:sender, parse_text)
  receiver = fields.optional(:receiver, parse_text) else no_receiver
  stamp = Stamp {
    place,
    number,
    route_hash: fnv.hash_32(receiver, fnv.hash_32("|", fnv.hash_32(sender))),
    sent: first_sent else sent,
    transmitted: sent,
    repeat,
    has_first_sent: first_sent is not none,
  }

  body: Body = match kind {
    "D" => :event(decode_event(fields, :new_order, stamp))
    "G" => :event(decode_event(fields, :amendment, stamp))
    "F" => :event(decode_event(fields, :cancel, stamp))
    "8" => :event(decode_event(fields, :execution_report, stamp))
    "9" => :event(decode_event(fields, :cancel_reject, stamp))
    "3" | "j" => decode_reject(fields)
    "q" | "r" => decode_mass_cancel(fields)
    "A" => :logon
    "5" => :logout
    "4" if fields.has_value(:is_gap_fill, "Y") => {
      :gap_fill(fields.required(:next_number, parse_sequence_number))
    }
    else => :other
  }

  Message { stamp, route: Route { sender, receiver }, body }
}

table repeat_for(has_poss_dup: Bool, has_poss_resend: Bool) -> Repeat {
  false | false => :unmarked
  true  | false => :poss_dup
  false | true  => :poss_resend
  true  | true  => :both
}

fn parse_text(value: [u8]) -> Text? { try value.utf8() }

fn parse_sequence_number(value: [u8]) -> SequenceNumber? {
  SequenceNumber.of(try value.parse_digits(10))
}

// Whatever is wrong with these fields, the message counts toward the sequence numbers.
fn decode_reject(fields: Fields) -> Body {
  number = fields.required(:rejected_number, parse_sequence_number) catch _ { return :other }
  text: Text? = fields.get(:text).map(value => value.utf8_lossy()) catch _ { none }
  :reject(number, text)
}

// The exchange's answer (35=r) gives the ClOrdID too, in case the request is lost.
fn decode_mass_cancel(fields: Fields) -> Body {
  id = fields.required(:client_id, parse_text) catch _ { return :other }
  :mass_cancel(id)
}

// Once the order is known, a fault in the rest is kept as an event, so that the order is doubted.
fn decode_event(fields: Fields, kind: Kind, stamp: Stamp) -> Event {
  var id = fields.optional(:client_id, parse_text), previous_id = optional_id(fields, :previous_id)
  exchange_id = optional_id(fields, :exchange_id)
  is_report = kind is :execution_report
  if id is none and (exchange_id is none or not is_report) { fail Problem.missing(:client_id) }
  if is_report and id == "NONE" and exchange_id is not none { id = none }

  var happened = stamp.sent, progress: Progress? = none
  action = {
    happened = fields.optional(:happened, parse_time) else stamp.sent
    if kind is :execution_report | :cancel_reject { progress = decode_progress(fields) }
    decode_action(fields, kind)
  } catch problem {
    :unreadable(problem)
  }

  // An order may really be called 0, but then a request or a replacement names it so.
  is_replacement = action is :report(report) and report.effect is :replaced
  if is_report and previous_id == "0" and not is_replacement { previous_id = none }

  Event {
    stamp,
    happened,
    has_own_time: stamp.shows_first_sending() or fields.has(:happened),
    id,
    previous_id,
    exchange_id,
    side: fields.get(:side).map(value => value.utf8_lossy()),
    symbol: fields.get(:symbol).map(value => value.utf8_lossy()),
    text: fields.get(:text).map(value => value.utf8_lossy()),
    progress,
    kind,
    action,
  }
}

// FIX has placeholders for an id that doesn't exist, and they mustn't link anything.
fn optional_id(fields: Fields, tag: Tag) -> Text? {
  id = try fields.optional(tag, parse_text)
  if id == "NONE" or (id == "0" and tag != :previous_id) { none } else { id }
}

fn decode_action(fields: Fields, kind: Kind) -> Action {
  match kind {
    :new_order => :new_order(decode_terms(fields))
    :amendment => :amend(decode_terms(fields))
    :cancel => :cancel
    :cancel_reject => :change_refusal
    :execution_report => :report(decode_report(fields))
    :reject => panic("a reject only becomes an event once its request is found")
  }
}

fn decode_progress(fields: Fields) -> Progress? {
  status = try fields.optional(:order_status, parse_text)
  if status == "1" { return :partly_filled }
  if status == "2" or ending_for(status) is not none { :finished } else { none }
}

fn decode_terms(fields: Fields) -> Terms {
  quantity = fields.optional(:quantity, parse_quantity)
  if fields.has_value(:order_type, "1") { return Terms { quantity, price: :market } }
  price = fields.optional(:price, parse_price) else return Terms { quantity }
  Terms { quantity, price: :at(price) }
}

fn decode_report(fields: Fields) -> Report {
  effect = decode_effect(fields)
  status = fields.optional(:order_status, parse_text) else ""
  Report {
    effect,
    execution_id: optional_id(fields, :execution_id),
    terms: decode_terms(fields),
    filled: fields.optional(:filled, parse_quantity),
    open: fields.optional(:open, parse_quantity),
    ending: if effect is :ended(ending) { ending } else { ending_for(status) },
  }
}

// ExecType and OrdStatus use the same codes for these.
table ending_for(code: Str) -> Ending? {
  "3"  => :done_for_day
  "4"  => :canceled
  "C"  => :expired
  else => none
}

// FIX 4.2 marks these in ExecTransType, and later versions give each its own ExecType.
fn execution_type(fields: Fields) -> Text {
  match fields.optional(:transaction, parse_text) else "0" {
    "0" => fields.required(:execution_type, parse_text)
    "1" => "H"
    "2" => "G"
    "3" => "I"
    else => fail Problem.invalid(:transaction)
  }
}

fn decode_effect(fields: Fields) -> Effect {
  code = execution_type(fields)
  match code {
    "0" => :accepted
    "1" | "2" | "F" | "G" | "H" => :execution(decode_execution(fields, code))
    "5" => :replaced
    "D" => :restated
    "8" => :rejected(is_duplicate: rejects_duplicate(fields))
    "6" | "A" | "E" => :pending
    else => if ending_for(code) is some(ending) { :ended(ending) } else { :status }
  }
}

// The exchange gives that reason, or else a status which shows that the original order stands.
fn rejects_duplicate(fields: Fields) -> Bool {
  fields.has_value(:reject_reason, "6")
    or (fields.get(:order_status) is not none and not fields.has_value(:order_status, "8"))
}

fn decode_execution(fields: Fields, code: Str) -> Execution {
  id = fields.required(:execution_id, parse_text)
  if code == "H" { return :bust(id, fields.required(:target_id, parse_text)) }
  trade = Trade {
    quantity: fields.required(:fill_quantity, parse_quantity),
    price: fields.required(:fill_price, parse_price),
  }

  if code == "G" {
    :correction(id, fields.required(:target_id, parse_text), trade)
  } else {
    :fill(id, trade)
  }
}
