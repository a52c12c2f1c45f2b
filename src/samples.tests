// Short ways for tests to write messages, and to take them through the program's stages.
import ./events { Event, Link, Place, Trade }
import ./fields
import ./gaps
import ./histories { History, each_history }
import ./logs { LinkLog }
import ./messages { Message }
import ./silence { Break }
import ./statement { Row }
import ./values { Quantity, Time }

pub fn timestamp(second: Int) -> Text {
  "20270108-09:{(30 + second / 60).zero_pad(2)}:{(second % 60).zero_pad(2)}"
}

// The time that many seconds after 09:30.
pub fn at(second: Int) -> Time {
  values.parse_time(timestamp(second)) else panic("the time is before 10:00")
}

// Who sends fields such as "35=D|11=A". Where either side may, it's taken to be the exchange.
pub fn is_from_firm(body: Str) -> Bool {
  ["35=D", "35=F", "35=G", "35=q"].any(kind => body.starts_with(kind))
}

// Adds a header to those fields.
pub fn line(number: Int, second: Int, body: Str) -> Text {
  route = if is_from_firm(body) { "49=FIRM|56=EXCH" } else { "49=EXCH|56=FIRM" }
  "8=FIX.4.4|{route}|34={number}|52={timestamp(second)}|{body}|"
}

pub fn from_firm(number: Int, second: Int, body: Str) -> Text {
  line(number, second, body).replace("49=EXCH|56=FIRM", "49=FIRM|56=EXCH")
}

pub fn message(link: Link, number: Int, second: Int, body: Str) -> Message {
  messages.decode(fields.split(line(number, second, body)), Place { link, line: number })
}

pub fn event_on(link: Link, number: Int, second: Int, body: Str) -> Event {
  :event(found) = message(link, number, second, body).body else panic("it's about an order")
  found
}

pub fn event(body: Str) -> Event { event_on(:microwave, 1, 0, body) }

// Each has the next number on fiber, and is sent a second after the one before.
pub fn events_of(bodies: [Str]) -> List<Event> {
  List.filled_by(bodies.size, index => event_on(:fiber, index + 1, index, bodies[index]))
}

pub fn link_logs(microwave: [Text], fiber: [Text]) -> (LinkLog, LinkLog) {
  var first = LinkLog.new(:microwave), second = LinkLog.new(:fiber)
  for text in microwave { first.add_line(text) }
  for text in fiber { second.add_line(text) }
  (first, second)
}

// There are no gaps.
pub fn histories_of(all: [Event], broken: [Break] = []) -> List<History> {
  var built = List<History>()
  each_history(all, gaps.Index.new([]), silence.Index.new(broken), history => built.push(history))
  built
}

pub fn trade(quantity: Quantity, price: Str) -> Trade {
  Trade { quantity, price: values.parse_price(price) else panic("that's a price") }
}

pub fn row(line_number: Int, exec_id: Str, quantity: Quantity, price: Str = "10") -> Row {
  Row {
    line: line_number,
    exchange_id: "X",
    client_id: none,
    exec_id,
    trade: trade(quantity, price),
  }
}
