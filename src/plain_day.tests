// A random day of trading in its true order, and a link that a test can send any of it on.
import ./market { Market, Sent, TrueOrder }
import ./samples { from_firm, line }

pub data PlainDay { sent: List<Sent>, orders: List<TrueOrder> }

pub fn play(seed: u64) -> PlainDay {
  var market = Market.new(seed), sent = List<Sent>()
  for _ in 0..60 { sent.append(market.step()) }
  sent.append(market.close())
  PlainDay { sent, orders: market.orders }
}

// A link with a session of its own, whose numbers show no loss.
pub type Wire { pub readonly lines: List<Text>, numbers: [Int; 2] = [1, 1] }

pub fn Wire.new(second: Int) -> Wire {
  Wire { lines: [from_firm(1, second, "35=A"), line(1, second, "35=A")] }
}

pub fn Wire.send(edit self, sent: Sent, second: Int, more_fields: Str = "") {
  @add("{sent.fields}{more_fields}", second)
}

pub fn Wire.add(edit self, fields: Str, second: Int) {
  is_from_firm = ["35=D", "35=F", "35=G", "35=q"].any(kind => fields.starts_with(kind))
  edit number = @numbers[Int(is_from_firm)]
  number += 1
  @lines.push(line(number, second, fields))
}

// The number of the firm's last message.
pub fn Wire.firm_number(self) -> Int { @numbers[1] }

pub fn Wire.answer(edit self, fields: Str, second: Int) {
  @numbers[0] += 1
  @lines.push(line(@numbers[0], second, fields))
}

// Loses a message from the exchange, and shows that with a heartbeat.
pub fn Wire.lose(edit self, second: Int) {
  @numbers[0] += 2
  @lines.push(line(@numbers[0], second, "35=0"))
}

// Only fills, corrections and busts need an ExecID.
pub fn without_execution_id(sent: Sent) -> Sent {
  is_fill = sent.fields.contains("|32=") and not sent.fields.contains("|32=0|")
  if is_fill or sent.fields.contains("|19=") { sent } else { without("17", sent) }
}

pub fn value_of(tag: Str, sent: Sent) -> Str? {
  (try sent.fields.split('|').first_where(field => field.starts_with("{tag}=")))[tag.size + 1..]
}

pub fn without(tag: Str, sent: Sent) -> Sent {
  Sent {
    ..sent,
    fields: sent.fields.split('|').filter(field => not field.starts_with("{tag}=")).join("|"),
  }
}

// Each message's TransactTime, given when it happened. A correction or a bust gets its trade's.
pub fn PlainDay.backdated(self, happened: fn(Int) -> Int) -> List<Int> {
  var seconds = List<Int>(), traded = Map<Text, Int>()
  for at, sent in @sent {
    second = if value_of("19", sent) is some(target) {
      traded.get(target) else panic("its target came first")
    } else {
      happened(at)
    }

    if value_of("17", sent) is some(id) { traded[id] = second }
    seconds.push(second)
  }

  seconds
}
