// A random day of trading in its true order, which a test can send on any Wire.
import ./market { Market, Sent, TrueOrder }

pub data PlainDay { sent: List<Sent>, orders: List<TrueOrder> }

pub fn play(seed: u64) -> PlainDay {
  var market = Market.new(seed), sent = List<Sent>()
  for _ in 0..60 { sent.append(market.step()) }
  sent.append(market.close())
  PlainDay { sent, orders: market.orders }
}

// Only fills, corrections and busts need an ExecID.
pub fn without_execution_id(sent: Sent) -> Sent {
  is_fill = sent.fields.contains("|32=") and not sent.fields.contains("|32=0|")
  if is_fill or sent.fields.contains("|19=") { sent } else { without("17", sent) }
}

pub fn value_of(tag: Str, sent: Sent) -> Str? {
  (try sent.fields.split('|').first_where(field => field.starts_with("{tag}=")))[tag.size + 1..]
}

pub fn without(tag: Str, sent: Sent) -> Sent {
  Sent {
    ..sent,
    fields: sent.fields.split('|').filter(field => not field.starts_with("{tag}=")).join("|"),
  }
}

// Each message's TransactTime, given when it happened. A correction or a bust gets its trade's.
pub fn PlainDay.backdated(self, happened: fn(Int) -> Int) -> List<Int> {
  var seconds = List<Int>(), traded = Map<Text, Int>()
  for at, sent in @sent {
    second = if value_of("19", sent) is some(target) {
      traded.get(target) else panic("its target came first")
    } else {
      happened(at)
    }

    if value_of("17", sent) is some(id) { traded[id] = second }
    seconds.push(second)
  }

  seconds
}
