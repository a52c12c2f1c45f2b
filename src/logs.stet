// Collects the messages in one link's log, and the lines that couldn't be read.
import ./events { Event, Link, Place }
import ./fields { Problem }
import ./messages { Message }
import ./values { Time, parse_time }

// `sent` and `number` are what the line seems to say, where that can be made out.
pub data Damage { place: Place, problem: Problem, sent: Time?, number: Int? }

pub type LinkLog {
  pub readonly link: Link,
  checks_sums: Bool,
  line_count: Int = 0,
  new_orders: List<Size> = [],  // The messages that are new orders, since the exchange's last.
  pub readonly messages: List<Message> = [],
  pub readonly damage: List<Damage> = [],
}

pub fn LinkLog.new(link: Link, checks_sums: Bool = true) -> LinkLog {
  LinkLog { link, checks_sums }
}

pub fn LinkLog.add_line(edit self, line: [u8]) {
  @line_count += 1
  if line.trim().is_empty() or line.starts_with("#") { return }
  place = Place { link: @link, line: @line_count }
  message = read_message(line, place, @checks_sums) catch problem {
    sent = fields.salvage(line, :sent, parse_time)
    number = fields.salvage(line, :sequence_number, value => value.parse_digits(10))
    @damage.push(Damage { place, problem, sent, number })
    return
  }

  @note_reply(message)
  if message.body is :event(event) and event.action is :new_order(_) {
    @new_orders.push(@messages.size)
  }

  @messages.push(message)
}

// The firm's clock may be ahead, so a log's own order shows when an order began by the exchange's.
fn LinkLog.note_reply(edit self, message: Message) {
  last = @new_orders.last() else return
  if @messages[last].route.sender == message.route.sender { return }
  for at in replace(edit @new_orders, []) {
    if edit @messages[at].body is :event(event) { event.next_heard = message.stamp.transmitted }
  }
}

fn read_message(line: [u8], place: Place, checks_sums: Bool) -> Message {
  found = fields.split(line)
  found.verify(checks_sums)
  messages.decode(found, place)
}

pub fn LinkLog.move_events_to(take self, edit events: List<Event>) {
  claim events == old events + (old @messages).flat_map(message => message.events())

  for message in take @messages {
    if take message.body is :event(event) { events.push(event) }
  }
}
