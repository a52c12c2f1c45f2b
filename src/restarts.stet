// Splits one direction of a FIX session wherever its numbers start again.
import ./events { Place, SequenceNumber }
import ./messages { Message, Route }
import ./steps
import ./values { Time }

// Where each side logged on, and with what number. If one side's logon is lost, the other side's
// still shows it, and the next message stands in for it.
pub type Logons { numbers: Map<Place, SequenceNumber> }

pub fn Logons.new() -> Logons { Logons { numbers: Map() } }

pub fn Logons.add_log(edit self, log: [Message]) {
  var awaited = Map<Route, SequenceNumber>()
  for message in log {
    if message.stamp.is_resend { continue }
    (place, number) = (message.stamp.place, message.stamp.number)
    asked = awaited.swap_remove(message.route)
    if message.body is :logon {
      @numbers[place] = min(number, asked else number)

      // An earlier logon may still be unanswered, but only a reset is answered by a reset.
      is_answer = asked is some(other) and (other == 1) == (number == 1)
      if not is_answer { awaited[message.route.reversed()] = number }
    } else if asked is some(other) {
      @numbers[place] = other
    }
  }
}

pub fn Logons.has(self, message: Message) -> Bool { @numbers.has(message.stamp.place) }

pub fn Logons.is_reset(self, message: Message) -> Bool { @numbers.get(message.stamp.place) == 1 }

// Whether two messages with the same number can't be copies. A gap fill stands in for any message.
pub fn clash(a: Message, b: Message) -> Bool {
  match (a.body, b.body) {
    (:gap_fill(_), _) | (_, :gap_fill(_)) => false
    (:event(first), :event(second)) => steps.identity(first) != steps.identity(second)
    else => a.body != b.body or a.stamp.sent != b.stamp.sent
  }
}

// The messages from one restart to the next.
pub type Stretch {
  pub readonly messages: List<read Message> = [],
  pub readonly repeats: List<read Message> = [],  // Those that came again after a later restart.
  began: Time,
  holders: Map<SequenceNumber, Size> = Map(),
  lowest: Int = Int.max_value(),
  highest: Int = 0,
}

pub fn split(session: [read Message], logons: Logons) -> List<Stretch> {
  if session.is_empty() { return [] }
  var ended = List<Stretch>(), current = Stretch { began: values.earliest }
  for message in session {
    sent = message.stamp.sent
    if sent < current.began
        and ended.find_last_where(stretch => stretch.began <= sent) is some(at)
        and ended[at].is_repeated_by(message) {
      ended[at].repeats.push(message)
      continue
    }

    if current.is_ended_by(message, logons) {
      // If number 1 was lost, it may have been sent at any time since the last message.
      first = if message.stamp.number == 1 { message } else { current.last() }
      next = Stretch { began: first.transmitted }
      ended.push(replace(edit current, next))
    }

    current.add(message)
  }

  ended.push(current)
  ended
}

pub fn Stretch.last(self) -> read Message { @messages[@messages.size - 1] }

fn Stretch.add(edit self, take message: read Message) {
  number = message.stamp.number
  if message.body is not :gap_fill(_) { _ = @holders.get_or_insert(number, @messages.size) }
  (@lowest, @highest) = (min(@lowest, number), max(@highest, number))
  @messages.push(message)
}

fn Stretch.holder(self, number: SequenceNumber) -> read Message? {
  @messages[try @holders.get(number)]
}

// A resend can't start the numbers again, so these have the number of some other message.
pub fn Stretch.clashing_resends(self) -> Int {
  @messages.count(message => {
    message.stamp.is_resend
      and message.body is :event(_)
      and @holder(message.stamp.number) is some(holder)
      and clash(holder, message)
  })
}

// An early time isn't enough, since a clock may have been set back.
fn Stretch.is_repeated_by(self, message: Message) -> Bool {
  if @holder(message.stamp.number) is some(holder) { return not clash(holder, message) }
  message.stamp.is_resend and message.stamp.keeps_place
}

fn Stretch.is_ended_by(self, message: Message, logons: Logons) -> Bool {
  number = message.stamp.number
  if number > @highest or message.stamp.is_resend or message.body is :gap_fill(_) { return false }
  if @holder(number) is some(holder) { return clash(holder, message) }
  message.body is :logon
    or logons.is_reset(message)
    or (number < @lowest and message.transmitted > @last().transmitted)
}
