// Splits one direction of a FIX session wherever its numbers start again.
import ./events { Place, SequenceNumber }
import ./messages { Message, Route }
import ./steps
import ./values { Time }

// Where each side logged on, and with what number. If one side's logon is lost, the other side's
// still shows it, and the next message stands in for it.
pub type Logons { numbers: Map<Place, SequenceNumber> }

pub fn Logons.new() -> Logons { Logons { numbers: Map() } }

pub fn Logons.add_log(edit self, log: [Message]) {
  var awaited = Map<Route, SequenceNumber>()
  for message in log {
    if message.stamp.is_resend() { continue }
    (place, number) = (message.stamp.place, message.stamp.number)
    asked = awaited.swap_remove(message.route)
    if message.body is :logon {
      @numbers[place] = min(number, asked else number)

      // An earlier logon may still be unanswered, but only a reset is answered by a reset.
      is_answer = asked is some(other) and (other == 1) == (number == 1)
      if not is_answer { awaited[message.route.reversed()] = number }
    } else if asked is some(other) {
      @numbers[place] = other
    }
  }
}

pub fn Logons.has(self, message: Message) -> Bool { @numbers.has(message.stamp.place) }

pub fn Logons.is_reset(self, message: Message) -> Bool { @numbers.get(message.stamp.place) == 1 }

// Whether two messages with the same number can't be copies. A gap fill stands in for any message.
pub fn clash(a: Message, b: Message) -> Bool {
  match (a.body, b.body) {
    (:gap_fill(_), _) | (_, :gap_fill(_)) => false
    (:event(first), :event(second)) => steps.identity(first) != steps.identity(second)
    (:reject(_, _) | :mass_cancel(_) | :other, :reject(_, _) | :mass_cancel(_) | :other) => {
      a.stamp.sent != b.stamp.sent
    }
    else => a.body != b.body or a.stamp.sent != b.stamp.sent
  }
}

// The messages from one restart to the next.
pub type Stretch {
  pub readonly messages: List<read Message> = [],
  pub readonly repeats: List<read Message> = [],  // Those that came again after a later restart.
  pub readonly newest: read Message? = none,  // The last that was sent, which may be any resend.
  began: Time,
  holders: Map<SequenceNumber, Size> = Map(),
  lowest: Int = Int.max_value(),
  highest: Int = 0,
}
  // A number's holder is the first message that had it, other than a gap fill.
  claim every number, at in @holders { is_first_with(number, @messages, at) }
  claim every message in @messages {
    message.body is :gap_fill(_) or @holders.has(message.stamp.number)
  }
  claim every message in @messages { message.stamp.number <= @highest }
  claim @highest == 0 or @messages.any(message => message.stamp.number == @highest)

pub fn split(session: [read Message], logons: Logons) -> List<Stretch> {
  // Each message is on exactly one side of each restart. Apart from repeats, they keep their order.
  claim every place: Place {
    result.sum(side => side.times_seen_at(place)) == count_at(place, session)
  }

  claim is_subsequence(result.flat_map(side => side.messages), session)

  // No side goes on through a restart, where a number could fill a gap from before it.
  claim every side in result {
    not side.messages.is_empty() and hides_no_restart(side.messages)
  }

  // A side only begins with an original whose number had been reached.
  claim every at in 1..result.size { may_restart(result[at - 1].messages, result[at].messages[0]) }

  // A message only goes back to an earlier side if it was given its number after that one began,
  // and before the next did.
  claim every at, side in result {
    every repeat in side.repeats {
      at + 1 < result.size and side.began <= repeat.numbered_at() < result[at + 1].began
    }
  }

  if session.is_empty() { return [] }
  var ended = List<Stretch>(), current = Stretch { began: values.earliest }
  for done, message in session {
    invariant every place: Place {
      ended.sum(side => side.times_seen_at(place)) + current.times_seen_at(place)
        == count_at(place, session[..done])
    }

    invariant is_subsequence(
      ended.flat_map(side => side.messages) + current.messages,
      session[..done],
    )
    invariant current.repeats.is_empty() and current.messages.is_empty() == (done == 0)
    invariant done > 0 or ended.is_empty()
    invariant hides_no_restart(current.messages)
    invariant every side in ended {
      not side.messages.is_empty() and hides_no_restart(side.messages)
    }

    invariant every at in 1..ended.size {
      may_restart(ended[at - 1].messages, ended[at].messages[0])
    }

    invariant if ended.last() is some(side) { may_restart(side.messages, current.messages[0]) }
    invariant every at, side in ended {
      every repeat in side.repeats {
        side.began <= repeat.numbered_at() < (ended.get(at + 1)?.began else current.began)
      }
    }

    numbered = message.numbered_at()
    if numbered < current.began
        and ended.find_last_where(stretch => stretch.began <= numbered) is some(at)
        and ended[at].is_repeated_by(message) {
      spec before = ended
      ended[at].repeats.push(message)

      // The repeat is counted on its own side, and no other.
      prove every place: Place {
        ended.sum(side => side.times_seen_at(place))
          == before.sum(side => side.times_seen_at(place)) + Int(message.stamp.place == place)
      }

      if current.is_fresh_resend(message) { current.newest = message }
      continue
    }

    if current.is_ended_by(message, logons) {
      // If number 1 was lost, it may have been sent at any time since the last message.
      first = if message.stamp.number == 1 { message } else { current.last() }
      next = Stretch { began: first.stamp.transmitted }
      ended.push(replace(edit current, next))
    }

    current.add(message)
  }

  ended.push(current)
  ended
}

pub fn Stretch.last(self) -> read Message { @messages[@messages.size - 1] }

fn Stretch.add(edit self, take message: read Message) {
  number = message.stamp.number
  if number > @highest or @is_fresh_resend(message) { @newest = message }
  if message.body is not :gap_fill(_) { _ = @holders.get_or_insert(number, @messages.size) }
  (@lowest, @highest) = (min(@lowest, number), max(@highest, number))
  @messages.push(message)
}

// It was sent after the newest message, and isn't just the other link's copy.
fn Stretch.is_fresh_resend(self, message: Message) -> Bool {
  newest = @newest else return false
  message.stamp.is_resend()
    and (message.stamp.place.link == newest.stamp.place.link
      or message.stamp.transmitted > newest.stamp.transmitted)
}

fn Stretch.holder(self, number: SequenceNumber) -> read Message? {
  @messages[try @holders.get(number)]
}

// A resend can't start the numbers again, so these have the number of some other message.
pub fn Stretch.clashing_resends(self) -> Int {
  @messages.count(message => {
    message.stamp.is_resend()
      and message.body is :event(_)
      and @holder(message.stamp.number) is some(holder)
      and clash(holder, message)
  })
}

// An early time isn't enough, since a clock may have been set back.
fn Stretch.is_repeated_by(self, message: Message) -> Bool {
  if @holder(message.stamp.number) is some(holder) { return not clash(holder, message) }
  message.stamp.is_resend() and message.stamp.keeps_place()
}

fn Stretch.is_ended_by(self, message: Message, logons: Logons) -> Bool {
  claim if shows_restart(@messages, message) { result }
  claim if result { may_restart(@messages, message) }

  number = message.stamp.number
  if number > @highest or message.stamp.is_resend() or message.body is :gap_fill(_) { return false }
  if @holder(number) is some(holder) { return clash(holder, message) }
  message.body is :logon
    or logons.is_reset(message)
    or (number < @lowest and message.stamp.transmitted > @last().stamp.transmitted)
}

pub spec fn count_at(place: Place, messages: [read Message]) -> Int {
  messages.count(message => message.stamp.place == place)
}

pub spec fn Stretch.times_seen_at(self, place: Place) -> Int {
  count_at(place, @messages) + count_at(place, @repeats)
}

spec fn is_subsequence(part: [read Message], whole: [read Message]) -> Bool {
  if whole.size == 0 { return part.size == 0 }
  rest = whole[..whole.size - 1]
  is_subsequence(part, rest)
    or (part.size > 0
      and identical(part[part.size - 1], whole[whole.size - 1])
      and is_subsequence(part[..part.size - 1], rest))
}

spec fn has_number(message: Message, number: Int) -> Bool {
  message.stamp.number == number and message.body is not :gap_fill(_)
}

spec fn is_first_with(number: Int, messages: [read Message], at: Int) -> Bool {
  0 <= at < messages.size
    and has_number(messages[at], number)
    and every i in 0..at { not has_number(messages[i], number) }
}

// It's an original, and its number had been reached.
spec fn may_restart(earlier: [read Message], message: Message) -> Bool {
  not message.stamp.is_resend()
    and message.body is not :gap_fill(_)
    and earlier.any(other => other.stamp.number >= message.stamp.number)
}

// Its number was first used for some other message, or it's a logon that isn't a copy.
spec fn shows_restart(earlier: [read Message], message: Message) -> Bool {
  number = message.stamp.number
  may_restart(earlier, message)
    and ((any at in 0..earlier.size {
      is_first_with(number, earlier, at) and clash(earlier[at], message)
    }) or (message.body is :logon and not earlier.any(other => has_number(other, number))))
}

spec fn hides_no_restart(messages: [read Message]) -> Bool {
  every at, message in messages { not shows_restart(messages[..at], message) }
}
