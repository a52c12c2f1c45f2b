// Plays a random day of trading over two unreliable links, which have a session each. Any message
// may take either link, or both.
import random
import ./market { Market, Sent, Trace }
import ./samples { line, timestamp }
import ./wires { Wire }

pub type Day {
  rng: random.Rng,
  loses_messages: Bool,
  has_coarse_clock: Bool,
  second: Int = 2,
  wires: [Wire; 2] = [Wire {}, Wire {}],
  late: [List<Text>; 2] = [[], []],  // Each link's resends that are still to come.
  pub readonly market: Market,
  pub readonly traces: List<Trace> = [],  // One for each of the market's orders.
}

pub fn play(seed: u64, loses_messages: Bool = false, has_coarse_clock: Bool = false) -> Day {
  var rng = random.new(seed)
  var day = Day { market: Market.new(rng.next()), rng, loses_messages, has_coarse_clock }
  for link in 0..2 { day.wires[link].add("35=A", link) }
  for _ in 0..40 {
    for sent in day.market.step() { day.send(sent) }
    if day.rng.chance(0.2) { day.catch_up() }
  }

  for sent in day.market.close() { day.send(sent) }
  day.catch_up()
  day.second += 1
  for edit wire in day.wires {  // The last heartbeats show up any loss at the end.
    wire.add("35=0", day.second)
    wire.add_from_firm("35=0", day.second)
  }

  day
}

pub fn Day.log(self, link: Int) -> List<Text> {
  @wires[link].lines.map(text => text.replace("FIX.4.4", @market.version()))
}

fn Day.send(edit self, sent: Sent) {
  if not @has_coarse_clock or @rng.chance(0.3) { @second += 1 }
  body = "{sent.fields}|60={timestamp(@second)}"
  link = @rng.below(2)
  is_copied = @rng.chance(0.3)
  @traces.grow_to(sent.order + 1, Trace {})
  links: List<Int> = if is_copied { [0, 1] } else { [link] }
  @traces[sent.order].note(sent, @second, links)

  number = @wires[link].take_number(sent.is_from_firm())
  if @loses_messages and sent.can_be_lost and number > 1 and @rng.chance(0.03) {
    @traces[sent.order].lost_a_message = true
    return
  }

  // The original may be dropped, but only if it's resent under the same number.
  is_resent = @rng.chance(0.3)
  if not is_resent or @rng.chance(0.5) { @wires[link].lines.push(line(number, @second, body)) }
  if is_resent {
    @late[link].push(line(number, @second + 1, "{body}|43=Y|122={timestamp(@second)}"))
  }

  if is_copied {
    copied = body + if @rng.chance(0.5) { "|97=Y" } else { "" }
    @wires[1 - link].add(copied, @second)
  }
}

fn Day.catch_up(edit self) {
  for link in 0..2 { @wires[link].lines.append(replace(edit @late[link], [])) }
}
