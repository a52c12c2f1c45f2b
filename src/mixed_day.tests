// Plays a random day of trading over links that move, restart, lose messages and resend them.
import random
import ./market { Market, Sent, Trace }
import ./numbered_day { Direction, Dropped, Layout, NumberedDay }
import ./samples { timestamp }

// One of an order's messages, with the second that it was sent in and the lines that have it.
pub data TrueRow { sent: Sent, second: Int, places: List<Text> = [] }

// What's still to be sent for one row. If it wasn't dropped, it's repeated under a new number.
data Late { order: Int, row: Int, body: Text, dropped: Dropped? }

pub type MixedDay {
  rng: random.Rng,
  loses_messages: Bool,
  late: List<Late> = [],
  pub readonly links: NumberedDay,
  pub readonly market: Market,
  pub readonly traces: List<Trace> = [],  // This and `rows` have an item for each order.
  pub readonly rows: List<List<TrueRow>> = [],
}

pub fn play(seed: u64, layout: Layout, loses_messages: Bool) -> MixedDay {
  var rng = random.new(seed)
  links = NumberedDay.new(rng.next(), layout, loses_messages)
  var day = MixedDay { links, market: Market.new(rng.next()), rng, loses_messages }
  for _ in 0..day.rng.below(80) {
    match day.rng.below(16) {
      0 => day.links.restart()
      1 | 2 => day.links.change_link()
      3 => day.trade_across_a_change_within_a_tick()
      4 => day.catch_up()
      5 => _ = day.links.send(Direction.all[day.rng.below(2)], "35=0")
      else => day.trade()
    }
  }

  for sent in day.market.close() { day.send(sent) }
  day.catch_up()
  day
}

pub fn MixedDay.log(self, link: Int) -> List<Text> {
  @links.logs[link].map(text => text.replace("FIX.4.4", @market.version()))
}

fn MixedDay.trade(edit self) {
  for sent in @market.step() { @send(sent) }
}

fn MixedDay.trade_across_a_change_within_a_tick(edit self) {
  @links.stop_clock()
  for _ in 0..3 { @trade() }
  if @rng.chance(0.3) { @links.restart() } else { @links.change_link() }
  for _ in 0..3 { @trade() }
  @links.start_clock()
}

fn direction_of(sent: Sent) -> Direction {
  if sent.is_from_firm() { :outward } else { :inward }
}

fn MixedDay.send(edit self, sent: Sent) {
  (order, direction) = (sent.order, direction_of(sent))
  @traces.grow_to(order + 1, Trace {})
  @rows.grow_to(order + 1, [])
  is_lost = @loses_messages and sent.can_be_lost and @rng.chance(0.03)
  is_dropped = not is_lost and @links.can_drop() and @rng.chance(0.1)
  if is_dropped { _ = @links.send(direction, "35=0", can_be_lost: false) }
  second = @links.next_second()
  body = "{sent.fields}|60={timestamp(second)}"
  @traces[order].note(sent, second, @links.in_use())
  var late = Late { order, row: @rows[order].size, body, dropped: none }, places = List<Text>()
  if is_lost {
    @traces[order].lost_a_message = true
    @links.lose(direction)
  } else if is_dropped {
    @links.tick()
    late.dropped = @links.drop(direction, body)
  } else {
    places = @links.send(direction, body, can_be_lost: false)
  }

  @rows[order].push(TrueRow { sent, second, places })
  if is_dropped or @rng.chance(0.1) { @late.push(late) }
}

fn MixedDay.catch_up(edit self) {
  for late in replace(edit @late, []) {
    edit row = @rows[late.order][late.row]
    if late.dropped is some(dropped) {
      row.places.append(@links.resend(dropped))
    } else {
      direction = direction_of(row.sent)
      row.places.append(@links.send(direction, "{late.body}|97=Y", can_be_lost: false))

      // A repeat doesn't show when the numbers after it were sent, so an original follows it.
      _ = @links.send(direction, "35=0", can_be_lost: false)
    }
  }
}
