// Plays a random day of moves between the links, restarts and losses. It notes each loss as it
// happens, and calls nothing of the program's.
import random
import ./samples { timestamp }

pub type Layout =
  | moving    // One session, on one link at a time.
  | copied    // One session, on both links at once.
  | separate  // A session on each link.

// Times are in seconds. A gap lies between the messages that were sent at `from` and `until`.
pub data TrueGap { description: Text, from: Int, until: Int }
pub data Span { order: Text, start: Int, end: Int? = none, reported: Seen }

// The second in which a message was first sent, and the first line that has it.
pub data Seen { second: Int, place: Text }

// A message that was logged. `side` counts its session's restarts so far.
data Logged { seen: Seen, direction: Direction, link: Int, counter: Int, side: Int, body: Text }

pub table Direction | sender: Str | receiver: Str {
  outward           | "FIRM"      | "EXCH"
  inward            | "EXCH"      | "FIRM"
}

// One direction of one session: its last number, and the last that was logged.
data Counter {
  sent: Int = 0,
  logged: Int = 0,
  logged_at: Int = 0,
  began_at: Int = 0,
  restarts: Int = 0,
  resent_at: Int = 0,  // When it last resent one of its own numbers.
}

// A message that didn't arrive, and is to be resent under its number.
pub data Dropped { direction: Direction, link: Int, number: Int, second: Int, body: Text }

pub type NumberedDay {
  rng: random.Rng,
  layout: Layout,
  loss_rate: F64 = 0.0,
  link: Int = 0,
  second: Int = 0,
  is_clock_stopped: Bool = false,
  counters: [Counter; 4] = [Counter {}; 4],
  logged: List<Logged> = [],
  pub readonly logs: [List<Text>; 2] = [[], []],
  pub readonly gaps: List<TrueGap> = [],  // Only those that a later number shows.
  pub readonly orders: List<Span> = [],
}

pub fn NumberedDay.new(seed: u64, layout: Layout, loses_messages: Bool) -> NumberedDay {
  var day = NumberedDay { rng: random.new(seed), layout }
  day.link = day.rng.below(2)
  if day.rng.chance(0.5) { day.begin_midway() }
  day.show_layout()
  if loses_messages { day.loss_rate = 0.15 }
  day
}

// These orders lose no messages of their own, so only a gap can make one uncertain.
pub fn play(seed: u64, layout: Layout, loses_messages: Bool) -> NumberedDay {
  var day = NumberedDay.new(seed, layout, loses_messages)
  for _ in 0..day.rng.below(80) {
    match day.rng.below(12) {
      0 => day.restart()
      1 | 2 => day.change_link()
      3 | 4 => day.place_order()
      5 | 6 => day.fill_order()
      7 => day.change_link_within_a_tick()
      8 => day.drop_and_resend(Direction.all[day.rng.below(2)])
      else => _ = day.send(Direction.all[day.rng.below(2)], "35=0")
    }
  }

  day
}

// Sessions log out, start again and fall silent, while the exchange tells of some of the orders.
pub fn play_outages(seed: u64, layout: Layout) -> NumberedDay {
  var day = NumberedDay.new(seed, layout, loses_messages: false)
  for _ in 0..day.rng.below(25) {
    match day.rng.below(12) {
      0 => day.restart()
      1 => day.log_out()
      2 | 3 => day.change_link()
      4 | 5 | 6 => day.place_order()
      7 => day.fill_order()
      8 => day.second += day.rng.between(55, 60)
      else => day.mention_order()
    }
  }

  day
}

fn NumberedDay.log_out(edit self) {
  for direction in Direction.all { _ = @send(direction, "35=5") }
  if @rng.chance(0.5) { @restart() } else { @change_link() }
}

// Only the status report is news of the order.
fn NumberedDay.mention_order(edit self) {
  if @orders.is_empty() { return }
  at = @rng.below(@orders.size)
  Span { order, start, .. } = copy @orders[at]
  match @rng.below(3) {
    0 => @orders[at].reported = @report("11={order}|150=I")
    1 => {
      marks = ["", "|122={timestamp(start + 1)}"]
      _ = @report("11={order}|150=0|97=Y{marks[@rng.below(2)]}")
      _ = @send(:inward, "35=0")
    }
    else => {
      ids = "11=R{@second}|41={order}"
      _ = @send(:outward, "35=F|{ids}")
      _ = @send(:inward, "35=9|{ids}")
    }
  }
}

// The numbers of two sessions may overlap, or be far apart.
fn NumberedDay.begin_midway(edit self) {
  spread = if @rng.chance(0.5) { 10 } else { 10_000 }
  for at in 0..@counters.size {
    sent = @rng.below(spread)
    @counters[at] = Counter { sent, logged: sent }
  }
}

// Some logs fit either one session or two, so each day begins with enough to settle it.
fn NumberedDay.show_layout(edit self) {
  for _ in 0..4 {
    @link = 1 - @link
    if @layout == :moving or @rng.chance(0.5) { @log_on() }
    for direction in Direction.all { _ = @send(direction, "35=0") }
  }
}

pub fn NumberedDay.change_link(edit self) {
  @link = 1 - @link
  if @rng.chance(0.3) { return @restart() }
  if @layout == :moving or @rng.chance(0.3) { @log_on() }
}

fn NumberedDay.change_link_within_a_tick(edit self) {
  @stop_clock()
  @change_link()
  @start_clock()
}

// What's sent until the clock starts again is in one tick, which begins with heartbeats.
pub fn NumberedDay.stop_clock(edit self) {
  @second += 1
  @is_clock_stopped = true
  for direction in Direction.all { _ = @send(direction, "35=0") }
}

pub fn NumberedDay.start_clock(edit self) { @is_clock_stopped = false }

pub fn NumberedDay.next_second(self) -> Int { @second + Int(not @is_clock_stopped) }

pub fn NumberedDay.tick(edit self) { @second = @next_second() }

// The resend may come on the other link, or after a restart.
fn NumberedDay.drop_and_resend(edit self, direction: Direction) {
  _ = @send(direction, "35=0", can_be_lost: false)
  dropped = @drop(direction, "35=0")
  if @layout != :separate { @change_link() } else if @rng.chance(0.3) { @restart() }
  _ = @resend(dropped)
}

// A resend's time can't show its side of a restart in the same tick, as NOTES.md says.
pub fn NumberedDay.can_drop(self) -> Bool { not @is_clock_stopped }

// The message before it has to have arrived.
pub fn NumberedDay.drop(edit self, direction: Direction, body: Str) -> Dropped {
  at = @counter_of(direction)
  @counters[at].sent += 1
  @counters[at].logged += 1
  dropped = Dropped { direction, link: @link, number: @counters[at].sent, second: @second, body }
  _ = @send(direction, "35=0", can_be_lost: false)
  dropped
}

pub fn NumberedDay.resend(edit self, dropped: Dropped) -> List<Text> {
  if @layout == :separate { @link = dropped.link }
  Dropped { direction, number, second, body, .. } = dropped
  at = @counter_of(direction)
  if second >= @counters[at].began_at { @counters[at].resent_at = @second }
  @write(direction, number, "{body}|43=Y|122={timestamp(second)}")
}

// A later number always shows this loss, on the other link if the session moves.
pub fn NumberedDay.lose(edit self, direction: Direction) {
  @tick()
  @counters[@counter_of(direction)].sent += 1
  if @layout == :moving and not @is_clock_stopped and @rng.chance(0.3) {
    @link = 1 - @link
    @log_on()
  }

  _ = @send(direction, "35=0", can_be_lost: false)
}

fn NumberedDay.log_on(edit self) {
  for direction in Direction.all { _ = @send(direction, "35=A") }
}

// One side's logon may be lost, if the next number is one that had been reached, and so shows it.
pub fn NumberedDay.restart(edit self) {
  unlucky = Direction.all[@rng.below(2)]
  loses_logon = @counters[@counter_of(unlucky)].logged >= 2 and @rng.chance(2.0 * @loss_rate)
  for direction in Direction.all {
    at = @counter_of(direction)
    is_lost = loses_logon and direction == unlucky
    logged_at = max(@counters[at].logged_at, @counters[at].resent_at)
    restarts = @counters[at].restarts + 1
    @counters[at] = Counter { sent: Int(is_lost), logged_at, began_at: @second, restarts }
    if not is_lost { _ = @send(direction, "35=A", can_be_lost: false) }
  }

  if loses_logon {
    @second += 1
    _ = @send(unlucky, "35=0", can_be_lost: false)
  }
}

fn NumberedDay.place_order(edit self) {
  order = "C{@orders.size}"
  _ = @send(:outward, "35=D|11={order}|38=5", can_be_lost: false)
  start = @second
  reported = @report("11={order}|150=0")
  @orders.push(Span { order, start, reported })
}

fn NumberedDay.report(edit self, fields: Str) -> Seen {
  places = @send(:inward, "35=8|{fields}", can_be_lost: false)
  Seen { second: @second, place: places[0] }
}

fn NumberedDay.fill_order(edit self) {
  at = @orders.find_where(span => span.end is none) else return
  _ = @send(:inward, "35=8|11={@orders[at].order}|150=F|17=E{at}|32=5|31=10", can_be_lost: false)
  @orders[at].end = @second
}

fn NumberedDay.counter_of(self, direction: Direction) -> Int {
  Int(direction) + if @layout == :separate { 2 * @link } else { 0 }
}

// Which message a number stands for: its session, that session's restarts so far, and the number.
pub data Numbered { counter: Int, side: Int, number: Int }

pub fn NumberedDay.last_from_firm(self) -> Numbered {
  counter = @counter_of(:outward)
  Numbered { counter, side: @counters[counter].restarts, number: @counters[counter].sent }
}

// Returns the places of its copies, of which there are none if it was lost.
pub fn NumberedDay.send(
  edit self,
  direction: Direction,
  body: Str,
  can_be_lost: Bool = true,
) -> List<Text> {
  at = @counter_of(direction)
  @tick()
  @counters[at].sent += 1
  if can_be_lost and @rng.chance(@loss_rate) { return [] }

  Counter { sent, logged, logged_at, .. } = @counters[at]
  places = @write(direction, sent, body)
  @counters[at] = Counter { ..@counters[at], logged: sent, logged_at: @second }
  (first, last) = (logged + 1, sent - 1)
  if first > last { return places }
  numbers = if first == last { "message {first}" } else { "messages {first} to {last}" }
  description = "{numbers} from {direction.sender} to {direction.receiver}, before {places[0]}"
  @gaps.push(TrueGap { description, from: logged_at, until: @second })
  places
}

pub fn NumberedDay.in_use(self) -> List<Int> {
  if @layout == :copied { [0, 1] } else { [@link] }
}

fn NumberedDay.write(edit self, direction: Direction, number: Int, body: Str) -> List<Text> {
  header = "49={direction.sender}|56={direction.receiver}|34={number}|52={timestamp(@second)}"
  for link in @in_use() { @logs[link].push("8=FIX.4.4|{header}|{body}|") }
  places =
    @in_use().map(link => "{if link == 0 { "microwave" } else { "fiber" }}:{@logs[link].size}")
  (seen, counter) = (Seen { second: @second, place: places[0] }, @counter_of(direction))
  @logged.push(Logged {
    seen,
    direction,
    link: @link,
    counter,
    side: @counters[counter].restarts,
    body,
  })

  places
}

// Whether a session breaks off at that message, in the words of README.md.
fn NumberedDay.breaks_off_at(self, at: Int) -> Bool {
  last = @logged[at]
  if last.direction != :inward or last.body == "35=5" { return false }
  if @logged[at + 1..].first_where(next => next.counter == last.counter) is some(next) {
    return next.side != last.side
  }

  @logged.any(other => {
    wait = if other.body == "35=A" { 0 } else { 60 }
    other.direction == :inward
      and other.counter != last.counter
      and other.seen.second > last.seen.second + wait
  })
}

// Where a session first breaks off, from an order's last report on. Within one tick, nothing shows
// the order of two sessions' messages, so microwave's break is named.
pub fn NumberedDay.first_break_since(self, report: Seen) -> Text? {
  position = @logged.find_where(each => each.seen.place == report.place) else panic("it was logged")
  var found = List<Logged>()
  for at, last in @logged {
    is_earlier = last.seen.second < report.second
      or (last.seen.second == report.second
        and at < position
        and (@layout != :separate or last.link == @logged[position].link))
    if not is_earlier and @breaks_off_at(at) { found.push(last) }
  }

  (try found.min_by(
    last => (last.seen.second, if @layout == :separate { last.link } else { 0 })
  )).seen.place
}
