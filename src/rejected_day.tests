// Plays a random day of moves and restarts, in which the exchange rejects messages of any type. It
// notes which order each reject is truly about, and calls nothing of the program's.
import random
import ./numbered_day { Dropped, Layout, NumberedDay, Numbered }
import ./samples { timestamp }

// An order, and the links that carried it.
data Placed { order: Int, links: List<Int> }

// `is_shown` says that some log has both this reject's original and its order.
data Reject { body: Text, second: Int, about: Placed?, is_shown: Bool, dropped: Dropped? = none }

pub type RejectedDay {
  rng: random.Rng,
  placed: Map<Numbered, Placed> = Map(),
  rejects: List<Reject> = [],  // Those that haven't been resent.
  pub readonly links: NumberedDay,
  pub readonly rejected_at: List<List<Text>> = [],  // The lines that reject each order, C0 and on.
}

pub fn play(seed: u64, layout: Layout) -> RejectedDay {
  var rng = random.new(seed)
  var day = RejectedDay { links: NumberedDay.new(rng.next(), layout, loses_messages: false), rng }
  for _ in 0..day.rng.below(60) {
    match day.rng.below(12) {
      0 => day.links.restart()
      1 | 2 => day.links.change_link()
      3 | 4 | 5 => day.place_order()
      6 => _ = day.links.send(:outward, ["35=0", "35=H|11=C0"][day.rng.below(2)])
      7 | 8 => day.resend()
      else => day.reject()
    }
  }

  day
}

fn RejectedDay.place_order(edit self) {
  order = @rejected_at.size
  _ = @links.send(:outward, "35=D|11=C{order}|38=5")
  @placed[@links.last_from_firm()] = Placed { order, links: @links.in_use() }
  @rejected_at.push([])
}

// The message may have been on the other link, or before the logs began.
fn RejectedDay.reject(edit self) {
  last = @links.last_from_firm()
  number = max(1, last.number - @rng.below(4))
  var reject = Reject {
    body: "35=3|45={number}|58=No {@links.next_second()}",
    second: @links.next_second(),
    about: @placed.get(Numbered { ..last, number }),
    is_shown: false,
  }

  if @rng.chance(0.2) {
    _ = @links.send(:inward, "35=0")
    @links.tick()
    reject.dropped = @links.drop(:inward, reject.body)
  } else {
    reject.is_shown = @is_in_reach(reject)
    places = @links.send(:inward, reject.body)
    if reject.is_shown { @note(reject, places) }
  }

  @rejects.push(reject)
}

fn RejectedDay.resend(edit self) {
  if @rejects.is_empty() { return }
  reject = @rejects.remove(@rng.below(@rejects.size))
  is_dated = reject.dropped is not none or @rng.chance(0.5)
  places = if reject.dropped is some(dropped) {
    @links.resend(dropped)
  } else {
    date = if is_dated { "|122={timestamp(reject.second)}" } else { "" }
    @links.send(:inward, "{reject.body}|97=Y{date}")
  }

  if reject.is_shown or (is_dated and @is_in_reach(reject)) { @note(reject, places) }
}

// Whether the log that's being written has the order.
fn RejectedDay.is_in_reach(self, reject: Reject) -> Bool {
  reject.about is some(placed) and placed.links == @links.in_use()
}

fn RejectedDay.note(edit self, reject: Reject, places: [Text]) {
  if reject.about is some(placed) { @rejected_at[placed.order].extend(places) }
}
