// Finds reports that overwrite each other, where nothing shows which of them came last.
import ./doubts { Doubt }
import ./events { Event, Link }
import ./fills { Ledger }
import ./link_order { LinkOrder }
import ./timing { Basis, Timing }

type Subject = terms | fill(id: Text)

pub type Ties {
  order: LinkOrder,
  timing: Timing,
  latest: Map<Subject, Event> = Map(),
  pub readonly doubts: List<Doubt> = [],
}
  claim @doubts.all(doubt => doubt is :unclear_order(_, _))

pub fn Ties.new(take order: LinkOrder, take timing: Timing) -> Ties { Ties { order, timing } }

// Takes one order's events as they were arranged, each with the fills so far.
pub fn Ties.add(edit self, event: Event, ledger: Ledger) {
  subject = overwritten_by(event, ledger) else return
  earlier = @latest.put(subject, event) else return
  if is_tied(earlier, event, @timing)
      and not builds_on(event, earlier)
      and not @order.shows(earlier, event) {
    @doubts.push(:unclear_order(earlier.stamp.place, event.stamp.place))
  }
}

fn overwritten_by(event: Event, ledger: Ledger) -> Subject? {
  :report(report) = event.action else return none
  match report.effect {
    :replaced | :restated => :terms
    :execution(:correction(_, target, _)) => :fill(ledger.fill_id(target))
    else => none
  }
}

// The clock doesn't separate them, and they came by different ways.
fn is_tied(a: Event, b: Event, timing: Timing) -> Bool {
  (not (timing.shows(a, b) or timing.shows(b, a)) or not b.has_own_time)
    and way(a, timing) != way(b, timing)
}

fn way(event: Event, timing: Timing) -> (Link, Basis?) {
  (event.stamp.place.link, if event.stamp.keeps_place() { none } else { timing.basis(event) })
}

// Whether their identifiers show that `later` is the later.
fn builds_on(later: Event, earlier: Event) -> Bool {
  (:report(first), :report(second)) = (earlier.action, later.action) else return false
  match (first.effect, second.effect) {
    (:execution(:correction(id, _, _)), :execution(:correction(_, target, _))) => target == id
    (_, :replaced) => later.previous_id == earlier.id
    (:replaced, _) => later.id == earlier.id
    else => false
  }
}
