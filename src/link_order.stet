// The order in which each link shows one order's reports, counting the copies that it carried.
import ./events { Event, Link, Place, Stamp }
import ./steps { Step }
import ./values { Time }

// A step is known by the place of its first copy.
pub type LinkOrder { positions: Map<(Place, Link), Int> }

// A step's first copy, and the one that a link carried.
data Sighting { first: Stamp, stamp: Stamp, time: Time, falls: Int = 0 }

pub fn LinkOrder.of(steps: [Step], with_rejects: Bool = false) -> LinkOrder {
  var positions = Map<(Place, Link), Int>()
  for link in Link.all {
    var count = 0, newest = values.earliest
    for seen in as_sent(steps.filter_map(step => sighting(step, link, with_rejects))) {
      // A copy that comes after newer reports is a repeat, whether or not it says so.
      if seen.first.sent < newest <= seen.stamp.sent { continue }
      newest = max(newest, seen.first.sent)
      positions[(seen.first.place, link)] = count
      count += 1
    }
  }

  LinkOrder { positions }
}

// How many of the order's reports come before this one, if the link has it in its place.
pub fn LinkOrder.position(self, event: Event, link: Link) -> Int? {
  @positions.get((event.stamp.place, link))
}

// A link that has the report in its place, which is its own if that will do.
pub fn LinkOrder.link_for(self, event: Event) -> Link? {
  own = event.stamp.place.link
  if @position(event, own) is not none { return own }
  try Link.all.first_where(link => @position(event, link) is not none)
}

pub fn LinkOrder.shows(self, earlier: Event, later: Event) -> Bool {
  Link.all.any(link => {
    @position(earlier, link) is some(a) and @position(later, link) is some(b) and a < b
  })
}

fn sighting(step: Step, link: Link, with_rejects: Bool) -> Sighting? {
  if step.event.kind is :reject and not with_rejects { return none }
  if step.event.is_usable_request() or may_be_another(step, link) { return none }
  events = step.events()
  stamp = (try events.first_where(event => is_in_place(event.stamp, link))).stamp
  Sighting { first: step.event.stamp, stamp, time: stamp.sent }
}

// Status reports that look alike are one step. If the other link has more of them, this link's
// first may not be the first.
fn may_be_another(step: Step, link: Link) -> Bool {
  :report(report) = step.event.action else return false
  report.effect is :status
    and Link.all.any(other => originals(step, other) > originals(step, link) > 0)
}

fn originals(step: Step, link: Link) -> Int {
  step.events().count(event => event.stamp.place.link == link and not event.stamp.is_resend())
}

fn is_in_place(stamp: Stamp, link: Link) -> Bool {
  stamp.place.link == link and stamp.keeps_place()
}

fn as_sent(take sightings: List<Sighting>) -> List<Sighting> {
  steady_clock(edit sightings)
  count_falls(edit sightings)
  sightings.sort_by(seen => (seen.time, seen.falls, seen.stamp.number))
  sightings
}

// Where the lines and the numbers both go up, a clock that was set back doesn't count.
fn steady_clock(edit sightings: List<Sighting>) {
  sightings.sort_by(seen => seen.stamp.place.line)
  var time = values.earliest, previous = 0
  for edit seen in sightings {
    if seen.stamp.is_resend() { continue }
    if seen.stamp.number > previous { seen.time = max(seen.time, time) }
    (time, previous) = (seen.time, seen.stamp.number)
  }
}

// A link's numbers may start again within one tick, so this counts how often they have fallen. A
// resend counts as the last of its tick.
fn count_falls(edit sightings: List<Sighting>) {
  sightings.sort_by(seen => (seen.time, seen.stamp.is_resend(), seen.stamp.place.line))
  var falls = 0, previous = 0
  for edit seen in sightings {
    if not seen.stamp.is_resend() {
      if seen.stamp.number <= previous { falls += 1 }
      previous = seen.stamp.number
    }

    seen.falls = falls
  }
}
