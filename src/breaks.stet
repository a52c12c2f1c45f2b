// Finds where a session broke off. No number can show what was lost after that.
import ./events { Link, Place }
import ./messages { Message }
import ./numbering { Run }
import ./restarts { Stretch }
import ./silence { Break }
import ./values { Time }

const silent_seconds = 60  // After this long, any message in another session shows a break.

// What the sender did in one run.
pub data Activity {
  follows_restart: Bool,
  last: Place,
  last_sent: Time,
  logged_out: Bool,                              // Whether the last message is a Logout.
  first_lines: [Int; 2] = [Int.max_value(); 2],  // On each link.
  latest: Time,
  latest_logon: Time = values.earliest,
  is_exchange: Bool? = none,  // Only messages about orders show this.
}

pub fn Activity.of(stretch: Stretch, follows_restart: Bool) -> Activity {
  last: read Message = stretch.newest else panic("no stretch is empty")
  var activity = Activity {
    follows_restart,
    last: last.stamp.place,
    last_sent: last.stamp.transmitted,
    logged_out: last.body is :logout,
    latest: last.stamp.transmitted,
  }

  for message in stretch.messages { activity.add(message) }
  activity
}

fn Activity.add(edit self, message: Message) {
  Place { link, line } = message.stamp.place
  @first_lines[Int(link)] = min(@first_lines[Int(link)], line)
  @latest = max(@latest, message.stamp.transmitted)
  if message.body is :logon {
    @latest_logon = max(@latest_logon, message.stamp.transmitted)
  }

  :event(event) = message.body else return
  if event.kind is :execution_report or event.action is :change_refusal { @is_exchange = true }
  if event.is_usable_request() and @is_exchange is none { @is_exchange = false }
}

// Takes each session's runs together and in order, as sessions.runs gives them.
pub fn find(runs: [Run]) -> List<Break> {
  is_exchange = roles(runs)
  var found = List<Break>(), ends = List<Activity>()
  for run in runs {
    if is_exchange.get(run.route.sender) != true { continue }
    var end = run.activity
    if end.follows_restart {
      earlier = ends.pop() else panic("a restart follows a run")
      if not earlier.logged_out { found.push(earlier.as_break(next: end)) }
      end.latest = max(end.latest, earlier.latest)
      end.latest_logon = max(end.latest_logon, earlier.latest_logon)
    }

    ends.push(end)
  }

  found + for_good(ends)
}

// The sessions that fell silent while another went on. Each has the latest times of all its runs.
fn for_good(ends: [Activity]) -> List<Break> {
  by_logon = ends.sorted_by(end => end.latest_logon)
  by_message = ends.sorted_by(end => end.latest)
  var found = List<Break>()
  for end in ends {
    logon = (by_logon.last_where(other => other.last != end.last) else continue).latest_logon
    message = (by_message.last_where(other => other.last != end.last) else continue).latest
    is_overtaken = logon > end.last_sent or message.is_over(silent_seconds, after: end.last_sent)
    if is_overtaken and not end.logged_out { found.push(end.as_break(next: none)) }
  }

  found
}

fn Activity.as_break(self, next: Activity?) -> Break {
  other = @last.link.other()
  next_line = if next is some(run) { run.first_lines[Int(other)] } else { Int.max_value() }
  Break { place: @last, time: @last_sent, next_line }
}

// Whether each sender is the exchange. If neither party to a session is known from messages about
// orders, the firm is the one that's seen first, since it logs on first.
fn roles(runs: [Run]) -> Map<Text, Bool> {
  var is_exchange = Map<Text, Bool>()
  for run in runs {
    if run.activity.is_exchange is some(role) and is_exchange.get(run.route.sender) != true {
      is_exchange[run.route.sender] = role
    }
  }

  for run in runs {
    if is_exchange.has(run.route.sender) { continue }
    is_exchange[run.route.sender] = is_exchange.get(run.route.receiver) == false
  }

  is_exchange
}
