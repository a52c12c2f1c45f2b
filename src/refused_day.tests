// Plays a random day in which one request is sent several times, and some of those sendings are
// refused. It counts both as they happen, and calls nothing of the program's.
import random
import ./samples { timestamp }

pub table Request | fields: Str                      | refused_row: Str {
  new_order       | "35=D|11=R|55=ACME|38=100|44=10" | "rejected"
  amendment       | "35=G|11=R|41=A|38=200|44=11"    | "amendment R rejected"
  cancel          | "35=F|11=R|41=A"                 | "cancel R rejected"
}

data Sent { is_from_firm: Bool, session: Int, number: Int, second: Int, fields: Text }

pub type RefusedDay {
  rng: random.Rng,
  request: Request,
  is_copied: Bool,  // One session is on both links. Otherwise each link has its own.
  has_coarse_clock: Bool,
  second: Int = 0,
  numbers: [[Int; 2]; 2] = [[0, 0], [0, 0]],
  sent: List<Sent> = [],
  waiting: List<Sent> = [],
  pub readonly logs: [List<Text>; 2] = [[], []],
  pub readonly sendings: Int = 0,
  pub readonly refusals: List<Int> = [],  // For each, how many sendings came before it.
}

pub fn play(seed: u64, request: Request) -> RefusedDay {
  var rng = random.new(seed)
  var day = RefusedDay {
    request,
    is_copied: rng.chance(0.3),
    has_coarse_clock: rng.chance(0.3),
    rng,
  }

  for session in 0..day.session_count() {
    for is_from_firm in [true, false] { _ = day.send(is_from_firm, session, "35=A") }
  }

  if request is not :new_order {
    _ = day.send(true, 0, "35=D|11=A|55=ACME|38=100|44=10")
    _ = day.send(false, 0, "35=8|11=A|37=X|17=K|150=0")
  }

  day.send_request()
  for _ in 0..day.rng.below(10) {
    match day.rng.below(6) {
      0 => day.send_request()
      1 | 2 => day.resend()
      else => day.refuse()
    }
  }

  day
}

fn RefusedDay.session_count(self) -> Int {
  if @is_copied { 1 } else { 2 }
}

fn RefusedDay.send_request(edit self) {
  mark = if @sendings > 0 and @rng.chance(0.5) { "|97=Y" } else { "" }
  sent = @send(true, @rng.below(@session_count()), "{@request.fields}{mark}")
  @sendings += 1
  @waiting.push(sent)
  @sent.push(sent)
}

fn RefusedDay.refuse(edit self) {
  if @waiting.is_empty() { return }
  Sent { session, number, .. } = @waiting.remove(@rng.below(@waiting.size))
  ids = if @request is :new_order { "11=R" } else { "11=R|41=A" }
  fields = match @rng.below(4) {
    0 => "35=3|45={number}"
    1 => "35=j|45={number}|58=No {@refusals.size}"
    2 if @request is not :new_order => "35=9|{ids}"
    else => "35=8|{ids}|17=K{@refusals.size}|150=8|39=8"
  }

  // It has a tick of its own, as nothing else orders it among the other link's messages.
  @second += 1
  @sent.push(@send(false, session, fields))
  @second += 1
  @refusals.push(@sendings)
}

// A refusal may also be resent under a new number, which for a request would be another sending.
fn RefusedDay.resend(edit self) {
  first = copy @sent[@rng.below(@sent.size)]
  date = if @rng.chance(0.7) { "|122={timestamp(first.second)}" } else { "" }
  if not first.is_from_firm and @rng.chance(0.5) {
    _ = @send(false, first.session, "{first.fields}|97=Y{date}")
  } else {
    @second += 1
    @write(Sent { ..first, second: @second, fields: "{first.fields}|43=Y{date}" })
  }
}

fn RefusedDay.send(edit self, is_from_firm: Bool, session: Int, fields: Str) -> Sent {
  if not @has_coarse_clock and fields != "35=A" { @second += 1 }
  edit number = @numbers[session][Int(is_from_firm)]
  number += 1
  sent = Sent { is_from_firm, session, number, second: @second, fields }
  @write(sent)
  sent
}

// Within one tick, only their gateways tell two sessions' messages from one that's in both logs.
fn RefusedDay.write(edit self, sent: Sent) {
  gateway = if @has_coarse_clock { "GW{sent.session}" } else { "EXCH" }
  route = if sent.is_from_firm { "49=FIRM|56={gateway}" } else { "49={gateway}|56=FIRM" }
  text = "8=FIX.4.4|{route}|34={sent.number}|52={timestamp(sent.second)}|{sent.fields}|"
  for link in 0..2 {
    if @is_copied or link == sent.session { @logs[link].push(text) }
  }
}
