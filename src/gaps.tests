import ./events { Link }
import ./samples { at, from_firm, line, link_logs }
import ./sessions

fn gaps_in(microwave: [Text], fiber: [Text] = []) -> List<Gap> {
  (first, second) = link_logs(microwave, fiber)
  find(first, second, sessions.runs(first.messages, second.messages)).gaps
}

fn beat(number: Int) -> Text { line(number, number, "35=0") }

fn place(number: Int) -> Place { Place { link: :microwave, line: number } }

const garbled: Text = "8=FIX.4.4|9=60|35=8|32=1"

test "a garbled message is a gap unless it's resent" {
  log = [beat(1), garbled, beat(3)]
  expect gaps_in(log) == [
    Gap {
      description: "message 2 from EXCH to FIRM, before microwave:3",
      from: at(1),
      until: at(3),
      after: place(1),
      before: place(3),
    },
  ]
  expect gaps_in(log + [line(2, 4, "35=0|43=Y")]).is_empty()
}

test "a garbled line is a gap where the numbers can't show a loss" {
  description = "the unreadable line at microwave:2"
  expect gaps_in([beat(1), garbled]) == [Gap { description, from: at(1), until: at(1) }]
  expect gaps_in([beat(1), garbled, line(1, 9, "35=A")])
    == [Gap { description, from: at(1), until: at(9) }]
  expect gaps_in(["", garbled, beat(7)]) == [Gap { description, from: at(7), until: at(7) }]
  expect gaps_in(["", garbled])
    == [Gap { description, from: values.earliest, until: values.latest }]
}

test "a banner before the first number loses nothing" {
  expect gaps_in(["session started", beat(1), beat(2)]).is_empty()
  expect gaps_in([beat(1), beat(2)], ["session started", line(1, 5, "35=A")]).is_empty()
}

test "a line that's cut off by the rain may be resent on fiber" {
  expect gaps_in([beat(1), garbled], [line(3, 3, "35=A"), line(2, 4, "35=0|43=Y")]).is_empty()
}

test "a lost logon is a gap from the last message before the restart, on either link" {
  (before, after) = ([beat(1), beat(3)], [from_firm(1, 8, "35=A"), line(2, 9, "35=0")])
  found = each(gaps_in(before[..] + after[..]), gaps_in(before, after))
  expect found.map(gap => (gap.from, gap.until)) == [(at(1), at(3)), (at(3), at(9))]
}

test "a reset isn't taken for the answer to an earlier logon" {
  log = [beat(1), line(3, 3, "35=A"), from_firm(1, 8, "35=A"), line(2, 9, "35=0")]
  expect gaps_in(log).map(gap => gap.until) == [at(3), at(9)]
}

// Heartbeats from a session on each link. Each turn is a link, and whether the firm is sending.
fn side_by_side(turns: [(Link, Bool)], higher: Link, lost: Int?) -> List<Gap> {
  var lines: [List<Text>; 2] = [[], []]
  for second, (link, is_from_firm) in turns {
    if lost == second { continue }
    start = if link == higher { 9000 } else { 400 }
    number = start + turns[..second].count(turn => turn == turns[second])
    text = if is_from_firm {
      from_firm(number, second, "35=0")
    } else {
      line(number, second, "35=0")
    }

    lines[Int(link)].push(text)
  }

  gaps_in(lines[0], lines[1])
}

test "once either direction counts side by side, only a session's own losses are gaps" (
  more: List<(Link, Bool)>,
) {
  (first, second) = each((Link.microwave, Link.fiber), (Link.fiber, Link.microwave))
  (higher, is_from_firm) = (each(Link.all), each(false, true))
  turns = [first, second, first, first].map(link => (link, is_from_firm)) + more.first_items(50)
  expect side_by_side(turns, higher, lost: none).is_empty()
  expect side_by_side(turns, higher, lost: 2).map(gap => (gap.from, gap.until)) == [(at(0), at(3))]
}

test "a link that begins lower, with no logon, has a session of its own" {
  expect gaps_in([line(9000, 1, "35=0")], [line(400, 2, "35=0")]).is_empty()
}

// The gap is from second 3 to second 5, between lines 10 and 11.
fn is_touched(start: Int, end: Int, first: Int = 1, last: Int = 20) -> Bool {
  gap = Gap { description: "", from: at(3), until: at(5), after: place(10), before: place(11) }
  life = Lifetime { start: at(start), end: at(end), first: place(first), last: place(last) }
  Index.new([gap]).first_during(life) is not none
}

test "an order that shares even one tick with a gap is touched by it" {
  expect is_touched(3, 5) and is_touched(4, 4) and is_touched(0, 3) and is_touched(5, 9)
  expect not is_touched(0, 2) and not is_touched(6, 9)
}

test "an order that ends just before a gap, or begins just after it, is clear" {
  expect not is_touched(0, 3, last: 10) and not is_touched(5, 9, first: 11)
  expect is_touched(3, 5, first: 10, last: 11)
}

test "a garbled logon is a gap, though the next number follows on from before its restart" {
  log = [line(1, 1, "35=A"), line(1, 5, "35=A|10=999"), line(2, 6, "35=0")]
  expect gaps_in(log).map(gap => (gap.from, gap.until)) == [(at(1), at(6))]
}

test "a garbled line is a gap, if only a resend of a lower number follows it" {
  log = [beat(1), beat(3), garbled, line(2, 9, "35=0|43=Y|122=20270108-09:30:02")]
  expect gaps_in(log).map(gap => gap.description) == ["the unreadable line at microwave:3"]
}
