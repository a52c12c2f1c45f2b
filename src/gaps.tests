import ./samples { at, line }

fn gaps_in(microwave: [Text], fiber: [Text] = []) -> List<Gap> {
  var first = LinkLog.new(:microwave), second = LinkLog.new(:fiber)
  for text in microwave { first.add_line(text) }
  for text in fiber { second.add_line(text) }
  find(first, second)
}

fn beat(number: Int) -> Text { line(number, number, "35=0") }

const garbled: Text = "8=FIX.4.4|9=60|35=8|32=1"

test "a garbled message is a gap unless it's resent" {
  log = [beat(1), garbled, beat(3)]
  expect gaps_in(log) == [
    Gap {
      description: "message 2 from EXCH to FIRM, before microwave:3",
      from: at(1),
      until: at(3),
    },
  ]
  expect gaps_in(log + [line(2, 4, "35=0|43=Y")]).is_empty()
}

test "a garbled line is a gap where the numbers can't show a loss" {
  description = "the unreadable line at microwave:2"
  expect gaps_in([beat(1), garbled]) == [Gap { description, from: at(1), until: at(1) }]
  expect gaps_in([beat(1), garbled, line(1, 9, "35=A")])
    == [Gap { description, from: at(1), until: at(9) }]
  expect gaps_in(["", garbled, beat(7)]) == [Gap { description, from: at(7), until: at(7) }]
  expect gaps_in(["", garbled])
    == [Gap { description, from: values.earliest, until: values.latest }]
}

test "a banner before the first number loses nothing" {
  expect gaps_in(["session started", beat(1), beat(2)]).is_empty()
}

test "a line that's cut off by the rain may be resent on fiber" {
  expect gaps_in([beat(1), garbled], [line(3, 3, "35=A"), line(2, 4, "35=0|43=Y")]).is_empty()
}

fn is_touched(from: Int, until: Int, start: Int, end: Int) -> Bool {
  gap = Gap { description: "", from: at(from), until: at(until) }
  first_during([gap], Lifetime { start: at(start), end: at(end) }) is not none
}

test "the orders just outside a gap are clear of it, if the clock can tell" {
  expect is_touched(3, 5, 3, 5) and is_touched(3, 5, 4, 4) and is_touched(3, 5, 0, 4)
  expect not is_touched(3, 5, 0, 3) and not is_touched(3, 5, 5, 9)
  expect is_touched(3, 3, 0, 3) and is_touched(3, 3, 3, 9)
}
