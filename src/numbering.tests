import ./samples { at, message }
import ./sessions

// Each message is its number, its time in seconds and its fields.
type Sent = (Int, Int, Str)

fn holes(microwave: [Sent], fiber: [Sent] = []) -> List<Hole> {
  sessions.runs(
    microwave.map(((number, second, body)) => message(:microwave, number, second, body)),
    fiber.map(((number, second, body)) => message(:fiber, number, second, body)),
  ).flat_map(run => run.holes)
}

fn missing(microwave: [Sent], fiber: [Sent] = []) -> List<(Int, Int)> {
  holes(microwave, fiber).map(hole => (hole.first, hole.last))
}

const beat = "35=0"
const logon = "35=A"

test "a hole is dated by the originals on each side, and not by resends" {
  found = holes([(1, 1, beat), (5, 5, beat), (2, 8, "35=0|43=Y"), (4, 9, "35=0|43=Y")])
  expect found.map(hole => (hole.first, hole.last, hole.from, hole.until)) == [(3, 3, at(1), at(5))]
}

test "a gap fill closes a hole, and a reset doesn't" {
  expect missing([(1, 1, beat), (5, 5, beat), (2, 6, "35=4|43=Y|123=Y|36=5")]).is_empty()
  expect missing([(1, 1, beat), (2, 2, "35=4|36=5"), (5, 5, beat)]) == [(3, 4)]
}

test "each direction has its own numbers" {
  expect missing([(1, 1, beat), (2, 2, "35=D|11=A"), (3, 3, beat)]) == [(2, 2)]
}

test "numbers from before a restart don't hide a hole after it" {
  before: List<Sent> = [(1, 1, logon), (2, 2, beat), (3, 3, beat)]
  expect missing(before + [(1, 4, logon), (2, 5, beat)]).is_empty()
  expect missing(before + [(1, 4, logon), (3, 5, beat)]) == [(2, 2)]
  expect missing(before + [(2, 5, beat)]) == [(1, 1)]
}

test "a log may start in mid-session, and repeat its lines" {
  expect missing([(70, 1, beat), (71, 2, beat), (70, 1, beat), (1, 3, logon)]).is_empty()
}

test "a line that's repeated after a restart neither fills a hole nor makes one" {
  log: List<Sent> = [(1, 1, logon), (2, 2, beat), (1, 4, logon), (2, 2, beat), (3, 6, beat)]
  expect missing(log) == [(2, 2)]
}

test "a session that moves between the links is followed" {
  microwave: List<Sent> = [(1, 1, logon), (2, 2, beat), (5, 5, logon)]
  expect missing(microwave, [(3, 3, logon), (4, 4, beat)]).is_empty()
  expect missing(microwave, [(4, 4, logon)]) == [(3, 3)]
}

test "a copy on the other link closes a hole, but another session's number doesn't" {
  microwave: List<Sent> = [(1, 1, logon), (3, 3, beat)]
  expect missing(microwave, [(1, 1, logon), (2, 2, beat)]).is_empty()
  expect missing(microwave, [(1, 2, logon), (2, 2, beat)]) == [(2, 2)]
}

test "another session's resends close no hole" {
  resends: List<Sent> = [(71, 4, "35=9|11=A|97=Y"), (72, 5, "35=9|11=B|97=Y")]
  expect missing([(70, 1, beat), (72, 3, beat)], resends) == [(71, 71)]
}

test "a session is followed to a link whose clock is behind" {
  microwave: List<Sent> = [(1, 1, logon), (2, 5, beat), (5, 9, logon)]
  expect missing(microwave, [(3, 3, logon), (4, 4, beat)]).is_empty()
}

test "a session that starts again on fiber may move back to microwave" {
  fiber: List<Sent> = [(1, 3, logon), (2, 4, beat), (3, 5, beat)]
  expect missing([(1, 1, logon), (2, 2, beat), (4, 6, logon)], fiber).is_empty()
  expect missing([(1, 1, logon), (2, 2, beat), (5, 6, logon)], fiber) == [(4, 4)]
}

test "one number that fits its own link may be chance, and hides no hole" {
  expect missing([(1, 1, logon), (2, 2, beat), (3, 6, logon)], [(1, 3, logon)]) == [(2, 2)]
}

test "links that each take up their own numbers again have a session each" {
  microwave: List<Sent> = [(1, 1, logon), (2, 2, beat), (3, 4, logon)]
  expect missing(microwave, [(1, 3, logon), (2, 5, logon)]).is_empty()
}

test "a link that comes back far past the other's numbers, and near its own, has its own session" {
  fiber: List<Sent> = [(1, 3, logon), (2, 4, beat)]
  expect missing([(70, 1, beat), (71, 6, logon)], fiber).is_empty()
  expect missing([(70, 1, beat), (72, 6, logon)], fiber) == [(71, 71)]
}

test "a resend stays on the side of a restart where it was first sent" {
  log: List<Sent> = [(1, 1, logon), (3, 3, beat), (1, 4, logon), (3, 6, beat)]
  before = holes(log + [(2, 7, "35=0|43=Y|122=20270108-09:30:02")])
  after = holes(log + [(2, 7, each("35=0|43=Y|122=20270108-09:30:05", "35=0|43=Y"))])
  expect before.map(hole => hole.until) == [at(6)]
  expect after.map(hole => hole.until) == [at(3)]
}

test "a session may move and start again within one tick" {
  expect missing([(1, 5, logon), (2, 6, beat)], [(1, 1, logon), (2, 2, beat), (3, 5, beat)])
    .is_empty()
  expect missing([(1, 5, logon), (2, 6, beat)], [(1, 1, logon), (3, 5, beat)]) == [(2, 2)]
  expect missing([(1, 1, logon), (4, 5, logon)], [(1, 5, logon), (2, 5, beat), (3, 5, beat)])
    .is_empty()
}

test "a restart whose logon is lost is seen in a log that began in mid-session" {
  expect missing([(70, 1, beat), (71, 2, beat), (2, 5, beat)]) == [(1, 1)]
}

test "the largest number is only a large hole" {
  expect missing([(1, 1, beat), (Int.max_value(), 2, beat)]) == [(2, Int.max_value() - 1)]
}

test "the holes are exactly the numbers that were left out" (is_kept: List<Bool>) {
  kept = [true] + is_kept.first_items(50) + [true]
  numbers = List.filled_by(kept.size, index => index + 1)
  found = missing(numbers.filter(n => kept[n - 1]).map(n => (n, n, beat)))
  for n in numbers {
    expect found.count(((first, last)) => first <= n <= last) == Int(not kept[n - 1])
  }
}

test "a gap fill stands in for a message that was seen, and isn't a restart" {
  log: List<Sent> = [(1, 1, logon), (2, 2, beat), (1, 3, logon), (2, 4, beat)]
  expect missing(log + [(2, 5, "35=4|43=Y|123=Y|36=3|122=20270108-09:30:02")]).is_empty()
  expect missing(log + [(2, 5, "35=4|123=Y|36=4"), (4, 6, beat)]).is_empty()
}

test "a gap fill covers no number on the other side of a restart" {
  before: List<Sent> = [(1, 1, logon), (4, 4, beat), (1, 5, logon), (4, 8, beat)]
  fill = "35=4|43=Y|123=Y|36=4|122=20270108-09:30:0"
  expect holes(before + [(2, 9, "{fill}2")]).map(hole => hole.until) == [at(8)]
  expect holes(before + [(2, 9, "{fill}6")]).map(hole => hole.until) == [at(4)]
}

test "a repeat under a new number has that number, though it's the one it had before a restart" {
  order = "35=D|11=A"
  repeat = "{order}|97=Y|122=20270108-09:30:02"
  log: List<Sent> = [
    (1, 1, "35=F|11=Y"),
    (2, 2, order),
    (1, 5, "35=F|11=Z"),
    (2, 6, repeat),
    (3, 7, "35=F|11=X"),
  ]
  expect missing(log).is_empty()
}
