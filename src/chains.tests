import ./samples { event }

fn groups(bodies: [Str]) -> List<List<Size>> {
  group(bodies.map(body => event(body)), bodies.map(_ => Filing.by_id))
}

test "amendments are linked in whatever order they're read" {
  expect groups(["35=8|11=C|150=I", "35=D|11=Z", "35=G|11=C|41=B", "35=D|11=A", "35=G|11=B|41=A"])
    == [[0, 2, 3, 4], [1]]
}

test "the exchange's identifier bridges a lost amendment, and finds a report with no other" {
  expect groups(["35=D|11=A", "35=8|11=A|37=X|150=0", "35=8|11=B|37=X|150=I", "35=8|37=X|150=4"])
    == [[0, 1, 2, 3]]
}

test "the firm's identifiers aren't mistaken for the exchange's" {
  expect groups(["35=D|11=7", "35=8|11=B|37=7|150=0"]) == [[0], [1]]
}

test "a placeholder on rejections links nothing" {
  expect groups(["35=8|11=A|37=N/A|150=8", "35=8|11=B|37=N/A|150=8"]) == [[0], [1]]
}

test "two orders stay apart though they share an exchange's identifier" {
  expect groups(["35=D|11=A", "35=D|11=B", "35=8|11=A|37=X|150=0", "35=8|11=B|37=X|150=0"])
    == [[0, 2], [1, 3]]
}

test "a rejected request that reuses an identifier stays with its own order" {
  expect groups(["35=D|11=A", "35=D|11=B", "35=G|11=B|41=A", "35=9|11=B|41=A"]) == [[0, 2, 3], [1]]
  expect groups([
    "35=D|11=A", "35=D|11=B", "35=9|11=C|41=A", "35=8|11=C|41=B|150=5", "35=8|11=C|150=I",
  ]) == [[0, 2], [1, 3, 4]]
}

test "a loop of identifiers is one order" {
  expect groups(["35=G|11=A|41=B", "35=G|11=B|41=A", "35=G|11=A|41=A"]) == [[0, 1, 2]]
}

test "a placeholder for one of the firm's identifiers links nothing" {
  placed = ["35=D|11=A", "35=D|11=B", "35=8|11=A|37=X|150=0", "35=8|11=B|37=Y|150=0"]
  later = each(
    ["35=8|11=A|41=0|150=4", "35=8|11=B|41=0|150=4"],
    ["35=8|11=NONE|37=X|150=4", "35=8|11=NONE|37=Y|150=4"],
  )

  expect groups(placed[..] + later[..]) == [[0, 2, 4], [1, 3, 5]]
}

test "an order may really be called 0" {
  expect groups(["35=D|11=0", "35=G|11=1|41=0", "35=8|11=1|41=0|150=8", "35=8|11=2|41=0|150=5"])
    == [[0, 1, 2, 3]]
}
