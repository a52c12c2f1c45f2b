import ./samples { at, event_on, histories_of, timestamp }

fn break_at(link: Link, line: Int, second: Int) -> Break {
  Break { place: Place { link, line }, time: at(second), next_line: Int.max_value() }
}

// The reasons for an order that's accepted at microwave:2, in second 1.
fn breaks_named(found: [Break], later: [Event]) -> List<Text> {
  placed = [
    event_on(:microwave, 1, 0, "35=D|11=A|38=100"),
    event_on(:microwave, 2, 1, "35=8|11=A|150=0|17=K"),
  ]

  var named = List<Text>()
  for history in histories_of(placed[..] + later, found) {
    for doubt in history.doubts {
      if doubt is :broke_off(place) { named.push(place.text()) }
    }
  }

  named
}

const fill = "35=8|11=A|150=F|17=E1|32=30|31=10"

test "a report counts if it was first sent after the break" {
  (body, counts) = each(
    (Text(fill), true),
    (fill.replace("32=30", "32=0.5"), true),
    ("{fill}|60={timestamp(2)}", true),
    ("{fill}|43=Y|122={timestamp(6)}", true),
    ("{fill}|43=Y|122={timestamp(5)}", false),
    ("{fill}|97=Y|60={timestamp(6)}", true),
    ("{fill}|97=Y|60={timestamp(5)}", false),
    ("{fill}|97=Y", false),
    ("35=8|11=A|150=0|17=K", false),
    ("35=9|11=B|41=A", false),
  )

  expect breaks_named([break_at(:microwave, 3, 5)], [event_on(:fiber, 2, 9, body)]).is_empty()
    == counts
}

test "a link's lines show which side of its break a report is on, whatever the clock says" {
  found = [break_at(:microwave, 4, 5)]
  second = each(4, 5, 6)
  expect breaks_named(found, [event_on(:microwave, 3, second, fill)]) == ["microwave:4"]
  expect breaks_named(found, [event_on(:microwave, 5, second, fill)]).is_empty()
}

test "in the break's own tick, a report on the other link only counts after a restart" {
  (found, report) = (break_at(:microwave, 3, 5), event_on(:fiber, 2, 5, fill))
  expect breaks_named([found], [report]) == ["microwave:3"]
  expect breaks_named([Break { ..found, next_line: 1 }], [report]).is_empty()
}

test "the first break since the last report is named, on either link" {
  found = [break_at(:microwave, 9, 8), break_at(:fiber, 7, 6), break_at(:microwave, 3, 2)]
  expect breaks_named(found, []) == ["microwave:3"]
  expect breaks_named(found, [event_on(:fiber, 2, 4, fill)]) == ["fiber:7"]
  expect breaks_named(found, [event_on(:fiber, 9, 7, fill)]) == ["microwave:9"]
}

test "of two breaks in one tick, microwave's is named, unless it follows fiber's restart" {
  (microwave, fiber) = (break_at(:microwave, 4, 5), break_at(:fiber, 9, 5))
  expect breaks_named([microwave, fiber], []) == ["microwave:4"]
  expect breaks_named([microwave, Break { ..fiber, next_line: 4 }], []) == ["fiber:9"]
}

test "an order that's sent after a break isn't marked for it, though it has no answer" {
  late = event_on(each(Link.all), 4, 6, "35=D|11=Z|38=5")
  expect breaks_named([break_at(:microwave, 3, 5)], [late]).size == 1
}
