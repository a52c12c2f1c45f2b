import ./samples { event, event_on }

const fill = "35=8|11=A|150=F|17=E1|32=30|31=10"

test "the original is kept, with the places of its copies" {
  original = event_on(:fiber, 9, 5, fill)
  resend = event_on(:microwave, 4, 20, "35=8|11=B|150=F|17=E1|32=30|31=10.0|14=90|97=Y")
  expect merge_copies([resend, original]) == [Step { event: original, copies: [resend] }]
}

test "every kind of message can be repeated" {
  body = each(
    "35=D|11=A|38=5",
    "35=G|11=B|41=A|38=6",
    "35=9|11=B|41=A",
    "35=8|11=A|150=0|17=E1",
    "35=8|11=A|150=H|17=E2|19=E1",
    "35=8|11=A|150=I|17=0|60=20270108-09:30:00",
  )

  [step] = merge_copies([event_on(:microwave, 1, 0, body), event_on(:fiber, 7, 3, body)])
    else panic("the two are one step")
  expect step.copies.size == 1 and step.conflicts.is_empty()
}

test "messages that only look alike stay apart" {
  expect merge_copies([event(fill), event(fill.replace("E1", "E2"))]).size == 2
  status = "35=8|11=A|150=I|17=0|14=0"
  expect merge_copies([event_on(:fiber, 1, 0, status), event_on(:fiber, 2, 9, status)]).size == 2
}

test "copies that differ are a conflict" {
  (first, second) = each(
    (fill, fill.replace("32=30", "32=31")),
    ("35=D|11=A|38=5", "35=D|11=A|38=6"),
    ("35=D|11=A|55=ACME", "35=D|11=A|55=APEX"),
    ("35=D|11=A|54=1", "35=D|11=A|54=2"),
    ("35=8|11=A|150=D|17=S|44=9", "35=8|11=A|150=D|17=S|44=8"),
    ("35=8|11=B|41=A|150=5|38=9", "35=8|11=B|41=A|150=5|38=8"),
    ("35=G|11=B|41=A", "35=F|11=B|41=A"),
  )

  merged = merge_copies([event(first), event_on(:fiber, 2, 1, second)])
  expect merged.size == 1 and merged[0].conflicts == [Place { link: :fiber, line: 2 }]
}
