import ./samples { events_of, histories_of }

fn text_of(bodies: [Str]) -> Text {
  histories_of(events_of(bodies)).map(history => history_text(history)).join("")
}

test "a history shows how the order stood after each step" {
  expect text_of([
    "35=D|11=A|54=1|55=ACME|38=100|44=10.5",
    "35=8|11=A|37=X|150=F|17=E1|32=30|31=10.5",
    "35=8|11=A|37=X|150=F|17=E1|32=30|31=10.5",
    "35=G|11=B|41=A|38=200|44=11",
    "35=9|11=B|41=A|58=too far",
    "35=8|11=A|150=G|17=E2|19=E1|32=20|31=10.4",
    "35=8|11=A|150=4|14=20",
  ]) == """
    Order A: buy ACME, canceled
      identifiers: A, B; at the exchange: X
      time                     quantity  price  filled  event                                 seen at
      2027-01-08 09:30:00.000       100  10.50       0  sent as A                             fiber:1
      2027-01-08 09:30:01.000       100  10.50      30  fill E1: 30 at 10.50                  fiber:2 fiber:3
      2027-01-08 09:30:03.000       100  10.50      30  amendment B sent: 200 at 11.00        fiber:4
      2027-01-08 09:30:04.000       100  10.50      30  amendment B rejected "too far"        fiber:5
      2027-01-08 09:30:05.000       100  10.50      20  fill E1 corrected by E2: 20 at 10.40  fiber:6
      2027-01-08 09:30:06.000       100  10.50      20  canceled                              fiber:7
      final: 100 at 10.50, filled 20, open 0

    """
}

test "doubts and disagreements are marked and explained" {
  text = text_of(["35=D|11=A|54=2|55=ACME|38=9|40=1", "35=8|11=A|150=F|17=E2|32=4|31=10|14=9"])
  expect text.starts_with("Order A: sell ACME, partly filled [UNCERTAIN] [DISAGREES]\n")
  expect text.ends_with("""
      final: 9 at market, filled 4, open 5
      uncertain: at fiber:2 the exchange's filled quantity has an unexplained change of 5
      disagrees: filled is 4, but the exchange says 9

    """)
}

test "escape codes in a log don't reach the terminal" {
  expect not text_of(["35=D|11=\u{1b}[2J|55=\u{1b}c|58=\u{1b}[0m"]).has('\u{1b}')
}
