import ./samples { at, event, message, trade }

fn report(body: Str) -> Report {
  :report(found) = event("35=8|11=A|{body}").action else panic("that's a report")
  found
}

test "a request has its identifiers and terms" {
  amendment = event("35=G|11=B|41=A|37=X|38=80|44=10.5")
  expect amendment.id == "B" and amendment.previous_id == "A" and amendment.exchange_id == "X"
  expect amendment.action == :amend(Terms { quantity: 80, price: :at(trade(1, "10.50").price) })
  expect event("35=D|11=A|38=5|40=1").action == :new_order(Terms { quantity: 5, price: :market })
  expect event("35=9|11=B|41=A|37=NONE").exchange_id is none
}

test "FIX 4.2 and 4.4 executions mean the same" {
  expect report(each("150=F", "20=0|150=1", "150=2") + "|17=E1|32=30|31=10").effect
    == :execution(:fill("E1", trade(30, "10")))
  expect report(each("150=G", "20=2|150=1") + "|17=E2|19=E1|32=20|31=9").effect
    == :execution(:correction("E2", "E1", trade(20, "9")))
  expect report(each("150=H", "20=1|150=2") + "|17=E3|19=E2").effect
    == :execution(:bust("E3", "E2"))
}

test "a status reply isn't a fill, though it may repeat the last one" {
  expect report(each("150=I", "20=3|150=2") + "|17=0|32=30|31=10|14=30|151=0")
    == Report { effect: :status, filled: 30, open: 0 }
}

test "any report's status may end the order" {
  expect report("150=C").ending == :expired
  expect report("150=F|39=4|17=E1|32=30|31=10").ending == :canceled
}

test "a rejected duplicate is told from a rejected order" {
  expect report("150=8|39=8").effect == :rejected(is_duplicate: false)
  expect report(each("150=8|39=8|103=6", "150=8|39=1")).effect == :rejected(is_duplicate: true)
}

test "a resend has its original time" {
  stamp = message(:fiber, 7, 50, "35=0|43=Y|122=20270108-09:30:02").stamp
  expect stamp.is_resend() and stamp.sent == at(2) and stamp.number == 7
}

test "what a repeat shows of its original depends on its flags and its OrigSendingTime" {
  (flags, has_poss_dup) = each(("43=Y", true), ("97=Y", false), ("43=Y|97=Y", true))
  time = each("", "|122=20270108-09:30:02")
  stamp = message(:fiber, 7, 50, "35=0|{flags}{time}").stamp
  expect stamp.is_resend() and stamp.has_poss_dup() == has_poss_dup
  expect stamp.shows_first_sending() == (time != "")
  expect stamp.keeps_place() == (flags == "43=Y" and time != "")

  original = message(:fiber, 7, 50, "35=0{time}").stamp
  expect not original.is_resend() and original.shows_first_sending() and original.keeps_place()
}

test "only a gap fill covers skipped numbers" {
  expect message(:fiber, 7, 0, "35=4|123=Y|36=9").body == :gap_fill(9)
  expect message(:fiber, 7, 0, "35=4|36=9").body == :other
}

test "a fault stays with its order, if the message names one" {
  expect event("35=8|11=A|150=F|17=E1|32=0.5|31=10").action == :unreadable(:invalid(:fill_quantity))
  expect event("35=8|37=X|150=H|17=E1").action == :unreadable(:missing(:target_id))
  expect message(:fiber, 1, 0, "35=8|150=0") fails Problem.missing(:client_id)
  expect message(:fiber, 0, 0, "35=0") fails Problem.invalid(:sequence_number)
}

test "a message's kind is known though it can't be used" {
  (code, kind) = each(
    ("D", Kind.new_order),
    ("G", Kind.amendment),
    ("F", Kind.cancel),
    ("8", Kind.execution_report),
    ("9", Kind.cancel_reject),
  )

  unusable = event("35={code}|11=A|60=noon")
  expect unusable.kind == kind and unusable.action == :unreadable(:invalid(:happened))
}
