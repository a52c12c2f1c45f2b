// What a refusal refuses, and that one never answers two sendings of a request.
import server/scenarios { CommandResult }
import ../main { with_tool }
import ../plain_day
import ../refused_day { Request }
import ../samples { from_firm, line, timestamp }
import ../tool {
  acceptance, amended_to_b, both_ways, expect_golden_report, expect_headings, new_order, placed,
  run,
}
import ../truth { expect_true_endings }
import ../wires { Wire }

test "refusing a second copy doesn't answer the first" with scenarios {
  expect_golden_report(each("second-copy-refused", "second-amendment-refused"), 1)
}

test "a request is answered if each sending is refused, however it's repeated" with scenarios {
  expect_golden_report("every-copy-refused", 0)
}

test "a refused order has no answer if it's sent again, but not if it's only resent"
    with scenarios {
  expect_golden_report("sent-after-refusal", 1)
}

test "a refusal doesn't answer a sending that comes after it" with scenarios {
  again = line(2, 2, new_order + each("", "|97=Y", "|97=Y|122={timestamp(0)}"))
  with_tool(() => {
    output = run([line(1, 0, new_order), line(1, 1, "35=j|45=1")], [again]).stdout
    expect output.starts_with("Order A: buy ACME, rejected [UNCERTAIN]\n")
    expect output.contains("  A: the request for A has no answer\n")
  })
}

test "a refusal that the other link copies counts once, unless the request took that link too"
    with scenarios {
  (cancel, refusal) = ("35=F|11=B|41=A", "35=9|11=B|41=A")
  start =
    both_ways(1, 0, "35=A") + [line(2, 1, new_order), line(2, 2, acceptance), line(3, 3, cancel)]
  logons = [from_firm(1, 0, "35=A"), line(1, 0, "35=A")].map(text => text.replace("EXCH", "GW"))
  copied = line(2, 5, refusal).replace("EXCH", "GW")
  with_tool(() => {
    expect run(start + [line(4, 4, cancel), line(3, 5, refusal)], logons + [copied]).stdout
      .contains("Uncertain: 1\n  A: the request for B has no answer\n")
    expect run(
      start + [line(3, 5, refusal)],
      logons + [line(2, 4, cancel).replace("EXCH", "GW"), copied],
    ).exit_code == 0
  })
}

test "a resent request counts as a sending if its original was lost" with scenarios {
  lost = line(1, 3, "{new_order}|43=Y|122={timestamp(0)}")
  with_tool(() => {
    expect run([lost], [line(2, 1, "{new_order}|97=Y"), line(1, 2, "35=j|45=2")]).stdout
      .contains("  A: the request for A has no answer\n")
  })
}

test "a refusal that's only known by its OrderID doesn't answer two sendings" with scenarios {
  expect_headings(
    [new_order, "35=8|11=A|37=X|150=A", new_order, "35=8|37=X|150=8"],
    ["Order A: buy ACME, open [UNCERTAIN]"],
  )
}

test "an amended order ends when the exchange rejects it" with scenarios {
  expect_golden_report("rejected-after-amendment", 0)
}

test "a rejection after an acceptance is only doubted if it may be for a copy" with scenarios {
  (start, request, confirmation, id) = each(
    (List<Text>(), new_order, acceptance, "A"),
    (placed, amended_to_b[2], amended_to_b[3], "B"),
  )

  next = start.size / 2 + 1
  (again, reason, state) = each(
    (line(next + 1, 4, "{request}|97=Y"), "", "open [UNCERTAIN]"),
    (line(next + 1, 4, "{request}|97=Y"), "|103=6", "open"),
    (line(next, 4, "{request}|43=Y|122={timestamp(2)}"), "", "rejected"),
  )

  rejection = line(next + 1, 5, "35=8|11={id}|17=J|150=8|39=8{reason}")
  log = start + [line(next, 2, request), line(next, 3, confirmation), again, rejection]
  with_tool(() => {
    expect run(log, []).stdout.starts_with("Order A: buy ACME, {state}\n")
  })
}

test "an order is uncertain if a rejection may be for either copy of its confirmed amendment"
    with scenarios {
  expect_golden_report("rejection-of-either-copy", 1)
}

test "a session reject of an accepted order's resend doesn't end it" with scenarios {
  log = placed + [line(1, 2, "{new_order}|43=Y"), line(2, 3, "35=3|45=1")]
  with_tool(() => {
    expect run(log, []).stdout.starts_with("Order A: buy ACME, open [UNCERTAIN]\n")
  })
}

// The rest are tried on drawn days.

test "a request has no answer exactly if it was sent more often than it was refused" (
  seed: u64,
  request: Request,
) with scenarios {
  day = refused_day.play(seed, request)
  is_answered = day.sendings == day.refusals.size
  with_tool(() => {
    CommandResult { stdout, exit_code, .. } = run(day.logs[0], day.logs[1])
    expect exit_code == if is_answered { 0 } else { 1 }
    expect stdout.contains("  uncertain: the request for R has no answer\n") != is_answered
    if day.refusals == [2] {
      expect stdout.contains("  second copy of R rejected ") and stdout.contains(", open 100\n")
    } else if is_answered or day.refusals == [1] {
      expect stdout.contains("  {request.refused_row} ") and not stdout.contains("second copy")
    }

    open = if request is :new_order {
      if is_answered { "0" } else { "" }
    } else {
      "100"
    }

    expect stdout.contains("  final: 100 at 10.00, filled 0, open {open}")
  })
}

test "an open order that the exchange rejects has ended, with whatever terms it had come to" (
  seed: u64,
  is_on_both_links: Bool,
) with scenarios {
  day = plain_day.play(seed)
  var wire = Wire.new(0), orders = day.orders
  for at, sent in day.sent { wire.send(sent, at + 1) }
  for edit order in orders {
    if order.open() == 0 { continue }
    order.ending = "8"
    ids = "11={order.id}|37={order.exchange_id}|17=R{order.id}"
    wire.add("35=8|{ids}|150=8|39=8|14={order.filled()}|151=0", day.sent.size + 1)
  }

  expect_true_endings(orders, wire.lines, if is_on_both_links { wire.lines } else { [] })
}
