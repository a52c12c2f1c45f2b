// An order is listed exactly when its final quantities differ from the exchange's.
import random
import server/scenarios
import ../main { with_tool }
import ../market { Sent, Trace }
import ../plain_day { value_of, without }
import ../samples { line }
import ../tool { expect_sound, fill, new_order, placed, run }
import ../truth { expect_true_ending, history_of }
import ../wires { Wire }

test "a disagreement is listed" with scenarios {
  with_tool(() => {
    result = run([], [line(1, 0, new_order), line(1, 1, fill.replace("151=70", "151=60"))])
    expect result.exit_code == 1
    expect result.stdout.contains(
      "Disagree with the exchange: 1\n  A: open is 70, but the exchange says 60\nUncertain: 0\n"
    )
  })
}

test "a disagreement stands though later reports leave the figure out" with scenarios {
  (accepted, later, listed) = each(
    ("38=1000", "150=F|17=E1|32=30|31=10|14=30", "quantity is 100, but the exchange says 1000"),
    ("151=90", "150=I|14=0", "open is 100, but the exchange says 90"),
  )

  log: List<Text> = [
    line(1, 0, new_order),
    line(1, 1, "35=8|11=A|150=0|{accepted}"),
    line(2, 2, "35=8|11=A|{later}"),
  ]
  with_tool(() => {
    expect run(log, []).stdout.contains("Disagree with the exchange: 1\n  A: {listed}\n")
  })
}

test "a rejected amendment is no disagreement, though its pending report gave its quantity"
    with scenarios {
  log = placed + [
    line(2, 2, "35=G|11=B|41=A|38=200|44=11"),
    line(2, 3, "35=8|11=B|41=A|150=E|17=P|38=200|44=11|14=0|151=200"),
    line(3, 4, "35=9|11=B|41=A"),
  ]

  expect_sound(log, [], "100 at 10.00, filled 0, open 100")
}

// The rest are tried on drawn days.

// Some exchanges give the quantities that were asked for while an amendment is pending.
fn echoing(sent: Sent) -> Sent {
  (quantity, _) = sent.after.request?.terms else return sent
  if value_of("150", sent) != "E" { return sent }
  open = max(quantity - sent.after.filled(), 0)
  Sent { ..sent, fields: "{without("38", without("151", sent)).fields}|38={quantity}|151={open}" }
}

test "just the orders that the exchange has wrong are listed, whatever its reports leave out" (
  seed: u64,
) with scenarios {
  day = plain_day.play(seed)
  var rng = random.new(seed), wire = Wire.new(0)
  is_mistaken = day.orders.map(_ => rng.chance(0.3))
  for at, sent in day.sent {
    var told = echoing(sent)
    if sent.fields.starts_with("35=8") {
      if value_of("150", sent) is some("0" | "5" | "8" | "D") {
        if is_mistaken[sent.order] { told.fields = "{without("38", told).fields}|38=9999" }
      } else if is_mistaken[sent.order] or rng.chance(0.5) {
        told = without("38", without("151", told))
      }
    }

    wire.send(told, at + 1)
  }

  with_tool(() => {
    output = run(wire.lines, []).stdout
    for at, order in day.orders {
      history = history_of(order, output)
      if not is_mistaken[at] { expect_true_ending(history, order, Trace {}) }
      if is_mistaken[at] and not history.contains("restated") {
        expect history.contains("quantity is {order.quantity}, but the exchange says 9999")
      }
    }
  })
}
