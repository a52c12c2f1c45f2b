// Compares an order's quantities with the exchange's own.
import ./events { Report }

// A figure is none if it isn't known.
pub data Figures { quantity: i128? = none, filled: i128? = none, open: i128? = none }

// The exchange's figures after one more report. Its last word on the filled quantity stands until
// the next, but the other two are often left out of a report that changes them.
pub fn Figures.after(self, report: Report) -> Figures {
  claim if report.filled is some(filled) {
    result.filled == i128(filled)
  } else {
    result.filled == @filled
  }

  claim result.quantity == widened(report.terms.quantity)
  claim result.open == if report.ending is none { widened(report.open) } else { 0 }

  Figures {
    quantity: widened(report.terms.quantity),
    filled: widened(report.filled) else @filled,
    // FIX lets the report that ends an order give what was left of it, in place of 0.
    open: if report.ending is none { widened(report.open) } else { 0 },
  }
}

pub fn widened(quantity: Int?) -> i128? {
  claim if quantity is some(number) { result == i128(number) } else { result is none }

  i128(try quantity)
}

pub type Figure = quantity | filled | open

fn Figures.get(self, figure: Figure) -> i128? {
  match figure {
    :quantity => @quantity
    :filled => @filled
    :open => @open
  }
}

pub data Disagreement { figure: Figure, ours: i128, exchange: i128 }

pub fn disagreements(ours: Figures, exchange: Figures) -> List<Disagreement> {
  claim result.is_empty()
    == not (differ(ours.quantity, exchange.quantity)
      or differ(ours.filled, exchange.filled)
      or differ(ours.open, exchange.open))

  var found = List<Disagreement>()
  for figure in Figure.all {
    if ours.get(figure) is some(our) and exchange.get(figure) is some(their) and our != their {
      found.push(Disagreement { figure, ours: our, exchange: their })
    }
  }

  found
}

pub spec fn differ(a: i128?, b: i128?) -> Bool { a is not none and b is not none and a != b }
