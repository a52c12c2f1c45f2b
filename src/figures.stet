// Compares an order's quantities with the exchange's own.
import ./events { Report }

// A figure is none if it isn't known.
pub data Figures { quantity: i128? = none, filled: i128? = none, open: i128? = none }

// The exchange's figures after one more report. One that it leaves out stands, unless it's the kind
// of report that changes that figure. The filled quantity always stands.
pub fn Figures.after(self, report: Report) -> Figures {
  claim if report.filled is some(filled) {
    result.filled == i128(filled)
  } else {
    result.filled == @filled
  }

  claim result.quantity
    == if report.terms.quantity is none and report.effect is not :replaced | :restated {
      @quantity
    } else {
      widened(report.terms.quantity)
    }

  claim result.open
    == if report.ending is not none {
      0
    } else if report.open is none and report.effect is :pending | :status {
      @open
    } else {
      widened(report.open)
    }

  quantity = if report.effect is :replaced | :restated { none } else { @quantity }
  open = if report.effect is :pending | :status { @open } else { none }
  Figures {
    quantity: widened(report.terms.quantity) else quantity,
    filled: widened(report.filled) else @filled,
    // FIX lets the report that ends an order give what was left of it, in place of 0.
    open: if report.ending is none { widened(report.open) else open } else { 0 },
  }
}

pub fn widened(quantity: Int?) -> i128? {
  claim if quantity is some(number) { result == i128(number) } else { result is none }

  i128(try quantity)
}

pub type Figure = quantity | filled | open

fn Figures.get(self, figure: Figure) -> i128? {
  match figure {
    :quantity => @quantity
    :filled => @filled
    :open => @open
  }
}

pub data Disagreement { figure: Figure, ours: i128, exchange: i128 }

pub fn disagreements(ours: Figures, exchange: Figures) -> List<Disagreement> {
  claim result.is_empty()
    == not (differ(ours.quantity, exchange.quantity)
      or differ(ours.filled, exchange.filled)
      or differ(ours.open, exchange.open))

  var found = List<Disagreement>()
  for figure in Figure.all {
    if ours.get(figure) is some(our) and exchange.get(figure) is some(their) and our != their {
      found.push(Disagreement { figure, ours: our, exchange: their })
    }
  }

  found
}

pub spec fn differ(a: i128?, b: i128?) -> Bool { a is not none and b is not none and a != b }
