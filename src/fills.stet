// One order's fills, as they stand after corrections and busts.
import ./events { Execution, Trade }

pub type Ledger {
  pub readonly fills: Map<Text, Trade?> = Map(),  // A fill that was canceled is none.
  pub readonly corrected: Map<Text, Text> = Map(),  // The fill that each correction was for.
  pub readonly filled: i128 = 0,  // Many quantities can add up to more than an Int.
}
  claim @filled == @fills.values().sum(fill => counted(fill))

pub fn Ledger.new() -> Ledger { Ledger {} }

fn counted(fill: Trade?) -> Int {
  claim result == if fill is some(trade) { trade.quantity } else { 0 }

  fill?.quantity else 0
}

pub type Outcome = applied | repeated | unknown_target | target_was_canceled

// An exchange may name a corrected fill by its own id, or by a correction's.
pub fn Ledger.fill_id(self, target: Str) -> Text { @corrected.get(target) else target }

pub fn Ledger.apply(edit self, execution: Execution) -> Outcome {
  claim identical(@book(), (old self).book().after(execution))
  claim if result != :applied { identical(self, old self) }

  // A fill counts in full the first time, and never again, even after it's corrected or canceled.
  claim if execution is :fill(id, trade) {
    if (old @fills).has(id) {
      result == :repeated
    } else {
      @fills.get(id) == some(some(trade)) and @filled == old @filled + trade.quantity
    }
  }

  // A new correction replaces a standing fill, and a bust cancels it.
  claim if execution is :correction(id, target, trade) {
    spec fill = (old self).fill_id(target)
    (result == :applied) == (not (old @corrected).has(id) and (old self).stands(fill))
      and if result == :applied {
        @fills.get(fill) == some(some(trade)) and @fill_id(id) == fill
      }
  }

  claim if execution is :bust(_, target) { not @stands((old self).fill_id(target)) }

  // No other fill changes, none is forgotten, and a canceled one never comes back.
  claim every other: Text {
    other == (old self).subject(execution) or @fills.get(other) == (old @fills).get(other)
  }

  claim every id, _ in old @fills {
    @fills.has(id) and ((old self).stands(id) or not @stands(id))
  }

  match execution {
    :fill(id, trade) => {
      if @fills.has(id) { return :repeated }
      @fills[id] = trade
      @filled += trade.quantity
      :applied
    }
    :correction(id, target, trade) => {
      if @corrected.has(id) { return :repeated }
      fill = @fill_id(target)
      outcome = @revise(fill, trade)
      if outcome is :applied { @corrected[id] = fill }
      outcome
    }
    :bust(_, target) => @revise(@fill_id(target), none)
  }
}

fn Ledger.revise(edit self, id: Str, revised: Trade?) -> Outcome {
  fill = @fills.get(id) else return :unknown_target
  earlier = fill else return :target_was_canceled
  @filled += counted(revised) - earlier.quantity
  @fills[id] = revised
  :applied
}

spec fn Ledger.stands(self, id: Str) -> Bool { @fills.get(id) is some(some(_)) }

// The fill that an execution is about.
pub spec fn Ledger.subject(self, execution: Execution) -> Str {
  match execution {
    :fill(id, _) => id
    :correction(_, target, _) | :bust(_, target) => @corrected.get(target) else target
  }
}

// A plain model of a ledger, in which a whole history can be replayed.
pub spec data Book { fills: SpecMap<Text, Trade?>, corrected: SpecMap<Text, Text> }

pub spec fn Book.empty() -> Book { Book { fills: SpecMap(), corrected: SpecMap() } }

pub spec fn Ledger.book(self) -> Book {
  Book { fills: SpecMap.of(@fills), corrected: SpecMap.of(@corrected) }
}

pub spec fn Book.after(self, execution: Execution?) -> Book {
  given = execution else return self
  match given {
    :fill(id, trade) => if @fills.has(id) {
      self
    } else {
      Book { ..self, fills: @fills.with_entry(id, trade) }
    }
    :correction(id, target, trade) => {
      fill = @corrected.get(target) else target
      if @corrected.has(id) or @fills.get(fill) is not some(some(_)) { return self }
      Book { fills: @fills.with_entry(fill, trade), corrected: @corrected.with_entry(id, fill) }
    }
    :bust(_, target) => {
      fill = @corrected.get(target) else target
      if @fills.get(fill) is some(some(_)) {
        Book { ..self, fills: @fills.with_entry(fill, none) }
      } else {
        self
      }
    }
  }
}
