// The end of the output: everything that needs a person's attention.
import ./gaps { Gap }
import ./histories { History }
import ./logs { Damage }
import ./report { disagreement_text, printable_line }

pub type Summary {
  order_count: Int = 0,
  disagreeing: List<Text> = [],
  uncertain: List<Text> = [],
  gaps: List<Text>,
  damage: List<Text>,
}

pub fn Summary.new(lost: [Gap], damage: [Damage]) -> Summary {
  claim result.gaps == lost.map(gap => gap.description) and result.damage.size == damage.size

  Summary {
    gaps: lost.map(gap => gap.description),
    damage: damage.map(line => "{line.place.text()}: {line.problem.description()}"),
  }
}

pub fn Summary.add(edit self, history: History) {
  // An order is listed exactly when it should be.
  claim @disagreeing.size == old @disagreeing.size + Int(not history.disagreements().is_empty())
  claim @uncertain.size == old @uncertain.size + Int(not history.doubts.is_empty())

  @order_count += 1
  found = history.disagreements()
  if not found.is_empty() {
    @disagreeing.push("{history.name()}: {found.map(each => disagreement_text(each)).join("; ")}")
  }

  if history.doubts.first() is some(doubt) {
    more = if history.doubts.size > 1 { " (and {history.doubts.size - 1} more)" } else { "" }
    @uncertain.push("{history.name()}: {doubt.description()}{more}")
  }
}

pub fn Summary.is_clean(self) -> Bool {
  // All is well only if nothing at all is listed.
  claim result == (@disagreeing.size + @uncertain.size + @gaps.size + @damage.size == 0)

  @disagreeing.is_empty() and @uncertain.is_empty() and @gaps.is_empty() and @damage.is_empty()
}

pub fn Summary.text(self) -> Text {
  "Orders: {@order_count}\n"
    + section("Disagree with the exchange", @disagreeing)
    + section("Uncertain", @uncertain)
    + section("Gaps", @gaps)
    + section("Unreadable lines", @damage)
}

fn section(title: Str, lines: [Text]) -> Text {
  var text = "{title}: {lines.size}\n"
  for line in lines { text.add(printable_line("  {line}")) }
  text
}
