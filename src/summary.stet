// The end of the output: everything that needs a person's attention.
import ./gaps { Gap }
import ./histories { History }
import ./logs { Damage }
import ./report { difference_text, disagreement_text, printable_line, stray_text }
import ./statement { Row }
import ./verdicts { Verdict }

pub type Summary {
  pub readonly order_count: Size = 0,
  disagreeing: List<Text> = [],
  uncertain: List<Text> = [],
  gaps: List<Text>,
  damage: List<Text>,
  has_statement: Bool = false,
  differing: List<Text> = [],
  strays: List<Text> = [],
  confirmed_count: Int = 0,
}

pub fn Summary.new(lost: [Gap], damage: [Damage]) -> Summary {
  claim result.gaps == lost.map(gap => gap.description) and result.damage.size == damage.size

  Summary {
    gaps: lost.map(gap => gap.description),
    damage: damage.map(line => "{line.place.text()}: {line.problem.description()}"),
  }
}

pub fn Summary.add_statement(edit self, strays: [Row]) {
  claim @has_statement and @strays.size == strays.size

  @has_statement = true
  @strays = strays.map(row => stray_text(row))
}

pub fn Summary.add(edit self, history: History, verdict: Verdict) {
  // An order is listed exactly when it should be.
  claim @disagreeing.size == old @disagreeing.size + Int(not history.disagreements().is_empty())
  claim @uncertain.size
    == old @uncertain.size + Int(not history.doubts.is_empty() and verdict is not :confirmed)
  claim @confirmed_count == old @confirmed_count + Int(verdict is :confirmed)
  claim @differing.size == old @differing.size + Int(verdict is :differs(_))

  @order_count += 1
  found = history.disagreements()
  if not found.is_empty() {
    @disagreeing.push("{history.name()}: {found.map(each => disagreement_text(each)).join("; ")}")
  }

  if verdict is :confirmed {
    @confirmed_count += 1
  } else if history.doubts.first() is some(doubt) {
    more = if history.doubts.size > 1 { " (and {history.doubts.size - 1} more)" } else { "" }
    @uncertain.push("{history.name()}: {doubt.description()}{more}")
  }

  if verdict is :differs(all) {
    @differing.push("{history.name()}: {all.map(each => difference_text(each)).join("; ")}")
  }
}

pub fn Summary.is_clean(self) -> Bool {
  // All is well only if nothing at all is listed.
  claim result
    == (@disagreeing.size
        + @uncertain.size
        + @gaps.size
        + @damage.size
        + @differing.size
        + @strays.size
      == 0)

  @disagreeing.is_empty()
    and @uncertain.is_empty()
    and @gaps.is_empty()
    and @damage.is_empty()
    and @differing.is_empty()
    and @strays.is_empty()
}

pub fn Summary.text(self) -> Text {
  "Orders: {@order_count}\n"
    + section("Disagree with the exchange", @disagreeing)
    + section("Uncertain", @uncertain)
    + section("Gaps", @gaps)
    + section("Unreadable lines", @damage)
    + if @has_statement { @statement_text() } else { "" }
}

fn Summary.statement_text(self) -> Text {
  section("Differ from the statement", @differing)
    + section("Statement rows with no order", @strays)
    + "Uncertain, but fills confirmed: {@confirmed_count}\n"
}

fn section(title: Str, lines: [Text]) -> Text {
  var text = "{title}: {lines.size}\n"
  for line in lines { text.add(printable_line("  {line}")) }
  text
}
