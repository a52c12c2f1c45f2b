// Reads the exchange's statement, which is a CSV file of the day's trades.
import csv
import ./events { Trade }
import ./values { parse_price, parse_quantity }

// A trade as last corrected. `exchange_id` is the OrderID, which the file calls order_id.
pub data Row { line: Int, exchange_id: Text, client_id: Text?, exec_id: Text, trade: Trade }

pub fn line_name(line: Int) -> Text { "statement:{line}" }

pub type Column = order_id | client_id | exec_id | quantity | price

pub data BadLine { line: Int, problem: Problem }

pub type Problem =
  | not_csv(csv.ErrorKind)
  | missing_column(Column)
  | repeated_column(Column)
  | field_count(found: Int, expected: Int)
  | empty(Column)
  | bad_number(Column)

pub fn BadLine.description(self) -> Text {
  reason = match @problem {
    :not_csv(kind) => "{kind.message()}"
    :missing_column(column) => "there's no {column.name} column"
    :repeated_column(column) => "there's more than one {column.name} column"
    :field_count(found, expected) => {
      "it has {found.with_noun("field", "fields")}, but the header has {expected}"
    }
    :empty(column) => "its {column.name} is empty"
    :bad_number(column) => "its {column.name} isn't valid"
  }

  "{line_name(@line)}: {reason}"
}

// Leaves out the rows with quantity 0.
pub fn parse(file: [u8]) -> List<Row> {
  text = file.utf8_lossy()  // A column that's ignored may be in any encoding.
  var reader = csv.reader(text, ',')
  read_rows(edit reader) catch problem { fail BadLine { line: reader.line, problem } }
}

fn read_rows(edit reader: csv.Reader) -> List<Row> {
  if not next_row(edit reader) { fail Problem.missing_column(:order_id) }
  header = Header.new(reader.row)
  var rows = List<Row>()
  while next_row(edit reader) {
    if header.decode(reader.row, reader.line) is some(row) { rows.push(row) }
  }

  rows
}

// The reader skips empty lines, but not those with only spaces.
fn next_row(edit reader: csv.Reader) -> Bool {
  while reader.next() catch e { fail Problem.not_csv(e.kind) } {
    [only] = reader.row else return true
    if only.is_empty() or not only.is_blank() { return true }
  }

  false
}

type Header { size: Int, positions: Map<Column, Size> }

fn Header.new(names: [Text]) -> Header {
  var positions = Map<Column, Size>()
  for at, name in names {
    column = Column.from_name(name) else continue
    if positions.has(column) { fail Problem.repeated_column(column) }
    positions[column] = at
  }

  for column in Column.all {
    if column != :client_id and not positions.has(column) { fail Problem.missing_column(column) }
  }

  Header { size: names.size, positions }
}

// Returns none if the quantity is 0, whatever the other cells hold.
fn Header.decode(self, cells: [Text], line: Int) -> Row? {
  if cells.size != @size { fail Problem.field_count(cells.size, @size) }
  if @optional(cells, :quantity) is some(cell) and parse_quantity(cell) == 0 { return none }
  Row {
    line,
    exchange_id: @required(cells, :order_id),
    client_id: @optional(cells, :client_id),
    exec_id: @required(cells, :exec_id),
    trade: Trade {
      quantity: parse_quantity(@required(cells, :quantity)) else fail Problem.bad_number(:quantity),
      price: parse_price(@required(cells, :price)) else fail Problem.bad_number(:price),
    },
  }
}

fn Header.optional(self, cells: [Text], column: Column) -> Text? {
  cell = cells[try @positions.get(column)]
  if cell.is_empty() { none } else { cell }
}

fn Header.required(self, cells: [Text], column: Column) -> Text {
  @optional(cells, column) else fail Problem.empty(column)
}
