// Finds the order that each row of the statement belongs to.
import ./identifiers { Identifier }
import ./statement { Row }

pub type Matches {
  pub readonly by_order: List<List<Row>>,
  pub readonly strays: List<Row>,  // The rows with no order.
  first_strays: Map<Text, Size>,   // The position of the first of those with each order_id.
}

// Each order is given as its identifiers. The rows keep the statement's order.
pub fn Matches.new(rows: [Row], orders: [List<Identifier>]) -> Matches {
  owners = owners_of(orders)
  var by_order = List.filled(orders.size, List<Row>()), strays = List<Row>()
  for row in rows {
    if owner_of(row, owners) is :one(at) { by_order[at].push(row) } else { strays.push(row) }
  }

  Matches { first_strays: first_positions(strays), by_order, strays }
}

fn first_positions(rows: [Row]) -> Map<Text, Size> {
  var positions = Map<Text, Size>()
  for at, row in rows {
    if not positions.has(row.order_id) { positions[row.order_id] = at }
  }

  positions
}

// The first row with no order that has any of these OrderIDs.
pub fn Matches.first_stray_of(self, order_ids: [Text]) -> Row? {
  @strays[try order_ids.filter_map(id => @first_strays.get(id)).min()]
}

type Owner = one(Size) | several

fn owners_of(orders: [List<Identifier>]) -> Map<Identifier, Owner> {
  var owners = Map<Identifier, Owner>()
  for at, ids in orders {
    for id in ids {
      edit owner = owners.get_or_insert(id, :one(at))
      if owner != :one(at) { owner = :several }
    }
  }

  owners
}

fn owner_of(row: Row, owners: Map<Identifier, Owner>) -> Owner? {
  if row.client_id is some(id) and owners.get(:firm(id)) is some(owner) { return owner }
  try owners.get(:exchange(row.order_id))
}
