// Finds the order that each row of the statement belongs to.
import ./identifiers { Identifier }
import ./statement { Row }

pub type Matches {
  pub readonly by_order: List<List<Row>>,
  pub readonly strays: List<Row>,  // The rows with no order.
  first_strays: Map<Text, Size>,   // The position of the first of those with each exchange_id.
}
  claim are_first(@first_strays, @strays)

// Each order is given as its identifiers. The rows keep the statement's order.
pub fn Matches.new(rows: [Row], orders: [List<Identifier>]) -> Matches {
  // Each order gets just the rows that belong to it, and every other row is a stray.
  claim result.by_order.size == orders.size
  claim every at, own in result.by_order { own == rows.filter(row => belongs(row, orders, at)) }
  claim result.strays == rows.filter(row => is_stray(row, orders))

  // No row is lost, or given to two orders.
  claim result.by_order.sum(own => own.size) + result.strays.size == rows.size

  owners = owners_of(orders)
  var by_order = List.filled(orders.size, List<Row>()), strays = List<Row>()
  for done, row in rows {
    invariant by_order.size == orders.size
    invariant every at, own in by_order {
      own == rows[..done].filter(each => belongs(each, orders, at))
    }

    invariant strays == rows[..done].filter(each => is_stray(each, orders))

    owner = owner_of(row, owners)
    prove every at in 0..orders.size {
      belongs(row, orders, at) == (owner is some(:one(own)) and own == at)
    }

    prove is_stray(row, orders) == (owner is not some(:one(_)))
    if owner is :one(at) { by_order[at].push(row) } else { strays.push(row) }
  }

  Matches { first_strays: first_positions(strays), by_order, strays }
}

fn first_positions(rows: [Row]) -> Map<Text, Size> {
  claim are_first(result, rows)

  var positions = Map<Text, Size>()
  for at, row in rows {
    if not positions.has(row.exchange_id) { positions[row.exchange_id] = at }
  }

  positions
}

// The first row with no order that has any of these OrderIDs.
pub fn Matches.first_stray_of(self, exchange_ids: [Text]) -> Row? {
  claim result == @strays.first_where(row => exchange_ids.has(row.exchange_id))

  @strays[try exchange_ids.filter_map(id => @first_strays.get(id)).min()]
}

type Owner = one(Size) | several

fn owners_of(orders: [List<Identifier>]) -> Map<Identifier, Owner> {
  claim every id: Identifier { fits(result.get(id), holders(orders, id), orders, id) }

  var owners = Map<Identifier, Owner>()
  for at, ids in orders {
    invariant every id: Identifier {
      fits(owners.get(id), holders(orders[..at], id), orders[..at], id)
    }

    for done, id in ids {
      invariant every other: Identifier {
        spec count = holders(orders[..at], other) + Int(ids[..done].has(other))
        fits(owners.get(other), count, orders, other)
          and if owners.get(other) is some(:one(first)) {
            first <= at and (first == at) == ids[..done].has(other)
          }
      }

      edit owner = owners.get_or_insert(id, :one(at))
      if owner != :one(at) { owner = :several }
    }
  }

  owners
}

fn owner_of(row: Row, owners: Map<Identifier, Owner>) -> Owner? {
  if row.client_id is some(id) and owners.get(:firm(id)) is some(owner) { return owner }
  try owners.get(:exchange(row.exchange_id))
}

spec fn are_first(positions: Map<Text, Size>, rows: [Row]) -> Bool {
  (every id, at in positions { at < rows.size and rows[at].exchange_id == id })
    and every at, row in rows {
      positions.get(row.exchange_id) is some(first) and first <= at
    }
}

spec fn holders(orders: [List<Identifier>], id: Identifier) -> Int {
  orders.count(ids => ids.has(id))
}

// What's known of an identifier that this many orders have.
spec fn fits(owner: Owner?, count: Int, orders: [List<Identifier>], id: Identifier) -> Bool {
  match owner {
    none => count == 0
    some(:one(at)) => count == 1 and at < orders.size and orders[at].has(id)
    some(:several) => count > 1
  }
}

spec fn is_only_owner(orders: [List<Identifier>], at: Int, id: Identifier) -> Bool {
  0 <= at < orders.size and orders[at].has(id) and holders(orders, id) == 1
}

// Only this order has the row's client_id, or none has that and only this one has its exchange_id.
spec fn belongs(row: Row, orders: [List<Identifier>], at: Int) -> Bool {
  if row.client_id is some(id) and holders(orders, :firm(id)) > 0 {
    is_only_owner(orders, at, :firm(id))
  } else {
    is_only_owner(orders, at, :exchange(row.exchange_id))
  }
}

spec fn is_stray(row: Row, orders: [List<Identifier>]) -> Bool {
  every at in 0..orders.size { not belongs(row, orders, at) }
}
