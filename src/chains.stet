// Links the identifiers that an order has had, to find which events belong together.
import graph { UnionFind }
import ./events { Event }

// The firm and the exchange choose their identifiers separately, so they may look alike.
type Issuer = firm | exchange

type Chains {
  nodes: Map<(Issuer, Text), Size> = Map(),
  sets: UnionFind = UnionFind.new(),
  placed: Set<Size> = Set(),  // The roots of the chains that have a new order in them.
}

// Returns the positions of each order's events. Every event must have some identifier.
pub fn group(events: [Event]) -> List<List<Size>> {
  var chains = Chains {}
  for event in events {
    if event.action is :new_order(_) { chains.placed.add(chains.home(event)) }
  }

  // The surest links are made first, in case an identifier was used for two orders.
  for event in events {
    if event.action is :report(report) and report.effect is :replaced { chains.link_ids(event) }
  }

  for event in events { chains.link_ids(event) }
  for event in events { chains.link_exchange_id(event) }

  var groups = Map<Size, List<Size>>()
  for at, event in events { groups.get_or_insert(chains.home(event), []).push(at) }
  groups.values()
}

fn Chains.root(edit self, issuer: Issuer, id: Str) -> Size {
  count = @nodes.size
  node = @nodes.get_or_insert((issuer, id), count)
  @sets.find(node)
}

// A request is about the order that it names, even if its own identifier was used for another.
fn Chains.home(edit self, event: Event) -> Size {
  if event.action is not :new_order(_) and event.previous_id is some(id) { return @root(:firm, id) }
  if event.id is some(id) { return @root(:firm, id) }
  @root(:exchange, event.exchange_id else panic("an event with no identifier isn't decoded"))
}

fn Chains.link_ids(edit self, event: Event) {
  @join(@root(:firm, event.id else return), @home(event))
}

// This bridges an amendment whose messages are all lost. Rejections are left out, since exchanges
// put all sorts of placeholders in them.
fn Chains.link_exchange_id(edit self, event: Event) {
  :report(report) = event.action else return
  if report.effect is :rejected(_) { return }
  @join(@root(:exchange, event.exchange_id else return), @home(event))
}

// Two orders that were each placed are never joined, whatever else they share.
fn Chains.join(edit self, a: Size, b: Size) {
  if @placed.has(a) and @placed.has(b) { return }
  _ = @sets.union(a, b)
  if @placed.has(a) or @placed.has(b) { @placed.add(@sets.find(a)) }
}
