// Identifiers, joined into a chain for each order.
import graph { UnionFind }

// The firm and the exchange choose their identifiers separately, so they may look alike. A new
// order whose ClOrdID belongs to another order has it as `reused`.
pub type Identifier = firm(Text) | exchange(Text) | reused(Text)

pub type Chains {
  nodes: Map<Identifier, Size> = Map(),
  sets: UnionFind = UnionFind.new(),
  placed: Set<Size> = Set(),  // The roots of the chains that have a new order in them.
}
  // Each identifier has a node of its own, and the nodes that are still unused are in no chain.
  claim every at, entry in @nodes.entry_list() { entry.value == at }
  claim every node in @placed { node < @nodes.size }
  claim every node: Size {
    spec root = @sets.smallest_in_set(node)
    0 <= root <= node
      and @sets.smallest_in_set(root) == root
      and (node < @nodes.size or root == node)
  }

pub fn Chains.new() -> Chains {
  claim every id: Identifier { result.root_of(id) is none }

  Chains {}
}

pub spec fn Chains.root_of(self, id: Identifier) -> Int? {
  @sets.smallest_in_set(try @nodes.get(id))
}

pub spec fn Chains.has_joined(self, a: Identifier, b: Identifier) -> Bool {
  a == b or (@root_of(a) is not none and @root_of(a) == @root_of(b))
}

pub spec fn Chains.is_placed(self, id: Identifier) -> Bool {
  @root_of(id) is some(root) and @placed.has(root)
}

// They're joined, or never can be.
pub spec fn Chains.is_settled(self, a: Identifier, b: Identifier) -> Bool {
  @has_joined(a, b) or (@is_placed(a) and @is_placed(b))
}

// The number that stands for an identifier's chain, until the next join.
pub fn Chains.root(edit self, id: Identifier) -> Size {
  claim @root_of(id) == result
  claim every other: Identifier {
    @root_of(other) == (old self).root_of(other) or (other == id and (old self).root_of(id) is none)
  }

  claim every other: Identifier { @is_placed(other) == (old self).is_placed(other) }
  claim every a: Identifier {
    every b: Identifier { @has_joined(a, b) == (old self).has_joined(a, b) }
  }

  count = @nodes.size
  node = @nodes.get_or_insert(id, count)
  @sets.find(node)
}

pub fn Chains.place(edit self, id: Identifier) {
  claim every other: Identifier {
    @is_placed(other) == ((old self).is_placed(other) or @has_joined(other, id))
  }

  claim every a: Identifier {
    every b: Identifier { @has_joined(a, b) == (old self).has_joined(a, b) }
  }

  @placed.add(@root(id))
}

// Two orders that were each placed are never joined, whatever else they share.
pub fn Chains.join(edit self, first: Identifier, second: Identifier) {
  spec was = old self
  spec is_refused = was.is_placed(first) and was.is_placed(second)
  claim every a: Identifier {
    every b: Identifier {
      @has_joined(a, b)
        == (was.has_joined(a, b)
          or (not is_refused
            and was.is_in_either(a, first, second)
            and was.is_in_either(b, first, second)))
    }
  }

  claim every id: Identifier {
    @is_placed(id)
      == (was.is_placed(id)
        or (was.is_in_either(id, first, second)
          and (was.is_placed(first) or was.is_placed(second))))
  }

  (a, b) = (@root(first), @root(second))
  if @placed.has(a) and @placed.has(b) { return }
  _ = @sets.union(a, b)
  if @placed.has(a) or @placed.has(b) { @placed.add(@sets.find(a)) }
}

pub spec fn Chains.is_in_either(
  self,
  id: Identifier,
  first: Identifier,
  second: Identifier,
) -> Bool {
  @has_joined(id, first) or @has_joined(id, second)
}
