// Links the identifiers that an order has had, to find which events belong together.
import ./events { Event, Filing }
import ./identifiers { Chains, Identifier }

// Returns the positions of each order's events. Every event must have some identifier. Each is
// filed as `filings` says, so that a caller can try a filing without changing the event.
pub fn group(events: [Event], filings: [Filing]) -> List<List<Size>> {
  require filings.size == events.size

  // Every event is in exactly one group.
  claim every at: Size {
    result.sum(group => group.count_of(at)) == Int(at < events.size)
  }

  claim every group in result { not group.is_empty() and group.all(at => at < events.size) }

  // No group has another order's events. If no event mixes some identifiers with others, then no
  // group does. And whatever they share, two new orders with different ClOrdIDs are never joined.
  claim every owned: Set<Identifier> {
    if is_closed(owned, events, filings) {
      every group in result {
        every i in group {
          every j in group {
            owned.has(subject(events[i], filings[i])) == owned.has(subject(events[j], filings[j]))
          }
        }
      }
    }
  }

  claim every group in result {
    every i in group {
      every j in group {
        if is_new_order(events[i]) and is_new_order(events[j]) {
          subject(events[i], filings[i]) == subject(events[j], filings[j])
        }
      }
    }
  }

  // An order has one group. Events that share an identifier are only apart if they're about
  // different ones, and each of their groups has its own new order.
  claim every g, first in result {
    every h, second in result {
      every i in first {
        every j in second {
          if g != h {
            subject(events[i], filings[i]) != subject(events[j], filings[j])
              and if share_an_identifier(events[i], filings[i], events[j], filings[j]) {
                first.any(at => is_new_order(events[at]))
              }
          }
        }
      }
    }
  }

  var chains = link(events, filings), groups = Map<Size, List<Size>>()
  spec linked = chains
  for at, event in events {
    invariant every a: Identifier {
      every b: Identifier { chains.has_joined(a, b) == linked.has_joined(a, b) }
    }

    invariant every other: Size {
      groups.values().sum(group => group.count_of(other)) == Int(other < at)
    }

    invariant every root, group in groups {
      not group.is_empty() and every other in group {
        other < at and chains.root_of(subject(events[other], filings[other])) == root
      }
    }

    invariant every other in 0..at {
      chains.root_of(subject(events[other], filings[other])) is some(root)
        and groups.get(root) is some(group)
        and group.has(other)
    }

    groups.get_or_insert(chains.root(home(event, filings[at])), []).push(at)
  }

  groups.values()
}

fn link(events: [Event], filings: [Filing]) -> Chains {
  require filings.size == events.size

  claim is_sound(result, events, filings)
  claim every at, event in events {
    every id: Identifier {
      if carries(event, filings[at], id) { result.is_settled(id, subject(event, filings[at])) }
    }
  }

  var chains = Chains.new()
  for at, event in events {
    invariant every a: Identifier {
      every b: Identifier { chains.has_joined(a, b) == (a == b) }
    }

    invariant every id: Identifier {
      chains.is_placed(id) == any i in 0..at {
        is_new_order(events[i]) and subject(events[i], filings[i]) == id
      }
    }

    if event.action is :new_order(_) { chains.place(home(event, filings[at])) }
  }

  // The surest links are made first, in case an identifier was used for two orders.
  for at, event in events {
    invariant is_sound(chains, events, filings)

    if event.action is :report(report)
        and report.effect is :replaced
        and own_id(event, filings[at]) is some(id) {
      chains.join(id, home(event, filings[at]))
    }
  }

  for at, event in events {
    invariant is_sound(chains, events, filings)
    invariant every i in 0..at {
      if own_id(events[i], filings[i]) is some(id) {
        chains.is_settled(id, subject(events[i], filings[i]))
      }
    }

    if own_id(event, filings[at]) is some(id) { chains.join(id, home(event, filings[at])) }
  }

  for at, event in events {
    invariant is_sound(chains, events, filings)
    invariant every i, other in events {
      if own_id(other, filings[i]) is some(id) { chains.is_settled(id, subject(other, filings[i])) }
    }

    invariant every i in 0..at {
      if exchange_id(events[i]) is some(id) {
        chains.is_settled(id, subject(events[i], filings[i]))
      }
    }

    if exchange_id(event) is some(id) { chains.join(id, home(event, filings[at])) }
  }

  chains
}

// A request is about the order that it names, even if its own identifier was used for another.
fn home(event: Event, filing: Filing) -> Identifier {
  claim result == subject(event, filing)

  if filing is :apart and event.id is some(id) { return :reused(id) }
  if event.action is not :new_order(_) {
    if event.earlier_id() is some(id) { return :firm(id) }
    if filing is not :by_id and event.exchange_id is some(id) { return :exchange(id) }
  }

  if event.id is some(id) { return :firm(id) }
  :exchange(event.exchange_id else panic("an event with no identifier isn't decoded"))
}

fn own_id(event: Event, filing: Filing) -> Identifier? {
  if filing is :by_id { :firm(try event.id) } else { none }
}

// This bridges an amendment whose messages are all lost. Rejections are left out, since exchanges
// put all sorts of placeholders in them.
pub fn exchange_id(event: Event) -> Identifier? {
  :report(report) = event.action else return none
  if report.effect is :rejected(_) { return none }
  :exchange(try event.exchange_id)
}

spec fn is_new_order(event: Event) -> Bool { event.action is :new_order(_) }

// The identifier of the order that an event is about.
spec fn subject(event: Event, filing: Filing) -> Identifier {
  if filing is :apart and event.id is some(id) { return :reused(id) }
  named = if is_new_order(event) {
    event.id
  } else if filing is :by_id or (event.previous_id is not none and event.previous_id != event.id) {
    event.previous_id else event.id
  } else if event.exchange_id is none {
    event.id
  } else {
    none
  }

  if named is some(id) { :firm(id) } else { :exchange(event.exchange_id else "") }
}

// Whether an event has this identifier in a field that counts.
spec fn carries(event: Event, filing: Filing, identifier: Identifier) -> Bool {
  identifier == subject(event, filing) or match identifier {
    :firm(id) => event.id == id and filing is :by_id
    :reused(_) => false
    :exchange(id) => {
      event.exchange_id == id
        and event.report() is some(report)
        and report.effect is not :rejected(_)
    }
  }
}

spec fn share_an_identifier(a: Event, a_filing: Filing, b: Event, b_filing: Filing) -> Bool {
  any id: Identifier { carries(a, a_filing, id) and carries(b, b_filing, id) }
}

// No event has one identifier in the set and another outside it.
spec fn is_closed(owned: Set<Identifier>, events: [Event], filings: [Filing]) -> Bool {
  require filings.size == events.size

  every at, event in events {
    every id: Identifier {
      if carries(event, filings[at], id) { owned.has(id) == owned.has(subject(event, filings[at])) }
    }
  }
}

// A chain is placed exactly when it has a new order, has only one, and has no needless link.
spec fn is_sound(chains: Chains, events: [Event], filings: [Filing]) -> Bool {
  require filings.size == events.size

  (every at, event in events {
    if is_new_order(event) { chains.is_placed(subject(event, filings[at])) }
  })
    and (every id: Identifier {
      if chains.is_placed(id) {
        any at, event in events {
          is_new_order(event) and chains.has_joined(id, subject(event, filings[at]))
        }
      }
    })
    and (every i, a in events {
      every j, b in events {
        (first, second) = (subject(a, filings[i]), subject(b, filings[j]))
        if is_new_order(a) and is_new_order(b) and chains.has_joined(first, second) {
          first == second
        }
      }
    })
    and (every owned: Set<Identifier> {
      if is_closed(owned, events, filings) {
        every a: Identifier {
          every b: Identifier {
            if chains.has_joined(a, b) { owned.has(a) == owned.has(b) }
          }
        }
      }
    })
}
