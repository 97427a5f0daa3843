// Finds which calls are to blame for a rota's shortfall. The call that a rota happens to leave
// short says little, since its people could have left another short instead.
import graph
import ./rota { Rota }

// Calls that together need more hours than all who can take any of them have.
pub data Bottleneck { calls: List<Size>, shortfall: Int }

// Each call before `end` that the rota leaves short is one of these.
spec fn has_short_calls(calls: [Size], rota: Rota, end: Int) -> Bool {
  every call: Size {
    if call < end and call < rota.needs.size and rota.covered[call] < rota.needs[call] {
      calls.has(call)
    }
  }
}

// Every call that the rota leaves short is in one of these.
pub spec fn leave_none_out(found: [Bottleneck], rota: Rota) -> Bool {
  every call: Size {
    if call < rota.needs.size and rota.covered[call] < rota.needs[call] {
      any bottleneck in found { bottleneck.calls.has(call) }
    }
  }
}

// The rota has to be filled. Every such rota for the same week gives the same answer.
pub fn find(rota: Rota) -> List<Bottleneck> {
  proved require rota.is_best()
  claim leave_none_out(result, rota)

  var reached = List<Size>(), is_reached = List.filled(rota.needs.size, false)
  for call in 0..rota.needs.size {
    invariant has_short_calls(reached, rota, call)

    if rota.missing(call) > 0 {
      is_reached[call] = true
      reached.push(call)
    }
  }

  // A call is part of the problem if it keeps someone busy who could take one that's short. Calls
  // are in the same bottleneck if they compete for the same person.
  var rivals = graph.UnionFind.new(), next = 0
  var first_call = List<Size?>.filled(rota.offers.size, none)
  while next < reached.size {
    invariant has_short_calls(reached, rota, rota.needs.size)

    call = reached[next]
    next += 1
    for person, offer in rota.offers {
      if offer.hours == 0 or not offer.can_take[call] { continue }
      if first_call[person] is some(rival) {
        _ = rivals.union(rival, call)
        continue
      }

      first_call[person] = call
      for other, hours in rota.given[person] {
        if hours > 0 and not is_reached[other] {
          is_reached[other] = true
          reached.push(other)
        }
      }
    }
  }

  var found = Map<Size, Bottleneck>()
  reached.sort()
  for at, call in reached {
    invariant every earlier in 0..at {
      any _, group in found { group.calls.has(reached[earlier]) }
    }

    edit bottleneck = found.get_or_insert(rivals.find(call), Bottleneck { calls: [], shortfall: 0 })
    bottleneck.calls.push(call)
    bottleneck.shortfall += rota.missing(call)
  }

  prove every call in reached {
    any bottleneck in found.values() { bottleneck.calls.has(call) }
  }

  found.values()
}
