// Shares out a rota's hours so that as few calls as possible go unanswered. This is a maximum flow,
// found by augmenting paths. It works on the Rota itself so that it can carry on after a small
// change, which the planner makes many thousands of times.
part cover_proof

import ./rota { Rota }

// A person takes on hours of the call `to`, and gives up as many of `from`, or of their idle time.
data Move { person: Size, to: Size, from: Size? }

pub fn fill(edit rota: Rota) {
  claim rota.needs == old rota.needs and rota.offers == old rota.offers
  claim rota.is_best()

  // Once a search has failed, no later one can succeed through the calls that it reached.
  var is_stuck = List.filled(rota.needs.size, false)
  for call in 0..rota.needs.size {
    while rota.missing(call) > 0 and not is_stuck[call] {
      invariant is_closed(rota, is_stuck) and is_settled(rota, is_stuck, call)

      moves = find_moves(rota, call, edit is_stuck) else break
      make_moves(edit rota, moves, call, proof_only(is_stuck))
    }
  }

  proof settled_is_best(rota, is_stuck)
}

// Moves as many hours along the chain as every move allows.
fn make_moves(edit rota: Rota, moves: [Move], short: Size, is_stuck: ProofOnly<List<Bool>>) {
  proved require is_closed(rota, is_stuck) and is_chain(moves, short, rota, is_stuck)
  claim rota.needs == old rota.needs and rota.offers == old rota.offers
  claim is_closed(rota, is_stuck)
  claim every call in 0..rota.needs.size { rota.covered[call] >= (old rota).covered[call] }

  var hours = rota.missing(short)
  for at, move in moves {
    invariant 0 <= hours <= rota.needs[short] - rota.covered[short]
    invariant every earlier in 0..at { can_move(rota, moves[earlier], hours) }

    hours = min(hours, movable_hours(rota, move))
  }

  for at, move in moves {
    invariant is_closed(rota, is_stuck)
    invariant every later in at..moves.size { can_move(rota, moves[later], hours) }

    // The short call has gained the hours, and the next move's call is owed them.
    invariant every call in 0..rota.needs.size {
      gained = if call == short { hours } else { 0 }
      owed = if at < moves.size and call == moves[at].to { hours } else { 0 }
      rota.covered[call] == (old rota).covered[call] + gained - owed
    }

    if move.from is some(from) { rota.release(move.person, from, hours) }
    rota.assign(move.person, move.to, hours)
  }
}

fn movable_hours(rota: Rota, move: Move) -> Int {
  if move.from is some(from) { rota.given[move.person][from] } else { rota.idle[move.person] }
}

// Returns a shortest chain of moves that begins by giving `short` more hours, in which each move
// makes up for the one before and the last uses idle time. If there's none, it marks the calls that
// it reached as stuck.
fn find_moves(rota: Rota, short: Size, edit is_stuck: [Bool]) -> List<Move>? {
  proved require is_closed(rota, is_stuck) and short < is_stuck.size and not is_stuck[short]
  claim is_closed(rota, is_stuck)
  claim every call in 0..is_stuck.size {
    if (old is_stuck)[call] { is_stuck[call] }
  }

  claim if result is some(moves) { is_chain(moves, short, rota, is_stuck) } else { is_stuck[short] }

  var reached: List<Size> = [short]
  var left_by = List<Move?>.filled(rota.needs.size, none)
  var is_asked = List.filled(rota.offers.size, false), next = 0
  while next < reached.size {
    invariant is_search(rota, short, is_stuck, reached, left_by) and next <= reached.size
    invariant every person in 0..rota.offers.size {
      if is_asked[person] { is_tied_up(rota, person, short, is_stuck, left_by) }
    }

    invariant every at in 0..next { has_asked_all(rota, reached[at], is_asked) }

    call = reached[next]
    next += 1
    if idle_taker(rota, call) is some(person) {
      return chain_ending_in(Move { person, to: call, from: none }, left_by)
    }

    for person, offer in rota.offers {
      invariant is_search(rota, short, is_stuck, reached, left_by) and next <= reached.size

      invariant every earlier in 0..person {
        is_asked[earlier] or not rota.offers[earlier].can_take[call]
      }

      if is_asked[person] or not offer.can_take[call] { continue }
      is_asked[person] = true
      for other, hours in rota.given[person] {
        invariant is_search(rota, short, is_stuck, reached, left_by) and next <= reached.size

        if hours > 0 and other != short and left_by[other] is none and not is_stuck[other] {
          left_by[other] = Move { person, to: call, from: other }
          reached.push(other)
        }
      }
    }
  }

  for at, call in reached {
    invariant every other in 0..is_stuck.size {
      is_stuck[other] == ((old is_stuck)[other] or reached[..at].has(other))
    }

    is_stuck[call] = true
  }

  none
}

fn idle_taker(rota: Rota, call: Size) -> Size? {
  claim if result is some(person) {
    person < rota.offers.size and rota.offers[person].can_take[call]
  } else {
    every person, offer in rota.offers { rota.idle[person] == 0 or not offer.can_take[call] }
  }

  for person, hours in rota.idle {
    if hours > 0 and rota.offers[person].can_take[call] { return person }
  }

  none
}

fn chain_ending_in(last: Move, left_by: [Move?]) -> List<Move> {
  claim is_path(result, last, left_by)

  var moves: List<Move> = [last], call = last.to
  while left_by[call] is some(move) {
    invariant moves.size > 0 and moves[0] == last and call == moves[moves.size - 1].to
    invariant every at in 1..moves.size {
      left_by.get(moves[at - 1].to) is some(found) and found == moves[at]
    }

    moves.push(move)
    call = move.to
  }

  moves.reversed()
}
