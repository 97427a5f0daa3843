// Shares out a rota's hours so that as few calls as possible go unanswered. This is a maximum flow,
// found by augmenting paths. It works on the Rota itself so that it can carry on after a small
// change, which the planner makes many thousands of times.
import ./rota { Rota }

// A person takes on hours of the call `to`, and gives up as many of `from`, or of their idle time.
data Move { person: Size, to: Size, from: Size? }

pub fn fill(edit rota: Rota) {
  claim rota.needs == old rota.needs and rota.offers == old rota.offers

  // Once a search has failed, no later one can succeed through the calls that it reached.
  var is_stuck = List.filled(rota.needs.size, false)
  for call in 0..rota.needs.size {
    while rota.missing(call) > 0 and not is_stuck[call] {
      moves = find_moves(rota, call, edit is_stuck) else break
      var hours = rota.missing(call)
      for move in moves { hours = min(hours, movable_hours(rota, move)) }
      for move in moves {
        if move.from is some(from) { rota.release(move.person, from, hours) }
        rota.assign(move.person, move.to, hours)
      }
    }
  }
}

fn movable_hours(rota: Rota, move: Move) -> Int {
  if move.from is some(from) { rota.given[move.person][from] } else { rota.idle[move.person] }
}

// Returns a shortest chain of moves that begins by giving `short` more hours, in which each move
// makes up for the one before and the last uses idle time. If there's none, it marks the calls that
// it reached as stuck.
fn find_moves(rota: Rota, short: Size, edit is_stuck: [Bool]) -> List<Move>? {
  var reached: List<Size> = [short]
  var left_by = List<Move?>.filled(rota.needs.size, none)
  var is_asked = List.filled(rota.offers.size, false), next = 0
  while next < reached.size {
    call = reached[next]
    next += 1
    if idle_taker(rota, call) is some(person) {
      return chain_ending_in(Move { person, to: call, from: none }, left_by)
    }

    for person, offer in rota.offers {
      if is_asked[person] or not offer.can_take[call] { continue }
      is_asked[person] = true
      for other, hours in rota.given[person] {
        if hours > 0 and other != short and left_by[other] is none and not is_stuck[other] {
          left_by[other] = Move { person, to: call, from: other }
          reached.push(other)
        }
      }
    }
  }

  for call in reached { is_stuck[call] = true }
  none
}

fn idle_taker(rota: Rota, call: Size) -> Size? {
  for person, hours in rota.idle {
    if hours > 0 and rota.offers[person].can_take[call] { return person }
  }

  none
}

fn chain_ending_in(last: Move, left_by: [Move?]) -> List<Move> {
  var moves: List<Move> = [last], call = last.to
  while left_by[call] is some(move) {
    moves.push(move)
    call = move.to
  }

  moves.reversed()
}
