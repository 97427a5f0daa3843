// Why `fill` leaves the fewest hours unanswered: it ends with a minimum cut. The calls that are
// still short are all stuck, and the stuck calls already get every hour that could go to them.
part of cover

// Whoever can take a stuck call gives all of their hours to stuck calls.
spec fn is_closed(rota: Rota, is_stuck: [Bool]) -> Bool {
  is_stuck.size == rota.needs.size and every person in 0..rota.offers.size {
    every call in 0..is_stuck.size {
      if is_stuck[call] and rota.offers[person].can_take[call] {
        rota.idle[person] == 0
          and every other in 0..is_stuck.size { rota.given[person][other] == 0 or is_stuck[other] }
      }
    }
  }
}

// Each call before `end` is covered or stuck.
spec fn is_settled(rota: Rota, is_stuck: [Bool], end: Int) -> Bool {
  end <= is_stuck.size
    and end <= rota.needs.size
    and every call in 0..end { is_stuck[call] or rota.covered[call] == rota.needs[call] }
}

// The hours that one person gives to stuck calls.
spec fn stuck_total(hours: [u8], is_stuck: [Bool]) -> Int {
  range_list(0, is_stuck.size).sum(call => stuck_hours(hours, is_stuck, call))
}

spec fn stuck_hours(hours: [u8], is_stuck: [Bool], call: Int) -> Int {
  if 0 <= call < hours.size and call < is_stuck.size and is_stuck[call] { hours[call] } else { 0 }
}

spec fn stuck_cover(rota: Rota, is_stuck: [Bool], call: Int) -> Int {
  if 0 <= call < rota.covered.size and call < is_stuck.size and is_stuck[call] {
    rota.covered[call]
  } else {
    0
  }
}

proof fn settled_is_best(rota: Rota, is_stuck: [Bool]) {
  require is_closed(rota, is_stuck) and is_settled(rota, is_stuck, rota.needs.size)
  claim rota.is_best()

  prove every other: Rota {
    if other.needs == rota.needs and other.offers == rota.offers {
      other.covered.sum() <= rota.covered.sum()
    }
  } by {
    covers_no_more(rota, other, is_stuck)
  }
}

// The other calls are fully covered, and nobody can give the stuck ones more than they do.
proof fn covers_no_more(rota: Rota, other: Rota, is_stuck: [Bool]) {
  require is_closed(rota, is_stuck) and is_settled(rota, is_stuck, rota.needs.size)
  require other.needs == rota.needs and other.offers == rota.offers
  claim other.covered.sum() <= rota.covered.sum()

  people = range_list(0, rota.offers.size)
  calls = range_list(0, is_stuck.size)
  prove every person in 0..rota.offers.size {
    stuck_total(other.given[person], is_stuck) <= stuck_total(rota.given[person], is_stuck)
  } by {
    gives_no_more(rota, other, is_stuck, person)
  }

  prove other.given.sum(row => stuck_total(row, is_stuck))
    <= rota.given.sum(row => stuck_total(row, is_stuck))
  by_call_or_person(rota, is_stuck)
  by_call_or_person(other, is_stuck)
  prove calls.sum(call => other.covered[call] - stuck_cover(other, is_stuck, call))
    <= calls.sum(call => rota.covered[call] - stuck_cover(rota, is_stuck, call))
}

proof fn gives_no_more(rota: Rota, other: Rota, is_stuck: [Bool], person: Int) {
  require is_closed(rota, is_stuck) and 0 <= person < rota.offers.size
  require other.needs == rota.needs and other.offers == rota.offers
  claim stuck_total(other.given[person], is_stuck) <= stuck_total(rota.given[person], is_stuck)

  if any call in 0..is_stuck.size { is_stuck[call] and rota.offers[person].can_take[call] } {
    prove stuck_total(other.given[person], is_stuck) <= other.given[person].sum()
    prove stuck_total(rota.given[person], is_stuck) == rota.given[person].sum()
  }
}

proof fn by_call_or_person(rota: Rota, is_stuck: [Bool]) {
  require is_stuck.size == rota.needs.size
  claim rota.given.sum(row => stuck_total(row, is_stuck))
    == range_list(0, is_stuck.size).sum(call => stuck_cover(rota, is_stuck, call))

  sum_by_rows_or_columns(
    rota.given,
    range_list(0, is_stuck.size),
    (row, call) => stuck_hours(row, is_stuck, call),
    row => stuck_total(row, is_stuck),
    call => stuck_cover(rota, is_stuck, call),
  )
}

// The move's person can take its call, and that call isn't stuck.
spec fn is_open(move: Move, rota: Rota, is_stuck: [Bool]) -> Bool {
  is_stuck.size == rota.needs.size
    and move.person < rota.offers.size
    and move.to < is_stuck.size
    and rota.offers[move.person].can_take[move.to]
    and not is_stuck[move.to]
}

spec fn can_move(rota: Rota, move: Move, hours: Int) -> Bool {
  move.person < rota.offers.size
    and if move.from is some(from) {
      from < rota.needs.size and hours <= rota.given[move.person][from]
    } else {
      hours <= rota.idle[move.person]
    }
}

// The first move is to the short call, each makes up for the one before, the last uses idle time,
// and no call comes twice.
spec fn is_chain(moves: [Move], short: Size, rota: Rota, is_stuck: [Bool]) -> Bool {
  moves.size > 0
    and moves[0].to == short
    and moves[moves.size - 1].from is none
    and every at in 0..moves.size { is_open(moves[at], rota, is_stuck) }
    and every at in 0..moves.size - 1 { moves[at].from == some(moves[at + 1].to) }
    and every at in 0..moves.size {
      every earlier in 0..at { moves[earlier].to != moves[at].to }
    }
}

spec fn is_found(call: Int, short: Size, left_by: [Move?]) -> Bool {
  0 <= call < left_by.size and (call == short or left_by[call] is not none)
}

// Every call that the search has found was left by an open move to another that it has found.
spec fn is_tree(left_by: [Move?], short: Size, rota: Rota, is_stuck: [Bool]) -> Bool {
  left_by.size == rota.needs.size and every call in 0..left_by.size {
    if left_by[call] is some(move) {
      move.from is some(from)
        and from == call
        and is_open(move, rota, is_stuck)
        and is_found(move.to, short, left_by)
    }
  }
}

// `reached` lists just the calls that have been found, and none of them is stuck.
spec fn is_search(
  rota: Rota,
  short: Size,
  is_stuck: [Bool],
  reached: [Size],
  left_by: [Move?],
) -> Bool {
  is_tree(left_by, short, rota, is_stuck)
    and is_stuck.size == left_by.size
    and every at in 0..reached.size {
      is_found(reached[at], short, left_by) and not is_stuck[reached[at]]
    }
    and every call: Size {
      if is_found(call, short, left_by) { reached.has(call) }
    }
}

// All of the person's hours go to calls that are stuck or have been found.
spec fn is_tied_up(
  rota: Rota,
  person: Int,
  short: Size,
  is_stuck: [Bool],
  left_by: [Move?],
) -> Bool {
  0 <= person < rota.offers.size
    and is_stuck.size == rota.needs.size
    and rota.idle[person] == 0
    and every call in 0..rota.needs.size {
      rota.given[person][call] == 0 or is_stuck[call] or is_found(call, short, left_by)
    }
}

spec fn has_asked_all(rota: Rota, call: Size, is_asked: [Bool]) -> Bool {
  call < rota.needs.size
    and is_asked.size == rota.offers.size
    and every person in 0..is_asked.size {
      is_asked[person] or not rota.offers[person].can_take[call]
    }
}

// The moves are those that `left_by` leads through, back from the last.
spec fn is_path(moves: [Move], last: Move, left_by: [Move?]) -> Bool {
  moves.size > 0 and moves[moves.size - 1] == last and every at in 0..moves.size {
    moves[at].to < left_by.size
      and if at == 0 {
        left_by[moves[at].to] is none
      } else {
        left_by[moves[at].to] == some(moves[at - 1])
      }
  }
}
