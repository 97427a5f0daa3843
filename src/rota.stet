// One week's hours, shared out among the kinds of call. Everything that the program says about
// cover is read from a Rota, and only this module can change one.

// What one person can offer the phones. `can_take` has an entry for each kind of call.
pub data Offer { hours: u8, can_take: List<Bool> }

pub type Rota {
  pub readonly needs: List<Size>,      // by call
  pub readonly offers: List<Offer>,    // by person
  pub readonly given: List<List<u8>>,  // by person, and then by call
  pub readonly idle: List<Int>,        // by person
  pub readonly covered: List<Int>,     // by call
}
  claim @given.size == @offers.size and @idle.size == @offers.size and @covered.size == @needs.size
  claim every offer in @offers { offer.can_take.size == @needs.size }
  claim every row in @given { row.size == @needs.size }

  // Each of a person's hours goes to one kind of call, or to none.
  claim every person in 0..@offers.size {
    @idle[person] >= 0 and @given[person].sum() + @idle[person] == @offers[person].hours
  }

  // People only get calls that they can take.
  claim every person in 0..@offers.size {
    every call in 0..@needs.size {
      @given[person][call] == 0 or (@given[person][call] > 0 and @offers[person].can_take[call])
    }
  }

  // A call's cover is the hours that people have been given for it, and nothing else.
  claim every call in 0..@needs.size {
    @covered[call] == @given.sum(row => row[call]) and @covered[call] <= @needs[call]
  }

// Returns a rota in which everyone is idle.
pub fn Rota.new(take needs: List<Size>, take offers: List<Offer>) -> Rota {
  require every offer in offers { offer.can_take.size == needs.size }
  claim result.needs == needs and result.offers == offers

  Rota {
    given: List.filled(offers.size, List.filled(needs.size, u8(0))),
    idle: offers.map(offer => Int(offer.hours)),
    covered: List.filled(needs.size, 0),
    needs,
    offers,
  }
}

pub fn Rota.missing(self, call: Size) -> Int { @needs[call] - @covered[call] }

// The hours of calls that nobody answers.
pub spec fn Rota.unanswered(self) -> Int { @needs.sum() - @covered.sum() }

// No other way to share out the same people's hours answers more calls.
pub spec fn Rota.is_best(self) -> Bool {
  every other: Rota {
    if other.needs == @needs and other.offers == @offers { @unanswered() <= other.unanswered() }
  }
}

pub fn Rota.shortfall(self) -> Int {
  claim result == @unanswered()

  @needs.sum() - @covered.sum()
}

pub fn Rota.is_complete(self) -> Bool {
  claim result == every call in 0..@needs.size { @given.sum(row => row[call]) == @needs[call] }

  every call in 0..@needs.size { @covered[call] == @needs[call] }
}

// Gives a call as many of a person's idle hours as it still needs, up to `most`.
pub fn Rota.assign(edit self, person: Size, call: Size, most: Size) {
  if not @offers[person].can_take[call] { return }
  hours = min(most, min(@idle[person], @missing(call)))
  @given[person][call] += u8(hours)
  @idle[person] -= hours
  @covered[call] += hours
}

// Takes back the hours that a person gives to a call, up to `most`.
pub fn Rota.release(edit self, person: Size, call: Size, most: Size) {
  hours = min(most, Int(@given[person][call]))
  @given[person][call] -= u8(hours)
  @idle[person] += hours
  @covered[call] -= hours
}

// Takes a person off the phones for the week. Their calls are left uncovered.
pub fn Rota.send_away(edit self, person: Size) {
  claim @offers[person].hours == 0
  claim @needs == old @needs and @offers.size == old @offers.size
  claim every at, offer in @offers {
    offer.can_take == (old @offers)[at].can_take
      and (at == person or offer.hours == (old @offers)[at].hours)
  }

  for call in 0..@needs.size {
    invariant every earlier in 0..call { @given[person][earlier] == 0 }

    @release(person, call, @given[person][call])
  }

  @idle[person] = 0
  @offers[person].hours = 0
}

// Lets a person take a kind of call, as they could after training.
pub fn Rota.allow(edit self, person: Size, call: Size) { @offers[person].can_take[call] = true }
