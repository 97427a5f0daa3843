import ./rota { Offer }

type Few = Int where 0 <= it <= 12
data DrawnOffer { hours: Few, can_take: [Bool; 4] }

fn filled(needs: [Few; 4], drawn: [DrawnOffer]) -> Rota {
  offers = drawn.map(offer => Offer { hours: u8(offer.hours), can_take: copy offer.can_take[..] })
  var rota = Rota(needs.map(hours => Size(hours)), offers)
  fill(edit rota)
  rota
}

// Hall's theorem: the least shortfall is the most by which any set of calls needs more hours than
// all who can take one of them have.
fn least_shortfall(needs: [Few; 4], offers: [DrawnOffer]) -> Int {
  var worst = 0
  for set in 0..16 {
    calls = [0, 1, 2, 3].filter(call => (set >> call) & 1 == 1)
    takers = offers.filter(offer => calls.any(call => offer.can_take[call]))
    worst = max(worst, calls.sum(call => Int(needs[call])) - takers.sum(offer => Int(offer.hours)))
  }

  worst
}

test "no other rota answers more calls" (needs: [Few; 4], offers: [DrawnOffer; 5]) {
  rota = filled(needs, offers)
  expect rota.shortfall() == least_shortfall(needs, offers)
  expect rota.is_complete() == (rota.shortfall() == 0)
}

test "one person's hours don't cover two kinds of call" {
  rota = filled([8, 8, 0, 0], [DrawnOffer { hours: 10, can_take: [true, true, false, false] }])
  expect rota.given == [[8, 2, 0, 0]] and rota.shortfall() == 6
}

test "people move along a chain to free the only one who can take a call" {
  rota = filled(
    [5, 5, 5, 5],
    [
      DrawnOffer { hours: 5, can_take: [true, false, false, true] },
      DrawnOffer { hours: 5, can_take: [true, true, false, false] },
      DrawnOffer { hours: 5, can_take: [false, true, true, false] },
      DrawnOffer { hours: 5, can_take: [false, false, true, false] },
    ],
  )
  expect rota.given == [[0, 0, 0, 5], [5, 0, 0, 0], [0, 5, 0, 0], [0, 0, 5, 0]]
}
