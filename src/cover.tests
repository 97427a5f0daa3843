import ./drawn_rotas { DrawnOffer, Few, excess, filled }

// Hall's theorem: the least shortfall is the most by which any set of calls needs more hours than
// all who can take one of them have.
fn least_shortfall(needs: [Few; 4], offers: [DrawnOffer]) -> Int {
  all_calls: List<Size> = [0, 1, 2, 3]
  var worst = 0
  for set in 0..16 {
    calls = all_calls.filter(call => (set >> call) & 1 == 1)
    worst = max(worst, excess(calls, needs, offers))
  }

  worst
}

test "no other rota answers more calls" (needs: [Few; 4], offers: [DrawnOffer; 5]) {
  rota = filled(needs, offers)
  expect rota.shortfall() == least_shortfall(needs, offers)
  expect rota.is_complete() == (rota.shortfall() == 0)
}

test "one person's hours don't cover two kinds of call" {
  rota = filled([8, 8, 0, 0], [DrawnOffer { hours: 10, can_take: [true, true, false, false] }])
  expect rota.given == [[8, 2, 0, 0]] and rota.shortfall() == 6
}

test "people move along a chain to free the only one who can take a call" {
  rota = filled(
    [5, 5, 5, 5],
    [
      DrawnOffer { hours: 5, can_take: [true, false, false, true] },
      DrawnOffer { hours: 5, can_take: [true, true, false, false] },
      DrawnOffer { hours: 5, can_take: [false, true, true, false] },
      DrawnOffer { hours: 5, can_take: [false, false, true, false] },
    ],
  )
  expect rota.given == [[0, 0, 0, 5], [5, 0, 0, 0], [0, 5, 0, 0], [0, 0, 5, 0]]
}
