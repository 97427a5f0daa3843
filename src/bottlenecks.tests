import ./drawn_rotas { DrawnOffer, Few, excess, filled }

test "the bottlenecks are the smallest set of calls with the worst excess" (
  needs: [Few; 4],
  offers: [DrawnOffer; 4],
) {
  found = find(filled(needs, offers))
  for bottleneck in found {
    expect bottleneck.shortfall > 0
    expect bottleneck.shortfall == excess(bottleneck.calls, needs, offers)
  }

  all_calls: List<Size> = [0, 1, 2, 3]
  sets = List.filled_by(16, set => all_calls.filter(call => (set >> call) & 1 == 1))
  expect found.flat_map(bottleneck => copy bottleneck.calls).sorted()
    == sets.min_by(calls => (-excess(calls, needs, offers), calls.size))
}

test "calls that compete for a person are one bottleneck, and others are apart" {
  offers = [
    DrawnOffer { hours: 10, can_take: [true, true, false, false] },
    DrawnOffer { hours: 0, can_take: [true, true, true, true] },
    DrawnOffer { hours: 9, can_take: [false, false, false, true] },
  ]
  expect find(filled([6, 6, 3, 9], offers))
    == [Bottleneck { calls: [0, 1], shortfall: 2 }, Bottleneck { calls: [2], shortfall: 3 }]
}
