// Small rotas that a test's parameters can describe.
import ./cover
import ./rota { Offer, Rota }

pub type Few = Int where 0 <= it <= 12
pub data DrawnOffer { hours: Few, can_take: [Bool; 4] }

pub fn filled(needs: [Few; 4], drawn: [DrawnOffer]) -> Rota {
  offers = drawn.map(offer => Offer { hours: u8(offer.hours), can_take: copy offer.can_take[..] })
  var rota = Rota(needs.map(hours => Size(hours)), offers)
  cover.fill(edit rota)
  rota
}

// How many more hours these calls need than all who can take one of them have.
pub fn excess(calls: [Size], needs: [Few; 4], offers: [DrawnOffer]) -> Int {
  takers = offers.filter(offer => calls.any(call => offer.can_take[call]))
  calls.sum(call => Int(needs[call])) - takers.sum(offer => Int(offer.hours))
}
