// What ordinary_search.stet and week_search.stet have in common. Each puts a quick bound on the
// rank of every route, and books them from the highest bound down until none could beat its Choice.
// Then it tries new teachers. The rest is their own, because what a route does for an ordinary week
// is known before it has dates, and what it does for the plan's own weeks only afterward.
import parallel
import ./booking { Booking }
import ./hub { Hub }
import ./routes { Routes, UntaughtRoute }

// After this many ties, a search stops looking for one that ends sooner. A large hub can have
// hundreds. Each search says which ties it counts, and changing that changes some plans.
pub const max_ties = 8

// The best booking so far. Of those that rank highest, it's the one that ends first, then the one
// with the fewest classes, and then the first that was offered.
pub type Choice<Rank: Ordered> { pub readonly best: Booking?, pub readonly rank: Rank, ties: Int }

// A booking has to rank above `worthless` to be chosen.
pub fn Choice.new(take worthless: Rank) -> Choice<Rank> {
  Choice { best: none, rank: worthless, ties: 0 }
}

// Whether a route of this rank is still worth a look.
pub fn Choice.is_open_to(self, rank: Rank) -> Bool {
  rank > @rank or (rank == @rank and @ties < max_ties)
}

// `booked` is none for a route that found no dates. That can count as a tie, but never wins.
pub fn Choice.offer(edit self, take booked: Booking?, take rank: Rank) {
  if rank == @rank { @ties += 1 }
  booking = booked else return
  if rank > @rank {
    (@best, @rank, @ties) = (booking, rank, 0)
  } else if rank == @rank and @best is some(best) and is_sooner(booking, best) {
    @best = booking
  }
}

fn is_sooner(booking: Booking, other: Booking) -> Bool {
  (booking.end, booking.classes.size) < (other.end, other.classes.size)
}

// All that's found for each person, on every core. The file's order is kept, as it settles ties.
pub fn gather<T>(hub: Hub, find: pure fn(Size) -> List<T>) -> List<T> {
  var found = List<T>()
  by_person = parallel.filled_by(hub.people.size, person => find(person))
  for of_person in take by_person { found.append(of_person) }
  found
}

// Each untaught route to one of these calls that a search has a use for, with its candidate.
pub fn untaught_candidates<Candidate: Owned>(
  hub: Hub,
  routes: Routes,
  calls: Set<Size>,
  candidate_for: pure fn(UntaughtRoute) -> Candidate?,
) -> List<(UntaughtRoute, Candidate)> {
  gather(hub, agent => {
    routes.untaught_routes(hub, agent, calls)
      .filter_map(untaught => (copy untaught, try candidate_for(untaught)))
  })
}
