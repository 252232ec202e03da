// Mends bookings. A release is rebooked when a correction has changed its bag, and a bag that's
// riding back to a draining lane is rerouted when another lane has room.
part of planner

// Returns the first lane whose release is reserved for a bag that a correction has since replaced.
pub fn next_to_rebook(account: Account) -> LaneId? {
  claim if result is some(id) {
    account.reservations.any(each => each.from == :lane(id) and account.is_stale(each))
  }

  claim every reservation in account.reservations {
    if reservation.from is :lane(id) and account.is_stale(reservation) {
      result is some(first) and first <= id
    }
  }

  account.reservations
    .filter_map(reservation => {
      :lane(id) = reservation.from else return none
      if account.lanes[id].bags[0] != reservation.bag { id } else { none }
    })
    .min()
}

// A new lane for the bag that's `at` this position on the loop.
pub data Reroute { at: Size, to: LaneId }

// Finds another lane for a bag that's riding back to a draining one, if there's room anywhere.
pub fn next_reroute(site: Site, account: Account, stuck: Set<LaneId>, now: Time) -> Reroute? {
  spec situation = Situation { site, account, stuck, now }

  // **Rerouted.** No bag is left to ride there while a working lane that isn't draining has room.
  claim (result is not none)
    == (account.on_loop.any(ride => account.is_bound_for_draining(ride))
      and situation.has_storage(none))

  // The lane is chosen as for any bag that has none of its own.
  claim if result is some(Reroute { at, to }) {
    account.on_loop.get(at) is some(ride)
      and account.is_bound_for_draining(ride)
      and situation.can_store(none, to)
      and situation.is_best_lane(none, ride.bag, to)
  }

  at = try first_bound_for_draining(account)
  Reroute { at, to: try best_lane(site, account, stuck, none, account.on_loop[at].bag, now) }
}

// Of the bags that are riding to draining lanes, returns the position of the one that was released
// first. In a tie it's the one whose lane is listed first, which may have joined the loop second.
fn first_bound_for_draining(account: Account) -> Size? {
  claim (result is not none) == account.on_loop.any(ride => account.is_bound_for_draining(ride))
  claim if result is some(at) {
    account.on_loop.get(at) is some(ride) and account.is_bound_for_draining(ride)
  }

  if account.draining.is_empty() { return none }

  var first: (Time, LaneId, Size)? = none
  for at, ride in account.on_loop {
    if first is some((due, _, _)) and due < ride.due { break }  // The rest were released later.

    :lane(id) = ride.to else continue
    if first is some((_, leader, _)) and leader < id { continue }
    if account.draining.has(id) { first = (ride.due, id, at) }
  }

  first?.2
}
