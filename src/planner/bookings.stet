// Mends bookings. A release is rebooked when a correction has changed its bag, and a bag that's
// riding back to a draining lane is rerouted when another lane has room.
part of planner

// The bag that a lane's release is now for, and where it goes.
pub data Rebooking { lane: LaneId, bag: Bag, to: Destination }

// Books the first stale release for the bag that's now on record, if any release is stale.
pub fn next_rebooking(site: Site, account: Account, stuck: Set<LaneId>, now: Time) -> Rebooking? {
  spec situation = Situation { site, account, stuck, now }

  // **Rebooked in order.** It's the first lane with a stale release, for the bag at its front.
  claim every reservation in account.reservations {
    if reservation.from is :lane(id) and account.is_stale(reservation) {
      result is some(first) and first.lane <= id
    }
  }

  claim if result is some(Rebooking { lane, bag, .. }) {
    account.reservations.any(each => each.from == :lane(lane) and account.is_stale(each))
      and account.can_release(:lane(lane), bag)
  }

  // The bag goes to its flight if it can make it by the release that has already begun. Otherwise
  // it's stored like any bag in the way, and may take the place that the release gives back.
  claim if result is some(Rebooking { lane, bag, to }) {
    account.reservation(:lane(lane)) is some(stale)
      and if policy.can_make_flight(site, account, bag, 0, stale.timing.begins) {
        to == :flight(bag.flight)
      } else if situation.has_storage(lane) {
        to is :lane(id) and situation.can_store(lane, id) and situation.is_best_lane(lane, bag, id)
      } else {
        to == :lane(lane)
      }
  }

  lane = try first_stale_lane(account)
  stale = account.reservation(:lane(lane)) else panic("that lane's release is reserved")
  bag = account.lanes[lane].bags[0]
  to = destination(site, account, stuck, stale.from, bag, stale.timing.begins, now)
    else panic("a bag can always go back into its own lane")
  Rebooking { lane, bag, to }
}

// Returns the first lane whose release is reserved for a bag that a correction has since replaced.
fn first_stale_lane(account: Account) -> LaneId? {
  claim if result is some(id) {
    account.reservations.any(each => each.from == :lane(id) and account.is_stale(each))
  }

  claim every reservation in account.reservations {
    if reservation.from is :lane(id) and account.is_stale(reservation) {
      result is some(first) and first <= id
    }
  }

  account.reservations
    .filter_map(reservation => {
      :lane(id) = reservation.from else return none
      if account.lanes[id].bags[0] != reservation.bag { id } else { none }
    })
    .min()
}

// A new lane for the bag that's `at` this position on the loop.
pub data Reroute { at: Size, to: LaneId }

// Finds another lane for a bag that's riding back to a draining one, if there's room anywhere.
pub fn next_reroute(site: Site, account: Account, stuck: Set<LaneId>, now: Time) -> Reroute? {
  spec situation = Situation { site, account, stuck, now }

  // **Rerouted.** No bag is left to ride there while a working lane that isn't draining has room.
  claim (result is not none)
    == (account.on_loop.any(ride => account.is_bound_for_draining(ride))
      and situation.has_storage(none))

  // The lane is chosen as for any bag that has none of its own.
  claim if result is some(Reroute { at, to }) {
    account.on_loop.get(at) is some(ride)
      and account.is_bound_for_draining(ride)
      and situation.can_store(none, to)
      and situation.is_best_lane(none, ride.bag, to)
  }

  at = try first_bound_for_draining(account)
  Reroute { at, to: try best_lane(site, account, stuck, none, account.on_loop[at].bag, now) }
}

// Of the bags that are riding to draining lanes, returns the position of the one that was released
// first. In a tie it's the one whose lane is listed first, which may have joined the loop second.
fn first_bound_for_draining(account: Account) -> Size? {
  claim (result is not none) == account.on_loop.any(ride => account.is_bound_for_draining(ride))
  claim if result is some(at) {
    account.on_loop.get(at) is some(ride) and account.is_bound_for_draining(ride)
  }

  if account.draining.is_empty() { return none }

  var first: (Time, LaneId, Size)? = none
  for at, ride in account.on_loop {
    if first is some((due, _, _)) and due < ride.due { break }  // The rest were released later.

    :lane(id) = ride.to else continue
    if first is some((_, leader, _)) and leader < id { continue }
    if account.draining.has(id) { first = (ride.due, id, at) }
  }

  first?.2
}
