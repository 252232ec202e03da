// Proposes each move, and changes nothing itself. It has four jobs, each in a part of its own:
// choosing the next gate, a lane for a bag and a bag for a desk, and mending bookings. This file
// has what they share. Their claims are in the terms of policy.stet.
import ./account { Account, Bag, Destination, Gate, LaneId, Reservation, Ride }
import ./inspection { Diverted }
import ./policy { Situation, closing_time, is_given_back, stored_blockers, will_block }
import ./site { Site, Time, after_every_flight }

part planner/gates, planner/lanes, planner/desks, planner/bookings

// Whether a bag is in the wave, and would reach its flight before that closes if its gate had the
// loop to itself. It has `depth` bags in front of it.
fn can_make_flight(site: Site, account: Account, bag: Bag, depth: Size, now: Time) -> Bool {
  claim result == policy.can_make_flight(site, account, bag, depth, now)

  flight = site.flights[bag.flight]
  flight.is_in_wave and now + fastest_retrieval(site, account.loop_capacity, depth) <= flight.closes
}

// Returns how long the bag at `depth` would take to reach its flight if its lane had the loop to
// itself. Each time that the lane fills the loop, its gate has to wait for a bag to get off.
fn fastest_retrieval(site: Site, loop_capacity: Size, depth: Size) -> Int {
  claim result == policy.time_to_release(site, loop_capacity, depth + 1) + site.ride_seconds

  if loop_capacity > 0 {
    proof policy.releases_go_in_laps(
      site,
      loop_capacity,
      depth / loop_capacity,
      depth % loop_capacity,
    )
  }

  trip = site.release_seconds + site.ride_seconds
  if depth < loop_capacity { return depth * site.release_seconds + trip }

  lap = max(trip, loop_capacity * site.release_seconds)
  depth / loop_capacity * lap + depth % loop_capacity * site.release_seconds + trip
}

fn is_sooner(
  site: Site,
  account: Account,
  bag: Bag,
  depth: Size,
  now: Time,
  deadline: Time,
) -> Bool {
  site.flights[bag.flight].closes < deadline and can_make_flight(site, account, bag, depth, now)
}

// Of some bags that could each start to leave inspection at `leaves`, returns the one with the
// soonest deadline, and when that is. In a tie it's the one nearest the front of the line. That's
// the first to have arrived even among inspected bags, since the desks break ties in the same way.
fn first_in_line(site: Site, account: Account, line: [Diverted], leaves: Time) -> (Bag, Time)? {
  claim (result is not none)
    == line.any(each => policy.return_deadline(site, each.bag, leaves) is not none)
  claim if result is some((bag, deadline)) {
    policy.is_first_in_line(site, line, bag, leaves)
      and policy.return_deadline(site, bag, leaves) == deadline
  }

  var best: (Bag, Time)? = none
  for each in line {
    flight = site.flights[each.bag.flight]
    deadline: Time = if flight.is_in_wave { flight.closes } else { after_every_flight }
    if best is some((_, soonest)) and soonest <= deadline { continue }
    if not flight.is_in_wave or can_make_flight(site, account, each.bag, 0, leaves) {
      best = (each.bag, deadline)
    }
  }

  best
}

// For each lane, whether its gate has a reservation.
fn busy_gates(account: Account) -> List<Bool> {
  claim result.size == account.lanes.size
  claim every id, is_busy in result {
    is_busy == account.reservations.any(each => each.from.is_lane(id))
  }

  var is_busy = List.filled(account.lanes.size, false)
  for reservation in account.reservations {
    if reservation.from is :lane(id) { is_busy[id] = true }
  }

  is_busy
}
