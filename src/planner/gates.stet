// Chooses which gate releases next, and holds places on the loop for flights that close sooner.
part of planner

pub data Move { from: Gate, bag: Bag, to: Destination }

// Returns the next bag to release, or none if there's nothing to start at this moment.
pub fn next_move(site: Site, account: Account, stuck: Set<LaneId>, now: Time) -> Move? {
  spec situation = Situation { site, account, stuck, now }

  // **Still open.** A bag is only sent to a departing flight that will be open when it gets there.
  claim if result is some(Move { to: :flight(id), .. }) {
    site.flights[id].is_in_wave
      and now + site.release_seconds + site.ride_seconds <= site.flights[id].closes
  }

  // **Accepted.** The account allows every move that's proposed.
  claim if result is some(move) { account.allows(move.from, move.bag, move.to) }

  // **Not stuck.** A lane that's known to be stuck is neither dug out nor given a bag.
  claim if result is some(Move { from: :lane(id), .. }) { not stuck.has(id) }
  claim if result is some(Move { to: :lane(id), .. }) { not stuck.has(id) }

  // **Passed over.** A draining lane gets no bag but its own, and only if no other can store it.
  claim if result is some(Move { from, to: :lane(id), .. }) and account.draining.has(id) {
    from == :lane(id) and not situation.has_storage(id)
  }

  // **Held for sooner flights.** A gate never takes a place on the loop that the others need for
  // flights that close before its own deadline.
  claim if result is some(move) {
    every deadline: Time {
      if situation.is_deadline(move.from, deadline) { situation.leaves_enough(move.from, deadline) }
    }
  }

  // **None left waiting.** If any other place is free, a free gate starts if it has a bag that can
  // still make its flight. It's the gate with the one that closes first. Failing that, inspection
  // releases a bag that isn't in the wave, unless no lane can store it.
  claim if result is none {
    every gate: Gate, deadline: Time {
      if situation.is_deadline(gate, deadline) {
        not situation.leaves_enough(gate, deadline)
          or (gate is :inspection
            and deadline == after_every_flight
            and not situation.has_storage(none))
      }
    }
  }

  claim if result is some(move) {
    any deadline: Time {
      situation.is_deadline(move.from, deadline) and situation.is_soonest(deadline)
    }
  }

  // **Soonest first.** Inspection releases the inspected bag whose flight closes first.
  claim if result is some(Move { from: :inspection, bag, .. }) {
    policy.is_first_in_line(site, account.inspection.ready, bag, now)
  }

  // A bag is stored again only if it can't make its flight, and none is sent to inspection.
  claim if result is some(move) {
    if policy.can_make_flight(site, account, move.bag, 0, now) {
      move.to == :flight(move.bag.flight)
    } else {
      move.to is :lane(_)
    }
  }

  // A wave's bag leaves inspection only for its flight.
  claim if result is some(Move { from: :inspection, bag, to: :lane(_) }) {
    not site.flights[bag.flight].is_in_wave
  }

  // **Behind sooner bags.** A bag that's stored goes where the fewest in front of it leave later.
  claim if result is some(Move { from, bag, to: :lane(id) }) {
    situation.is_best_lane(from.own_lane(), bag, id)
  }

  if not account.loop_has_room() { return none }

  // If the most urgent gate has to wait, so do the rest, since at least as much is held from them.
  (from, bag, deadline) = try most_urgent_gate(site, account, stuck, now)
  free_places = account.loop_capacity - account.on_loop.size - account.reservations.size
  places_held =
    held_for_lanes(site, account, stuck, deadline) + held_for_inspection(site, account, deadline)
  prove every gate: Gate, own: Time {
    if situation.is_deadline(gate, own) { situation.needed_by_others(gate, own) >= places_held }
  } by {
    policy.only_busy_lanes_need_places(situation, gate, account.lanes.size, deadline, own)
  }

  proof policy.only_busy_lanes_need_places(situation, from, account.lanes.size, deadline, deadline)
  if free_places <= places_held { return none }

  Move { from, bag, to: try destination(site, account, stuck, from, bag, began: now, now: now) }
}

// Returns the free gate with the soonest deadline, its next bag and that deadline. In a tie,
// inspection counts as a lane that's listed last, with its next bag at the front.
fn most_urgent_gate(
  site: Site,
  account: Account,
  stuck: Set<LaneId>,
  now: Time,
) -> (Gate, Bag, Time)? {
  spec situation = Situation { site, account, stuck, now }
  claim if result is some((gate, bag, deadline)) {
    situation.is_deadline(gate, deadline)
      and situation.is_soonest(deadline)
      and account.can_release(gate, bag)
      and if gate is :inspection {
        policy.is_first_in_line(site, account.inspection.ready, bag, now)
      }
  } else {
    every gate: Gate, deadline: Time { not situation.is_deadline(gate, deadline) }
  }

  best = most_urgent_lane(site, account, stuck, now)
  if account.reservation(:inspection) is none
      and first_in_line(site, account, account.inspection.ready, now) is some((bag, deadline))
      and not (best is some(leader) and leader < (deadline, 0, account.lanes.size)) {
    return (:inspection, bag, deadline)
  }

  (soonest, _, id) = try best
  (:lane(id), account.lanes[id].bags[0], soonest)
}

// Of the bags that can make their flights from lanes with free gates, finds the one that closes
// first, and returns when that is, its depth and its lane. In a tie it's the bag nearest the front,
// which saves the most bags when the loop can't carry them all.
fn most_urgent_lane(
  site: Site,
  account: Account,
  stuck: Set<LaneId>,
  now: Time,
) -> (Time, Size, LaneId)? {
  spec situation = Situation { site, account, stuck, now }
  claim (result is not none) == situation.has_work()
  claim if result is some((deadline, _, id)) {
    situation.is_lane_deadline(id, deadline) and situation.is_soonest_in_lanes(deadline)
  }

  var is_unavailable = busy_gates(account)
  for id in stuck { is_unavailable[id] = true }

  prove every id in 0..is_unavailable.size { is_unavailable[id] != situation.has_free_gate(id) }

  var best: (Time, Size, LaneId)? = none
  for id, lane in account.lanes {
    invariant every at in 0..id {
      every depth, bag in account.lanes[at].bags {
        if situation.is_callable(at, depth) {
          best is some((closes, _, _)) and closes <= closing_time(site, bag)
        }
      }
    }

    if is_unavailable[id] { continue }
    spec earlier = best
    for depth, bag in lane.bags {
      invariant if best is some((closes, found, at)) {
        situation.is_callable(at, found)
          and closes == closing_time(site, account.lanes[at].bags[found])
      }

      invariant if earlier is some((was, _, _)) { best is some((closes, _, _)) and closes <= was }
      invariant every done in 0..depth {
        if situation.is_callable(id, done) {
          best is some((closes, _, _)) and closes <= closing_time(site, lane.bags[done])
        }
      }

      // Most bags are ruled out by their flight or their rank, which is quicker than timing them.
      flight = site.flights[bag.flight]
      rank = (flight.closes, depth, id)
      if not flight.is_in_wave or (best is some(leader) and leader < rank) { continue }
      if can_make_flight(site, account, bag, depth, now) { best = rank }
    }
  }

  best
}

// How many places on the loop the lanes with busy gates need for flights that close before
// `deadline`.
fn held_for_lanes(site: Site, account: Account, stuck: Set<LaneId>, deadline: Time) -> Int {
  claim every now: Time {
    result == Situation { site, account, stuck, now }.needed_by_busy(
      account.reservations, account.lanes.size, deadline,
    )
  }

  var total = 0
  for reservation in account.reservations {
    if reservation.from is :lane(id) and not stuck.has(id) {
      total += places_needed(site, account, id, reservation, deadline)
    }
  }

  total
}

// A lane needs a place for each release after its `reservation`, up to its last bag that can
// make a flight that closes before `deadline`.
fn places_needed(
  site: Site,
  account: Account,
  id: LaneId,
  reservation: Reservation,
  deadline: Time,
) -> Int {
  proved require account.reservations.first_where(each => each.from.is_lane(id)) == reservation
  claim id < account.lanes.size
  claim every stuck: Set<LaneId>, now: Time {
    stuck.has(id) or result == Situation { site, account, stuck, now }.places_needed(id, deadline)
  }

  bags = account.lanes[id].bags
  gate_free = reservation.timing.ends
  for depth in reverse 1..bags.size {
    if is_sooner(site, account, bags[depth], depth - 1, gate_free, deadline) {
      return min(depth, starts_in_a_trip(site))
    }
  }

  0
}

// If inspection's gate is busy, it needs a place for each of its other bags that could make a
// flight that closes before `deadline` by going next.
fn held_for_inspection(site: Site, account: Account, deadline: Time) -> Int {
  claim every stuck: Set<LaneId>, now: Time {
    situation = Situation { site, account, stuck, now }
    result
      == if situation.is_inspection_gate_free() {
        0
      } else {
        situation.needed_by_inspection(deadline)
      }
  }

  reservation = account.reservation(:inspection) else return 0
  gate_free = reservation.timing.ends
  sooner = account.inspection.ready.count(
    each => each.bag != reservation.bag
      and is_sooner(site, account, each.bag, 0, gate_free, deadline)
  )
  min(sooner, starts_in_a_trip(site))
}

// After one trip, a gate can use the places that its own bags give back.
fn starts_in_a_trip(site: Site) -> Int {
  (site.release_seconds + site.ride_seconds).ceil_div(site.release_seconds)
}
