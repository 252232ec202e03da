// Makes small random stores, with every kind of fault.
import random { Rng }
import ../account { Account, Bag, Lane, LaneId }
import ../inspection { Desks }
import ../scenario { Faults, Flight, Jam, Scenario, Site, Time }

const flight_count = 5

fn random_lanes(edit rng: Rng) -> List<Lane> {
  var lanes = List<Lane>(), next_id = 0
  for _ in 0..rng.between(1, 6) {
    size = if rng.chance(0.2) { 0 } else { rng.between(1, 7) }
    bags = List.filled_by(size, i => Bag { id: next_id + i, flight: rng.below(flight_count) })
    lanes.push(Lane { capacity: size + rng.below(3), bags })
    next_id += size
  }

  lanes
}

fn random_faults(edit rng: Rng, lane_count: Size, bag_count: Size, has_time: Bool) -> Faults {
  jams = List.filled_by(rng.below(5), _ => {
    from = rng.below(40)
    until: Time? = if has_time or rng.chance(0.5) { from + rng.between(1, 60) } else { none }
    Jam { lane: rng.below(lane_count), from, until }
  })

  if bag_count == 0 { return Faults { unreadable: Set(), swapped: [], jams } }

  Faults {
    unreadable: Set.of(List.filled_by(rng.below(3), _ => Size(rng.below(bag_count)))),
    swapped: List.filled_by(rng.below(6), _ => (rng.below(bag_count), rng.below(bag_count))),
    jams,
  }
}

// With `has_time`, flights close long after the work is done, and every stuck lane is cleared.
// Flights often close in the same second, so that ties have to be broken.
pub fn random_store(edit rng: Rng, has_time: Bool) -> Scenario {
  lanes = random_lanes(edit rng)
  bag_count = lanes.sum(lane => lane.bags.size)
  step = if rng.chance(0.25) { 30 } else { 1 }
  site = Site {
    release_seconds: rng.between(1, 4),
    ride_seconds: rng.between(1, 12),
    flights: List.filled_by(flight_count, id => Flight {
      name: "F{id}",
      closes: rng.below(120) / step * step + if has_time { 10_000 } else { 0 },
      is_in_wave: rng.chance(0.5),
    }),
    lane_names: List.filled_by(lanes.size, id => "L{id + 1}"),
    tags: List.filled_by(bag_count, id => "T{id}"),
  }

  Scenario {
    site,
    account: Account.open(lanes, rng.between(1, if rng.chance(0.25) { 16 } else { 6 }))
      else panic("it's valid"),
    faults: random_faults(edit rng, lanes.size, bag_count, has_time),
  }
}

// Up to all of its tags are unreadable, so that there are often lines for the desks and their gate.
pub fn random_store_with_desks(edit rng: Rng, has_time: Bool) -> Scenario {
  var start = random_store(edit rng, has_time)
  desks = Desks {
    count: rng.between(1, 4),
    seconds: rng.between(1, if rng.chance(0.5) { 4 } else { 25 }),
  }

  start.account =
    Account.open(start.account.lanes, start.account.loop_capacity, desks) else panic("it's valid")
  share = rng.float()
  for bag in start.account.bags {
    if rng.chance(share) { start.faults.unreadable.add(bag.id) }
  }

  start
}

// Its flights leave time for only an inspection or two, and many bags ride at once.
pub fn random_store_with_slow_desks(edit rng: Rng) -> Scenario {
  var start = random_store_with_desks(edit rng, has_time: false)
  desks = Desks { count: rng.between(1, 3), seconds: rng.between(20, 40) }
  start.account = Account.open(start.account.lanes, 16, desks) else panic("it's valid")
  start.site.ride_seconds = rng.between(8, 20)
  for edit flight in start.site.flights { flight.closes = 60 + flight.closes / 2 }
  start
}

// The same store, with anything from none of its lanes to all of them draining.
pub fn with_draining_lanes(edit rng: Rng, start: Scenario) -> Scenario {
  share = rng.float()
  lanes = start.account.lanes
  draining = Set.of(List.filled_by(lanes.size, id => LaneId(id)).filter(_ => rng.chance(share)))
  account = Account.open(
    lanes, start.account.loop_capacity, start.account.inspection.desks, draining,
  ) else panic("it's valid")
  Scenario { ..start, account }
}

pub fn random_draining_store(edit rng: Rng, has_time: Bool) -> Scenario {
  start = if rng.chance(0.5) {
    random_store_with_desks(edit rng, has_time)
  } else {
    random_store(edit rng, has_time)
  }

  with_draining_lanes(edit rng, start)
}

// Its lanes begin full, so that draining ones have to book their own bags back.
pub fn random_full_store(edit rng: Rng) -> Scenario {
  var start = random_store_with_desks(edit rng, has_time: rng.chance(0.75))
  lanes = start.account.lanes.map(lane => Lane { ..lane, capacity: lane.bags.size })
  start.account = Account.open(lanes, 16, start.account.inspection.desks) else panic("it's valid")
  start.faults.unreadable.retain(_ => rng.chance(0.25))
  with_draining_lanes(edit rng, start)
}

// Its gates are slow and seldom idle, and its bags have changed places in pairs. So corrections
// often reach busy gates, and several in one second.
pub fn random_shuffled_store(edit rng: Rng) -> Scenario {
  var start = random_store_with_desks(edit rng, has_time: rng.chance(0.5))
  start.account =
    Account.open(start.account.lanes, 16, start.account.inspection.desks) else panic("it's valid")
  start.site.release_seconds = rng.between(4, 8)
  var ids: List<Size> = start.account.bags.map(bag => bag.id)
  rng.shuffle(edit ids)
  start.faults.swapped = List.filled_by(ids.size / 2, at => (ids[2 * at], ids[2 * at + 1]))
  start.faults.unreadable.retain(_ => rng.chance(0.25))
  with_draining_lanes(edit rng, start)
}
