// Makes small random stores, with every kind of fault.
import random { Rng }
import ../account { Account, Bag, BagId, Lane, LaneId }
import ../inspection { Desks }
import ../scenario { Faults, Scenario, Stoppage }
import ../site { Flight, Site, Time }

const flight_count = 5

// A store whose account isn't yet open, so that any of its settings can still be changed.
pub data Draft {
  site: Site,
  lanes: List<Lane>,
  loop_capacity: Size,
  desks: Desks? = none,
  draining: Set<LaneId> = Set(),
  faults: Faults,
}

pub fn Draft.scenario(self) -> Scenario {
  account = Account.open(@lanes, @loop_capacity, @desks, @draining) else panic("it's valid")
  Scenario { site: @site, account, faults: @faults }
}

fn Draft.bag_count(self) -> Size { @site.tags.size }

fn random_lanes(edit rng: Rng) -> List<Lane> {
  var lanes = List<Lane>(), next_id = 0
  for _ in 0..rng.between(1, 6) {
    size = if rng.chance(0.2) { 0 } else { rng.between(1, 7) }
    bags = List.filled_by(size, i => Bag { id: next_id + i, flight: rng.below(flight_count) })
    lanes.push(Lane { capacity: size + rng.below(3), bags })
    next_id += size
  }

  lanes
}

fn random_faults(edit rng: Rng, lane_count: Size, bag_count: Size, has_time: Bool) -> Faults {
  stoppages = List.filled_by(rng.below(5), _ => {
    from = rng.below(40)
    until: Time? = if has_time or rng.chance(0.5) { from + rng.between(1, 60) } else { none }
    Stoppage { lane: rng.below(lane_count), from, until }
  })

  if bag_count == 0 { return Faults { unreadable: Set(), swapped: [], stoppages } }

  Faults {
    unreadable: Set.of(List.filled_by(rng.below(3), _ => Size(rng.below(bag_count)))),
    swapped: List.filled_by(rng.below(6), _ => (rng.below(bag_count), rng.below(bag_count))),
    stoppages,
  }
}

// With `has_time`, flights close long after the work is done, and every stuck lane is cleared.
// Flights often close in the same second, so that ties have to be broken.
pub fn random_store(edit rng: Rng, has_time: Bool) -> Draft {
  lanes = random_lanes(edit rng)
  bag_count = lanes.sum(lane => lane.bags.size)
  step = if rng.chance(0.25) { 30 } else { 1 }
  site = Site {
    release_seconds: rng.between(1, 4),
    ride_seconds: rng.between(1, 12),
    flights: List.filled_by(flight_count, id => Flight {
      name: "F{id}",
      closes: rng.below(120) / step * step + if has_time { 10_000 } else { 0 },
      is_in_wave: rng.chance(0.5),
    }),
    lane_names: List.filled_by(lanes.size, id => "L{id + 1}"),
    tags: List.filled_by(bag_count, id => "T{id}"),
  }

  loop_capacity = rng.between(1, if rng.chance(0.25) { 16 } else { 6 })
  faults = random_faults(edit rng, lanes.size, bag_count, has_time)
  Draft { site, lanes, loop_capacity, faults }
}

// Up to all of its tags are unreadable, so that there are often lines for the desks and their gate.
pub fn random_store_with_desks(edit rng: Rng, has_time: Bool) -> Draft {
  var store = random_store(edit rng, has_time)
  store.desks = Desks {
    count: rng.between(1, 4),
    seconds: rng.between(1, if rng.chance(0.5) { 4 } else { 25 }),
  }

  share = rng.float()
  for id in 0..store.bag_count() {
    if rng.chance(share) { store.faults.unreadable.add(id) }
  }

  store
}

// Its flights leave time for only an inspection or two, and many bags ride at once.
pub fn random_store_with_slow_desks(edit rng: Rng) -> Draft {
  var store = random_store_with_desks(edit rng, has_time: false)
  store.desks = Desks { count: rng.between(1, 3), seconds: rng.between(20, 40) }
  store.loop_capacity = 16
  store.site.ride_seconds = rng.between(8, 20)
  for edit flight in store.site.flights { flight.closes = 60 + flight.closes / 2 }
  store
}

// The same store, with anything from none of its lanes to all of them draining.
pub fn with_draining_lanes(edit rng: Rng, store: Draft) -> Draft {
  share = rng.float()
  ids = List.filled_by(store.lanes.size, id => LaneId(id))
  Draft { ..store, draining: Set.of(ids.filter(_ => rng.chance(share))) }
}

pub fn random_draining_store(edit rng: Rng, has_time: Bool) -> Draft {
  store = if rng.chance(0.5) {
    random_store_with_desks(edit rng, has_time)
  } else {
    random_store(edit rng, has_time)
  }

  with_draining_lanes(edit rng, store)
}

// Its lanes begin full, so that draining ones have to book their own bags back.
pub fn random_full_store(edit rng: Rng, has_time: Bool) -> Draft {
  var store = random_store_with_desks(edit rng, has_time)
  for edit lane in store.lanes { lane.capacity = lane.bags.size }
  store.loop_capacity = 16
  store.faults.unreadable.retain(_ => rng.chance(0.25))
  with_draining_lanes(edit rng, store)
}

// Its gates are slow and seldom idle, and its bags have changed places in pairs. So corrections
// often reach busy gates, and several in one second.
pub fn random_shuffled_store(edit rng: Rng, has_time: Bool) -> Draft {
  var store = random_store_with_desks(edit rng, has_time)
  store.loop_capacity = 16
  store.site.release_seconds = rng.between(4, 8)
  var ids = List.filled_by(store.bag_count(), id => BagId(id))
  rng.shuffle(edit ids)
  store.faults.swapped = List.filled_by(ids.size / 2, at => (ids[2 * at], ids[2 * at + 1]))
  store.faults.unreadable.retain(_ => rng.chance(0.25))
  with_draining_lanes(edit rng, store)
}
