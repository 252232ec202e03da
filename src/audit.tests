// Runs random stores with every kind of fault. An auditor replays each run's events on its own copy
// of the real bags, and calls nothing of the account, the planner or the conveyors.
import random { Rng }
import ./account { Account, Bag, Destination, Lane, LaneId, Ride }
import ./report { Entry, Place }
import ./retrieval
import ./scenario { Faults, Flight, Jam, Scenario, Site, Time }

const flight_count = 5
const stores_per_seed = 10

fn random_lanes(edit rng: Rng) -> List<Lane> {
  var lanes = List<Lane>(), next_id = 0
  for _ in 0..rng.between(1, 6) {
    size = rng.between(1, 7)
    bags = List.filled_by(size, i => Bag { id: next_id + i, flight: rng.below(flight_count) })
    lanes.push(Lane { capacity: size + rng.below(3), bags })
    next_id += size
  }

  lanes
}

// With `has_time`, flights close long after the work is done, and every stuck lane is cleared.
fn random_store(edit rng: Rng, has_time: Bool) -> Scenario {
  lanes = random_lanes(edit rng)
  bag_count = lanes.sum(lane => lane.bags.size)
  site = Site {
    release_seconds: rng.between(1, 4),
    ride_seconds: rng.between(1, 12),
    flights: List.filled_by(flight_count, id => Flight {
      name: "F{id}",
      closes: rng.below(120) + if has_time { 10_000 } else { 0 },
      is_in_wave: rng.chance(0.5),
    }),
    lane_names: List.filled_by(lanes.size, id => "L{id}"),
    tags: List.filled_by(bag_count, id => "T{id}"),
  }

  faults = Faults {
    unreadable: Set.of(List.filled_by(rng.below(3), _ => Size(rng.below(bag_count)))),
    swapped: List.filled_by(rng.below(6), _ => (rng.below(bag_count), rng.below(bag_count))),
    jams: List.filled_by(rng.below(3), _ => {
      from = rng.below(40)
      until: Time? = if has_time or rng.chance(0.5) { from + rng.between(1, 60) } else { none }
      Jam { lane: rng.below(lanes.size), from, until }
    }),
  }

  Scenario {
    site,
    account: Account.open(lanes, rng.between(1, 6)) else panic("it's valid"),
    faults,
  }
}

data Trip { bag: Bag, to: Destination, arrives: Time }

type Auditor {
  start: Scenario,
  lanes: List<List<Bag>>,
  trips: List<Trip> = [],
  places: Map<Bag, Place> = Map(),  // Where the bags that have left storage are.
  released: Set<Bag> = Set(),
  misplaced: Set<Bag>,
}

fn Auditor.new(start: Scenario) -> Auditor {
  recorded = start.account.bags
  var real = copy recorded
  for (a, b) in start.faults.swapped {
    real = real.map(bag => if bag.id == a {
      recorded[b]
    } else if bag.id == b {
      recorded[a]
    } else {
      bag
    })
  }

  Auditor {
    start,
    lanes: start.account.lanes.map(lane => lane.bags.map(bag => real[bag.id])),
    misplaced: Set.of(recorded.filter(bag => real[bag.id] != bag)),
  }
}

fn Auditor.release(edit self, from: LaneId, to: Destination, now: Time) {
  bag = @lanes[from].remove(0)
  arrives = now + @start.site.ride_seconds
  @trips.push(Trip { bag, to, arrives })
  expect @released.add(bag)  // No bag goes round twice.
  expect @trips.size <= @start.account.loop_capacity
  expect not @start.faults.jams.any(
    jam => jam.lane == from and jam.from <= now < (jam.until else now + 1)
  )

  // A misplaced bag is expected where it is only if inspection has already corrected the record.
  was_corrected = @places.any((other, place) => place is :inspection(_) and @misplaced.has(other))
  if @start.faults.unreadable.has(bag.id) {
    expect to == :inspection(:unreadable)
  } else if not @misplaced.has(bag) {
    expect to is not :inspection(_)
  } else if not was_corrected {
    expect to == :inspection(:out_of_order)
  }

  flight = @start.site.flights[bag.flight]
  can_fly = flight.is_in_wave and arrives <= flight.closes
  match to {
    :flight(id) => expect id == bag.flight and can_fly
    :lane(id) => {
      expect not can_fly
      expect @lanes[id].size + @trips.count(trip => trip.to == to)
        <= @start.account.lanes[id].capacity
    }
    :inspection(_) => {}
  }
}

fn Auditor.arrive(edit self, ride: Ride, now: Time) {
  expect @trips.remove(0) == Trip { bag: ride.bag, to: ride.to, arrives: now }
  match ride.to {
    :flight(_) => @places[ride.bag] = :flight
    :lane(id) => @lanes[id].push(ride.bag)
    :inspection(diversion) => @places[ride.bag] = :inspection(diversion)
  }
}

// Audits a run, and returns its report's entries.
fn audit(start: Scenario) -> List<Entry> {
  end = retrieval.run(start)
  var auditor = Auditor(start)
  for event in end.events {
    match event.change {
      :released(lane, _, ride) => auditor.release(lane, ride.to, event.time)
      :arrived(ride) => auditor.arrive(ride, event.time)
      :stuck(_) | :cleared(_) => {}
    }
  }

  expect auditor.trips.is_empty() and end.account.reservations.is_empty()

  entries = report.entries(end.account)
  expect entries.map(entry => entry.bag) == start.account.bags
  for entry in entries {
    if entry.place is :lane(id, depth) {
      is_unseen = auditor.misplaced.has(entry.bag) and not auditor.released.has(entry.bag)
      expect is_unseen or auditor.lanes[id][depth] == entry.bag
    } else {
      expect auditor.places.get(entry.bag) == entry.place
    }
  }

  entries
}

test "whatever goes wrong, every move is safe and the report is true" (seed: u64) {
  var rng = random.new(seed)
  for _ in 0..stores_per_seed { _ = audit(random_store(edit rng, has_time: false)) }
}

test "given time, no bag of the wave is left in a lane" (seed: u64) {
  var rng = random.new(seed)
  for _ in 0..stores_per_seed {
    start = random_store(edit rng, has_time: true)
    for entry in audit(start) {
      expect not (entry.place is :lane(_, _) and start.site.flights[entry.bag.flight].is_in_wave)
    }
  }
}

test "a run is the same however its tasks are scheduled" (seed: u64) {
  var rng = random.new(seed)
  start = random_store(edit rng, has_time: false)
  expect simulate(only: [], () => retrieval.run(start)) == retrieval.run(start)
}
