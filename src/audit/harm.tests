// These tests go by the harm that must never happen. Unlike the auditor, they know nothing of how
// places and desks are held or how lanes are chosen, so they can find a mistake in a rule itself.
import random
import ../account { Bag, Ride }
import ../retrieval
import ../scenario { Faults, Scenario }
import ../site { Time }
import ./auditor { audit }
import ./random_stores {
  random_store, random_store_with_desks, random_store_with_slow_desks, with_draining_lanes,
}

const stores_per_seed = 10

test "given time, no bag of the wave is left in a lane" (seed: u64) {
  var rng = random.new(seed)
  for _ in 0..stores_per_seed {
    start = random_store(edit rng, has_time: true).scenario()
    for entry in audit(start) {
      expect not (entry.place is :lane(_, _, _) and start.site.flights[entry.bag.flight].is_in_wave)
    }
  }
}

test "given time and a desk, the whole wave is delivered and every other bag is stored" (
  seed: u64,
) {
  var rng = random.new(seed)
  for _ in 0..stores_per_seed {
    start = random_store_with_desks(edit rng, has_time: true).scenario()
    for entry in audit(start) {
      expect entry.place is not :inspection(_)
      expect (entry.place is :flight) == start.site.flights[entry.bag.flight].is_in_wave
    }
  }
}

// No bag is misplaced, since the desks can't be blamed for one that they take for another.
test "once a bag is on the loop, it never loses its last chance of a desk to later bags alone" (
  seed: u64,
) {
  var rng = random.new(seed)
  for _ in 0..stores_per_seed {
    var start = random_store_with_slow_desks(edit rng).scenario()
    start.faults.swapped = []
    site = start.site
    desks = start.account.inspection.desks else panic("it has desks")
    events = retrieval.run(start).events
    taken = events.filter_map(event => if event.change is :taken_to_desk(bag) {
      (event.time, bag)
    } else {
      none
    })

    for event in events {
      :arrived(Ride { bag, to: :inspection(_), .. }) = event.change else continue
      own = site.flights[bag.flight]
      last_chance = own.closes - site.ride_seconds - site.release_seconds - desks.seconds
      if not own.is_in_wave or event.time > last_chance { continue }
      if taken.any(((_, other)) => other == bag) { continue }

      rivals = taken
        .filter(((time, _)) => event.time - site.ride_seconds <= time <= last_chance)
        .map(((_, other)) => site.flights[other.flight])
      expect rivals.is_empty() or rivals.any(each => each.is_in_wave and each.closes <= own.closes)
    }
  }
}

test "with no desks, draining lanes make no bag miss its flight, or reach it later" (seed: u64) {
  var rng = random.new(seed)
  for _ in 0..stores_per_seed {
    store = random_store(edit rng, has_time: rng.chance(0.5))
    expect retrieval.run(with_draining_lanes(edit rng, store).scenario()).account.delivered
      == retrieval.run(store.scenario()).account.delivered
  }
}

// When each bag reaches its flight, for the flights that close at `closes`.
fn delivery_times(start: Scenario, closes: Time) -> Map<Bag, Time> {
  rides = retrieval.run(start).account.delivered
    .filter(ride => ride.to is :flight(id) and start.site.flights[id].closes == closes)
  Map.of(rides, ride => (ride.bag, ride.due))
}

test "with no faults, later flights don't delay a first flight that loses no bag alone" (
  seed: u64,
) {
  var rng = random.new(seed)
  for _ in 0..stores_per_seed {
    var wave = random_store(edit rng, has_time: rng.chance(0.5)).scenario()
    wave.faults = Faults { unreadable: Set(), swapped: [], stoppages: [] }
    first = wave.site.flights.filter(flight => flight.is_in_wave).map(flight => flight.closes).min()
      else continue

    var alone = copy wave
    for edit flight in alone.site.flights {
      if flight.closes > first { flight.is_in_wave = false }
    }

    times = delivery_times(alone, first)
    if times.size == alone.account.bags.count(bag => alone.site.flights[bag.flight].is_in_wave) {
      expect delivery_times(wave, first) == times
    }
  }
}
