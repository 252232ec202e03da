// The terms in which the planner's claims say what it should choose. None of this is ever run, and
// it calls nothing of the planner.
import ./account { Account, Bag, LaneId }
import ./scenario { Site, Time }

// How long a lane that has the loop to itself takes to release its first `count` bags. Each one
// waits for the gate, and for the bag that's a whole loop ahead of it to get off.
pub spec fn time_to_release(site: Site, loop_capacity: Size, count: Int) -> Int {
  decreases count

  if count <= 0 or loop_capacity == 0 { return 0 }

  gate_free = time_to_release(site, loop_capacity, count - 1)
  if count <= loop_capacity { return gate_free + site.release_seconds }

  loop_free = time_to_release(site, loop_capacity, count - loop_capacity) + site.ride_seconds
  max(gate_free, loop_free) + site.release_seconds
}

// Each time that a lane fills the loop takes as long as the last, so the planner needs no loop.
pub proof fn releases_go_in_laps(site: Site, loop_capacity: Size, laps: Int, rest: Int) {
  require 0 <= laps, 0 <= rest < loop_capacity
  decreases (laps, rest)

  spec lap = max(site.release_seconds + site.ride_seconds, loop_capacity * site.release_seconds)
  claim time_to_release(site, loop_capacity, laps * loop_capacity + rest + 1)
    == laps * lap + (rest + 1) * site.release_seconds

  if laps > 0 { releases_go_in_laps(site, loop_capacity, laps - 1, rest) }
  if rest > 0 {
    releases_go_in_laps(site, loop_capacity, laps, rest - 1)
  } else if laps > 0 {
    releases_go_in_laps(site, loop_capacity, laps - 1, loop_capacity - 1)
  }
}

pub spec fn closing_time(site: Site, bag: Bag) -> Int {
  site.flights.get(bag.flight)?.closes else 0
}

pub spec fn can_make_flight(site: Site, account: Account, bag: Bag, depth: Int, now: Time) -> Bool {
  flight = site.flights.get(bag.flight) else return false
  arrives = now + time_to_release(site, account.loop_capacity, depth + 1) + site.ride_seconds
  flight.is_in_wave and arrives <= flight.closes
}

// All that the planner knows when it chooses.
pub spec data Situation { site: Site, account: Account, stuck: Set<LaneId>, now: Time }

pub spec fn Situation.has_free_gate(self, id: Int) -> Bool {
  0 <= id < @account.lanes.size
    and not @stuck.has(id)
    and not @account.reservations.any(held => held.from == id)
}

// Whether this place holds a bag that can make its flight, in a lane whose gate is free.
pub spec fn Situation.is_callable(self, id: Int, depth: Int) -> Bool {
  bag = @account.lanes.get(id)?.bags.get(depth) else return false
  @has_free_gate(id) and can_make_flight(@site, @account, bag, depth, @now)
}

pub spec fn Situation.has_work(self) -> Bool {
  any id, lane in @account.lanes {
    any depth in 0..lane.bags.size { @is_callable(id, depth) }
  }
}

// Whether lane `from` has a callable bag whose flight closes no later than any other's.
pub spec fn Situation.is_most_urgent(self, from: LaneId) -> Bool {
  from < @account.lanes.size and any at, first in @account.lanes[from].bags {
    @is_callable(from, at) and every id, lane in @account.lanes {
      every depth, bag in lane.bags {
        if @is_callable(id, depth) { closing_time(@site, first) <= closing_time(@site, bag) }
      }
    }
  }
}
