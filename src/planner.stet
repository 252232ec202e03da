// Chooses which lane releases next, and where its bag goes.
import ./account { Account, Bag, Destination, LaneId }
import ./scenario { Site, Time }

pub data Move { from: LaneId, to: Destination }

// Returns the next bag to release, or none if there's nothing to start at this moment.
pub fn next_move(site: Site, account: Account, stuck: Set<LaneId>, now: Time) -> Move? {
  // **In time.** A bag is only sent to a departing flight that will be open when it gets there.
  claim if result is some(Move { to: :flight(id), .. }) {
    site.flights[id].is_in_wave
      and now + site.release_seconds + site.ride_seconds <= site.flights[id].closes
  }

  if not account.loop_has_room() { return none }

  from = try most_urgent_lane(site, account, stuck, now)
  bag = account.lanes[from].bags[0]
  if is_wanted(site, account, bag, 0, now) { return Move { from, to: :flight(bag.flight) } }

  Move { from, to: :lane(best_lane(site, account, stuck, from, now)) }
}

// Returns how long the bag at `depth` would take to reach its flight if its lane had the loop to
// itself. Each time that the lane fills the loop, its gate has to wait for a bag to get off.
fn fastest_retrieval(site: Site, loop_capacity: Size, depth: Size) -> Int {
  trip = site.release_seconds + site.ride_seconds
  if depth < loop_capacity { return depth * site.release_seconds + trip }

  lap = max(trip, loop_capacity * site.release_seconds)
  depth / loop_capacity * lap + depth % loop_capacity * site.release_seconds + trip
}

// A bag is wanted if it can still make a departing flight, with `depth` bags in front of it.
fn is_wanted(site: Site, account: Account, bag: Bag, depth: Size, now: Time) -> Bool {
  flight = site.flights[bag.flight]
  flight.is_in_wave and now + fastest_retrieval(site, account.loop_capacity, depth) <= flight.closes
}

// Among the lanes whose gates are free, returns the one with the wanted bag that closes first. In a
// tie it's the bag nearest the front, which saves the most bags when the loop can't carry them all.
fn most_urgent_lane(site: Site, account: Account, stuck: Set<LaneId>, now: Time) -> LaneId? {
  var is_free = List.filled(account.lanes.size, true)
  for held in account.reservations { is_free[held.from] = false }
  for id in stuck { is_free[id] = false }

  var best: (Time, Size, LaneId)? = none
  for id, lane in account.lanes {
    if not is_free[id] { continue }
    for depth, bag in lane.bags {
      if not is_wanted(site, account, bag, depth, now) { continue }
      rank = (site.flights[bag.flight].closes, depth, id)
      best = min(best else rank, rank)
    }
  }

  (try best).2
}

// What a bag would find at the back of a lane.
type Prospect {
  free_places: Size,
  blockers: Size = 0,  // How many bags would be in front of it and leave later.
  latest: Time = -1,   // When the last of the bags in front of it leaves.
}

fn Prospect.queue_behind(edit self, ahead: Time, own: Time) {
  if ahead > own { @blockers += 1 }
  @latest = max(@latest, ahead)
}

// Chooses where to store the front bag of lane `from`. The best lane has the fewest bags that leave
// later. In a tie it's the closest fit, which saves empty lanes for bags that can follow no other.
fn best_lane(site: Site, account: Account, stuck: Set<LaneId>, from: LaneId, now: Time) -> LaneId {
  var prospects = prospects_for(site, account, from, now)
  for id in stuck { prospects[id].free_places = 0 }  // A bag that went there might never come out.

  prospects.find_min_by(lane => (lane.free_places == 0, lane.blockers, -lane.latest))
    else panic("there's at least the bag's own lane")
}

fn prospects_for(site: Site, account: Account, from: LaneId, now: Time) -> List<Prospect> {
  closes = site.flights[account.lanes[from].bags[0].flight].closes
  var prospects =
    account.lanes.map(lane => Prospect { free_places: lane.capacity - lane.bags.size })
  prospects[from].free_places += 1  // This is the place that the bag leaves.

  // A lane's last wanted bag and all those in front of it are leaving, so they block nothing.
  var leaving = List.filled(account.lanes.size, 0)
  for held in account.reservations { leaving[held.from] = 1 }
  for id, lane in account.lanes {
    for depth in reverse leaving[id]..lane.bags.size {
      bag = lane.bags[depth]
      if is_wanted(site, account, bag, depth, now) { break }
      prospects[id].queue_behind(site.flights[bag.flight].closes, closes)
    }
  }

  for held in account.reservations {
    :lane(id) = held.to else continue
    if id != held.from { prospects[id].free_places -= 1 }
    prospects[id].queue_behind(site.flights[held.bag.flight].closes, closes)
  }

  for ride in account.on_loop {
    :lane(id) = ride.to else continue
    prospects[id].free_places -= 1
    prospects[id].queue_behind(site.flights[ride.bag.flight].closes, closes)
  }

  prospects
}
