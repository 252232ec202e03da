// Chooses where a bag goes, which is its flight if it can make it, and otherwise the best lane.
part of planner

// Chooses where a gate's next bag goes, if its release `began` at that second.
fn destination(
  site: Site,
  account: Account,
  stuck: Set<LaneId>,
  from: Gate,
  bag: Bag,
  began: Time,
  now: Time,
) -> Destination? {
  spec situation = Situation { site, account, stuck, now }
  claim if policy.can_make_flight(site, account, bag, 0, began) {
    result == :flight(bag.flight)
  } else if situation.has_storage(from.own_lane()) {
    result is some(:lane(id))
      and situation.can_store(from.own_lane(), id)
      and situation.is_best_lane(from.own_lane(), bag, id)
  } else if from is :lane(own) {
    result == :lane(own)
  } else {
    result is none
  }

  if can_make_flight(site, account, bag, 0, began) { return :flight(bag.flight) }
  if best_lane(site, account, stuck, from.own_lane(), bag, now) is some(id) { return :lane(id) }

  // A bag at inspection can wait for a lane. It holds up no other, as its deadline is the last. One
  // in a draining lane would hold up the wave's, so it goes round to the back of that lane.
  if from is :lane(own) { :lane(own) } else { none }
}

// Chooses where to store a bag, if a working lane that isn't draining has room. The best lane has
// the fewest bags that leave later. In a tie it's the one whose last bag to leave is the latest,
// which saves the other lanes for bags that can follow no other. A bag that's at the front of its
// `own_lane` leaves a place there. One that's riding or at inspection has no such lane.
fn best_lane(
  site: Site,
  account: Account,
  stuck: Set<LaneId>,
  own_lane: LaneId?,
  bag: Bag,
  now: Time,
) -> LaneId? {
  spec situation = Situation { site, account, stuck, now }
  claim (result is not none) == situation.has_storage(own_lane)
  claim if result is some(id) {
    situation.can_store(own_lane, id) and situation.is_best_lane(own_lane, bag, id)
  }

  closes = site.flights[bag.flight].closes
  var prospects = prospects_for(site, account, own_lane, closes)
  pass_over(edit prospects, stuck)  // A bag that went there might never come out.
  pass_over(edit prospects, account.draining)
  add_stored_bags(edit prospects, site, account, own_lane, closes, now)

  best = try prospects.find_min_by(lane => (lane.free_places == 0, lane.blockers, -lane.latest))
  if prospects[best].free_places > 0 { best } else { none }
}

// What a bag would find at the back of a lane.
type Prospect {
  free_places: Size,
  blockers: Size = 0,  // How many bags would be in front of it and leave later.
  latest: Time = -1,   // When the last of the bags in front of it leaves.
}

fn Prospect.queue_behind(edit self, ahead: Time, closes: Time) {
  if ahead > closes { @blockers += 1 }
  @latest = max(@latest, ahead)
}

// Each lane's room, and the bags that are on their way to it, for a bag that leaves at `closes`.
fn prospects_for(site: Site, account: Account, own_lane: LaneId?, closes: Time) -> List<Prospect> {
  claim result.size == account.lanes.size
  claim every id, prospect in result {
    prospect.free_places == policy.room_for(account, own_lane, id)
  }

  claim every id, prospect in result {
    prospect.blockers == policy.booked_blockers(site, account, own_lane, id, closes)
  }

  var prospects =
    account.lanes.map(lane => Prospect { free_places: lane.capacity - lane.bags.size })

  // This is the place that the bag leaves.
  if own_lane is some(id) { prospects[id].free_places += 1 }

  for at, reservation in account.reservations {
    invariant every id, prospect in prospects {
      prospect.blockers == account.reservations[..at].count(
        done => not is_given_back(done, own_lane)
          and will_block(site, done.bag, done.to, id, closes)
      )
    }

    :lane(id) = reservation.to else continue
    if reservation.from is :lane(from) and own_lane == from { continue }  // It's being rebooked.
    if reservation.from != :lane(id) { prospects[id].free_places -= 1 }
    prospects[id].queue_behind(site.flights[reservation.bag.flight].closes, closes)
  }

  for ride in account.on_loop {
    :lane(id) = ride.to else continue
    prospects[id].free_places -= 1
    prospects[id].queue_behind(site.flights[ride.bag.flight].closes, closes)
  }

  prospects
}

// Counts these lanes as full.
fn pass_over(edit prospects: List<Prospect>, lanes: Set<LaneId>) {
  claim prospects.size == old prospects.size
  claim every at, was in old prospects {
    prospects[at] == if lanes.has(at) { Prospect { ..was, free_places: 0 } } else { was }
  }

  for id in lanes {
    invariant every at, was in old prospects {
      prospects[at]
        == if lanes.has(at) and not _rest.has(at) {
          Prospect { ..was, free_places: 0 }
        } else {
          was
        }
    }

    prospects[id].free_places = 0
  }
}

// Adds the bags that are already in each lane. This is the slow part, so it skips the full ones.
fn add_stored_bags(
  edit prospects: List<Prospect>,
  site: Site,
  account: Account,
  own_lane: LaneId?,
  closes: Time,
  now: Time,
) {
  require prospects.size == account.lanes.size
  claim prospects.size == old prospects.size
  claim every id, was in old prospects {
    prospects[id].free_places == was.free_places
      and if was.free_places > 0 {
        prospects[id].blockers
          == was.blockers + stored_blockers(site, account, own_lane, id, 0, closes, now)
      }
  }

  is_busy = busy_gates(account)
  for id in 0..prospects.size {
    invariant every at, was in old prospects {
      prospects[at].free_places == was.free_places
        and prospects[at].blockers
          == was.blockers
            + if at < id and was.free_places > 0 {
              stored_blockers(site, account, own_lane, at, 0, closes, now)
            } else {
              0
            }
    }

    if prospects[id].free_places > 0 {
      prospects[id].queue_behind_stored(site, account, own_lane, id, is_busy[id], closes, now)
    }
  }
}

// A bag that can make its flight is leaving, as are all those in front of it, so they block
// nothing. Nor does a front bag that's being released.
fn Prospect.queue_behind_stored(
  edit self,
  site: Site,
  account: Account,
  own_lane: LaneId?,
  id: LaneId,
  is_busy: Bool,
  closes: Time,
  now: Time,
) {
  proved require is_busy == account.reservations.any(each => each.from.is_lane(id))
  claim @blockers == old @blockers + stored_blockers(site, account, own_lane, id, 0, closes, now)
  claim @free_places == old @free_places

  bags = account.lanes[id].bags
  leaving = if is_busy or own_lane == id { 1 } else { 0 }
  for depth in reverse leaving..bags.size {
    invariant @blockers
      == old @blockers + stored_blockers(site, account, own_lane, id, depth, closes, now)
    invariant every at in depth..bags.size {
      not policy.can_make_flight(site, account, bags[at], at, now)
    }

    if can_make_flight(site, account, bags[depth], depth, now) {
      proof policy.leaving_bags_block_nothing(site, account, own_lane, id, depth + 1, closes, now)
      return
    }

    @queue_behind(site.flights[bags[depth].flight].closes, closes)
  }
}
