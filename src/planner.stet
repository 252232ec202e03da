// Chooses which gate releases next, where its bag goes, and which bag a desk inspects.
import ./account { Account, Bag, Destination, Gate, LaneId, Reservation, Ride }
import ./inspection { Diverted }
import ./policy { Situation, closing_time, stored_blockers, will_block }
import ./site { Site, Time, after_every_flight }

pub data Move { from: Gate, bag: Bag, to: Destination }

// A new lane for the bag that's `at` this position on the loop.
pub data Reroute { at: Size, to: LaneId }

// Returns the next bag to release, or none if there's nothing to start at this moment.
pub fn next_move(site: Site, account: Account, stuck: Set<LaneId>, now: Time) -> Move? {
  spec situation = Situation { site, account, stuck, now }

  // **Still open.** A bag is only sent to a departing flight that will be open when it gets there.
  claim if result is some(Move { to: :flight(id), .. }) {
    site.flights[id].is_in_wave
      and now + site.release_seconds + site.ride_seconds <= site.flights[id].closes
  }

  // **Accepted.** The account allows every move that's proposed.
  claim if result is some(move) { account.allows(move.from, move.bag, move.to) }

  // **Not stuck.** A lane that's known to be stuck is neither dug out nor given a bag.
  claim if result is some(Move { from: :lane(id), .. }) { not stuck.has(id) }
  claim if result is some(Move { to: :lane(id), .. }) { not stuck.has(id) }

  // **Passed over.** A draining lane gets no bag but its own, and only if no other can store it.
  claim if result is some(Move { from, to: :lane(id), .. }) and account.draining.has(id) {
    from == :lane(id) and not situation.has_storage(from)
  }

  // **Held for sooner flights.** A gate never takes a place on the loop that the others need for
  // flights that close before its own deadline.
  claim if result is some(move) {
    every deadline: Time {
      if situation.is_deadline(move.from, deadline) { situation.leaves_enough(move.from, deadline) }
    }
  }

  // **None left waiting.** If any other place is free, a free gate starts if it has a bag that can
  // still make its flight. It's the gate with the one that closes first. Failing that, inspection
  // releases a bag that isn't in the wave, unless no lane can store it.
  claim if result is none {
    every gate: Gate, deadline: Time {
      if situation.is_deadline(gate, deadline) {
        not situation.leaves_enough(gate, deadline)
          or (gate is :inspection
            and deadline == after_every_flight
            and not situation.has_storage(gate))
      }
    }
  }

  claim if result is some(move) {
    any deadline: Time {
      situation.is_deadline(move.from, deadline) and situation.is_soonest(deadline)
    }
  }

  // **Soonest first.** Inspection releases the inspected bag whose flight closes first.
  claim if result is some(Move { from: :inspection, bag, .. }) {
    policy.is_first_in_line(site, account.inspection.ready, bag, now)
  }

  // A bag is stored again only if it can't make its flight, and none is sent to inspection.
  claim if result is some(move) {
    if policy.can_make_flight(site, account, move.bag, 0, now) {
      move.to == :flight(move.bag.flight)
    } else {
      move.to is :lane(_)
    }
  }

  // A wave's bag leaves inspection only for its flight.
  claim if result is some(Move { from: :inspection, bag, to: :lane(_) }) {
    not site.flights[bag.flight].is_in_wave
  }

  // **Behind sooner bags.** A bag that's stored goes where the fewest in front of it leave later.
  claim if result is some(Move { from, bag, to: :lane(id) }) {
    situation.is_best_lane(from, bag, id)
  }

  if not account.loop_has_room() { return none }

  // If the most urgent gate has to wait, so do the rest, since at least as much is held from them.
  (from, bag, deadline) = try most_urgent_gate(site, account, stuck, now)
  free_places = account.loop_capacity - account.on_loop.size - account.reservations.size
  places_held =
    held_for_lanes(site, account, stuck, deadline) + held_for_inspection(site, account, deadline)
  prove every gate: Gate, own: Time {
    if situation.is_deadline(gate, own) { situation.needed_by_others(gate, own) >= places_held }
  } by {
    policy.only_busy_lanes_need_places(situation, gate, account.lanes.size, deadline, own)
  }

  proof policy.only_busy_lanes_need_places(situation, from, account.lanes.size, deadline, deadline)
  if free_places <= places_held { return none }

  Move { from, bag, to: try destination(site, account, stuck, from, bag, began: now, now: now) }
}

// Chooses where a gate's next bag goes, if its release `began` at that second.
pub fn destination(
  site: Site,
  account: Account,
  stuck: Set<LaneId>,
  from: Gate,
  bag: Bag,
  began: Time,
  now: Time,
) -> Destination? {
  spec situation = Situation { site, account, stuck, now }
  claim if policy.can_make_flight(site, account, bag, 0, began) {
    result == :flight(bag.flight)
  } else if situation.has_storage(from) {
    result is some(:lane(id))
      and situation.can_store(from, id)
      and situation.is_best_lane(from, bag, id)
  } else if from is :lane(own) {
    result == :lane(own)
  } else {
    result is none
  }

  if can_make_flight(site, account, bag, 0, began) { return :flight(bag.flight) }
  if best_lane(site, account, stuck, from, bag, now) is some(id) { return :lane(id) }

  // A bag at inspection can wait for a lane. It holds up no other, as its deadline is the last. One
  // in a draining lane would hold up the wave's, so it goes round to the back of that lane.
  if from is :lane(own) { :lane(own) } else { none }
}

// Returns the first lane whose release is reserved for a bag that a correction has since replaced.
pub fn next_to_rebook(account: Account) -> LaneId? {
  claim if result is some(id) {
    account.reservations.any(each => each.from == :lane(id) and account.is_stale(each))
  }

  claim every reservation in account.reservations {
    if reservation.from is :lane(id) and account.is_stale(reservation) {
      result is some(first) and first <= id
    }
  }

  account.reservations
    .filter_map(reservation => {
      :lane(id) = reservation.from else return none
      if account.lanes[id].bags[0] != reservation.bag { id } else { none }
    })
    .min()
}

// Finds another lane for a bag that's riding back to a draining one, if there's room anywhere.
pub fn next_reroute(site: Site, account: Account, stuck: Set<LaneId>, now: Time) -> Reroute? {
  spec situation = Situation { site, account, stuck, now }

  // **Rerouted.** No bag is left to ride there while a working lane that isn't draining has room.
  claim (result is not none)
    == (account.on_loop.any(ride => account.is_bound_for_draining(ride))
      and situation.has_storage(:inspection))

  // The lane is chosen as for a bag from inspection.
  claim if result is some(Reroute { at, to }) {
    account.on_loop.get(at) is some(ride)
      and account.is_bound_for_draining(ride)
      and situation.can_store(:inspection, to)
      and situation.is_best_lane(:inspection, ride.bag, to)
  }

  at = try first_bound_for_draining(account)
  Reroute { at, to: try best_lane(site, account, stuck, :inspection, account.on_loop[at].bag, now) }
}

// Of the bags that are riding to draining lanes, returns the position of the one that was released
// first. In a tie it's the one whose lane is listed first, which may have joined the loop second.
fn first_bound_for_draining(account: Account) -> Size? {
  claim (result is not none) == account.on_loop.any(ride => account.is_bound_for_draining(ride))
  claim if result is some(at) {
    account.on_loop.get(at) is some(ride) and account.is_bound_for_draining(ride)
  }

  if account.draining.is_empty() { return none }

  var first: (Time, LaneId, Size)? = none
  for at, ride in account.on_loop {
    if first is some((due, _, _)) and due < ride.due { break }  // The rest were released later.

    :lane(id) = ride.to else continue
    if first is some((_, leader, _)) and leader < id { continue }
    if account.draining.has(id) { first = (ride.due, id, at) }
  }

  first?.2
}

// Returns the bag that a free desk should take, or none if there's no such desk or no such bag.
pub fn next_to_inspect(site: Site, account: Account, now: Time) -> Bag? {
  spec here = account.inspection
  spec leaves = now + (here.desks?.seconds else 0)

  // **Desks held for sooner flights.** No desk is taken that a riding bag needs for one.
  claim if result is some(bag) { policy.can_spare_desk(site, account, bag, now) }

  // **No idle desk.** Any other takes a bag if one isn't in the wave, or could make its flight.
  claim if result is none {
    every each in here.waiting { not policy.can_spare_desk(site, account, each.bag, now) }
  }

  // **Soonest first.** It takes one that isn't in the wave only if no other could make its flight.
  claim if result is some(bag) { policy.is_first_in_line(site, here.waiting, bag, leaves) }

  finish = try account.inspection.would_finish(now)
  (bag, deadline) = try first_in_line(site, account, account.inspection.waiting, finish)
  desks_held =
    account.on_loop.count(ride => needs_desk(site, account, ride, finish - now, deadline, now))
  if account.inspection.free_desks() > desks_held { bag } else { none }
}

// Whether a riding bag that closes before `deadline` has time for its own inspection, which takes
// `seconds`, but not for another's first. A scanned tag is better evidence than the record.
fn needs_desk(
  site: Site,
  account: Account,
  ride: Ride,
  seconds: Int,
  deadline: Time,
  now: Time,
) -> Bool {
  claim result == policy.needs_desk(site, seconds, ride, deadline, now)

  if ride.to is not :inspection(_) { return false }

  bag = if ride.scan is :read_as(scanned) { scanned } else { ride.bag }
  is_sooner(site, account, bag, 0, ride.due + seconds, deadline)
    and not can_make_flight(site, account, bag, 0, now + 2 * seconds)
}

// Of some bags that could each start to leave inspection at `leaves`, returns the one with the
// soonest deadline, and when that is. In a tie it's the one nearest the front of the line. That's
// the first to have arrived even among inspected bags, since the desks break ties in the same way.
fn first_in_line(site: Site, account: Account, line: [Diverted], leaves: Time) -> (Bag, Time)? {
  claim (result is not none)
    == line.any(each => policy.return_deadline(site, each.bag, leaves) is not none)
  claim if result is some((bag, deadline)) {
    policy.is_first_in_line(site, line, bag, leaves)
      and policy.return_deadline(site, bag, leaves) == deadline
  }

  var best: (Bag, Time)? = none
  for each in line {
    flight = site.flights[each.bag.flight]
    deadline: Time = if flight.is_in_wave { flight.closes } else { after_every_flight }
    if best is some((_, soonest)) and soonest <= deadline { continue }
    if not flight.is_in_wave or can_make_flight(site, account, each.bag, 0, leaves) {
      best = (each.bag, deadline)
    }
  }

  best
}

// Returns how long the bag at `depth` would take to reach its flight if its lane had the loop to
// itself. Each time that the lane fills the loop, its gate has to wait for a bag to get off.
fn fastest_retrieval(site: Site, loop_capacity: Size, depth: Size) -> Int {
  claim result == policy.time_to_release(site, loop_capacity, depth + 1) + site.ride_seconds

  if loop_capacity > 0 {
    proof policy.releases_go_in_laps(
      site,
      loop_capacity,
      depth / loop_capacity,
      depth % loop_capacity,
    )
  }

  trip = site.release_seconds + site.ride_seconds
  if depth < loop_capacity { return depth * site.release_seconds + trip }

  lap = max(trip, loop_capacity * site.release_seconds)
  depth / loop_capacity * lap + depth % loop_capacity * site.release_seconds + trip
}

// Whether a bag is in the wave, and would reach its flight before that closes if its gate had the
// loop to itself. It has `depth` bags in front of it.
fn can_make_flight(site: Site, account: Account, bag: Bag, depth: Size, now: Time) -> Bool {
  claim result == policy.can_make_flight(site, account, bag, depth, now)

  flight = site.flights[bag.flight]
  flight.is_in_wave and now + fastest_retrieval(site, account.loop_capacity, depth) <= flight.closes
}

// Returns the free gate with the soonest deadline, its next bag and that deadline. In a tie,
// inspection counts as a lane that's listed last, with its next bag at the front.
fn most_urgent_gate(
  site: Site,
  account: Account,
  stuck: Set<LaneId>,
  now: Time,
) -> (Gate, Bag, Time)? {
  spec situation = Situation { site, account, stuck, now }
  claim if result is some((gate, bag, deadline)) {
    situation.is_deadline(gate, deadline)
      and situation.is_soonest(deadline)
      and account.can_release(gate, bag)
      and if gate is :inspection {
        policy.is_first_in_line(site, account.inspection.ready, bag, now)
      }
  } else {
    every gate: Gate, deadline: Time { not situation.is_deadline(gate, deadline) }
  }

  best = most_urgent_lane(site, account, stuck, now)
  if account.reservation(:inspection) is none
      and first_in_line(site, account, account.inspection.ready, now) is some((bag, deadline))
      and not (best is some(leader) and leader < (deadline, 0, account.lanes.size)) {
    return (:inspection, bag, deadline)
  }

  (soonest, _, id) = try best
  (:lane(id), account.lanes[id].bags[0], soonest)
}

// Of the bags that can make their flights from lanes with free gates, finds the one that closes
// first, and returns when that is, its depth and its lane. In a tie it's the bag nearest the front,
// which saves the most bags when the loop can't carry them all.
fn most_urgent_lane(
  site: Site,
  account: Account,
  stuck: Set<LaneId>,
  now: Time,
) -> (Time, Size, LaneId)? {
  spec situation = Situation { site, account, stuck, now }
  claim (result is not none) == situation.has_work()
  claim if result is some((deadline, _, id)) {
    situation.is_lane_deadline(id, deadline) and situation.is_soonest_in_lanes(deadline)
  }

  var is_free = List.filled(account.lanes.size, true)
  for at, reservation in account.reservations {
    invariant every id in 0..is_free.size {
      is_free[id] == not account.reservations[..at].any(done => done.from.is_lane(id))
    }

    if reservation.from is :lane(id) { is_free[id] = false }
  }

  for id in stuck { is_free[id] = false }

  prove every id in 0..is_free.size { is_free[id] == situation.has_free_gate(id) }

  var best: (Time, Size, LaneId)? = none
  for id, lane in account.lanes {
    invariant every at in 0..id {
      every depth, bag in account.lanes[at].bags {
        if situation.is_callable(at, depth) {
          best is some((closes, _, _)) and closes <= closing_time(site, bag)
        }
      }
    }

    if not is_free[id] { continue }
    spec earlier = best
    for depth, bag in lane.bags {
      invariant if best is some((closes, found, at)) {
        situation.is_callable(at, found)
          and closes == closing_time(site, account.lanes[at].bags[found])
      }

      invariant if earlier is some((was, _, _)) { best is some((closes, _, _)) and closes <= was }
      invariant every done in 0..depth {
        if situation.is_callable(id, done) {
          best is some((closes, _, _)) and closes <= closing_time(site, lane.bags[done])
        }
      }

      // Most bags are ruled out by their flight or their rank, which is quicker than timing them.
      flight = site.flights[bag.flight]
      rank = (flight.closes, depth, id)
      if not flight.is_in_wave or (best is some(leader) and leader < rank) { continue }
      if can_make_flight(site, account, bag, depth, now) { best = rank }
    }
  }

  best
}

// How many places on the loop the lanes with busy gates need for flights that close before
// `deadline`.
fn held_for_lanes(site: Site, account: Account, stuck: Set<LaneId>, deadline: Time) -> Int {
  claim every now: Time {
    result == Situation { site, account, stuck, now }.needed_by_busy(
      account.reservations, account.lanes.size, deadline,
    )
  }

  var total = 0
  for reservation in account.reservations {
    if reservation.from is :lane(id) and not stuck.has(id) {
      total += places_needed(site, account, id, reservation, deadline)
    }
  }

  total
}

// The same for inspection's gate, if it's busy. It needs a place for each of its other bags that
// could make such a flight by going next.
fn held_for_inspection(site: Site, account: Account, deadline: Time) -> Int {
  claim every stuck: Set<LaneId>, now: Time {
    situation = Situation { site, account, stuck, now }
    result
      == if situation.is_inspection_gate_free() {
        0
      } else {
        situation.needed_by_inspection(deadline)
      }
  }

  reservation = account.reservation(:inspection) else return 0
  gate_free = reservation.due - site.ride_seconds
  sooner = account.inspection.ready.count(
    each => each.bag != reservation.bag
      and is_sooner(site, account, each.bag, 0, gate_free, deadline)
  )
  min(sooner, starts_in_a_trip(site))
}

// After one trip, a gate can use the places that its own bags give back.
fn starts_in_a_trip(site: Site) -> Int {
  (site.release_seconds + site.ride_seconds).ceil_div(site.release_seconds)
}

fn is_sooner(
  site: Site,
  account: Account,
  bag: Bag,
  depth: Size,
  now: Time,
  deadline: Time,
) -> Bool {
  site.flights[bag.flight].closes < deadline and can_make_flight(site, account, bag, depth, now)
}

// A lane needs a place for each release after its `reservation`, up to its last bag that can
// make a flight that closes before `deadline`.
fn places_needed(
  site: Site,
  account: Account,
  id: LaneId,
  reservation: Reservation,
  deadline: Time,
) -> Int {
  proved require account.reservations.first_where(each => each.from.is_lane(id)) == reservation
  claim id < account.lanes.size
  claim every stuck: Set<LaneId>, now: Time {
    stuck.has(id) or result == Situation { site, account, stuck, now }.places_needed(id, deadline)
  }

  bags = account.lanes[id].bags
  gate_free = reservation.due - site.ride_seconds
  for depth in reverse 1..bags.size {
    if is_sooner(site, account, bags[depth], depth - 1, gate_free, deadline) {
      return min(depth, starts_in_a_trip(site))
    }
  }

  0
}

// What a bag would find at the back of a lane.
type Prospect {
  free_places: Size,
  blockers: Size = 0,  // How many bags would be in front of it and leave later.
  latest: Time = -1,   // When the last of the bags in front of it leaves.
}

fn Prospect.queue_behind(edit self, ahead: Time, own: Time) {
  if ahead > own { @blockers += 1 }
  @latest = max(@latest, ahead)
}

// A bag that can make its flight is leaving, as are all those in front of it, so they block
// nothing. Nor does a front bag that's being released.
fn Prospect.queue_behind_stored(
  edit self,
  site: Site,
  account: Account,
  from: Gate,
  id: LaneId,
  is_reserved: Bool,
  own: Time,
  now: Time,
) {
  proved require is_reserved == account.reservations.any(each => each.from.is_lane(id))
  claim @blockers == old @blockers + stored_blockers(site, account, from, id, 0, own, now)
  claim @free_places == old @free_places

  bags = account.lanes[id].bags
  leaving = if is_reserved or from == :lane(id) { 1 } else { 0 }
  for depth in reverse leaving..bags.size {
    invariant @blockers == old @blockers + stored_blockers(site, account, from, id, depth, own, now)
    invariant every at in depth..bags.size {
      not policy.can_make_flight(site, account, bags[at], at, now)
    }

    if can_make_flight(site, account, bags[depth], depth, now) {
      proof policy.leaving_bags_block_nothing(site, account, from, id, depth + 1, own, now)
      return
    }

    @queue_behind(site.flights[bags[depth].flight].closes, own)
  }
}

// Chooses where to store a bag, if a working lane that isn't draining has room. The best lane has
// the fewest bags that leave later. In a tie it's the one whose last bag to leave is the latest,
// which saves the other lanes for bags that can follow no other.
fn best_lane(
  site: Site,
  account: Account,
  stuck: Set<LaneId>,
  from: Gate,
  bag: Bag,
  now: Time,
) -> LaneId? {
  spec situation = Situation { site, account, stuck, now }
  claim (result is not none) == situation.has_storage(from)
  claim if result is some(id) {
    situation.can_store(from, id) and situation.is_best_lane(from, bag, id)
  }

  closes = site.flights[bag.flight].closes
  var prospects = prospects_for(site, account, from, closes)
  pass_over(edit prospects, stuck)  // A bag that went there might never come out.
  pass_over(edit prospects, account.draining)
  add_stored_bags(edit prospects, site, account, from, closes, now)

  best = try prospects.find_min_by(lane => (lane.free_places == 0, lane.blockers, -lane.latest))
  if prospects[best].free_places > 0 { best } else { none }
}

// Counts these lanes as full.
fn pass_over(edit prospects: List<Prospect>, lanes: Set<LaneId>) {
  claim prospects.size == old prospects.size
  claim every at, was in old prospects {
    prospects[at] == if lanes.has(at) { Prospect { ..was, free_places: 0 } } else { was }
  }

  for id in lanes {
    invariant every at, was in old prospects {
      prospects[at]
        == if lanes.has(at) and not _rest.has(at) {
          Prospect { ..was, free_places: 0 }
        } else {
          was
        }
    }

    prospects[id].free_places = 0
  }
}

// Each lane's room, and the bags that are on their way to it, for a bag that leaves at `closes`.
fn prospects_for(site: Site, account: Account, from: Gate, closes: Time) -> List<Prospect> {
  claim result.size == account.lanes.size
  claim every id, prospect in result {
    prospect.free_places == account.room_in(id) + if from.is_lane(id) { 1 } else { 0 }
  }

  claim every id, prospect in result {
    prospect.blockers == policy.booked_blockers(site, account, id, closes)
  }

  var prospects =
    account.lanes.map(lane => Prospect { free_places: lane.capacity - lane.bags.size })
  if from is :lane(id) { prospects[id].free_places += 1 }  // This is the place that the bag leaves.

  for at, reservation in account.reservations {
    invariant every id, prospect in prospects {
      prospect.blockers
        == account.reservations[..at].count(done => will_block(site, done.bag, done.to, id, closes))
    }

    :lane(id) = reservation.to else continue
    if reservation.from != :lane(id) { prospects[id].free_places -= 1 }
    prospects[id].queue_behind(site.flights[reservation.bag.flight].closes, closes)
  }

  for ride in account.on_loop {
    :lane(id) = ride.to else continue
    prospects[id].free_places -= 1
    prospects[id].queue_behind(site.flights[ride.bag.flight].closes, closes)
  }

  prospects
}

// Adds the bags that are already in each lane. This is the slow part, so it skips the full ones.
fn add_stored_bags(
  edit prospects: List<Prospect>,
  site: Site,
  account: Account,
  from: Gate,
  closes: Time,
  now: Time,
) {
  require prospects.size == account.lanes.size
  claim prospects.size == old prospects.size
  claim every id, was in old prospects {
    prospects[id].free_places == was.free_places
      and if was.free_places > 0 {
        prospects[id].blockers
          == was.blockers + stored_blockers(site, account, from, id, 0, closes, now)
      }
  }

  var is_reserved = List.filled(account.lanes.size, false)
  for at, reservation in account.reservations {
    invariant every id in 0..is_reserved.size {
      is_reserved[id] == account.reservations[..at].any(done => done.from.is_lane(id))
    }

    if reservation.from is :lane(id) { is_reserved[id] = true }
  }

  for id in 0..prospects.size {
    invariant every at, was in old prospects {
      prospects[at].free_places == was.free_places
        and prospects[at].blockers
          == was.blockers
            + if at < id and was.free_places > 0 {
              stored_blockers(site, account, from, at, 0, closes, now)
            } else {
              0
            }
    }

    if prospects[id].free_places > 0 {
      prospects[id].queue_behind_stored(site, account, from, id, is_reserved[id], closes, now)
    }
  }
}
