// The terms in which the planner's claims say what it should choose. None of this is ever run, and
// it calls nothing of the planner.
import ./account { Account, Bag, Destination, Gate, LaneId, Reservation, Ride }
import ./inspection { Diverted }
import ./site { Site, Time, after_every_flight }

// How long a lane that has the loop to itself takes to release its first `count` bags. Each one
// waits for the gate, and for the bag that's a whole loop ahead of it to get off.
pub spec fn time_to_release(site: Site, loop_capacity: Size, count: Int) -> Int {
  decreases count

  if count <= 0 or loop_capacity == 0 { return 0 }

  gate_free = time_to_release(site, loop_capacity, count - 1)
  if count <= loop_capacity { return gate_free + site.release_seconds }

  loop_free = time_to_release(site, loop_capacity, count - loop_capacity) + site.ride_seconds
  max(gate_free, loop_free) + site.release_seconds
}

// Each time that a lane fills the loop takes as long as the last, so the planner needs no loop.
pub proof fn releases_go_in_laps(site: Site, loop_capacity: Size, laps: Int, rest: Int) {
  require 0 <= laps, 0 <= rest < loop_capacity
  decreases (laps, rest)

  spec lap = max(site.release_seconds + site.ride_seconds, loop_capacity * site.release_seconds)
  claim time_to_release(site, loop_capacity, laps * loop_capacity + rest + 1)
    == laps * lap + (rest + 1) * site.release_seconds

  if laps > 0 { releases_go_in_laps(site, loop_capacity, laps - 1, rest) }
  if rest > 0 {
    releases_go_in_laps(site, loop_capacity, laps, rest - 1)
  } else if laps > 0 {
    releases_go_in_laps(site, loop_capacity, laps - 1, loop_capacity - 1)
  }
}

pub spec fn closing_time(site: Site, bag: Bag) -> Int {
  site.flights.get(bag.flight)?.closes else 0
}

pub spec fn can_make_flight(site: Site, account: Account, bag: Bag, depth: Int, now: Time) -> Bool {
  flight = site.flights.get(bag.flight) else return false
  arrives = now + time_to_release(site, account.loop_capacity, depth + 1) + site.ride_seconds
  flight.is_in_wave and arrives <= flight.closes
}

// The deadline of a bag that would start to leave inspection at `leaves`. A wave's bag has none if
// that's too late for its flight.
pub spec fn return_deadline(site: Site, bag: Bag, leaves: Int) -> Int? {
  flight = site.flights.get(bag.flight) else return none
  if not flight.is_in_wave { return after_every_flight }

  if leaves + site.release_seconds + site.ride_seconds <= flight.closes {
    flight.closes
  } else {
    none
  }
}

pub spec fn has_none_sooner(site: Site, line: [Diverted], leaves: Int, deadline: Int) -> Bool {
  every each in line {
    if return_deadline(site, each.bag, leaves) is some(own) { deadline <= own }
  }
}

// Whether `bag` is in this line at inspection, and no other there has a sooner deadline.
pub spec fn is_first_in_line(site: Site, line: [Diverted], bag: Bag, leaves: Int) -> Bool {
  soonest = return_deadline(site, bag, leaves) else return false
  line.any(each => each.bag == bag) and has_none_sooner(site, line, leaves, soonest)
}

// Whether this is a wave's bag that's riding to inspection, and could make a flight that closes
// before `deadline` by getting a desk on arrival, but not by waiting out an inspection begun now.
pub spec fn needs_desk(site: Site, seconds: Int, ride: Ride, deadline: Int, now: Time) -> Bool {
  bag = if ride.scan is :read_as(scanned) { scanned } else { ride.bag }
  flight = site.flights.get(bag.flight) else return false
  last_start = flight.closes - site.ride_seconds - site.release_seconds - seconds
  ride.to is :inspection(_)
    and flight.is_in_wave
    and flight.closes < deadline
    and ride.due <= last_start < now + seconds
}

// Whether a free desk could take `bag` now, and leave one free for each sooner bag that needs one.
pub spec fn can_spare_desk(site: Site, account: Account, bag: Bag, now: Time) -> Bool {
  desks = account.inspection.desks else return false
  deadline = return_deadline(site, bag, now + desks.seconds) else return false
  desks.count - account.inspection.at_desks.size - 1
    >= account.on_loop.count(ride => needs_desk(site, desks.seconds, ride, deadline, now))
}

// Whether a lane's front bag is reserved, or is the one that's being booked. Here and below,
// that bag is at the front of `own_lane`, which is none if it's riding or at inspection.
pub spec fn is_releasing(account: Account, own_lane: LaneId?, id: LaneId) -> Bool {
  own_lane == id or account.reservations.any(each => each.from.is_lane(id))
}

// A bag stays in its lane unless it's being released, can make its flight or is in front of one
// that can.
pub spec fn stays(
  site: Site,
  account: Account,
  own_lane: LaneId?,
  id: LaneId,
  depth: Int,
  now: Time,
) -> Bool {
  lane = account.lanes.get(id) else return false
  not (depth == 0 and is_releasing(account, own_lane, id)) and every at, bag in lane.bags {
    at < depth or not can_make_flight(site, account, bag, at, now)
  }
}

// How many of the bags that stay in a lane, from `depth` to its back, leave after `closes`.
pub spec fn stored_blockers(
  site: Site,
  account: Account,
  own_lane: LaneId?,
  id: LaneId,
  depth: Int,
  closes: Int,
  now: Time,
) -> Int {
  decreases (account.lanes.get(id)?.bags.size else 0) - depth

  bag = account.lanes.get(id)?.bags.get(depth) else return 0
  Int(stays(site, account, own_lane, id, depth, now) and closing_time(site, bag) > closes)
    + stored_blockers(site, account, own_lane, id, depth + 1, closes, now)
}

pub spec fn will_block(site: Site, bag: Bag, to: Destination, id: LaneId, closes: Int) -> Bool {
  to == :lane(id) and closing_time(site, bag) > closes
}

// Whether this is the reservation that's being rebooked, which gives back its old destination.
pub spec fn is_given_back(reservation: Reservation, own_lane: LaneId?) -> Bool {
  reservation.from is :lane(id) and own_lane == id
}

// How many of a lane's places are free for the bag that's being booked.
pub spec fn room_for(account: Account, own_lane: LaneId?, id: LaneId) -> Int {
  if own_lane == id { return account.room_in(id) + 1 }

  account.room_in(id)
    + account.reservations.count(each => is_given_back(each, own_lane) and each.to == :lane(id))
}

// How many of the other bags that are reserved for a lane, or riding to it, leave after `closes`.
pub spec fn booked_blockers(
  site: Site,
  account: Account,
  own_lane: LaneId?,
  id: LaneId,
  closes: Int,
) -> Int {
  account.reservations.count(
    each => not is_given_back(each, own_lane) and will_block(site, each.bag, each.to, id, closes)
  ) + account.on_loop.count(ride => will_block(site, ride.bag, ride.to, id, closes))
}

// How many bags would be in front of one that's sent to this lane now, and leave after `closes`.
pub spec fn blockers(
  site: Site,
  account: Account,
  own_lane: LaneId?,
  id: LaneId,
  closes: Int,
  now: Time,
) -> Int {
  stored_blockers(site, account, own_lane, id, 0, closes, now)
    + booked_blockers(site, account, own_lane, id, closes)
}

pub proof fn leaving_bags_block_nothing(
  site: Site,
  account: Account,
  own_lane: LaneId?,
  id: LaneId,
  depth: Int,
  closes: Int,
  now: Time,
) {
  require id < account.lanes.size, 0 <= depth <= account.lanes[id].bags.size
  require depth == 0 or not stays(site, account, own_lane, id, depth - 1, now)
  decreases depth
  claim stored_blockers(site, account, own_lane, id, 0, closes, now)
    == stored_blockers(site, account, own_lane, id, depth, closes, now)

  if depth > 0 {
    leaving_bags_block_nothing(site, account, own_lane, id, depth - 1, closes, now)
  }
}

// All that the planner knows when it chooses.
pub spec data Situation { site: Site, account: Account, stuck: Set<LaneId>, now: Time }

pub spec fn Situation.has_free_gate(self, id: Int) -> Bool {
  0 <= id < @account.lanes.size
    and not @stuck.has(id)
    and not @account.reservations.any(each => each.from.is_lane(id))
}

pub spec fn Situation.is_inspection_gate_free(self) -> Bool {
  not @account.reservations.any(each => each.from is :inspection)
}

// Whether this place holds a bag that can make its flight, in a lane whose gate is free.
pub spec fn Situation.is_callable(self, id: Int, depth: Int) -> Bool {
  bag = @account.lanes.get(id)?.bags.get(depth) else return false
  @has_free_gate(id) and can_make_flight(@site, @account, bag, depth, @now)
}

pub spec fn Situation.has_work(self) -> Bool {
  any id, lane in @account.lanes {
    any depth in 0..lane.bags.size { @is_callable(id, depth) }
  }
}

// Whether this place holds a bag that isn't reserved, and can still make a flight that closes
// before `deadline`. Behind a busy gate, it's judged from the second that the release ends.
pub spec fn Situation.is_sooner(self, id: Int, depth: Int, deadline: Int) -> Bool {
  bag = @account.lanes.get(id)?.bags.get(depth) else return false
  reservation = @account.reservations.first_where(each => each.from.is_lane(id))
  can_make_it = if reservation is some(Reservation { timing, .. }) {
    depth > 0 and can_make_flight(@site, @account, bag, depth - 1, timing.ends)
  } else {
    can_make_flight(@site, @account, bag, depth, @now)
  }

  can_make_it and closing_time(@site, bag) < deadline
}

// How many releases that aren't yet reserved it takes to get every such bag out of a lane's first
// `count` places.
pub spec fn Situation.releases_needed(self, id: Int, count: Int, deadline: Int) -> Int {
  decreases count

  spec reserved = Int(@account.reservations.any(each => each.from.is_lane(id)))
  claim result == 0
    or (0 < result <= count - reserved and @is_sooner(id, result + reserved - 1, deadline))
  claim every depth in 0..count {
    if @is_sooner(id, depth, deadline) { depth - reserved < result }
  }

  if count <= 0 { return 0 }
  if not @is_sooner(id, count - 1, deadline) { return @releases_needed(id, count - 1, deadline) }

  count - Int(@account.reservations.any(each => each.from.is_lane(id)))
}

pub spec fn starts_in_a_trip(site: Site) -> Int {
  (site.release_seconds + site.ride_seconds).ceil_div(site.release_seconds)
}

// How many places on the loop a lane needs for flights that close before `deadline`.
pub spec fn Situation.places_needed(self, id: Int, deadline: Int) -> Int {
  lane = @account.lanes.get(id) else return 0
  if @stuck.has(id) { return 0 }

  min(@releases_needed(id, lane.bags.size, deadline), starts_in_a_trip(@site))
}

// How many places inspection's gate needs for flights that close before `deadline`. That's one for
// each inspected bag that isn't reserved, and could make its flight if it went next.
pub spec fn Situation.needed_by_inspection(self, deadline: Int) -> Int {
  reservation = @account.reservations.first_where(each => each.from is :inspection)
  gate_free = reservation?.timing.ends else @now
  sooner = @account.inspection.ready.count(
    each => reservation?.bag != each.bag
      and can_make_flight(@site, @account, each.bag, 0, gate_free)
      and closing_time(@site, each.bag) < deadline
  )
  min(sooner, starts_in_a_trip(@site))
}

// How many places the first `count` lanes need between them, leaving out gate `from`.
pub spec fn Situation.needed_by_lanes(self, from: Gate, count: Int, deadline: Int) -> Int {
  decreases count

  if count <= 0 { return 0 }

  @needed_by_lanes(from, count - 1, deadline)
    + if from.is_lane(count - 1) { 0 } else { @places_needed(count - 1, deadline) }
}

// How many places all the gates but `from` need between them.
pub spec fn Situation.needed_by_others(self, from: Gate, deadline: Int) -> Int {
  @needed_by_lanes(from, @account.lanes.size, deadline)
    + if from is :inspection { 0 } else { @needed_by_inspection(deadline) }
}

// Whether this is the soonest closing time among the callable bags of a lane.
pub spec fn Situation.is_lane_deadline(self, id: Int, deadline: Int) -> Bool {
  lane = @account.lanes.get(id) else return false
  (any depth, bag in lane.bags {
    @is_callable(id, depth) and closing_time(@site, bag) == deadline
  })
    and every depth, bag in lane.bags {
      if @is_callable(id, depth) { deadline <= closing_time(@site, bag) }
    }
}

// Whether a gate is free, and this is the soonest deadline among the bags that it could release.
pub spec fn Situation.is_deadline(self, gate: Gate, deadline: Int) -> Bool {
  match gate {
    :lane(id) => @is_lane_deadline(id, deadline)
    :inspection => @is_inspection_gate_free()
      and @account.inspection.ready.any(each => return_deadline(@site, each.bag, @now) == deadline)
      and has_none_sooner(@site, @account.inspection.ready, @now, deadline)
  }
}

// Whether a gate can take a place, and leave as many free as the others need for sooner flights.
pub spec fn Situation.leaves_enough(self, from: Gate, deadline: Int) -> Bool {
  free_places = @account.loop_capacity - @account.on_loop.size - @account.reservations.size
  free_places - 1 >= @needed_by_others(from, deadline)
}

// Whether no lane with a free gate has a bag that can make a flight that closes before `deadline`.
pub spec fn Situation.is_soonest_in_lanes(self, deadline: Int) -> Bool {
  every id, lane in @account.lanes {
    every depth, bag in lane.bags {
      if @is_callable(id, depth) { deadline <= closing_time(@site, bag) }
    }
  }
}

// Whether no free gate has a bag with a sooner deadline.
pub spec fn Situation.is_soonest(self, deadline: Int) -> Bool {
  @is_soonest_in_lanes(deadline)
    and (not @is_inspection_gate_free()
      or has_none_sooner(@site, @account.inspection.ready, @now, deadline))
}

// How many places are needed by those of the first `count` lanes that have one of `reservations`.
pub spec fn Situation.needed_by_busy(
  self,
  reservations: [Reservation],
  count: Int,
  deadline: Int,
) -> Int {
  reservations.sum(reservation => if reservation.from is :lane(id) and id < count {
    @places_needed(id, deadline)
  } else {
    0
  })
}

// Before the `soonest` deadline only busy lanes need places, so the planner counts only those. At
// least as many are held from a gate whose `deadline` is later.
pub proof fn only_busy_lanes_need_places(
  situation: Situation,
  from: Gate,
  count: Int,
  soonest: Int,
  deadline: Int,
) {
  require situation.is_soonest_in_lanes(soonest), soonest <= deadline
  require if from is :lane(id) { situation.has_free_gate(id) }
  require 0 <= count <= situation.account.lanes.size
  decreases count

  spec busy = situation.needed_by_busy(situation.account.reservations, count, soonest)
  claim situation.needed_by_lanes(from, count, soonest) == busy
  claim situation.needed_by_lanes(from, count, deadline) >= busy

  if count > 0 {
    only_busy_lanes_need_places(situation, from, count - 1, soonest, deadline)
    busy_lane_counts_once(situation, situation.account.reservations, count - 1, soonest)
    spec needed = situation.places_needed(count - 1, soonest)
    prove 0 <= needed <= situation.places_needed(count - 1, deadline)
    prove if situation.has_free_gate(count - 1) { needed == 0 }
  }
}

proof fn busy_lane_counts_once(
  situation: Situation,
  reservations: [Reservation],
  id: Int,
  deadline: Int,
) {
  require reservations.count(each => each.from.is_lane(id)) <= 1
  decreases reservations.size
  claim situation.needed_by_busy(reservations, id + 1, deadline)
    == situation.needed_by_busy(reservations, id, deadline)
      + if reservations.any(each => each.from.is_lane(id)) {
        situation.places_needed(id, deadline)
      } else {
        0
      }

  if reservations.size > 0 {
    busy_lane_counts_once(situation, reservations[..reservations.size - 1], id, deadline)
  }
}

// Whether this is a working lane that isn't draining, with room for a bag from `own_lane`.
pub spec fn Situation.can_store(self, own_lane: LaneId?, id: LaneId) -> Bool {
  not @stuck.has(id)
    and not @account.draining.has(id)
    and (own_lane == id or room_for(@account, own_lane, id) > 0)
}

pub spec fn Situation.has_storage(self, own_lane: LaneId?) -> Bool {
  any id in 0..@account.lanes.size { @can_store(own_lane, id) }
}

// Whether no lane that can store `bag` would put it behind fewer that leave later.
pub spec fn Situation.is_best_lane(self, own_lane: LaneId?, bag: Bag, chosen: LaneId) -> Bool {
  closes = closing_time(@site, bag)
  every id in 0..@account.lanes.size {
    if @can_store(own_lane, id) {
      blockers(@site, @account, own_lane, chosen, closes, @now)
        <= blockers(@site, @account, own_lane, id, closes, @now)
    }
  }
}
