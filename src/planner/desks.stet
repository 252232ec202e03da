// Chooses which bag a free desk inspects, and holds desks for riding bags that need them.
part of planner

// Returns the bag that a free desk should take, or none if there's no such desk or no such bag.
pub fn next_to_inspect(site: Site, account: Account, now: Time) -> Bag? {
  spec here = account.inspection
  spec leaves = now + (here.desks?.seconds else 0)

  // **Desks held for sooner flights.** No desk is taken that a riding bag needs for one.
  claim if result is some(bag) { policy.can_spare_desk(site, account, bag, now) }

  // **No idle desk.** Any other takes a bag if one isn't in the wave, or could make its flight.
  claim if result is none {
    every each in here.waiting { not policy.can_spare_desk(site, account, each.bag, now) }
  }

  // **Soonest first.** It takes one that isn't in the wave only if no other could make its flight.
  claim if result is some(bag) { policy.is_first_in_line(site, here.waiting, bag, leaves) }

  finish = try account.inspection.would_finish(now)
  (bag, deadline) = try first_in_line(site, account, account.inspection.waiting, finish)
  desks_held =
    account.on_loop.count(ride => needs_desk(site, account, ride, finish - now, deadline, now))
  if account.inspection.free_desks() > desks_held { bag } else { none }
}

// Whether a riding bag that closes before `deadline` has time for its own inspection, which takes
// `seconds`, but not for another's first. A scanned tag is better evidence than the record.
fn needs_desk(
  site: Site,
  account: Account,
  ride: Ride,
  seconds: Int,
  deadline: Time,
  now: Time,
) -> Bool {
  claim result == policy.needs_desk(site, seconds, ride, deadline, now)

  if ride.to is not :inspection(_) { return false }

  bag = if ride.scan is :read_as(scanned) { scanned } else { ride.bag }
  is_sooner(site, account, bag, 0, ride.due + seconds, deadline)
    and not can_make_flight(site, account, bag, 0, now + 2 * seconds)
}
