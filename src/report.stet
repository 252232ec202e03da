// Says what became of each bag, and of the stuck and draining lanes.
import unicode
import ./account { Account, Bag, Diversion, Lane, LaneId, copies_in, rides_of }
import ./controller { Progress }
import ./inspection { Diverted }
import ./site { Site }

pub type Status = delivered | stored | diverted | missed

// A depth of 0 is the front of the lane. A guess is a correction that no scan has confirmed.
pub type Place = flight | inspection(Diversion) | lane(id: LaneId, depth: Size, is_guess: Bool)

pub data Entry { bag: Bag, place: Place, has_left_inspection: Bool }

table status_at(place: Place, is_in_wave: Bool) -> Status {
  :flight        | _     => :delivered
  :inspection(_) | _     => :diverted
  :lane(_, _, _) | true  => :missed
  :lane(_, _, _) | false => :stored
}

fn Entry.status(self, site: Site) -> Status {
  status_at(@place, site.flights[@bag.flight].is_in_wave)
}

spec fn entries_for(found: [Entry], bag: Bag) -> Int { found.count(entry => entry.bag == bag) }

spec fn is_at(account: Account, bag: Bag, place: Place) -> Bool {
  match place {
    :flight => account.delivered.any(ride => ride.bag == bag and ride.to == :flight(bag.flight))
    :inspection(why) => account.inspection.contents().has(Diverted { bag, why })
    :lane(id, depth, is_guess) => id < account.lanes.size
      and account.lanes[id].bags.get(depth) == bag
      and is_guess == account.guessed.has(bag)
  }
}

fn entry_at(account: Account, bag: Bag, place: Place) -> Entry {
  has_left_inspection = place is not :inspection(_) and account.inspection.taken.has(bag)
  Entry { bag, place, has_left_inspection }
}

// Lists the bags in the order of the input.
pub fn entries(account: Account) -> List<Entry> {
  require account.on_loop.is_empty()

  // **Reported once.** The report has every bag exactly once, and no others.
  claim every bag: Bag {
    entries_for(result, bag) == if account.bags.has(bag) { 1 } else { 0 }
  }

  // **Right place.** Each bag is reported where the account has it, as a guess if it's one.
  claim every entry in result { is_at(account, entry.bag, entry.place) }

  // **After inspection.** A bag is marked as having left it if a desk took it, and it's now
  // elsewhere.
  claim every entry in result {
    entry.has_left_inspection
      == (account.inspection.taken.has(entry.bag) and entry.place is not :inspection(_))
  }

  var found = account.delivered.map(ride => entry_at(account, ride.bag, :flight))
    + account.inspection.contents().map(each => entry_at(account, each.bag, :inspection(each.why)))
  for id, lane in account.lanes {
    invariant every bag: Bag {
      entries_for(found, bag)
        == rides_of(account.delivered, bag)
          + account.inspection.copies_of(bag)
          + copies_in(account.lanes[..id], bag)
    }

    found.append(
      List.filled_by(
        lane.bags.size,
        depth => entry_at(
          account,
          lane.bags[depth],
          :lane(id, depth, account.guessed.has(lane.bags[depth])),
        ),
      )
    )
  }

  found.sort_by(entry => entry.bag.id)
  found
}

pub fn is_wave_delivered(site: Site, found: [Entry]) -> Bool {
  found.all(entry => entry.place is :flight or not site.flights[entry.bag.flight].is_in_wave)
}

fn describe(site: Site, place: Place) -> Text {
  claim result.starts_with("probably") == (place is :lane(_, _, true))

  match place {
    :flight => "at its flight"
    :inspection(:unreadable) => "at inspection: unreadable tag"
    :inspection(:out_of_order) => "at inspection: out of order"
    :lane(id, depth, is_guess) => {
      doubt = if is_guess { "probably " } else { "" }
      "{doubt}in lane {site.lane_names[id]}, position {depth + 1}"
    }
  }
}

// Returns a line for each lane that was found to be stuck.
pub fn format_stuck_lanes(site: Site, end: Progress) -> Text {
  lanes = Set.of(end.events.filter_map(event => if event.change is :stuck(id) { id } else { none }))
  lanes
    .map(id => {
      state = if end.stuck.has(id) { "is still stuck" } else { "was stuck, and has been cleared" }
      "lane {site.lane_names[id]} {state}\n"
    })
    .join("")
}

fn drain_state(lane: Lane) -> Text {
  // **Really drained.** A lane is called drained exactly when no bag is left in it.
  claim (result == "drained") == (lane.bags.size == 0)

  if lane.bags.is_empty() { "drained" } else { "draining: {lane.bags.size} left" }
}

// The report's lines on the draining lanes among the first `count`.
spec fn draining_lines(site: Site, account: Account, count: Int) -> Text {
  decreases count

  lane = account.lanes.get(count - 1) else return ""
  name = site.lane_names.get(count - 1) else return ""
  earlier = draining_lines(site, account, count - 1)
  if not account.draining.has(count - 1) { return earlier }

  earlier + "lane {name} is {drain_state(lane)}\n"
}

// Returns a line for each draining lane, in the order of the input.
pub fn format_draining_lanes(site: Site, account: Account) -> Text {
  require account.on_loop.is_empty()  // No bag is still on its way back to a lane.
  require site.lane_names.size == account.lanes.size
  claim result == draining_lines(site, account, account.lanes.size)

  var lines = ""
  for id, lane in account.lanes {
    if account.draining.has(id) {
      lines.add("lane {site.lane_names[id]} is {drain_state(lane)}\n")
    }
  }

  lines
}

// Returns a line for each bag, and then the totals.
pub fn format_bags(site: Site, found: [Entry]) -> Text {
  rows: List<List<Text>> = found.map(entry => [
    site.tags[entry.bag.id],
    site.flights[entry.bag.flight].name,
    entry.status(site).name,
    describe(site, entry.place) + if entry.has_left_inspection { ", after inspection" } else { "" },
  ])

  totals =
    Status.all.map(status => "{found.count(entry => entry.status(site) == status)} {status.name}")
  "{unicode.format_table(rows, [])}{totals.join(", ")}\n"
}
