// Tells the story of a run, one line for each movement, inspection and stuck or cleared lane.
import ./account { Destination, Gate, Ride }
import ./events { Change, Event }
import ./site { Site }

fn gate_name(site: Site, gate: Gate) -> Text {
  match gate {
    :lane(id) => "lane {site.lane_names[id]}"
    :inspection => "inspection"
  }
}

fn destination_name(site: Site, to: Destination) -> Text {
  match to {
    :flight(id) => "flight {site.flights[id].name}"
    :lane(id) => "lane {site.lane_names[id]}"
    :inspection(_) => "inspection"
  }
}

// This goes by the scan, since the account may not yet know which bag it really is.
fn scanned_bag(site: Site, ride: Ride) -> Text {
  match ride.scan {
    :unreadable => "a bag with an unreadable tag"
    :read_as(bag) if ride.to is :inspection(_) => "{site.tags[bag.id]} out of order"
    :read_as(bag) => site.tags[bag.id]
  }
}

fn describe(site: Site, change: Change) -> Text? {
  match change {
    :reserved(_, _, _) | :rebooked(_, _, _) | :taken_to_desk(_) => none
    :released(gate, ride) => {
      bag = scanned_bag(site, ride)
      "{gate_name(site, gate)} releases {bag}, for {destination_name(site, ride.to)}"
    }
    :rerouted(bag, lane) => "{site.tags[bag.id]} is rerouted to lane {site.lane_names[lane]}"
    :arrived(ride) => "{site.tags[ride.bag.id]} reaches {destination_name(site, ride.to)}"
    :inspected(bag) => "{site.tags[bag.id]} is inspected"
    :stuck(lane) => "lane {site.lane_names[lane]} is stuck"
    :cleared(lane) => "lane {site.lane_names[lane]} is cleared"
  }
}

// Returns none for a booking or the start of an inspection, since nothing has come of it yet.
pub fn format_line(site: Site, event: Event) -> Text? {
  time = "{event.time}s"
  "{time.pad_start(6)}  {try describe(site, event.change)}\n"
}
