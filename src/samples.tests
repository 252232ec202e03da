// Small stores for tests. A lane is written as its bags' tags from front to back, with a dot for
// each free place, as in "c1 A1 .". A tag's first letter is its flight. A draining lane begins with
// a tilde, as in "~c1 A1 .". The lanes are named L1, L2 and so on.
import ./inspection { Desks }
import ./scenario { Scenario }

pub data Store {
  loop_capacity: Int,
  release_seconds: Int = 5,
  ride_seconds: Int = 30,
  closings: List<(Text, Int)>,  // Each flight, and when it closes.
  lanes: List<Text>,
  desks: Desks? = none,
  faults: Text = "",
}

pub fn Store.json(self) -> Text {
  flights = @closings.map(((name, closes)) => "\{\"name\":\"{name}\",\"closes\":{closes}}")
  entries = List.filled_by(@lanes.size, id => lane_json("L{id + 1}", @lanes[id]))
  inspection =
    @desks.map(each => "\"inspection\":\{\"desks\":{each.count},\"seconds\":{each.seconds}},")
  """
    \{"loop_capacity":{@loop_capacity},{inspection else ""}
    "release_seconds":{@release_seconds},"ride_seconds":{@ride_seconds},
    "flights":[{flights.join(",")}],"lanes":[{entries.join(",")}],"faults":\{{@faults}}}
    """
}

// The flights with capital letters are the wave. A bag's trip takes 5 + 30 seconds.
pub fn store_json(
  lanes: [Str],
  loop_capacity: Int = 4,
  a_closes: Int = 600,
  faults: Str = "",
  desks: Desks? = none,
) -> Text {
  Store {
    loop_capacity,
    closings: [("A", a_closes), ("B", 900), ("c", 3000), ("d", 4000), ("e", 5000)],
    lanes: lanes.map(lane => "{lane}"),
    desks,
    faults,
  }.json()
}

fn lane_json(name: Str, lane: Str) -> Text {
  places = lane.trim_prefix("~").words().list()
  bags =
    places.filter(tag => tag != ".").map(tag => "\{\"tag\":\"{tag}\",\"flight\":\"{tag[..1]}\"}")
  draining = if lane.starts_with("~") { `"draining":true,` } else { "" }
  "\{\"name\":\"{name}\",{draining}\"capacity\":{places.size},\"bags\":[{bags.join(",")}]}"
}

pub fn sample(
  lanes: [Str],
  loop_capacity: Int = 4,
  a_closes: Int = 600,
  faults: Str = "",
  desks: Desks? = none,
) -> Scenario {
  scenario.parse(store_json(lanes, loop_capacity, a_closes, faults, desks), ["A", "B"])
}
