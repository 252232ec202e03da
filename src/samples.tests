// Small stores for tests. A lane is written as its bags' tags from front to back, with a dot for
// each free place, as in "c1 A1 .". A tag's first letter is its flight. A draining lane begins with
// a tilde, as in "~c1 A1 .". The lanes are named L1, L2 and so on.
import ./inspection { Desks }
import ./scenario { Scenario }

// These flights are in every store, with the second that each closes.
const usual_closings: List<(Text, Int)> = [
  ("A", 600),
  ("B", 900),
  ("c", 3000),
  ("d", 4000),
  ("e", 5000),
]

pub data Store {
  lanes: List<Text>,
  loop_capacity: Int = 4,
  release_seconds: Int = 5,
  ride_seconds: Int = 30,
  closings: List<(Text, Int)> = [],  // Other flights, and other times for the usual ones.
  desks: Desks? = none,
  faults: Text = "",
}

pub fn Store.scenario(self, wave: [Text] = ["A", "B"]) -> Scenario { scenario.parse(@json(), wave) }

pub fn Store.json(self) -> Text {
  var closings = Map.of_pairs(usual_closings)
  for (name, closes) in @closings { closings[name] = closes }

  flights = closings.map((name, closes) => "\{\"name\":\"{name}\",\"closes\":{closes}}")
  entries = List.filled_by(@lanes.size, id => lane_json("L{id + 1}", @lanes[id]))
  inspection =
    @desks.map(each => "\"inspection\":\{\"desks\":{each.count},\"seconds\":{each.seconds}},")
  """
    \{"loop_capacity":{@loop_capacity},{inspection else ""}
    "release_seconds":{@release_seconds},"ride_seconds":{@ride_seconds},
    "flights":[{flights.join(",")}],"lanes":[{entries.join(",")}],"faults":\{{@faults}}}
    """
}

fn lane_json(name: Str, lane: Str) -> Text {
  places = lane.trim_prefix("~").words().list()
  bags =
    places.filter(tag => tag != ".").map(tag => "\{\"tag\":\"{tag}\",\"flight\":\"{tag[..1]}\"}")
  draining = if lane.starts_with("~") { `"draining":true,` } else { "" }
  "\{\"name\":\"{name}\",{draining}\"capacity\":{places.size},\"bags\":[{bags.join(",")}]}"
}
