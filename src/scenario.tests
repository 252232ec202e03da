const valid = """
  \{"loop_capacity": 2, "release_seconds": 5, "ride_seconds": 30,
   "flights": [\{"name": "AM", "closes": 600}, \{"name": "PM", "closes": 9000}],
   "lanes": [
    \{"name": "L1", "capacity": 2,
     "bags": [\{"tag": "a", "flight": "PM"}, \{"tag": "b", "flight": "AM"}]},
    \{"name": "L2", "capacity": 1, "bags": []}]}
  """

// Returns why the valid store is refused once `from` is changed to `to`.
fn refusal(from: Str, to: Str) -> Text {
  _ = parse(valid.replace(from, to), ["AM"]) catch e { return "{e}" }
  "accepted"
}

test "a store is read with its lanes from front to back" {
  scenario = parse(valid, ["AM", "AM"])
  expect scenario.site.flights == [
    Flight { name: "AM", closes: 600, is_in_wave: true },
    Flight { name: "PM", closes: 9000, is_in_wave: false },
  ]
  expect scenario.site.tags == ["a", "b"] and scenario.site.lane_names == ["L1", "L2"]
  expect scenario.account.lanes[0].bags == [Bag { id: 0, flight: 1 }, Bag { id: 1, flight: 0 }]
}

test "a flight in the wave has to be listed" {
  expect parse(valid, ["XX"]) fails :unknown(:flight, "XX")
}

test refusal {
  `"tag": "b"`, `"tag": "a"`                 => "bag a is listed twice"
  `"L2"`, `"L1"`                             => "lane L1 is listed twice"
  `"name": "PM"`, `"name": "AM"`             => "flight AM is listed twice"
  `"flight": "PM"`, `"flight": "XX"`         => "there's no flight named XX"
  `"tag": "b"`, `"tag": "b c"`               => `"lanes[0].bags[1].tag": must be one word`
  `"tag": "b"`, `"tag": ""`                  => `"lanes[0].bags[1].tag": must be one word`
  `"capacity": 2`, `"capacity": 1`           => `"lanes[0]": has more bags than its capacity`
  `"loop_capacity": 2`, `"loop_capacity": 0` => `"loop_capacity": must be at least 1`
  `"ride_seconds": 30`, `"ride_seconds": 0`  => `"ride_seconds": must be 1 to 4000000000`
  `600`, `-1`                                => `"flights[0].closes": must be 0 to 4000000000`
  `"closes": 600`, `"close": 600`            => `"flights[0]": line 2: close isn't allowed here. Did you mean closes?`
}

// Returns why the valid store is refused with these faults.
fn fault_refusal(faults: Str) -> Text { refusal(`"lanes":`, "\"faults\": \{{faults}}, \"lanes\":") }

test fault_refusal {
  `"unreadable": ["a", "a"]`                         => "accepted"
  `"stuck": [{"lane": "L1", "until": null}]`         => "accepted"
  `"unreadable": ["x"]`                              => "there's no bag named x"
  `"stuck": [{"lane": "x"}]`                         => "there's no lane named x"
  `"stuck": [{"lane": "L1", "from": 5, "until": 5}]` => `"faults.stuck[0]": must end after it begins`
  `"swapped": [["a", "a"]]`                          => "accepted"
  `"swapped": [["a", "x"]]`                          => "there's no bag named x"
}

fn with_inspection(value: Str) -> Text {
  valid.replace(`"lanes":`, "\"inspection\": {value}, \"lanes\":")
}

test "a store has desks only if it says so" {
  expect parse(valid, ["AM"]).account.inspection.desks is none
  expect parse(with_inspection(`{"desks": 2, "seconds": 120}`), ["AM"]).account.inspection.desks
    == Desks { count: 2, seconds: 120 }
}

fn inspection_refusal(value: Str) -> Text { refusal(valid, with_inspection(value)) }

test inspection_refusal {
  `{"desks": 9223372036854775807, "seconds": 4000000000}` => "accepted"
  `{"desks": 0, "seconds": 1}`             => `"inspection.desks": must be at least 1`
  `{"desks": 1, "seconds": 0}`             => `"inspection.seconds": must be 1 to 4000000000`
  `{"desks": 1, "seconds": 4000000001}`    => `"inspection.seconds": must be 1 to 4000000000`
  `{"desks": 1.5, "seconds": 1}`           => `"inspection.desks": must be a whole number`
  `{"desks": "1", "seconds": 1}`           => `"inspection.desks": must be a whole number`
  `{"desks": 1}`                           => `"inspection.seconds": is needed`
  `{"seconds": 1}`                         => `"inspection.desks": is needed`
  `{"desks": 1, "seconds": 1, "gates": 1}` => `"inspection": line 3: the name at column 43 isn't allowed here`
  `null`                                   => `"inspection": is null`
}

fn with_draining(value: Str) -> Text { valid.replace(`"L2",`, "\"L2\", \"draining\": {value},") }

fn draining_in(store: Str) -> List<LaneId> { parse(store, ["AM"]).account.draining.keys() }

test "a lane is draining only if it says so" {
  expect draining_in(valid).is_empty()
  expect draining_in(with_draining("false")).is_empty()
  expect draining_in(with_draining("true")) == [1]
}

fn draining_refusal(value: Str) -> Text { refusal(valid, with_draining(value)) }

test draining_refusal {
  `"yes"`  => `"lanes[1].draining": must be true or false`
  `"true"` => `"lanes[1].draining": must be true or false`
  `1`      => `"lanes[1].draining": must be true or false`
  `[]`     => `"lanes[1].draining": must be true or false`
  `null`   => `"lanes[1].draining": is null`
}
