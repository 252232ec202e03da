{
  "loop_capacity": 3,
  "release_seconds": 5,
  "ride_seconds": 40,
  "flights": [
    {"name": "BA117", "closes": 300},
    {"name": "LH903", "closes": 420},
    {"name": "AF1681", "closes": 5400},
    {"name": "EK002", "closes": 9000}
  ],
  "lanes": [
    {"name": "L1", "capacity": 4, "draining": true, "bags": [
      {"tag": "1001", "flight": "EK002"},
      {"tag": "1002", "flight": "BA117"},
      {"tag": "1003", "flight": "LH903"}
    ]},
    {"name": "L2", "capacity": 4, "bags": [
      {"tag": "1004", "flight": "LH903"},
      {"tag": "1005", "flight": "BA117"},
      {"tag": "1006", "flight": "AF1681"}
    ]},
    {"name": "L3", "capacity": 2, "bags": [
      {"tag": "1007", "flight": "BA117"}
    ]},
    {"name": "L4", "capacity": 2, "bags": [
      {"tag": "1008", "flight": "EK002"}
    ]}
  ],
  "inspection": {"desks": 1, "seconds": 60},
  "faults": {
    "unreadable": ["1004"],
    "swapped": [["1003", "1008"]],
    "stuck": [{"lane": "L3"}]
  }
}
