import ./samples { plant }

// Returns the valves of the leak that's found in the sample plant when these are open.
fn leak_with(open_names: [Str]) -> Text {
  map = valve_map.parse(plant)
  open = BitSet.of(open_names.map(name => map.valve_number(name)))
  chain = find_leak(map, open) else return "none"
  chain.valves.map(valve => map.valves[valve].name[..]).join(" ")
}

test "there's no leak while a closed valve is in every path" {
  expect leak_with([]) == "none"
  expect leak_with(["V1", "V2", "V3", "V5"]) == "none"
  expect leak_with(["V4", "V5"]) == "none"
  expect leak_with(["V1", "V2", "V4"]) == "none"
}

test "a leak is found from the tank or from the still, whichever way its valves were written" {
  expect leak_with(["V3", "V4"]) == "V3 V4"
  expect leak_with(["V1", "V4", "V5"]) == "V1 V5 V4"
  expect leak_with(["V2", "V4", "V5"]) == "V2 V5 V4"
}

test "the shortest chain is given, even when the open valves make a ring" {
  expect leak_with(["V1", "V2", "V3", "V4", "V5"]) == "V3 V4"
}
