import ./samples { plant }

fn valves_named(names: [Str], map: ValveMap) -> BitSet {
  BitSet.of(names.map(name => map.valve_number(name)))
}

// Returns the valves of the leak that's found in the sample plant when these are open.
fn leak_with(open_names: [Str]) -> Text {
  map = valve_map.parse(plant)
  chain = find_leak(map, valves_named(open_names, map)) else return "none"
  chain.valves.map(valve => map.valves[valve].name[..]).join(" ")
}

test "there's no leak while a closed valve is in every path" {
  expect leak_with([]) == "none"
  expect leak_with(["V1", "V2", "V3", "V5"]) == "none"
  expect leak_with(["V4", "V5"]) == "none"
  expect leak_with(["V1", "V2", "V4"]) == "none"
}

test "a leak is found from the tank or from the still, whichever way its valves were written" {
  expect leak_with(["V3", "V4"]) == "V3 V4"
  expect leak_with(["V1", "V4", "V5"]) == "V1 V5 V4"
  expect leak_with(["V2", "V4", "V5"]) == "V2 V5 V4"
}

test "the shortest chain is given, even when the open valves make a ring" {
  expect leak_with(["V1", "V2", "V3", "V4", "V5"]) == "V3 V4"
}

test "gas spreads from each source through the open valves, and no further" {
  map = valve_map.parse(plant)
  (tank, inlet, still, pump_line, exhaust) = (0, 1, 2, 3, 4)
  open = valves_named(["V1", "V3", "V4"], map)
  expect spread(map, open, BitSet.new()).is_empty()
  expect spread(map, open, BitSet.of([inlet])).list() == [tank, inlet]
  expect spread(map, open, BitSet.of([exhaust])).list() == [still, pump_line, exhaust]
  expect spread(map, open, BitSet.of([tank, still])).count() == 5
  expect spread(map, BitSet.new(), BitSet.of([inlet, still])).list() == [inlet, still]
}

test "a chain starts from the nearest of its sources" {
  map = valve_map.parse(plant)
  open = valves_named(["V1", "V4", "V5"], map)
  expect find_chain(map, open, BitSet.of([0, 1]), 4) == Chain { volumes: [1, 3, 4], valves: [4, 3] }
  expect find_chain(map, open, BitSet.of([2]), 4) is none
}
