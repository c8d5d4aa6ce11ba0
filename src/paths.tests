import ./samples { plant }

pub fn valves_named(names: [Str], map: ValveMap) -> BitSet {
  BitSet.of(names.map(name => map.valve_number(name)))
}

test "gas spreads from each source through the open valves, and no further" {
  map = valve_map.parse(plant)
  (tank, inlet, still, pump_line, exhaust) = (0, 1, 2, 3, 4)
  open = valves_named(["V1", "V3", "V4"], map)
  expect spread(map, open, BitSet.new()).is_empty()
  expect spread(map, open, BitSet.of([inlet])).list() == [tank, inlet]
  expect spread(map, open, BitSet.of([exhaust])).list() == [still, pump_line, exhaust]
  expect spread(map, open, BitSet.of([tank, still])).count() == 5
  expect spread(map, BitSet.new(), BitSet.of([inlet, still])).list() == [inlet, still]
}

test "a chain starts from the nearest of its sources" {
  map = valve_map.parse(plant)
  open = valves_named(["V1", "V4", "V5"], map)
  expect find_chain(map, open, BitSet.of([0, 1]), 4) == Chain { volumes: [1, 3, 4], valves: [4, 3] }
  expect find_chain(map, open, BitSet.of([2]), 4) is none
}
