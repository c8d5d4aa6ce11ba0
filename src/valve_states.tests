import ./samples { plant }

test "a step moves the valves that it mentions, and no others" {
  map = valve_map.parse(plant)
  var open = BitSet.of([0, 1])
  move_valves(edit open, map, Step { open: ["V4"], close: ["V1"] })
  expect open.list() == [1, 3]

  move_valves(edit open, map, Step { still_heater: :on })
  expect open.list() == [1, 3]
}

test "opening an open valve or closing a closed one changes nothing" {
  var open = BitSet.of([0])
  move_valves(edit open, valve_map.parse(plant), Step { open: ["V1", "V1"], close: ["V2"] })
  expect open.list() == [0]
}

test "a pulsed valve ends closed, whether or not it was open" {
  var open = BitSet.of([0, 3])
  move_valves(edit open, valve_map.parse(plant), Step { pulse: ["V4", "V5", "V4"] })
  expect open.list() == [0]
}
