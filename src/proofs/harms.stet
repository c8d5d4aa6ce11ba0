// Lemmas for harms.stet, which follow a path one valve at a time.
part of harms

// Wherever gas can get to, the definition has mixture reach it.

proof fn crosses(done: [Step], valve: Size, from: Size, to: Size, map: ValveMap) {
  require is_reached_during(done, from, map), valve < map.valves.size
  require map.valves[valve].joins(from, to), may_be_open_during(done, map.valves[valve].name)
  claim is_reached_during(done, to, map)

  prove every source: Size {
    every trail: Trail {
      if trail.leads(source, from, map)
          and every passed in trail.valves { may_be_open_during(done, map.valves[passed].name) } {
        may_be_joined_during(done, source, to, map)
      }
    }
  } by {
    prove trail.then(valve, to).leads(source, to, map)
  }
}

// Wherever gas can get to, a valve at a time, the rules say that it has.
proof fn gas_is_followed(volume: Size, done: [Step], crossings: Size, map: ValveMap) {
  require volume < map.volumes.size, can_get_to(volume, done, crossings, map)
  claim is_reached_during(done, volume, map)
  decreases (done.size, crossings)

  spec earlier = done[..done.size - 1]
  spec last = done[done.size - 1]
  if can_get_to(volume, earlier, crossings, map) {
    gas_is_followed(volume, earlier, crossings, map)
  }

  if holds_after(earlier, volume, map) { stays_put(done, volume, map) }
  prove every from in 0..map.volumes.size {
    if crossings > 0
        and can_get_to(from, done, crossings - 1, map)
        and can_cross(from, volume, earlier, last, map) {
      is_reached_during(done, volume, map)
    }
  } by {
    gas_is_followed(from, done, crossings - 1, map)
    crosses_in_any_order(done, from, volume, map)
  }
}

proof fn crosses_in_any_order(done: [Step], from: Size, to: Size, map: ValveMap) {
  require is_reached_during(done, from, map)
  require can_cross(from, to, done[..done.size - 1], done[done.size - 1], map)
  claim is_reached_during(done, to, map)

  prove every number, valve in map.valves {
    if valve.joins(from, to) and may_be_open_during(done, valve.name) {
      is_reached_during(done, to, map)
    }
  } by {
    crosses(done, number, from, to, map)
  }
}

// A step that pumps safely keeps the tank's side apart from the rest of the plant.

// In a step that pumps safely, no path leads onto the tank's side or off it.
proof fn tank_side_is_sealed(done: [Step], from: Size, to: Size, map: ValveMap) {
  require pumps_safely(done, map), may_be_joined_during(done, from, to, map)
  claim is_on_tank_side(done, from, map) == is_on_tank_side(done, to, map)

  prove every trail: Trail {
    if trail.leads(from, to, map)
        and every valve in trail.valves { may_be_open_during(done, map.valves[valve].name) } {
      is_on_tank_side(done, from, map) == is_on_tank_side(done, to, map)
    }
  } by {
    trail_keeps_side(done, trail, trail.valves.size, from, to, map)
  }
}

proof fn trail_keeps_side(
  done: [Step],
  trail: Trail,
  at: Int,
  from: Size,
  to: Size,
  map: ValveMap,
) {
  require pumps_safely(done, map), trail.leads(from, to, map), 0 <= at <= trail.valves.size
  require every valve in trail.valves { may_be_open_during(done, map.valves[valve].name) }
  claim is_on_tank_side(done, trail.volumes[at], map) == is_on_tank_side(done, from, map)
  decreases at

  if at > 0 {
    trail_keeps_side(done, trail, at - 1, from, to, map)
    valve_keeps_side(done, trail.valves[at - 1], trail.volumes[at - 1], trail.volumes[at], map)
  }
}

proof fn valve_keeps_side(done: [Step], valve: Size, from: Size, to: Size, map: ValveMap) {
  require pumps_safely(done, map), valve < map.valves.size, map.valves[valve].joins(from, to)
  require may_be_open_during(done, map.valves[valve].name)
  claim if is_on_tank_side(done, from, map) {
    is_on_tank_side(done, to, map) and is_open_after(done[..done.size - 1], map.valves[valve].name)
  }

  spec earlier = done[..done.size - 1]
  if is_on_tank_side(done, from, map) {
    prove every trail: Trail {
      if trail.leads(map.mixture_tank, from, map)
          and every passed in trail.valves { is_open_after(earlier, map.valves[passed].name) } {
        is_joined_after(earlier, map.mixture_tank, to, map)
      }
    } by {
      prove trail.then(valve, to).leads(map.mixture_tank, to, map)
    }
  }
}

// A path to the tank that's open once such a step is done was open before it, and never shut.
proof fn stays_open_to_tank(done: [Step], volume: Size, map: ValveMap) {
  require pumps_safely(done, map), is_joined_after(done, map.mixture_tank, volume, map)

  spec earlier = done[..done.size - 1]
  spec last = done[done.size - 1]

  require every name in last.open { not last.close.has(name) and not last.pulse.has(name) }

  claim is_pumped_throughout(volume, earlier, last, map)

  prove Trail { volumes: [map.mixture_tank], valves: [] }.leads(
    map.mixture_tank, map.mixture_tank, map,
  )
  prove is_on_tank_side(done, map.mixture_tank, map)
  prove every trail: Trail {
    if trail.leads(map.mixture_tank, volume, map)
        and every valve in trail.valves { is_open_after(done, map.valves[valve].name) } {
      is_pumped_throughout(volume, earlier, last, map)
    }
  } by {
    prove every at, valve in trail.valves { is_open_after(earlier, map.valves[valve].name) } by {
      trail_keeps_side(done, trail, at, map.mixture_tank, volume, map)
      valve_keeps_side(done, valve, trail.volumes[at], trail.volumes[at + 1], map)
    }

    prove every moved: Step {
      if is_partway(moved, last) {
        is_joined_after(earlier + [moved], map.mixture_tank, volume, map)
      }
    } by {
      prove every valve in trail.valves { is_open_after(earlier + [moved], map.valves[valve].name) }
    }
  }
}
