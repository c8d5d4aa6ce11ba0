import ./small_plants { Pipe, always_full, distance_to_exhaust, map_file, spread_fully }
import ./recipe { Switch }
import ./samples { plant }

// Returns the valves of the leak that's found in the sample plant when these are open.
fn leak_with(open_names: [Str]) -> Text {
  map = valve_map.parse(plant)
  chain = find_leak(map, paths.valves_named(open_names, map)) else return "none"
  chain.valves.map(valve => map.valves[valve].name[..]).join(" ")
}

test "there's no leak while a closed valve is in every path" {
  expect leak_with([]) == "none"
  expect leak_with(["V1", "V2", "V3", "V5"]) == "none"
  expect leak_with(["V4", "V5"]) == "none"
  expect leak_with(["V1", "V2", "V4"]) == "none"
}

test "a leak is found from the tank or from the still, whichever way its valves were written" {
  expect leak_with(["V3", "V4"]) == "V3 V4"
  expect leak_with(["V1", "V4", "V5"]) == "V1 V5 V4"
  expect leak_with(["V2", "V4", "V5"]) == "V2 V5 V4"
}

test "the shortest chain is given, even when the open valves make a ring" {
  expect leak_with(["V1", "V2", "V3", "V4", "V5"]) == "V3 V4"
}

fn hazard_in(steps: [Step]) -> Hazard? { first_hazard(valve_map.parse(plant), steps) }

test "an ordinary cooldown is safe" {
  expect hazard_in([
    Step { open: ["V4", "V5"] },  // Pump out the lines.
    Step { close: ["V4", "V5"] },
    Step { open: ["V1", "V2"] },
    Step { close: ["V1"], condensation_complete: true },
    Step { open: ["V3", "V5"], still_heater: :on },
  ]) is none
}

test "a valve that was left open earlier is part of the leak, though a later step would close it" {
  steps = [
    Step { open: ["V4"] },
    Step { open: ["V1"] },
    Step { open: ["V5"] },
    Step { close: ["V4"] },
  ]
  expect hazard_in(steps)
    == Hazard { step: 3, danger: :leak(Chain { volumes: [0, 1, 3, 4], valves: [0, 4, 3] }) }
}

test "a valve that a step closes may still be open when it opens another" {
  expect hazard_in([Step { open: ["V4"] }, Step { open: ["V3"], close: ["V4"] }])
    == Hazard { step: 2, danger: :changeover(Chain { volumes: [2, 3, 4], valves: [2, 3] }) }
}

test "the heater may come on at the step that records condensation, and no sooner" {
  (heat, condense) = (Step { still_heater: :on }, Step { condensation_complete: true })
  expect hazard_in([Step { still_heater: :on, condensation_complete: true }]) is none
  expect hazard_in([Step { still_heater: :off }, condense, Step {}, heat]) is none
  expect hazard_in([Step {}, heat, condense]) == Hazard { step: 2, danger: :early_heater }
  expect hazard_in([heat]) == Hazard { step: 1, danger: :early_heater }
}

test "the earlier danger is reported, and the leak if they tie" {
  leak = Step { open: ["V3", "V4"] }
  expect hazard_in([Step { still_heater: :on }, leak]) == Hazard { step: 1, danger: :early_heater }
  expect hazard_in([Step { ..leak, still_heater: :on }])
    is some(Hazard { step: 1, danger: :leak(_) })
}

type Action = open(u8) | close(u8) | heat(Bool) | condense

test "any plant and recipe agree with a plain model" (drawn: [Pipe; 8], actions: List<Action>) {
  pipes = drawn.filter(((a, b)) => a != b)
  if pipes.is_empty() { return }

  map = valve_map.parse(map_file(pipes))
  var steps = List<Step>(), open_pipes = Map<Int, Pipe>(), heats = false, is_condensed = false
  var holding = copy always_full
  for action in actions {
    match action {
      :open(pick) => {
        at = pick % pipes.size
        open_pipes[at] = pipes[at]
        steps.push(Step { open: ["V{at}"] })
      }
      :close(pick) => {
        at = pick % pipes.size
        _ = open_pipes.swap_remove(at)
        steps.push(Step { close: ["V{at}"] })
      }
      :heat(is_on) => {
        heats = is_on
        steps.push(Step { still_heater: if is_on { Switch.on } else { Switch.off } })
      }
      :condense => {
        is_condensed = true
        steps.push(Step { condensation_complete: true })
      }
    }

    found = first_hazard(map, steps)
    if distance_to_exhaust(open_pipes.values()) is some(distance) {
      expect found is some(Hazard { step, danger: :leak(chain) })
        and step == steps.size
        and chain.valves.size == distance
      return
    }

    if distance_to_exhaust(open_pipes.values(), holding) is some(distance) {
      expect found is some(Hazard { step, danger: :trapped(chain, _) })
        and step == steps.size
        and chain.valves.size == distance
      return
    }

    holding = spread_fully(open_pipes.values(), holding)
    if heats and not is_condensed {
      expect found == Hazard { step: steps.size, danger: :early_heater }
      return
    }

    expect found is none
  }
}
