// Defines what "safe" means, in terms of the recipe's own steps and names. `is_safe_through` is the
// whole definition, and `done` is always a recipe's steps up to the one that's being judged.
//
// None of this runs. walk.stet has the code that's proved to agree with it, and harms.stet proves
// what it rules out. A path through the plant is a `Chain` or a `Trail`, which paths.stet defines.
part proofs/safety

import ./documents { Name }
import ./paths { Chain, Trail }
import ./recipe { Step }
import ./valve_map { ValveMap }

pub spec fn names_known_valves(steps: [Step], map: ValveMap) -> Bool {
  every step in steps {
    every name: Name {
      if step.mentions(name) { map.has_valve(name) }
    }
  }
}

pub spec fn names_known_volumes(steps: [Step], map: ValveMap) -> Bool {
  every step in steps {
    every name in step.recovered { map.volumes.has(name) }
  }
}

pub spec fn is_safe_through(count: Int, steps: [Step], map: ValveMap) -> Bool {
  count <= steps.size and every at in 0..count { is_last_step_safe(steps[..at + 1], map) }
}

pub spec fn is_last_step_safe(done: [Step], map: ValveMap) -> Bool {
  not heats_early(done) and keeps_mixture(done, map) and recovers_validly(done, map)
}

// Whether the last step lets no mixture out, wherever it was when the step began.
pub spec fn keeps_mixture(done: [Step], map: ValveMap) -> Bool {
  is_tight(done, map) and not is_reached_during(done, map.pump_exhaust, map)
}

// Whether the last step lets none out of the tank or the still, once it's done or while its valves
// move.
pub spec fn is_tight(done: [Step], map: ValveMap) -> Bool {
  (every chain: Chain { not leaks_after(done, chain, map) })
    and every chain: Chain { not may_leak_during(done, chain, map) }
}

pub spec fn leaks_after(done: [Step], chain: Chain, map: ValveMap) -> Bool {
  vents_mixture(chain, map)
    and every valve in chain.valves { is_open_after(done, map.valves[valve].name) }
}

pub spec fn may_leak_during(done: [Step], chain: Chain, map: ValveMap) -> Bool {
  vents_mixture(chain, map)
    and every valve in chain.valves { may_be_open_during(done, map.valves[valve].name) }
}

// Whether mixture would reach the exhaust along this chain, if all of its valves were open.
pub spec fn vents_mixture(chain: Chain, map: ValveMap) -> Bool {
  chain.is_path(map)
    and (chain.volumes[0] == map.mixture_tank or chain.volumes[0] == map.still)
    and chain.volumes[chain.valves.size] == map.pump_exhaust
}

// Whether the chain can take mixture to the exhaust in the last step, from a volume that held it.
pub spec fn may_vent_during(done: [Step], chain: Chain, map: ValveMap) -> Bool {
  not done.is_empty()
    and chain.is_path(map)
    and holds_after(done[..done.size - 1], chain.volumes[0], map)
    and chain.volumes[chain.valves.size] == map.pump_exhaust
    and every valve in chain.valves { may_be_open_during(done, map.valves[valve].name) }
}

// The tank and the still always hold mixture. Another volume does from when it's reached until it's
// recovered.
pub spec fn holds_after(done: [Step], volume: Size, map: ValveMap) -> Bool {
  decreases (done.size, 1)

  volume == map.mixture_tank
    or volume == map.still
    or (is_reached_during(done, volume, map) and not is_listed_as_recovered(done, volume, map))
}

// In the last step, mixture spreads from every volume that held it, which includes staying there.
pub spec fn is_reached_during(done: [Step], volume: Size, map: ValveMap) -> Bool {
  decreases (done.size, 0)

  not done.is_empty() and any source in 0..map.volumes.size {
    holds_after(done[..done.size - 1], source, map)
      and may_be_joined_during(done, source, volume, map)
  }
}

pub spec fn may_be_joined_during(done: [Step], from: Size, to: Size, map: ValveMap) -> Bool {
  any trail: Trail {
    trail.leads(from, to, map)
      and every valve in trail.valves { may_be_open_during(done, map.valves[valve].name) }
  }
}

// The latest step that began with this volume empty, or 0. If it holds mixture, that one filled it.
pub spec fn last_filled_at(done: [Step], volume: Size, map: ValveMap) -> Int {
  if done.is_empty() { return 0 }
  earlier = done[..done.size - 1]
  if holds_after(earlier, volume, map) { last_filled_at(earlier, volume, map) } else { done.size }
}

// The rules of recovery. These are the definition. recovery.stet repeats three of them for its bit
// sets, under names that end in `_in_bits`, and says why.

// Whether the last step lists this volume, which doesn't mean that it can recover it.
pub spec fn is_listed_as_recovered(done: [Step], volume: Size, map: ValveMap) -> Bool {
  last = done.last() else return false
  volume < map.volumes.size and last.recovered.has(map.volumes[volume])
}

pub spec fn recovers_validly(done: [Step], map: ValveMap) -> Bool {
  every volume in 0..map.volumes.size { not is_badly_recovered(done, volume, map) }
}

pub spec fn is_badly_recovered(done: [Step], volume: Size, map: ValveMap) -> Bool {
  is_listed_as_recovered(done, volume, map)
    and not (pumps_safely(done, map) and can_recover(done, volume, map))
}

// What the last step has to keep to if it recovers anything. The still isn't on the tank's side, no
// shut valve with an end there is opened or pulsed, and each volume there is recovered or is left
// open to the tank.
pub spec fn pumps_safely(done: [Step], map: ValveMap) -> Bool {
  not done.is_empty()
    and not is_on_tank_side(done, map.still, map)
    and (every valve in map.valves {
      if may_be_open_during(done, valve.name)
          and not is_open_after(done[..done.size - 1], valve.name) {
        not is_on_tank_side(done, valve.a, map) and not is_on_tank_side(done, valve.b, map)
      }
    })
    and every other in 0..map.volumes.size {
      if is_on_tank_side(done, other, map) and not is_listed_as_recovered(done, other, map) {
        is_joined_after(done, map.mixture_tank, other, map)
      }
    }
}

// Whether it's the tank, or has an open path to it when the last step begins.
pub spec fn is_on_tank_side(done: [Step], volume: Size, map: ValveMap) -> Bool {
  not done.is_empty() and is_joined_after(done[..done.size - 1], map.mixture_tank, volume, map)
}

// It's open to the tank when the last step begins. Once that's done, it's shut off from the tank,
// the still and every volume that the step doesn't list.
pub spec fn can_recover(done: [Step], volume: Size, map: ValveMap) -> Bool {
  volume != map.mixture_tank
    and volume != map.still
    and is_on_tank_side(done, volume, map)
    and every other in 0..map.volumes.size {
      if is_joined_after(done, other, volume, map) {
        other != map.mixture_tank
          and other != map.still
          and is_listed_as_recovered(done, other, map)
      }
    }
}

pub spec fn is_joined_after(done: [Step], from: Size, to: Size, map: ValveMap) -> Bool {
  any trail: Trail {
    trail.leads(from, to, map)
      and every valve in trail.valves { is_open_after(done, map.valves[valve].name) }
  }
}

pub spec fn heats_early(done: [Step]) -> Bool {
  is_heater_on_after(done) and not done.any(step => step.condensation_complete)
}

// A valve is as the latest step that mentions it left it, and is closed until one does.
pub spec fn is_open_after(done: [Step], name: Name) -> Bool {
  claim if result { done.any(step => step.open.has(name)) }

  last = done.last() else return false
  if last.mentions(name) { last.open.has(name) } else { is_open_after(done[..done.size - 1], name) }
}

// The last step's valves may move in any order, so those that were open before it and those that it
// opens or pulses may all be open at once.
pub spec fn may_be_open_during(done: [Step], name: Name) -> Bool {
  last = done.last() else return false
  is_open_after(done[..done.size - 1], name) or last.open.has(name) or last.pulse.has(name)
}

pub spec fn is_heater_on_after(done: [Step]) -> Bool {
  last = done.last() else return false
  match last.still_heater {
    some(switch) => switch is :on
    none => is_heater_on_after(done[..done.size - 1])
  }
}
