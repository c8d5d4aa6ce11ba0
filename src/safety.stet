// Walks a recipe's steps, and finds the first one that's unsafe.
part proofs/safety

import bitset { BitSet }
import ./documents { Name }
import ./paths { Chain, Trail }
import ./recipe { Step }
import ./recovery { BadRecovery }
import ./valve_map { ValveMap }
import ./valve_states

// A leak's chain is open once its step is done, and the others may be only while the valves move.
pub type Danger =
  | leak(Chain)
  | changeover(Chain)
  | trapped(chain: Chain, filled_at: Size)
  | bad_recovery(BadRecovery)
  | early_heater

// Steps are numbered from 1, so `steps[..step]` are those that have been done when it's unsafe.
pub data Hazard { step: Size, danger: Danger }

// The plant between two steps.
pub data Plant {
  open: BitSet,
  holding: BitSet,        // The volumes that hold mixture.
  filled_at: List<Size>,  // For each of those, the step that filled it, or 0 if none had to.
  is_heater_on: Bool = false,
  is_condensed: Bool = false,
}

// The steps' valves and volumes have to be in the map. If a step has several dangers, the first in
// `Danger` is reported.
pub fn first_hazard(map: ValveMap, steps: [Step]) -> Hazard? {
  proved require names_known_valves(steps, map) and names_known_volumes(steps, map)
  claim if result is none { is_safe_through(steps.size, steps, map) }

  // A hazard is real, no earlier step has one, and its own step has none that comes before it.
  claim if result is some(hazard) {
    1 <= hazard.step <= steps.size
      and is_safe_through(hazard.step - 1, steps, map)
      and not is_last_step_safe(steps[..hazard.step], map)
      and hazard.danger.is_first_in(steps[..hazard.step], map)
  }

  var plant = Plant.new(map)
  for at in 0..steps.size {
    // The steps so far are safe, and the plant is as they leave it.
    invariant is_safe_through(at, steps, map) and plant.is_left_by(steps[..at], map)

    if plant.do_last_step(map, steps[..at + 1]) is some(danger) {
      return Hazard { step: at + 1, danger }
    }
  }

  none
}

pub fn Plant.new(map: ValveMap) -> Plant {
  claim result.is_left_by([], map)

  Plant {
    open: BitSet.new(),
    holding: BitSet.of([map.mixture_tank, map.still]),
    filled_at: List.filled(map.volumes.size, Size(0)),
  }
}

// The plant has to be as the earlier steps left it. After a danger, it's of no further use.
pub fn Plant.do_last_step(edit self, map: ValveMap, done: [Step]) -> Danger? {
  proved require names_known_valves(done, map) and names_known_volumes(done, map)
  proved require not done.is_empty() and @is_left_by(done[..done.size - 1], map)
  claim (result is none) == is_last_step_safe(done, map)
  claim if result is some(danger) { danger.is_first_in(done, map) } else { @is_left_by(done, map) }

  step = done[done.size - 1]

  open_before = copy @open
  valve_states.move_valves(edit @open, map, step)

  // The valves that are open before the step or after it, and those that it pulses, may all be open
  // while it's being done.
  var open_at_once = copy @open
  open_at_once.add_all(open_before)
  open_at_once.add_all(valve_states.pulsed_valves(map, step))
  proof spreading_agrees(@holding, open_at_once, done, map)

  // The tank and the still always hold mixture, so any leak from them is found here too.
  if paths.find_chain(map, open_at_once, @holding, map.pump_exhaust) is some(trapped) {
    if paths.find_leak(map, @open) is some(chain) { return :leak(chain) }
    if paths.find_leak(map, open_at_once) is some(chain) { return :changeover(chain) }
    return :trapped(trapped, @filled_at[trapped.volumes[0]])
  }

  proof no_leak_is_missed(done, map)

  recovered = step.recovered.map(name => map.volume_number(name))
  proof recovery_agrees(recovered, open_before, open_at_once, @open, done, map)
  if recovery.check(map, recovered, open_before, open_at_once, @open) is some(bad) {
    prove bad.volumes.has(bad.volumes[0]) and is_badly_recovered(done, bad.volumes[0], map)

    return :bad_recovery(bad)
  }

  reached = paths.spread(map, open_at_once, @holding)
  record_filling(edit @filled_at, @holding, reached, done.size)
  @holding.add_all(reached)
  @holding.remove_all(BitSet.of(recovered))
  prove every volume in 0..map.volumes.size {
    @holding.has(volume) == holds_after(done, volume, map)
  } by {
    prove reached.has(volume) == is_reached_during(done, volume, map)
    prove recovered.has(volume) == is_recovered(done, volume, map)
    prove not is_badly_recovered(done, volume, map)
  }

  if step.still_heater is some(switch) { @is_heater_on = switch is :on }
  if step.condensation_complete { @is_condensed = true }
  if @is_heater_on and not @is_condensed { return :early_heater }

  none
}

fn record_filling(edit filled_at: List<Size>, held: BitSet, reached: BitSet, step: Size) {
  proved require every volume: Int {
    if reached.has(volume) { 0 <= volume < filled_at.size }
  }

  claim filled_at.size == (old filled_at).size and every volume, number in filled_at {
    number
      == if reached.has(volume) and not held.has(volume) { step } else { (old filled_at)[volume] }
  }

  var filled = copy reached
  filled.remove_all(held)
  volumes = filled.list()
  for at, volume in volumes {
    invariant filled_at.size == (old filled_at).size and every other, number in filled_at {
      number == if volumes[..at].has(other) { step } else { (old filled_at)[other] }
    }

    filled_at[volume] = step
  }
}

// Whether this is the state once these steps are done.
pub spec fn Plant.is_left_by(self, done: [Step], map: ValveMap) -> Bool {
  (every number, valve in map.valves { @open.has(number) == is_open_after(done, valve.name) })
    and (every number: Int {
      if @open.has(number) { 0 <= number < map.valves.size }
    })
    and paths.are_volumes(@holding, map)
    and @filled_at.size == map.volumes.size
    and (every volume in 0..map.volumes.size {
      @holding.has(volume) == holds_after(done, volume, map)
        and if @holding.has(volume) { @filled_at[volume] == last_filled_at(done, volume, map) }
    })
    and @is_heater_on == is_heater_on_after(done)
    and @is_condensed == done.any(step => step.condensation_complete)
}

// Whether the last step really has this danger, and none that comes before it.
pub spec fn Danger.is_first_in(self, done: [Step], map: ValveMap) -> Bool {
  match self {
    :leak(chain) => leaks_after(done, chain, map)
    :changeover(chain) => may_leak_during(done, chain, map)
      and every other: Chain { not leaks_after(done, other, map) }
    :trapped(chain, filled_at) => may_vent_during(done, chain, map)
      and filled_at == last_filled_at(done[..done.size - 1], chain.volumes[0], map)
      and is_tight(done, map)
    :bad_recovery(bad) => bad.fits(map)
      and (every volume: Size {
        bad.volumes.has(volume) == is_badly_recovered(done, volume, map)
      })
      and keeps_mixture(done, map)
    :early_heater => heats_early(done) and keeps_mixture(done, map) and recovers_validly(done, map)
  }
}

// What "safe" means, in terms of the recipe's own steps and names.

pub spec fn names_known_valves(steps: [Step], map: ValveMap) -> Bool {
  every step in steps {
    every name: Name {
      if step.mentions(name) { map.has_valve(name) }
    }
  }
}

pub spec fn names_known_volumes(steps: [Step], map: ValveMap) -> Bool {
  every step in steps {
    every name in step.recovered { map.volumes.has(name) }
  }
}

pub spec fn is_safe_through(count: Int, steps: [Step], map: ValveMap) -> Bool {
  count <= steps.size and every at in 0..count { is_last_step_safe(steps[..at + 1], map) }
}

pub spec fn is_last_step_safe(done: [Step], map: ValveMap) -> Bool {
  not heats_early(done) and keeps_mixture(done, map) and recovers_validly(done, map)
}

// Whether the last step lets no mixture out, wherever it was when the step began.
pub spec fn keeps_mixture(done: [Step], map: ValveMap) -> Bool {
  is_tight(done, map) and not is_reached_during(done, map.pump_exhaust, map)
}

// Whether the last step lets none out of the tank or the still, once it's done or while its valves
// move.
pub spec fn is_tight(done: [Step], map: ValveMap) -> Bool {
  (every chain: Chain { not leaks_after(done, chain, map) })
    and every chain: Chain { not may_leak_during(done, chain, map) }
}

pub spec fn leaks_after(done: [Step], chain: Chain, map: ValveMap) -> Bool {
  chain.vents_mixture(map)
    and every valve in chain.valves { is_open_after(done, map.valves[valve].name) }
}

pub spec fn may_leak_during(done: [Step], chain: Chain, map: ValveMap) -> Bool {
  chain.vents_mixture(map)
    and every valve in chain.valves { may_be_open_during(done, map.valves[valve].name) }
}

// Whether the chain can take mixture to the exhaust in the last step, from a volume that held it.
pub spec fn may_vent_during(done: [Step], chain: Chain, map: ValveMap) -> Bool {
  not done.is_empty()
    and chain.is_path(map)
    and holds_after(done[..done.size - 1], chain.volumes[0], map)
    and chain.volumes[chain.valves.size] == map.pump_exhaust
    and every valve in chain.valves { may_be_open_during(done, map.valves[valve].name) }
}

// The tank and the still always hold mixture. Another volume does from when it's reached until it's
// recovered.
pub spec fn holds_after(done: [Step], volume: Size, map: ValveMap) -> Bool {
  decreases (done.size, 1)

  volume == map.mixture_tank
    or volume == map.still
    or (is_reached_during(done, volume, map) and not is_recovered(done, volume, map))
}

// In the last step, mixture spreads from every volume that held it, which includes staying there.
pub spec fn is_reached_during(done: [Step], volume: Size, map: ValveMap) -> Bool {
  decreases (done.size, 0)

  not done.is_empty() and any source in 0..map.volumes.size {
    holds_after(done[..done.size - 1], source, map)
      and may_be_joined_during(done, source, volume, map)
  }
}

pub spec fn may_be_joined_during(done: [Step], from: Size, to: Size, map: ValveMap) -> Bool {
  any trail: Trail {
    trail.leads(from, to, map)
      and every valve in trail.valves { may_be_open_during(done, map.valves[valve].name) }
  }
}

// The latest step that began with this volume empty, or 0. If it holds mixture, that one filled it.
pub spec fn last_filled_at(done: [Step], volume: Size, map: ValveMap) -> Int {
  if done.is_empty() { return 0 }
  earlier = done[..done.size - 1]
  if holds_after(earlier, volume, map) { last_filled_at(earlier, volume, map) } else { done.size }
}

// Whether the last step lists this volume.
pub spec fn is_recovered(done: [Step], volume: Size, map: ValveMap) -> Bool {
  last = done.last() else return false
  volume < map.volumes.size and last.recovered.has(map.volumes[volume])
}

pub spec fn recovers_validly(done: [Step], map: ValveMap) -> Bool {
  every volume in 0..map.volumes.size { not is_badly_recovered(done, volume, map) }
}

pub spec fn is_badly_recovered(done: [Step], volume: Size, map: ValveMap) -> Bool {
  is_recovered(done, volume, map)
    and not (pumps_safely(done, map) and can_recover(done, volume, map))
}

// What the last step has to keep to if it recovers anything. The still isn't on the tank's side, no
// shut valve with an end there is opened or pulsed, and each volume there is recovered or is left
// open to the tank.
pub spec fn pumps_safely(done: [Step], map: ValveMap) -> Bool {
  not done.is_empty()
    and not is_on_tank_side(done, map.still, map)
    and (every valve in map.valves {
      if may_be_open_during(done, valve.name)
          and not is_open_after(done[..done.size - 1], valve.name) {
        not is_on_tank_side(done, valve.a, map) and not is_on_tank_side(done, valve.b, map)
      }
    })
    and every other in 0..map.volumes.size {
      if is_on_tank_side(done, other, map) and not is_recovered(done, other, map) {
        is_joined_after(done, map.mixture_tank, other, map)
      }
    }
}

// Whether it's the tank, or has an open path to it when the last step begins.
pub spec fn is_on_tank_side(done: [Step], volume: Size, map: ValveMap) -> Bool {
  not done.is_empty() and is_joined_after(done[..done.size - 1], map.mixture_tank, volume, map)
}

// It's open to the tank when the last step begins. Once that's done, it's shut off from the tank,
// the still and every volume that the step doesn't list.
pub spec fn can_recover(done: [Step], volume: Size, map: ValveMap) -> Bool {
  volume != map.mixture_tank
    and volume != map.still
    and is_on_tank_side(done, volume, map)
    and every other in 0..map.volumes.size {
      if is_joined_after(done, other, volume, map) {
        other != map.mixture_tank and other != map.still and is_recovered(done, other, map)
      }
    }
}

pub spec fn is_joined_after(done: [Step], from: Size, to: Size, map: ValveMap) -> Bool {
  any trail: Trail {
    trail.leads(from, to, map)
      and every valve in trail.valves { is_open_after(done, map.valves[valve].name) }
  }
}

pub spec fn heats_early(done: [Step]) -> Bool {
  is_heater_on_after(done) and not done.any(step => step.condensation_complete)
}

// A valve is as the latest step that mentions it left it, and is closed until one does.
pub spec fn is_open_after(done: [Step], name: Name) -> Bool {
  claim if result { done.any(step => step.open.has(name)) }

  last = done.last() else return false
  if last.mentions(name) { last.open.has(name) } else { is_open_after(done[..done.size - 1], name) }
}

// The last step's valves may move in any order, so those that were open before it and those that it
// opens or pulses may all be open at once.
pub spec fn may_be_open_during(done: [Step], name: Name) -> Bool {
  last = done.last() else return false
  is_open_after(done[..done.size - 1], name) or last.open.has(name) or last.pulse.has(name)
}

pub spec fn is_heater_on_after(done: [Step]) -> Bool {
  last = done.last() else return false
  match last.still_heater {
    some(switch) => switch is :on
    none => is_heater_on_after(done[..done.size - 1])
  }
}
