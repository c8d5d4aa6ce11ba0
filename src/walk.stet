// Walks a recipe's steps, and finds the first one that's unsafe, as safety.stet defines that.
part proofs/walk

import bitset { BitSet }
import ./paths { Chain }
import ./recipe { Step }
import ./recovery { BadRecovery }
import ./safety {
  heats_early, holds_after, is_badly_recovered, is_heater_on_after, is_joined_after,
  is_last_step_safe, is_listed_as_recovered, is_open_after, is_reached_during, is_safe_through,
  is_tight, keeps_mixture, last_filled_at, leaks_after, may_be_joined_during, may_be_open_during,
  may_leak_during, may_vent_during, names_known_valves, names_known_volumes, no_leak_is_missed,
  recovers_validly, stays_put, vents_mixture,
}
import ./valve_map { ValveMap }
import ./valve_states

// A leak's chain is open once its step is done, and the others may be only while the valves move.
pub type Danger =
  | leak(Chain)
  | changeover(Chain)
  | trapped(chain: Chain, filled_at: Size)
  | bad_recovery(BadRecovery)
  | early_heater

// Steps are numbered from 1, so `steps[..step]` are those that have been done when it's unsafe.
pub data Hazard { step: Size, danger: Danger }

// The plant between two steps.
pub data Plant {
  open: BitSet,
  holding: BitSet,        // The volumes that hold mixture.
  filled_at: List<Size>,  // For each of those, the step that filled it, or 0 if none had to.
  is_heater_on: Bool = false,
  is_condensed: Bool = false,
}

// The steps' valves and volumes have to be in the map. If a step has several dangers, the first in
// `Danger` is reported.
pub fn first_hazard(map: ValveMap, steps: [Step]) -> Hazard? {
  proved require names_known_valves(steps, map) and names_known_volumes(steps, map)
  claim if result is none { is_safe_through(steps.size, steps, map) }

  // A hazard is real, no earlier step has one, and its own step has none that comes before it.
  claim if result is some(hazard) {
    1 <= hazard.step <= steps.size
      and is_safe_through(hazard.step - 1, steps, map)
      and not is_last_step_safe(steps[..hazard.step], map)
      and hazard.danger.is_first_in(steps[..hazard.step], map)
  }

  var plant = Plant.new(map)
  for at in 0..steps.size {
    // The steps so far are safe, and the plant is as they leave it.
    invariant is_safe_through(at, steps, map) and plant.is_left_by(steps[..at], map)

    if plant.do_last_step(map, steps[..at + 1]) is some(danger) {
      return Hazard { step: at + 1, danger }
    }
  }

  none
}

pub fn Plant.new(map: ValveMap) -> Plant {
  claim result.is_left_by([], map)

  Plant {
    open: BitSet.new(),
    holding: BitSet.of([map.mixture_tank, map.still]),
    filled_at: List.filled(map.volumes.size, Size(0)),
  }
}

// The plant has to be as the earlier steps left it. After a danger, it's of no further use.
pub fn Plant.do_last_step(edit self, map: ValveMap, done: [Step]) -> Danger? {
  proved require names_known_valves(done, map) and names_known_volumes(done, map)
  proved require not done.is_empty() and @is_left_by(done[..done.size - 1], map)
  claim (result is none) == is_last_step_safe(done, map)
  claim if result is some(danger) { danger.is_first_in(done, map) } else { @is_left_by(done, map) }

  step = done[done.size - 1]

  open_before = copy @open
  valve_states.move_valves(edit @open, map, step)

  // The valves that are open before the step or after it, and those that it pulses, may all be open
  // while it's being done.
  var open_at_once = copy @open
  open_at_once.add_all(open_before)
  open_at_once.add_all(valve_states.pulsed_valves(map, step))
  proof spreading_agrees(@holding, open_at_once, done, map)

  // This finds any kind of leak, since the tank and the still always hold mixture. It's trapped
  // mixture only if there's no leak from either of those.
  if paths.find_chain(map, open_at_once, @holding, map.pump_exhaust) is some(way_out) {
    if find_leak(map, @open) is some(chain) { return :leak(chain) }
    if find_leak(map, open_at_once) is some(chain) { return :changeover(chain) }
    return :trapped(way_out, @filled_at[way_out.volumes[0]])
  }

  proof no_leak_is_missed(done, map)

  recovered = step.recovered.map(name => map.volume_number(name))
  proof recovery_agrees(recovered, open_before, open_at_once, @open, done, map)
  if recovery.check(map, recovered, open_before, open_at_once, @open) is some(bad) {
    prove bad.volumes.has(bad.volumes[0]) and is_badly_recovered(done, bad.volumes[0], map)

    return :bad_recovery(bad)
  }

  reached = paths.spread(map, open_at_once, @holding)
  record_filling(edit @filled_at, @holding, reached, done.size)
  @holding.add_all(reached)
  @holding.remove_all(BitSet.of(recovered))
  prove every volume in 0..map.volumes.size {
    @holding.has(volume) == holds_after(done, volume, map)
  } by {
    prove reached.has(volume) == is_reached_during(done, volume, map)
    prove recovered.has(volume) == is_listed_as_recovered(done, volume, map)
    prove not is_badly_recovered(done, volume, map)
  }

  if step.still_heater is some(switch) { @is_heater_on = switch is :on }
  if step.condensation_complete { @is_condensed = true }
  if @is_heater_on and not @is_condensed { return :early_heater }

  none
}

// Returns one of the shortest open chains from the tank or the still to the exhaust.
fn find_leak(map: ValveMap, open: BitSet) -> Chain? {
  claim terminates
  claim if result is some(chain) { vents_mixture(chain, map) and chain.is_open(open) }
  claim if result is none {
    every chain: Chain { not (vents_mixture(chain, map) and chain.is_open(open)) }
  }

  found = paths.find_chain(map, open, BitSet.of([map.mixture_tank, map.still]), map.pump_exhaust)
  prove every chain: Chain {
    if vents_mixture(chain, map) and chain.is_open(open) { found is not none }
  } by {
    prove chain.trail().leads(chain.volumes[0], map.pump_exhaust, map)
  }

  found
}

fn record_filling(edit filled_at: List<Size>, held: BitSet, reached: BitSet, step: Size) {
  proved require every volume: Int {
    if reached.has(volume) { 0 <= volume < filled_at.size }
  }

  claim filled_at.size == (old filled_at).size and every volume, number in filled_at {
    number
      == if reached.has(volume) and not held.has(volume) { step } else { (old filled_at)[volume] }
  }

  var filled = copy reached
  filled.remove_all(held)
  volumes = filled.list()
  for at, volume in volumes {
    invariant filled_at.size == (old filled_at).size and every other, number in filled_at {
      number == if volumes[..at].has(other) { step } else { (old filled_at)[other] }
    }

    filled_at[volume] = step
  }
}

// Whether this is the state once these steps are done.
pub spec fn Plant.is_left_by(self, done: [Step], map: ValveMap) -> Bool {
  (every number, valve in map.valves { @open.has(number) == is_open_after(done, valve.name) })
    and (every number: Int {
      if @open.has(number) { 0 <= number < map.valves.size }
    })
    and paths.are_volumes(@holding, map)
    and @filled_at.size == map.volumes.size
    and (every volume in 0..map.volumes.size {
      @holding.has(volume) == holds_after(done, volume, map)
        and if @holding.has(volume) { @filled_at[volume] == last_filled_at(done, volume, map) }
    })
    and @is_heater_on == is_heater_on_after(done)
    and @is_condensed == done.any(step => step.condensation_complete)
}

// Whether the last step really has this danger, and none that comes before it.
pub spec fn Danger.is_first_in(self, done: [Step], map: ValveMap) -> Bool {
  match self {
    :leak(chain) => leaks_after(done, chain, map)
    :changeover(chain) => may_leak_during(done, chain, map)
      and every other: Chain { not leaks_after(done, other, map) }
    :trapped(chain, filled_at) => may_vent_during(done, chain, map)
      and filled_at == last_filled_at(done[..done.size - 1], chain.volumes[0], map)
      and is_tight(done, map)
    :bad_recovery(bad) => bad.fits(map)
      and (every volume: Size {
        bad.volumes.has(volume) == is_badly_recovered(done, volume, map)
      })
      and keeps_mixture(done, map)
    :early_heater => heats_early(done) and keeps_mixture(done, map) and recovers_validly(done, map)
  }
}
