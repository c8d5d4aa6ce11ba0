// Walks a recipe's steps, and finds the first one that's unsafe.
part proofs/safety

import bitset { BitSet }
import ./documents { Name }
import ./paths { Chain, Trail }
import ./recipe { Step }
import ./recovery { BadRecovery }
import ./valve_map { ValveMap }
import ./valve_states

// A leak's chain is open once its step is done, and the others may be only while the valves move.
pub type Danger =
  | leak(Chain)
  | changeover(Chain)
  | trapped(chain: Chain, filled_at: Size)
  | bad_recovery(BadRecovery)
  | early_heater

// Steps are numbered from 1, so `steps[..step]` are those that have been done when it's unsafe.
pub data Hazard { step: Size, danger: Danger }

// The plant between two steps.
pub data Plant {
  open: BitSet,
  holding: BitSet,        // The volumes that hold mixture.
  filled_at: List<Size>,  // For each of those, the step that filled it, or 0 if none had to.
  is_heater_on: Bool = false,
  is_condensed: Bool = false,
}

// The steps' valves and volumes have to be in the map. If a step has several dangers, the first in
// `Danger` is reported.
pub fn first_hazard(map: ValveMap, steps: [Step]) -> Hazard? {
  proved require names_known_valves(steps, map) and names_known_volumes(steps, map)
  claim if result is none { is_safe_through(steps.size, steps, map) }

  // A hazard is real, no earlier step has one, and its own step has none that comes before it.
  claim if result is some(hazard) {
    1 <= hazard.step <= steps.size
      and is_safe_through(hazard.step - 1, steps, map)
      and not is_last_step_safe(steps[..hazard.step], map)
      and hazard.danger.is_first_in(steps[..hazard.step], map)
  }

  var plant = Plant.new(map)
  for at in 0..steps.size {
    // The steps so far are safe, and the plant is as they leave it.
    invariant is_safe_through(at, steps, map) and plant.is_left_by(steps[..at], map)

    if plant.do_last_step(map, steps[..at + 1]) is some(danger) {
      return Hazard { step: at + 1, danger }
    }
  }

  none
}

pub fn Plant.new(map: ValveMap) -> Plant {
  claim result.is_left_by([], map)

  Plant {
    open: BitSet.new(),
    holding: BitSet.of([map.mixture_tank, map.still]),
    filled_at: List.filled(map.volumes.size, Size(0)),
  }
}

// The plant has to be as the earlier steps left it. After a danger, it's of no further use.
pub fn Plant.do_last_step(edit self, map: ValveMap, done: [Step]) -> Danger? {
  proved require names_known_valves(done, map) and names_known_volumes(done, map)
  proved require not done.is_empty() and @is_left_by(done[..done.size - 1], map)
  claim (result is none) == is_last_step_safe(done, map)
  claim if result is some(danger) { danger.is_first_in(done, map) } else { @is_left_by(done, map) }

  step = done[done.size - 1]

  open_before = copy @open
  valve_states.move_valves(edit @open, map, step)

  // The valves that are open before the step or after it, and those that it pulses, may all be open
  // while it's being done.
  var open_at_once = copy @open
  open_at_once.add_all(open_before)
  open_at_once.add_all(valve_states.pulsed_valves(map, step))
  proof spreading_agrees(@holding, open_at_once, done, map)

  // The tank and the still always hold mixture, so any leak from them is found here too.
  if paths.find_chain(map, open_at_once, @holding, map.pump_exhaust) is some(trapped) {
    if paths.find_leak(map, @open) is some(chain) { return :leak(chain) }
    if paths.find_leak(map, open_at_once) is some(chain) { return :changeover(chain) }
    return :trapped(trapped, @filled_at[trapped.volumes[0]])
  }

  proof no_leak_is_missed(done, map)

  recovered = step.recovered.map(name => map.volume_number(name))
  proof recovery_agrees(recovered, open_before, open_at_once, @open, done, map)
  if recovery.check(map, recovered, open_before, open_at_once, @open) is some(bad) {
    prove bad.volumes.has(bad.volumes[0]) and is_badly_recovered(done, bad.volumes[0], map)

    return :bad_recovery(bad)
  }

  reached = paths.spread(map, open_at_once, @holding)
  record_filling(edit @filled_at, @holding, reached, done.size)
  @holding.add_all(reached)
  @holding.remove_all(BitSet.of(recovered))
  prove every volume in 0..map.volumes.size {
    @holding.has(volume) == holds_after(done, volume, map)
  } by {
    prove reached.has(volume) == is_reached_during(done, volume, map)
    prove recovered.has(volume) == is_recovered(done, volume, map)
    prove not is_badly_recovered(done, volume, map)
  }

  if step.still_heater is some(switch) { @is_heater_on = switch is :on }
  if step.condensation_complete { @is_condensed = true }
  if @is_heater_on and not @is_condensed { return :early_heater }

  none
}

fn record_filling(edit filled_at: List<Size>, held: BitSet, reached: BitSet, step: Size) {
  proved require every volume: Int {
    if reached.has(volume) { 0 <= volume < filled_at.size }
  }

  claim filled_at.size == (old filled_at).size and every volume, number in filled_at {
    number
      == if reached.has(volume) and not held.has(volume) { step } else { (old filled_at)[volume] }
  }

  var filled = copy reached
  filled.remove_all(held)
  volumes = filled.list()
  for at, volume in volumes {
    invariant filled_at.size == (old filled_at).size and every other, number in filled_at {
      number == if volumes[..at].has(other) { step } else { (old filled_at)[other] }
    }

    filled_at[volume] = step
  }
}

// Whether this is the state once these steps are done.
pub spec fn Plant.is_left_by(self, done: [Step], map: ValveMap) -> Bool {
  (every number, valve in map.valves { @open.has(number) == is_open_after(done, valve.name) })
    and (every number: Int {
      if @open.has(number) { 0 <= number < map.valves.size }
    })
    and paths.are_volumes(@holding, map)
    and @filled_at.size == map.volumes.size
    and (every volume in 0..map.volumes.size {
      @holding.has(volume) == holds_after(done, volume, map)
        and if @holding.has(volume) { @filled_at[volume] == last_filled_at(done, volume, map) }
    })
    and @is_heater_on == is_heater_on_after(done)
    and @is_condensed == done.any(step => step.condensation_complete)
}

// Whether the last step really has this danger, and none that comes before it.
pub spec fn Danger.is_first_in(self, done: [Step], map: ValveMap) -> Bool {
  match self {
    :leak(chain) => leaks_after(done, chain, map)
    :changeover(chain) => may_leak_during(done, chain, map)
      and every other: Chain { not leaks_after(done, other, map) }
    :trapped(chain, filled_at) => may_vent_during(done, chain, map)
      and filled_at == last_filled_at(done[..done.size - 1], chain.volumes[0], map)
      and is_tight(done, map)
    :bad_recovery(bad) => bad.fits(map)
      and (every volume: Size {
        bad.volumes.has(volume) == is_badly_recovered(done, volume, map)
      })
      and keeps_mixture(done, map)
    :early_heater => heats_early(done) and keeps_mixture(done, map) and recovers_validly(done, map)
  }
}

// What "safe" means, in terms of the recipe's own steps and names.

pub spec fn names_known_valves(steps: [Step], map: ValveMap) -> Bool {
  every step in steps {
    every name: Name {
      if step.mentions(name) { map.has_valve(name) }
    }
  }
}

pub spec fn names_known_volumes(steps: [Step], map: ValveMap) -> Bool {
  every step in steps {
    every name in step.recovered { map.volumes.has(name) }
  }
}

pub spec fn is_safe_through(count: Int, steps: [Step], map: ValveMap) -> Bool {
  count <= steps.size and every at in 0..count { is_last_step_safe(steps[..at + 1], map) }
}

pub spec fn is_last_step_safe(done: [Step], map: ValveMap) -> Bool {
  not heats_early(done) and keeps_mixture(done, map) and recovers_validly(done, map)
}

// Whether the last step lets no mixture out, wherever it was when the step began.
pub spec fn keeps_mixture(done: [Step], map: ValveMap) -> Bool {
  is_tight(done, map) and not is_reached_during(done, map.pump_exhaust, map)
}

// Whether the last step lets none out of the tank or the still, once it's done or while its valves
// move.
pub spec fn is_tight(done: [Step], map: ValveMap) -> Bool {
  (every chain: Chain { not leaks_after(done, chain, map) })
    and every chain: Chain { not may_leak_during(done, chain, map) }
}

pub spec fn leaks_after(done: [Step], chain: Chain, map: ValveMap) -> Bool {
  chain.vents_mixture(map)
    and every valve in chain.valves { is_open_after(done, map.valves[valve].name) }
}

pub spec fn may_leak_during(done: [Step], chain: Chain, map: ValveMap) -> Bool {
  chain.vents_mixture(map)
    and every valve in chain.valves { may_be_open_during(done, map.valves[valve].name) }
}

// Whether the chain can take mixture to the exhaust in the last step, from a volume that held it.
pub spec fn may_vent_during(done: [Step], chain: Chain, map: ValveMap) -> Bool {
  not done.is_empty()
    and chain.is_path(map)
    and holds_after(done[..done.size - 1], chain.volumes[0], map)
    and chain.volumes[chain.valves.size] == map.pump_exhaust
    and every valve in chain.valves { may_be_open_during(done, map.valves[valve].name) }
}

// The tank and the still always hold mixture. Another volume does from when it's reached until it's
// recovered.
pub spec fn holds_after(done: [Step], volume: Size, map: ValveMap) -> Bool {
  decreases (done.size, 1)

  volume == map.mixture_tank
    or volume == map.still
    or (is_reached_during(done, volume, map) and not is_recovered(done, volume, map))
}

// In the last step, mixture spreads from every volume that held it, which includes staying there.
pub spec fn is_reached_during(done: [Step], volume: Size, map: ValveMap) -> Bool {
  decreases (done.size, 0)

  not done.is_empty() and any source in 0..map.volumes.size {
    holds_after(done[..done.size - 1], source, map)
      and may_be_joined_during(done, source, volume, map)
  }
}

pub spec fn may_be_joined_during(done: [Step], from: Size, to: Size, map: ValveMap) -> Bool {
  any trail: Trail {
    trail.leads(from, to, map)
      and every valve in trail.valves { may_be_open_during(done, map.valves[valve].name) }
  }
}

// The latest step that began with this volume empty, or 0. If it holds mixture, that one filled it.
pub spec fn last_filled_at(done: [Step], volume: Size, map: ValveMap) -> Int {
  if done.is_empty() { return 0 }
  earlier = done[..done.size - 1]
  if holds_after(earlier, volume, map) { last_filled_at(earlier, volume, map) } else { done.size }
}

// Whether the last step lists this volume.
pub spec fn is_recovered(done: [Step], volume: Size, map: ValveMap) -> Bool {
  last = done.last() else return false
  volume < map.volumes.size and last.recovered.has(map.volumes[volume])
}

pub spec fn recovers_validly(done: [Step], map: ValveMap) -> Bool {
  every volume in 0..map.volumes.size { not is_badly_recovered(done, volume, map) }
}

pub spec fn is_badly_recovered(done: [Step], volume: Size, map: ValveMap) -> Bool {
  is_recovered(done, volume, map)
    and not (pumps_safely(done, map) and can_recover(done, volume, map))
}

// What the last step has to keep to if it recovers anything. The still isn't on the tank's side, no
// shut valve with an end there is opened or pulsed, and each volume there is recovered or is left
// open to the tank.
pub spec fn pumps_safely(done: [Step], map: ValveMap) -> Bool {
  not done.is_empty()
    and not is_on_tank_side(done, map.still, map)
    and (every valve in map.valves {
      if may_be_open_during(done, valve.name)
          and not is_open_after(done[..done.size - 1], valve.name) {
        not is_on_tank_side(done, valve.a, map) and not is_on_tank_side(done, valve.b, map)
      }
    })
    and every other in 0..map.volumes.size {
      if is_on_tank_side(done, other, map) and not is_recovered(done, other, map) {
        is_joined_after(done, map.mixture_tank, other, map)
      }
    }
}

// Whether it's the tank, or has an open path to it when the last step begins.
pub spec fn is_on_tank_side(done: [Step], volume: Size, map: ValveMap) -> Bool {
  not done.is_empty() and is_joined_after(done[..done.size - 1], map.mixture_tank, volume, map)
}

// It's open to the tank when the last step begins. Once that's done, it's shut off from the tank,
// the still and every volume that the step doesn't list.
pub spec fn can_recover(done: [Step], volume: Size, map: ValveMap) -> Bool {
  volume != map.mixture_tank
    and volume != map.still
    and is_on_tank_side(done, volume, map)
    and every other in 0..map.volumes.size {
      if is_joined_after(done, other, volume, map) {
        other != map.mixture_tank and other != map.still and is_recovered(done, other, map)
      }
    }
}

pub spec fn is_joined_after(done: [Step], from: Size, to: Size, map: ValveMap) -> Bool {
  any trail: Trail {
    trail.leads(from, to, map)
      and every valve in trail.valves { is_open_after(done, map.valves[valve].name) }
  }
}

pub spec fn heats_early(done: [Step]) -> Bool {
  is_heater_on_after(done) and not done.any(step => step.condensation_complete)
}

// A valve is as the latest step that mentions it left it, and is closed until one does.
pub spec fn is_open_after(done: [Step], name: Name) -> Bool {
  claim if result { done.any(step => step.open.has(name)) }

  last = done.last() else return false
  if last.mentions(name) { last.open.has(name) } else { is_open_after(done[..done.size - 1], name) }
}

// The last step's valves may move in any order, so those that were open before it and those that it
// opens or pulses may all be open at once.
pub spec fn may_be_open_during(done: [Step], name: Name) -> Bool {
  last = done.last() else return false
  is_open_after(done[..done.size - 1], name) or last.open.has(name) or last.pulse.has(name)
}

pub spec fn is_heater_on_after(done: [Step]) -> Bool {
  last = done.last() else return false
  match last.still_heater {
    some(switch) => switch is :on
    none => is_heater_on_after(done[..done.size - 1])
  }
}

// Harms that a safe recipe rules out. Each is worded without the term above that it checks.

// Whether `moved` is how far a step may have got. A pulsed valve may be open, or closed again.
pub spec fn is_partway(moved: Step, step: Step) -> Bool {
  (every name in moved.open { step.open.has(name) or step.pulse.has(name) })
    and (every name in moved.close { step.close.has(name) })
    and every name in moved.pulse { step.pulse.has(name) }
}

// Whether `moved` has opened all that the step opens or pulses, and has closed nothing yet.
pub spec fn has_only_opened(moved: Step, step: Step) -> Bool {
  moved.open == step.open + step.pulse and moved.close.is_empty() and moved.pulse.is_empty()
}

// Whichever of a step's valves have moved so far, no mixture is let out.
pub proof fn no_order_leaks(map: ValveMap, steps: [Step], at: Size, moved: Step, chain: Chain) {
  require is_safe_through(steps.size, steps, map), at < steps.size
  require is_partway(moved, steps[at])
  claim not leaks_after(steps[..at] + [moved], chain, map)

  prove not may_leak_during(steps[..at + 1], chain, map)
}

// However many steps it takes, and however their valves move, no mixture gets to the exhaust.
pub proof fn mixture_is_never_lost(map: ValveMap, steps: [Step], at: Size, crossings: Size) {
  require is_safe_through(steps.size, steps, map), at < steps.size
  claim not can_get_to(map.pump_exhaust, steps[..at + 1], crossings, map)

  if can_get_to(map.pump_exhaust, steps[..at + 1], crossings, map) {
    gas_is_followed(map.pump_exhaust, steps[..at + 1], crossings, map)
  }
}

// Whether some of the mixture can be in this volume during the last step, having crossed no more
// than this many valves. It crosses them one at a time, whenever one is open, and otherwise waits
// where it is, unless that volume is recovered.
pub spec fn can_get_to(volume: Size, done: [Step], crossings: Int, map: ValveMap) -> Bool {
  decreases (done.size, max(crossings, 0))

  last = done.last() else return false
  earlier = done[..done.size - 1]
  volume == map.mixture_tank
    or volume == map.still
    or (can_get_to(volume, earlier, crossings, map) and not is_recovered(earlier, volume, map))
    or (crossings > 0 and any from in 0..map.volumes.size {
      can_get_to(from, done, crossings - 1, map) and can_cross(from, volume, earlier, last, map)
    })
}

// Whether a valve between the two volumes is open once some of this step's valves have moved.
pub spec fn can_cross(from: Size, to: Size, earlier: [Step], step: Step, map: ValveMap) -> Bool {
  any valve in map.valves {
    valve.joins(from, to) and any moved: Step {
      is_partway(moved, step) and is_open_after(earlier + [moved], valve.name)
    }
  }
}

// A volume that held mixture is only taken to be empty once a step has recovered it, by the rules.
pub proof fn only_recovery_empties(map: ValveMap, steps: [Step], at: Size, volume: Size) {
  require is_safe_through(steps.size, steps, map), at < steps.size, volume < map.volumes.size
  require holds_after(steps[..at], volume, map), not holds_after(steps[..at + 1], volume, map)
  claim steps[at].recovered.has(map.volumes[volume])
  claim pumps_safely(steps[..at + 1], map) and can_recover(steps[..at + 1], volume, map)

  stays_put(steps[..at + 1], volume, map)
}

// Operators pump a step's recovered volumes empty before its valves move. However far those have
// got, nothing that could refill one is open to it. Whatever is, has been pumped empty along with
// it, or is still being pumped.
pub proof fn no_order_refills(
  map: ValveMap,
  steps: [Step],
  at: Size,
  moved: Step,
  volume: Size,
  source: Size,
) {
  require recipe.is_well_formed(steps), is_safe_through(steps.size, steps, map), at < steps.size
  require is_recovered(steps[..at + 1], volume, map), is_partway(moved, steps[at])
  require source < map.volumes.size, is_joined_after(steps[..at] + [moved], source, volume, map)
  claim source != map.still
  claim (source != map.mixture_tank and is_recovered(steps[..at + 1], source, map))
    or is_pumped_throughout(source, steps[..at], steps[at], map)

  spec done = steps[..at + 1]
  prove is_last_step_safe(done, map) and not is_badly_recovered(done, volume, map)
  prove may_be_joined_during(done, source, volume, map)
  tank_side_is_sealed(done, source, volume, map)
  if source == map.mixture_tank or not is_recovered(done, source, map) {
    stays_open_to_tank(done, source, map)
  }
}

// The pump runs on whatever is open to the tank. This volume is, before any of the step's valves
// has moved, and whichever of them have.
pub spec fn is_pumped_throughout(volume: Size, earlier: [Step], step: Step, map: ValveMap) -> Bool {
  every moved: Step {
    if is_partway(moved, step) {
      is_joined_after(earlier + [moved], map.mixture_tank, volume, map)
    }
  }
}

// No volume is taken to be empty while a valve is open between it and one that holds mixture.
pub proof fn empty_volumes_are_shut_off(
  map: ValveMap,
  done: [Step],
  valve: Size,
  from: Size,
  to: Size,
) {
  require not done.is_empty(), is_last_step_safe(done, map), valve < map.valves.size
  require map.valves[valve].joins(from, to), is_open_after(done, map.valves[valve].name)
  require holds_after(done, from, map)
  claim holds_after(done, to, map)

  if from == map.mixture_tank or from == map.still { stays_put(done, from, map) }
  crosses(done, valve, from, to, map)
  prove Trail { volumes: [from, to], valves: [valve] }.leads(from, to, map)
}

// Nobody is told to switch the heater on before condensation is recorded.
pub proof fn heater_waits_for_condensation(map: ValveMap, steps: [Step], at: Size) {
  require is_safe_through(steps.size, steps, map), at < steps.size, steps[at].still_heater == :on
  claim any earlier in 0..=at { steps[earlier].condensation_complete }
}

// Nobody is told to open or pulse a valve that's directly between the mixture and the exhaust.
pub proof fn vent_stays_shut(map: ValveMap, steps: [Step], at: Size, valve: Size, source: Size) {
  require is_safe_through(steps.size, steps, map), at < steps.size, valve < map.valves.size
  require source == map.mixture_tank or source == map.still
  require map.valves[valve].joins(source, map.pump_exhaust)
  claim not steps[at].open.has(map.valves[valve].name)
  claim not steps[at].pulse.has(map.valves[valve].name)

  spec vent = Chain { volumes: [source, map.pump_exhaust], valves: [valve] }
  prove not may_leak_during(steps[..at + 1], vent, map)
}

// A pulsed valve is closed once its step is done, and stays closed until a later step opens it.
pub proof fn pulsed_valve_stays_closed(steps: [Step], at: Size, later: Size, name: Name) {
  require recipe.is_well_formed(steps), at <= later < steps.size, steps[at].pulse.has(name)
  require every between in at + 1..=later { not steps[between].open.has(name) }
  claim not is_open_after(steps[..later + 1], name)
  decreases later

  if later > at { pulsed_valve_stays_closed(steps, at, later - 1, name) }
}

// No step is blamed for a changeover that can't happen. Its chain is open once the step's valves
// have opened, if none has closed yet.
pub proof fn changeover_can_happen(map: ValveMap, steps: [Step], moved: Step) {
  require names_known_valves(steps, map), names_known_volumes(steps, map)
  claim if first_hazard(map, steps) is some(Hazard { step, danger: :changeover(chain) }) {
    if has_only_opened(moved, steps[step - 1]) {
      leaks_after(steps[..step - 1] + [moved], chain, map)
    }
  }
}

// No step is blamed for mixture that can't get out. The chain starts at a volume that holds some,
// and is open once the step's valves have opened, if none has closed yet.
pub proof fn trapped_mixture_can_escape(map: ValveMap, steps: [Step], moved: Step) {
  require names_known_valves(steps, map), names_known_volumes(steps, map)
  claim if first_hazard(map, steps) is some(Hazard { step, danger: :trapped(chain, _) }) {
    if has_only_opened(moved, steps[step - 1]) {
      holds_after(steps[..step - 1], chain.volumes[0], map)
        and chain.trail().leads(chain.volumes[0], map.pump_exhaust, map)
        and every valve in chain.valves {
          is_open_after(steps[..step - 1] + [moved], map.valves[valve].name)
        }
    }
  }
}

// And the same order of moves really brings mixture to each volume that's taken to hold it, from
// one that held it a step before.
pub proof fn holding_can_happen(
  map: ValveMap,
  earlier: [Step],
  step: Step,
  moved: Step,
  volume: Size,
) {
  require has_only_opened(moved, step)
  require volume != map.mixture_tank,
    volume != map.still,
    holds_after(earlier + [step], volume, map)
  claim any source in 0..map.volumes.size {
    holds_after(earlier, source, map) and is_joined_after(earlier + [moved], source, volume, map)
  }
}

// A volume was empty just before the step that's said to have filled it, and hasn't been since.
pub proof fn filling_is_the_latest(map: ValveMap, done: [Step], volume: Size) {
  require volume != map.mixture_tank, volume != map.still, holds_after(done, volume, map)

  spec step = last_filled_at(done, volume, map)
  claim 1 <= step <= done.size
    and not holds_after(done[..step - 1], volume, map)
    and every later in step..=done.size { holds_after(done[..later], volume, map) }

  decreases done.size

  spec earlier = done[..done.size - 1]
  if holds_after(earlier, volume, map) { filling_is_the_latest(map, earlier, volume) }
}
