// Proves which harms a safe recipe rules out, and that no step is blamed for one that can't happen.
// Each claim is worded without the term of safety.stet that it checks, so that a slip in the
// definition of "safe" fails a proof here. None of this runs.
part proofs/harms

import ./documents { Name }
import ./paths { Chain, Trail }
import ./recipe { Step }
import ./safety {
  can_recover, holds_after, is_badly_recovered, is_joined_after, is_last_step_safe,
  is_listed_as_recovered, is_on_tank_side, is_open_after, is_reached_during, is_safe_through,
  last_filled_at, leaks_after, may_be_joined_during, may_be_open_during, may_leak_during,
  names_known_valves, names_known_volumes, pumps_safely, stays_put,
}
import ./valve_map { ValveMap }
import ./walk { Hazard, first_hazard }

// Whether `moved` is how far a step may have got. A pulsed valve may be open, or closed again.
pub spec fn is_partway(moved: Step, step: Step) -> Bool {
  (every name in moved.open { step.open.has(name) or step.pulse.has(name) })
    and (every name in moved.close { step.close.has(name) })
    and every name in moved.pulse { step.pulse.has(name) }
}

// Whether `moved` has opened all that the step opens or pulses, and has closed nothing yet.
pub spec fn has_only_opened(moved: Step, step: Step) -> Bool {
  moved.open == step.open + step.pulse and moved.close.is_empty() and moved.pulse.is_empty()
}

// Whichever of a step's valves have moved so far, no mixture is let out.
pub proof fn no_order_leaks(map: ValveMap, steps: [Step], at: Size, moved: Step, chain: Chain) {
  require is_safe_through(steps.size, steps, map), at < steps.size
  require is_partway(moved, steps[at])
  claim not leaks_after(steps[..at] + [moved], chain, map)

  prove not may_leak_during(steps[..at + 1], chain, map)
}

// However many steps it takes, and however their valves move, no mixture gets to the exhaust.
pub proof fn mixture_is_never_lost(map: ValveMap, steps: [Step], at: Size, crossings: Size) {
  require is_safe_through(steps.size, steps, map), at < steps.size
  claim not can_get_to(map.pump_exhaust, steps[..at + 1], crossings, map)

  if can_get_to(map.pump_exhaust, steps[..at + 1], crossings, map) {
    gas_is_followed(map.pump_exhaust, steps[..at + 1], crossings, map)
  }
}

// Whether some of the mixture can be in this volume during the last step, having crossed no more
// than this many valves. It crosses them one at a time, whenever one is open, and otherwise waits
// where it is, unless that volume is recovered.
pub spec fn can_get_to(volume: Size, done: [Step], crossings: Int, map: ValveMap) -> Bool {
  decreases (done.size, max(crossings, 0))

  last = done.last() else return false
  earlier = done[..done.size - 1]
  volume == map.mixture_tank
    or volume == map.still
    or (can_get_to(volume, earlier, crossings, map)
      and not is_listed_as_recovered(earlier, volume, map))
    or (crossings > 0 and any from in 0..map.volumes.size {
      can_get_to(from, done, crossings - 1, map) and can_cross(from, volume, earlier, last, map)
    })
}

// Whether a valve between the two volumes is open once some of this step's valves have moved.
pub spec fn can_cross(from: Size, to: Size, earlier: [Step], step: Step, map: ValveMap) -> Bool {
  any valve in map.valves {
    valve.joins(from, to) and any moved: Step {
      is_partway(moved, step) and is_open_after(earlier + [moved], valve.name)
    }
  }
}

// A volume that held mixture is only taken to be empty once a step has recovered it, by the rules.
pub proof fn only_recovery_empties(map: ValveMap, steps: [Step], at: Size, volume: Size) {
  require is_safe_through(steps.size, steps, map), at < steps.size, volume < map.volumes.size
  require holds_after(steps[..at], volume, map), not holds_after(steps[..at + 1], volume, map)
  claim steps[at].recovered.has(map.volumes[volume])
  claim pumps_safely(steps[..at + 1], map) and can_recover(steps[..at + 1], volume, map)

  stays_put(steps[..at + 1], volume, map)
}

// Operators pump a step's recovered volumes empty before its valves move. However far those have
// got, nothing that could refill one is open to it. Whatever is, has been pumped empty along with
// it, or is still being pumped.
pub proof fn no_order_refills(
  map: ValveMap,
  steps: [Step],
  at: Size,
  moved: Step,
  volume: Size,
  source: Size,
) {
  require recipe.is_well_formed(steps), is_safe_through(steps.size, steps, map), at < steps.size
  require is_listed_as_recovered(steps[..at + 1], volume, map), is_partway(moved, steps[at])
  require source < map.volumes.size, is_joined_after(steps[..at] + [moved], source, volume, map)
  claim source != map.still
  claim (source != map.mixture_tank and is_listed_as_recovered(steps[..at + 1], source, map))
    or is_pumped_throughout(source, steps[..at], steps[at], map)

  spec done = steps[..at + 1]
  prove is_last_step_safe(done, map) and not is_badly_recovered(done, volume, map)
  prove may_be_joined_during(done, source, volume, map)
  tank_side_is_sealed(done, source, volume, map)
  if source == map.mixture_tank or not is_listed_as_recovered(done, source, map) {
    stays_open_to_tank(done, source, map)
  }
}

// The pump runs on whatever is open to the tank. This volume is, before any of the step's valves
// has moved, and whichever of them have.
pub spec fn is_pumped_throughout(volume: Size, earlier: [Step], step: Step, map: ValveMap) -> Bool {
  every moved: Step {
    if is_partway(moved, step) {
      is_joined_after(earlier + [moved], map.mixture_tank, volume, map)
    }
  }
}

// No volume is taken to be empty while a valve is open between it and one that holds mixture.
pub proof fn empty_volumes_are_shut_off(
  map: ValveMap,
  done: [Step],
  valve: Size,
  from: Size,
  to: Size,
) {
  require not done.is_empty(), is_last_step_safe(done, map), valve < map.valves.size
  require map.valves[valve].joins(from, to), is_open_after(done, map.valves[valve].name)
  require holds_after(done, from, map)
  claim holds_after(done, to, map)

  if from == map.mixture_tank or from == map.still { stays_put(done, from, map) }
  crosses(done, valve, from, to, map)
  prove Trail { volumes: [from, to], valves: [valve] }.leads(from, to, map)
}

// Nobody is told to switch the heater on before condensation is recorded.
pub proof fn heater_waits_for_condensation(map: ValveMap, steps: [Step], at: Size) {
  require is_safe_through(steps.size, steps, map), at < steps.size, steps[at].still_heater == :on
  claim any earlier in 0..=at { steps[earlier].condensation_complete }
}

// Nobody is told to open or pulse a valve that's directly between the mixture and the exhaust.
pub proof fn vent_stays_shut(map: ValveMap, steps: [Step], at: Size, valve: Size, source: Size) {
  require is_safe_through(steps.size, steps, map), at < steps.size, valve < map.valves.size
  require source == map.mixture_tank or source == map.still
  require map.valves[valve].joins(source, map.pump_exhaust)
  claim not steps[at].open.has(map.valves[valve].name)
  claim not steps[at].pulse.has(map.valves[valve].name)

  spec vent = Chain { volumes: [source, map.pump_exhaust], valves: [valve] }
  prove not may_leak_during(steps[..at + 1], vent, map)
}

// A pulsed valve is closed once its step is done, and stays closed until a later step opens it.
pub proof fn pulsed_valve_stays_closed(steps: [Step], at: Size, later: Size, name: Name) {
  require recipe.is_well_formed(steps), at <= later < steps.size, steps[at].pulse.has(name)
  require every between in at + 1..=later { not steps[between].open.has(name) }
  claim not is_open_after(steps[..later + 1], name)
  decreases later

  if later > at { pulsed_valve_stays_closed(steps, at, later - 1, name) }
}

// No step is blamed for a changeover that can't happen. Its chain is open once the step's valves
// have opened, if none has closed yet.
pub proof fn changeover_can_happen(map: ValveMap, steps: [Step], moved: Step) {
  require names_known_valves(steps, map), names_known_volumes(steps, map)
  claim if first_hazard(map, steps) is some(Hazard { step, danger: :changeover(chain) }) {
    if has_only_opened(moved, steps[step - 1]) {
      leaks_after(steps[..step - 1] + [moved], chain, map)
    }
  }
}

// No step is blamed for mixture that can't get out. The chain starts at a volume that holds some,
// and is open once the step's valves have opened, if none has closed yet.
pub proof fn trapped_mixture_can_escape(map: ValveMap, steps: [Step], moved: Step) {
  require names_known_valves(steps, map), names_known_volumes(steps, map)
  claim if first_hazard(map, steps) is some(Hazard { step, danger: :trapped(chain, _) }) {
    if has_only_opened(moved, steps[step - 1]) {
      holds_after(steps[..step - 1], chain.volumes[0], map)
        and chain.trail().leads(chain.volumes[0], map.pump_exhaust, map)
        and every valve in chain.valves {
          is_open_after(steps[..step - 1] + [moved], map.valves[valve].name)
        }
    }
  }
}

// And the same order of moves really brings mixture to each volume that's taken to hold it, from
// one that held it a step before.
pub proof fn holding_can_happen(
  map: ValveMap,
  earlier: [Step],
  step: Step,
  moved: Step,
  volume: Size,
) {
  require has_only_opened(moved, step)
  require volume != map.mixture_tank,
    volume != map.still,
    holds_after(earlier + [step], volume, map)
  claim any source in 0..map.volumes.size {
    holds_after(earlier, source, map) and is_joined_after(earlier + [moved], source, volume, map)
  }
}

// A volume was empty just before the step that's said to have filled it, and hasn't been since.
pub proof fn filling_is_the_latest(map: ValveMap, done: [Step], volume: Size) {
  require volume != map.mixture_tank, volume != map.still, holds_after(done, volume, map)

  spec step = last_filled_at(done, volume, map)
  claim 1 <= step <= done.size
    and not holds_after(done[..step - 1], volume, map)
    and every later in step..=done.size { holds_after(done[..later], volume, map) }

  decreases done.size

  spec earlier = done[..done.size - 1]
  if holds_after(earlier, volume, map) { filling_is_the_latest(map, earlier, volume) }
}
