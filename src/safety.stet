// Walks a recipe's steps, and finds the first one that's unsafe.
import bitset { BitSet }
import ./documents { Name }
import ./leaks { Chain }
import ./recipe { Step }
import ./valve_map { ValveMap }
import ./valve_states

// A leak's chain is open once its step is done, and a changeover's only while the valves move.
pub type Danger = leak(Chain) | changeover(Chain) | early_heater

// Steps are numbered from 1, so `steps[..step]` are those that have been done when it's unsafe.
pub data Hazard { step: Size, danger: Danger }

// The steps' valves have to be in the map. If a step has several dangers, the first in `Danger` is
// reported.
pub fn first_hazard(map: ValveMap, steps: [Step]) -> Hazard? {
  proved require names_known_valves(steps, map)
  claim if result is none { is_safe_through(steps.size, steps, map) }

  // A hazard is real, no earlier step has one, and its own step has none that comes before it.
  claim if result is some(hazard) {
    1 <= hazard.step <= steps.size
      and is_safe_through(hazard.step - 1, steps, map)
      and match hazard.danger {
        :leak(chain) => leaks_after(steps[..hazard.step], chain, map)
        :changeover(chain) => may_leak_during(steps[..hazard.step], chain, map)
          and every other: Chain { not leaks_after(steps[..hazard.step], other, map) }
        :early_heater => heats_early(steps[..hazard.step]) and is_tight(steps[..hazard.step], map)
      }
  }

  var open = BitSet.new(), is_heater_on = false, is_condensed = false
  for at, step in steps {
    // The steps so far are safe, and the three variables hold the state that they leave.
    invariant is_safe_through(at, steps, map)
    invariant every number, valve in map.valves {
      open.has(number) == is_open_after(steps[..at], valve.name)
    }

    invariant is_heater_on == is_heater_on_after(steps[..at])
    invariant is_condensed == steps[..at].any(done => done.condensation_complete)

    // The valves that are open before the step or after it may all be open while it's being done.
    var open_at_once = copy open
    valve_states.move_valves(edit open, map, step)
    open_at_once.add_all(open)

    if step.still_heater is some(switch) { is_heater_on = switch is :on }
    if step.condensation_complete { is_condensed = true }

    if leaks.find_leak(map, open_at_once) is some(chain) {
      if leaks.find_leak(map, open) is some(lasting) {
        return Hazard { step: at + 1, danger: :leak(lasting) }
      }

      return Hazard { step: at + 1, danger: :changeover(chain) }
    }

    if is_heater_on and not is_condensed { return Hazard { step: at + 1, danger: :early_heater } }
  }

  none
}

// What "safe" means, in terms of the recipe's own steps and names.

pub spec fn names_known_valves(steps: [Step], map: ValveMap) -> Bool {
  every step in steps {
    every name: Name {
      if step.mentions(name) { map.has_valve(name) }
    }
  }
}

pub spec fn is_safe_through(count: Int, steps: [Step], map: ValveMap) -> Bool {
  count <= steps.size and every at in 0..count { is_last_step_safe(steps[..at + 1], map) }
}

pub spec fn is_last_step_safe(done: [Step], map: ValveMap) -> Bool {
  not heats_early(done) and is_tight(done, map)
}

// Whether the last step lets no mixture out, once it's done or while its valves move.
pub spec fn is_tight(done: [Step], map: ValveMap) -> Bool {
  (every chain: Chain { not leaks_after(done, chain, map) })
    and every chain: Chain { not may_leak_during(done, chain, map) }
}

pub spec fn leaks_after(done: [Step], chain: Chain, map: ValveMap) -> Bool {
  chain.vents_mixture(map)
    and every valve in chain.valves { is_open_after(done, map.valves[valve].name) }
}

pub spec fn may_leak_during(done: [Step], chain: Chain, map: ValveMap) -> Bool {
  chain.vents_mixture(map)
    and every valve in chain.valves { may_be_open_during(done, map.valves[valve].name) }
}

pub spec fn heats_early(done: [Step]) -> Bool {
  is_heater_on_after(done) and not done.any(step => step.condensation_complete)
}

// A valve is as the latest step that mentions it left it, and is closed until one does.
pub spec fn is_open_after(done: [Step], name: Name) -> Bool {
  claim if result { done.any(step => step.open.has(name)) }

  last = done.last() else return false
  if last.mentions(name) { last.open.has(name) } else { is_open_after(done[..done.size - 1], name) }
}

// The last step's valves may move in any order, so those that were open before it and those that it
// opens may all be open at once.
pub spec fn may_be_open_during(done: [Step], name: Name) -> Bool {
  last = done.last() else return false
  is_open_after(done[..done.size - 1], name) or last.open.has(name)
}

pub spec fn is_heater_on_after(done: [Step]) -> Bool {
  last = done.last() else return false
  match last.still_heater {
    some(switch) => switch is :on
    none => is_heater_on_after(done[..done.size - 1])
  }
}

// Three harms that a safe recipe rules out. Each is worded without the term above that it checks.

// Whichever of a step's valves have moved so far, no mixture is let out.
pub proof fn no_order_leaks(map: ValveMap, steps: [Step], at: Size, moved: Step, chain: Chain) {
  require is_safe_through(steps.size, steps, map), at < steps.size
  require every name in moved.open { steps[at].open.has(name) }
  require every name in moved.close { steps[at].close.has(name) }
  claim not leaks_after(steps[..at] + [moved], chain, map)

  prove not may_leak_during(steps[..at + 1], chain, map)
}

// Nobody is told to switch the heater on before condensation is recorded.
pub proof fn heater_waits_for_condensation(map: ValveMap, steps: [Step], at: Size) {
  require is_safe_through(steps.size, steps, map), at < steps.size, steps[at].still_heater == :on
  claim any earlier in 0..=at { steps[earlier].condensation_complete }
}

// Nobody is told to open a valve that's directly between the mixture and the exhaust.
pub proof fn vent_stays_shut(map: ValveMap, steps: [Step], at: Size, valve: Size, source: Size) {
  require is_safe_through(steps.size, steps, map), at < steps.size, valve < map.valves.size
  require source == map.mixture_tank or source == map.still
  require map.valves[valve].joins(source, map.pump_exhaust)
  claim not steps[at].open.has(map.valves[valve].name)

  spec vent = Chain { volumes: [source, map.pump_exhaust], valves: [valve] }
  prove not leaks_after(steps[..at + 1], vent, map)
}

// No step is blamed for a changeover that can't happen. Its chain is open once the step's valves
// have opened, if none has closed yet.
pub proof fn changeover_can_happen(map: ValveMap, steps: [Step], moved: Step) {
  require names_known_valves(steps, map)
  claim if first_hazard(map, steps) is some(Hazard { step, danger: :changeover(chain) }) {
    if moved.open == steps[step - 1].open and moved.close.is_empty() {
      leaks_after(steps[..step - 1] + [moved], chain, map)
    }
  }
}
