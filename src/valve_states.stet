// Which valves are open, as a bit set of their numbers in the map.
import bitset { BitSet }
import ./documents { Name }
import ./recipe { Step }
import ./valve_map { ValveMap }

// The step's valves have to be in the map.
pub fn move_valves(edit open: BitSet, map: ValveMap, step: Step) {
  proved require every name: Name {
    if step.mentions(name) { map.has_valve(name) }
  }

  // Only the bits of the valves that the step mentions change.
  claim every bit: Int {
    if open.has(bit) != (old open).has(bit) {
      0 <= bit < map.valves.size and step.mentions(map.valves[bit].name)
    }
  }

  // Those end up as the step says.
  claim every number, valve in map.valves {
    if step.mentions(valve.name) { open.has(number) == step.open.has(valve.name) }
  }

  open.remove_all(pulsed_valves(map, step))

  spec after_pulsing = open
  for at, name in step.close {
    invariant every bit: Int {
      open.has(bit) == (after_pulsing.has(bit) and not is_named(bit, map, step.close[..at]))
    }

    open.remove(map.valve_number(name))
  }

  spec after_closing = open
  for at, name in step.open {
    invariant every bit: Int {
      open.has(bit) == (after_closing.has(bit) or is_named(bit, map, step.open[..at]))
    }

    open.add(map.valve_number(name))
  }
}

pub fn pulsed_valves(map: ValveMap, step: Step) -> BitSet {
  proved require every name in step.pulse { map.has_valve(name) }
  claim every bit: Int { result.has(bit) == is_named(bit, map, step.pulse) }

  BitSet.of(step.pulse.map(name => map.valve_number(name)))
}

spec fn is_named(bit: Int, map: ValveMap, names: [Name]) -> Bool {
  0 <= bit < map.valves.size and names.has(map.valves[bit].name)
}
