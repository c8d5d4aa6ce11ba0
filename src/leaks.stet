// Finds an open path from the mixture to the pump exhaust.
import bitset { BitSet }
import ./valve_map { ValveMap }

// A path through the plant, in which `valves[i]` is between `volumes[i]` and `volumes[i + 1]`.
pub data Chain { volumes: List<Size>, valves: List<Size> }

// Whether mixture would reach the exhaust along this chain, if all of its valves were open.
pub spec fn Chain.vents_mixture(self, map: ValveMap) -> Bool {
  @is_path(map)
    and (@volumes[0] == map.mixture_tank or @volumes[0] == map.still)
    and @volumes[@valves.size] == map.pump_exhaust
}

pub spec fn Chain.is_path(self, map: ValveMap) -> Bool {
  @volumes.size == @valves.size + 1 and every at, valve in @valves {
    valve < map.valves.size and map.valves[valve].joins(@volumes[at], @volumes[at + 1])
  }
}

pub spec fn Chain.is_open(self, open: BitSet) -> Bool {
  every valve in @valves { open.has(valve) }
}

// A volume that's connected to the exhaust. The exhaust itself has no outlet.
data Visit { volume: Size, outlet: Outlet? }

// The open valve that leads toward the exhaust, and the position of the visit on its far side.
data Outlet { valve: Size, visit: Size }

// Returns one of the shortest open chains, searching breadth first from the exhaust.
pub fn find_leak(map: ValveMap, open: BitSet) -> Chain? {
  claim terminates
  claim if result is some(chain) { chain.vents_mixture(map) and chain.is_open(open) }
  claim if result is none {
    every chain: Chain { not (chain.vents_mixture(map) and chain.is_open(open)) }
  }

  var visits: List<Visit> = [Visit { volume: map.pump_exhaust, outlet: none }]
  var seen = BitSet.of([map.pump_exhaust]), next: Size = 0
  while next < visits.size {
    // Every visit has an open way to the exhaust, so a leak that's found is real.
    invariant next <= visits.size and leads_to_exhaust(visits, map, open)
    invariant seen.has(map.pump_exhaust) and are_visited(seen, visits)

    // Those before `next` are fully explored, so when none are left, no leak has been missed.
    invariant every at in 0..next { is_explored(visits[at].volume, seen, map, open) }

    // No volume is visited twice, so the search ends.
    invariant visits.all_distinct(visit => visit.volume)
    decreases map.volumes.size - next

    proof pigeonhole_in_range(visits, visit => visit.volume, 0, map.volumes.size)

    volume = visits[next].volume
    if volume == map.mixture_tank or volume == map.still {
      return trace_back(visits, next, map, open)
    }

    for done, number in map.valves_at[volume] {
      invariant next < visits.size and visits[next].volume == volume
      invariant leads_to_exhaust(visits, map, open)
      invariant seen.has(map.pump_exhaust) and are_visited(seen, visits)
      invariant every at in 0..next { is_explored(visits[at].volume, seen, map, open) }
      invariant every valve in map.valves_at[volume][..done] { is_crossed(valve, seen, map, open) }

      valve = map.valves[number]
      beyond = if valve.a == volume { valve.b } else { valve.a }
      if open.has(number) and seen.add(beyond) {
        visits.push(Visit { volume: beyond, outlet: Outlet { valve: number, visit: next } })
      }
    }

    next += 1
  }

  prove every chain: Chain { not (chain.vents_mixture(map) and chain.is_open(open)) } by {
    if chain.vents_mixture(map) and chain.is_open(open) {
      stays_unseen(chain, chain.valves.size, seen, map, open)
    }
  }

  none
}

// Follows the outlets from `visits[start]` to the exhaust.
fn trace_back(visits: [Visit], start: Size, map: ValveMap, open: BitSet) -> Chain {
  proved require start < visits.size and leads_to_exhaust(visits, map, open)
  claim result.is_path(map) and result.is_open(open)
  claim result.volumes[0] == visits[start].volume
    and result.volumes[result.valves.size] == map.pump_exhaust

  var chain = Chain { volumes: [visits[start].volume], valves: [] }, at = start
  while visits[at].outlet is some(outlet) {
    invariant chain.volumes[0] == visits[start].volume
      and chain.volumes[chain.valves.size] == visits[at].volume

    at = outlet.visit
    chain.valves.push(outlet.valve)
    chain.volumes.push(visits[at].volume)
  }

  chain
}

spec fn leads_to_exhaust(visits: [Visit], map: ValveMap, open: BitSet) -> Bool {
  every at, visit in visits {
    visit.volume < map.volumes.size and match visit.outlet {
      none => visit.volume == map.pump_exhaust
      some(outlet) => outlet.visit < at
        and outlet.valve < map.valves.size
        and open.has(outlet.valve)
        and map.valves[outlet.valve].joins(visit.volume, visits[outlet.visit].volume)
    }
  }
}

// Whether `seen` has just the volumes of these visits.
spec fn are_visited(seen: BitSet, visits: [Visit]) -> Bool {
  every volume: Int {
    seen.has(volume) == visits.any(visit => visit.volume == volume)
  }
}

// Whether this volume holds no mixture, and the search has crossed each of its open valves.
spec fn is_explored(volume: Size, seen: BitSet, map: ValveMap, open: BitSet) -> Bool {
  volume != map.mixture_tank
    and volume != map.still
    and volume < map.valves_at.size
    and every valve in map.valves_at[volume] { is_crossed(valve, seen, map, open) }
}

spec fn is_crossed(valve: Size, seen: BitSet, map: ValveMap, open: BitSet) -> Bool {
  valve < map.valves.size
    and if open.has(valve) {
      seen.has(map.valves[valve].a) and seen.has(map.valves[valve].b)
    }
}

// Once every volume that was seen is explored, an open chain from the mixture never gets among
// them.
proof fn stays_unseen(chain: Chain, at: Size, seen: BitSet, map: ValveMap, open: BitSet) {
  require chain.vents_mixture(map), chain.is_open(open), at <= chain.valves.size
  require every volume: Size {
    if seen.has(volume) { is_explored(volume, seen, map, open) }
  }

  claim not seen.has(chain.volumes[at])

  if at > 0 { stays_unseen(chain, at - 1, seen, map, open) }
}
