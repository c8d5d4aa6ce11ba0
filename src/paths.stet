// Searches the plant through any set of open valves, to find which volumes are joined, and by which
// chain. Leaks, the spreading of mixture and recoveries are all worked out with it.
import bitset { BitSet }
import ./valve_map { ValveMap }

// A path through the plant, in which `valves[i]` is between `volumes[i]` and `volumes[i + 1]`.
pub data Chain { volumes: List<Size>, valves: List<Size> }

pub spec fn Chain.is_path(self, map: ValveMap) -> Bool {
  @volumes.size == @valves.size + 1 and every at, valve in @valves {
    valve < map.valves.size and map.valves[valve].joins(@volumes[at], @volumes[at + 1])
  }
}

pub spec fn Chain.is_open(self, open: BitSet) -> Bool {
  every valve in @valves { open.has(valve) }
}

// A chain for proofs. It has no limit on its length, so it can always take one more valve.
pub spec data Trail { volumes: List<Size>, valves: List<Size> }

pub spec fn Chain.trail(self) -> Trail { Trail { volumes: @volumes, valves: @valves } }

pub spec fn Trail.leads(self, from: Size, to: Size, map: ValveMap) -> Bool {
  @volumes.size == @valves.size + 1
    and @volumes[0] == from
    and @volumes[@valves.size] == to
    and every at, valve in @valves {
      valve < map.valves.size and map.valves[valve].joins(@volumes[at], @volumes[at + 1])
    }
}

pub spec fn Trail.is_open(self, open: BitSet) -> Bool {
  every valve in @valves { open.has(valve) }
}

pub spec fn Trail.then(self, valve: Size, volume: Size) -> Trail {
  Trail { volumes: @volumes + [volume], valves: @valves + [valve] }
}

pub spec fn is_joined(from: Size, to: Size, map: ValveMap, open: BitSet) -> Bool {
  any trail: Trail { trail.leads(from, to, map) and trail.is_open(open) }
}

pub spec fn is_joined_to_any(sources: BitSet, to: Size, map: ValveMap, open: BitSet) -> Bool {
  any source: Size { sources.has(source) and is_joined(source, to, map, open) }
}

// Returns one of the shortest open chains from any of `sources` to `end`.
pub fn find_chain(map: ValveMap, open: BitSet, sources: BitSet, end: Size) -> Chain? {
  proved require end < map.volumes.size
  claim terminates
  claim if result is some(chain) {
    chain.is_path(map)
      and chain.is_open(open)
      and chain.volumes[0] < map.volumes.size
      and sources.has(chain.volumes[0])
      and chain.volumes[chain.valves.size] == end
      and is_joined(chain.volumes[0], end, map, open)
  }

  claim if result is none {
    every source: Size {
      if sources.has(source) { not is_joined(source, end, map, open) }
    }
  }

  starts = BitSet.of([end])
  found = search(map, open, starts)
  prove every source: Size {
    if is_joined(source, end, map, open) { found.seen.has(source) }
  } by {
    stays_on_one_side(source, end, found.seen, map, open)
  }

  nearest = try found.visits.find_where(visit => sources.has(visit.volume))
  chain = trace_back(found.visits, nearest, starts, map, open)
  prove chain.trail().leads(chain.volumes[0], end, map) and chain.trail().is_open(open)

  chain
}

// Returns the volumes that gas can get to from any of `sources`, including those.
pub fn spread(map: ValveMap, open: BitSet, sources: BitSet) -> BitSet {
  proved require are_volumes(sources, map)
  claim terminates
  claim are_volumes(result, map) and result.has_all(sources)
  claim every volume: Size {
    result.has(volume) == is_joined_to_any(sources, volume, map, open)
  }

  found = search(map, open, sources)
  prove every at, visit in found.visits { is_joined_to_any(sources, visit.volume, map, open) } by {
    visit_is_joined(found.visits, at, sources, map, open)
  }

  prove every source: Size {
    every volume: Size {
      if sources.has(source) and is_joined(source, volume, map, open) { found.seen.has(volume) }
    }
  } by {
    stays_on_one_side(source, volume, found.seen, map, open)
  }

  found.seen
}

pub spec fn are_volumes(volumes: BitSet, map: ValveMap) -> Bool {
  every volume: Int {
    if volumes.has(volume) { 0 <= volume < map.volumes.size }
  }
}

// The volumes that a search got to, nearest first, and as a set.
data Search { visits: List<Visit>, seen: BitSet }

// A volume that the search starts from has no outlet.
data Visit { volume: Size, outlet: Outlet? }

// The open valve that leads back toward a start, and the position of the visit on its far side.
data Outlet { valve: Size, visit: Size }

fn search(map: ValveMap, open: BitSet, starts: BitSet) -> Search {
  proved require are_volumes(starts, map)
  claim leads_back(result.visits, starts, map, open) and are_visited(result.seen, result.visits)
  claim result.seen.has_all(starts) and is_sealed(result.seen, map, open)

  var visits = starts.list().map(volume => Visit { volume, outlet: none })
  var seen = copy starts, next: Size = 0
  while next < visits.size {
    // Every visit has an open way back to a start, so a path that's found is real.
    invariant next <= visits.size and leads_back(visits, starts, map, open)
    invariant seen.has_all(starts) and are_visited(seen, visits)

    // Those before `next` are fully explored, so when none are left, no path has been missed.
    invariant every at in 0..next { is_explored(visits[at].volume, seen, map, open) }

    // No volume is visited twice, so the search ends.
    invariant visits.all_distinct(visit => visit.volume)
    decreases map.volumes.size - next

    proof pigeonhole_in_range(visits, visit => visit.volume, 0, map.volumes.size)

    volume = visits[next].volume
    for done, number in map.valves_at[volume] {
      invariant leads_back(visits, starts, map, open)
      invariant seen.has_all(starts) and are_visited(seen, visits)
      invariant every at in 0..next { is_explored(visits[at].volume, seen, map, open) }
      invariant every valve in map.valves_at[volume][..done] { is_crossed(valve, seen, map, open) }

      valve = map.valves[number]
      beyond = if valve.a == volume { valve.b } else { valve.a }
      if open.has(number) and seen.add(beyond) {
        visits.push(Visit { volume: beyond, outlet: Outlet { valve: number, visit: next } })
      }
    }

    next += 1
  }

  Search { visits, seen }
}

// Follows the outlets from `visits[first]` to a start.
fn trace_back(visits: [Visit], first: Size, starts: BitSet, map: ValveMap, open: BitSet) -> Chain {
  proved require first < visits.size and leads_back(visits, starts, map, open)
  claim result.is_path(map) and result.is_open(open)
  claim result.volumes[0] == visits[first].volume and starts.has(result.volumes[result.valves.size])

  var chain = Chain { volumes: [visits[first].volume], valves: [] }, at = first
  while visits[at].outlet is some(outlet) {
    invariant chain.volumes[0] == visits[first].volume
      and chain.volumes[chain.valves.size] == visits[at].volume

    at = outlet.visit
    chain.valves.push(outlet.valve)
    chain.volumes.push(visits[at].volume)
  }

  chain
}

spec fn leads_back(visits: [Visit], starts: BitSet, map: ValveMap, open: BitSet) -> Bool {
  every at, visit in visits {
    visit.volume < map.volumes.size and match visit.outlet {
      none => starts.has(visit.volume)
      some(outlet) => outlet.visit < at
        and outlet.valve < map.valves.size
        and open.has(outlet.valve)
        and map.valves[outlet.valve].joins(visit.volume, visits[outlet.visit].volume)
    }
  }
}

// Whether `seen` has just the volumes of these visits.
spec fn are_visited(seen: BitSet, visits: [Visit]) -> Bool {
  every volume: Int {
    seen.has(volume) == visits.any(visit => visit.volume == volume)
  }
}

// Whether the search has crossed each of this volume's open valves.
spec fn is_explored(volume: Size, seen: BitSet, map: ValveMap, open: BitSet) -> Bool {
  volume < map.valves_at.size
    and every valve in map.valves_at[volume] { is_crossed(valve, seen, map, open) }
}

spec fn is_crossed(valve: Size, seen: BitSet, map: ValveMap, open: BitSet) -> Bool {
  valve < map.valves.size
    and if open.has(valve) {
      seen.has(map.valves[valve].a) and seen.has(map.valves[valve].b)
    }
}

// Whether no open valve joins one of these volumes to any other.
spec fn is_sealed(volumes: BitSet, map: ValveMap, open: BitSet) -> Bool {
  every number, valve in map.valves {
    if open.has(number) { volumes.has(valve.a) == volumes.has(valve.b) }
  }
}

// An open path never gets into a sealed set of volumes, or out of it.
proof fn stays_on_one_side(from: Size, to: Size, sealed: BitSet, map: ValveMap, open: BitSet) {
  require is_sealed(sealed, map, open), is_joined(from, to, map, open)
  claim sealed.has(from) == sealed.has(to)

  prove every trail: Trail {
    if trail.leads(from, to, map) and trail.is_open(open) { sealed.has(from) == sealed.has(to) }
  } by {
    prove every at in 0..=trail.valves.size { sealed.has(trail.volumes[at]) == sealed.has(from) }
  }
}

proof fn visit_is_joined(visits: [Visit], at: Size, starts: BitSet, map: ValveMap, open: BitSet) {
  require at < visits.size, leads_back(visits, starts, map, open)
  claim is_joined_to_any(starts, visits[at].volume, map, open)
  decreases at

  spec volume = visits[at].volume
  if visits[at].outlet is some(outlet) {
    visit_is_joined(visits, outlet.visit, starts, map, open)
    prove every start: Size {
      every trail: Trail {
        if trail.leads(start, visits[outlet.visit].volume, map) and trail.is_open(open) {
          is_joined(start, volume, map, open)
        }
      }
    } by {
      spec longer = trail.then(outlet.valve, volume)
      prove longer.leads(start, volume, map) and longer.is_open(open)
    }
  } else {
    spec in_place = Trail { volumes: [volume], valves: [] }
    prove in_place.leads(volume, volume, map) and in_place.is_open(open)
    prove is_joined(volume, volume, map, open)
  }
}
