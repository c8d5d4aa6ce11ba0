// Whether the volumes that a step lists can have been pumped back into the tank.
import bitset { BitSet }
import ./leaks { is_joined }
import ./valve_map { ValveMap }

// Each volume that can't be recovered, once, in the step's order, and what's wrong with the first.
pub data BadRecovery { volumes: List<Size>, fault: Fault }

// `left_open` has the nearest volume that it should have been shut off from.
pub type Fault = tank_or_still | no_path_to_tank | left_open(Size)

pub spec fn BadRecovery.fits(self, map: ValveMap) -> Bool {
  not @volumes.is_empty()
    and (every volume in @volumes { volume < map.volumes.size })
    and if @fault is :left_open(other) { other < map.volumes.size }
}

// `before` and `after` are the valves that are open when the step begins, and once it's done.
pub fn check(map: ValveMap, listed: [Size], before: BitSet, after: BitSet) -> BadRecovery? {
  proved require every volume in listed { volume < map.volumes.size }
  claim if result is some(bad) {
    bad.fits(map) and every volume: Size {
      bad.volumes.has(volume)
        == (listed.has(volume) and not is_recoverable(volume, listed, map, before, after))
    }
  } else {
    every volume in listed { is_recoverable(volume, listed, map, before, after) }
  }

  if listed.is_empty() { return none }

  var others = BitSet.of(listed).complement(map.volumes.size)
  others.add(map.mixture_tank)
  others.add(map.still)

  joined_to_tank = leaks.spread(map, before, BitSet.of([map.mixture_tank]))
  joined_to_others = leaks.spread(map, after, others)
  offending =
    listed.filter(volume => not joined_to_tank.has(volume) or joined_to_others.has(volume))
  first = try offending.first()

  fault: Fault = if first == map.mixture_tank or first == map.still {
    :tank_or_still
  } else if not joined_to_tank.has(first) {
    :no_path_to_tank
  } else {
    chain = leaks.find_chain(map, after, others, first) else panic("it's joined to one of them")
    :left_open(chain.volumes[0])
  }

  BadRecovery { volumes: Set.of(offending).keys(), fault }
}

pub spec fn is_recoverable(
  volume: Size,
  listed: [Size],
  map: ValveMap,
  before: BitSet,
  after: BitSet,
) -> Bool {
  volume != map.mixture_tank
    and volume != map.still
    and is_joined(map.mixture_tank, volume, map, before)
    and every other in 0..map.volumes.size {
      if other == map.mixture_tank or other == map.still or not listed.has(other) {
        not is_joined(other, volume, map, after)
      }
    }
}
