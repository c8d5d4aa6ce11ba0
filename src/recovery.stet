// Whether the volumes that a step lists can have been pumped back into the tank.
import bitset { BitSet }
import ./paths { is_joined }
import ./valve_map { ValveMap }

// Each volume that can't be recovered, once, in the step's order, and what's wrong.
pub data BadRecovery { volumes: List<Size>, fault: Fault }

pub type Fault = whole_step(StepFault) | first_volume(VolumeFault)

// Why a step can't recover anything.
pub type StepFault = pumps_still | opens_valve(Size) | strands_volume(Size)

// Why one volume can't be recovered. `left_open` has the nearest volume that it should have been
// shut off from.
pub type VolumeFault = tank_or_still | no_path_to_tank | left_open(Size)

pub spec fn BadRecovery.fits(self, map: ValveMap) -> Bool {
  not @volumes.is_empty()
    and (every volume in @volumes { volume < map.volumes.size })
    and match @fault {
      :whole_step(:opens_valve(valve)) => valve < map.valves.size
      :whole_step(:strands_volume(other)) | :first_volume(:left_open(other)) =>
        other < map.volumes.size
      :whole_step(:pumps_still) | :first_volume(:tank_or_still | :no_path_to_tank) => true
    }
}

// `before`, `during` and `after` are the valves that are open when the step begins, that may be
// open while it's being done, and that are open once it's done.
pub fn check(
  map: ValveMap,
  listed: [Size],
  before: BitSet,
  during: BitSet,
  after: BitSet,
) -> BadRecovery? {
  proved require every volume in listed { volume < map.volumes.size }
  proved require every valve: Int {
    if during.has(valve) { 0 <= valve < map.valves.size }
  }

  claim if result is some(bad) {
    bad.fits(map) and every volume: Size {
      bad.volumes.has(volume)
        == (listed.has(volume)
          and not (pumps_safely_in_bits(listed, map, before, during, after)
            and can_recover_in_bits(volume, listed, map, before, after)))
    }
  } else {
    every volume in listed {
      pumps_safely_in_bits(listed, map, before, during, after)
        and can_recover_in_bits(volume, listed, map, before, after)
    }
  }

  if listed.is_empty() { return none }

  tank_side = paths.spread(map, before, BitSet.of([map.mixture_tank]))
  if pumping_fault(map, listed, tank_side, before, during, after) is some(fault) {
    return BadRecovery { volumes: Set.of(listed).keys(), fault: :whole_step(fault) }
  }

  check_volumes(map, listed, tank_side, before, after)
}

fn check_volumes(
  map: ValveMap,
  listed: [Size],
  tank_side: BitSet,
  before: BitSet,
  after: BitSet,
) -> BadRecovery? {
  proved require every volume in listed { volume < map.volumes.size }
  proved require is_tank_side_in_bits(tank_side, map, before)
  claim if result is some(bad) {
    bad.fits(map) and every volume: Size {
      bad.volumes.has(volume)
        == (listed.has(volume) and not can_recover_in_bits(volume, listed, map, before, after))
    }
  } else {
    every volume in listed { can_recover_in_bits(volume, listed, map, before, after) }
  }

  var others = BitSet.of(listed).complement(map.volumes.size)
  others.add(map.mixture_tank)
  others.add(map.still)

  joined_to_others = paths.spread(map, after, others)
  offending = listed.filter(volume => not tank_side.has(volume) or joined_to_others.has(volume))
  first = offending.first() else return none

  fault: VolumeFault = if first == map.mixture_tank or first == map.still {
    :tank_or_still
  } else if not tank_side.has(first) {
    :no_path_to_tank
  } else {
    chain = paths.find_chain(map, after, others, first) else panic("it's joined to one of them")
    :left_open(chain.volumes[0])
  }

  BadRecovery { volumes: Set.of(offending).keys(), fault: :first_volume(fault) }
}

// The pump empties the whole of the tank's side, and then the valves move in any order. So nothing
// may feed that side, and the pump mustn't lose hold of a volume that isn't recovered.
fn pumping_fault(
  map: ValveMap,
  listed: [Size],
  tank_side: BitSet,
  before: BitSet,
  during: BitSet,
  after: BitSet,
) -> StepFault? {
  proved require every valve: Int {
    if during.has(valve) { 0 <= valve < map.valves.size }
  }

  proved require is_tank_side_in_bits(tank_side, map, before)
  claim (result is none) == pumps_safely_in_bits(listed, map, before, during, after)

  if tank_side.has(map.still) { return :pumps_still }

  var opened = copy during
  opened.remove_all(before)
  for number in opened.list() {
    valve = map.valves[number]
    if tank_side.has(valve.a) or tank_side.has(valve.b) { return :opens_valve(number) }
  }

  var stranded = copy tank_side
  stranded.remove_all(BitSet.of(listed))
  stranded.remove_all(paths.spread(map, after, BitSet.of([map.mixture_tank])))
  if stranded.first_from(0) is some(volume) { return :strands_volume(volume) }

  none
}

// The rules of recovery again. safety.stet defines them by a recipe's steps and names, for people
// to audit. The code here sees only one step's bit sets, so its claims need them in those terms
// too. `recovery_agrees` in proofs/walk.stet proves that the two sets give the same answers. Keep
// them apart, so that a slip in either fails that proof.

// Whether these are just the volumes that are `safety.is_on_tank_side`.
spec fn is_tank_side_in_bits(volumes: BitSet, map: ValveMap, before: BitSet) -> Bool {
  paths.are_volumes(volumes, map) and every volume: Size {
    volumes.has(volume) == is_joined(map.mixture_tank, volume, map, before)
  }
}

// The counterpart of `safety.pumps_safely`.
pub spec fn pumps_safely_in_bits(
  listed: [Size],
  map: ValveMap,
  before: BitSet,
  during: BitSet,
  after: BitSet,
) -> Bool {
  not is_joined(map.mixture_tank, map.still, map, before)
    and (every number, valve in map.valves {
      if during.has(number) and not before.has(number) {
        not is_joined(map.mixture_tank, valve.a, map, before)
          and not is_joined(map.mixture_tank, valve.b, map, before)
      }
    })
    and every other in 0..map.volumes.size {
      if is_joined(map.mixture_tank, other, map, before) and not listed.has(other) {
        is_joined(map.mixture_tank, other, map, after)
      }
    }
}

// The counterpart of `safety.can_recover`.
pub spec fn can_recover_in_bits(
  volume: Size,
  listed: [Size],
  map: ValveMap,
  before: BitSet,
  after: BitSet,
) -> Bool {
  volume != map.mixture_tank
    and volume != map.still
    and is_joined(map.mixture_tank, volume, map, before)
    and every other in 0..map.volumes.size {
      if other == map.mixture_tank or other == map.still or not listed.has(other) {
        not is_joined(other, volume, map, after)
      }
    }
}
