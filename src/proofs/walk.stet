// Ties the bit sets that the walk searches to safety.stet's rules, which are in the recipe's own
// names.
part of walk

proof fn spreading_agrees(holding: BitSet, open: BitSet, done: [Step], map: ValveMap) {
  require not done.is_empty(), paths.are_volumes(holding, map)
  require every volume in 0..map.volumes.size {
    holding.has(volume) == holds_after(done[..done.size - 1], volume, map)
  }

  require every number, valve in map.valves {
    open.has(number) == may_be_open_during(done, valve.name)
  }

  claim every volume: Size {
    paths.is_joined_to_any(holding, volume, map, open) == is_reached_during(done, volume, map)
  }

  // A volume that holds mixture keeps it.
  claim every volume: Size {
    if holding.has(volume) { is_reached_during(done, volume, map) }
  }

  prove every from: Size {
    every to: Size {
      paths.is_joined(from, to, map, open) == may_be_joined_during(done, from, to, map)
    }
  }

  prove every volume: Size {
    if holding.has(volume) { is_reached_during(done, volume, map) }
  } by {
    stays_put(done, volume, map)
  }
}

proof fn paths_agree(open: BitSet, done: [Step], map: ValveMap) {
  require every number, valve in map.valves { open.has(number) == is_open_after(done, valve.name) }
  claim every from: Size {
    every to: Size {
      paths.is_joined(from, to, map, open) == is_joined_after(done, from, to, map)
    }
  }
}

proof fn recovery_agrees(
  listed: [Size],
  before: BitSet,
  during: BitSet,
  after: BitSet,
  done: [Step],
  map: ValveMap,
) {
  require not done.is_empty()
  require every volume: Size {
    listed.has(volume) == is_listed_as_recovered(done, volume, map)
  }

  require every number, valve in map.valves {
    before.has(number) == is_open_after(done[..done.size - 1], valve.name)
      and during.has(number) == may_be_open_during(done, valve.name)
      and after.has(number) == is_open_after(done, valve.name)
  }

  claim every volume: Size {
    (listed.has(volume)
        and not (recovery.pumps_safely_in_bits(listed, map, before, during, after)
          and recovery.can_recover_in_bits(volume, listed, map, before, after)))
      == is_badly_recovered(done, volume, map)
  }

  // The two sides differ only in how they say that a valve is open, before the step and after it.
  paths_agree(before, done[..done.size - 1], map)
  paths_agree(after, done, map)
}
