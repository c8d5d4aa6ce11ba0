// Lemmas that follow from the definition alone.
part of safety

// Mixture that a step begins with is still there during it.
pub proof fn stays_put(done: [Step], volume: Size, map: ValveMap) {
  require not done.is_empty(), volume < map.volumes.size
  require holds_after(done[..done.size - 1], volume, map)
  claim is_reached_during(done, volume, map)

  prove Trail { volumes: [volume], valves: [] }.leads(volume, volume, map)
}

// The tank and the still hold mixture, so a leak from either would take it to the exhaust.
pub proof fn no_leak_is_missed(done: [Step], map: ValveMap) {
  require not done.is_empty(), not is_reached_during(done, map.pump_exhaust, map)
  claim is_tight(done, map)

  prove every chain: Chain { not may_leak_during(done, chain, map) } by {
    if may_leak_during(done, chain, map) {
      prove chain.trail().leads(chain.volumes[0], map.pump_exhaust, map)
    }
  }
}
