// The plant's volumes, and the valves that join them. Both are numbered from 0, in the file's
// order.
import json { Json }
import ./documents { Malformed, Name }

// These are far beyond any real plant, and bound the work of a review.
pub const max_volumes = 1_000
pub const max_valves = 1_000

data MapFile is Json {
  volumes: List<Name>,
  mixture_tank: Name,
  still: Name,
  pump_exhaust: Name,
  valves: List<ValveEntry>,
}

data ValveEntry { name: Name, joins: [Name; 2] }

// When it's open, gas can flow either way between the volumes `a` and `b`.
pub data Valve { name: Name, a: Size, b: Size }

pub spec fn Valve.joins(self, one: Int, other: Int) -> Bool {
  (@a == one and @b == other) or (@b == one and @a == other)
}

pub type ValveMap {
  pub readonly volumes: List<Name>,
  pub readonly valves: List<Valve>,
  pub readonly mixture_tank: Size,
  pub readonly still: Size,
  pub readonly pump_exhaust: Size,
  pub readonly valves_at: List<List<Size>>,  // The valves that touch each volume.
  valve_numbers: Map<Text, Size>,            // by name
  volume_numbers: Map<Text, Size>,           // by name
}
  claim @mixture_tank < @volumes.size and @still < @volumes.size and @pump_exhaust < @volumes.size
  claim every valve in @valves { valve.a < @volumes.size and valve.b < @volumes.size }
  claim lists_valves_by_volume(@valves_at, @volumes.size, @valves)
  claim every number, valve in @valves { @valve_numbers.get(valve.name) == number }
  claim every name, number in @valve_numbers {
    number < @valves.size and @valves[number].name == name
  }
  claim every number, name in @volumes { @volume_numbers.get(name) == number }
  claim every name, number in @volume_numbers {
    number < @volumes.size and @volumes[number] == name
  }

pub fn ValveMap.has_valve(self, name: Str) -> Bool {
  claim result == @valves.any(valve => valve.name == name)

  @valve_numbers.has(name)
}

pub fn ValveMap.valve_number(self, name: Str) -> Size {
  proved require @has_valve(name)

  @valve_numbers.get(name) else panic("unknown valves are refused before a recipe is walked")
}

pub fn ValveMap.has_volume(self, name: Name) -> Bool {
  claim result == @volumes.has(name)

  @volume_numbers.has(name)
}

// The name has to be known to be in the map.
pub fn ValveMap.volume_number(self, name: Name) -> Size {
  proved require @volumes.has(name)
  claim result < @volumes.size and @volumes[result] == name

  @volume_numbers.get(name) else panic("unknown volumes are refused before a recipe is walked")
}

pub fn parse(file: [u8]) -> ValveMap {
  claim terminates
  claim never panics

  // A map is read as it was written, and is refused just when it is malformed.
  claim if json.decode_strict<MapFile>(file) returns written {
    if written.is_well_formed() { succeeds and result.stands_for(written) } else { fails }
  }

  claim if json.decode_strict<MapFile>(file) fails { fails }

  from_file(documents.decode<MapFile>(file))
}

fn from_file(file: MapFile) -> ValveMap {
  claim succeeds == file.is_well_formed()
  claim if succeeds { result.stands_for(file) }

  if file.volumes.size > max_volumes {
    fail Malformed { message: "it has over {max_volumes} volumes" }
  }

  if file.valves.size > max_valves {
    fail Malformed { message: "it has over {max_valves} valves" }
  }

  var volume_numbers = Map<Text, Size>()
  for at, name in file.volumes {
    invariant has_no_repeats(file.volumes[..at])
    invariant every earlier in 0..at { volume_numbers.get(file.volumes[earlier]) == earlier }
    invariant every known, number in volume_numbers {
      number < at and file.volumes[number] == known
    }

    if volume_numbers.has(name) {
      fail Malformed { message: "the volume {name} is listed twice" }
    }

    volume_numbers[name] = at
  }

  mixture_tank = volume_number_or_refuse(file.volumes, file.mixture_tank)
  still = volume_number_or_refuse(file.volumes, file.still)
  pump_exhaust = volume_number_or_refuse(file.volumes, file.pump_exhaust)
  if mixture_tank == still or mixture_tank == pump_exhaust or still == pump_exhaust {
    fail Malformed {
      message: "mixture_tank, still and pump_exhaust must be three different volumes",
    }
  }

  var valves = List<Valve>(), valve_numbers = Map<Text, Size>()
  for number, entry in file.valves {
    invariant valves.size == number and are_well_formed(file.valves[..number], file.volumes)
    invariant every at, valve in valves { stands_for(valve, file.valves[at], file.volumes) }
    invariant every at, valve in valves { valve_numbers.get(valve.name) == at }

    if valve_numbers.has(entry.name) {
      fail Malformed { message: "the valve {entry.name} is listed twice" }
    }

    a = volume_number_or_refuse(file.volumes, entry.joins[0])
    b = volume_number_or_refuse(file.volumes, entry.joins[1])
    if a == b {
      fail Malformed { message: "the valve {entry.name} joins a volume to itself" }
    }

    valves.push(Valve { name: entry.name, a, b })
    valve_numbers[entry.name] = number
  }

  valves_at = valves_by_volume(file.volumes.size, valves)
  ValveMap {
    volumes: file.volumes,
    valves,
    mixture_tank,
    still,
    pump_exhaust,
    valves_at,
    valve_numbers,
    volume_numbers,
  }
}

fn valves_by_volume(volume_count: Size, valves: [Valve]) -> List<List<Size>> {
  proved require every valve in valves { valve.a < volume_count and valve.b < volume_count }
  claim lists_valves_by_volume(result, volume_count, valves)

  var valves_at = List.filled(volume_count, List<Size>())
  for number, valve in valves {
    valves_at[valve.a].push(number)
    valves_at[valve.b].push(number)
  }

  valves_at
}

spec fn lists_valves_by_volume(
  valves_at: [List<Size>],
  volume_count: Int,
  valves: [Valve],
) -> Bool {
  valves_at.size == volume_count
    and (every number, valve in valves {
      valve.a < volume_count
        and valve.b < volume_count
        and valves_at[valve.a].has(number)
        and valves_at[valve.b].has(number)
    })
    and every volume, numbers in valves_at {
      every number in numbers {
        number < valves.size and (valves[number].a == volume or valves[number].b == volume)
      }
    }
}

// Volumes have to be declared, or a misspelled one would be a dead end that hides a real path.
fn volume_number_or_refuse(volumes: [Name], name: Name) -> Size {
  volumes.find(name) else fail Malformed { message: "{name} isn't one of its volumes" }
}

// The limits are spelled out, so that a slip in their constants doesn't change this too.
spec fn MapFile.is_well_formed(self) -> Bool {
  @volumes.size <= 1_000
    and @valves.size <= 1_000
    and has_no_repeats(@volumes)
    and @volumes.has(@mixture_tank)
    and @volumes.has(@still)
    and @volumes.has(@pump_exhaust)
    and @mixture_tank != @still
    and @mixture_tank != @pump_exhaust
    and @still != @pump_exhaust
    and are_well_formed(@valves, @volumes)
}

// Whether each valve has a name of its own, and joins two different volumes that are listed.
spec fn are_well_formed(entries: [ValveEntry], volumes: [Name]) -> Bool {
  every at, entry in entries {
    volumes.has(entry.joins[0])
      and volumes.has(entry.joins[1])
      and entry.joins[0] != entry.joins[1]
      and every earlier in 0..at { entries[earlier].name != entry.name }
  }
}

// Whether the numbers stand for the names that the file gave, and each name has just one.
spec fn ValveMap.stands_for(self, file: MapFile) -> Bool {
  @volumes == file.volumes
    and has_no_repeats(@volumes)
    and @volumes[@mixture_tank] == file.mixture_tank
    and @volumes[@still] == file.still
    and @volumes[@pump_exhaust] == file.pump_exhaust
    and @valves.size == file.valves.size
    and every at, valve in @valves { stands_for(valve, file.valves[at], file.volumes) }
}

spec fn has_no_repeats(names: [Name]) -> Bool {
  every i in 0..names.size {
    every j in 0..i { names[i] != names[j] }
  }
}

spec fn stands_for(valve: Valve, entry: ValveEntry, volumes: [Name]) -> Bool {
  valve.name == entry.name
    and valve.a < volumes.size
    and valve.b < volumes.size
    and volumes[valve.a] == entry.joins[0]
    and volumes[valve.b] == entry.joins[1]
}
