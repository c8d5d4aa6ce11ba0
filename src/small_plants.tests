// Plants that are small enough to generate, and a plain model of where their mixture can go.
import json { Json }

pub type Place = tank | still | exhaust | left | middle | right
pub Place is Json

pub type Pipe = (Place, Place)

pub const always_full: List<Place> = [:tank, :still]

// Returns these places, and those that are one open valve away from any of them.
fn spread_once(open_pipes: [Pipe], from: [Place]) -> List<Place> {
  var filled = copy from
  for (a, b) in open_pipes {
    if from.has(a) { filled.push_unique(b) }
    if from.has(b) { filled.push_unique(a) }
  }

  filled
}

pub fn spread_fully(open_pipes: [Pipe], from: [Place]) -> List<Place> {
  var filled = copy from
  for _ in Place.all { filled = spread_once(open_pipes, filled) }
  filled
}

// How many valves the mixture has to pass to reach the exhaust, by spreading it a valve at a time.
pub fn distance_to_exhaust(open_pipes: [Pipe], from: [Place] = always_full) -> Int? {
  var filled = copy from
  for distance in 1..Place.all.size {
    filled = spread_once(open_pipes, filled)
    if filled.has(:exhaust) { return distance }
  }

  none
}

pub const places_in_map: List<Place> = [:left, :exhaust, :tank, :middle, :still, :right]

// Returns a valve map in which the valve "V0" is on the first pipe, and so on.
pub fn map_file(pipes: [Pipe]) -> Text {
  valves = List.filled_by(pipes.size, at => {
    json.object().put("name", "V{at}").put("joins", [pipes[at].0.name, pipes[at].1.name]).finish()
  })

  roles = `"mixture_tank": "tank", "still": "still", "pump_exhaust": "exhaust"`
  volumes = `"volumes": ` + json.encode(places_in_map)
  "\{{roles}, {volumes}, \"valves\": [{valves.join(", ")}]}"
}
