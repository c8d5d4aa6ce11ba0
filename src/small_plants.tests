// Plants that are small enough to generate, and a plain model of where their mixture can go.
import json { Json }

pub type Place = tank | still | exhaust | left | middle | right
pub Place is Json

pub type Pipe = (Place, Place)

// How many valves the mixture has to pass to reach the exhaust, by spreading it a valve at a time.
pub fn distance_to_exhaust(open_pipes: [Pipe]) -> Int? {
  var filled: List<Place> = [:tank, :still]
  for distance in 1..Place.all.size {
    before = copy filled
    for (a, b) in open_pipes {
      if before.has(a) { filled.push_unique(b) }
      if before.has(b) { filled.push_unique(a) }
    }

    if filled.has(:exhaust) { return distance }
  }

  none
}

// Returns a valve map in which the valve "V0" is on the first pipe, and so on.
pub fn map_file(pipes: [Pipe]) -> Text {
  valves = List.filled_by(pipes.size, at => {
    json.object().put("name", "V{at}").put("joins", [pipes[at].0.name, pipes[at].1.name]).finish()
  })

  roles = `"mixture_tank": "tank", "still": "still", "pump_exhaust": "exhaust"`
  volumes = `"volumes": ["left", "exhaust", "tank", "middle", "still", "right"]`
  "\{{roles}, {volumes}, \"valves\": [{valves.join(", ")}]}"
}
