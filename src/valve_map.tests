import ./samples { plant }

fn complaint(file: Str) -> Text {
  _ = parse(file) catch e { return e.message }
  "none"
}

test "volumes and valves are numbered in the file's order" {
  map = parse(plant)
  expect (map.mixture_tank, map.still, map.pump_exhaust) == (0, 2, 4)
  expect map.valves.size == 5
  expect map.valves[4] == Valve { name: "V5", a: 3, b: 1 }
  expect map.valve_numbers.get("V5") == 4 and not map.valve_numbers.has("v5")
}

test "a misspelled volume is refused, since it would hide a path" {
  expect complaint(plant.replace(`["pump line", "exhaust"]`, `["pump line", "exhast"]`))
    == "exhast isn't one of its volumes"
  expect complaint(plant.replace(`"still": "still"`, `"still": "Still"`))
    == "Still isn't one of its volumes"
}

test "an ambiguous map is refused" {
  expect complaint(plant.replace("V5", "V1")) == "the valve V1 is listed twice"
  expect complaint(plant.replace(`"volumes": [`, `"volumes": ["inlet", `))
    == "the volume inlet is listed twice"
  expect complaint(plant.replace(`["tank", "inlet"]`, `["tank", "tank"]`))
    == "the valve V1 joins a volume to itself"
}

test "the tank, the still and the exhaust are different volumes" {
  (was, now) =
    each((`: "tank"`, `: "still"`), (`: "tank"`, `: "exhaust"`), (`: "still"`, `: "exhaust"`))
  expect complaint(plant.replace(was, now)).ends_with("must be three different volumes")
}

test "a file of the wrong shape is refused, with the field at fault" {
  expect complaint(plant.replace(`["tank", "inlet"]`, `["tank"]`)).contains("valves[0].joins")
  expect complaint(plant.replace(`["tank", "inlet"]`, `["tank", "inlet", "still"]`))
    .contains("valves[0].joins")
  expect complaint(plant.replace(`"V2"`, `""`)).contains("valves[1].name")
  expect complaint(plant.replace(`"still": "still",`, "")).contains("still")
  expect complaint(plant.replace(`"name": "V1"`, `"name": "V1", "open": true`)).contains("open")
  expect parse("") fails Malformed { .. }
}

fn file_of_size(volume_count: Size, valve_count: Size) -> MapFile {
  MapFile {
    volumes: List.filled_by(volume_count, at => Name("{at}")),
    mixture_tank: "0",
    still: "1",
    pump_exhaust: "2",
    valves: List.filled_by(valve_count, at => ValveEntry { name: "V{at}", joins: ["0", "1"] }),
  }
}

test "a map may have 1,000 volumes and 1,000 valves" {
  expect from_file(file_of_size(1_000, 1_000)).valves.size == 1_000
  expect from_file(file_of_size(1_001, 1)) fails Malformed { message: "it has over 1000 volumes" }
  expect from_file(file_of_size(3, 1_001)) fails Malformed { message: "it has over 1000 valves" }
}
