import ./samples { plant, recipe_file }

fn complaint(steps: [Str]) -> Text {
  _ = parse(recipe_file(steps)) catch e { return e.message }
  "none"
}

test "a step needs only what it changes" {
  recipe =
    parse(recipe_file([`{"open": ["V1"]}`, `{"still_heater": "on", "note": "Slowly"}`, "\{}"]))
  expect recipe.name == "Cooldown"
  expect recipe.steps
    == [Step { open: ["V1"] }, Step { still_heater: :on, note: "Slowly" }, Step {}]
}

test "a misspelled or repeated field is refused, and not skipped" {
  expect complaint([`{"opne": ["V4"]}`]).contains("opne")
  expect complaint([`{"open": ["V4"], "open": ["V1"]}`]).contains("open")
  expect complaint([`{"still_heater": "ON"}`]).contains("steps[0].still_heater")
  expect complaint([`{"condensation_complete": "no"}`]).contains("steps[0].condensation_complete")
}

test "a recipe that can be read two ways is refused" {
  expect complaint(["\{}", `{"open": ["V1", "V2"], "close": ["V2"]}`])
    == "step 2 both opens and closes V2"

  condensed = `{"condensation_complete": true}`
  expect complaint([condensed, condensed]) == "more than one step records condensation as complete"
}

test "a step can't pulse a valve that it also opens or closes" {
  expect complaint([`{}`, `{"open": ["V4"], "pulse": ["V5", "V4"]}`])
    == "step 2 both opens and pulses V4"
  expect complaint([`{}`, `{"close": ["V4"], "pulse": ["V4"]}`])
    == "step 2 both closes and pulses V4"
  expect complaint([`{"open": ["V1"], "close": ["V2"], "pulse": ["V4", "V4"]}`]) == "none"
}

test "a recipe has 1 to 10,000 steps" {
  empty_step: Str = `{}`
  expect complaint(List.filled(each(1, 10_000), empty_step)) == "none"
  expect complaint(List.filled(each(0, 10_001), empty_step)) == "it must have 1 to 10000 steps"
}

test "every unknown valve is listed once, whether it's opened, closed or pulsed" {
  map = valve_map.parse(plant)
  steps = [`{"open": ["V9", "V1"]}`, `{"close": ["v2", "V9"]}`, `{"open": ["tank"]}`]
  expect parse(recipe_file(steps)).unknown_valves(map) == ["V9", "v2", "tank"]
  expect parse(recipe_file([`{"open": ["V1"], "close": ["V5"]}`])).unknown_valves(map).is_empty()

  step = `{"pulse": ["V7", "V4"], "close": ["V8"], "open": ["V9"]}`
  expect parse(recipe_file([step])).unknown_valves(map) == ["V9", "V8", "V7"]
}
