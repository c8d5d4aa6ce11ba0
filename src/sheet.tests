import ./samples { plant, recipe_file }

// Returns the page's step numbers, and its `next`.
fn numbers_on(steps: [Str], from: Size) -> (List<Size>, Size?) {
  shown = page(recipe_file(steps), plant, from)
  (shown.rows.map(row => row.step), shown.next)
}

fn range(first: Size, last: Size) -> List<Size> {
  List.filled_by(last - first + 1, at => Size(first + at))
}

fn idle_steps(count: Size) -> List<Str> { List.filled(count, `{}`) }

test "a row has the state once its step is done, with names in the map's order" {
  steps = [
    `{"open": ["V5", "V3"], "note": ""}`,
    `{"close": ["V3"], "condensation_complete": true, "still_heater": "on", "note": "Wait."}`,
  ]
  holding_mixture: List<Name> = ["tank", "inlet", "still", "pump line"]
  expect page(recipe_file(steps), plant, 1).rows == [
    Row { step: 1, open_valves: ["V3", "V5"], holding_mixture, still_heater: :off },
    Row {
      step: 2,
      note: "Wait.",
      condensation_complete: true,
      open_valves: ["V5"],
      holding_mixture,
      still_heater: :on,
    },
  ]
}

test "pulsed valves are in the map's order, and only on their own step's row" {
  steps = idle_steps(50) + [`{"pulse": ["V4", "A5", "V4"]}`, `{}`]
  rows = page(recipe_file(steps), plant.replace("V5", "A5"), 50).rows
  expect rows.map(row => row.pulsed_valves) == [none, some(["V4", "A5"]), none]
}

test "recovered volumes are in the map's order, and only on their own step's row" {
  recover = `{"close": ["V1"], "recovered": ["a line", "inlet", "a line"]}`
  steps = idle_steps(49) + [`{"open": ["V1", "V5"]}`, recover, `{}`]
  rows = page(recipe_file(steps), plant.replace("pump line", "a line"), 50).rows
  expect rows.map(row => row.recovered_volumes) == [none, some(["inlet", "a line"]), none]
}

test "a page has 50 steps, and a next one only if a step is left" {
  expect numbers_on(idle_steps(50), 1) == (range(1, 50), none)
  expect numbers_on(idle_steps(51), 1) == (range(1, 50), some(51))
  expect numbers_on(idle_steps(51), 51) == (range(51, 51), none)
  expect numbers_on(idle_steps(120), 70) == (range(70, 119), some(120))
}

test "a later page starts from the state that the earlier steps left" {
  steps = [`{"open": ["V1"]}`, `{"close": ["V1"], "open": ["V5"]}`] + idle_steps(60)
  row = page(recipe_file(steps), plant, 60).rows[0]
  expect row.open_valves == ["V5"]
    and row.holding_mixture == ["tank", "inlet", "still", "pump line"]
}

test "the sheet stops before a refused step, and each page has the verdict" {
  steps = idle_steps(50) + [`{"still_heater": "on"}`] + idle_steps(60)
  expect numbers_on(steps, 1) == (range(1, 50), none)
  expect numbers_on(steps, 50) == (range(50, 50), none)
  expect numbers_on(steps, each(51, 52, 111)) is ([], none)
  expect page(recipe_file(steps), plant, each(1, 111)).verdict is :rejected(rejection)
    and rejection.hazard.step == 51
}

test "files that are refused before any step is walked have no steps" {
  last_step = each(`{"open": ["V9"]}`, `{"recovered": ["trap"]}`, `{"opne": []}`)
  expect numbers_on([`{}`, last_step], 1) is ([], none)
}
