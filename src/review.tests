import ./samples { plant, recipe_file }

test "a safe recipe is accepted with the very files that were sent" {
  file = recipe_file([`{"open": ["V1", "V2"]}`, `{"condensation_complete": true}`])
  expect judge(file, plant) is :accepted(accepted)
    and (accepted.name, accepted.step_count) == ("Cooldown", 2)
    and accepted.recipe_file == file.bytes
    and accepted.map_file == plant.bytes
}

test "the same recipe is safe in one plant and not in another" {
  file = recipe_file([`{"open": ["V1"]}`])
  expect judge(file, plant) is :accepted(_)
  expect judge(file, plant.replace(`["tank", "inlet"]`, `["tank", "exhaust"]`)) is :rejected(_)
}

test "an unknown valve is refused, even if it comes after an unsafe step" {
  file = recipe_file([`{"open": ["V3", "V4"]}`, `{"close": ["V9"]}`])
  expect judge(file, plant) is :unknown_valves(names) and names == ["V9"]
}

test "a malformed upload says which file is at fault" {
  expect judge(plant, plant) is :bad_recipe(_)
  expect judge(recipe_file([`{}`]), "[]") is :bad_valve_map(_)
}
